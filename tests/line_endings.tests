// Which line ending is used never changes what a text means.

import ../induction { Theory }
import ./helpers { theory_refusal }

test "a false lemma after a comment is refused, however the lines end" {
  ending = each("\n", "\r\n", "\r")
  lines: List<Text> = ["data Nat = Z | S(Nat)", "// A false law", "lemma wrong: S(n) = n", ""]
  expect theory_refusal(lines.join(ending))?.text()
    == "line 3, column 7: `wrong` isn't proved (false: when n = Z, the left side is S(Z) and the right side is Z)"
}

type Ending = line_feed | carriage_return | both

table ending_text(ending: Ending) -> Str {
  :line_feed       => "\n"
  :carriage_return => "\r"
  :both            => "\r\n"
}

// Each line is indented, so that two endings never join into one.
fn with_endings(lines: [(Str, Ending)]) -> Text {
  lines.map(((line, ending)) => " {line}{ending_text(ending)}").join("")
}

fn with_line_feeds(lines: [(Str, Ending)]) -> Text {
  with_endings(lines.map(((line, _)) => (line, Ending.line_feed)))
}

table Piece  | line: Str {
  blank      | ""
  comment    | "// café lemma hidden: Z = S(Z)"
  function   | "fn f(Nat) -> Nat f(_) = Z // f(Z) = Z"
  true_lemma | "lemma right: Z = Z"
  assumption | "assume trusted: Z = Z // on trust"
  falsehood  | "lemma wrong: S(n) = n"
  premise    | "n = Z => // only then"
  left_side  | "S(n) ="
  right_side | "S(Z) // or so"
}

// All that a user can tell about how a text was read, as a theory and as an equation.
fn meaning(text: Str) -> (Text, Text) {
  naturals = "data Nat = Z | S(Nat)"
  as_theory = {
    theory = Theory.new(naturals + text)
    "{theory.axioms.functions.keys()} {theory.axioms.lemmas.keys()} {theory.assumptions}"
  } catch error {
    "{error}"
  }

  (as_theory, "{Theory.new(naturals).prove(text)}" catch error { "{error}" })
}

test "any mix of line endings means what line feeds do, even in errors" (
  drawn: List<(Piece, Ending)>,
) {
  lines = drawn.map(((piece, ending)) => (piece.line, ending))
  expect meaning(with_endings(lines)) == meaning(with_line_feeds(lines))
}

test "a comment in an equation ends with its line" {
  ending = ending_text(each(Ending.all))
  expect meaning("n = Z => // only then{ending}S(n) = S(Z)").1 == "proved: n = Z => S(n) = S(Z)"
}

test "each ending counts as one line" {
  expect theory_refusal("\r\r\n\n\r data")?.text() == "line 5, column 6: expected a name"
}
