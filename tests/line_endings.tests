// Which line ending is used never changes what a text means.

import ../induction { Theory }

fn refusal(source: Str) -> Text? {
  _ = Theory.new(source) catch error { return "{error}" }
  none
}

test "a false lemma after a comment is refused, however the lines end" {
  ending = each("\n", "\r\n", "\r")
  lines: List<Text> = ["data Nat = Z | S(Nat)", "// A false law", "lemma wrong: S(n) = n", ""]
  expect refusal(lines.join(ending))
    == "line 3, column 7: `wrong` isn't proved (false: when n = Z, the left side is S(Z) and the right side is Z)"
}
