// The limit on a theory's cases. Splitting a few equations can give a great many, and that mustn't
// fill the memory.

import ../induction { Theory }
import ../src/samples { numeral, repeated }
import ./helpers { theory_refusal }

fn ranks(count: Size) -> Text {
  others = List.filled_by(count - 1, i => "R{i + 2}").join(" | ")
  "data Bool = False | True\ndata Rank = Ace | {others}\n"
}

// A function with an equation for an ace in each place, but none yet for the other hands.
fn aces(name: Str, cards: Size) -> Text {
  var source = "fn {name}({repeated("Rank", cards)}) -> Bool\n"
  for ace in 0..cards {
    source.add(
      "  {name}({List.filled_by(cards, i => if i == ace { "Ace" } else { "_" }).join(", ")}) = True\n"
    )
  }

  source
}

fn has_ace(cards: Size) -> Text {
  aces("has_ace", cards) + "  has_ace({repeated("_", cards)}) = False\n"
}

test "a function with millions of cases is refused by name" {
  set_time_limit(120s)
  (cards, rank_count) = each((3, 128), (7, 13))
  expect theory_refusal(ranks(rank_count) + has_ace(cards))?.text()
    == "line 3, column 4: `has_ace` has too many cases, as a theory can have 1,000,000 in all"
}

test "five cards are accepted" {
  set_time_limit(120s)
  expect "{Theory.new(ranks(13) + has_ace(5)).prove("has_ace(R2, R2, R2, R2, c) = False")}"
    == "false: when c = Ace, the left side is True and the right side is False"
}

test "seven cards are still refused for a missing equation" {
  expect theory_refusal(ranks(13) + aces("has_ace", 7))?.text()
    == "line 3, column 4: `has_ace` has no equation for has_ace(R2, R2, R2, R2, R2, R2, R2)"
}

test "an equation with nothing to match is refused, unless the limit comes first" {
  set_time_limit(120s)
  (cards, printed) = each(
    (3, "line 8, column 3: the equations above this one leave it nothing to match"),
    (7, "line 3, column 4: `has_ace` has too many cases, as a theory can have 1,000,000 in all"),
  )

  needless = "  has_ace({repeated("_", cards)}) = False\n"
  expect theory_refusal(ranks(13) + has_ace(cards) + needless)?.text() == printed
}

// The ways that a short text can come to a great deal once it's split.
type Growth = many_functions | long_result | many_arguments | large_type | repeated_variable

fn grown(growth: Growth) -> Text {
  match growth {
    :many_functions => {
      functions = List.filled_by(50, i => aces("f{i}", 4) + "f{i}({repeated("_", 4)}) = False\n")
      ranks(13) + functions.join("")
    }
    :long_result => """
      {ranks(13)}
      fn all({repeated("Bool", 1500)}) -> Bool  all({repeated("_", 1500)}) = True
      {aces("f", 4)}  f({repeated("_", 4)}) = all({repeated("True", 1500)})
      """
    :many_arguments => ranks(3) + has_ace(100)
    :large_type => """
      {ranks(2000)}
      fn same(Rank, Rank) -> Bool
        {List.filled_by(1999, i => "same(R{i + 2}, R{i + 2}) = True").join("\n")}
        same(_, _) = False
      """
    :repeated_variable => """
      data Nat = Z | S(Nat) | Many({repeated("Nat", 100)})
      fn f(Nat) -> Nat  f({numeral(900)}) = Z  f(n) = Many({repeated("n", 100)})
      """
  }
}

test "however a theory grows past the limit, it's refused before it fills the memory" {
  set_time_limit(120s)
  expect theory_refusal(grown(each(Growth.all)))?.message.contains("has too many cases") == true
}

test "seven cards are fine if each is looked at alone, as README.md says" {
  theory = Theory.new(
    ranks(13) + """
      fn is_ace(Rank) -> Bool  is_ace(Ace) = True  is_ace(_) = False
      fn or(Bool, Bool) -> Bool  or(True, _) = True  or(False, b) = b
      fn has_ace(Rank, Rank, Rank, Rank, Rank, Rank, Rank) -> Bool
        has_ace(a, b, c, d, e, f, g) =
          or(is_ace(a), or(is_ace(b), or(is_ace(c), or(is_ace(d), or(is_ace(e), or(is_ace(f), is_ace(g)))))))
      """
  )

  expect theory.prove("has_ace(R2, R3, R4, R5, R6, R7, Ace) = True") is :proved(_)
}
