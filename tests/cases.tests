// Splitting a few equations can give a great many cases. That mustn't fill the memory.

import ../induction { Theory }

fn ranks(count: Size) -> Text {
  others = List.filled_by(count - 1, i => "R{i + 2}").join(" | ")
  "data Bool = False | True\ndata Rank = Ace | {others}\n"
}

fn repeated(item: Str, count: Size) -> Text { List.filled(count, item).join(", ") }

// A function with an equation for an ace in each place, but none yet for the other hands.
fn aces(name: Str, cards: Size) -> Text {
  var source = "fn {name}({repeated("Rank", cards)}) -> Bool\n"
  for ace in 0..cards {
    source.add(
      "  {name}({List.filled_by(cards, i => if i == ace { "Ace" } else { "_" }).join(", ")}) = True\n"
    )
  }

  source
}

fn has_ace(cards: Size) -> Text {
  aces("has_ace", cards) + "  has_ace({repeated("_", cards)}) = False\n"
}

fn refusal(source: Str) -> Text? {
  _ = Theory.new(source) catch error { return "{error}" }
  none
}

test "a function with millions of cases is refused by name" {
  set_time_limit(120s)
  (cards, rank_count) = each((3, 128), (7, 13))
  expect refusal(ranks(rank_count) + has_ace(cards))
    == "line 3, column 4: `has_ace` has too many cases, as a theory can have 1,000,000 in all"
}

test "five cards are accepted" {
  set_time_limit(120s)
  expect "{Theory.new(ranks(13) + has_ace(5)).prove("has_ace(R2, R2, R2, R2, c) = False")}"
    == "false: when c = Ace, the left side is True and the right side is False"
}

test "seven cards are still refused for a missing equation" {
  expect refusal(ranks(13) + aces("has_ace", 7))
    == "line 3, column 4: `has_ace` has no equation for has_ace(R2, R2, R2, R2, R2, R2, R2)"
}
