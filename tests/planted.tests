// Builds each question from its answer, so that giving up is a failure too.

import random

import ../induction { Limits, Theory }
import ../src/samples { numeral, sample_source }
import ./plain { Plain, Tree, draw_types, tree_of }

fn repeated(item: Str, count: Size) -> Text { List.filled(count, item).join(", ") }

// The number of a value's constructors that aren't their type's simplest.
fn weight(value: Tree, simplest: [Text]) -> Int {
  (if simplest.has(value.name) { 0 } else { 1 }) + value.parts.sum(each => weight(each, simplest))
}

// Each type's simplest constructor is the first of those that make its shallowest values.
fn simplest_constructors(plain: Plain) -> List<Text> {
  var found = Map<Size, Text>()
  while found.size < plain.types.size {
    known = Set.of(found.keys())
    for kind, constructors in plain.types {
      if constructors.first_where(each => known.has_all(Set.of(each.fields))) is some(constructor) {
        _ = found.get_or_insert(kind, constructor.name)
      }
    }
  }

  found.values()
}

// The equation is false just where its two middle variables have one of the planted pairs of
// values. The variables around them have a single value, of up to 2000 constructors.
test "the lightest counterexample is found, however large the values are" (seed: u32) {
  var rng = random.new(seed)
  plain = draw_types(edit rng)
  simplest = simplest_constructors(plain)
  kinds = [rng.below(plain.types.size), rng.below(plain.types.size)]
  var planted = List<List<Tree>>()
  for _ in 0..3 {
    planted.push_unique(kinds.map(kind => plain.draw_data(kind, 2, [], edit rng)))
  }

  lightest = planted.map(pair => pair.sum(each => weight(each, simplest))).min()
  if lightest is not some(0..=3) { return }
  clauses = planted.map(pair => "is_planted(_, {pair[0]}, {pair[1]}, _, True) = True")
  theory = Theory.new("""
    {plain.source()}
    data Bool = True | False
    data Cell = Cell
    data Row = Row({repeated("Cell", 1 + rng.below(44))})
    data Grid = Grid({repeated("Row", 1 + rng.below(44))})
    fn is_planted(Grid, T{kinds[0]}, T{kinds[1]}, Grid, Bool) -> Bool
      {clauses.join("\n")}
      is_planted(_, _, _, _, _) = False
    """)

  outcome = theory.prove("is_planted(before, x, y, after, True) = False")
  :refuted(found) = outcome else panic("{outcome}")
  pair = found.values[1..3].map(each => tree_of(each, []))
  expect planted.has(pair) and pair.sum(each => weight(each, simplest)) == lightest
}

// Each fact is about `costly`, which no law mentions, and is true but takes too long to work out.
test "a lemma about another function doesn't change an answer" {
  costly = """
    fn costly() -> Nat
      costly() = pow({numeral(4)}, {numeral(9)})

    """

  (left, right) = each(
    ("even(costly())", "True"),
    ("odd(costly())", "False"),
    ("minus(costly(), costly())", "Z"),
    ("minus(add(costly(), n), costly())", "n"),
    ("minus(add(costly(), S(n)), costly())", "S(n)"),
    ("drop(costly(), Cons(Z, Nil))", "Nil"),
    ("take(minus(S(costly()), costly()), Cons(x, Nil))", "Cons(x, Nil)"),
  )

  fact = each("{left} = {right}", "{right} = {left}")
  limits = Limits { steps: 200_000, test_steps: 1000 }
  without = Theory.new(sample_source + costly)
  theory = Theory.new(sample_source + costly + "assume fact: {fact}", limits)
  for law in [
    "le(n, n) = True",
    "le(S(n), n) = False",
    "add(n, Z) = n",
    "reverse(reverse(xs)) = xs",
  ] {
    expect theory.prove(law, limits) == without.prove(law, limits)
  }
}
