// Builds each question from its answer, so that giving up is a failure too.

import random

import ../induction { Limits, Term, Theory }
import ../src/samples { numeral, repeated, sample_axioms, sample_source }
import ./helpers { rewriting_only }
import ./plain { Plain, Tree, draw_types, tree_of }

// The number of a value's constructors that aren't their type's simplest.
fn weight(value: Tree, simplest: [Text]) -> Int {
  (if simplest.has(value.name) { 0 } else { 1 }) + value.parts.sum(each => weight(each, simplest))
}

// Each type's simplest constructor is the first of those that make its shallowest values.
fn simplest_constructors(plain: Plain) -> List<Text> {
  var found = Map<Size, Text>()
  while found.size < plain.types.size {
    known = Set.of(found.keys())
    for kind, constructors in plain.types {
      if constructors.first_where(each => known.has_all(Set.of(each.fields))) is some(constructor) {
        _ = found.get_or_insert(kind, constructor.name)
      }
    }
  }

  found.values()
}

// The equation is false just where its two middle variables have one of the planted pairs of
// values. The variables around them have a single value, of up to 2000 constructors.
test "the lightest counterexample is found, however large the values are" (seed: u32) {
  var rng = random.new(seed)
  plain = draw_types(edit rng)
  simplest = simplest_constructors(plain)
  kinds = [rng.below(plain.types.size), rng.below(plain.types.size)]
  var planted = List<List<Tree>>()
  for _ in 0..3 {
    planted.push_unique(kinds.map(kind => plain.draw_data(kind, 2, [], edit rng)))
  }

  lightest = planted.map(pair => pair.sum(each => weight(each, simplest))).min()
  if lightest is not some(0..=3) { return }
  clauses = planted.map(pair => "is_planted(_, {pair[0]}, {pair[1]}, _, True) = True")
  theory = Theory.new("""
    {plain.source()}
    data Bool = True | False
    data Cell = Cell
    data Row = Row({repeated("Cell", 1 + rng.below(44))})
    data Grid = Grid({repeated("Row", 1 + rng.below(44))})
    fn is_planted(Grid, T{kinds[0]}, T{kinds[1]}, Grid, Bool) -> Bool
      {clauses.join("\n")}
      is_planted(_, _, _, _, _) = False
    """)

  outcome = theory.prove("is_planted(before, x, y, after, True) = False")
  :refuted(found) = outcome else panic("{outcome}")
  pair = found.values[1..3].map(each => tree_of(each, []))
  expect planted.has(pair) and pair.sum(each => weight(each, simplest)) == lightest
}

// Each fact is about `costly`, which no law mentions, and is true but takes too long to work out.
test "a lemma about another function doesn't change an answer" {
  costly = """
    fn costly() -> Nat
      costly() = pow({numeral(4)}, {numeral(9)})

    """

  (left, right) = each(
    ("even(costly())", "True"),
    ("odd(costly())", "False"),
    ("minus(costly(), costly())", "Z"),
    ("minus(add(costly(), n), costly())", "n"),
    ("minus(add(costly(), S(n)), costly())", "S(n)"),
    ("drop(costly(), Cons(Z, Nil))", "Nil"),
    ("take(minus(S(costly()), costly()), Cons(x, Nil))", "Cons(x, Nil)"),
  )

  fact = each("{left} = {right}", "{right} = {left}")
  limits = Limits { steps: 200_000, test_steps: 1000 }
  without = Theory.new(sample_source + costly)
  theory = Theory.new(sample_source + costly + "assume fact: {fact}", limits)
  for law in [
    "le(n, n) = True",
    "le(S(n), n) = False",
    "add(n, Z) = n",
    "reverse(reverse(xs)) = xs",
  ] {
    expect theory.prove(law, limits) == without.prove(law, limits)
  }
}

// Each law comes with a call that can't be unfolded, to put around its sides.
const laws: List<(Text, Text)> = [
  ("add(n, Z) = n", "max(k, _)"),
  ("half(double(n)) = n", "max(k, _)"),
  ("minus(add(m, n), m) = n", "max(k, _)"),
  ("length(append(xs, ys)) = add(length(xs), length(ys))", "max(k, _)"),
  ("reverse(reverse(xs)) = xs", "take(k, _)"),
  ("reverse_onto(xs, Nil) = reverse(xs)", "take(k, _)"),
  ("sorted(sort(xs)) = True", "and(p, _)"),
]

fn parts_of(term: Term) -> List<Term> { [term] + term.arguments().flat_map(each => parts_of(each)) }

test "a lemma is used whichever part of it is written as a call of a helper" {
  (law, context) = laws[each(0..laws.size)]
  equation = Theory.new(sample_source).equation(law)
  (left, right) = (equation.left.show(equation.variables), equation.right.show(equation.variables))
  parts = parts_of(equation.left) + parts_of(equation.right)
  part = parts[each(0..parts.size)]
  if part is :variable(_) { return }

  body = part.show(equation.variables)
  used = parts_of(part)
    .filter_map(each => if each is :variable(i) { equation.variables[i] } else { none })
  parameters = Map.of(used, each => (each.name, each.type_name))
  (names, types) = (parameters.keys().join(", "), parameters.values().join(", "))
  result = sample_axioms().type_of(part, equation.variables) else panic("it's well typed")
  lemma = each(law, "{right} = {left}").replace(body, "{each("helper", "outer")}({names})")
  limits = Limits { ..rewriting_only, test_steps: 1000 }
  theory = Theory.new(
    sample_source + """
      fn outer({types}) -> {result} outer({names}) = helper({names})
      fn helper({types}) -> {result} helper({names}) = {body}
      assume hidden: {lemma}
      """,
    limits,
  )

  goal = "{context.replace("_", left)} = {context.replace("_", right)}"
  expect theory.prove(goal, limits) is :proved(_)
}

test "a lemma proves its own instances, whatever they unfold to" {
  (law, _) = laws[each(0..laws.size)]
  limits = Limits { ..rewriting_only, test_steps: 1000 }
  theory = Theory.new(sample_source + "assume law: {law}", limits)
  instance = law.replace("xs", each("Cons(x, xs)", "Cons(x, Nil)", "insert(x, Cons(y, xs))"))
  expect theory.prove(instance, limits) is :proved(_)
}

// Adds up the variables and some ones, in a drawn order and with drawn brackets.
fn draw_sum(variables: [Text], ones: Size, edit rng: random.Rng) -> Text {
  var terms = copy variables, ones_left = ones
  while terms.size > 1 or ones_left > 0 {
    rng.shuffle(edit terms)
    if rng.below(terms.size - 1 + ones_left) < ones_left {
      terms[0] = "S({terms[0]})"
      ones_left -= 1
    } else {
      last = terms.pop() else panic("there are two")
      terms[0] = "add({terms[0]}, {last})"
    }
  }

  terms[0]
}

fn draw_true_equation(edit rng: random.Rng) -> Text {
  variables = List.filled_by(2 + rng.below(2), _ => "{["a", "b", "c", "Z"][rng.below(4)]}")
  ones = rng.below(3)
  around = ["_", "_", "even(_)", "half(_)"][rng.below(4)]
  left = around.replace("_", draw_sum(variables, ones, edit rng))
  "{left} = {around.replace("_", draw_sum(variables, ones, edit rng))}"
}

fn judge_rewriting(seed: Int) {
  var rng = random.new(seed)
  lemmas = List.filled_by(8, i => "assume lemma{i}: {draw_true_equation(edit rng)}")
  limits = Limits { ..rewriting_only, steps: 200_000, test_steps: 1000 }
  theory = Theory.new(sample_source + lemmas.join("\n"), limits)
  for _ in 0..20 {
    law = draw_true_equation(edit rng)
    expect theory.prove(law, limits) is not :unknown(_, _)
  }
}

test "whatever true lemmas there are, rewriting a small equation comes to an end" {
  set_time_limit(120s)
  for seed in 0..200 { judge_rewriting(seed) }
}

test "rewriting comes to an end for new seeds too" (seed: u32) { judge_rewriting(seed) }

// Each of these true lemmas has a premise that leads back to itself, alone or through the others.
const circular_lemmas: List<Text> = [
  "le(a, b) = True, le(b, c) = True => le(a, c) = True",
  "le(S(a), b) = True => le(a, b) = True",
  "le(double(a), b) = True => le(a, b) = True",
  "le(a, half(b)) = True => le(a, b) = True",
  "le(add(a, a), b) = True => le(a, b) = True",
  "le(max(a, b), b) = True => le(a, b) = True",
  "le(a, minus(b, a)) = True => le(a, b) = True",
  "le(double(a), double(b)) = True => le(a, b) = True",
  "le(b, a) = False => le(a, b) = True",
  "le(S(b), a) = True => le(a, b) = False",
  "eq(a, b) = True => le(a, b) = True",
  "a = b => eq(a, b) = True",
  "le(a, b) = True, le(b, a) = True => a = b",
  "double(a) = double(b) => a = b",
]

test "premises that lead back to each other leave enough steps for a proof" {
  set_time_limit(120s)
  var rng = random.new(each(0..6)), lemmas = copy circular_lemmas
  rng.shuffle(edit lemmas)
  source = List.filled_by(10, i => "assume lemma{i}: {lemmas[i]}").join("\n")
  theory = Theory.new(sample_source + source, Limits { ..rewriting_only, test_steps: 1000 })
  for law in ["le(n, n) = True", "le(n, S(n)) = True", "le(half(n), n) = True"] {
    expect theory.prove(law) is :proved(_)
  }
}
