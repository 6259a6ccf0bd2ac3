// Tries generated equations, and judges each answer by the machine's own numbers and lists.

import random

import ../induction { Equation, Limits, Term, Theory }
import ../src/samples { sample_source }

// A Nat is a list of one number, and a Bool is a list of 0 or 1.
type Value = List<Int>

fn truth(holds: Bool) -> Value {
  [if holds { 1 } else { 0 }]
}

fn value_of(term: Term, variables: [Value]) -> Value {
  :apply(symbol, arguments) = term else {
    return if term is :variable(index) { variables[index] } else { panic("it's one or the other") }
  }

  x = arguments.map(each => value_of(each, variables))
  match symbol.text() {
    "Z" | "False" => [0]
    "True" => [1]
    "Nil" => []
    "S" => [x[0][0] + 1]
    "Cons" | "append" => x[0] + x[1]
    "add" => [x[0][0] + x[1][0]]
    "minus" => [max(x[0][0] - x[1][0], 0)]
    "max" => [max(x[0][0], x[1][0])]
    "double" => [x[0][0] * 2]
    "half" => [x[0][0] / 2]
    "length" => [x[0].size]
    "count" => [x[1].count(each => each == x[0][0])]
    "le" => truth(x[0][0] <= x[1][0])
    "eq" => truth(x[0] == x[1])
    "even" => truth(x[0][0] % 2 == 0)
    "and" => truth(x[0] == [1] and x[1] == [1])
    "reverse" => x[0].reversed()
    "sort" => x[0].sorted()
    "take" => x[1].first_items(x[0][0]).list()
    "drop" => x[1].last_items(max(x[1].size - x[0][0], 0)).list()
    else => panic("no generated term has {symbol.text()}")
  }
}

// N, L and B stand for any Nat, List and Bool. The first three shapes of each are the leaves.
const nat_shapes = "m n Z S(N) add(N,N) minus(N,N) max(N,N) double(N) half(N) length(L) count(N,L)"
const list_shapes = "xs ys nil Cons(N,L) append(L,L) reverse(L) sort(L) take(N,L) drop(N,L)"
const bool_shapes = "True False even(n) le(N,N) eq(N,N) even(N) and(B,B)"

fn random_term(kind: u8, depth: Size, edit rng: random.Rng) -> Text {
  shapes = (if kind == 'N' {
    nat_shapes
  } else if kind == 'L' {
    list_shapes
  } else {
    bool_shapes
  }).words().list()

  shape = shapes[rng.below(if depth == 0 { 3 } else { shapes.size })]
  if shape == "nil" { return "Nil" }
  var text = ""
  for byte in shape.bytes {
    text.add(
      if byte is 'N' | 'L' | 'B' { random_term(byte, depth - 1, edit rng) } else { "{Char(byte)}" }
    )
  }

  text
}

fn holds_on_samples(theory: Theory, text: Str, samples: Size, edit rng: random.Rng) -> Bool {
  equation = theory.equation(text)
  for _ in 0..samples {
    values = equation.variables.map(each => {
      List.filled_by(
        if each.type_name == "List" { rng.below(6) } else { 1 },
        _ => Int(rng.below(6)),
      )
    })

    if is_refuted_by(equation, values) { return false }
  }

  true
}

fn is_refuted_by(equation: Equation, values: [Value]) -> Bool {
  equation.premises.all(each => value_of(each.left, values) == value_of(each.right, values))
    and value_of(equation.left, values) != value_of(equation.right, values)
}

// Most pairs of terms are plainly different, so this looks for one that passes a few samples.
fn plausible_equation(theory: Theory, edit rng: random.Rng) -> Text {
  loop {
    kind = "NLB"[rng.below(3)]
    left = random_term(kind, 3, edit rng)
    text = "{left} = {random_term(kind, 2, edit rng)}"
    if left.size > 12 and holds_on_samples(theory, text, 3, edit rng) { return text }
  }
}

const modest = Limits { steps: 200_000, test_steps: 5000, inductions: 2 }

test "proofs are of true equations, and counterexamples are real" {
  set_time_limit(120s)
  theory = Theory.new(sample_source)
  var rng = random.new(1), proved = 0, refuted = 0
  for _ in 0..300 {
    text = plausible_equation(theory, edit rng)
    match theory.prove(text, modest) {
      :proved(theorem) => {
        expect theorem.equation == theory.equation(text)
        expect theory.check(theorem) succeeds
        expect holds_on_samples(theory, text, 100, edit rng)
        proved += 1
      }
      :refuted(found) => {
        equation = theory.equation(text)
        values = found.values.map(each => value_of(each, []))
        expect value_of(equation.left, values) == value_of(found.left, [])
        expect value_of(equation.right, values) == value_of(found.right, [])
        expect value_of(found.left, []) != value_of(found.right, [])
        refuted += 1
      }
      :stuck(_) | :unknown(_, _) => {}
    }
  }

  // Giving up is always sound, so make sure that it's rare.
  expect proved >= 50 and refuted >= 50 and proved + refuted >= 280
}

test "fewer steps give the same answer or unknown, and nothing else" (seed: u32) {
  set_time_limit(120s)
  theory = Theory.new(sample_source)
  var rng = random.new(seed)
  judge_fewer_steps(theory, plausible_equation(theory, edit rng), edit rng)
}

fn judge_fewer_steps(theory: Theory, text: Str, edit rng: random.Rng) {
  full = theory.prove(text, modest)
  var steps: Size = 0
  while steps < modest.steps {
    outcome = theory.prove(text, Limits { ..modest, steps })
    if outcome is not :unknown(:steps, _) {
      expect steps > 0 and outcome == full
      break
    }

    steps = steps * 2 + 1 + rng.below(10)
  }
}

// One side always has a function or a constructor, so that the equation's type can be told.
fn random_equation(edit rng: random.Rng) -> Text {
  kind = "NLBB"[rng.below(4)]
  loop {
    left = random_term(kind, 1 + rng.below(2), edit rng)
    if left.contains("(") {
      return "{left} = {random_term(kind, rng.below(2), edit rng)}"
    }
  }
}

// Looks for a law that passes a few samples, though it fails them without its premises.
fn plausible_law(theory: Theory, edit rng: random.Rng) -> Text {
  loop {
    premises = List.filled_by(1 + rng.below(2), _ => random_equation(edit rng)).join(", ")
    conclusion = random_equation(edit rng)
    law = "{premises} => {conclusion}"
    if holds_on_samples(theory, law, 20, edit rng)
        and not holds_on_samples(theory, conclusion, 10, edit rng)
        and (rng.below(20) == 0
          or not holds_on_samples(theory, "{premises} => Z = S(Z)", 20, edit rng)) {
      return law
    }
  }
}

// Every value of this type with exactly this weight, as NOTES.md measures it.
fn values_weighing(type_name: Str, weight: Size) -> List<Value> {
  if type_name == "Nat" { return [[weight]] }
  if weight == 0 { return [[]] }
  var lists = List<Value>()
  for head in 0..weight {
    lists.append(values_weighing("List", weight - 1 - head).map(tail => [head] + tail))
  }

  lists
}

// Whether the variables that aren't chosen yet can refute the law, with at most this much weight.
fn can_refute(equation: Equation, chosen: [Value], weight: Size) -> Bool {
  next = equation.variables.get(chosen.size) else return is_refuted_by(equation, chosen)
  any used in 0..=weight {
    values_weighing(next.type_name, used)
      .any(value => can_refute(equation, chosen + [value], weight - used))
  }
}

data Tally { proved: Int = 0, by_lemma: Int = 0, refuted: Int = 0, open: Int = 0 }

// Each theorem becomes a lemma, so later answers also rest on earlier ones.
fn judge_laws(seed: Int, rounds: Size, edit tally: Tally) {
  var theory = Theory.new(sample_source), rng = random.new(seed)
  for round in 0..rounds {
    text = plausible_law(theory, edit rng)
    equation = theory.equation(text)
    expect "{equation}".replace(" ", "") == text.replace(" ", "")
    match theory.prove(text, modest) {
      :proved(theorem) => {
        expect holds_on_samples(theory, text, 100, edit rng) and not can_refute(equation, [], 4)
        tally.proved += 1
        if theory.explain(theorem).contains("by lemma") { tally.by_lemma += 1 }
        theory.add_lemma("law{round}", theorem)
        expect theory.prove(text, Limits { ..modest, inductions: 0, splits: 0 }) is :proved(_)
      }
      :refuted(found) => {
        values = found.values.map(each => value_of(each, []))
        expect is_refuted_by(equation, values)
        lengths = List.filled_by(values.size, i => if equation.variables[i].type_name == "List" {
          values[i].size
        } else {
          0
        })

        weight = values.sum(each => each.sum()) + lengths.sum()
        expect weight == 0 or not can_refute(equation, [], weight - 1)
        tally.refuted += 1
      }
      :stuck(_) | :unknown(_, _) => tally.open += 1
    }
  }
}

test "proved laws are true, and a counterexample is the lightest that meets the premises" {
  set_time_limit(120s)
  var tally = Tally {}
  for seed in 0..10 { judge_laws(seed, 30, edit tally) }

  // Giving up is always sound, so make sure that it's rare.
  expect tally.proved >= 100 and tally.by_lemma >= 1 and tally.refuted >= 100 and tally.open <= 25
}

test "answers about laws are right for new seeds too" (seed: u32) {
  set_time_limit(120s)
  var tally = Tally {}
  judge_laws(seed, 3, edit tally)
}

test "fewer steps give the same answer or unknown, even while premises are shown" (seed: u32) {
  set_time_limit(120s)
  lemmas = """
    assume total: le(a, b) = False => le(b, a) = True
    assume trans: le(a, b) = True, le(b, c) = True => le(a, c) = True
    assume same: eq(a, b) = True => a = b
    assume back: le(S(a), b) = True => le(a, b) = True
    """

  theory = Theory.new(sample_source + lemmas, Limits { test_steps: 100 })
  var rng = random.new(seed)
  judge_fewer_steps(theory, plausible_law(theory, edit rng), edit rng)
}
