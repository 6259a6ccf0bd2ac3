// Discharging assumptions, as a user of the package meets it.

import ../induction { Limits, NameTaken, NotAssumed, Proof, Step, Theorem, Theory }
import ../src/samples { numeral }

const definitions = """
  data Bool = False | True
  data Nat = Z | S(Nat)
  fn add(Nat, Nat) -> Nat
    add(Z, n) = n
    add(S(m), n) = S(add(m, n))
  fn half(Nat) -> Nat
    half(S(S(n))) = S(half(n))
    half(_) = Z
  fn le(Nat, Nat) -> Bool
    le(Z, _) = True
    le(_, Z) = False
    le(S(m), S(n)) = le(m, n)

  """

const source: Text = definitions + """
  assume add_zero: add(n, Z) = n
  assume halves: half(add(n, n)) = n
  assume total: le(a, b) = False => le(b, a) = True

  """

const add_succ = "add(m, S(n)) = S(add(m, n))"
const halves = "half(add(n, n)) = n"
const rewriting_only = Limits { inductions: 0, splits: 0 }

fn proved(theory: Theory, law: Str, limits: Limits = Limits {}) -> Theorem {
  :proved(theorem) = theory.prove(law, limits) else panic("it's provable")
  theorem
}

test "a discharged assumption gives its theorem, and the other names keep their order" {
  (name, printed, left) = each(
    ("add_zero", "proved: add(n, Z) = n", "halves total"),
    ("total", "proved: le(a, b) = False => le(b, a) = True", "add_zero halves"),
  )

  var theory = Theory.new(source)
  outcome = theory.discharge(name)
  expect "{outcome}" == printed
  expect outcome is :proved(theorem) and theory.check(theorem) succeeds
  expect theory.assumptions.join(" ") == left
}

test "a lemma that was added later helps" {
  var theory = Theory.new(source)
  theory.add_lemma("add_succ", proved(theory, add_succ))
  expect "{theory.discharge("halves")}" == "proved: half(add(n, n)) = n"
  expect theory.assumptions == ["add_zero", "total"]
  expect theory.discharge("add_zero") is :proved(_)
  expect theory.discharge("total") is :proved(_)
  expect theory.assumptions.is_empty()
}

test "another assumption helps, and stays listed" {
  var theory = Theory.new(source + "assume add_succ: {add_succ}")
  expect theory.discharge("halves") is :proved(_)
  expect theory.assumptions == ["add_zero", "total", "add_succ"]
}

test "a discharged assumption is still a lemma, under the same name" {
  var theory = Theory.new(source)
  law = "add(add(a, Z), Z) = a"
  theorem = proved(theory, law, rewriting_only)
  expect theory.explain(theorem).contains("by lemma add_zero")
  expect theory.discharge("add_zero") is :proved(_)
  expect theory.check(theorem) succeeds
  expect theory.prove(law, rewriting_only) == :proved(theorem)
  expect theory.add_lemma("add_zero", theorem) fails NameTaken { name: "add_zero" }
}

test "a discharge that runs out of steps can be tried again" {
  var theory = Theory.new(source)
  expect "{theory.discharge("add_zero", Limits { steps: 5 })}" == "unknown: ran out of steps"
  expect theory.assumptions == ["add_zero", "halves", "total"]
  expect theory.discharge("add_zero") is :proved(_)
}

test "a name that isn't listed is refused" {
  var theory = Theory.new(source + "lemma written: le(n, n) = True")
  theory.add_lemma("add_succ", proved(theory, add_succ))
  expect theory.discharge("add_zero") is :proved(_)

  name = each("nothing", "add_succ", "add_zero", "written", "add", "")
  expect theory.discharge(name) fails NotAssumed { name: given } and given == name
  expect theory.assumptions == ["halves", "total"]
}

expect "{NotAssumed { name: "nothing" }}" == "`nothing` isn't an assumption"

test "a false assumption is refuted, and stays listed" {
  var theory = Theory.new(source + "assume wrong: add(n, n) = n", Limits { test_steps: 0 })
  expect "{theory.discharge("wrong")}"
    == "false: when n = S(Z), the left side is S(S(Z)) and the right side is S(Z)"

  expect theory.assumptions == ["add_zero", "halves", "total", "wrong"]
}

test "an assumption doesn't prove itself" {
  var theory = Theory.new(source)
  expect "{theory.discharge("halves")}"
    == "stuck at half(S(add(n1, S(n1)))) = S(n1), when n = S(n1)"

  expect theory.assumptions == ["add_zero", "halves", "total"]
  expect theory.prove(halves, rewriting_only) is :proved(_)
}

test "a lemma that rests on the assumption doesn't help, however it was added" {
  var theory = Theory.new(source + "lemma written: {halves}")
  theory.add_lemma("added", proved(theory, halves))
  expect theory.discharge("halves") is :stuck(_)

  // They don't stand in the way of a real proof, and are still lemmas after it.
  theory.add_lemma("add_succ", proved(theory, add_succ))
  expect theory.discharge("halves") is :proved(_)
  expect theory.add_lemma(each("written", "added"), proved(theory, halves)) fails NameTaken { .. }
}

test "false assumptions can't discharge each other in a circle" {
  // This is false from 61 on, which is further than these limits let the hunt go.
  limits = Limits { test_steps: 500 }
  small = "le(n, {numeral(60)}) = True"
  var theory = Theory.new(
    definitions + "assume a: {small} assume b: {small} assume c: {small} lemma d: {small}",
    limits,
  )

  [first, second, last] = each(["a", "b", "c"], ["c", "a", "b"], ["b", "c", "a"])
  expect theory.discharge(first, limits) is :proved(_)
  expect theory.discharge(second, limits) is :proved(_)
  expect theory.discharge(last, limits) is :stuck(_)
  expect theory.assumptions == [last]
}

test "a lemma that only needed the assumption to show a premise doesn't help" {
  var theory = Theory.new(source + "assume trivial: {halves} => {halves}")
  step = Step {
    place: :left,
    rule: :lemma("trivial"),
    values: [:variable(0)],
    premises: [proved(theory, halves).proof],
  }

  proof = Proof { steps: [step], ending: :same }
  theory.add_lemma("again", Theorem { equation: theory.equation(halves), proof })
  expect theory.discharge("halves") is :stuck(_)
}

test "a lemma that rests on a discharged assumption helps with another" {
  var theory = Theory.new(definitions + "assume a: {add_succ} lemma b: {halves} assume c: {halves}")
  expect theory.discharge("a") is :proved(_)
  expect theory.discharge("c", rewriting_only) is :proved(_)
}

test "a discharge leaves a copy of the theory alone" {
  original = Theory.new(source)
  var theory = copy original
  expect theory.discharge("add_zero") is :proved(_)
  expect original.assumptions == ["add_zero", "halves", "total"]
}
