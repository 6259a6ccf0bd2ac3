// Discharging assumptions, as a user of the package meets it.

import ../induction { Limits, NameTaken, NotAssumed, Proof, Step, Theorem, Theory }
import ../src/samples { numeral }
import ./helpers { rewriting_only }

const definitions = """
  data Bool = False | True
  data Nat = Z | S(Nat)
  fn add(Nat, Nat) -> Nat
    add(Z, n) = n
    add(S(m), n) = S(add(m, n))
  fn half(Nat) -> Nat
    half(S(S(n))) = S(half(n))
    half(_) = Z
  fn le(Nat, Nat) -> Bool
    le(Z, _) = True
    le(_, Z) = False
    le(S(m), S(n)) = le(m, n)

  """

const source: Text = definitions + """
  assume add_zero: add(n, Z) = n
  assume halves: half(add(n, n)) = n
  assume total: le(a, b) = False => le(b, a) = True

  """

const add_succ = "add(m, S(n)) = S(add(m, n))"
const halves = "half(add(n, n)) = n"

fn proved(theory: Theory, law: Str, limits: Limits = Limits {}) -> Theorem {
  :proved(theorem) = theory.prove(law, limits) else panic("it's provable")
  theorem
}

test "a discharged assumption gives its theorem, and the other names keep their order" {
  (name, printed, left) = each(
    ("add_zero", "proved: add(n, Z) = n", "halves total"),
    ("total", "proved: le(a, b) = False => le(b, a) = True", "add_zero halves"),
  )

  var theory = Theory.new(source)
  outcome = theory.discharge(name)
  expect "{outcome}" == printed
  expect outcome is :proved(theorem) and theory.check(theorem) succeeds
  expect theory.assumptions.join(" ") == left
}

test "a lemma that was added later helps" {
  var theory = Theory.new(source)
  theory.add_lemma("add_succ", proved(theory, add_succ))
  expect "{theory.discharge("halves")}" == "proved: half(add(n, n)) = n"
  expect theory.assumptions == ["add_zero", "total"]
  expect theory.discharge("add_zero") is :proved(_)
  expect theory.discharge("total") is :proved(_)
  expect theory.assumptions.is_empty()
}

test "another assumption helps, and stays listed" {
  var theory = Theory.new(source + "assume add_succ: {add_succ}")
  expect theory.discharge("halves") is :proved(_)
  expect theory.assumptions == ["add_zero", "total", "add_succ"]
}

test "a discharged assumption is still a lemma, under the same name" {
  var theory = Theory.new(source)
  law = "add(add(a, Z), Z) = a"
  theorem = proved(theory, law, rewriting_only)
  expect theory.explain(theorem).contains("by lemma add_zero")
  expect theory.discharge("add_zero") is :proved(_)
  expect theory.check(theorem) succeeds
  expect theory.prove(law, rewriting_only) == :proved(theorem)
  expect theory.add_lemma("add_zero", theorem) fails NameTaken { name: "add_zero" }
}

test "a discharge that runs out of steps can be tried again" {
  var theory = Theory.new(source)
  expect "{theory.discharge("add_zero", Limits { steps: 5 })}" == "unknown: ran out of steps"
  expect theory.assumptions == ["add_zero", "halves", "total"]
  expect theory.discharge("add_zero") is :proved(_)
}

test "a name that isn't listed is refused" {
  var theory = Theory.new(source + "lemma written: le(n, n) = True")
  theory.add_lemma("add_succ", proved(theory, add_succ))
  expect theory.discharge("add_zero") is :proved(_)

  name = each("nothing", "add_succ", "add_zero", "written", "add", "")
  expect theory.discharge(name) fails NotAssumed { name: given } and given == name
  expect theory.assumptions == ["halves", "total"]
}

expect "{NotAssumed { name: "nothing" }}" == "`nothing` isn't an assumption"

test "a false assumption is refuted, and stays listed" {
  var theory = Theory.new(source + "assume wrong: add(n, n) = n", Limits { test_steps: 0 })
  expect "{theory.discharge("wrong")}"
    == "false: when n = S(Z), the left side is S(S(Z)) and the right side is S(Z)"

  expect theory.assumptions == ["add_zero", "halves", "total", "wrong"]
}

test "an assumption doesn't prove itself" {
  var theory = Theory.new(source)
  expect "{theory.discharge("halves")}"
    == "stuck at half(S(add(n1, S(n1)))) = S(n1), when n = S(n1)"

  expect theory.assumptions == ["add_zero", "halves", "total"]
  expect theory.prove(halves, rewriting_only) is :proved(_)
}

test "a lemma that rests on the assumption doesn't help, however it was added" {
  var theory = Theory.new(source + "lemma written: {halves}")
  theory.add_lemma("added", proved(theory, halves))
  expect theory.discharge("halves") is :stuck(_)

  // They don't stand in the way of a real proof, and are still lemmas after it.
  theory.add_lemma("add_succ", proved(theory, add_succ))
  expect theory.discharge("halves") is :proved(_)
  expect theory.add_lemma(each("written", "added"), proved(theory, halves)) fails NameTaken { .. }
}

test "false assumptions can't discharge each other in a circle" {
  // This is false from 61 on, which is further than these limits let the hunt go.
  limits = Limits { test_steps: 500 }
  small = "le(n, {numeral(60)}) = True"
  var theory = Theory.new(
    definitions + "assume a: {small} assume b: {small} assume c: {small} lemma d: {small}",
    limits,
  )

  [first, second, last] = each(["a", "b", "c"], ["c", "a", "b"], ["b", "c", "a"])
  expect theory.discharge(first, limits) is :proved(_)
  expect theory.discharge(second, limits) is :proved(_)
  expect theory.discharge(last, limits) is :stuck(_)
  expect theory.assumptions == [last]
}

test "a lemma that only needed the assumption to show a premise doesn't help" {
  var theory = Theory.new(source + "assume trivial: {halves} => {halves}")
  step = Step {
    place: :left,
    rule: :lemma("trivial"),
    values: [:variable(0)],
    premises: [proved(theory, halves).proof],
  }

  proof = Proof { steps: [step], ending: :same }
  theory.add_lemma("again", Theorem { equation: theory.equation(halves), proof })
  expect theory.discharge("halves") is :stuck(_)
}

test "a lemma that rests on a discharged assumption helps with another" {
  var theory = Theory.new(definitions + "assume a: {add_succ} lemma b: {halves} assume c: {halves}")
  expect theory.discharge("a") is :proved(_)
  expect theory.discharge("c", rewriting_only) is :proved(_)
}

test "a discharge leaves a copy of the theory alone" {
  original = Theory.new(source)
  var theory = copy original
  expect theory.discharge("add_zero") is :proved(_)
  expect original.assumptions == ["add_zero", "halves", "total"]
}

// The false ones only fail on values that `hasty` never tries, and several laws prove each other.
table Law     | text: Str                               | is_true: Bool {
  add_zero    | "add(n, Z) = n"                         | true
  add_succ    | "add(m, S(n)) = S(add(m, n))"           | true
  commutes    | "add(m, n) = add(n, m)"                 | true
  halves      | "half(add(n, n)) = n"                   | true
  total       | "le(a, b) = False => le(b, a) = True"   | true
  small       | "le(n, S(Z)) = True"                    | false
  half_small  | "le(half(n), S(Z)) = True"              | false
  small_if_so | "le(Z, n) = True => le(n, S(Z)) = True" | false
}

const hasty = Limits { steps: 20_000, test_steps: 0, inductions: 1 }

type Action = add(Law) | discharge(u8)

// What a user could write down about a lemma, from the written-out proofs alone.
data Entry { name: Text, law: Law, is_assumed: Bool, proof: Text = "" }

fn rests_on(entries: [Entry], entry: Entry, name: Str) -> Bool {
  entry.name == name or entries.any(other => {
    entry.proof.contains("lemma {other.name}") and rests_on(entries, other, name)
  })
}

fn assuming(entries: [Entry]) -> Theory {
  Theory.new(
    definitions + entries.map(each => "assume {each.name}: {each.law.text}\n").join(""),
    hasty,
  )
}

// No name is the start of another.
fn name_at(index: Size) -> Text { "lemma_{index}_" }

test "a discharge answers as a theory would that only had the lemmas that don't rest on it" (
  first: Law,
  others: List<Law>,
  actions: List<Action>,
) {
  set_time_limit(120s)
  assumed = [first] + others
  var entries =
    List.filled_by(assumed.size, i => Entry { name: name_at(i), law: assumed[i], is_assumed: true })
  var theory = assuming(entries), theorems = List<Theorem>()
  for action in actions {
    match action {
      :add(law) => {
        :proved(theorem) = theory.prove(law.text, hasty) else continue
        name = name_at(entries.size)
        theory.add_lemma(name, theorem)
        entries.push(Entry { name, law, is_assumed: false, proof: theory.explain(theorem) })
        theorems.push(theorem)
      }
      :discharge(pick) => {
        index = Int(pick) % entries.size
        Entry { name, law, is_assumed, .. } = entries[index]
        if is_assumed {
          usable = entries.filter(each => not rests_on(entries, each, name))
          outcome = theory.discharge(name, hasty)
          expect outcome == assuming(usable).prove(law.text, hasty)
          if outcome is :proved(theorem) {
            entries[index] = Entry { name, law, is_assumed: false, proof: theory.explain(theorem) }
            theorems.push(theorem)
          }
        } else {
          expect theory.discharge(name, hasty) fails NotAssumed { .. }
        }
      }
    }

    listed = entries.filter(each => each.is_assumed)
    expect theory.assumptions == listed.map(each => each.name)

    // A false lemma always leaves a false assumption in the list.
    expect entries.all(each => each.law.is_true) or listed.any(each => not each.law.is_true)
  }

  for theorem in theorems { expect theory.check(theorem) succeeds }
}
