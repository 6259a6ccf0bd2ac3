import ./proof { Rule }
import ./samples { equation_in, sample_axioms }
import ./term { Equation, Premise }

fn flaw_in(law: Str, proof: Proof) -> Flaw? {
  axioms = sample_axioms()
  equation = equation_in(axioms, law)
  check(axioms, Theorem { equation, proof }) catch flaw { return flaw }
  none
}

fn v(index: Size) -> Term { :variable(index) }
fn zero() -> Term { Term.of(:constructor("Z"), []) }
fn succ(n: Term) -> Term { Term.of(:constructor("S"), [n]) }
fn call(name: Str, argument: Term) -> Term { Term.of(:function(name), [argument]) }

fn on_left(rule: Rule, values: [Term]) -> Step { Step { place: :left, rule, values } }
fn same_after(steps: [Step]) -> Proof { Proof { steps, ending: :same } }
fn ending_with(ending: Ending) -> Proof { Proof { ending } }

fn nat_cases(base: Proof, step: Proof) -> List<Case> {
  [
    Case { constructor: "Z", names: [], proof: base },
    Case { constructor: "S", names: ["m"], proof: step },
  ]
}

// The cases of add(n, Z) = n, in which variable 0 is n and variable 1 is its predecessor.
fn add_zero_cases() -> List<Case> {
  nat_cases(
    same_after([on_left(:definition("add", 0), [zero()])]),
    same_after([on_left(:definition("add", 1), [v(1), zero()]), on_left(:hypothesis, [v(1)])]),
  )
}

test "a proof by induction passes, but not for another law" {
  proof = ending_with(:induction(0, add_zero_cases()))
  expect flaw_in("add(n, Z) = n", proof) is none
  expect flaw_in("add(n, Z) = S(n)", proof) == :sides_differ
}

test "a split without induction has no hypothesis" {
  expect flaw_in("add(n, Z) = n", ending_with(:cases(v(0), add_zero_cases()))) == :no_such_rule
}

test "the hypothesis can't be used on the whole, or on anything else that isn't a part" {
  value = each(v(0), succ(v(1)), succ(succ(v(1))), zero(), call("double", v(1)))
  cases = nat_cases(
    same_after([on_left(:definition("double", 0), [])]),
    same_after([on_left(:hypothesis, [value])]),
  )

  expect flaw_in("double(n) = Z", ending_with(:induction(0, cases))) == :not_smaller
}

test "the hypothesis can't be used in the base case" {
  circular = same_after([on_left(:hypothesis, [zero()])])
  expect flaw_in("S(n) = n", ending_with(:induction(0, nat_cases(circular, circular))))
    == :not_smaller
}

test "no case can be left out, repeated or given the wrong fields" {
  [base, step] = add_zero_cases() else panic("two cases")
  wrong: List<List<Case>> = [[], [base], [base, base], [base, Case { ..step, names: [] }]]
  for cases in wrong {
    expect flaw_in("add(n, Z) = n", ending_with(:induction(0, cases))) == :wrong_cases
  }
}

test "an induction can't use the conditions from outside it" {
  // The inner split would be the second condition, if the outer one had been kept.
  by_condition = same_after([on_left(:condition(1), [])])
  inner = ending_with(:induction(0, nat_cases(by_condition, by_condition)))
  cases: List<Case> = [
    Case { constructor: "False", names: [], proof: ending_with(:same) },
    Case { constructor: "True", names: [], proof: inner },
  ]

  expect flaw_in("even(n) = False", ending_with(:cases(call("even", v(0)), cases)))
    == :no_such_condition
}

test "a case is impossible only once its condition has two different constructors" {
  evaluate = Step { place: :condition(0), rule: :definition("even", 0), values: [] }
  impossible = Proof { steps: [evaluate], ending: :contradiction(0) }
  for (claimed, flaw) in [("True", none), ("False", some(Flaw.no_contradiction))] {
    trivial = ending_with(:same)
    cases: List<Case> = [
      Case {
        constructor: "False",
        names: [],
        proof: if claimed == "True" { impossible } else { trivial },
      },
      Case {
        constructor: "True",
        names: [],
        proof: if claimed == "True" { trivial } else { impossible },
      },
    ]

    expect flaw_in("even(Z) = {claimed}", ending_with(:cases(call("even", zero()), cases))) == flaw
  }
}

test "every argument needs a proof, under the same symbol" {
  same = ending_with(:same)
  expect flaw_in("add(m, n) = add(m, n)", ending_with(:arguments([same, same]))) is none
  expect flaw_in("add(m, n) = add(m, m)", ending_with(:arguments([same]))) == :wrong_arguments
  expect flaw_in("add(m, n) = mul(m, n)", ending_with(:arguments([same, same]))) == :wrong_arguments
}

test "a general theorem has to be proved, and to match the goal" {
  equation = equation_in(sample_axioms(), "add(n, Z) = n")
  proved = Theorem { equation, proof: ending_with(:induction(0, add_zero_cases())) }
  unproved = Theorem { equation, proof: ending_with(:same) }
  law = "add(half(k), Z) = half(k)"
  expect flaw_in(law, ending_with(:instance(proved, [call("half", v(0))]))) is none
  expect flaw_in(law, ending_with(:instance(proved, [v(0)]))) == :not_an_instance
  expect flaw_in(law, ending_with(:instance(unproved, [call("half", v(0))]))) == :sides_differ
}

test "a step has to name a rule, and give it values of the right types" {
  nil = Term.of(:constructor("Nil"), [])
  for (step, flaw) in [
    (on_left(:definition("add", 2), []), Flaw.no_such_rule),
    (on_left(:lemma("add_zero"), []), Flaw.no_such_rule),
    (on_left(:condition(0), []), Flaw.no_such_condition),
    (on_left(:definition("add", 0), []), Flaw.ill_typed),
    (on_left(:definition("add", 0), [nil]), Flaw.ill_typed),
    (on_left(:definition("add", 0), [v(1)]), Flaw.ill_typed),
  ] {
    expect flaw_in("add(Z, n) = n", same_after([step])) == flaw
  }
}

fn truth(name: Str) -> Term { Term.of(:constructor(name), []) }
fn by_premise(index: Size) -> Proof { same_after([on_left(:premise(index), [])]) }

fn on_premise(index: Size, rule: Rule, values: [Term]) -> Step {
  Step { place: :premise_left(index), rule, values }
}

test "a premise rewrites the goal, in either direction" {
  expect flaw_in("a = Z => S(a) = S(Z)", by_premise(0)) is none
  expect flaw_in("a = Z => S(a) = S(Z)", by_premise(1)) == :no_such_premise
  backward = Step { ..on_left(:premise(0), []), is_backward: true }
  expect flaw_in("Z = a => S(a) = S(Z)", same_after([backward])) is none
}

test "a premise is impossible only if its sides can never be equal" {
  impossible = ending_with(:impossible_premise(0))
  for premise in ["Z = S(n)", "n = S(S(n))", "Cons(n, xs) = xs"] {
    expect flaw_in("{premise} => True = False", impossible) is none
  }

  for premise in ["S(m) = S(n)", "n = S(m)", "n = S(half(n))", "half(n) = n", "Z = Z"] {
    expect flaw_in("{premise} => True = False", impossible) == :no_contradiction
  }

  expect flaw_in("True = False", impossible) == :no_such_premise
}

test "a premise is only taken apart under one constructor" {
  proof = ending_with(:parts(0, by_premise(0)))
  expect flaw_in("S(a) = S(b) => a = b", proof) is none
  expect flaw_in("half(a) = half(b) => a = b", proof) == :no_parts
  expect flaw_in("S(a) = half(b) => a = b", proof) == :no_parts
}

// The cases of add(n, Z) = Z => n = Z, where the second takes `shown` for the hypothesis's premise.
fn cases_by_hypothesis(shown: [Proof]) -> List<Case> {
  use = Step { ..on_left(:hypothesis, [v(1)]), premises: shown }
  unfold_add = on_premise(0, :definition("add", 1), [v(1), zero()])
  nat_cases(ending_with(:same), Proof { steps: [use, unfold_add], ending: :impossible_premise(0) })
}

test "the hypothesis needs its premises to be shown for the part, and not for the whole" {
  law = "add(n, Z) = Z => n = Z"
  attempts: List<(List<Proof>, Flaw)> = [
    ([], Flaw.premise_not_shown),
    ([ending_with(:same)], Flaw.sides_differ),
    ([by_premise(0)], Flaw.sides_differ),
    ([by_premise(0), by_premise(0)], Flaw.premise_not_shown),
  ]

  for (shown, flaw) in attempts {
    expect flaw_in(law, ending_with(:induction(0, cases_by_hypothesis(shown)))) == flaw
  }
}

test "the hypothesis is used once its premise is shown" {
  unfold_le = on_premise(0, :definition("le", 2), [succ(v(1)), v(1)])
  use = Step { ..on_left(:hypothesis, [v(1)]), premises: [by_premise(0)] }
  base = Proof {
    steps: [on_premise(0, :definition("le", 1), [zero()])],
    ending: :impossible_premise(0),
  }

  proof = ending_with(:induction(0, nat_cases(base, same_after([unfold_le, use]))))
  expect flaw_in("le(S(n), n) = True => True = False", proof) is none
}

test "another premise has to be well typed, and shown without itself" {
  premise = Premise { left: v(0), right: zero() }
  expect flaw_in("n = Z => S(n) = S(Z)", ending_with(:also(premise, by_premise(0), by_premise(1))))
    is none

  expect flaw_in("n = Z", ending_with(:also(premise, by_premise(0), by_premise(0))))
    == :no_such_premise

  same = ending_with(:same)
  expect flaw_in("Z = Z", ending_with(:also(Premise { left: v(0), right: v(0) }, same, same)))
    == :ill_typed
}

test "a general theorem's premises have to be among the goal's" {
  theorem = Theorem {
    equation: equation_in(sample_axioms(), "a = Z => a = Z"),
    proof: by_premise(0),
  }

  proof = ending_with(:instance(theorem, [call("half", v(0))]))
  expect flaw_in("half(k) = Z => half(k) = Z", proof) is none
  expect flaw_in("half(k) = Z", proof) == :premise_not_shown
  expect flaw_in("half(k) = S(Z) => half(k) = Z", proof) == :premise_not_shown
}

test "a theorem's premises have to be well typed" {
  axioms = sample_axioms()
  premises: List<Premise> = [Premise { left: zero(), right: each(truth("True"), v(0)) }]
  equation = Equation { ..equation_in(axioms, "Z = Z"), premises }
  expect check(axioms, Theorem { equation, proof: ending_with(:same) }) fails :ill_typed
}
