// Exact answers about one small theory, from each part of the package in turn.

import ../induction { Theory }
import ./helpers { rewriting_only, theory_refusal }

const arithmetic = """
  data Bool = False | True
  data Nat = Z | S(Nat)
  fn add(Nat, Nat) -> Nat  add(Z, n) = n  add(S(m), n) = S(add(m, n))
  fn mul(Nat, Nat) -> Nat  mul(Z, n) = Z  mul(S(m), n) = add(n, mul(m, n))
  fn le(Nat, Nat) -> Bool  le(Z, _) = True  le(_, Z) = False  le(S(m), S(n)) = le(m, n)

  """

const trans = "le(a, b) = True, le(b, c) = True => le(a, c) = True"
const turned = "le(S(y), z) = True, le(S(x), S(y)) = True => True = le(S(x), z)"

test "an instance may have its premises in another order, and its sides swapped" {
  theory = Theory.new(arithmetic + "assume trans: {trans}")
  :proved(theorem) = theory.prove(turned, rewriting_only) else panic("it's an instance")
  expect theory.explain(theorem) == """
    le(S(y), z) = True, le(S(x), S(y)) = True => True = le(S(x), z)
    True = True  by lemma trans, since:
      le(S(x), S(y)) = True
      True = True  by le(S(x), S(y)) = True
      le(S(y), z) = True
      True = True  by le(S(y), z) = True

    """
}

test "a law discharges its instance, and then needs a proof of its own" {
  var theory = Theory.new(arithmetic + "assume trans: {trans} assume turned: {turned}")
  expect theory.discharge("turned", rewriting_only) is :proved(_)
  expect "{theory.discharge("trans", rewriting_only)}" == "stuck at {trans}"
  expect theory.assumptions == ["trans"]
  expect theory.discharge("trans") is :proved(_)
  expect theory.assumptions.is_empty()
}

test "a lemma that cited the assumption needlessly helps once it's proved without it" {
  var theory = Theory.new(arithmetic + "assume mul_comm: mul(a, b) = mul(b, a)")
  stuck = "stuck at add(b, mul(b, a1)) = mul(b, S(a1)), when a = S(a1)"
  expect "{theory.discharge("mul_comm")}" == stuck

  missing = "mul(a, S(b)) = add(a, mul(a, b))"
  :proved(circular) = theory.prove(missing) else panic("it's provable")
  theory.add_lemma("mul_succ", circular)
  expect "{theory.discharge("mul_comm")}" == stuck

  :proved(independent) = Theory.new(arithmetic).prove(missing) else panic("it's provable")
  theory.add_lemma("mul_succ_again", independent)
  expect "{theory.discharge("mul_comm")}" == "proved: mul(a, b) = mul(b, a)"
  expect theory.assumptions.is_empty()
}

test "a shrinking argument has to be a part of the old pattern" {
  start = arithmetic + "fn f(Nat) -> Nat  f(Z) = Z  "
  expect theory_refusal(start + "f(S(n)) = f(Z)")?.text()
    == "line 6, column 4: `f` may not terminate, as no argument keeps getting smaller"

  expect theory_refusal(start + "f(S(Z)) = f(Z)  f(S(S(n))) = f(S(n))") is none
}

test "a function's definition is its cases in order, and other names have none" {
  theory = Theory.new(arithmetic + "assume trans: {trans}")
  expect theory.definition("le")?.map(each => "{each}")
    == ["le(Z, n2) = True", "le(S(n3), Z) = False", "le(S(n3), S(n4)) = le(n3, n4)"]

  for name in ["Z", "trans", "nothing"] { expect theory.definition(name) is none }
}

test "a keyword isn't a name, but may start one" {
  expect theory_refusal(arithmetic + "fn data(Nat) -> Nat")?.text()
    == "line 6, column 4: expected a name"

  expect theory_refusal(arithmetic + "fn database(Nat) -> Nat  database(lemmas) = lemmas") is none
}
