import ./decide { Limits, decide }
import ./samples { equation_in, sample_axioms }

fn explained(text: Str) -> Text {
  axioms = sample_axioms()
  :proved(theorem) =
    decide(axioms, equation_in(axioms, text), Limits {}) else panic("it's provable")
  explain(axioms, theorem)
}

test "an induction is written case by case" {
  expect explained("add(n, Z) = n") == """
    add(n, Z) = n
    by induction on n:
      case n = Z:
        add(Z, Z) = Z
        Z = Z  by add
      case n = S(n1):
        add(S(n1), Z) = S(n1)
        S(add(n1, Z)) = S(n1)  by add
        S(n1) = S(n1)  by the hypothesis

    """
}

test "an impossible case shows how its condition came to be false" {
  expect explained("if_nat(le(S(Z), n), S(minus(n, S(Z))), Z) = n").contains("""
    so True = False  by le
    """)
}

test "a wrong proof isn't written out" {
  axioms = sample_axioms()
  theorem = Theorem { equation: equation_in(axioms, "S(n) = n"), proof: Proof { ending: :same } }
  expect explain(axioms, theorem) fails :sides_differ
}

test "a condition is used again when its call comes back" {
  expect explained("length(insert(n, insert(n, Cons(x, Nil)))) = S(S(S(Z)))")
    .contains("  by le(n, x) = False\n")
}
