import ./samples { numeral }

test "a source has types and functions, in any layout" {
  source = read_source("""
    data Nat = Zero
             | Succ(Nat)  // One more.
    fn add(Nat, Nat) -> Nat
      add(Zero, n') = n'
      add(Succ(m), n) =
        Succ(add(m, n))
    fn one() -> Nat one() = Succ(Zero)
    """)

  expect source.types[0].constructors.map(each => each.fields.size) == [0, 1]
  expect source.functions.map(each => (each.parameters.size, each.clauses.size)) == [(2, 2), (0, 1)]
}

test "a call without arguments isn't a bare name" {
  sides = read_equation("one() = database").conclusion
  expect sides.left.arguments is some([]) and sides.right.arguments is none
}

test "a mistake says what was expected, and where" {
  expect read_equation("f(x y) = x") fails Mistake { offset: 4, message: "expected `,` or `)`" }
  expect read_equation("f(x,) = x") fails Mistake { offset: 4, message: "expected a name" }
  expect read_equation("f(0) = x") fails Mistake { offset: 2, message: "expected a name" }
  expect read_equation("f(x)") fails Mistake { offset: 4, message: "expected `=`" }
  expect read_equation("x = y = z") fails Mistake { offset: 6, .. }
  expect read_source("data A = \nfn f() -> A") fails Mistake { offset: 10, .. }
  expect read_source("type A = B") fails Mistake { offset: 0, message: "expected a declaration" }
}

test "nesting is limited" {
  expect read_equation("{numeral(999)} = Z") succeeds
  expect read_equation("{numeral(1000)} = Z") fails Mistake {
    message: "this is nested over 1000 deep",
    ..,
  }
}
