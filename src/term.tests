fn zero() -> Term { Term.of(:constructor("Zero"), []) }
fn succ(n: Term) -> Term { Term.of(:constructor("Succ"), [n]) }
fn add(m: Term, n: Term) -> Term { Term.of(:function("add"), [m, n]) }

fn x() -> Term { :variable(0) }
fn y() -> Term { :variable(1) }

test "substitution replaces all the variables at once" {
  expect add(x(), succ(y())).substitute([y(), x()]) == add(y(), succ(x()))
}

test "replacement changes every occurrence, and doesn't look inside what it puts in" {
  expect add(x(), add(y(), x())).replace(x(), succ(x())) == add(succ(x()), add(y(), succ(x())))
  expect succ(succ(x())).replace(succ(x()), x()) == succ(x())
}

test "a part is strictly inside, and under constructors only" {
  expect succ(succ(x())).has_part(x()) and succ(succ(x())).has_part(succ(x()))
  expect not succ(x()).has_part(succ(x())) and not x().has_part(x())
  expect not succ(add(x(), y())).has_part(x())
}

test "an equation prints as it would be typed" {
  variables: List<Variable> = [Variable { name: "n", type_name: "Nat" }]
  equation = Equation { variables, left: add(x(), zero()), right: Term.of(:function("one"), []) }
  expect "{equation}" == "add(n, Zero) = one()"
}
