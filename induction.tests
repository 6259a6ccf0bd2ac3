import ./src/samples { numeral, sample_source }

fn answer(text: Str, limits: Limits = Limits {}) -> Text {
  "{Theory.new(sample_source).prove(text, limits)}"
}

test "an equation is proved, refuted or left stuck" {
  expect answer("add(m, n) = add(n, m)") == "proved: add(m, n) = add(n, m)"
  expect answer("double(n) = n")
    == "false: when n = S(Z), the left side is S(S(Z)) and the right side is S(Z)"

  expect answer("reverse(reverse(xs)) = xs", Limits { inductions: 1 })
    == "stuck at reverse(append(reverse(xs1), Cons(n1, Nil))) = Cons(n1, xs1), when xs = Cons(n1, xs1)"
}

test "the stuck goal is in the case that no inner induction could prove" {
  // The base case, minus(n, n) = Z, also needs an inner induction, but gets one.
  expect answer("minus(add(m, n), n) = m")
    == "stuck at minus(S(add(m1, n)), n) = S(m1), when m = S(m1)"
}

test "a counterexample is found even if it isn't among the first samples" {
  expect answer("le(n, {numeral(60)}) = True").starts_with("false: when n = {numeral(61)},")
}

test "running out of steps or depth is reported as unknown" {
  expect answer("add(n, Z) = n", Limits { steps: 0 }) == "unknown: ran out of steps"
  expect answer("double(n) = n", Limits { steps: 5 }) == "unknown: ran out of steps"
  expect answer("add(m, n) = add(n, m)", Limits { steps: 10_000 })
    == "unknown: ran out of steps, after getting stuck at n = add(n, Z), when m = Z"

  expect answer("double({numeral(600)}) = Z") == "unknown: went over 1000 levels deep"
}

test "a proof passes the checker, but not in a theory where it's wrong" {
  theory = Theory.new(sample_source)
  :proved(theorem) = theory.prove("add(n, Z) = n") else panic("it's provable")
  expect theory.check(theorem) succeeds

  other = Theory.new(sample_source.replace("add(Z, n) = n", "add(Z, n) = S(n)"))
  expect other.check(theorem) fails :sides_differ
}

test "a proof can be written by hand" {
  theory = Theory.new(sample_source)
  expect theory.definition("add")?.map(each => "{each}")
    == ["add(Z, n2) = n2", "add(S(n3), n2) = S(add(n3, n2))"]

  step = Step { place: :left, rule: :definition("add", 0), values: [:variable(0)] }
  proof = Proof { steps: [step], ending: :same }
  expect theory.check(Theorem { equation: theory.equation("add(Z, n) = n"), proof }) succeeds
}

test "a mistake comes with its line and column" {
  expect Theory.new("data A = A\nfn f(A) -> B") fails SourceError {
    message: "there's no type `B`",
    line: 2,
    column: 12,
  }

  expect Theory.new("").prove("A = A") fails SourceError { line: 1, column: 1, .. }
}
