import ./samples { equation_in, numeral, sample_axioms }

// Also confirms that the checker's rules lead from the steps to the same goal.
fn simplified(text: Str, lemmas: [Str] = [], steps: Size = 100_000) -> Text {
  var axioms = sample_axioms()
  for lemma in lemmas { axioms.lemmas[lemma] = equation_in(axioms, lemma) }
  var replayed = Goal.of(equation_in(axioms, text)), goal = copy replayed
  var budget = Budget.new(steps)
  rules = Rules.new(axioms, edit budget)
  for step in simplify(rules, edit goal, edit budget) { replayed = replayed.after(axioms, step) }
  expect replayed == goal
  "{goal.equation()}"
}

test "definitions are applied until none matches" {
  expect simplified("reverse(Cons(a, Cons(b, Nil))) = append(Cons(a, xs), Nil)")
    == "Cons(b, Cons(a, Nil)) = Cons(a, append(xs, Nil))"
}

test "an argument that isn't needed isn't worked out" {
  expect simplified("if_nat(True, n, pow({numeral(9)}, {numeral(9)})) = n") == "n = n"
}

test "a lemma works whichever way round it's written" {
  expect simplified("add(half(k), Z) = k", [each("add(n, Z) = n", "n = add(n, Z)")])
    == "half(k) = k"
}

test "lemmas that could loop put a sum in order instead" {
  lemmas = [
    "add(a, b) = add(b, a)",
    "add(add(a, b), c) = add(a, add(b, c))",
    "add(a, add(b, c)) = add(b, add(a, c))",
  ]

  expect simplified("add(add(x, y), S(z)) = add(z, add(S(y), x))", lemmas)
    == "S(add(x, add(y, z))) = S(add(x, add(y, z)))"
}

test "a lemma doesn't undo a definition" {
  expect simplified("even(S(n)) = odd(n)", ["odd(n) = even(S(n))"]) == "odd(n) = odd(n)"
}

test "a constructor isn't folded back into a call" {
  expect simplified("add(x, y) = add(S(y), x)", ["add(S(a), b) = add(b, S(a))"])
    == "add(x, y) = S(add(y, x))"
}

test "a lemma is used even if folding its side also changes a value" {
  expect simplified("mul(minus(k, k), Z) = Z", ["mul(minus(add(Z, m), n), Z) = Z"]) == "Z = Z"
}

test "a lemma is passed over if folding doesn't give its side back" {
  goal = "minus(half(k), k) = Z"
  expect simplified(goal, ["minus(half(add(Z, m)), m) = Z"]) == goal
}

test "a loop that keeps making the term larger is undone" {
  lemmas = ["odd(n) = even(add(n, S(Z)))", "add(m, S(n)) = S(add(m, n))"]
  expect simplified("odd(k) = even(k)", lemmas) == "odd(k) = even(k)"
}

test "a term that gets larger but simpler isn't taken for a loop" {
  lemma = "reverse_onto(xs, ys) = append(reverse_onto(xs, Nil), ys)"
  expect simplified("reverse_onto(xs, sort(ys)) = zs", [lemma])
    == "append(reverse_onto(xs, Nil), sort(ys)) = zs"
}

test "simplifying stops when the steps run out" {
  expect simplified("mul({numeral(9)}, {numeral(9)}) = n", steps: 100) fails Limit.steps
}
