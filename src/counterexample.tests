import ./samples { axioms_of, basic_types, equation_in, numeral, sample_axioms }

const plenty = Effort { samples: 500, steps: 100_000 }

fn found_in(axioms: Axioms, text: Str, effort: Effort = plenty) -> Text? {
  var budget = Budget.new(1_000_000)
  "{try find_counterexample(axioms, equation_in(axioms, text), effort, edit budget)}"
}

fn found(text: Str) -> Text? { found_in(sample_axioms(), text) }

test found {
  "add(m, n) = add(n, m)"     => none
  "S(Z) = Z"                  => "the left side is S(Z) and the right side is Z"
  "minus(m, n) = minus(n, m)" => "when m = Z, n = S(Z), the left side is Z and the right side is S(Z)"
  "length(take(n, xs)) = n"   => "when n = S(Z), xs = Nil, the left side is Z and the right side is S(Z)"
}

test "the counterexample is the lightest one" {
  expect found("reverse(xs) = xs")?.starts_with("when xs = Cons(Z, Cons(S(Z), Nil)),") == true
  expect found("le(n, {numeral(20)}) = True")?.starts_with("when n = {numeral(21)},") == true
  expect found("height(t) = size(t)")
      ?.starts_with("when t = Node(Node(Leaf, Z, Leaf), Z, Node(Leaf, Z, Leaf)),")
    == true
}

test "every sample of a finite type is tried once, and then the hunt ends" {
  wanted = each("False, False", "False, True", "True, False", "True, True")
  axioms = axioms_of(
    basic_types + """
      data Pair = Pair(Bool, Bool)
      fn is_it(Pair) -> Bool
        is_it(Pair({wanted})) = True
        is_it(_) = False
      """
  )

  expect found_in(axioms, "is_it(p) = False", Effort { ..plenty, samples: 4 })
      ?.starts_with("when p = Pair({wanted}),")
    == true

  var budget = Budget.new(1000)
  expect find_counterexample(
    axioms,
    equation_in(axioms, "is_it(p) = is_it(p)"),
    plenty,
    edit budget,
  ) is none
}

test "a hunt that's cut short by the budget fails, where one that used its effort doesn't" {
  axioms = sample_axioms()
  equation = equation_in(axioms, "add(n, Z) = n")
  var budget = Budget.new(150)
  effort = Effort { ..plenty, steps: 100 }
  expect find_counterexample(axioms, equation, effort, edit budget) is none
  expect find_counterexample(axioms, equation, effort, edit budget) fails :steps
}
