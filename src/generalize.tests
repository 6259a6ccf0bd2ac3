import ./samples { equation_in, sample_axioms }

fn generalized(text: Str) -> Text? {
  axioms = sample_axioms()
  equation = equation_in(axioms, text)
  var budget = Budget.new(1_000_000)
  found = try generalize(axioms, equation, edit budget)
  expect found.equation.left.substitute(found.values) == equation.left
  expect found.equation.right.substitute(found.values) == equation.right
  "{found.equation}"
}

test generalized {
  "add(m, n) = add(n, m)"           => none
  "add(length(xs), Z) = length(xs)" => "add(n1, Z) = n1"
  "le(half(k), S(half(k))) = True"  => "le(n1, S(n1)) = True"
  "sort(sort(xs)) = sort(xs)"       => none
}
