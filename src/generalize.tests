import ./samples { equation_in, sample_axioms }

fn generalized(text: Str) -> Text? {
  axioms = sample_axioms()
  equation = equation_in(axioms, text)
  var budget = Budget.new(1_000_000)
  found = try generalize(axioms, equation, edit budget)
  expect found.equation.left.substitute(found.values) == equation.left
  expect found.equation.right.substitute(found.values) == equation.right
  "{found.equation}"
}

test generalized {
  "add(m, n) = add(n, m)"           => none
  "add(length(xs), Z) = length(xs)" => "add(n1, Z) = n1"
  "le(half(k), S(half(k))) = True"  => "le(n1, S(n1)) = True"
  "sort(sort(xs)) = sort(xs)"       => none
}

test "a term is generalized in the premises too, but their constants aren't" {
  expect generalized("le(half(k), n) = True => le(half(k), S(n)) = True")
    == "le(n1, n) = True => le(n1, S(n)) = True"

  expect generalized("le(a, b) = True, le(b, c) = True => le(a, c) = True") is none
}

fn needed(text: Str) -> Text? {
  axioms = sample_axioms()
  var budget = Budget.new(1_000_000)
  "{try with_needed_premises(axioms, Goal.of(equation_in(axioms, text)), edit budget)}"
}

test needed {
  "even(n) = True => add(n, Z) = n"                  => "add(n, Z) = n"
  "even(a) = True, le(a, b) = True => max(a, b) = b" => "le(a, b) = True => max(a, b) = b"
  "Z = Z, a = b, b = Z => max(a, b) = b"             => "a = b => max(a, b) = b"
}
