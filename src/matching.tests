import ./samples { equation_in, sample_axioms }

// Reads "pattern = term". The two share their numbering of variables, which matching ignores.
fn sides(text: Str) -> Equation { equation_in(sample_axioms(), text) }

fn bound(text: Str) -> Text? {
  both = sides(text)
  var budget = Budget.new(1000)
  bindings = try find_bindings(both.left, both.right, both.variables.size, edit budget)
  bindings.filter_map(each => each?.show(both.variables)).join("; ")
}

test bound {
  "add(x, S(y)) = add(S(a), S(Z))" => "S(a); Z"
  "add(x, x) = add(S(a), S(a))"    => "S(a)"
  "add(x, x) = add(a, b)"          => none
  "add(Z, x) = add(a, b)"          => none
  "add(x, y) = mul(a, b)"          => none
}

test "a variable has one value throughout a tuple" {
  (x, y, z) = (Term.variable(0), Term.variable(1), Term.variable(2))
  var budget = Budget.new(1000)
  expect find_bindings(tuple([x, x]), tuple([y, z]), 1, edit budget) is none
  expect find_bindings(tuple([x, x]), tuple([z, z]), 2, edit budget)?.map(each => each is none)
    == [false, true]
}

test "a match has to agree with the values that are known, and keeps them" {
  (x, y, z) = (Term.variable(0), Term.variable(1), Term.variable(2))
  var budget = Budget.new(1000)
  expect more_bindings(x, y, [z, none], edit budget) is none
  expect more_bindings(y, x, [z, none], edit budget) is some(both) and filled(both) == [z, x]
}

fn verdict(text: Str) -> Text {
  both = sides(text)
  match fit(both.left, both.right).verdict {
    :fits => "fits"
    :clashes => "clashes"
    :depends_on(term) => term.show(both.variables)
  }
}

test verdict {
  "le(S(x), y) = le(S(a), b)"          => "fits"
  "le(S(x), S(y)) = le(a, Z)"          => "clashes"
  "le(S(x), S(y)) = le(a, b)"          => "a"
  "le(S(x), S(y)) = le(S(a), half(b))" => "half(b)"
}
