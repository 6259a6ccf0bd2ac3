import ./samples { equation_in, sample_axioms }

// Reads "pattern = term". The two share their numbering of variables, which matching ignores.
fn sides(text: Str) -> Equation { equation_in(sample_axioms(), text) }

fn bound(text: Str) -> Text? {
  both = sides(text)
  var budget = Budget.new(1000)
  bindings = try find_bindings(both.left, both.right, both.variables.size, edit budget)
  bindings.filter_map(each => each?.show(both.variables)).join("; ")
}

test bound {
  "add(x, S(y)) = add(S(a), S(Z))" => "S(a); Z"
  "add(x, x) = add(S(a), S(a))"    => "S(a)"
  "add(x, x) = add(a, b)"          => none
  "add(Z, x) = add(a, b)"          => none
  "add(x, y) = mul(a, b)"          => none
}

fn verdict(text: Str) -> Text {
  both = sides(text)
  match fit(both.left, both.right).verdict {
    :fits => "fits"
    :clashes => "clashes"
    :depends_on(term) => term.show(both.variables)
  }
}

test verdict {
  "le(S(x), y) = le(S(a), b)"          => "fits"
  "le(S(x), S(y)) = le(a, Z)"          => "clashes"
  "le(S(x), S(y)) = le(a, b)"          => "a"
  "le(S(x), S(y)) = le(S(a), half(b))" => "half(b)"
}
