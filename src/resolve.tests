import ./samples { equation_in, sample_axioms }

test "a variable's type comes from where it's used" {
  axioms = sample_axioms()
  equation = equation_in(axioms, "ys = take(size, append(xs, ys))")
  expect equation.variables.map(each => "{each.name}: {each.type_name}")
    == ["ys: List", "size: Nat", "xs: List"]

  expect "{equation}" == "ys = take(size, append(xs, ys))" and axioms.is_well_typed(equation)
}

fn claim_refusal(text: Str) -> Text? {
  _ = equation_in(sample_axioms(), text) catch mistake { return mistake.message }
  none
}

test claim_refusal {
  "x = y"           => "the type of these variables can't be told"
  "Zero = x"        => "there's no constructor `Zero`"
  "x = sum(x)"      => "there's no function `sum`"
  "length(xs) = xs" => "`xs` is of type List, but Nat is expected here"
  "Nil = Z"         => "`Z` is of type Nat, but List is expected here"
  "add(x) = x"      => "`add` takes 2 arguments"
  "S = Z"           => "`S` takes 1 argument"
  "add(_, Z) = Z"   => "`_` can only be used in a pattern"
}
