import ../tests/helpers { law_refusal }
import ./samples { equation_in, sample_axioms, sample_source }

test "a variable's type comes from where it's used" {
  axioms = sample_axioms()
  equation = equation_in(axioms, "ys = take(size, append(xs, ys))")
  expect equation.variables.map(each => "{each.name}: {each.type_name}")
    == ["ys: List", "size: Nat", "xs: List"]

  expect "{equation}" == "ys = take(size, append(xs, ys))" and axioms.is_well_typed(equation)
}

test law_refusal {
  sample_source, "x = y"           => "line 1, column 1: the type of these variables can't be told"
  sample_source, "Zero = x"        => "line 1, column 1: there's no constructor `Zero`"
  sample_source, "x = sum(x)"      => "line 1, column 5: there's no function `sum`"
  sample_source, "length(xs) = xs" => "line 1, column 14: `xs` is of type List, but Nat is expected here"
  sample_source, "Nil = Z"         => "line 1, column 7: `Z` is of type Nat, but List is expected here"
  sample_source, "add(x) = x"      => "line 1, column 1: `add` takes 2 arguments"
  sample_source, "S = Z"           => "line 1, column 1: `S` takes 1 argument"
  sample_source, "add(_, Z) = Z"   => "line 1, column 5: `_` can only be used in a pattern"
}
