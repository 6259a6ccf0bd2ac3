import ./samples { equation_in, numeral, sample_axioms }

type HasVariables {}

fn value_of(text: Str, steps: Size = 100_000) -> Text {
  axioms = sample_axioms()
  equation = equation_in(axioms, "{text} = {text}")
  if not equation.variables.is_empty() { fail HasVariables {} }
  var budget = Budget.new(steps)
  evaluate(axioms, equation.left, [], edit budget).show([])
}

test "arithmetic agrees with the machine's" {
  m = each(0..4)
  n = each(0..4)
  pair = "{numeral(m)}, {numeral(n)}"
  expect value_of("mul({pair})") == numeral(m * n)
  expect value_of("minus({pair})") == numeral(max(m - n, 0))
  expect value_of("pow({pair})") == numeral(m.pow(n))
}

test "a long or deep computation stops at its limit" {
  expect value_of("mul({numeral(9)}, {numeral(9)})", steps: 100) fails Limit.steps
  expect value_of("pow({numeral(2)}, {numeral(12)})") fails Limit.depth
}
