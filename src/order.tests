import ./samples { equation_in, sample_axioms }

fn simpler_side(text: Str) -> Str {
  axioms = sample_axioms()
  sides = equation_in(axioms, text)
  var budget = Budget.new(10_000)
  is_left = is_simpler(axioms, sides.left, sides.right, edit budget)
  is_right = is_simpler(axioms, sides.right, sides.left, edit budget)
  expect not (is_left and is_right)
  if is_left { "left" } else if is_right { "right" } else { "neither" }
}

test simpler_side {
  "add(m, n) = add(m, n)"                          => "neither"
  "n = add(n, Z)"                                  => "left"
  "add(m, S(n)) = S(add(m, n))"                    => "right"
  "add(m, n) = add(n, m)"                          => "left"
  "add(add(a, b), c) = add(a, add(b, c))"          => "right"
  "mul(a, add(b, c)) = add(mul(a, b), mul(a, c))"  => "right"
  "append(reverse(ys), reverse(xs)) = reverse(append(xs, ys))" => "left"
  "reverse_onto(xs, ys) = append(reverse(xs), ys)" => "right"
}
