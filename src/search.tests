import ./checker
import ./proof { Theorem }
import ./samples { equation_in, sample_axioms }

// Returns the stuck goal, or none if a proof was found and the checker passed it.
fn stuck_at(text: Str, inductions: Size = 1, lemmas: [Str] = []) -> Text? {
  var axioms = sample_axioms(), budget = Budget.new(1_000_000)
  for lemma in lemmas { axioms.lemmas[lemma] = equation_in(axioms, lemma) }
  equation = equation_in(axioms, text)
  proof = find_proof(axioms, equation, inductions, 4, edit budget) catch Stuck(stuck) {
    return "{stuck.goal.equation()}"
  }

  checker.check(axioms, Theorem { equation, proof })
  none
}

test "one induction proves the basic laws" {
  law = each(
    "add(n, Z) = n",
    "add(add(a, b), c) = add(a, add(b, c))",
    "double(n) = double(add(n, Z))",
    "append(append(xs, ys), zs) = append(xs, append(ys, zs))",
    "length(append(xs, ys)) = add(length(xs), length(ys))",
    "mirror(mirror(t)) = t",
    "half(double(n)) = n",
  )

  expect stuck_at(law) is none
}

test "the stuck goal shows which lemma is missing, and that lemma finishes the proof" {
  law = "reverse(reverse(xs)) = xs"
  expect stuck_at(law) == "reverse(append(reverse(xs1), Cons(n1, Nil))) = Cons(n1, xs1)"
  expect stuck_at(law, lemmas: ["reverse(append(ys, Cons(y, Nil))) = Cons(y, reverse(ys))"]) is none
}

test "the hypothesis holds for all values of the other variables" {
  associativity = "append(append(xs, ys), zs) = append(xs, append(ys, zs))"
  expect stuck_at("reverse_onto(xs, ys) = append(reverse(xs), ys)", lemmas: [associativity]) is none
}

test "an induction inside another stands in for a lemma" {
  expect stuck_at("add(m, n) = add(n, m)") == "n = add(n, Z)"
  expect stuck_at("add(m, n) = add(n, m)", inductions: 2) is none
}

test "a second argument is split without losing the hypothesis" {
  law = each(
    "max(m, n) = max(n, m)",
    "max(max(a, b), c) = max(a, max(b, c))",
    "append(take(n, xs), drop(n, xs)) = xs",
  )

  expect stuck_at(law) is none
}

test "the condition of an if is split" {
  law = each(
    "length(insert(n, xs)) = S(length(xs))",
    "count(n, append(xs, ys)) = add(count(n, xs), count(n, ys))",
    "not(even(n)) = odd(n)",
  )

  expect stuck_at(law) is none
}

test "a case whose condition turns out to be impossible is closed" {
  expect stuck_at("if_nat(le(S(Z), n), S(minus(n, S(Z))), Z) = n") is none
}

test "a finite type needs no induction" {
  expect stuck_at("and(a, and(b, c)) = and(c, and(b, a))", inductions: 0) is none
}

test "a repeated term is generalized before an induction" {
  expect stuck_at("reverse(reverse(xs)) = xs", inductions: 2) is none
}

test "a call is split if it's all that holds up another" {
  expect stuck_at("take(count(n, sort(xs)), Nil) = Nil", inductions: 0) is none
}

test "a premise that isn't needed doesn't get in the way of an induction" {
  law = each("even(n) = True => add(n, Z) = n", "reverse(xs) = ys => reverse(ys) = xs")
  expect stuck_at(law, inductions: 2) is none
}

test "an inner induction keeps the premises and the conditions that it needs" {
  expect stuck_at("le(S(a), b) = True, le(S(b), c) = True => le(S(a), c) = True") is none
  expect stuck_at("and(le(a, b), le(b, c)) = True => le(a, c) = True") is none
}

test "premises that can't hold are refuted by induction, whatever follows them" {
  expect stuck_at("le(S(n), n) = True => reverse(xs) = take(n, xs)") is none
}

test "a call is split if a premise gives its constructor" {
  expect stuck_at("length(xs) = Z => xs = Nil", inductions: 0) is none
  law = each(
    "double(a) = double(b) => a = b",
    "even(b) = True, even(a) = True => even(add(a, b)) = True",
    "mirror(s) = mirror(t) => s = t",
  )

  expect stuck_at(law) is none
}
