// Input that's deep, that explodes, or that makes no sense still gets an answer.

import ../induction { Limits, Proof, Theorem, Theory }
import ../src/samples { nested, sample_source }

test "an equation that's nearly as deep as allowed is proved and written out" {
  theory = Theory.new(sample_source)
  law = "{nested("S", 990, "add(n, Z)")} = {nested("S", 990, "n")}"
  :proved(theorem) = theory.prove(law) else panic("it's provable")
  expect theory.explain(theorem).contains("by the hypothesis")
}

test "a term that doubles sixty times is unknown, and doesn't fill the memory" {
  theory = Theory.new(sample_source + "fn twin(Tree) -> Tree twin(t) = Node(t, Z, t)")
  law = "{nested("twin", 60, "t")} = {nested("twin", 60, "mirror(mirror(t))")}"
  expect theory.prove(law, Limits { steps: 100_000, test_steps: 1000 }) is :unknown(:steps, _)
}

test "a search with no end of inductions still stops" {
  endless = Limits { steps: 300_000, test_steps: 1000, inductions: 1 << 50, splits: 1 << 50 }
  expect Theory.new(sample_source).prove("sort(reverse(xs)) = sort(xs)", endless)
    is :unknown(:steps, some(_))
}

test "induction works on types that are defined through each other" {
  theory = Theory.new("""
    data Rose = Rose(Forest)
    data Forest = More(Rose, Forest) | End
    fn copy_rose(Rose) -> Rose
      copy_rose(Rose(children)) = Rose(copy_forest(children))
    fn copy_forest(Forest) -> Forest
      copy_forest(End) = End
      copy_forest(More(rose, rest)) = More(copy_rose(rose), copy_forest(rest))
    """)

  expect theory.prove(each("copy_rose(r) = r", "copy_forest(f) = f")) is :proved(_)
}

test "the checker refuses any proof of a false equation, without panicking" (proof: Proof) {
  theory = Theory.new("data Nat = Z | S(Nat) fn f(Nat) -> Nat f(Z) = Z f(S(n)) = f(n)")
  expect theory.check(Theorem { equation: theory.equation("f(n) = n"), proof }) fails _
}

test "premises that are nearly as deep as allowed are taken apart" {
  law = "{nested("S", 990, "a")} = {nested("S", 990, "b")} => a = b"
  expect Theory.new(sample_source).prove(law, Limits { test_steps: 1000 }) is :proved(_)
}

test "premises that double a term sixty times are unknown, and don't fill the memory" {
  premises = List.filled_by(60, i => "t{i} = Node(t{i + 1}, Z, t{i + 1})").join(", ")
  limits = Limits { steps: 100_000, test_steps: 1000 }
  expect Theory.new(sample_source).prove("{premises} => mirror(mirror(t0)) = t0", limits)
    is :unknown(:steps, _)
}

test "a proof whose premises double sixty times is unknown, and doesn't fill the memory" {
  limits = Limits { steps: 100_000, test_steps: 1000 }
  lemma = "assume twice: even(n) = True, even(n) = True => even(double(n)) = True"
  law = "even(n) = True => even({nested("double", 60, "n")}) = True"
  expect Theory.new(sample_source + lemma, limits).prove(law, limits) is :unknown(:steps, _)
}

test "an assumption that's nearly as deep as allowed is discharged" {
  law = "{nested("S", 990, "add(n, Z)")} = {nested("S", 990, "n")}"
  var theory = Theory.new(sample_source + "assume deep: {law}")
  expect theory.discharge("deep") is :proved(_)
}

test "a thousand copies of an assumption can be discharged by each other, but not the last" {
  copies = List.filled_by(1000, i => "assume copy{i}: half(add(n, n)) = n\n").join("")
  var theory = Theory.new(sample_source + copies, Limits { test_steps: 0 })
  for i in 0..999 { expect theory.discharge("copy{i}") is :proved(_) }

  expect theory.discharge("copy999") is :stuck(_)
  expect theory.assumptions == ["copy999"]
}

test "a wide record runs out of light work long before it would of steps, and is then unknown" {
  set_time_limit(120s)
  fields = List.filled_by(300, i => i)
  theory = Theory.new("""
    data Bit = O | I
    data Word = W({fields.map(_ => "Bit").join(", ")})
    fn same(Bit) -> Bit  same(O) = O  same(I) = I
    """)

  // This takes about 10,000 steps, but each of its 900 goals has 300 variables to copy.
  law = "W({fields.map(i => "same(a{i})").join(", ")}) = W({fields.map(i => "a{i}").join(", ")})"
  expect theory.prove(law, Limits { steps: 25_000, test_steps: 0 }) is :unknown(:steps, none)
  expect theory.prove(law, Limits { steps: 50_000, test_steps: 0 }) is :proved(_)
}

test "looking for a repeated term among deep ones doesn't take far longer than its steps" {
  numeral = nested("S", 990, "Z")
  expect Theory.new(sample_source).prove("add({numeral}, n) = add(n, {numeral})") is :proved(_)
}

test "the most steps that can be asked for don't overflow" {
  expect Theory.new(sample_source).prove("add(n, Z) = n", Limits { steps: 1 << 56 }) is :proved(_)
}
