import ./src/samples { numeral, repeated, sample_source }
import ./tests/helpers { theory_refusal }

fn answer(text: Str, limits: Limits = Limits {}) -> Text {
  "{Theory.new(sample_source).prove(text, limits)}"
}

test "an equation is proved, refuted or left stuck" {
  expect answer("add(m, n) = add(n, m)") == "proved: add(m, n) = add(n, m)"
  expect answer("double(n) = n")
    == "false: when n = S(Z), the left side is S(S(Z)) and the right side is S(Z)"

  expect answer("reverse(reverse(xs)) = xs", Limits { inductions: 1 })
    == "stuck at reverse(append(reverse(xs1), Cons(n1, Nil))) = Cons(n1, xs1), when xs = Cons(n1, xs1)"
}

test "the stuck goal is in the case that no inner induction could prove" {
  // The base case, minus(n, n) = Z, also needs an inner induction, but gets one.
  expect answer("minus(add(m, n), n) = m")
    == "stuck at minus(S(add(m1, n)), n) = S(m1), when m = S(m1)"
}

test "a counterexample is found even if it isn't among the first samples" {
  expect answer("le(n, {numeral(60)}) = True").starts_with("false: when n = {numeral(61)},")
}

test "a counterexample is found even if each value of its type is large" {
  processor = """
    data Bit = Off | On
    data Word = Word({repeated("Bit", 32)})
    data Processor = Processor(Bit, {repeated("Word", 32)})
    fn halted(Processor) -> Bit
      halted(Processor(flag, {repeated("_", 32)})) = flag

    """

  law = each("halted(p) = On", "halted(p) = Off")
  expect Theory.new(processor).prove(law) is :refuted(_)
  expect Theory.new(processor + "assume wrong: {law}") fails SourceError { line: 6, .. }
}

test "running out of steps or depth is reported as unknown" {
  expect answer("add(n, Z) = n", Limits { steps: 0 }) == "unknown: ran out of steps"
  expect answer("double(n) = n", Limits { steps: 5 }) == "unknown: ran out of steps"
  expect answer("add(m, n) = add(n, m)", Limits { steps: 10_000 })
    == "unknown: ran out of steps, after getting stuck at n = add(n, Z), when m = Z"

  expect answer("double({numeral(600)}) = Z") == "unknown: went over 1000 levels deep"
}

test "wherever the steps run out, the answer is unknown" {
  theory = Theory.new(sample_source)
  text = each(
    "not(not(even(n))) = even(n)",
    "half(double(n)) = n",
    "add(length(xs), Z) = length(xs)",
    "le(n, S(S(Z))) = True",
    "half(add(n, n)) = n",
  )

  limits = Limits { test_steps: 200, inductions: 1 }
  var steps: Size = 0
  while theory.prove(text, Limits { ..limits, steps }) is :unknown(:steps, _) { steps += 1 }
  expect steps > 0
  expect theory.prove(text, Limits { ..limits, steps }) == theory.prove(text, limits)
}

test "a lemma whose proof runs out of steps is refused" {
  expect Theory.new(sample_source + "lemma a: add(n, Z) = n", Limits {
    steps: 50,
  }) fails SourceError { message: "`a` isn't proved (unknown: ran out of steps)", .. }
}

test "a proof passes the checker, but not in a theory where it's wrong" {
  theory = Theory.new(sample_source)
  :proved(theorem) = theory.prove("add(n, Z) = n") else panic("it's provable")
  expect theory.check(theorem) succeeds

  other = Theory.new(sample_source.replace("add(Z, n) = n", "add(Z, n) = S(n)"))
  expect other.check(theorem) fails :sides_differ
}

test "a proof can be written by hand" {
  theory = Theory.new(sample_source)
  expect theory.definition("add")?.map(each => "{each}")
    == ["add(Z, n2) = n2", "add(S(n3), n2) = S(add(n3, n2))"]

  step = Step { place: :left, rule: :definition("add", 0), values: [:variable(0)] }
  proof = Proof { steps: [step], ending: :same }
  expect theory.check(Theorem { equation: theory.equation("add(Z, n) = n"), proof }) succeeds
}

test "a mistake comes with its line and column" {
  expect Theory.new("data A = A\nfn f(A) -> B") fails SourceError {
    message: "there's no type `B`",
    line: 2,
    column: 12,
  }

  expect Theory.new("").prove("A = A") fails SourceError { line: 1, column: 1, .. }
}

test "lemmas in the source are proved in order, and then used" {
  theory = Theory.new(
    sample_source + """
      lemma add_swaps: add(a, add(b, c)) = add(b, add(a, c))
      lemma add_commutes: add(m, n) = add(n, m)
      lemma add_associates: add(add(a, b), c) = add(a, add(b, c))
      lemma mul_commutes: mul(m, n) = mul(n, m)
      lemma mul_distributes: mul(a, add(b, c)) = add(mul(a, b), mul(a, c))
      lemma mul_associates: mul(mul(a, b), c) = mul(a, mul(b, c))
      lemma pow_adds: pow(a, add(b, c)) = mul(pow(a, b), pow(a, c))
      """
  )

  expect theory.assumptions.is_empty()
  expect theory.prove("half(add(m, n)) = half(add(n, m))", Limits { inductions: 0 }) is :proved(_)
}

test "a lemma that's repeated, false or unproved is refused" {
  (lemmas, message) = each(
    ("lemma a: Z = Z lemma a: Z = Z", "`a` is declared twice"),
    (
      "lemma a: n = Z",
      "`a` isn't proved (false: when n = S(Z), the left side is S(Z) and the right side is Z)",
    ),
    (
      "assume a: n = Z",
      "`a` is false: when n = S(Z), the left side is S(Z) and the right side is Z",
    ),
    (
      "lemma a: even(add(n, n)) = True",
      "`a` isn't proved (stuck at odd(add(n1, S(n1))) = True, when n = S(n1))",
    ),
  )

  expect theory_refusal(sample_source + lemmas)?.message == message
}

test "an assumed lemma needs no proof, and is listed" {
  theory =
    Theory.new(sample_source + "assume insert_keeps_order: sorted(insert(n, xs)) = sorted(xs)")
  expect theory.prove("sorted(sort(xs)) = True") is :proved(_)
  expect theory.assumptions == ["insert_keeps_order"]
}

test "a theorem becomes a lemma only with a right proof and a new name" {
  var theory = Theory.new(sample_source)
  law = "half(add(n, n)) = n"
  expect theory.prove(law) is :stuck(_)
  :proved(theorem) = theory.prove("add(m, S(n)) = S(add(m, n))") else panic("it's provable")

  forged = Theorem { ..theorem, equation: theory.equation("add(m, S(n)) = add(m, n)") }
  expect theory.add_lemma("add_succ", forged) fails Flaw.sides_differ
  theory.add_lemma("add_succ", theorem)
  expect theory.add_lemma("add_succ", theorem) fails NameTaken { name: "add_succ" }
  expect theory.prove(law) is :proved(_)
}

test "a lemma can't rest on itself, or on one that comes after it" {
  var theory = Theory.new(sample_source)
  step = Step { place: :left, rule: :lemma("circular"), values: [:variable(0)] }
  proof = Proof { steps: [step], ending: :same }
  expect theory.add_lemma("circular", Theorem {
    equation: theory.equation("S(n) = n"),
    proof,
  }) fails Flaw.no_such_rule

  needed = "lemma add_succ: add(m, S(n)) = S(add(m, n))\n"
  needy = "lemma halves: half(add(n, n)) = n\n"
  expect theory_refusal(sample_source + needed + needy) is none
  expect theory_refusal(sample_source + needy + needed)?.message
      .starts_with("`halves` isn't proved")
    == true
}

test "a theory remembers what its lemmas rest on, however they were added" {
  var theory = Theory.new(
    sample_source + """
      assume halves: half(add(n, n)) = n
      lemma written: half(add(double(n), double(n))) = double(n)
      lemma apart: le(n, n) = True
      """
  )

  :proved(theorem) = theory.prove("half(add(n, n)) = n") else panic("it was assumed")
  theory.add_lemma("added", theorem)
  expect theory.citations.resting_on("halves") == Set.of(["halves", "written", "added"])
}

test "only an assumption can bring in a false equation, and it stays listed" {
  // This is false from 61 on, which is further than these limits let the hunt go.
  limits = Limits { test_steps: 500 }
  falsehood = "le(n, {numeral(60)}) = True"
  expect Theory.new(sample_source + "lemma small: {falsehood}", limits) fails _

  var theory = Theory.new(
    sample_source + "lemma a: add(n, Z) = n assume small: {falsehood} assume b: half(Z) = Z",
    limits,
  )

  :proved(theorem) = theory.prove(falsehood, limits) else panic("it was assumed")
  expect theory.add_lemma("small", theorem) fails NameTaken { name: "small" }
  theory.add_lemma("small_again", theorem)
  expect theory.assumptions == ["small", "b"]
}

test "a lemma whose sides have different variables proves its instances" {
  theory = Theory.new(sample_source + "lemma both_zero: minus(m, m) = mul(n, Z)")
  instance = each("minus(half(a), half(a)) = mul(b, Z)", "mul(b, Z) = minus(a, a)")
  expect theory.prove(instance, Limits { inductions: 0 }) is :proved(_)
}

test "a lemma about a function that only calls another is used" {
  theory = Theory.new(
    sample_source + """
      fn fast_reverse(List) -> List
        fast_reverse(xs) = reverse_onto(xs, Nil)
      fn is_ordered(List) -> Bool
        is_ordered(xs) = sorted(sort(xs))
      lemma same: fast_reverse(xs) = reverse(xs)
      lemma twice: reverse(reverse(xs)) = xs
      assume ordered: is_ordered(xs) = True
      """
  )

  law = each("is_ordered(xs) = True", "fast_reverse(fast_reverse(xs)) = xs")
  expect theory.prove(law) is :proved(_)
}

test "two lemmas don't undo each other for ever" {
  theory = Theory.new(
    sample_source + """
      lemma add_succ: add(m, S(n)) = S(add(n, m))
      lemma add_commutes: add(m, n) = add(n, m)
      """
  )

  expect theory.prove("half(add(a, S(b))) = half(S(add(a, b)))") is :proved(_)
}

test "a fact that's too costly to work out doesn't stop other proofs" {
  theory = Theory.new(sample_source + "assume big: even(pow({numeral(4)}, {numeral(9)})) = True")
  expect theory.prove("le(n, n) = True") is :proved(_)
}

test "failures print as sentences" {
  expect "{SourceError { message: "expected `=`", line: 2, column: 7 }}"
    == "line 2, column 7: expected `=`"
  expect "{NameTaken { name: "twice" }}" == "there's already a lemma `twice`"
  expect "{Flaw.sides_differ}" == "the two sides aren't the same after the last step"
}
