// Laws with premises, as a user of the package meets them.

import ../induction { Case, Limits, Proof, SourceError, Step, Theorem, Theory }
import ./helpers { law_refusal, rewriting_only }

const sorting = """
  data Bool = False | True
  data Nat = Z | S(Nat)
  data List = Nil | Cons(Nat, List)
  fn and(Bool, Bool) -> Bool
    and(True, b) = b
    and(False, _) = False
  fn if(Bool, List, List) -> List
    if(True, xs, _) = xs
    if(False, _, ys) = ys
  fn even(Nat) -> Bool
    even(Z) = True
    even(S(Z)) = False
    even(S(S(n))) = even(n)
  fn le(Nat, Nat) -> Bool
    le(Z, _) = True
    le(_, Z) = False
    le(S(m), S(n)) = le(m, n)
  fn insert(Nat, List) -> List
    insert(n, Nil) = Cons(n, Nil)
    insert(n, Cons(x, xs)) = if(le(n, x), Cons(n, Cons(x, xs)), Cons(x, insert(n, xs)))
  fn sort(List) -> List
    sort(Nil) = Nil
    sort(Cons(x, xs)) = insert(x, sort(xs))
  fn sorted(List) -> Bool
    sorted(Cons(x, Cons(y, xs))) = and(le(x, y), sorted(Cons(y, xs)))
    sorted(_) = True

  """

const trans = "le(a, b) = True, le(b, c) = True => le(a, c) = True"

test "a law prints as it's written" {
  law = each(trans, "a = b => le(a, b) = True", "Z = Z, xs = Nil, Z = Z => Nil = xs")
  expect "{Theory.new(sorting).equation(law)}" == law
}

test "a variable gets its type from any use, and is numbered where it first appears" {
  equation = Theory.new(sorting).equation("a = b, xs = ys, c = b, ys = Cons(d, Nil) => c = d")
  expect equation.variables.map(each => "{each.name}: {each.type_name}")
    == ["a: Nat", "b: Nat", "xs: List", "ys: List", "c: Nat", "d: Nat"]
}

test law_refusal {
  sorting, "=> le(a, a) = True"             => "line 1, column 1: expected a name"
  sorting, "le(a, b) = True =>"             => "line 1, column 19: expected a name"
  sorting, "a = b => b = a"                 => "line 1, column 1: the type of these variables can't be told"
  sorting, "Z = Nil => Z = Z"               => "line 1, column 5: `Nil` is of type List, but Nat is expected here"
  sorting, "le(a, b) => le(a, S(b)) = True" => "line 1, column 10: expected `=`"
  sorting, "a = Z => b = Z => a = b"        => "line 1, column 16: expected the end of the equation"
  sorting, "a = Z, b = Z"                   => "line 1, column 13: expected `,` or `=>`"
  sorting, "a = Z, => a = Z"                => "line 1, column 8: expected a name"
  sorting, "a = Z => a = Z, a = Z"          => "line 1, column 15: expected the end of the equation"
  sorting, "a = Z,\n xs = Nil => a = xs"    => "line 2, column 18: `xs` is of type List, but Nat is expected here"
  sorting, "a = Z, b = c => a = Z"          => "line 1, column 8: the type of these variables can't be told"
  sorting, "_ = a => a = Z"                 => "line 1, column 1: `_` can only be used in a pattern"
}

test "a function's equation can't have a premise" {
  (clause, column) = each(("f(n) = n => f(n) = Z", 10), ("f(n) = n, n = Z => f(n) = Z", 9))
  expect Theory.new("data Nat = Z fn f(Nat) -> Nat\n{clause}") fails SourceError {
    message: "a function's equation can't have premises",
    line: 2,
    column: found,
  } and found == column
}

test "no new word is reserved" {
  theory = Theory.new(sorting + "fn when(Nat) -> Nat when(n) = n")
  expect theory.prove("when(n) = n") is :proved(_)
}

test "a counterexample is the smallest that makes every premise hold" {
  theory = Theory.new(sorting)
  expect "{theory.prove("le(a, b) = False => a = S(b)")}"
    == "false: when a = S(S(Z)), b = Z, the left side is S(S(Z)) and the right side is S(Z)"

  expect "{theory.prove("even(n) = True => n = Z")}".starts_with("false: when n = S(S(Z)),")
  expect "{theory.prove("even(a) = False, le(b, a) = False => a = Z")}".starts_with(
    "false: when a = S(Z), b = S(S(Z)),"
  )
}

test "an assumption is only refused for values that make its premises hold" {
  expect Theory.new(sorting + "assume trans: {trans}").assumptions == ["trans"]
  expect Theory.new(sorting + "assume bad: le(a, b) = True => a = b") fails SourceError {
    message: "`bad` is false: when a = Z, b = S(Z), the left side is Z and the right side is S(Z)",
    ..,
  }
}

test "a lemma can't be cited without showing its premise" {
  theory = Theory.new(sorting + "assume sort_keeps: sorted(xs) = True => sort(xs) = xs")
  step = Step { place: :left, rule: :lemma("sort_keeps"), values: [:variable(0)] }
  proof = Proof { steps: [step], ending: :same }
  expect theory.check(Theorem {
    equation: theory.equation("sort(xs) = xs"),
    proof,
  }) fails :premise_not_shown
}

test "the induction assumption can't be used without showing its premise" {
  theory = Theory.new(sorting)
  step = Step { place: :left, rule: :hypothesis, values: [:variable(1)] }
  cases: List<Case> = [
    Case { constructor: "Z", names: [], proof: Proof { ending: :same } },
    Case { constructor: "S", names: ["n1"], proof: Proof { steps: [step], ending: :same } },
  ]

  equation = theory.equation("even(n) = True => n = Z")
  expect theory.check(Theorem {
    equation,
    proof: Proof { ending: :induction(0, cases) },
  }) fails :premise_not_shown
}

test "the written proof shows how a lemma's premise was shown" {
  theory = Theory.new(sorting + "assume sort_keeps: sorted(xs) = True => sort(xs) = xs")
  shown = Proof { steps: [Step { place: :left, rule: :premise(0), values: [] }], ending: :same }
  step = Step {
    place: :left,
    rule: :lemma("sort_keeps"),
    values: [:variable(0)],
    premises: [shown],
  }

  equation = theory.equation("sorted(ys) = True => sort(ys) = ys")
  expect theory.explain(Theorem { equation, proof: Proof { steps: [step], ending: :same } }) == """
    sorted(ys) = True => sort(ys) = ys
    ys = ys  by lemma sort_keeps, since:
      sorted(ys) = True
      True = True  by sorted(ys) = True

    """
}

test "premises are simplified, taken apart, and used to rewrite the goal and each other" {
  law = each(
    "Cons(a, xs) = Cons(b, ys) => sort(xs) = sort(ys)",
    "le(S(a), S(b)) = True => le(a, b) = True",
    "True = le(a, b) => if(le(a, b), xs, ys) = xs",
    "a = b, b = c, even(c) = True => even(a) = True",
    "le(b, a) = c, a = S(Z), b = S(a) => c = False",
    "sort(xs) = ys => sorted(ys) = sorted(sort(xs))",
    "sort(xs) = xs => sort(sort(xs)) = xs",
    "sort(xs) = Cons(n, sort(insert(n, xs))) => Cons(n, sort(insert(n, xs))) = sort(xs)",
    "even(a) = even(b), even(b) = even(a) => even(b) = even(a)",
  )

  expect "{Theory.new(sorting).prove(law, rewriting_only)}" == "proved: {law}"
}

test "a law whose premises plainly can't hold is true" {
  premises = each(
    "le(Z, a) = False",
    "even(a) = True, even(a) = False",
    "a = S(a)",
    "a = S(b), b = S(c), c = S(a)",
    "sort(xs) = Cons(a, sort(ys)), xs = ys",
    "Cons(S(a), xs) = Cons(Z, ys)",
  )

  expect Theory.new(sorting).prove("{premises} => sort(zs) = Nil", rewriting_only) is :proved(_)
}

test "the induction assumption is used where its premises can be shown" {
  law = each(
    "le(a, b) = False => le(b, a) = True",
    trans,
    "le(a, b) = True, le(b, a) = True => a = b",
    "le(S(n), n) = True => True = False",
  )

  expect "{Theory.new(sorting).prove(law)}" == "proved: {law}"
}

test "the search splits and inducts on what a premise waits for" {
  law = each(
    "le(a, Z) = True => a = Z",
    "and(p, q) = True => q = True",
    "sorted(Cons(x, xs)) = True => sorted(xs) = True",
  )

  expect Theory.new(sorting).prove(law) is :proved(_)
}

test "a stuck goal holds and prints the premises in force" {
  theory = Theory.new(sorting)
  total = "le(a, b) = False => le(b, a) = True"
  expect "{theory.prove(total, rewriting_only)}" == "stuck at {total}"
  expect theory.prove(total, Limits { steps: 5 }) is :unknown(:steps, _)

  :stuck(goal) = theory.prove(
    "le(Z, b) = True, le(S(a), S(b)) = False => le(b, a) = True",
    rewriting_only,
  ) else panic("it needs an induction")
  expect goal.premises.map(each => each.show(goal.variables)) == ["le(a, b) = False"]
}

test "the written proof shows what became of the premises" {
  theory = Theory.new(sorting)
  :proved(theorem) = theory.prove("Cons(a, xs) = Cons(Z, ys), le(a, b) = False => xs = Nil")
    else panic("it's provable")

  expect theory.explain(theorem) == """
    Cons(a, xs) = Cons(Z, ys), le(a, b) = False => xs = Nil
    so a = Z  by Cons(a, xs) = Cons(Z, ys)
    so xs = ys  by Cons(a, xs) = Cons(Z, ys)
    so le(Z, b) = False  by a = Z
    so True = False  by le
    but True = False is impossible

    """
}

// Says that each of the variables x0, x1 and so on is at most the next.
fn chain(links: Size) -> Text {
  List.filled_by(links, i => "le(x{i}, x{i + 1}) = True").join(", ")
}

test "a variable that only a lemma's premises have is found from what the goal knows" {
  theory = Theory.new(sorting + "assume trans: {trans}")
  links = each(3, 30)
  expect theory.prove("{chain(links)} => le(x0, x{links}) = True", rewriting_only) is :proved(_)
  expect theory.prove("{chain(links)} => and(le(x0, x{links}), p) = p", rewriting_only)
    is :proved(_)
}

fn is_proved_by(lemmas: Str, law: Str) -> Bool {
  Theory.new(sorting + lemmas, Limits { test_steps: 1000 }).prove(law, rewriting_only) is :proved(_)
}

test "a premise is shown from the goal's cases, the definitions and other lemmas" {
  keeps = "assume keeps: sorted(xs) = True => sort(xs) = xs "
  expect is_proved_by(keeps + "assume sorts: sorted(sort(xs)) = True", "sort(sort(xs)) = sort(xs)")
  expect is_proved_by(keeps, "if(sorted(xs), sort(xs), xs) = xs")
  expect not is_proved_by(keeps, "sort(sort(xs)) = sort(xs)")
  expect is_proved_by(
    "assume total: le(a, b) = False => le(b, a) = True assume trans: {trans}",
    "le(S(b), S(a)) = False, le(b, c) = True => le(a, c) = True",
  )
}

test "a variable is found however the lemma's premises are written" {
  lemma = each(
    "True = le(b, c), True = le(a, b) => True = le(a, c)",
    "and(le(a, b), le(b, c)) = True => le(a, c) = True",
    "le(S(a), S(b)) = True, le(b, c) = True => le(a, c) = True",
    "d = a, le(d, b) = True, S(e) = S(c), le(b, e) = True => le(a, c) = True",
  )

  expect is_proved_by("assume law: {lemma}", "{chain(3)} => le(x0, x3) = True")
  expect is_proved_by("assume law: {lemma}", lemma)
}

test "a variable is found even from a premise that says nothing" {
  law = "le(a, b) = False, even(n) = even(n) => le(b, a) = True"
  expect is_proved_by("assume law: {law}", law)
}

test "a lemma whose premise leads back to itself doesn't use up the steps" {
  lemma = each(
    "le(S(a), b) = True => le(a, b) = True",
    "le(a, b) = True => le(a, b) = True",
    "le(S(a), S(b)) = True => le(a, b) = True",
    "le(S(a), b) = True, le(S(S(a)), b) = True => le(a, b) = True",
    "le(a, b) = True, le(b, a) = True => a = b",
    "le(S(a), b) = c, c = True => le(a, b) = c",
    trans,
  )

  theory = Theory.new(sorting + "assume back: {lemma}", Limits { test_steps: 1000 })
  for law in ["le(n, n) = True", "le(n, S(n)) = True"] {
    expect theory.prove(law, Limits { steps: 20_000 }) is :proved(_)
  }
}

test "a premise may keep growing toward one that the goal has" {
  expect is_proved_by(
    "assume back: le(S(a), b) = True => le(a, b) = True",
    "le(S(S(S(S(S(m))))), n) = True => le(m, n) = True",
  )

  rising = List.filled_by(6, i => "{"insert(n, ".repeat(i)}xs{")".repeat(i)}")
  links = List.filled_by(5, i => "before({rising[i]}, {rising[i + 1]}) = True").join(", ")
  expect is_proved_by(
    """
      fn before(List, List) -> Bool
        before(Nil, _) = True
        before(Cons(_, xs), ys) = before(xs, ys)
      assume trans: before(a, b) = True, before(b, c) = True => before(a, c) = True
      """,
    "{links}, before({rising[5]}, ys) = True, before(ys, zs) = True => before(xs, zs) = True",
  )
}

test "wherever the steps run out while premises are shown, the answer is unknown" {
  set_time_limit(120s)
  theory = Theory.new(sorting + "assume trans: {trans}")
  law = each("{chain(3)} => le(x0, x3) = True", "le(a, b) = False => le(b, a) = True")
  limits = Limits { test_steps: 20, inductions: each(0, 1) }
  var steps: Size = 0
  while theory.prove(law, Limits { ..limits, steps }) is :unknown(:steps, _) { steps += 1 }
  expect steps > 0
  expect theory.prove(law, Limits { ..limits, steps }) == theory.prove(law, limits)
}

test "a lemma that ends in bare data tells the goal something new" {
  antisymmetry = "assume same: le(a, b) = True, le(b, a) = True => a = b assume trans: {trans}"
  expect is_proved_by(antisymmetry, "{chain(2)}, le(x2, x0) = True => even(x0) = even(x2)")
  expect is_proved_by(
    antisymmetry,
    "if(and(le(a, b), le(b, a)), Cons(a, Nil), Cons(b, Nil)) = Cons(b, Nil)",
  )
  expect is_proved_by(
    "assume never: le(S(n), n) = True => True = False",
    "le(S(k), k) = True => even(k) = True",
  )
}

test "a lemma whose consequences lead to more of them doesn't use up the steps" {
  theory = Theory.new(sorting + "assume more: le(a, b) = True, le(a, S(b)) = p => p = True")
  expect theory.prove("le(a, b) = True => le(a, S(b)) = True", rewriting_only) is :proved(_)
  expect theory.prove("le(a, b) = True, le(b, a) = True => a = b", rewriting_only) is :stuck(_)
}

test "insertion sort is proved to sort" {
  theory = Theory.new(
    sorting + """
      lemma total: le(a, b) = False => le(b, a) = True
      lemma insert_sorted: sorted(xs) = True => sorted(insert(n, xs)) = True
      lemma sort_sorts: sorted(sort(xs)) = True
      lemma sort_keeps: sorted(xs) = True => sort(xs) = xs
      lemma sort_twice: sort(sort(xs)) = sort(xs)
      """,
    Limits { inductions: each(1, 3) },
  )

  expect theory.assumptions.is_empty()
  expect "{theory.prove("sort(xs) = xs")}".starts_with("false: when xs = Cons(S(Z), Cons(Z, Nil)),")

  step = Step { place: :left, rule: :lemma("sort_keeps"), values: [:variable(0)] }
  proof = Proof { steps: [step], ending: :same }
  expect theory.check(Theorem {
    equation: theory.equation("sort(xs) = xs"),
    proof,
  }) fails :premise_not_shown
}
