import ./samples { declaration_refusal, sample_axioms }

test declaration_refusal {
  "fn f(Nat) -> Nat"                                      => "`f` has no equation for f(_)"
  "fn f(Nat) -> Nat f(Z) = Z f(S(Z)) = Z"                 => "`f` has no equation for f(S(S(_)))"
  "fn f(Bool, Bool) -> Nat f(True, _) = Z f(_, True) = Z" => "`f` has no equation for f(False, False)"
  "fn f(Nat) -> Nat f(_) = Z f(Z) = S(Z)"                 => "the equations above this one leave it nothing to match"
}

test "a clause only gets the calls that earlier ones leave" {
  expect sample_axioms().functions["minus"].equations.map(each => "{each}")
    == ["minus(Z, n2) = Z", "minus(S(n3), Z) = S(n3)", "minus(S(n3), S(n4)) = minus(n3, n4)"]
}

test "splitting finds a gap by itself, without having counted" {
  axioms = sample_axioms()
  [base, step] = axioms.functions["double"].equations else panic("it has two")
  expect disjoint_equations(axioms, "double", [base]) fails :missing_case("double(S(_))")
  expect disjoint_equations(axioms, "double", [base, base, step]) fails :unused_clause(1)
}

type Pattern = blank | zero | one | positive | over_one

table pattern_text(pattern: Pattern) -> Str {
  :blank    => "_"
  :zero     => "Z"
  :one      => "S(Z)"
  :positive => "S(_)"
  :over_one => "S(S(_))"
}

fn accepts(pattern: Pattern, n: Int) -> Bool {
  match pattern {
    :blank => true
    :zero => n == 0
    :one => n == 1
    :positive => n > 0
    :over_one => n > 1
  }
}

type Clauses = List<(Pattern, Pattern)> where it.size <= 6

test "each call has one equation, with the result of the first clause that matches" (
  drawn: Clauses,
  ends_with_blanks: Bool,
) {
  var clauses = copy drawn[..], source = "fn f(Nat, Nat) -> Nat\n"
  if ends_with_blanks { clauses.push((:blank, :blank)) }
  for i, (a, b) in clauses {
    source.add("f({pattern_text(a)}, {pattern_text(b)}) = {samples.numeral(i)}\n")
  }

  // No pattern can tell 2 from a larger number.
  calls = List.filled_by(9, i => (i / 3, i % 3))
  chosen = calls.map(((m, n)) => clauses.find_where(((a, b)) => accepts(a, m) and accepts(b, n)))
  is_valid = not chosen.has(none) and every i in 0..clauses.size { chosen.has(i) }
  expect (declaration_refusal(source) is none) == is_valid
  if not is_valid { return }

  axioms = samples.axioms_of(samples.basic_types + source)
  for i, (m, n) in calls {
    call = "f({samples.numeral(m)}, {samples.numeral(n)})"
    wanted =
      samples.equation_in(axioms, "{call} = {samples.numeral(chosen[i] else panic("valid"))}")
    found =
      axioms.functions["f"].equations.filter(each => match_left(each, wanted.left) is not none)
    expect found.map(each => each.right) == [wanted.right]
  }
}

test "the limit is on all the cases, of which a long one counts once for each 30 symbols" {
  // The cases are f(Z) = S(S(..Z)), with three more symbols than `depth`, and f(S(n)) = S(n).
  (depth, cases) = each((0, 2), (27, 2), (28, 3), (57, 3), (58, 4))
  source = "fn f(Nat) -> Nat f(Z) = {samples.numeral(depth)} f(n) = n fn g() -> Nat g() = Z"
  expect declaration_refusal(source, cases + 1) is none
  expect declaration_refusal(source, cases)
    == "`f` has too many cases, as a theory can have {cases} in all"
}

test "a variable counts as all the symbols that splitting puts in its place" {
  // The longest case, f(S^14(n)) = S^14(n), has 31 symbols.
  source = "fn f(Nat) -> Nat f({samples.numeral(13)}) = Z f(n) = n"
  expect declaration_refusal(source, 16) is none and declaration_refusal(source, 15) is not none
}
