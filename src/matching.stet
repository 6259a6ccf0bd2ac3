// Compares terms with patterns.

import ./budget { Budget, Limit }
import ./term { Equation, Term, occurs_in, substituted }

// Whether a function's equation applies to a call. It may depend on a term whose constructor
// isn't known yet.
pub type Verdict = fits | clashes | depends_on(Term)

// A verdict, and how many symbols were looked at to reach it.
pub data Fit { verdict: Verdict, visits: Size }

// Finds the values that turn a pattern into a term, and agree with any that are known. A variable
// that's neither known nor in the pattern has none.
pub fn find_bindings(
  pattern: Term,
  term: Term,
  variable_count: Size,
  edit budget: Budget,
  known: [Term?] = [],
) -> List<Term?>? fails Limit {
  claim budget.follows(old budget, fails Limit.steps)
  claim if succeeds and result is some(bindings) { matches(pattern, bindings, term) }

  if not is_worth_matching(pattern, term, variable_count, edit budget) { return none }
  var bindings = copy known
  bindings.grow_to(variable_count, none)
  if bind(pattern, term, edit bindings) { bindings } else { none }
}

// Carries on from the bindings that another pattern of the same law gave.
pub fn more_bindings(pattern: Term, term: Term, known: [Term?], edit budget: Budget) -> List<Term?>?
    fails Limit {
  claim budget.follows(old budget, fails Limit.steps)

  find_bindings(pattern, term, known.size, edit budget, known)
}

// A variable that has no value is left as it is.
pub fn filled(bindings: [Term?]) -> List<Term> {
  List.filled_by(bindings.size, i => bindings[i] else Term.variable(i))
}

// Packs terms into one, so that a single match covers them all, and gives a variable the same value
// in each. No text can name this function, so a tuple only matches another. It never enters a goal.
pub fn tuple(take terms: List<Term>) -> Term { Term.of(:function(","), terms) }

// Like find_bindings, but the pattern has to have all of the variables.
pub fn find_values(
  pattern: Term,
  term: Term,
  variable_count: Size,
  edit budget: Budget,
) -> List<Term>? fails Limit {
  claim budget.follows(old budget, fails Limit.steps)
  claim if succeeds { result == values_in(pattern, term, variable_count) }

  if not is_worth_matching(pattern, term, variable_count, edit budget) { return none }
  values_in(pattern, term, variable_count)
}

// This takes no budget, so a search should use find_values.
pub fn match_left(equation: Equation, term: Term) -> List<Term>? {
  values_in(equation.left, term, equation.variables.size)
}

fn values_in(pattern: Term, term: Term, variable_count: Size) -> List<Term>? {
  claim if result is some(values) { substituted(pattern, values) == term }
  claim if result is not none { has_shape(pattern, term) }

  var bindings = List<Term?>.filled(variable_count, none), values = List<Term>()
  if not bind(pattern, term, edit bindings) { return none }
  for binding in bindings { values.push(try binding) }
  proof match_is_substitution(pattern, bindings, values, term)
  values
}

// Pays for a match, and rules most out before they need a place for each variable.
fn is_worth_matching(pattern: Term, term: Term, variable_count: Size, edit budget: Budget) -> Bool
    fails Limit {
  claim budget.follows(old budget, fails Limit.steps)
  claim if succeeds { result == has_shape(pattern, term) }

  var visits: Size = 0
  is_alike = compare_shapes(pattern, term, edit visits)
  budget.spend_light(visits)
  if is_alike { budget.spend_light_copying_items(variable_count) }
  is_alike
}

fn compare_shapes(pattern: Term, term: Term, edit visits: Size) -> Bool {
  claim result == has_shape(pattern, term)

  visits += 1
  :apply(symbol, patterns) = pattern else return true
  :apply(found, arguments) = term else return false
  if found != symbol or arguments.size != patterns.size { return false }
  for i in 0..patterns.size {
    if not compare_shapes(patterns[i], arguments[i], edit visits) { return false }
  }

  true
}

fn bind(pattern: Term, term: Term, edit bindings: List<Term?>) -> Bool {
  claim extends(old bindings, bindings)
  claim if result {
    matches(pattern, bindings, term) and has_shape(pattern, term)
  }

  match pattern {
    :variable(index) => {
      if bindings[index] is some(bound) { return bound == term }
      bindings[index] = copy term
      true
    }
    :apply(symbol, patterns) => {
      :apply(found, arguments) = term else return false
      if found != symbol or arguments.size != patterns.size { return false }
      for i in 0..patterns.size {
        spec before = bindings
        if not bind(patterns[i], arguments[i], edit bindings) { return false }
        prove every j in 0..i { matches(patterns[j], bindings, arguments[j]) } by {
          match_survives(patterns[j], before, bindings, arguments[j])
        }
      }

      true
    }
  }
}

// The pattern is the left side of a function's equation, so it has no variable twice.
pub fn fit(pattern: Term, term: Term) -> Fit {
  claim if result.verdict is :depends_on(part) { occurs_in(part, term) }

  :apply(symbol, patterns) = pattern else return Fit { verdict: :fits, visits: 1 }
  :apply(found, arguments) = term else return Fit { verdict: :depends_on(term), visits: 1 }
  if found != symbol {
    return Fit {
      verdict: if found is :constructor(_) { :clashes } else { :depends_on(term) },
      visits: 1,
    }
  }

  var verdict = Verdict.fits, visits: Size = 1
  for i in 0..patterns.size {
    inner = fit(patterns[i], arguments[i])
    visits += inner.visits
    if inner.verdict is :clashes { return Fit { verdict: :clashes, visits } }
    if verdict is :fits { verdict = take inner.verdict }
  }

  Fit { verdict, visits }
}

// The term has all of the pattern's symbols, in the same places. Every match has this, so
// looking at it first never changes an answer.
spec fn has_shape(pattern: Term, term: Term) -> Bool {
  :apply(symbol, patterns) = pattern else return true
  term is :apply(found, arguments)
    and found == symbol
    and arguments.size == patterns.size
    and every i in 0..patterns.size { has_shape(patterns[i], arguments[i]) }
}

pub spec fn matches(pattern: Term, bindings: [Term?], term: Term) -> Bool {
  match pattern {
    :variable(index) => index < bindings.size and bindings[index] == term
    :apply(symbol, patterns) => term is :apply(found, arguments)
      and found == symbol
      and arguments.size == patterns.size
      and every i in 0..patterns.size { matches(patterns[i], bindings, arguments[i]) }
  }
}

spec fn extends(before: [Term?], after: [Term?]) -> Bool {
  after.size == before.size
    and every i in 0..before.size { before[i] is none or after[i] == before[i] }
}

proof fn match_survives(pattern: Term, before: [Term?], after: [Term?], term: Term) {
  require matches(pattern, before, term), extends(before, after)
  claim matches(pattern, after, term)

  if pattern is :apply(_, patterns) and term is :apply(_, arguments) {
    prove every i in 0..patterns.size { matches(patterns[i], after, arguments[i]) } by {
      match_survives(patterns[i], before, after, arguments[i])
    }
  }
}

proof fn match_is_substitution(pattern: Term, bindings: [Term?], values: [Term], term: Term) {
  require matches(pattern, bindings, term), values.size == bindings.size
  require every i in 0..values.size { bindings[i] == values[i] }
  claim substituted(pattern, values) == term

  if pattern is :apply(_, patterns) and term is :apply(_, arguments) {
    prove every i in 0..patterns.size { substituted(patterns[i], values) == arguments[i] } by {
      match_is_substitution(patterns[i], bindings, values, arguments[i])
    }
  }
}
