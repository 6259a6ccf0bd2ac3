// Compares terms with patterns.

import ./budget { Budget, Limit }
import ./term { Equation, Term, occurs_in, substituted }

// Whether a function's equation applies to a call. It may depend on a term whose constructor
// isn't known yet.
pub type Fit = fits | clashes | depends_on(Term)

// Finds the values that turn a pattern into a term. A variable that isn't in the pattern has none.
pub fn find_bindings(
  pattern: Term,
  term: Term,
  variable_count: Size,
  edit budget: Budget,
) -> List<Term?>? fails Limit {
  claim budget.follows(old budget, fails Limit.steps)
  claim if succeeds and result is some(bindings) { matches(pattern, bindings, term) }

  if not is_worth_matching(pattern, term, variable_count, edit budget) { return none }
  var bindings = List<Term?>.filled(variable_count, none)
  if bind(pattern, term, edit bindings) { bindings } else { none }
}

// Like find_bindings, but some of the variables already have values.
pub fn more_bindings(pattern: Term, term: Term, known: [Term?], edit budget: Budget) -> List<Term?>?
    fails Limit {
  claim budget.follows(old budget, fails Limit.steps)

  if not is_worth_matching(pattern, term, known.size, edit budget) { return none }
  var bindings = copy known
  if bind(pattern, term, edit bindings) { bindings } else { none }
}

// Like find_bindings, but the pattern has to have all of the variables.
pub fn find_values(
  pattern: Term,
  term: Term,
  variable_count: Size,
  edit budget: Budget,
) -> List<Term>? fails Limit {
  claim budget.follows(old budget, fails Limit.steps)
  claim if succeeds {
    result == if has_shape(pattern, term) { values_in(pattern, term, variable_count) } else { none }
  }

  if not is_worth_matching(pattern, term, variable_count, edit budget) { return none }
  values_in(pattern, term, variable_count)
}

// This takes no budget, so a search should use find_values.
pub fn match_left(equation: Equation, term: Term) -> List<Term>? {
  values_in(equation.left, term, equation.variables.size)
}

fn values_in(pattern: Term, term: Term, variable_count: Size) -> List<Term>? {
  claim if result is some(values) { substituted(pattern, values) == term }

  var bindings = List<Term?>.filled(variable_count, none), values = List<Term>()
  if not bind(pattern, term, edit bindings) { return none }
  for binding in bindings { values.push(try binding) }
  proof match_is_substitution(pattern, bindings, values, term)
  values
}

// Pays for a match, and rules most out before they need a place for each variable.
fn is_worth_matching(pattern: Term, term: Term, variable_count: Size, edit budget: Budget) -> Bool
    fails Limit {
  claim budget.follows(old budget, fails Limit.steps)
  claim if succeeds { result == has_shape(pattern, term) }

  var visits: Size = 0
  is_alike = compare_shapes(pattern, term, edit visits)
  budget.spend_light(visits)
  if is_alike { budget.spend_light_copying_items(variable_count) }
  is_alike
}

fn compare_shapes(pattern: Term, term: Term, edit visits: Size) -> Bool {
  claim result == has_shape(pattern, term)

  visits += 1
  :apply(symbol, patterns) = pattern else return true
  :apply(found, arguments) = term else return false
  if found != symbol or arguments.size != patterns.size { return false }
  for i in 0..patterns.size {
    if not compare_shapes(patterns[i], arguments[i], edit visits) { return false }
  }

  true
}

fn bind(pattern: Term, term: Term, edit bindings: List<Term?>) -> Bool {
  claim extends(old bindings, bindings)
  claim if result { matches(pattern, bindings, term) }

  match pattern {
    :variable(index) => {
      if bindings[index] is some(bound) { return bound == term }
      bindings[index] = copy term
      true
    }
    :apply(symbol, patterns) => {
      :apply(found, arguments) = term else return false
      if found != symbol or arguments.size != patterns.size { return false }
      for i in 0..patterns.size {
        spec before = bindings
        if not bind(patterns[i], arguments[i], edit bindings) { return false }
        prove every j in 0..i { matches(patterns[j], bindings, arguments[j]) } by {
          match_survives(patterns[j], before, bindings, arguments[j])
        }
      }

      true
    }
  }
}

// The pattern is the left side of a function's equation, so it has no variable twice.
pub fn fit(pattern: Term, term: Term) -> Fit {
  claim if result is :depends_on(part) { occurs_in(part, term) }

  var visits: Size = 0
  counted_fit(pattern, term, edit visits)
}

// The same, adding up the symbols that it looks at.
pub fn counted_fit(pattern: Term, term: Term, edit visits: Size) -> Fit {
  claim if result is :depends_on(part) { occurs_in(part, term) }

  visits += 1
  :apply(symbol, patterns) = pattern else return :fits
  :apply(found, arguments) = term else return :depends_on(term)
  if found != symbol {
    return if found is :constructor(_) { :clashes } else { :depends_on(term) }
  }

  var verdict = Fit.fits
  for i in 0..patterns.size {
    inner = counted_fit(patterns[i], arguments[i], edit visits)
    if inner is :clashes { return :clashes }
    if verdict is :fits { verdict = inner }
  }

  verdict
}

// The term has all of the pattern's symbols, in the same places.
pub spec fn has_shape(pattern: Term, term: Term) -> Bool {
  :apply(symbol, patterns) = pattern else return true
  term is :apply(found, arguments)
    and found == symbol
    and arguments.size == patterns.size
    and every i in 0..patterns.size { has_shape(patterns[i], arguments[i]) }
}

pub spec fn matches(pattern: Term, bindings: [Term?], term: Term) -> Bool {
  match pattern {
    :variable(index) => index < bindings.size and bindings[index] == term
    :apply(symbol, patterns) => term is :apply(found, arguments)
      and found == symbol
      and arguments.size == patterns.size
      and every i in 0..patterns.size { matches(patterns[i], bindings, arguments[i]) }
  }
}

spec fn extends(before: [Term?], after: [Term?]) -> Bool {
  after.size == before.size
    and every i in 0..before.size { before[i] is none or after[i] == before[i] }
}

proof fn match_survives(pattern: Term, before: [Term?], after: [Term?], term: Term) {
  require matches(pattern, before, term), extends(before, after)
  claim matches(pattern, after, term)

  if pattern is :apply(_, patterns) and term is :apply(_, arguments) {
    prove every i in 0..patterns.size { matches(patterns[i], after, arguments[i]) } by {
      match_survives(patterns[i], before, after, arguments[i])
    }
  }
}

proof fn match_is_substitution(pattern: Term, bindings: [Term?], values: [Term], term: Term) {
  require matches(pattern, bindings, term), values.size == bindings.size
  require every i in 0..values.size { bindings[i] == values[i] }
  claim substituted(pattern, values) == term

  if pattern is :apply(_, patterns) and term is :apply(_, arguments) {
    prove every i in 0..patterns.size { substituted(patterns[i], values) == arguments[i] } by {
      match_is_substitution(patterns[i], bindings, values, arguments[i])
    }
  }
}
