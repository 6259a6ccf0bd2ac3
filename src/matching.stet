// Compares terms with patterns.

import ./term { Equation, Term }

// Whether a function's equation applies to a call. It may depend on a term whose constructor
// isn't known yet.
pub type Fit = fits | clashes | depends_on(Term)

// Finds the values that turn a pattern into a term. A variable that isn't in the pattern has none.
pub fn find_bindings(pattern: Term, term: Term, variable_count: Size) -> List<Term?>? {
  var bindings = List<Term?>.filled(variable_count, none)
  if bind(pattern, term, edit bindings) { bindings } else { none }
}

// Like find_bindings, for an equation's left side, which has to have all of its variables.
pub fn match_left(equation: Equation, term: Term) -> List<Term>? {
  bindings = try find_bindings(equation.left, term, equation.variables.size)
  var values = List<Term>()
  for binding in take bindings { values.push(try binding) }
  values
}

fn bind(pattern: Term, term: Term, edit bindings: List<Term?>) -> Bool {
  match pattern {
    :variable(index) => {
      if bindings[index] is some(bound) { return bound == term }
      bindings[index] = copy term
      true
    }
    :apply(symbol, patterns) => {
      :apply(found, arguments) = term else return false
      if found != symbol or arguments.size != patterns.size { return false }
      for i in 0..patterns.size {
        if not bind(patterns[i], arguments[i], edit bindings) { return false }
      }

      true
    }
  }
}

// The pattern is the left side of a function's equation, so it has no variable twice.
pub fn fit(pattern: Term, term: Term) -> Fit {
  :apply(symbol, patterns) = pattern else return :fits
  :apply(found, arguments) = term else return :depends_on(term)
  if found != symbol {
    return if found is :constructor(_) { :clashes } else { :depends_on(term) }
  }

  var verdict = Fit.fits
  for i in 0..patterns.size {
    inner = fit(patterns[i], arguments[i])
    if inner is :clashes { return :clashes }
    if verdict is :fits { verdict = inner }
  }

  verdict
}
