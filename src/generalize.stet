// Prepares a goal for an induction. One about reverse(xs) is often easier to prove about any list.

import ./axioms { Axioms }
import ./budget { Budget, Limit }
import ./counterexample { Effort, find_counterexample }
import ./heuristics { type_of }
import ./term { Equation, Term }
import ./variables { fresh_variable, without_unused }

// Substituting the values into the equation gives back the one that it came from.
pub data Generalization { equation: Equation, values: List<Term> }

// The search tests many guesses, and a false one that slips through only wastes steps.
const brief_test = Effort { samples: 200, steps: 10_000 }

pub fn seems_true(axioms: Axioms, equation: Equation, edit budget: Budget) -> Bool fails Limit {
  find_counterexample(axioms, without_unused(equation).0, brief_test, edit budget) is none
}

// Replaces each repeated term by a variable, from the outside in, as long as the equation still
// seems true. Returns none if there's no such term.
pub fn generalize(axioms: Axioms, equation: Equation, edit budget: Budget) -> Generalization?
    fails Limit {
  claim budget.follows(old budget, fails Limit.steps)

  var general = copy equation, tried = List<Term>()
  var values = List.filled_by(equation.variables.size, index => Term.variable(index))
  for term in subterms(equation) {
    if term is :variable(_) or tried.has(term) { continue }
    tried.push(term)
    remaining = subterms(general)
    budget.spend(remaining.size)
    if remaining.count(each => each == term) < 2 { continue }

    variable = Term.variable(general.variables.size)
    guess = Equation {
      variables: general.variables
        + [fresh_variable(type_of(axioms, term, equation.variables), general.variables)],
      left: general.left.replace(term, variable),
      right: general.right.replace(term, variable),
    }

    if seems_true(axioms, guess, edit budget) {
      general = guess
      values.push(term)
    }
  }

  if values.size == equation.variables.size { return none }
  (tidy, kept) = without_unused(general)
  Generalization { equation: tidy, values: kept.map(each => each.substitute(values)) }
}

fn subterms(equation: Equation) -> List<Term> {
  equation.left.subterms() + equation.right.subterms()
}
