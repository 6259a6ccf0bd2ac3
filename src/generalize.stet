// Prepares a goal for an induction. One about reverse(xs) is often easier to prove about any list,
// and a premise that isn't needed only makes the hypothesis harder to use.

import ./axioms { Axioms }
import ./budget { Budget, Limit }
import ./counterexample { Effort, find_counterexample }
import ./goal { Condition, Goal }
import ./heuristics { type_of }
import ./term { Equation, Premise, Term, sides_of }
import ./variables { fresh_variable, without_unused }

// Substituting the values into the equation gives back the one that it came from.
pub data Generalization { equation: Equation, values: List<Term> }

// The search tests many guesses, and a false one that slips through only wastes steps.
const brief_test = Effort { samples: 200, steps: 10_000 }

pub fn seems_true(axioms: Axioms, equation: Equation, edit budget: Budget) -> Bool fails Limit {
  find_counterexample(axioms, without_unused(equation).0, brief_test, edit budget) is none
}

// Returns the goal with only the premises that it seems to need, and with any conditions that it
// needs as premises too. Returns none if it's a case that's false even with all of them.
pub fn with_needed_premises(axioms: Axioms, goal: Goal, edit budget: Budget) -> Equation?
    fails Limit {
  claim budget.follows(old budget, fails Limit.steps)

  var law = goal.without_trivial_premises().equation()
  for Condition { term, value } in goal.conditions {
    if term is :apply(:function(_), _) { law.premises.push(Premise { left: term, right: value }) }
  }

  if not goal.conditions.is_empty() and not seems_true(axioms, law, edit budget) { return none }
  for index in reverse 0..law.premises.size {
    var guess = copy law
    _ = guess.premises.remove(index)
    if seems_true(axioms, guess, edit budget) { law = guess }
  }

  law
}

// Returns an equation such as `False = True`, if the theory has a type that makes one easily.
pub fn absurdity(axioms: Axioms) -> Premise? {
  for type_name, constructors in axioms.types {
    [simplest, other, ..] = constructors else continue
    if simplest.fields.is_empty() and other.fields.all(field => field == type_name) {
      left = Term.of(:constructor(simplest.name), [])
      return Premise { left, right: Term.of(:constructor(other.name), other.fields.map(_ => left)) }
    }
  }

  none
}

// Replaces each repeated term by a variable, from the outside in, as long as the equation still
// seems true. Returns none if there's no such term.
pub fn generalize(axioms: Axioms, equation: Equation, edit budget: Budget) -> Generalization?
    fails Limit {
  claim budget.follows(old budget, fails Limit.steps)

  var general = copy equation, tried = Set<Term>(), census = Census.of(equation)
  var values = List.filled_by(equation.variables.size, index => Term.variable(index))
  for term in subterms(equation) {
    if term is :variable(_) or tried.has(term) { continue }

    // A True that each premise repeats is no coincidence.
    if term.is_value() and not equation.premises.is_empty() { continue }
    tried.add(term)

    // Each candidate pays for one walk over the equation. That's what replacing it takes, and the
    // most that looking it up can.
    budget.spend_steps(census.symbol_count)
    if (census.occurrences.get(term) else 0) < 2 { continue }

    variable = Term.variable(general.variables.size)
    guess = Equation {
      variables: general.variables
        + [fresh_variable(type_of(axioms, term, equation.variables), general.variables)],
      left: general.left.replace(term, variable),
      right: general.right.replace(term, variable),
      premises: general.premises.map(each => each.replace(term, variable)),
    }

    if seems_true(axioms, guess, edit budget) {
      census = Census.of(guess)
      general = guess
      values.push(term)
    }
  }

  if values.size == equation.variables.size { return none }
  (tidy, kept) = without_unused(general)
  Generalization { equation: tidy, values: kept.map(each => each.substitute(values)) }
}

// An equation's size, and how often each term occurs in it. Comparing every two of those would be
// slow if they're deep.
data Census { symbol_count: Size, occurrences: Map<Term, Int> }

fn Census.of(equation: Equation) -> Census {
  terms = subterms(equation)
  var occurrences = Map<Term, Int>()
  for term in terms { occurrences.increment(term) }
  Census { symbol_count: terms.size, occurrences }
}

fn subterms(equation: Equation) -> List<Term> {
  ([equation.left, equation.right] + sides_of(equation.premises)).flat_map(each => each.subterms())
}
