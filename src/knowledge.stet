// What a goal knows, which is where a law's premises and open variables are looked for.

import ./budget { Budget, Limit }
import ./goal { Goal }
import ./proof { Proof, Step }
import ./term { Premise, Term, sides_of }

// Shows a premise that the goal has, just as it stands.
pub fn by_own_premise(goal: Goal, premise: Premise) -> Proof? {
  index = try goal.premises.find(premise)
  Proof { steps: [Step { place: :left, rule: :premise(index), values: [] }], ending: :same }
}

// The sides of what a goal assumes, with those of its hypothesis for each smaller part.
pub fn known_terms(goal: Goal, edit budget: Budget) -> List<Term> fails Limit {
  claim budget.follows(old budget, fails Limit.steps)

  var known = sides_of(goal.premises)
  for condition in goal.conditions {
    if condition.term is :apply(:function(_), _) { known.append([condition.term, condition.value]) }
  }

  hypothesis = goal.hypothesis else return known
  subject = Term.variable(hypothesis.variable)
  for part in smaller_parts(goal) {
    if part is not :variable(index) { continue }
    if goal.variables[index].type_name == goal.variables[hypothesis.variable].type_name {
      for side in [hypothesis.equation.left, hypothesis.equation.right] {
        budget.spend_light_copying(side)
        known.push(side.replace(subject, part))
      }
    }
  }

  known
}

pub fn are_among(terms: [Term], known: [Term], edit budget: Budget) -> Bool fails Limit {
  claim budget.follows(old budget, fails Limit.steps)

  terms.all(term => {
    position = known.find(term)
    budget.spend_light(position else known.size)
    position is not none
  })
}

// The search only puts constructors and variables in `whole`, so all that's inside it is smaller.
pub fn smaller_parts(goal: Goal) -> List<Term> {
  if goal.hypothesis is some(hypothesis) { copy hypothesis.whole.subterms()[1..] } else { [] }
}
