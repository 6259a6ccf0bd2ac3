// Guesses which way a proof should go next. A bad guess can only waste steps.

import ./axioms { Axioms }
import ./budget { Budget, Limit }
import ./goal { Goal }
import ./matching { fit }
import ./term { Term }

// A call that can't be unfolded until the constructor of `subject` is known.
data Blockage { call: Term, subject: Term }

// Returns the variables that functions are waiting on, starting with the one that holds up most.
pub fn induction_variables(axioms: Axioms, goal: Goal, edit budget: Budget) -> List<Size>
    fails Limit {
  var counts = Map<Size, Int>()
  for blockage in blockages(axioms, [goal.left, goal.right], edit budget) {
    if blockage.subject is :variable(index) { counts.increment(index) }
  }

  counts.keys().sorted_by(index => -counts[index])
}

fn blockages(axioms: Axioms, terms: [Term], edit budget: Budget) -> List<Blockage> fails Limit {
  var found = List<Blockage>()
  for call in terms.flat_map(term => term.subterms()) {
    :apply(:function(name), _) = call else continue
    var subjects = List<Term>()
    for equation in axioms.functions[name].equations {
      budget.spend(1)
      if fit(equation.left, call) is :depends_on(subject) { subjects.push_unique(subject) }
    }

    for subject in take subjects { found.push(Blockage { call, subject }) }
  }

  found
}
