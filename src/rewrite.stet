// Single rewrites, and those that a function's definition gives.

import ./axioms { Axioms }
import ./budget { Budget, Limit }
import ./goal { Goal }
import ./matching { find_values }
import ./proof { Place, Proof, Rule, Step }
import ./term { Term }

// A way to turn one term into another.
pub data Rewrite {
  rule: Rule,
  values: List<Term>,
  is_backward: Bool = false,
  from: Term,
  to: Term,
  premises: List<Proof> = [],
}

pub fn apply(rewrite: Rewrite, edit goal: Goal, place: Place, edit budget: Budget) -> Step
    fails Limit {
  claim budget.follows(old budget, fails Limit.steps)

  edit term = term_at(edit goal, place)
  term = term.replace(rewrite.from, rewrite.to)
  budget.spend_steps_walking(term)
  Rewrite { rule, values, is_backward, premises, .. } = rewrite
  Step { place, rule, values, is_backward, premises }
}

pub fn term_at(goal: Goal, place: Place) -> edit Term {
  match place {
    :left => goal.left
    :right => goal.right
    :condition(index) => goal.conditions[index].term
    :premise_left(index) => goal.premises[index].left
    :premise_right(index) => goal.premises[index].right
  }
}

// Going from the outside in never works on an argument that the function then throws away. This is
// a loop because a proof can't follow a closure through a recursion.
pub fn outermost<T: Owned>(term: Term, rewrite: fn(Term) -> T? fails Limit) -> T? fails Limit {
  var pending: List<read Term> = [term]
  while pending.pop() is some(next) {
    if rewrite(next) is some(found) { return found }
    for argument in reverse next.arguments() { pending.push(argument) }
  }

  none
}

pub fn by_definition(axioms: Axioms, from: Term, edit budget: Budget) -> Rewrite? fails Limit {
  claim budget.follows(old budget, fails Limit.steps)

  :apply(:function(name), _) = from else return none
  for index, equation in axioms.functions[name].equations {
    budget.spend_steps(1)
    if find_values(equation.left, from, equation.variables.size, edit budget) is some(values) {
      to = equation.right.substitute(values)
      return Rewrite { rule: :definition(name, index), values, from, to }
    }
  }

  none
}

// Returns the opposite of a rewrite, with these values for the variables in its terms.
pub fn undoing(rewrite: Rewrite, values: [Term]) -> Rewrite {
  Rewrite {
    rule: rewrite.rule,
    values: rewrite.values.map(each => each.substitute(values)),
    is_backward: not rewrite.is_backward,
    from: rewrite.to.substitute(values),
    to: rewrite.from.substitute(values),
  }
}

// Applies definitions until none matches, and returns the result and the rewrites that led to it.
pub fn unfolded(axioms: Axioms, start: Term, edit budget: Budget) -> (Term, List<Rewrite>)
    fails Limit {
  claim budget.follows(old budget, fails Limit.steps)

  var term = copy start, rewrites = List<Rewrite>()
  loop {
    invariant budget.follows(old budget, false)

    budget.spend_steps_walking(term)
    next = outermost(term, each => by_definition(axioms, each, edit budget)) else break
    term = term.replace(next.from, next.to)
    rewrites.push(next)
  }

  (term, rewrites)
}
