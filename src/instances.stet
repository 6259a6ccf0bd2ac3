// Finds each of a lemma's premises among a goal's, comparing the terms just as they stand.

import ./axioms { Axioms }
import ./budget { Budget, Limit }
import ./goal { Goal }
import ./matching { filled, more_bindings, tuple }
import ./term { Equation, Term, sides_of }

// How the goal's premises may be arranged, beside the lemma's.
pub type Order = same_order | any_order

// Values for some of a lemma's variables, and its premises that are still to be found in the goal.
data Attempt { bindings: List<Term?>, missing: List<Size> }

// Returns values for the lemma's variables that agree with `start`, and at which the goal has each
// of its premises.
pub fn match_premises(
  order: Order,
  axioms: Axioms,
  lemma: Equation,
  goal: Goal,
  start: [Term?],
  edit budget: Budget,
) -> List<Term>? fails Limit {
  claim budget.follows(old budget, fails Limit.steps)

  match order {
    :same_order => in_same_order(axioms, lemma, goal, start, edit budget)
    :any_order => in_any_order(axioms, lemma, goal, start, edit budget)
  }
}

fn in_same_order(
  axioms: Axioms,
  lemma: Equation,
  goal: Goal,
  start: [Term?],
  edit budget: Budget,
) -> List<Term>? fails Limit {
  claim budget.follows(old budget, fails Limit.steps)

  // Premises are paired off by position, so the goal's trivial ones count too.
  if lemma.premises.size != goal.premises.size { return none }
  wanted = tuple(sides_of(lemma.premises))
  given = tuple(sides_of(goal.premises))
  typed_values(axioms, lemma, goal, try more_bindings(wanted, given, start, edit budget))
}

fn in_any_order(
  axioms: Axioms,
  lemma: Equation,
  goal: Goal,
  start: [Term?],
  edit budget: Budget,
) -> List<Term>? fails Limit {
  claim budget.follows(old budget, fails Limit.steps)

  given = Set.of(goal.premises).map(each => tuple([each.left, each.right]))
  var pending: List<Attempt> = [
    Attempt { bindings: start, missing: List.filled_by(lemma.premises.size, i => i) },
  ]

  while pending.pop() is some(Attempt { bindings, missing }) {
    // Taking the premise with the fewest matches first soon ends an attempt that can't work.
    var choices = List<List<List<Term?>>>()
    for index in missing {
      budget.spend_steps(given.size)
      wanted = tuple([lemma.premises[index].left, lemma.premises[index].right])
      found = given.filter_map(each => more_bindings(wanted, each, bindings, edit budget))
      is_forced = found.size <= 1
      choices.push(found)
      if is_forced { break }
    }

    if choices.find_min_by(each => each.size) is some(at) {
      rest = missing[..at] + missing[at + 1..]
      for more in choices[at] { pending.push(Attempt { bindings: more, missing: rest }) }
    } else if typed_values(axioms, lemma, goal, bindings) is some(values) {
      return values
    }
  }

  none
}

// A bare variable matches a term of any type, so this checks the types of what was found.
pub fn typed_values(axioms: Axioms, lemma: Equation, goal: Goal, bindings: [Term?]) -> List<Term>? {
  values = filled(bindings)
  if axioms.are_values_for(values, lemma.variables, goal.variables) { values } else { none }
}
