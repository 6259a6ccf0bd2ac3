// Rewrites a goal as far as it will go, and records the steps for the checker.
//
// A law's premises are shown by simplifying them in turn. So this module, laws, uses, showing and
// closing call each other in a ring, which a Trail keeps from going round for ever.

import ./axioms { Axioms }
import ./budget { Budget, Limit }
import ./goal { Goal }
import ./laws { by_simplifying_law }
import ./order { is_preferred, is_simpler, is_within }
import ./proof { Place, Step }
import ./rewrite { Rewrite, apply, by_definition, outermost, term_at }
import ./rules { Rules }
import ./term { Term }
import ./trail { Trail }

pub fn simplify(rules: Rules, edit goal: Goal, edit budget: Budget) -> List<Step> fails Limit {
  claim budget.follows(old budget, fails Limit.steps)

  // One premise can let another be simplified, so it may take a round for each.
  var steps = List<Step>()
  for _ in 0..=goal.premises.size {
    budget.spend_light_copying_goal(goal)
    steps_before = steps.size
    for place in assumed_places(goal) {
      var trail = Trail.new(place)
      steps.append(simplify_at(rules, edit goal, place, edit trail, edit budget))
    }

    if goal.premises.any(each => each.is_impossible()) { return steps }
    if steps.size == steps_before { break }
  }

  var trail = Trail.new()
  for place in [Place.left, Place.right] {
    steps.append(simplify_at(rules, edit goal, place, edit trail, edit budget))
  }

  steps
}

fn assumed_places(goal: Goal) -> List<Place> {
  var places = List<Place>()
  for i, premise in goal.premises {
    if not premise.is_trivial() { places.append([:premise_left(i), :premise_right(i)]) }
  }

  places + List.filled_by(goal.conditions.size, i => Place.condition(i))
}

// Not every rewrite makes the whole term simpler, so lemmas can lead back to an earlier term, or to
// that term with more inside it. Simplifying then ends at the earlier term. Loops are found as in
// Brent's algorithm, by comparing with one checkpoint that moves ever less often.
pub fn simplify_at(
  rules: Rules,
  edit goal: Goal,
  place: Place,
  edit trail: Trail,
  edit budget: Budget,
) -> List<Step> fails Limit {
  claim budget.follows(old budget, fails Limit.steps)

  budget.spend_steps_walking(term_at(goal, place))
  var steps = List<Step>(), checkpoint: (Term, Size)? = none, next_move = 0
  loop {
    invariant budget.follows(old budget, false)

    // Definitions and conditions come first, since they always make progress.
    while plain_rewrite(rules.axioms, goal, place, edit budget) is some(rewrite) {
      steps.push(apply(rewrite, edit goal, place, edit budget))
    }

    term = term_at(goal, place)
    if checkpoint is some((earlier, step_count))
        and is_within(earlier, term)
        and not is_simpler(rules.axioms, term, earlier, edit budget) {
      term_at(edit goal, place) = earlier
      steps.truncate(step_count)
      return steps
    }

    // allow(may-not-terminate): each cycle opens another premise, and their number is limited.
    rewrites = premise_rewrite(rules.axioms, goal, place, edit budget)
      else outermost(term, each => by_simplifying_law(rules, goal, each, edit trail, edit budget))
      else return steps

    if steps.size >= next_move {
      checkpoint = (term, steps.size)
      next_move = 2 * steps.size + 4
    }

    for rewrite in rewrites { steps.push(apply(rewrite, edit goal, place, edit budget)) }
  }
}

fn plain_rewrite(axioms: Axioms, goal: Goal, place: Place, edit budget: Budget) -> Rewrite? {
  claim budget.follows(old budget, fails Limit.steps)

  // A condition is only rewritten by earlier ones, so that no two erase each other.
  usable = if place is :condition(index) { index } else { goal.conditions.size }
  outermost(
    term_at(goal, place),
    each => by_condition(goal, usable, each) else by_definition(axioms, each, edit budget),
  )
}

fn premise_rewrite(axioms: Axioms, goal: Goal, place: Place, edit budget: Budget) -> List<Rewrite>?
    fails Limit {
  claim budget.follows(old budget, fails Limit.steps)

  if goal.premises.is_empty() { return none }
  outermost(term_at(goal, place), each => {
    [try by_premise(axioms, goal, place, each, edit budget)]
  })
}

fn by_premise(axioms: Axioms, goal: Goal, place: Place, from: Term, edit budget: Budget) -> Rewrite?
    fails Limit {
  claim budget.follows(old budget, fails Limit.steps)

  budget.spend_steps(goal.premises.size)
  for index, premise in goal.premises {
    // A premise would erase itself.
    if place == :premise_left(index) or place == :premise_right(index) { continue }
    is_backward = premise.left != from
    if is_backward and premise.right != from { continue }
    to = if is_backward { premise.left } else { premise.right }
    if is_preferred(axioms, to, from, edit budget) {
      return Rewrite { rule: :premise(index), values: [], is_backward, from, to }
    }
  }

  none
}

fn by_condition(goal: Goal, usable: Size, from: Term) -> Rewrite? {
  if from is :apply(:constructor(_), _) { return none }
  index = try goal.conditions[..usable].find_where(each => each.term == from)
  Rewrite { rule: :condition(index), values: [], from, to: goal.conditions[index].value }
}
