// Shows a premise of a lemma or the hypothesis, by rewriting with what a goal assumes.

import ./budget { Budget, Limit }
import ./closing { close_simplified }
import ./goal { Goal }
import ./knowledge { by_own_premise }
import ./proof { Proof }
import ./rules { Rules }
import ./simplify { simplify_at }
import ./term { Premise }
import ./trail { Trail }

pub fn show(
  rules: Rules,
  goal: Goal,
  premise: Premise,
  edit trail: Trail,
  edit budget: Budget,
) -> Proof? fails Limit {
  claim budget.follows(old budget, fails Limit.steps)

  budget.spend_steps_walking(premise.left)
  budget.spend_steps_walking(premise.right)
  if premise.is_trivial() { return Proof { ending: :same } }
  if trail.failed.has(premise) { return none }
  if trail.shown.get(premise) is some(proof) {
    budget.spend_steps(step_count(proof))
    return proof
  }

  inner = trail.enter(premise, goal, edit budget)
  found = by_rewriting(rules, inner, edit trail, edit budget)
  if found is some(proof) { budget.spend_steps(step_count(proof)) }
  trail.leave(found)
  found
}

fn by_rewriting(rules: Rules, take start: Goal, edit trail: Trail, edit budget: Budget) -> Proof?
    fails Limit {
  claim budget.follows(old budget, fails Limit.steps)

  var goal = start
  if by_own_premise(goal, Premise { left: goal.left, right: goal.right }) is some(proof) {
    return proof
  }

  var steps = simplify_at(rules, edit goal, :left, edit trail, edit budget)
  steps.append(simplify_at(rules, edit goal, :right, edit trail, edit budget))
  if goal.left != goal.right {
    steps.push(try close_simplified(rules, goal, edit trail, edit budget))
  }

  Proof { steps, ending: :same }
}

// Each use of a proof is a copy, so a short search could otherwise build a huge one.
fn step_count(proof: Proof) -> Size {
  proof.steps.sum(step => 1 + step.premises.sum(each => step_count(each)))
}
