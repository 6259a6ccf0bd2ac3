// Shows the premises of a lemma or the hypothesis, by rewriting with what a goal assumes. That may
// use other lemmas with premises, so this module also keeps it from going round for ever.

import ./budget { Budget, Limit }
import ./closing { close_simplified }
import ./goal { Goal }
import ./knowledge { are_among, by_own_premise, known_terms }
import ./proof { Place, Proof }
import ./rules { Rules }
import ./simplify { simplify_at }
import ./syntax { max_term_depth }
import ./term { Premise, Symbol, Term }

// What's been tried while working on one part of a goal. The rest of the goal mustn't change.
pub type Trail {
  subject: Place,
  shown: Map<Premise, Proof> = Map(),
  // A premise counts as failed while it's being shown, so it's never needed for itself.
  failed: Set<Premise> = Set(),
  // The premises that are being shown, each for the sake of the one before it.
  open: List<Open> = [],
  // Whether the latest of those has to do without laws that have premises.
  pub readonly is_cut_off: Bool = false,
}

data Open { premise: Premise, function: Symbol?, size: Size }

fn Open.new(premise: Premise) -> Open {
  function = [premise.left, premise.right]
    .filter_map(side => if side is :apply(symbol, _) and symbol is :function(_) {
      symbol
    } else {
      none
    })
    .first()

  Open { premise, function, size: premise.left.subterms().size + premise.right.subterms().size }
}

pub fn Trail.new(subject: Place = :left) -> Trail { Trail { subject } }

// Whether a rewrite would turn the assumption that's being simplified into `x = x`. One that
// follows from the others is still worth keeping, since a lemma's variables may be found from it.
pub fn Trail.would_erase(self, goal: Goal, from: Term, to: Term) -> Bool {
  if not @open.is_empty() { return false }
  match @subject {
    :left | :right => false
    :condition(i) => goal.conditions[i].term == from and goal.conditions[i].value == to
    :premise_left(i) => goal.premises[i] == Premise { left: from, right: to }
    :premise_right(i) => goal.premises[i] == Premise { left: to, right: from }
  }
}

pub fn show(
  rules: Rules,
  goal: Goal,
  premise: Premise,
  edit trail: Trail,
  edit budget: Budget,
) -> Proof? fails Limit {
  claim budget.follows(old budget, fails Limit.steps)

  budget.spend_steps_walking(premise.left)
  budget.spend_steps_walking(premise.right)
  if premise.is_trivial() { return Proof { ending: :same } }
  if trail.failed.has(premise) { return none }
  if trail.shown.get(premise) is some(proof) {
    budget.spend_steps(step_count(proof))
    return proof
  }

  if trail.open.size >= max_term_depth { fail Limit.depth }
  inner = goal_for(premise, goal, trail.subject, edit budget)
  open = Open.new(premise)
  budget.spend_steps(trail.open.size)
  is_cut_off =
    is_growing(trail.open, open) and not is_familiar(inner, trail.open[0].premise, edit budget)
  failed_before = trail.failed.size
  if not is_cut_off { trail.failed.add(premise) }

  trail.open.push(open)
  trail.is_cut_off = is_cut_off
  found = by_rewriting(rules, inner, edit trail, edit budget)
  trail.is_cut_off = false
  _ = trail.open.pop()
  proof = try found

  // Those that failed on the way may only have needed this one.
  while trail.failed.size > failed_before {
    _ = trail.failed.swap_remove(copy trail.failed.key_at(trail.failed.size - 1))
  }

  budget.spend_steps(step_count(proof))
  trail.shown[premise] = proof
  proof
}

fn by_rewriting(rules: Rules, take start: Goal, edit trail: Trail, edit budget: Budget) -> Proof?
    fails Limit {
  claim budget.follows(old budget, fails Limit.steps)

  var goal = start
  if by_own_premise(goal, Premise { left: goal.left, right: goal.right }) is some(proof) {
    return proof
  }

  var steps = simplify_at(rules, edit goal, :left, edit trail, edit budget)
  steps.append(simplify_at(rules, edit goal, :right, edit trail, edit budget))
  if goal.left != goal.right {
    steps.push(try close_simplified(rules, goal, edit trail, edit budget))
  }

  Proof { steps, ending: :same }
}

// The assumption that's being simplified is made trivial, so that it isn't used on itself.
fn goal_for(premise: Premise, goal: Goal, subject: Place, edit budget: Budget) -> Goal fails Limit {
  claim budget.follows(old budget, fails Limit.steps)

  budget.spend_steps(goal.variables.size + goal.premises.size + goal.conditions.size)
  var inner = goal.with_sides(premise.left, premise.right)
  match subject {
    :left | :right => {}
    :condition(i) => inner.conditions[i].term = goal.conditions[i].value
    :premise_left(i) | :premise_right(i) => inner.premises[i].left = goal.premises[i].right
  }

  inner
}

// Whether the latest premise is about the same function as one that led to it, and is larger. There
// are only so many functions, so an endless chain of different premises has to come to such a one.
fn is_growing(earlier: [Open], latest: Open) -> Bool {
  earlier.any(each => each.function == latest.function and each.size < latest.size)
}

// Whether the sides' arguments all come from what the goal knows or from the first premise, so that
// they may be growing toward something that's known. There are only so many such sides.
fn is_familiar(goal: Goal, first: Premise, edit budget: Budget) -> Bool fails Limit {
  claim budget.follows(old budget, fails Limit.steps)

  known =
    (known_terms(goal, edit budget) + [first.left, first.right]).flat_map(each => each.subterms())
  budget.spend_steps(known.size)
  are_among(goal.left.arguments() + goal.right.arguments(), known, edit budget)
}

// Each use of a proof is a copy, so a short search could otherwise build a huge one.
fn step_count(proof: Proof) -> Size {
  proof.steps.sum(step => 1 + step.premises.sum(each => step_count(each)))
}
