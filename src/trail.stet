// Remembers which premises have been tried, so that showing one for the sake of another comes to an
// end, and none is shown twice.

import ./budget { Budget, Limit }
import ./goal { Goal }
import ./knowledge { are_among, known_terms }
import ./proof { Place, Proof }
import ./syntax { max_term_depth }
import ./term { Premise, Symbol, Term }

// What's been tried while working on one part of a goal. The rest of the goal mustn't change.
pub type Trail {
  subject: Place,
  pub readonly shown: Map<Premise, Proof> = Map(),
  // A premise counts as failed while it's being shown, so it's never needed for itself.
  pub readonly failed: Set<Premise> = Set(),
  // The premises that are being shown, each for the sake of the one before it.
  open: List<Open> = [],
  // Whether the latest of those has to do without laws that have premises.
  pub readonly is_cut_off: Bool = false,
}

// A premise that's being shown, and how many had failed when that began.
data Open { premise: Premise, function: Symbol?, size: Size, failed_before: Size }

fn Open.new(premise: Premise, failed_before: Size) -> Open {
  function = [premise.left, premise.right]
    .filter_map(side => if side is :apply(symbol, _) and symbol is :function(_) {
      symbol
    } else {
      none
    })
    .first()

  size = premise.left.symbol_count() + premise.right.symbol_count()
  Open { premise, function, size, failed_before }
}

pub fn Trail.new(subject: Place = :left) -> Trail { Trail { subject } }

// Starts on a premise, and returns the goal that would show it.
pub fn Trail.enter(edit self, premise: Premise, goal: Goal, edit budget: Budget) -> Goal
    fails Limit {
  claim budget.follows(old budget, fails Limit.steps)

  if @open.size >= max_term_depth { fail Limit.depth }
  inner = goal_for(premise, goal, @subject, edit budget)
  latest = Open.new(premise, @failed.size)
  budget.spend_steps(@open.size)
  @is_cut_off = is_growing(@open, latest) and not is_familiar(inner, @open[0].premise, edit budget)
  if not @is_cut_off { @failed.add(premise) }
  @open.push(latest)
  inner
}

// Ends the latest premise, with its proof if one was found.
pub fn Trail.leave(edit self, found: Proof?) {
  Open { premise, failed_before, .. } = @open.pop() else panic("a premise was entered")
  @is_cut_off = false
  proof = found else return

  // Those that failed on the way may only have needed this one.
  while @failed.size > failed_before {
    _ = @failed.swap_remove(copy @failed.key_at(@failed.size - 1))
  }

  @shown[premise] = proof
}

// Whether a rewrite would turn the assumption that's being simplified into `x = x`. One that
// follows from the others is still worth keeping, since a lemma's variables may be found from it.
pub fn Trail.would_erase(self, goal: Goal, from: Term, to: Term) -> Bool {
  if not @open.is_empty() { return false }
  match @subject {
    :left | :right => false
    :condition(i) => goal.conditions[i].term == from and goal.conditions[i].value == to
    :premise_left(i) => goal.premises[i] == Premise { left: from, right: to }
    :premise_right(i) => goal.premises[i] == Premise { left: to, right: from }
  }
}

// The assumption that's being simplified is made trivial, so that it isn't used on itself.
fn goal_for(premise: Premise, goal: Goal, subject: Place, edit budget: Budget) -> Goal fails Limit {
  claim budget.follows(old budget, fails Limit.steps)

  budget.spend_steps(goal.variables.size + goal.premises.size + goal.conditions.size)
  var inner = goal.with_sides(premise.left, premise.right)
  match subject {
    :left | :right => {}
    :condition(i) => inner.conditions[i].term = goal.conditions[i].value
    :premise_left(i) | :premise_right(i) => inner.premises[i].left = goal.premises[i].right
  }

  inner
}

// Whether the latest premise is about the same function as one that led to it, and is larger. There
// are only so many functions, so an endless chain of different premises has to come to such a one.
fn is_growing(earlier: [Open], latest: Open) -> Bool {
  earlier.any(each => each.function == latest.function and each.size < latest.size)
}

// Whether the sides' arguments all come from what the goal knows or from the first premise, so that
// they may be growing toward something that's known. There are only so many such sides.
fn is_familiar(goal: Goal, first: Premise, edit budget: Budget) -> Bool fails Limit {
  claim budget.follows(old budget, fails Limit.steps)

  known =
    (known_terms(goal, edit budget) + [first.left, first.right]).flat_map(each => each.subterms())
  budget.spend_steps(known.size)
  are_among(goal.left.arguments() + goal.right.arguments(), known, edit budget)
}
