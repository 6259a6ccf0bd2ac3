// Rewrites a goal as far as it will go, and records the steps for the checker.

import ./axioms { Axioms }
import ./budget { Budget, Limit }
import ./goal { Goal, Hypothesis }
import ./matching { filled, find_bindings }
import ./order { is_preferred, is_simpler, is_within }
import ./proof { Place, Step }
import ./rewrite { Rewrite, apply, by_definition, outermost, term_at, undoing, unfolded }
import ./rules { Rules, Trigger }
import ./showing { Trail }
import ./term { Equation, Term }
import ./uses { Use, Uses }

pub fn simplify(rules: Rules, edit goal: Goal, edit budget: Budget) -> List<Step> fails Limit {
  claim budget.follows(old budget, fails Limit.steps)

  // One premise can let another be simplified, so it may take a round for each.
  var steps = List<Step>()
  for _ in 0..=goal.premises.size {
    budget.spend_light_copying_goal(goal)
    steps_before = steps.size
    for place in assumed_places(goal) {
      var trail = Trail.new(place)
      steps.append(simplify_at(rules, edit goal, place, edit trail, edit budget))
    }

    if goal.premises.any(each => each.is_impossible()) { return steps }
    if steps.size == steps_before { break }
  }

  var trail = Trail.new()
  for place in [Place.left, Place.right] {
    steps.append(simplify_at(rules, edit goal, place, edit trail, edit budget))
  }

  steps
}

fn assumed_places(goal: Goal) -> List<Place> {
  var places = List<Place>()
  for i, premise in goal.premises {
    if not premise.is_trivial() { places.append([:premise_left(i), :premise_right(i)]) }
  }

  places + List.filled_by(goal.conditions.size, i => Place.condition(i))
}

// Not every rewrite makes the whole term simpler, so lemmas can lead back to an earlier term, or to
// that term with more inside it. Simplifying then ends at the earlier term. Loops are found as in
// Brent's algorithm, by comparing with one checkpoint that moves ever less often.
pub fn simplify_at(
  rules: Rules,
  edit goal: Goal,
  place: Place,
  edit trail: Trail,
  edit budget: Budget,
) -> List<Step> fails Limit {
  claim budget.follows(old budget, fails Limit.steps)

  budget.spend_steps_walking(term_at(goal, place))
  var steps = List<Step>(), checkpoint: (Term, Size)? = none, next_move = 0
  loop {
    invariant budget.follows(old budget, false)

    // Definitions and conditions come first, since they always make progress.
    while plain_rewrite(rules.axioms, goal, place, edit budget) is some(rewrite) {
      steps.push(apply(rewrite, edit goal, place, edit budget))
    }

    term = term_at(goal, place)
    if checkpoint is some((earlier, step_count))
        and is_within(earlier, term)
        and not is_simpler(rules.axioms, term, earlier, edit budget) {
      term_at(edit goal, place) = earlier
      steps.truncate(step_count)
      return steps
    }

    // allow(may-not-terminate): each cycle opens another premise, and their number is limited.
    rewrites = premise_rewrite(rules.axioms, goal, place, edit budget)
      else outermost(
        term,
        each => by_simplifying_equation(rules, goal, each, edit trail, edit budget),
      )
      else return steps

    if steps.size >= next_move {
      checkpoint = (term, steps.size)
      next_move = 2 * steps.size + 4
    }

    for rewrite in rewrites { steps.push(apply(rewrite, edit goal, place, edit budget)) }
  }
}

// Returns the use of the hypothesis that rewrites this very term, if the checker would allow it.
pub fn by_hypothesis(
  rules: Rules,
  goal: Goal,
  from: Term,
  is_backward: Bool,
  edit trail: Trail,
  edit budget: Budget,
) -> Rewrite? fails Limit {
  claim budget.follows(old budget, fails Limit.steps)

  Hypothesis { equation, whole, .. } = try goal.hypothesis
  pattern = if is_backward { equation.right } else { equation.left }
  bindings = try find_bindings(pattern, from, equation.variables.size, edit budget)

  // The goal has all of the hypothesis's variables, so one that's left open can stand for itself.
  rewrite = Rewrite { rule: :hypothesis, values: filled(bindings), is_backward, from, to: from }
  if not equation.premises.is_empty() {
    if pattern.is_free_of_calls() { return none }
    return with_premises(rules, goal, rewrite, equation, bindings, edit trail, edit budget)
  }

  budget.spend_light_walking([whole])
  used = goal.equal_terms(rules.axioms, :hypothesis, rewrite.values) catch _ { return none }
  Rewrite { ..rewrite, to: if is_backward { used.left } else { used.right } }
}

// Completes a rewrite by a law with premises, if those can be shown.
fn with_premises(
  rules: Rules,
  goal: Goal,
  rewrite: Rewrite,
  law: Equation,
  bindings: [Term?],
  edit trail: Trail,
  edit budget: Budget,
) -> Rewrite? fails Limit {
  claim budget.follows(old budget, fails Limit.steps)

  var uses = Uses.new(rules.axioms, goal, rewrite.rule, law, bindings, edit budget)
  Use { values, premises } = try uses.next(rules, goal, edit trail, edit budget)
  to = (if rewrite.is_backward { law.left } else { law.right }).substitute(values)
  if trail.would_erase(goal, rewrite.from, to) { return none }
  Rewrite { ..rewrite, values, to, premises }
}

fn plain_rewrite(axioms: Axioms, goal: Goal, place: Place, edit budget: Budget) -> Rewrite? {
  claim budget.follows(old budget, fails Limit.steps)

  // A condition is only rewritten by earlier ones, so that no two erase each other.
  usable = if place is :condition(index) { index } else { goal.conditions.size }
  outermost(
    term_at(goal, place),
    each => by_condition(goal, usable, each) else by_definition(axioms, each, edit budget),
  )
}

fn premise_rewrite(axioms: Axioms, goal: Goal, place: Place, edit budget: Budget) -> List<Rewrite>?
    fails Limit {
  claim budget.follows(old budget, fails Limit.steps)

  if goal.premises.is_empty() { return none }
  outermost(term_at(goal, place), each => {
    [try by_premise(axioms, goal, place, each, edit budget)]
  })
}

fn by_premise(axioms: Axioms, goal: Goal, place: Place, from: Term, edit budget: Budget) -> Rewrite?
    fails Limit {
  claim budget.follows(old budget, fails Limit.steps)

  budget.spend_steps(goal.premises.size)
  for index, premise in goal.premises {
    // A premise would erase itself.
    if place == :premise_left(index) or place == :premise_right(index) { continue }
    is_backward = premise.left != from
    if is_backward and premise.right != from { continue }
    to = if is_backward { premise.left } else { premise.right }
    if is_preferred(axioms, to, from, edit budget) {
      return Rewrite { rule: :premise(index), values: [], is_backward, from, to }
    }
  }

  none
}

fn by_condition(goal: Goal, usable: Size, from: Term) -> Rewrite? {
  if from is :apply(:constructor(_), _) { return none }
  index = try goal.conditions[..usable].find_where(each => each.term == from)
  Rewrite { rule: :condition(index), values: [], from, to: goal.conditions[index].value }
}

// The hypothesis and the lemmas are used in whichever direction makes this term simpler.
fn by_simplifying_equation(
  rules: Rules,
  goal: Goal,
  from: Term,
  edit trail: Trail,
  edit budget: Budget,
) -> List<Rewrite>? fails Limit {
  claim budget.follows(old budget, fails Limit.steps)

  if from is :variable(_) { return none }
  axioms = rules.axioms
  budget.spend_steps(1 + axioms.lemmas.size)
  for is_backward in [false, true] {
    if by_hypothesis(rules, goal, from, is_backward, edit trail, edit budget) is some(rewrite)
        and is_progress(axioms, from, rewrite, edit budget) {
      return [rewrite]
    }

    for trigger in rules.triggers {
      if trigger.is_backward == is_backward
          and by_lemma(rules, goal, trigger, from, edit trail, edit budget)
            is some((folds, rewrite))
          and is_progress(axioms, from, rewrite, edit budget) {
        return folds + [rewrite]
      }
    }
  }

  none
}

// The checker only knows the lemma as it's written. So this returns the rewrites that fold the term
// back into that shape, and then the lemma's own.
fn by_lemma(
  rules: Rules,
  goal: Goal,
  trigger: Trigger,
  from: Term,
  edit trail: Trail,
  edit budget: Budget,
) -> (List<Rewrite>, Rewrite)? fails Limit {
  claim budget.follows(old budget, fails Limit.steps)

  lemma = trigger.lemma
  matched = try find_bindings(trigger.pattern, from, lemma.variables.size, edit budget)

  // Only a premise could give a value to a variable that this side lacks.
  if lemma.premises.is_empty() and matched.has(none) { return none }
  folds = trigger.unfolding.reversed().map(each => undoing(each, filled(matched)))
  var folded = copy from
  for fold in folds {
    folded = folded.replace(fold.from, fold.to)
    budget.spend_steps_walking(folded)
  }

  // A fold changes every occurrence of a term, so the values may now differ, or not fit at all.
  is_backward = trigger.is_backward
  (side, other) = if is_backward { (lemma.right, lemma.left) } else { (lemma.left, lemma.right) }
  bindings = try find_bindings(side, folded, lemma.variables.size, edit budget)
  values = filled(bindings)
  budget.spend_light_copying(other)
  to = other.substitute(values)
  rewrite = Rewrite { rule: :lemma(trigger.name), values, is_backward, from: folded, to }
  if lemma.premises.is_empty() { return (folds, rewrite) }
  (folds, try with_premises(rules, goal, rewrite, lemma, bindings, edit trail, edit budget))
}

// Whether a rewrite leaves something simpler where `before` was. The result is judged after the
// definitions have had their turn. Otherwise a lemma could undo one of them for ever.
fn is_progress(axioms: Axioms, before: Term, rewrite: Rewrite, edit budget: Budget) -> Bool {
  claim budget.follows(old budget, fails Limit.steps)

  (after, _) = unfolded(axioms, rewrite.to, edit budget)

  // Rearranging a call is worthwhile if that lets it run, as when add(m, S(n)) is swapped round.
  is_rearranged = rewrite.from is :apply(:function(name), _)
    and rewrite.to is :apply(:function(other), _)
    and name == other

  (is_rearranged and after is :apply(:constructor(_), _))
    or is_simpler(axioms, after, before, edit budget)
}
