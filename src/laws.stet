// Rewrites one term by a law, which is either a lemma or the induction hypothesis.

import ./axioms { Axioms }
import ./budget { Budget, Limit }
import ./goal { Goal, Hypothesis }
import ./matching { filled, find_bindings }
import ./order { is_simpler }
import ./proof { Rule }
import ./rewrite { Rewrite, undoing, unfolded }
import ./rules { Rules, Trigger }
import ./term { Equation, Term }
import ./trail { Trail }
import ./uses { Use, Uses }

// A term that one side of a law matches. What it turns into depends on the values of all the law's
// variables, and the premises may have to give some of those.
data Match { rule: Rule, law: read Equation, is_backward: Bool, from: Term }

fn Match.rewrite(take self, take use: Use) -> Rewrite {
  Match { rule, law, is_backward, from } = take self
  Use { values, premises } = take use
  to = new_side(law, is_backward).substitute(values)
  Rewrite { rule, values, is_backward, from, to, premises }
}

fn old_side(law: Equation, is_backward: Bool) -> read Term {
  if is_backward { law.right } else { law.left }
}

fn new_side(law: Equation, is_backward: Bool) -> read Term { old_side(law, not is_backward) }

// The hypothesis and the lemmas are used in whichever direction makes this term simpler.
pub fn by_simplifying_law(
  rules: Rules,
  goal: Goal,
  from: Term,
  edit trail: Trail,
  edit budget: Budget,
) -> List<Rewrite>? fails Limit {
  claim budget.follows(old budget, fails Limit.steps)

  if from is :variable(_) { return none }
  axioms = rules.axioms
  budget.spend_steps(1 + axioms.lemmas.size)
  for is_backward in [false, true] {
    if by_hypothesis(rules, goal, from, is_backward, edit trail, edit budget) is some(rewrite)
        and is_progress(axioms, from, rewrite, edit budget) {
      return [rewrite]
    }

    for trigger in rules.triggers {
      if trigger.is_backward == is_backward
          and by_lemma(rules, goal, trigger, from, edit trail, edit budget)
            is some((folds, rewrite))
          and is_progress(axioms, from, rewrite, edit budget) {
        return folds + [rewrite]
      }
    }
  }

  none
}

// Returns the use of the hypothesis that rewrites this very term, if the checker would allow it.
pub fn by_hypothesis(
  rules: Rules,
  goal: Goal,
  from: Term,
  is_backward: Bool,
  edit trail: Trail,
  edit budget: Budget,
) -> Rewrite? fails Limit {
  claim budget.follows(old budget, fails Limit.steps)

  Hypothesis { equation, whole, .. } = try goal.hypothesis
  pattern = old_side(equation, is_backward)
  bindings = try find_bindings(pattern, from, equation.variables.size, edit budget)
  if not equation.premises.is_empty() {
    if pattern.is_free_of_calls() { return none }
    found = Match { rule: :hypothesis, law: equation, is_backward, from }
    return with_premises(rules, goal, found, bindings, edit trail, edit budget)
  }

  // The goal has all of the hypothesis's variables, so one that's left open can stand for itself.
  values = filled(bindings)
  budget.spend_light_walking([whole])
  used = goal.equal_terms(rules.axioms, :hypothesis, values) catch _ { return none }
  to = if is_backward { used.left } else { used.right }
  Rewrite { rule: :hypothesis, values, is_backward, from, to }
}

// The checker only knows the lemma as it's written. So this returns the rewrites that fold the term
// back into that shape, and then the lemma's own.
fn by_lemma(
  rules: Rules,
  goal: Goal,
  trigger: Trigger,
  from: Term,
  edit trail: Trail,
  edit budget: Budget,
) -> (List<Rewrite>, Rewrite)? fails Limit {
  claim budget.follows(old budget, fails Limit.steps)

  lemma = trigger.lemma
  matched = try find_bindings(trigger.pattern, from, lemma.variables.size, edit budget)

  // Only a premise could give a value to a variable that this side lacks.
  if lemma.premises.is_empty() and matched.has(none) { return none }
  folds = trigger.unfolding.reversed().map(each => undoing(each, filled(matched)))
  var folded = copy from
  for fold in folds {
    folded = folded.replace(fold.from, fold.to)
    budget.spend_steps_walking(folded)
  }

  // A fold changes every occurrence of a term, so the values may now differ, or not fit at all.
  is_backward = trigger.is_backward
  bindings =
    try find_bindings(old_side(lemma, is_backward), folded, lemma.variables.size, edit budget)
  budget.spend_light_copying(new_side(lemma, is_backward))
  found = Match { rule: :lemma(trigger.name), law: lemma, is_backward, from: folded }
  if lemma.premises.is_empty() {
    return (folds, found.rewrite(Use { values: filled(bindings) }))
  }

  (folds, try with_premises(rules, goal, found, bindings, edit trail, edit budget))
}

// Returns the rewrite by a law with premises, if those can be shown.
fn with_premises(
  rules: Rules,
  goal: Goal,
  take found: Match,
  take bindings: List<Term?>,
  edit trail: Trail,
  edit budget: Budget,
) -> Rewrite? fails Limit {
  claim budget.follows(old budget, fails Limit.steps)

  var uses = Uses.new(rules.axioms, goal, found.rule, found.law, bindings, edit budget)
  rewrite = found.rewrite(try uses.next(rules, goal, edit trail, edit budget))
  if trail.would_erase(goal, rewrite.from, rewrite.to) { none } else { rewrite }
}

// Whether a rewrite leaves something simpler where `before` was. The result is judged after the
// definitions have had their turn. Otherwise a lemma could undo one of them for ever.
fn is_progress(axioms: Axioms, before: Term, rewrite: Rewrite, edit budget: Budget) -> Bool {
  claim budget.follows(old budget, fails Limit.steps)

  (after, _) = unfolded(axioms, rewrite.to, edit budget)

  // Rearranging a call is worthwhile if that lets it run, as when add(m, S(n)) is swapped round.
  is_rearranged = rewrite.from is :apply(:function(name), _)
    and rewrite.to is :apply(:function(other), _)
    and name == other

  (is_rearranged and after is :apply(:constructor(_), _))
    or is_simpler(axioms, after, before, edit budget)
}
