// Reasons forward from what a goal assumes, for the laws that rewriting can't use.

import ./budget { Budget, Limit }
import ./goal { Goal }
import ./knowledge { are_among, known_terms }
import ./proof { Proof, Rule }
import ./rules { Rules }
import ./simplify { simplify_at }
import ./term { Equation, Premise, Term }
import ./trail { Trail }
import ./uses { Use, Uses }

// Something that a goal may take as another premise, and why.
pub data Consequence { premise: Premise, proof: Proof }

// A lemma that ends in `a = b` has no call for rewriting to look for. It's only used on terms that
// the goal already has, so that its consequences run out.
pub fn lemma_consequence(rules: Rules, goal: Goal, edit budget: Budget) -> Consequence?
    fails Limit {
  claim budget.follows(old budget, fails Limit.steps)

  for name, lemma in rules.axioms.lemmas {
    if lemma.premises.is_empty() { continue }
    if not lemma.left.is_free_of_calls() or not lemma.right.is_free_of_calls() { continue }
    known =
      (known_terms(goal, edit budget) + [goal.left, goal.right]).flat_map(each => each.subterms())
    budget.spend_light_copying_items(known.size)
    var uses = all_uses(rules, goal, :lemma(name), lemma, edit budget), trail = Trail.new()
    while uses.next(rules, goal, edit trail, edit budget) is some(use) {
      invariant budget.follows(old budget, false)

      budget.spend_steps(known.size)
      if not are_among(use.values, known, edit budget) { continue }
      found = consequence(:lemma(name), lemma, use)
      if is_new(rules, goal, found.premise, edit budget) { return found }
    }
  }

  none
}

// The hypothesis for a part such as Cons(y, ys) only looks like the goal once it's been simplified.
pub fn hypothesis_consequences(rules: Rules, goal: Goal, edit budget: Budget) -> List<Consequence>
    fails Limit {
  claim budget.follows(old budget, fails Limit.steps)

  hypothesis = goal.hypothesis else return []
  var found = List<Consequence>(), informed = Goal { ..goal, hypothesis: none }
  var uses = all_uses(rules, goal, :hypothesis, hypothesis.equation, edit budget)
  var trail = Trail.new()
  while uses.next(rules, goal, edit trail, edit budget) is some(use) {
    invariant budget.follows(old budget, false)

    next = consequence(:hypothesis, hypothesis.equation, use)
    if is_new(rules, informed, next.premise, edit budget) {
      informed.premises.push(next.premise)
      found.push(next)
    }
  }

  found
}

fn all_uses(rules: Rules, goal: Goal, rule: Rule, law: Equation, edit budget: Budget) -> Uses
    fails Limit {
  claim budget.follows(old budget, fails Limit.steps)

  Uses.new(rules.axioms, goal, rule, law, List<Term?>.filled(law.variables.size, none), edit budget)
}

fn consequence(rule: Rule, law: Equation, take use: Use) -> Consequence {
  premise = Premise { left: law.left, right: law.right }.substitute(use.values)
  Consequence { premise, proof: Proof { steps: [use.step(:left, rule)], ending: :same } }
}

fn is_new(rules: Rules, goal: Goal, premise: Premise, edit budget: Budget) -> Bool fails Limit {
  claim budget.follows(old budget, fails Limit.steps)

  budget.spend_light_copying_goal(goal)
  var simpler = goal.with_sides(premise.left, premise.right), trail = Trail.new()
  _ = simplify_at(rules, edit simpler, :left, edit trail, edit budget)
  _ = simplify_at(rules, edit simpler, :right, edit trail, edit budget)
  simpler.left != simpler.right and not goal.assumes(premise)
}
