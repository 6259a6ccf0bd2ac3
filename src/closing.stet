// Closes a goal in one step, by a law that has the goal's two sides as an instance of its own.
// Simplifying can't always do that, as one side of a law needn't determine the other.
//
// The law may have no premises, or have ones that the goal has too, or have ones that can be shown.

import ./axioms { Axioms }
import ./budget { Budget, Limit }
import ./goal { Goal }
import ./instances { Order, match_premises, typed_values }
import ./knowledge { by_own_premise }
import ./matching { find_bindings, tuple }
import ./proof { Place, Rule, Step }
import ./rules { Rules }
import ./term { Equation, Term }
import ./trail { Trail }
import ./uses { Use, Uses }

// Only compares terms as they stand, so it doesn't depend on where rewriting would take them.
pub fn close_as_written(axioms: Axioms, goal: Goal, edit budget: Budget) -> Step? fails Limit {
  claim budget.follows(old budget, fails Limit.steps)

  // Any order can take a long search, which mustn't come before a plain instance of another lemma.
  close_without_premises(axioms, goal, edit budget)
    else close_by_matching_premises(:same_order, axioms, goal, edit budget)
    else close_by_matching_premises(:any_order, axioms, goal, edit budget)
}

// Once a goal has been simplified, its premises may no longer look like a law's, so those are
// shown.
pub fn close_simplified(rules: Rules, goal: Goal, edit trail: Trail, edit budget: Budget) -> Step?
    fails Limit {
  claim budget.follows(old budget, fails Limit.steps)

  close_without_premises(rules.axioms, goal, edit budget)
    else close_by_showing_premises(rules, goal, edit trail, edit budget)
}

fn close_without_premises(axioms: Axioms, goal: Goal, edit budget: Budget) -> Step? fails Limit {
  claim budget.follows(old budget, fails Limit.steps)

  budget.spend_steps(axioms.lemmas.size)
  for name, lemma in axioms.lemmas {
    if not lemma.premises.is_empty() { continue }
    (place, use) = either_way_round(lemma, goal, 0, edit budget, (bindings, edit _budget) => {
      if bindings.has(none) { return none }
      Use { values: try typed_values(axioms, lemma, goal, bindings) }
    }) else continue

    return use.step(place, :lemma(name))
  }

  none
}

fn close_by_matching_premises(
  order: Order,
  axioms: Axioms,
  goal: Goal,
  edit budget: Budget,
) -> Step? fails Limit {
  claim budget.follows(old budget, fails Limit.steps)

  if goal.premises.is_empty() { return none }
  for name, lemma in axioms.lemmas {
    if lemma.premises.is_empty() { continue }
    (place, use) = either_way_round(lemma, goal, 1, edit budget, (bindings, edit rest) => {
      values = try match_premises(order, axioms, lemma, goal, bindings, edit rest)
      premises = lemma.premises.map(each => {
        by_own_premise(goal, each.substitute(values)) else panic("it was matched with one")
      })

      Use { values, premises }
    }) else continue

    return use.step(place, :lemma(name))
  }

  none
}

// This is the only way that tries the hypothesis as well as the lemmas.
pub fn close_by_showing_premises(
  rules: Rules,
  goal: Goal,
  edit trail: Trail,
  edit budget: Budget,
) -> Step? fails Limit {
  claim budget.follows(old budget, fails Limit.steps)

  for (rule, law) in laws_with_premises(rules.axioms, goal) {
    budget.spend_steps(1)
    (place, use) = either_way_round(law, goal, 0, edit budget, (bindings, edit rest) => {
      var uses = Uses.new(rules.axioms, goal, rule, law, bindings, edit rest)
      uses.next(rules, goal, edit trail, edit rest)
    }) else continue

    return use.step(place, rule)
  }

  none
}

// Matches the law's sides with the goal's, and then with them swapped, until `complete` makes a use
// of a match. Returns that, and the side of the goal that the law then turns into the other.
fn either_way_round(
  law: Equation,
  goal: Goal,
  steps_each_way: Size,
  edit budget: Budget,
  complete: fn(take List<Term?>, edit Budget) -> Use? fails Limit,
) -> (Place, Use)? fails Limit {
  sides = tuple([law.left, law.right])
  for place in [Place.left, Place.right] {
    budget.spend_steps(steps_each_way)
    given = tuple(if place == :left { [goal.left, goal.right] } else { [goal.right, goal.left] })
    bindings = find_bindings(sides, given, law.variables.size, edit budget) else continue
    if complete(bindings, edit budget) is some(use) { return (place, use) }
  }

  none
}

fn laws_with_premises(axioms: Axioms, goal: Goal) -> List<(Rule, read Equation)> {
  var laws = List<(Rule, read Equation)>()
  if goal.hypothesis is some(hypothesis) and not hypothesis.equation.premises.is_empty() {
    laws.push((:hypothesis, hypothesis.equation))
  }

  for name, lemma in axioms.lemmas {
    if not lemma.premises.is_empty() { laws.push((:lemma(name), lemma)) }
  }

  laws
}
