// Finds the values at which a law with premises may be used in a goal.

import ./axioms { Axioms }
import ./budget { Budget, Limit }
import ./goal { Goal }
import ./heuristics { type_of }
import ./knowledge { known_terms, smaller_parts }
import ./matching { filled, more_bindings }
import ./proof { Place, Proof, Rule, Step }
import ./rewrite { unfolded }
import ./rules { Rules, clues_in }
import ./showing { show }
import ./term { Equation, Term, sides_of }
import ./trail { Trail }

// Values for a law's variables, and a proof of each of its premises at those values.
pub data Use { values: List<Term>, premises: List<Proof> = [] }

pub fn Use.step(take self, place: Place, take rule: Rule) -> Step {
  Use { values, premises } = take self
  Step { place, rule, values, premises }
}

// A search for the uses of one lemma or the hypothesis, which finds them one at a time.
pub type Uses {
  rule: Rule,
  law: read Equation,
  pending: List<List<Term?>>,  // Values for some of the variables, with the next to try last.
  seen: Set<List<Term?>> = Set(),
}

// Starts from the values that the law's sides were matched at.
pub fn Uses.new(
  axioms: Axioms,
  goal: Goal,
  rule: Rule,
  law: Equation,
  take bindings: List<Term?>,
  edit budget: Budget,
) -> Uses fails Limit {
  claim budget.follows(old budget, fails Limit.steps)

  var starts: List<List<Term?>> = [copy bindings]
  if rule is :hypothesis and goal.hypothesis is some(hypothesis) {
    subject = Term.variable(hypothesis.variable)
    budget.spend_light_copying(hypothesis.whole)
    starts =
      smaller_parts(goal).filter_map(part => more_bindings(subject, part, bindings, edit budget))
  }

  // A bare variable matches a term of any type.
  starts.retain(start => every i, binding in start {
    binding is not some(term) or type_of(axioms, term, goal.variables) == law.variables[i].type_name
  })

  Uses { rule, law, pending: starts.reversed() }
}

pub fn Uses.next(
  edit self,
  rules: Rules,
  goal: Goal,
  edit trail: Trail,
  edit budget: Budget,
) -> Use? fails Limit {
  claim budget.follows(old budget, fails Limit.steps)

  if trail.is_cut_off { return none }
  while @pending.pop() is some(bindings) {
    invariant budget.follows(old budget, false)

    budget.spend_steps(bindings.size + @law.premises.size)
    budget.spend_light_walking(sides_of(@law.premises) + filled(bindings))
    if @seen.has(bindings) { continue }
    @seen.add(bindings)
    premises = show_settled(rules, goal, @law, bindings, edit trail, edit budget) else continue
    if not bindings.has(none) { return Use { values: filled(bindings), premises } }
    @pending.append(extensions(rules, goal, @rule, @law, bindings, edit budget).reversed())
  }

  none
}

// Shows each premise whose variables all have values. One that fails rules out any more values.
fn show_settled(
  rules: Rules,
  goal: Goal,
  law: Equation,
  bindings: [Term?],
  edit trail: Trail,
  edit budget: Budget,
) -> List<Proof>? fails Limit {
  claim budget.follows(old budget, fails Limit.steps)

  values = filled(bindings)
  var proofs = List<Proof>()
  for premise in law.premises {
    if is_settled(premise.left, bindings) and is_settled(premise.right, bindings) {
      proofs.push(try show(rules, goal, premise.substitute(values), edit trail, edit budget))
    }
  }

  proofs
}

// Returns the ways to give a value to one more variable, by the first that has any.
fn extensions(
  rules: Rules,
  goal: Goal,
  rule: Rule,
  law: Equation,
  bindings: [Term?],
  edit budget: Budget,
) -> List<List<Term?>> fails Limit {
  claim budget.follows(old budget, fails Limit.steps)

  known = known_terms(goal, edit budget)
  clues = if rule is :lemma(name) {
    copy rules.clues[name]
  } else {
    clues_in(sides_of(law.premises))
  }

  for variable, binding in bindings {
    if binding is not none { continue }
    budget.spend_steps(clues.size)
    budget.spend_light_walking(clues)
    var found = List<List<Term?>>()
    for clue in clues.filter(each => each.has_variable(variable)) {
      budget.spend_steps(known.size)
      found.append(known.filter_map(term => more_bindings(clue, term, bindings, edit budget)))
    }

    found.append(by_other_sides(rules.axioms, law, variable, bindings, edit budget))

    // The goal has all of the hypothesis's variables, so one can also stand for itself.
    itself = Term.variable(variable)
    if rule is :hypothesis and more_bindings(itself, itself, bindings, edit budget) is some(more) {
      found.push(more)
    }

    if not found.is_empty() { return found }
  }

  []
}

// A premise such as `xs = Cons(y, ys)` can give the values for one side from those of the other.
fn by_other_sides(
  axioms: Axioms,
  law: Equation,
  variable: Size,
  bindings: [Term?],
  edit budget: Budget,
) -> List<List<Term?>> fails Limit {
  claim budget.follows(old budget, fails Limit.steps)

  var found = List<List<Term?>>()
  for premise in law.premises {
    budget.spend_light_walking([premise.left, premise.right])
    for (side, other) in [(premise.left, premise.right), (premise.right, premise.left)] {
      if not side.has_variable(variable) or not is_settled(other, bindings) { continue }
      term = other.substitute(filled(bindings))
      (simpler, _) = unfolded(axioms, term, edit budget)
      found.append(
        [term, simpler].filter_map(each => more_bindings(side, each, bindings, edit budget))
      )
    }
  }

  found
}

fn is_settled(term: Term, bindings: [Term?]) -> Bool {
  match term {
    :variable(index) => bindings[index] is not none
    :apply(_, arguments) => arguments.all(each => is_settled(each, bindings))
  }
}
