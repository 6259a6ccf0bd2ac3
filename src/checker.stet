// Replays a proof. This module and its imports are all that a proof's truth depends on, and they
// know nothing of the search.

import ./axioms { Axioms }
import ./goal { Flaw, Goal }
import ./proof { Case, Ending, Proof, Step, Theorem }
import ./term { Term }

pub fn check(axioms: Axioms, theorem: Theorem) fails Flaw {
  if not axioms.is_well_typed(theorem.equation) { fail :ill_typed }
  replay(axioms, Goal.of(theorem.equation), theorem.proof)
}

internal fn replay(axioms: Axioms, start: Goal, proof: Proof) fails Flaw {
  goal = after_steps(axioms, start, proof.steps)
  match proof.ending {
    :same => if goal.left != goal.right { fail :sides_differ }
    :contradiction(index) => {
      condition = goal.conditions.get(index) else fail :no_such_condition
      if not condition.is_impossible() { fail :no_contradiction }
    }
    :arguments(proofs) => replay_arguments(axioms, goal, proofs)
    :cases(subject, cases) => replay_cases(axioms, goal, subject, cases)
    :induction(variable, cases) =>
      replay_cases(axioms, goal.with_induction(variable), :variable(variable), cases)
    :instance(theorem, values) => {
      check(axioms, theorem)
      instance = goal.instance(axioms, theorem.equation, values)
      if instance.left != goal.left or instance.right != goal.right { fail :not_an_instance }
      if not instance.premises.all(each => goal.assumes(each)) { fail :premise_not_shown }
    }
    :impossible_premise(index) => {
      premise = goal.premises.get(index) else fail :no_such_premise
      if not premise.is_impossible() { fail :no_contradiction }
    }
    :parts(index, rest) => replay(axioms, goal.with_parts(index), rest)
    :also(premise, shown, rest) => {
      if not axioms.can_equate(premise.left, premise.right, goal.variables) { fail :ill_typed }
      replay(axioms, goal.with_sides(premise.left, premise.right), shown)
      replay(axioms, goal.with_premise(premise), rest)
    }
  }
}

internal fn after_steps(axioms: Axioms, start: Goal, steps: [Step]) -> Goal fails Flaw {
  var goal = copy start
  for step in steps {
    replay_premises(axioms, goal, step)
    goal = goal.after(axioms, step)
  }

  goal
}

internal fn replay_premises(axioms: Axioms, goal: Goal, step: Step) fails Flaw {
  needed = goal.equal_terms(axioms, step.rule, step.values).premises
  if step.premises.size != needed.size { fail :premise_not_shown }
  for i, proof in step.premises {
    replay(axioms, goal.with_sides(needed[i].left, needed[i].right), proof)
  }
}

internal fn replay_arguments(axioms: Axioms, goal: Goal, proofs: [Proof]) fails Flaw {
  :apply(symbol, lefts) = goal.left else fail :wrong_arguments
  :apply(other, rights) = goal.right else fail :wrong_arguments
  if symbol != other or lefts.size != proofs.size or rights.size != proofs.size {
    fail :wrong_arguments
  }

  for i, proof in proofs { replay(axioms, goal.with_sides(lefts[i], rights[i]), proof) }
}

// There has to be one case for each constructor of the subject's type, in the type's order.
internal fn replay_cases(axioms: Axioms, goal: Goal, subject: Term, cases: [Case]) fails Flaw {
  type_name = axioms.type_of(subject, goal.variables) else fail :ill_typed
  if not axioms.has_type(subject, type_name, goal.variables) { fail :ill_typed }
  constructors = axioms.types.get(type_name) else fail :ill_typed
  if cases.size != constructors.size { fail :wrong_cases }
  for i, case in cases {
    constructor = constructors[i]
    if case.constructor != constructor.name or case.names.size != constructor.fields.size {
      fail :wrong_cases
    }

    replay(axioms, goal.in_case(subject, constructor, case.names), case.proof)
  }
}
