// A proof that the checker passes shows that its goal is valid, if the lemmas that it cites are
// true.

import ../axioms { Axioms }
import ../checker { after_steps, check, replay, replay_arguments, replay_cases, replay_premises }
import ../citations { cites }
import ../goal { Goal }
import ../proof { Case, Proof, Step, Theorem }
import ../term { Equation, Term, is_scoped }
import ./goals { applies, are_shown, is_closed, is_met, is_valid, obeys_rule }
import ./meaning {
  Assignment, Value, are_of_types, is_model, is_true, premises_hold, sides_agree, value_of,
}
import ./premises
import ./splits
import ./terms

pub spec fn obeys_cited(call: fn(Text, [Value]) -> Value, axioms: Axioms, proof: Proof) -> Bool {
  every name: Text {
    if cites(proof, name) { obeys_rule(call, axioms, :lemma(name)) }
  }
}

pub proof fn check_is_sound(call: fn(Text, [Value]) -> Value, axioms: Axioms, theorem: Theorem) {
  require is_model(call, axioms), obeys_cited(call, axioms, theorem.proof)
  claim if check(axioms, theorem) returns _ { is_true(call, axioms, theorem.equation) }

  unfold check
  if check(axioms, theorem) returns _ {
    replay_is_sound(call, axioms, Goal.of(theorem.equation), theorem.proof)
  }
}

// Whatever goal the checker passes this proof for is valid.
spec fn is_reliable(call: fn(Text, [Value]) -> Value, axioms: Axioms, proof: Proof) -> Bool {
  every goal: Goal {
    if is_closed(goal) and replay(axioms, goal, proof) returns _ { is_valid(call, axioms, goal) }
  }
}

// An induction over the proof, with one branch for each way that it can end.
proof fn replay_is_sound(
  call: fn(Text, [Value]) -> Value,
  axioms: Axioms,
  start: Goal,
  proof: Proof,
) {
  require is_model(call, axioms), is_closed(start), replay(axioms, start, proof) returns _
  require obeys_cited(call, axioms, proof)
  claim is_valid(call, axioms, start)

  inner_proofs_cite_less(call, axioms, proof)
  prove every step in proof.steps {
    every shown in step.premises {
      every goal: Goal {
        if is_closed(goal) and replay(axioms, goal, shown) returns _ {
          is_valid(call, axioms, goal)
        }
      }
    }
  } by {
    replay_is_sound(call, axioms, goal, shown)
  }

  unfold replay
  steps_are_sound(call, axioms, start, proof.steps)
  if after_steps(axioms, start, proof.steps) returns goal {
    if proof.ending is :arguments(proofs) {
      every_argument(axioms, goal, proofs)
      if goal.left is :apply(_, lefts) and goal.right is :apply(_, rights) {
        prove every i in 0..proofs.size {
          is_valid(call, axioms, goal.with_sides(lefts[i], rights[i]))
        } by {
          replay_is_sound(call, axioms, goal.with_sides(lefts[i], rights[i]), proofs[i])
        }

        arguments_are_sound(call, axioms, goal)
      }
    }

    if proof.ending is :cases(subject, cases) {
      cases_are_sound(call, axioms, goal, subject, cases)
    }

    if proof.ending is :induction(variable, cases) {
      cases_are_sound(call, axioms, goal.with_induction(variable), :variable(variable), cases)
      splits.induction_is_sound(call, axioms, goal, variable)
    }

    if proof.ending is :instance(theorem, values) {
      check_is_sound(call, axioms, theorem)
      instance_is_sound(call, axioms, goal, theorem.equation, values)
    }

    if proof.ending is :impossible_premise(index) {
      premises.impossible_premise_is_sound(call, axioms, goal, index)
    }

    if proof.ending is :parts(index, rest) and goal.with_parts(index) returns next {
      premises.parts_keep_goal_closed(goal, index)
      replay_is_sound(call, axioms, next, rest)
      premises.parts_are_sound(call, axioms, goal, index)
    }

    if proof.ending is :also(premise, shown, rest) and goal.with_premise(premise) returns next {
      replay_is_sound(call, axioms, goal.with_sides(premise.left, premise.right), shown)
      replay_is_sound(call, axioms, next, rest)

      // The new premise holds wherever the old assumptions do, so nothing is lost by assuming it.
      premises.another_premise_is_sound(call, axioms, goal, premise)
    }
  }
}

proof fn inner_proofs_cite_less(call: fn(Text, [Value]) -> Value, axioms: Axioms, proof: Proof) {
  require obeys_cited(call, axioms, proof)
  claim every step in proof.steps {
    obeys_rule(call, axioms, step.rule)
      and every shown in step.premises { obeys_cited(call, axioms, shown) }
  }

  claim match proof.ending {
    :same | :contradiction(_) | :impossible_premise(_) => true
    :arguments(proofs) => every inner in proofs { obeys_cited(call, axioms, inner) }
    :cases(_, cases) | :induction(_, cases) => every case in cases {
      obeys_cited(call, axioms, case.proof)
    }
    :instance(theorem, _) => obeys_cited(call, axioms, theorem.proof)
    :parts(_, rest) => obeys_cited(call, axioms, rest)
    :also(_, shown, rest) => obeys_cited(call, axioms, shown) and obeys_cited(call, axioms, rest)
  }
}

proof fn cases_are_sound(
  call: fn(Text, [Value]) -> Value,
  axioms: Axioms,
  goal: Goal,
  subject: Term,
  cases: [Case],
) {
  require is_model(call, axioms),
    is_closed(goal),
    replay_cases(axioms, goal, subject, cases) returns _
  require every case in cases { obeys_cited(call, axioms, case.proof) }
  claim is_valid(call, axioms, goal)

  // The checker replayed a case for each constructor, and one of those makes the subject's value.
  every_case(axioms, goal, subject, cases)
  if axioms.type_of(subject, goal.variables) is some(type_name)
      and axioms.types.get(type_name) is some(constructors) {
    terms.typed_term_is_scoped(axioms, subject, type_name, goal.variables)
    prove every i in 0..cases.size {
      is_valid(call, axioms, goal.in_case(subject, constructors[i], cases[i].names))
    } by {
      splits.case_is_closed(goal, subject, constructors[i], cases[i].names)
      replay_is_sound(
        call,
        axioms,
        goal.in_case(subject, constructors[i], cases[i].names),
        cases[i].proof,
      )
    }

    prove every given: Assignment {
      if applies(call, axioms, goal, given.values) { is_met(call, goal, given.values) }
    } by {
      spec value = value_of(call, subject, given.values)
      terms.typed_term_has_typed_value(
        call, axioms, subject, type_name, goal.variables, given.values,
      )
      prove every i in 0..cases.size {
        if constructors[i].name == value.constructor
            and are_of_types(axioms, value.fields, constructors[i].fields) {
          is_met(call, goal, given.values)
        }
      } by {
        splits.case_is_sound(
          call,
          axioms,
          goal,
          subject,
          constructors[i],
          cases[i].names,
          given.values,
        )
      }
    }
  }
}

proof fn steps_are_sound(
  call: fn(Text, [Value]) -> Value,
  axioms: Axioms,
  start: Goal,
  steps: [Step],
) {
  require is_model(call, axioms), is_closed(start)
  require every step in steps {
    obeys_rule(call, axioms, step.rule)
      and every shown in step.premises { is_reliable(call, axioms, shown) }
  }

  decreases steps.size
  claim if after_steps(axioms, start, steps) returns end {
    is_closed(end) and (is_valid(call, axioms, start) or not is_valid(call, axioms, end))
  }

  if steps.size > 0 and after_steps(axioms, start, steps) returns end {
    spec earlier = steps[..steps.size - 1]
    spec step = steps[steps.size - 1]
    last_step(axioms, start, steps)
    steps_are_sound(call, axioms, start, earlier)
    if after_steps(axioms, start, earlier) returns before {
      prove before.after(axioms, step) returns next and next == end
      goals.step_keeps_goal_closed(axioms, before, step)
      premises_are_shown(call, axioms, before, step)
      goals.step_is_sound(call, axioms, before, step)
    }
  }
}

proof fn premises_are_shown(
  call: fn(Text, [Value]) -> Value,
  axioms: Axioms,
  goal: Goal,
  step: Step,
) {
  require is_closed(goal), replay_premises(axioms, goal, step) returns _
  require every shown in step.premises { is_reliable(call, axioms, shown) }
  claim goal.equal_terms(axioms, step.rule, step.values) returns used
    and are_shown(call, axioms, goal, used.premises)

  goals.rule_is_scoped(axioms, goal, step.rule, step.values)
}

proof fn arguments_are_sound(call: fn(Text, [Value]) -> Value, axioms: Axioms, goal: Goal) {
  require goal.left is :apply(symbol, lefts)
    and goal.right is :apply(other, rights)
    and symbol == other
    and lefts.size == rights.size
    and every i in 0..lefts.size { is_valid(call, axioms, goal.with_sides(lefts[i], rights[i])) }
  claim is_valid(call, axioms, goal)
}

proof fn instance_is_sound(
  call: fn(Text, [Value]) -> Value,
  axioms: Axioms,
  goal: Goal,
  equation: Equation,
  terms_given: [Term],
) {
  require is_model(call, axioms), is_true(call, axioms, equation)
  require goal.instance(axioms, equation, terms_given) returns sides
    and sides.left == goal.left
    and sides.right == goal.right
    and every each in sides.premises { goal.assumes(each) }
  claim is_valid(call, axioms, goal)

  prove every given: Assignment {
    if applies(call, axioms, goal, given.values) { is_met(call, goal, given.values) }
  } by {
    goals.instance_assigns(call, axioms, goal, equation, terms_given, given.values)
  }
}

// The last three lemmas say what each of the checker's loops has done once it returns.

pub proof fn last_step(axioms: Axioms, start: Goal, steps: [Step]) {
  spec earlier = steps[..steps.size - 1]
  spec step = steps[steps.size - 1]

  require steps.size > 0

  claim if after_steps(axioms, start, steps) returns end {
    after_steps(axioms, start, earlier) returns _
      and replay_premises(axioms, after_steps(axioms, start, earlier), step) returns _
      and after_steps(axioms, start, earlier).after(axioms, step) returns _
      and after_steps(axioms, start, earlier).after(axioms, step) == end
  }

  unfold after_steps
}

proof fn every_argument(axioms: Axioms, goal: Goal, proofs: [Proof]) {
  claim if replay_arguments(axioms, goal, proofs) returns _ {
    goal.left is :apply(symbol, lefts)
      and goal.right is :apply(other, rights)
      and symbol == other
      and lefts.size == proofs.size
      and rights.size == proofs.size
      and every i in 0..proofs.size {
        replay(axioms, goal.with_sides(lefts[i], rights[i]), proofs[i]) returns _
      }
  }

  unfold replay_arguments
}

proof fn every_case(axioms: Axioms, goal: Goal, subject: Term, cases: [Case]) {
  claim if replay_cases(axioms, goal, subject, cases) returns _ {
    axioms.type_of(subject, goal.variables) is some(type_name)
      and axioms.is_typed(subject, type_name, goal.variables)
      and axioms.types.get(type_name) is some(constructors)
      and constructors.size == cases.size
      and every i in 0..cases.size {
        cases[i].names.size == constructors[i].fields.size
          and goal.in_case(subject, constructors[i], cases[i].names) returns _
          and replay(
            axioms,
            goal.in_case(subject, constructors[i], cases[i].names),
            cases[i].proof,
          ) returns _
      }
  }

  unfold replay_cases
}
