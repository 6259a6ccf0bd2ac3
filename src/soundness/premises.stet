// The ways to end a proof by a goal's premises are sound.

import ../axioms { Axioms }
import ../goal { Goal }
import ../term { Premise, Term, Variable, is_scoped }
import ./goals { applies, are_scoped, is_closed, is_met, is_valid }
import ./meaning { Assignment, Value, premises_hold, value_of }
import ./terms

pub proof fn impossible_premise_is_sound(
  call: fn(Text, [Value]) -> Value,
  axioms: Axioms,
  goal: Goal,
  index: Size,
) {
  require goal.premises.get(index) is some(premise) and premise.is_impossible()
  claim is_valid(call, axioms, goal)

  spec impossible = goal.premises[index]
  prove every given: Assignment {
    value_of(call, impossible.left, given.values) != value_of(call, impossible.right, given.values)
  } by {
    // No value is a part of itself.
    terms.part_is_smaller(call, impossible.left, impossible.right, given.values)
    terms.part_is_smaller(call, impossible.right, impossible.left, given.values)
  }
}

pub proof fn parts_keep_goal_closed(goal: Goal, index: Size) {
  require is_closed(goal)
  claim if goal.with_parts(index) returns next { is_closed(next) }
}

pub proof fn parts_are_sound(
  call: fn(Text, [Value]) -> Value,
  axioms: Axioms,
  goal: Goal,
  index: Size,
) {
  claim if goal.with_parts(index) returns next and is_valid(call, axioms, next) {
    is_valid(call, axioms, goal)
  }
}

pub proof fn equated_terms_are_scoped(
  axioms: Axioms,
  left: Term,
  right: Term,
  variables: [Variable],
) {
  claim if axioms.can_equate(left, right, variables) {
    is_scoped(left, variables.size) and is_scoped(right, variables.size)
  }

  if axioms.can_equate(left, right, variables)
      and axioms.type_of(left, variables) is some(type_name) {
    terms.typed_term_is_scoped(axioms, left, type_name, variables)

    // The other side has the same type.
    terms.typed_term_is_scoped(axioms, right, type_name, variables)
  }
}

pub proof fn another_premise_is_sound(
  call: fn(Text, [Value]) -> Value,
  axioms: Axioms,
  goal: Goal,
  premise: Premise,
) {
  require is_valid(call, axioms, goal.with_sides(premise.left, premise.right))
  claim if goal.with_premise(premise) returns next and is_valid(call, axioms, next) {
    is_valid(call, axioms, goal)
  }
}
