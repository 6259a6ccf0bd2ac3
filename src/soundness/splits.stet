// Splitting by constructor, and induction, are sound.

import ../axioms { Axioms, Constructor }
import ../goal { Goal }
import ../term { Term, is_scoped }
import ./goals { applies, holds_below, is_closed, is_met, is_valid }
import ./meaning {
  Assignment, Value, are_of_types, fits, premises_hold, sides_agree, size_of, value_of,
}
import ./terms

pub proof fn case_is_closed(goal: Goal, subject: Term, constructor: Constructor, names: [Text]) {
  spec count = goal.variables.size
  spec larger = count + names.size

  require is_closed(goal), is_scoped(subject, count), names.size == constructor.fields.size

  claim if goal.in_case(subject, constructor, names) returns case { is_closed(case) }

  if constructor.pattern(count) returns pattern {
    terms.scope_can_grow(subject, count, larger)
    stays_scoped(goal.left, subject, pattern, count, larger)
    stays_scoped(goal.right, subject, pattern, count, larger)
    if goal.hypothesis is some(hypothesis) {
      stays_scoped(hypothesis.whole, subject, pattern, count, larger)
    }

    prove every each in goal.conditions {
      is_scoped(each.term.replace(subject, pattern), larger)
        and is_scoped(each.value.replace(subject, pattern), larger)
    }

    prove every each in goal.premises {
      is_scoped(each.left.replace(subject, pattern), larger)
        and is_scoped(each.right.replace(subject, pattern), larger)
    }
  }
}

pub proof fn stays_scoped(term: Term, subject: Term, pattern: Term, count: Int, larger: Int) {
  require is_scoped(term, count), is_scoped(pattern, larger), count <= larger
  claim is_scoped(term.replace(subject, pattern), larger)

  terms.scope_can_grow(term, count, larger)
  terms.replacing_keeps_scope(term, subject, pattern, larger)
}

pub proof fn keeps_value(
  call: fn(Text, [Value]) -> Value,
  term: Term,
  subject: Term,
  pattern: Term,
  values: [Value],
  more: [Value],
) {
  require is_scoped(term, values.size)
  require value_of(call, subject, values + more) == value_of(call, pattern, values + more)
  claim value_of(call, term.replace(subject, pattern), values + more)
    == value_of(call, term, values)

  // The term is from before the split, so it doesn't use the new variables.
  terms.new_variables_change_nothing(call, term, values, more)

  // With the new variables, the pattern has the subject's value.
  terms.replacing_keeps_value(call, term, subject, pattern, values + more)
}

pub proof fn pattern_has_value(
  call: fn(Text, [Value]) -> Value,
  constructor: Constructor,
  count: Size,
  values: [Value],
  value: Value,
) {
  require count == values.size,
    constructor.name == value.constructor,
    constructor.fields.size == value.fields.size
  claim if constructor.pattern(count) returns pattern {
    value_of(call, pattern, values + value.fields) == value
  }
}

// If the subject's value is made by this constructor, its fields can be the new variables' values.
proof fn case_covers(
  call: fn(Text, [Value]) -> Value,
  axioms: Axioms,
  goal: Goal,
  subject: Term,
  constructor: Constructor,
  names: [Text],
  values: [Value],
) {
  spec value = value_of(call, subject, values)
  spec extended = values + value.fields

  require is_closed(goal),
    is_scoped(subject, goal.variables.size),
    applies(call, axioms, goal, values)
  require names.size == constructor.fields.size
  require constructor.name == value.constructor,
    are_of_types(axioms, value.fields, constructor.fields)

  claim if goal.in_case(subject, constructor, names) returns case {
    applies(call, axioms, case, extended)
      and is_met(call, case, extended) == is_met(call, goal, values)
  }

  if goal.in_case(subject, constructor, names) returns case
      and constructor.pattern(goal.variables.size) returns pattern {
    pattern_has_value(call, constructor, goal.variables.size, values, value)
    terms.new_variables_change_nothing(call, subject, values, value.fields)
    keeps_value(call, goal.left, subject, pattern, values, value.fields)
    keeps_value(call, goal.right, subject, pattern, values, value.fields)
    if goal.hypothesis is some(hypothesis) {
      keeps_value(call, hypothesis.whole, subject, pattern, values, value.fields)
    }

    prove every each in goal.conditions {
      value_of(call, each.term.replace(subject, pattern), extended)
        == value_of(call, each.value.replace(subject, pattern), extended)
    }

    prove every each in goal.premises {
      value_of(call, each.left.replace(subject, pattern), extended)
        == value_of(call, each.right.replace(subject, pattern), extended)
    }

    prove fits(axioms, extended, case.variables)
  }
}

pub proof fn case_is_sound(
  call: fn(Text, [Value]) -> Value,
  axioms: Axioms,
  goal: Goal,
  subject: Term,
  constructor: Constructor,
  names: [Text],
  values: [Value],
) {
  spec value = value_of(call, subject, values)

  require is_closed(goal),
    is_scoped(subject, goal.variables.size),
    applies(call, axioms, goal, values)
  require names.size == constructor.fields.size
  require constructor.name == value.constructor,
    are_of_types(axioms, value.fields, constructor.fields)

  claim if goal.in_case(subject, constructor, names) returns case and is_valid(call, axioms, case) {
    is_met(call, goal, values)
  }

  case_covers(call, axioms, goal, subject, constructor, names, values)
}

// This is the step that needs parts to be strictly smaller: it's an induction on the bound.
proof fn holds_below_any_bound(
  call: fn(Text, [Value]) -> Value,
  axioms: Axioms,
  goal: Goal,
  variable: Size,
  bound: Int,
) {
  require is_valid(call, axioms, goal.with_induction(variable)), bound >= 0
  decreases bound
  claim holds_below(call, axioms, goal.equation(), variable, bound)

  prove every given: Assignment {
    if fits(axioms, given.values, goal.variables)
        and given.values.get(variable) is some(value)
        and size_of(value) < bound
        and premises_hold(call, goal.premises, given.values) {
      sides_agree(call, goal.equation(), given.values)
    }
  } by {
    holds_below_any_bound(call, axioms, goal, variable, size_of(given.values[variable]))
  }
}

pub proof fn induction_is_sound(
  call: fn(Text, [Value]) -> Value,
  axioms: Axioms,
  goal: Goal,
  variable: Size,
) {
  require variable < goal.variables.size, is_valid(call, axioms, goal.with_induction(variable))
  claim is_valid(call, axioms, goal)

  prove every given: Assignment {
    if fits(axioms, given.values, goal.variables)
        and premises_hold(call, goal.premises, given.values) {
      is_met(call, goal, given.values)
    }
  } by {
    holds_below_any_bound(call, axioms, goal, variable, size_of(given.values[variable]) + 1)
  }
}
