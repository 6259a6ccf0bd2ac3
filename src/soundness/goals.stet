// Each of the ways to change a goal is sound: if the new goals are valid, then so was the old one.

import ../axioms { Axioms, Constructor }
import ../goal { Condition, Goal }
import ../proof { Place, Rule, Step }
import ../term { Equation, Premise, Term, Variable, is_scoped, substituted }
import ./meaning {
  Assignment, Value, fits, is_model, is_of_type, is_true, obeys_types, premises_hold, sides_agree,
  size_of, value_of,
}
import ./terms

// The equation holds wherever one of its variables is smaller than the bound.
pub spec fn holds_below(
  call: fn(Text, [Value]) -> Value,
  axioms: Axioms,
  equation: Equation,
  variable: Int,
  bound: Int,
) -> Bool {
  every given: Assignment {
    if fits(axioms, given.values, equation.variables)
        and given.values.get(variable) is some(value)
        and size_of(value) < bound
        and premises_hold(call, equation.premises, given.values) {
      sides_agree(call, equation, given.values)
    }
  }
}

pub spec fn assumptions_hold(
  call: fn(Text, [Value]) -> Value,
  axioms: Axioms,
  goal: Goal,
  values: [Value],
) -> Bool {
  (every each in goal.conditions {
    value_of(call, each.term, values) == value_of(call, each.value, values)
  })
    and premises_hold(call, goal.premises, values)
    and if goal.hypothesis is some(hypothesis) {
      holds_below(
        call,
        axioms,
        hypothesis.equation,
        hypothesis.variable,
        size_of(value_of(call, hypothesis.whole, values)),
      )
    } else {
      true
    }
}

pub spec fn applies(
  call: fn(Text, [Value]) -> Value,
  axioms: Axioms,
  goal: Goal,
  values: [Value],
) -> Bool {
  fits(axioms, values, goal.variables) and assumptions_hold(call, axioms, goal, values)
}

pub spec fn is_met(call: fn(Text, [Value]) -> Value, goal: Goal, values: [Value]) -> Bool {
  value_of(call, goal.left, values) == value_of(call, goal.right, values)
}

pub spec fn is_valid(call: fn(Text, [Value]) -> Value, axioms: Axioms, goal: Goal) -> Bool {
  every given: Assignment {
    if applies(call, axioms, goal, given.values) { is_met(call, goal, given.values) }
  }
}

// Each of these premises holds wherever the goal's assumptions do.
pub spec fn are_shown(
  call: fn(Text, [Value]) -> Value,
  axioms: Axioms,
  goal: Goal,
  premises: [Premise],
) -> Bool {
  every given: Assignment {
    if applies(call, axioms, goal, given.values) { premises_hold(call, premises, given.values) }
  }
}

// If this rule is a lemma, that's true. The theory's other lemmas needn't be.
pub spec fn obeys_rule(call: fn(Text, [Value]) -> Value, axioms: Axioms, rule: Rule) -> Bool {
  if rule is :lemma(name) and axioms.lemmas.get(name) is some(lemma) {
    is_true(call, axioms, lemma)
  } else {
    true
  }
}

pub spec fn are_scoped(premises: [Premise], count: Int) -> Bool {
  every each in premises { is_scoped(each.left, count) and is_scoped(each.right, count) }
}

// A goal only uses its own variables, so those that a split adds are new.
pub spec fn is_closed(goal: Goal) -> Bool {
  count = goal.variables.size
  is_scoped(goal.left, count)
    and is_scoped(goal.right, count)
    and are_scoped(goal.premises, count)
    and (every each in goal.conditions {
      is_scoped(each.term, count) and is_scoped(each.value, count)
    })
    and if goal.hypothesis is some(hypothesis) { is_scoped(hypothesis.whole, count) } else { true }
}

pub proof fn instance_is_scoped(
  axioms: Axioms,
  goal: Goal,
  equation: Equation,
  terms_given: [Term],
) {
  claim if goal.instance(axioms, equation, terms_given) returns sides {
    is_scoped(sides.left, goal.variables.size)
      and is_scoped(sides.right, goal.variables.size)
      and are_scoped(sides.premises, goal.variables.size)
  }

  if goal.instance(axioms, equation, terms_given) returns _ {
    prove every i in 0..terms_given.size { is_scoped(terms_given[i], goal.variables.size) } by {
      terms.typed_term_is_scoped(
        axioms,
        terms_given[i],
        equation.variables[i].type_name,
        goal.variables,
      )
    }

    terms.substituting_keeps_scope(equation.left, terms_given, goal.variables.size)
    terms.substituting_keeps_scope(equation.right, terms_given, goal.variables.size)
    prove every each in equation.premises {
      is_scoped(substituted(each.left, terms_given), goal.variables.size)
        and is_scoped(substituted(each.right, terms_given), goal.variables.size)
    }
  }
}

pub proof fn instance_assigns(
  call: fn(Text, [Value]) -> Value,
  axioms: Axioms,
  goal: Goal,
  equation: Equation,
  terms_given: [Term],
  values: [Value],
) {
  spec assigned = terms_given.map(each => value_of(call, each, values))

  require obeys_types(call, axioms), fits(axioms, values, goal.variables)

  claim if goal.instance(axioms, equation, terms_given) returns sides {
    fits(axioms, assigned, equation.variables)
      and value_of(call, sides.left, values) == value_of(call, equation.left, assigned)
      and value_of(call, sides.right, values) == value_of(call, equation.right, assigned)
      and premises_hold(call, sides.premises, values)
        == premises_hold(call, equation.premises, assigned)
  }

  if goal.instance(axioms, equation, terms_given) returns _ {
    prove every i in 0..terms_given.size {
      is_of_type(axioms, assigned[i], equation.variables[i].type_name)
    } by {
      terms.typed_term_has_typed_value(
        call,
        axioms,
        terms_given[i],
        equation.variables[i].type_name,
        goal.variables,
        values,
      )
    }

    terms.substituting_assigns(call, equation.left, terms_given, values)

    // The same goes for the other side.
    terms.substituting_assigns(call, equation.right, terms_given, values)
  }
}

pub proof fn rule_is_scoped(axioms: Axioms, goal: Goal, rule: Rule, terms_given: [Term]) {
  require is_closed(goal)
  claim if goal.equal_terms(axioms, rule, terms_given) returns sides {
    is_scoped(sides.left, goal.variables.size)
      and is_scoped(sides.right, goal.variables.size)
      and are_scoped(sides.premises, goal.variables.size)
  }

  if rule is :definition(name, index)
      and axioms.functions.get(name) is some(function)
      and function.equations.get(index) is some(equation) {
    instance_is_scoped(axioms, goal, equation, terms_given)
  }

  // A lemma is instantiated just as a definition is.
  if rule is :lemma(name) and axioms.lemmas.get(name) is some(lemma) {
    instance_is_scoped(axioms, goal, lemma, terms_given)
  }

  // So is the hypothesis.
  if goal.hypothesis is some(hypothesis) {
    instance_is_scoped(axioms, goal, hypothesis.equation, terms_given)
  }
}

proof fn rule_is_sound(
  call: fn(Text, [Value]) -> Value,
  axioms: Axioms,
  goal: Goal,
  rule: Rule,
  terms_given: [Term],
  values: [Value],
) {
  require is_model(call, axioms),
    obeys_rule(call, axioms, rule),
    applies(call, axioms, goal, values)
  claim if goal.equal_terms(axioms, rule, terms_given) returns sides
      and premises_hold(call, sides.premises, values) {
    value_of(call, sides.left, values) == value_of(call, sides.right, values)
  }

  spec given = Assignment { values: terms_given.map(each => value_of(call, each, values)) }
  if rule is :definition(name, index)
      and axioms.functions.get(name) is some(function)
      and function.equations.get(index) is some(equation) {
    instance_assigns(call, axioms, goal, equation, terms_given, values)
    prove sides_agree(call, equation, given.values)
  }

  if rule is :lemma(name) and axioms.lemmas.get(name) is some(lemma) {
    instance_assigns(call, axioms, goal, lemma, terms_given, values)
    prove is_true(call, axioms, lemma)
    prove if fits(axioms, given.values, lemma.variables)
        and premises_hold(call, lemma.premises, given.values) {
      sides_agree(call, lemma, given.values)
    }
  }

  if rule is :hypothesis
      and goal.hypothesis is some(hypothesis)
      and terms_given.get(hypothesis.variable) is some(part) {
    instance_assigns(call, axioms, goal, hypothesis.equation, terms_given, values)
    terms.part_is_smaller(call, hypothesis.whole, part, values)
    prove if hypothesis.whole.has_part(part)
        and fits(axioms, given.values, hypothesis.equation.variables)
        and premises_hold(call, hypothesis.equation.premises, given.values) {
      sides_agree(call, hypothesis.equation, given.values)
    }
  }
}

proof fn replacing_keeps_goal_closed(goal: Goal, place: Place, from: Term, to: Term) {
  require is_closed(goal), is_scoped(to, goal.variables.size)
  claim if goal.replaced(place, from, to) returns next { is_closed(next) }

  terms.replacing_keeps_scope(goal.left, from, to, goal.variables.size)

  // The place may also be the right side,
  terms.replacing_keeps_scope(goal.right, from, to, goal.variables.size)

  // or one of the conditions.
  if place is :condition(index) and goal.conditions.get(index) is some(condition) {
    terms.replacing_keeps_scope(condition.term, from, to, goal.variables.size)
  }
}

proof fn replacing_keeps_meaning(
  call: fn(Text, [Value]) -> Value,
  axioms: Axioms,
  goal: Goal,
  place: Place,
  from: Term,
  to: Term,
  values: [Value],
) {
  require applies(call, axioms, goal, values),
    value_of(call, from, values) == value_of(call, to, values)
  claim if goal.replaced(place, from, to) returns next {
    applies(call, axioms, next, values) and is_met(call, next, values) == is_met(call, goal, values)
  }

  terms.replacing_keeps_value(call, goal.left, from, to, values)
  terms.replacing_keeps_value(call, goal.right, from, to, values)
  if place is :condition(index) and goal.conditions.get(index) is some(condition) {
    terms.replacing_keeps_value(call, condition.term, from, to, values)
  }

  if place is :premise_left(index) and goal.premises.get(index) is some(premise) {
    terms.replacing_keeps_value(call, premise.left, from, to, values)
  }

  if place is :premise_right(index) and goal.premises.get(index) is some(premise) {
    terms.replacing_keeps_value(call, premise.right, from, to, values)
  }
}

pub proof fn step_keeps_goal_closed(axioms: Axioms, goal: Goal, step: Step) {
  require is_closed(goal)
  claim if goal.after(axioms, step) returns next { is_closed(next) }

  rule_is_scoped(axioms, goal, step.rule, step.values)
  if goal.equal_terms(axioms, step.rule, step.values) returns sides {
    replacing_keeps_goal_closed(goal, step.place, sides.left, sides.right)

    // The step may go backward.
    replacing_keeps_goal_closed(goal, step.place, sides.right, sides.left)
  }
}

proof fn step_keeps_meaning(
  call: fn(Text, [Value]) -> Value,
  axioms: Axioms,
  goal: Goal,
  step: Step,
  values: [Value],
) {
  require is_model(call, axioms), obeys_rule(call, axioms, step.rule)
  require applies(call, axioms, goal, values)
  require goal.equal_terms(axioms, step.rule, step.values) returns used
    and premises_hold(call, used.premises, values)
  claim if goal.after(axioms, step) returns next {
    applies(call, axioms, next, values) and is_met(call, next, values) == is_met(call, goal, values)
  }

  rule_is_sound(call, axioms, goal, step.rule, step.values, values)
  if goal.equal_terms(axioms, step.rule, step.values) returns sides {
    replacing_keeps_meaning(call, axioms, goal, step.place, sides.left, sides.right, values)
    replacing_keeps_meaning(call, axioms, goal, step.place, sides.right, sides.left, values)
  }
}

pub proof fn step_is_sound(
  call: fn(Text, [Value]) -> Value,
  axioms: Axioms,
  goal: Goal,
  step: Step,
) {
  require is_model(call, axioms), obeys_rule(call, axioms, step.rule)
  require goal.equal_terms(axioms, step.rule, step.values) returns used
    and are_shown(call, axioms, goal, used.premises)
  claim if goal.after(axioms, step) returns next and is_valid(call, axioms, next) {
    is_valid(call, axioms, goal)
  }

  if goal.after(axioms, step) returns next and is_valid(call, axioms, next) {
    prove every given: Assignment {
      if applies(call, axioms, goal, given.values) { is_met(call, goal, given.values) }
    } by {
      step_keeps_meaning(call, axioms, goal, step, given.values)
    }
  }
}
