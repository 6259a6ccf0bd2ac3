// Evaluating a term keeps its value, so a counterexample's sides really differ.

import ../axioms { Axioms }
import ../counterexample { Counterexample, refutes }
import ../evaluate { evaluated }
import ../matching { match_left }
import ../syntax { max_term_depth }
import ../term { Equation, Term }
import ./meaning {
  Assignment, Value, fits, is_of_type, obeys_definitions, obeys_types, premises_hold, sides_agree,
  value_of,
}
import ./terms

pub proof fn refutation_is_sound(
  call: fn(Text, [Value]) -> Value,
  axioms: Axioms,
  equation: Equation,
  found: Counterexample,
) {
  spec values = found.values.map(each => value_of(call, each, []))

  require obeys_definitions(call, axioms),
    obeys_types(call, axioms),
    refutes(axioms, equation, found)

  claim fits(axioms, values, equation.variables)
  claim premises_hold(call, equation.premises, values)
  claim value_of(call, equation.left, values) == value_of(call, found.left, [])
  claim value_of(call, equation.right, values) == value_of(call, found.right, [])
  claim value_of(call, found.left, []) != value_of(call, found.right, [])

  prove every i in 0..values.size {
    is_of_type(axioms, values[i], equation.variables[i].type_name)
  } by {
    terms.typed_term_has_typed_value(
      call,
      axioms,
      found.values[i],
      equation.variables[i].type_name,
      [],
      [],
    )
  }

  // A premise's sides evaluated to the same term, so they have the same value.
  prove every each in equation.premises {
    value_of(call, each.left, values) == value_of(call, each.right, values)
  } by {
    // Evaluating a side doesn't change its value.
    evaluating_keeps_value(call, axioms, each.left, found.values, max_term_depth)
    evaluating_keeps_value(call, axioms, each.right, found.values, max_term_depth)
  }

  evaluating_keeps_value(call, axioms, equation.left, found.values, max_term_depth)
  evaluating_keeps_value(call, axioms, equation.right, found.values, max_term_depth)
  constructors_are_distinct(call, found.left, found.right)
}

proof fn evaluating_keeps_value(
  call: fn(Text, [Value]) -> Value,
  axioms: Axioms,
  term: Term,
  given: [Term],
  levels: Int,
) {
  spec values = given.map(each => value_of(call, each, []))

  require obeys_definitions(call, axioms)
  decreases max(levels, 0)

  claim value_of(call, evaluated(axioms, term, given, levels), []) == value_of(call, term, values)

  terms.substituting_assigns(call, term, given, [])
  if levels > 0 and term is :apply(symbol, arguments) {
    spec results = arguments.map(each => evaluated(axioms, each, given, levels - 1))
    spec applied = Term.apply(symbol, Frozen.of(results))
    prove every i in 0..arguments.size {
      value_of(call, results[i], []) == value_of(call, arguments[i], values)
    } by {
      evaluating_keeps_value(call, axioms, arguments[i], given, levels - 1)
    }

    prove value_of(call, applied, []) == value_of(call, term, values)
    if symbol is :function(name)
        and axioms.functions.get(name) is some(function)
        and function.equations.find_where(each => match_left(each, applied) is not none)
          is some(index)
        and match_left(function.equations[index], applied) is some(bound) {
      spec assigned = Assignment { values: bound.map(each => value_of(call, each, [])) }
      terms.substituting_assigns(call, function.equations[index].left, bound, [])

      // The call is an instance of this equation, which the model obeys.
      prove sides_agree(call, function.equations[index], assigned.values)
      evaluating_keeps_value(call, axioms, function.equations[index].right, bound, levels - 1)
    }
  }
}

proof fn constructors_are_distinct(call: fn(Text, [Value]) -> Value, one: Term, other: Term) {
  require one.is_value(), other.is_value()
  claim if value_of(call, one, []) == value_of(call, other, []) { one == other }

  unfold Term.is_value
  if one is :apply(_, ones)
      and other is :apply(_, others)
      and value_of(call, one, []) == value_of(call, other, []) {
    prove every i in 0..ones.size { ones[i] == others[i] } by {
      constructors_are_distinct(call, ones[i], others[i])
    }
  }
}
