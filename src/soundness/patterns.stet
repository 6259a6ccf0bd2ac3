// Which calls the left side of an equation stands for.

import ../axioms { Axioms, Constructor }
import ../term { Equation, Term, Variable, is_scoped, occurs_in, substituted }
import ./meaning { Assignment, Value, are_of_types, fits, value_of }
import ./running { as_written, part_for }
import ./splits
import ./terms

// Some values of the variables' types turn the pattern into this call.
pub spec fn is_instance(
  axioms: Axioms,
  called: Value,
  pattern: Term,
  variables: [Variable],
) -> Bool {
  any given: Assignment {
    fits(axioms, given.values, variables) and value_of(as_written, pattern, given.values) == called
  }
}

// Each call on values of the right types has an equation.
pub spec fn is_complete(
  axioms: Axioms,
  name: Text,
  parameters: [Text],
  equations: [Equation],
) -> Bool {
  every given: Assignment {
    if are_of_types(axioms, given.values, parameters) {
      any each in equations {
        is_instance(axioms, as_written(name, given.values), each.left, each.variables)
      }
    }
  }
}

// If this constructor makes a variable's value, its fields can be the values of the new variables.
pub proof fn splitting_keeps_instance(
  axioms: Axioms,
  pattern: Term,
  variables: [Variable],
  values: [Value],
  variable: Size,
  constructor: Constructor,
  parts: [Variable],
) {
  spec called = value_of(as_written, pattern, values)

  require is_scoped(pattern, variables.size),
    fits(axioms, values, variables),
    variable < values.size
  require values[variable].constructor == constructor.name,
    are_of_types(axioms, values[variable].fields, constructor.fields)
  require parts.size == constructor.fields.size,
    every i in 0..parts.size { parts[i].type_name == constructor.fields[i] }

  claim if constructor.pattern(variables.size) returns case {
    is_instance(axioms, called, pattern.replace(:variable(variable), case), variables + parts)
  }

  if constructor.pattern(variables.size) returns case {
    spec fields = values[variable].fields
    splits.keeps_value(as_written, pattern, :variable(variable), case, values, fields)
  }
}

// `kept` has the old variable for each new one.
pub proof fn renumbering_keeps_instance(
  axioms: Axioms,
  called: Value,
  variables: [Variable],
  tidy: Equation,
  kept: [Term],
) {
  require kept.size == tidy.variables.size,
    every i in 0..kept.size {
      kept[i] is :variable(index) and variables.get(index) == tidy.variables[i]
    }

  claim if is_instance(axioms, called, substituted(tidy.left, kept), variables) {
    is_instance(axioms, called, tidy.left, tidy.variables)
  }

  prove every given: Assignment {
    if fits(axioms, given.values, variables)
        and value_of(as_written, substituted(tidy.left, kept), given.values) == called {
      is_instance(axioms, called, tidy.left, tidy.variables)
    }
  } by {
    terms.substituting_assigns(as_written, tidy.left, kept, given.values)
  }
}

// The value has the pattern's constructors, whatever its type is.
pub spec fn covers(pattern: Term, value: Value) -> Bool {
  :apply(symbol, patterns) = pattern else return true
  symbol.text() == value.constructor
    and patterns.size == value.fields.size
    and every i in 0..patterns.size { covers(patterns[i], value.fields[i]) }
}

pub spec fn are_apart(one: Term, other: Term) -> Bool {
  every called: Value { not (covers(one, called) and covers(other, called)) }
}

// No call has two equations, even on values of the wrong types.
pub spec fn is_disjoint(equations: [Equation]) -> Bool {
  every j in 0..equations.size {
    every i in 0..j { are_apart(equations[i].left, equations[j].left) }
  }
}

// Putting `case` for a variable covers fewer values: only those that have `case` in its place.
pub proof fn splitting_narrows(pattern: Term, variable: Size, case: Term, value: Value) {
  spec subject = Term.variable(variable)

  require covers(pattern.replace(subject, case), value)

  claim covers(pattern, value)
  claim if occurs_in(subject, pattern) { covers(case, part_for(subject, pattern, value)) }

  unfold Term.replace
  if pattern is :apply(_, patterns) {
    prove every i in 0..patterns.size {
      covers(patterns[i], value.fields[i])
        and if occurs_in(subject, patterns[i]) {
          covers(case, part_for(subject, patterns[i], value.fields[i]))
        } else {
          true
        }
    } by {
      splitting_narrows(patterns[i], variable, case, value.fields[i])
    }
  }
}

pub proof fn renumbering_covers_no_more(pattern: Term, kept: [Term], value: Value) {
  require is_scoped(pattern, kept.size), every each in kept { each is :variable(_) }
  require covers(pattern, value)
  claim covers(substituted(pattern, kept), value)

  if pattern is :apply(_, patterns) {
    prove every i in 0..patterns.size {
      covers(substituted(patterns[i], kept), value.fields[i])
    } by {
      renumbering_covers_no_more(patterns[i], kept, value.fields[i])
    }
  }
}
