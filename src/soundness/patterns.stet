// Which calls the left side of an equation stands for.

import ../axioms { Axioms, Constructor }
import ../term { Equation, Term, Variable, is_scoped, substituted }
import ./meaning { Assignment, Value, are_of_types, fits, value_of }
import ./running { as_written }
import ./splits
import ./terms

// Some values of the variables' types turn the pattern into this call.
pub spec fn is_instance(
  axioms: Axioms,
  called: Value,
  pattern: Term,
  variables: [Variable],
) -> Bool {
  any given: Assignment {
    fits(axioms, given.values, variables) and value_of(as_written, pattern, given.values) == called
  }
}

// Each call on values of the right types has an equation.
pub spec fn is_complete(
  axioms: Axioms,
  name: Text,
  parameters: [Text],
  equations: [Equation],
) -> Bool {
  every given: Assignment {
    if are_of_types(axioms, given.values, parameters) {
      any each in equations {
        is_instance(axioms, as_written(name, given.values), each.left, each.variables)
      }
    }
  }
}

// If this constructor makes a variable's value, its fields can be the values of the new variables.
pub proof fn splitting_keeps_instance(
  axioms: Axioms,
  pattern: Term,
  variables: [Variable],
  values: [Value],
  variable: Size,
  constructor: Constructor,
  parts: [Variable],
) {
  spec called = value_of(as_written, pattern, values)

  require is_scoped(pattern, variables.size),
    fits(axioms, values, variables),
    variable < values.size
  require values[variable].constructor == constructor.name,
    are_of_types(axioms, values[variable].fields, constructor.fields)
  require parts.size == constructor.fields.size,
    every i in 0..parts.size { parts[i].type_name == constructor.fields[i] }

  claim if constructor.pattern(variables.size) returns case {
    is_instance(axioms, called, pattern.replace(:variable(variable), case), variables + parts)
  }

  if constructor.pattern(variables.size) returns case {
    spec fields = values[variable].fields
    spec extended = Assignment { values: values + fields }
    splits.pattern_has_value(as_written, constructor, variables.size, values, values[variable])
    splits.keeps_value(as_written, pattern, :variable(variable), case, values, fields)
    prove fits(axioms, extended.values, variables + parts)
  }
}

// `kept` has the old variable for each new one.
pub proof fn renumbering_keeps_instance(
  axioms: Axioms,
  called: Value,
  variables: [Variable],
  tidy: Equation,
  kept: [Term],
) {
  require kept.size == tidy.variables.size,
    every i in 0..kept.size {
      kept[i] is :variable(index) and variables.get(index) == tidy.variables[i]
    }

  claim if is_instance(axioms, called, substituted(tidy.left, kept), variables) {
    is_instance(axioms, called, tidy.left, tidy.variables)
  }

  prove every given: Assignment {
    if fits(axioms, given.values, variables)
        and value_of(as_written, substituted(tidy.left, kept), given.values) == called {
      is_instance(axioms, called, tidy.left, tidy.variables)
    }
  } by {
    spec fewer = Assignment { values: kept.map(each => value_of(as_written, each, given.values)) }
    terms.substituting_assigns(as_written, tidy.left, kept, given.values)
    prove fits(axioms, fewer.values, tidy.variables)
  }
}
