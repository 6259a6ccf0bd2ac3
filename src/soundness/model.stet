// If every call ends, then running the functions obeys their equations and their types.

import ../axioms { Axioms, Function }
import ../term { Term, Variable, is_pattern, is_scoped, occurs_in }
import ./meaning {
  Assignment, Value, are_of_types, fits, is_of_type, obeys_definitions, obeys_types, sides_agree,
  value_of,
}
import ./patterns { covers, is_complete, is_disjoint }
import ./running {
  Count, as_written, bindings, dummy_value, ends, equation_for, part_for, result_of, run,
  runs_functions,
}
import ./terms

// What the checks of types and coverage establish.
pub spec fn has_sound_equations(axioms: Axioms) -> Bool {
  every name, function in axioms.functions {
    is_complete(axioms, name, function.parameters, function.equations)
      and is_disjoint(function.equations)
      and every each in function.equations { axioms.is_definition(name, function, each) }
  }
}

pub proof fn running_is_a_model(call: fn(Text, [Value]) -> Value, axioms: Axioms) {
  require has_sound_equations(axioms), runs_functions(call, axioms.functions)
  require every called: Value { ends(axioms.functions, called) }
  claim obeys_definitions(call, axioms), obeys_types(call, axioms)

  prove every name, function in axioms.functions {
    every index in 0..function.equations.size {
      every given: Assignment { sides_agree(call, function.equations[index], given.values) }
    }
  } by {
    equation_is_obeyed(call, axioms, name, function, index, given.values)
  }

  prove every name, function in axioms.functions {
    every given: Assignment {
      if are_of_types(axioms, given.values, function.parameters) {
        is_of_type(axioms, call(name, given.values), function.result)
      }
    }
  } by {
    spec called = as_written(name, given.values)
    prove every levels: Count {
      if result_of(axioms.functions, called, levels.value) is some(value) {
        is_of_type(axioms, value, function.result)
      }
    } by {
      result_is_typed(axioms, called, function, levels.value)
    }
  }
}

proof fn equation_is_obeyed(
  call: fn(Text, [Value]) -> Value,
  axioms: Axioms,
  name: Text,
  function: Function,
  index: Int,
  values: [Value],
) {
  spec equation = function.equations[index]
  spec called = value_of(as_written, equation.left, values)

  require has_sound_equations(axioms), runs_functions(call, axioms.functions)
  require identical(axioms.functions.get(name), some(function)),
    0 <= index < function.equations.size
  require ends(axioms.functions, called)

  claim sides_agree(call, equation, values)

  instance_finds_its_equation(axioms, name, function, index, values)
  prove every each in equation.left.arguments() {
    value_of(call, each, values) == value_of(as_written, each, values)
  } by {
    pattern_calls_nothing(call, each, values)
  }

  prove value_of(call, equation.left, values) == call(called.constructor, called.fields)
  terms.typed_term_is_scoped(axioms, equation.right, function.result, equation.variables)
  only_scope_matters(call, equation.right, bindings(equation, called), values)
  prove every levels: Count {
    if result_of(axioms.functions, called, levels.value) is some(value) {
      value == value_of(call, equation.right, values)
    }
  } by {
    run_agrees_with_model(
      call,
      axioms.functions,
      equation.right,
      bindings(equation, called),
      levels.value - 1,
    )
  }
}

// A call that an equation's left side stands for is run by that equation, and with the same values.
proof fn instance_finds_its_equation(
  axioms: Axioms,
  name: Text,
  function: Function,
  index: Int,
  values: [Value],
) {
  spec equation = function.equations[index]
  spec called = value_of(as_written, equation.left, values)

  require has_sound_equations(axioms)
  require identical(axioms.functions.get(name), some(function)),
    0 <= index < function.equations.size

  claim equation_for(axioms.functions, called) == equation
  claim every i in 0..equation.variables.size {
    bindings(equation, called)[i] == (values.get(i) else dummy_value())
  }

  prove every i in 0..equation.variables.size {
    bindings(equation, called)[i] == (values.get(i) else dummy_value())
  } by {
    part_is_found(Size(i), equation.left, values)
  }

  terms.typed_term_is_scoped(axioms, equation.left, function.result, equation.variables)
  only_scope_matters(as_written, equation.left, bindings(equation, called), values)
  instance_is_covered(equation.left, values)
  prove every i in 0..index {
    value_of(as_written, function.equations[i].left, bindings(function.equations[i], called))
      != called
  }
}

proof fn result_is_typed(axioms: Axioms, called: Value, function: Function, levels: Int) {
  require has_sound_equations(axioms)
  require identical(axioms.functions.get(called.constructor), some(function))
  require are_of_types(axioms, called.fields, function.parameters)
  decreases max(levels, 0)
  claim if result_of(axioms.functions, called, levels) is some(value) {
    is_of_type(axioms, value, function.result)
  }

  prove every index, equation in function.equations {
    every given: Assignment {
      if fits(axioms, given.values, equation.variables)
          and value_of(as_written, equation.left, given.values) == called
          and result_of(axioms.functions, called, levels) is some(value) {
        is_of_type(axioms, value, function.result)
      }
    }
  } by {
    instance_finds_its_equation(axioms, called.constructor, function, index, given.values)
    value_is_typed(
      axioms,
      equation.right,
      function.result,
      equation.variables,
      bindings(equation, called),
      levels - 1,
    )
  }
}

proof fn value_is_typed(
  axioms: Axioms,
  term: Term,
  type_name: Text,
  variables: [Variable],
  values: [Value],
  levels: Int,
) {
  require has_sound_equations(axioms), fits(axioms, values, variables)
  require axioms.is_typed(term, type_name, variables)
  decreases max(levels, 0)
  claim if run(axioms.functions, term, values, levels) is some(value) {
    is_of_type(axioms, value, type_name)
  }

  if run(axioms.functions, term, values, levels) is not none
      and term is :apply(symbol, arguments)
      and axioms.argument_types(symbol, type_name) is some(types) {
    spec fields =
      arguments.map(each => run(axioms.functions, each, values, levels - 1) else dummy_value())
    prove every i in 0..arguments.size { is_of_type(axioms, fields[i], types[i]) } by {
      value_is_typed(axioms, arguments[i], types[i], variables, values, levels - 1)
    }

    if symbol is :function(name) and axioms.functions.get(name) is some(function) {
      result_is_typed(axioms, as_written(name, fields), function, levels - 1)
    }
  }
}

pub proof fn run_agrees_with_model(
  call: fn(Text, [Value]) -> Value,
  functions: Map<Text, Function>,
  term: Term,
  values: [Value],
  levels: Int,
) {
  require runs_functions(call, functions)
  decreases max(levels, 0)
  claim if run(functions, term, values, levels) is some(value) {
    value == value_of(call, term, values)
  }

  if run(functions, term, values, levels) is not none and term is :apply(symbol, arguments) {
    spec fields = arguments.map(each => run(functions, each, values, levels - 1) else dummy_value())
    prove every i in 0..arguments.size { fields[i] == value_of(call, arguments[i], values) } by {
      run_agrees_with_model(call, functions, arguments[i], values, levels - 1)
    }

    prove fields == arguments.map(each => value_of(call, each, values))
  }
}

pub proof fn pattern_calls_nothing(
  call: fn(Text, [Value]) -> Value,
  pattern: Term,
  values: [Value],
) {
  require is_pattern(pattern)
  claim value_of(call, pattern, values) == value_of(as_written, pattern, values)

  if pattern is :apply(_, parts) {
    prove every each in parts.value {
      value_of(call, each, values) == value_of(as_written, each, values)
    } by {
      pattern_calls_nothing(call, each, values)
    }
  }
}

proof fn only_scope_matters(
  call: fn(Text, [Value]) -> Value,
  term: Term,
  values: [Value],
  others: [Value],
) {
  require is_scoped(term, values.size)
  require every i in 0..values.size { values[i] == (others.get(i) else dummy_value()) }
  claim value_of(call, term, values) == value_of(call, term, others)

  if term is :apply(_, arguments) {
    prove every each in arguments.value {
      value_of(call, each, values) == value_of(call, each, others)
    } by {
      only_scope_matters(call, each, values, others)
    }
  }
}

proof fn part_is_found(variable: Size, pattern: Term, values: [Value]) {
  require occurs_in(:variable(variable), pattern)
  claim part_for(:variable(variable), pattern, value_of(as_written, pattern, values))
    == (values.get(variable) else dummy_value())

  if pattern is :apply(_, parts)
      and parts.find_where(each => occurs_in(:variable(variable), each)) is some(i) {
    part_is_found(variable, parts[i], values)
  }
}

proof fn instance_is_covered(pattern: Term, values: [Value]) {
  claim covers(pattern, value_of(as_written, pattern, values))

  if pattern is :apply(_, parts) {
    prove every each in parts.value { covers(each, value_of(as_written, each, values)) } by {
      instance_is_covered(each, values)
    }
  }
}
