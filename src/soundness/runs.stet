// A run has at most one result, however many levels it's given.

import ../axioms { Function }
import ../term { Term }
import ./meaning { Value }
import ./running { as_written, bindings, dummy_value, equation_for, result_of, run }

pub proof fn more_levels_keep_result(
  functions: Map<Text, Function>,
  called: Value,
  levels: Int,
  more: Int,
) {
  require levels <= more
  decreases max(levels, 0)
  claim if result_of(functions, called, levels) is some(value) {
    result_of(functions, called, more) == value
  }

  if levels > 0 and equation_for(functions, called) is some(equation) {
    more_levels_keep_value(
      functions,
      equation.right,
      bindings(equation, called),
      levels - 1,
      more - 1,
    )
  }
}

pub proof fn more_levels_keep_value(
  functions: Map<Text, Function>,
  term: Term,
  values: [Value],
  levels: Int,
  more: Int,
) {
  require levels <= more
  decreases max(levels, 0)
  claim if run(functions, term, values, levels) is some(value) {
    run(functions, term, values, more) == value
  }

  if run(functions, term, values, levels) is not none and term is :apply(symbol, arguments) {
    spec fields = arguments.map(each => run(functions, each, values, levels - 1) else dummy_value())
    prove every each in arguments.value {
      run(functions, each, values, more - 1) == run(functions, each, values, levels - 1)
    } by {
      more_levels_keep_value(functions, each, values, levels - 1, more - 1)
    }

    if symbol is :function(name) {
      more_levels_keep_result(functions, as_written(name, fields), levels - 1, more - 1)
    }
  }
}
