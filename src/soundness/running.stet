// What it means to run a theory's functions. The laws in proved.stet use this to show that some
// functions do obey an accepted theory. Like meaning.stet, it calls none of the package's code.
//
// A call is written as a Value, with the function's name in place of a constructor's.

import ../axioms { Function }
import ../term { Equation, Term, occurs_in }
import ./meaning { Value, value_of }

// A whole number of any size, for `every` and `any` to range over.
pub spec data Count { value: Int }

pub spec fn dummy_value() -> Value { Value { constructor: "", fields: [] } }

// The model that runs nothing, and leaves each call as it's written.
pub spec fn as_written(name: Text, arguments: [Value]) -> Value {
  Value { constructor: name, fields: arguments }
}

// The part of a value that's where a pattern first has this variable.
pub spec fn part_for(variable: Term, pattern: Term, value: Value) -> Value {
  :apply(_, patterns) = pattern else return value
  i = patterns.find_where(each => occurs_in(variable, each)) else return dummy_value()
  part_for(variable, patterns[i], value.fields.get(i) else dummy_value())
}

pub spec fn bindings(equation: Equation, called: Value) -> [Value] {
  range_list(0, equation.variables.size).map(i => part_for(:variable(i), equation.left, called))
}

pub spec fn equation_for(functions: Map<Text, Function>, called: Value) -> Equation? {
  function = try functions.get(called.constructor)
  index = try function.equations.find_where(
    each => value_of(as_written, each.left, bindings(each, called)) == called
  )

  function.equations[index]
}

// The result of a call, unless it needs more levels. A call that no equation matches gets a dummy,
// which is never of any type.
pub spec fn result_of(functions: Map<Text, Function>, called: Value, levels: Int) -> Value? {
  decreases max(levels, 0)

  if levels <= 0 { return none }
  equation = equation_for(functions, called) else return dummy_value()
  run(functions, equation.right, bindings(equation, called), levels - 1)
}

// The value of a term, with the arguments of a call worked out first.
pub spec fn run(
  functions: Map<Text, Function>,
  term: Term,
  values: [Value],
  levels: Int,
) -> Value? {
  decreases max(levels, 0)

  if levels <= 0 { return none }
  match term {
    :variable(index) => values.get(index) else dummy_value()
    :apply(symbol, arguments) => {
      if any each in arguments.value { run(functions, each, values, levels - 1) is none } {
        return none
      }

      fields = arguments.map(each => run(functions, each, values, levels - 1) else dummy_value())
      match symbol {
        :constructor(constructor) => Value { constructor, fields }
        :function(name) => result_of(functions, as_written(name, fields), levels - 1)
      }
    }
  }
}

pub spec fn ends(functions: Map<Text, Function>, called: Value) -> Bool {
  any levels: Count { result_of(functions, called, levels.value) is not none }
}

// The model gives each call the result of running it, if that ends.
pub spec fn runs_functions(
  call: fn(Text, [Value]) -> Value,
  functions: Map<Text, Function>,
) -> Bool {
  every called: Value {
    every levels: Count {
      if result_of(functions, called, levels.value) is some(value) {
        call(called.constructor, called.fields) == value
      }
    }
  }
}
