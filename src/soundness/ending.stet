// Every call ends. One that didn't would make another that didn't, and so on for ever. Some
// argument would then have to be smaller each time that a function came back, which dickson.stet
// rules out.

import ../axioms { Axioms, Function }
import ../term { Term, occurs_in }
import ./descent {
  Trace, always_descends, argument_size, has_sizes, has_smaller_argument, may_call,
}
import ./dickson { is_declared }
import ./meaning { Value, value_of }
import ./model { has_sound_equations }
import ./running {
  Count, as_written, bindings, dummy_value, ends, equation_for, result_of, run, runs_functions,
}
import ./runs
import ./terms

pub proof fn call_ends(call: fn(Text, [Value]) -> Value, axioms: Axioms, start: Value) {
  require has_sound_equations(axioms), always_descends(axioms.functions)
  require runs_functions(call, axioms.functions)
  claim ends(axioms.functions, start)

  if not ends(axioms.functions, start) {
    prove every n: Count {
      is_declared(axioms.functions, nth_call(call, axioms.functions, start, n.value))
    } by {
      calls_stay_endless(call, axioms, start, n.value)
    }

    prove every i: Count {
      every j: Count {
        earlier = nth_call(call, axioms.functions, start, i.value)
        later = nth_call(call, axioms.functions, start, j.value)
        if 0 <= i.value < j.value and earlier.constructor == later.constructor {
          has_smaller_argument(earlier, later)
        }
      }
    } by {
      calls_descend(call, axioms, start, i.value, j.value)
    }

    dickson.no_endless_descent(n => nth_call(call, axioms.functions, start, n), axioms.functions)
  }
}

spec fn has_value(functions: Map<Text, Function>, term: Term, values: [Value]) -> Bool {
  any levels: Count { run(functions, term, values, levels.value) is not none }
}

// In a term that has no value, a part that has none although its arguments do.
spec fn endless_part(functions: Map<Text, Function>, term: Term, values: [Value]) -> Term {
  :apply(_, arguments) = term else return term
  i = arguments.find_where(each => not has_value(functions, each, values)) else return term
  endless_part(functions, arguments[i], values)
}

spec fn call_at(call: fn(Text, [Value]) -> Value, term: Term, values: [Value]) -> Value {
  :apply(symbol, arguments) = term else return dummy_value()
  as_written(symbol.text(), arguments.map(each => value_of(call, each, values)))
}

// The call that a call which doesn't end is waiting for.
spec fn next_call(
  call: fn(Text, [Value]) -> Value,
  functions: Map<Text, Function>,
  called: Value,
) -> Value {
  equation = equation_for(functions, called) else return called
  values = bindings(equation, called)
  call_at(call, endless_part(functions, equation.right, values), values)
}

spec fn nth_call(
  call: fn(Text, [Value]) -> Value,
  functions: Map<Text, Function>,
  start: Value,
  n: Int,
) -> Value {
  decreases max(n, 0)

  if n <= 0 {
    start
  } else {
    next_call(call, functions, nth_call(call, functions, start, n - 1))
  }
}

proof fn calls_descend(
  call: fn(Text, [Value]) -> Value,
  axioms: Axioms,
  start: Value,
  i: Int,
  j: Int,
) {
  spec earlier = nth_call(call, axioms.functions, start, i)
  spec later = nth_call(call, axioms.functions, start, j)

  require has_sound_equations(axioms), always_descends(axioms.functions)
  require runs_functions(call, axioms.functions), not ends(axioms.functions, start)
  require 0 <= i < j, earlier.constructor == later.constructor

  claim has_smaller_argument(earlier, later)

  spec nest = Trace {
    values: range_list(i, j + 1).map(n => nth_call(call, axioms.functions, start, n)),
  }

  prove every k in 1..nest.values.size {
    may_call(axioms.functions, nest.values[k - 1], nest.values[k])
  } by {
    calls_stay_endless(call, axioms, start, i + k - 1)
  }
}

proof fn calls_stay_endless(
  call: fn(Text, [Value]) -> Value,
  axioms: Axioms,
  start: Value,
  n: Int,
) {
  spec called = nth_call(call, axioms.functions, start, n)
  spec next = next_call(call, axioms.functions, called)

  require has_sound_equations(axioms), runs_functions(call, axioms.functions)
  require not ends(axioms.functions, start)
  decreases max(n, 0)

  claim is_declared(axioms.functions, called), may_call(axioms.functions, called, next)
  claim not ends(axioms.functions, next)

  if n > 0 { calls_stay_endless(call, axioms, start, n - 1) }
  next_call_is_endless(call, axioms, called)
}

proof fn next_call_is_endless(call: fn(Text, [Value]) -> Value, axioms: Axioms, called: Value) {
  spec functions = axioms.functions
  spec next = next_call(call, functions, called)

  require has_sound_equations(axioms), runs_functions(call, functions), not ends(functions, called)

  claim is_declared(functions, called), may_call(functions, called, next), not ends(functions, next)

  spec one = Count { value: 1 }
  prove result_of(functions, called, one.value) is none
  if equation_for(functions, called) is some(equation)
      and functions.get(called.constructor) is some(function) {
    spec values = bindings(equation, called)
    spec part = endless_part(functions, equation.right, values)
    spec patterns = equation.left.arguments()
    prove axioms.is_definition(called.constructor, function, equation)
    prove every levels: Count { run(functions, equation.right, values, levels.value) is none } by {
      spec more = Count { value: levels.value + 1 }
      prove result_of(functions, called, more.value) is none
    }

    endless_part_is_a_call(call, functions, equation.right, values)
    prove every i in 0..patterns.size {
      called.fields[i] == value_of(call, patterns[i], values)
    } by {
      model.pattern_calls_nothing(call, patterns[i], values)
    }

    prove every i, pattern in patterns {
      every j, argument in part.arguments() {
        if pattern.has_part(argument) { argument_size(next, j) < argument_size(called, i) }
      }
    } by {
      terms.part_is_smaller(call, pattern, argument, values)
    }

    prove has_sizes(patterns, part.arguments(), called, next)
  }
}

proof fn endless_part_is_a_call(
  call: fn(Text, [Value]) -> Value,
  functions: Map<Text, Function>,
  term: Term,
  values: [Value],
) {
  spec part = endless_part(functions, term, values)

  require runs_functions(call, functions), not has_value(functions, term, values)

  claim occurs_in(part, term), part is :apply(:function(_), _)
  claim not ends(functions, call_at(call, part, values))

  if term is :apply(_, arguments) {
    if arguments.find_where(each => not has_value(functions, each, values)) is some(i) {
      endless_part_is_a_call(call, functions, arguments[i], values)
    } else {
      all_have_values(functions, arguments.value, values)
      prove every enough: Count {
        every levels: Count {
          if every each in arguments.value {
            run(functions, each, values, enough.value) is not none
          } {
            term is :apply(:function(_), _)
              and result_of(functions, call_at(call, term, values), levels.value) is none
          }
        }
      } by {
        spec most = max(max(enough.value, levels.value), 0)
        spec more = Count { value: most + 1 }
        prove every each in arguments.value {
          run(functions, each, values, most) == value_of(call, each, values)
        } by {
          runs.more_levels_keep_value(functions, each, values, enough.value, most)
          model.run_agrees_with_model(call, functions, each, values, most)
        }

        prove run(functions, term, values, more.value) is none
        runs.more_levels_keep_result(functions, call_at(call, term, values), levels.value, most)
      }
    }
  }
}

// One number of levels is enough for all the arguments.
proof fn all_have_values(functions: Map<Text, Function>, arguments: [Term], values: [Value]) {
  require every each in arguments { has_value(functions, each, values) }
  decreases arguments.size
  claim any enough: Count {
    every each in arguments { run(functions, each, values, enough.value) is not none }
  }

  if arguments.last() is some(last) {
    spec others = arguments[..arguments.size - 1]
    all_have_values(functions, others, values)
    prove every one: Count {
      every other: Count {
        if run(functions, last, values, one.value) is not none
            and every each in others { run(functions, each, values, other.value) is not none } {
          any enough: Count {
            every each in arguments { run(functions, each, values, enough.value) is not none }
          }
        }
      }
    } by {
      spec most = Count { value: max(one.value, other.value) }
      prove every each in arguments { run(functions, each, values, most.value) is not none } by {
        runs.more_levels_keep_value(functions, each, values, one.value, most.value)
        runs.more_levels_keep_value(functions, each, values, other.value, most.value)
      }
    }
  }
}
