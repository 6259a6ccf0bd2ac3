// What the termination check establishes, in terms of the sizes of arguments.

import ../axioms { Function }
import ../term { Equation, Term, occurs_in }
import ./meaning { Value, size_of }

pub spec fn argument_size(called: Value, index: Int) -> Int {
  claim result >= 0

  if called.fields.get(index) is some(argument) { size_of(argument) } else { 0 }
}

// Each argument of `to` is as small as its term shows that it must be, beside those of `from`.
pub spec fn has_sizes(patterns: [Term], arguments: [Term], from: Value, to: Value) -> Bool {
  every i, pattern in patterns {
    every j, argument in arguments {
      (pattern != argument or argument_size(to, j) <= argument_size(from, i))
        and (not pattern.has_part(argument) or argument_size(to, j) < argument_size(from, i))
    }
  }
}

pub spec fn may_call_by(equation: Equation, from: Value, to: Value) -> Bool {
  any term: Term {
    occurs_in(term, equation.right)
      and term is :apply(:function(callee), arguments)
      and callee == to.constructor
      and has_sizes(equation.left.arguments(), arguments.value, from, to)
  }
}

// Going by sizes alone, running `from` could make the call `to`.
pub spec fn may_call(functions: Map<Text, Function>, from: Value, to: Value) -> Bool {
  functions.get(from.constructor) is some(function)
    and any equation in function.equations { may_call_by(equation, from, to) }
}

// Calls, each of which is inside the one before.
pub spec data Trace { values: List<Value> }

pub spec fn is_trace(functions: Map<Text, Function>, calls: [Value]) -> Bool {
  every i in 1..calls.size { may_call(functions, calls[i - 1], calls[i]) }
}

pub spec fn has_smaller_argument(earlier: Value, later: Value) -> Bool {
  any i in 0..earlier.fields.size { argument_size(later, i) < argument_size(earlier, i) }
}

// Whenever a function comes back to itself, however indirectly, some argument is smaller.
pub spec fn always_descends(functions: Map<Text, Function>) -> Bool {
  every nest: Trace {
    if nest.values is [first, .., last]
        and first.constructor == last.constructor
        and is_trace(functions, nest.values) {
      has_smaller_argument(first, last)
    }
  }
}
