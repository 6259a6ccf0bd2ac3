// The chains that termination.stet collects describe every way for a function to come back to
// itself.

part of termination

// The chain leads from one call to the other, and its changes are true of their arguments' sizes.
spec fn Call.describes(self, from: Value, to: Value) -> Bool {
  @caller == from.constructor and @callee == to.constructor and every i, row in @changes {
    every j, change in row {
      (change != :same or argument_size(to, j) <= argument_size(from, i))
        and (change != :smaller or argument_size(to, j) < argument_size(from, i))
    }
  }
}

spec fn Call.is_implied_by(self, other: Call) -> Bool {
  every from: Value {
    every to: Value {
      if other.describes(from, to) { @describes(from, to) }
    }
  }
}

// Every call that this equation could make is described by one of these.
spec fn are_listed_for(caller: Str, equation: Equation, calls: [Call]) -> Bool {
  every from: Value {
    every to: Value {
      if from.constructor == caller and may_call_by(equation, from, to) {
        any call in calls { call.describes(from, to) }
      }
    }
  }
}

// The chain only has the changes that follow from making one chain and then the other.
spec fn Call.joins(self, first: Call, second: Call) -> Bool {
  @caller == first.caller and @callee == second.callee and every i, row in @changes {
    every j, change in row {
      change == :unrelated
        or (first.changes.get(i) is some(earlier) and any middle in 0..earlier.size {
          second.changes.get(middle) is some(later)
            and j < later.size
            and earlier[middle] != :unrelated
            and later[j] != :unrelated
            and (change == :same or earlier[middle] == :smaller or later[j] == :smaller)
        })
    }
  }
}

// The chain can't lead from a call to one that's just like it.
spec fn Call.descends(self) -> Bool {
  every called: Value { not @describes(called, called) }
}

// The chain has been looked at, and each way to make it one call longer has been collected.
spec fn is_done(chain: Call, calls: [Call], chains: Set<Call>) -> Bool {
  chain.descends() and every call in calls {
    if call.caller == chain.callee {
      any longer in chains { longer.joins(chain, call) }
    }
  }
}

// No call goes to a higher group, and those that stay in one are among `calls`.
spec fn are_grouped(
  functions: Map<Text, Function>,
  group_of: Map<Text, Int>,
  calls: [Call],
) -> Bool {
  every from: Value {
    every to: Value {
      if may_call(functions, from, to) {
        group(group_of, to) < group(group_of, from)
          or (group(group_of, to) == group(group_of, from)
            and any call in calls { call.describes(from, to) })
      }
    }
  }
}

spec fn group(group_of: Map<Text, Int>, called: Value) -> Int {
  group_of.get(called.constructor) else 0
}

// A trace that stays in one group is described by one of the chains.
proof fn trace_has_chain(
  functions: Map<Text, Function>,
  group_of: Map<Text, Int>,
  calls: [Call],
  chains: Set<Call>,
  nest: [Value],
  end: Int,
) {
  require are_grouped(functions, group_of, calls), is_trace(functions, nest), 1 <= end < nest.size
  require every call in calls { chains.has(call) },
    every chain in chains { is_done(chain, calls, chains) }
  decreases end
  claim group(group_of, nest[end]) <= group(group_of, nest[0])
  claim if group(group_of, nest[end]) == group(group_of, nest[0]) {
    any chain in chains { chain.describes(nest[0], nest[end]) }
  }

  if end > 1 {
    trace_has_chain(functions, group_of, calls, chains, nest, end - 1)
    prove every chain in chains {
      every call in calls {
        every longer in chains {
          if longer.joins(chain, call)
              and chain.describes(nest[0], nest[end - 1])
              and call.describes(nest[end - 1], nest[end]) {
            longer.describes(nest[0], nest[end])
          }
        }
      }
    }
  }
}

proof fn finished_chains_descend(
  functions: Map<Text, Function>,
  group_of: Map<Text, Int>,
  calls: [Call],
  chains: Set<Call>,
) {
  require are_grouped(functions, group_of, calls)
  require every call in calls { chains.has(call) },
    every chain in chains { is_done(chain, calls, chains) }
  claim always_descends(functions)

  prove every nest: Trace {
    if nest.values is [first, .., last]
        and first.constructor == last.constructor
        and is_trace(functions, nest.values) {
      has_smaller_argument(first, last)
    }
  } by {
    spec (start, end) = (nest.values[0], nest.values[nest.values.size - 1])
    trace_has_chain(functions, group_of, calls, chains, nest.values, nest.values.size - 1)

    // With no argument smaller, the chain would also describe a call that leads to itself.
    prove every chain in chains {
      if chain.describes(start, end) { chain.describes(start, start) }
    }
  }
}
