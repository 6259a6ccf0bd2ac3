// The chains that termination.stet collects describe every way for a function to come back to
// itself.

part of termination

// The chain leads from one call to the other, and its changes are true of their arguments' sizes.
spec fn Call.describes(self, from: Value, to: Value) -> Bool {
  @caller == from.constructor and @callee == to.constructor and every i, row in @changes {
    every j, change in row {
      (change != :same or argument_size(to, j) <= argument_size(from, i))
        and (change != :smaller or argument_size(to, j) < argument_size(from, i))
    }
  }
}

// Every call that this equation could make is described by one of these.
spec fn are_listed_for(caller: Str, equation: Equation, calls: [Call]) -> Bool {
  every from: Value {
    every to: Value {
      if from.constructor == caller and may_call_by(equation, from, to) {
        any call in calls { call.describes(from, to) }
      }
    }
  }
}

// The chain only has the changes that follow from making one chain and then the other.
spec fn Call.joins(self, first: Call, second: Call) -> Bool {
  @caller == first.caller and @callee == second.callee and every i, row in @changes {
    every j, change in row {
      change == :unrelated
        or (first.changes.get(i) is some(earlier) and any middle in 0..earlier.size {
          second.changes.get(middle) is some(later)
            and j < later.size
            and earlier[middle] != :unrelated
            and later[j] != :unrelated
            and (change == :same or earlier[middle] == :smaller or later[j] == :smaller)
        })
    }
  }
}

// The chain can't lead from a call to one that's just like it.
spec fn Call.descends(self) -> Bool {
  every called: Value { not @describes(called, called) }
}

// The chain has been looked at, and each way to make it one call longer has been collected.
spec fn is_done(chain: Call, calls: [Call], chains: Set<Call>) -> Bool {
  chain.descends() and every call in calls {
    if call.caller == chain.callee {
      any longer in chains { longer.joins(chain, call) }
    }
  }
}

// Each step of the trace is described by one of the calls.
spec fn follows(calls: [Call], nest: [Value]) -> Bool {
  every i in 1..nest.size {
    any call in calls { call.describes(nest[i - 1], nest[i]) }
  }
}

// Whenever these calls bring a function back to itself, some argument is smaller.
spec fn all_descend(calls: [Call]) -> Bool {
  every nest: Trace {
    if nest.values is [first, .., last]
        and first.constructor == last.constructor
        and follows(calls, nest.values) {
      has_smaller_argument(first, last)
    }
  }
}

proof fn listed_calls_descend(functions: Map<Text, Function>, calls: [Call]) {
  require every caller, function in functions {
    every equation in function.equations { are_listed_for(caller, equation, calls) }
  }

  claim if all_descend(calls) { always_descends(functions) }

  prove every nest: Trace {
    if is_trace(functions, nest.values) { follows(calls, nest.values) }
  }
}

// No call raises the rank, and each one that may leave it as it is has been kept.
spec fn are_ranked(rank: fn(Value) -> Int, calls: [Call], kept: [Call]) -> Bool {
  every from: Value {
    every to: Value {
      if any call in calls { call.describes(from, to) } {
        rank(to) < rank(from)
          or (rank(to) == rank(from) and any call in kept { call.describes(from, to) })
      }
    }
  }
}

// A trace either lowers the rank, or only makes the calls that were kept.
proof fn trace_is_ranked(
  rank: fn(Value) -> Int,
  calls: [Call],
  kept: [Call],
  nest: [Value],
  end: Int,
) {
  require are_ranked(rank, calls, kept), follows(calls, nest), 0 <= end < nest.size
  decreases end
  claim rank(nest[end]) <= rank(nest[0])
  claim if rank(nest[end]) == rank(nest[0]) {
    every i in 1..end + 1 {
      any call in kept { call.describes(nest[i - 1], nest[i]) }
    }
  }

  if end > 0 { trace_is_ranked(rank, calls, kept, nest, end - 1) }
}

proof fn ranked_calls_descend(rank: fn(Value) -> Int, calls: [Call], kept: [Call]) {
  require are_ranked(rank, calls, kept)
  require every from: Value {
    every to: Value {
      if from.constructor == to.constructor and rank(to) < rank(from) {
        has_smaller_argument(from, to)
      }
    }
  }

  claim if all_descend(kept) { all_descend(calls) }

  prove every nest: Trace {
    if all_descend(kept)
        and nest.values is [first, .., last]
        and first.constructor == last.constructor
        and follows(calls, nest.values) {
      has_smaller_argument(first, last)
    }
  } by {
    trace_is_ranked(rank, calls, kept, nest.values, nest.values.size - 1)
  }
}

spec fn group(group_of: Map<Text, Int>, called: Value) -> Int {
  group_of.get(called.constructor) else 0
}

proof fn groups_descend(group_of: Map<Text, Int>, calls: [Call], kept: [Call]) {
  require every call in calls {
    group_of.get(call.caller) is some(from)
      and group_of.get(call.callee) is some(to)
      and (to < from or (to == from and kept.has(call)))
  }

  claim if all_descend(kept) { all_descend(calls) }

  ranked_calls_descend(called => group(group_of, called), calls, kept)
}

spec fn anchor_size(anchor: Anchor, called: Value) -> Int {
  if anchor.get(called.constructor) is some(position) { argument_size(called, position) } else { 0 }
}

// The call doesn't make the anchor larger, and it's been kept unless it makes it smaller.
spec fn is_anchored(anchor: Anchor, call: Call, kept: [Call]) -> Bool {
  every from: Value {
    every to: Value {
      if call.describes(from, to) {
        anchor_size(anchor, to) < anchor_size(anchor, from)
          or (anchor_size(anchor, to) == anchor_size(anchor, from) and kept.has(call))
      }
    }
  }
}

proof fn anchor_descends(anchor: Anchor, calls: [Call], kept: [Call]) {
  require every call in calls { is_anchored(anchor, call, kept) }
  claim if all_descend(kept) { all_descend(calls) }

  ranked_calls_descend(called => anchor_size(anchor, called), calls, kept)
}

// A trace is described by one of the chains.
proof fn trace_has_chain(calls: [Call], chains: Set<Call>, nest: [Value], end: Int) {
  require follows(calls, nest), 1 <= end < nest.size
  require every call in calls { chains.has(call) },
    every chain in chains { is_done(chain, calls, chains) }
  decreases end
  claim any chain in chains { chain.describes(nest[0], nest[end]) }

  if end > 1 {
    trace_has_chain(calls, chains, nest, end - 1)
    prove every chain in chains {
      every call in calls {
        every longer in chains {
          if longer.joins(chain, call)
              and chain.describes(nest[0], nest[end - 1])
              and call.describes(nest[end - 1], nest[end]) {
            longer.describes(nest[0], nest[end])
          }
        }
      }
    }
  }
}

proof fn finished_chains_descend(calls: [Call], chains: Set<Call>) {
  require every call in calls { chains.has(call) },
    every chain in chains { is_done(chain, calls, chains) }
  claim all_descend(calls)

  prove every nest: Trace {
    if nest.values is [first, .., last]
        and first.constructor == last.constructor
        and follows(calls, nest.values) {
      has_smaller_argument(first, last)
    }
  } by {
    spec (start, end) = (nest.values[0], nest.values[nest.values.size - 1])
    trace_has_chain(calls, chains, nest.values, nest.values.size - 1)

    // With no argument smaller, the chain would also describe a call that leads to itself.
    prove every chain in chains {
      if chain.describes(start, end) { chain.describes(start, start) }
    }
  }
}
