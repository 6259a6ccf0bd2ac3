// Shows that functions terminate, by the size-change principle of Lee, Jones and Ben-Amram: values
// are finite, so no run can go on for ever if every endless chain of calls would keep shrinking
// some argument. That covers mutual recursion, swapped arguments and Ackermann's function.

import graph

import ./axioms { Axioms }
import ./term { Term }

// What's known of a callee's argument, compared with one of its caller's.
type Change = unrelated | same | smaller

// A call, or a chain of them. changes[i][j] compares the callee's argument j with the caller's i.
data Call { caller: Text, callee: Text, changes: List<List<Change>> }

// Returns a function whose recursion can't be shown to end, if there is one.
pub fn find_endless_function(axioms: Axioms) -> Text? {
  calls = recursive_calls(axioms)
  var chains = Set.of(calls), pending = copy calls
  while pending.pop() is some(chain) {
    if can_repeat_for_ever(chain) { return chain.caller }
    for call in calls {
      if call.caller != chain.callee { continue }
      longer = followed_by(chain, call, axioms.functions[call.callee].parameters.size)
      if not chains.has(longer) {
        chains.add(longer)
        pending.push(longer)
      }
    }
  }

  none
}

// Returns the calls that can lead back to their caller.
fn recursive_calls(axioms: Axioms) -> List<Call> {
  var calls = List<Call>()
  for caller, function in axioms.functions {
    for equation in function.equations {
      for term in equation.right.subterms() {
        :apply(:function(callee), arguments) = term else continue
        changes = equation.left.arguments().map(before => arguments.map(now => change(before, now)))
        calls.push(Call { caller, callee, changes })
      }
    }
  }

  edges = calls.map(call => (call.caller, call.callee))
  var group_of = Map<Text, Int>()
  for group, names in graph.strongly_connected_components(axioms.functions.keys(), edges) {
    for name in names { group_of[name] = group }
  }

  calls.filter(call => group_of[call.caller] == group_of[call.callee])
}

fn change(before: Term, now: Term) -> Change {
  if before == now { :same } else if before.has_part(now) { :smaller } else { :unrelated }
}

fn followed_by(first: Call, second: Call, argument_count: Size) -> Call {
  changes = first.changes.map(row => List.filled_by(argument_count, to => {
    var best = Change.unrelated
    for middle, earlier in row {
      later = second.changes[middle][to]
      if earlier == :unrelated or later == :unrelated { continue }
      if earlier == :smaller or later == :smaller { return Change.smaller }
      best = :same
    }

    best
  }))

  Call { caller: first.caller, callee: second.callee, changes }
}

// Any endless run ends in repeats of a chain that looks the same when it's made twice.
fn can_repeat_for_ever(chain: Call) -> Bool {
  count = chain.changes.size
  chain.caller == chain.callee
    and followed_by(chain, chain, count) == chain
    and every i in 0..count { chain.changes[i][i] != :smaller }
}
