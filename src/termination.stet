// Shows that functions terminate, by the size-change principle of Lee, Jones and Ben-Amram: values
// are finite, so no run can go on for ever if every endless chain of calls would keep shrinking
// some argument. That covers mutual recursion, swapped arguments and Ackermann's function.

part soundness/chains

import graph

import ./axioms { Axioms, Function }
import ./soundness/descent {
  Trace, always_descends, argument_size, has_sizes, has_smaller_argument, is_trace, may_call,
  may_call_by,
}
import ./soundness/meaning { Value }
import ./term { Equation, Term }

// What's known of a callee's argument, compared with one of its caller's.
type Change = unrelated | same | smaller

// A call, or a chain of them. changes[i][j] compares the callee's argument j with the caller's i.
data Call { caller: Text, callee: Text, changes: List<List<Change>> }

// The position of one argument of each function in a group. Every call in the group passes that
// argument on, or a part of it.
type Anchor = Map<Text, Size>

// Returns a function whose recursion can't be shown to end, if there is one.
pub fn find_endless_function(axioms: Axioms) -> Text? {
  claim if result is none { always_descends(axioms.functions) }

  all_calls = calls_in(axioms)
  group_of = groups(axioms, all_calls)
  recursive = all_calls.filter(call => group_of[call.caller] == group_of[call.callee])
  prove are_grouped(axioms.functions, group_of, recursive)
  calls = all_trimmed(recursive, group_of)
  prove are_grouped(axioms.functions, group_of, calls)

  // Short chains come first, since there may be a great many, and an endless one is usually short.
  var chains = Set.of(calls), pending = Deque.of(calls)
  while pending.pop_front() is some(chain) {
    invariant every call in calls { chains.has(call) }
    invariant every each in chains { pending.has(each) or is_done(each, calls, chains) }

    if can_repeat_for_ever(chain) { return chain.caller }
    for i, call in calls {
      invariant every each in calls { chains.has(each) }
      invariant every each in chains {
        each == chain or pending.has(each) or is_done(each, calls, chains)
      }

      invariant is_done(chain, calls[..i], chains)

      if call.caller != chain.callee { continue }
      longer = followed_by(chain, call, axioms.functions[call.callee].parameters.size)
      if not chains.has(longer) {
        chains.add(longer)
        pending.push_back(longer)
      }
    }
  }

  proof finished_chains_descend(axioms.functions, group_of, calls, chains)
  none
}

fn calls_in(axioms: Axioms) -> List<Call> {
  claim every caller, function in axioms.functions {
    every equation in function.equations { are_listed_for(caller, equation, result) }
  }

  var calls = List<Call>()
  for caller, function in axioms.functions {
    for equation in function.equations { calls.append(calls_by(caller, equation)) }
  }

  calls
}

fn calls_by(caller: Str, equation: Equation) -> List<Call> {
  claim are_listed_for(caller, equation, result)

  equation.right.subterms().filter_map(term => call_at(caller, equation.left.arguments(), term))
}

fn call_at(caller: Str, patterns: [Term], term: Term) -> Call? {
  claim if term is :apply(:function(callee), arguments) {
    result is some(call) and every from: Value {
      every to: Value {
        if from.constructor == caller
            and to.constructor == callee
            and has_sizes(patterns, arguments.value, from, to) {
          call.describes(from, to)
        }
      }
    }
  }

  :apply(:function(callee), arguments) = term else return none
  changes = patterns.map(before => arguments.map(now => change(before, now)))
  Call { caller, callee, changes }
}

// Numbers the functions, so that a call can only lead back to its caller if both have one number.
fn groups(axioms: Axioms, calls: [Call]) -> Map<Text, Int> {
  claim every call in calls {
    result.get(call.caller) is some(from) and result.get(call.callee) is some(to) and to <= from
  }

  edges = calls.map(call => (call.caller, call.callee))
  var group_of = Map<Text, Int>()
  for group, names in graph.strongly_connected_components(axioms.functions.keys(), edges) {
    for name in names { group_of[name] = group }
  }

  for call in calls {
    if group_of[call.callee] > group_of[call.caller] { panic("a group comes after those it calls") }
  }

  group_of
}

// There can be a chain for every way to arrange a function's arguments. So this forgets the changes
// that can't affect the verdict, which for most recursion is all but one.
fn all_trimmed(calls: [Call], group_of: Map<Text, Int>) -> List<Call> {
  claim every call in calls {
    any each in result { each.is_implied_by(call) }
  }

  var anchors = Map<Int, List<Anchor>>()
  for group, members in calls.group_by(call => group_of[call.caller]) {
    anchors[group] = []
    for position in 0..members[0].changes.size {
      if anchor_from(members, members[0].caller, position) is some(anchor) {
        anchors[group].push(anchor)
      }
    }
  }

  calls.map(call => trimmed(call, anchors[group_of[call.caller]]))
}

// Returns the anchor that includes this argument, if following the group's calls backward finds
// one.
fn anchor_from(calls: [Call], function: Str, position: Size) -> Anchor? {
  var anchor = Map<Text, Size>(), pending: List<Text> = [function]
  anchor[function] = position
  while pending.pop() is some(callee) {
    to = anchor[callee]
    for call in calls {
      if call.callee != callee { continue }
      if not anchor.has(call.caller) {
        anchor[call.caller] = try call.changes.find_where(row => row[to] != :unrelated)
        pending.push(call.caller)
      }

      if call.changes[anchor[call.caller]][to] == :unrelated { return none }
    }
  }

  anchor
}

// No chain can repeat for ever if it has a call that shrinks an anchor. Such a call only has to
// keep that change, and those of the earlier anchors, which other calls may be relying on.
fn trimmed(call: Call, anchors: [Anchor]) -> Call {
  claim result.is_implied_by(call)

  links = anchors.map(anchor => (anchor[call.caller], anchor[call.callee]))
  last = links.find_where(((from, to)) => call.changes[from][to] == :smaller) else return call
  changes = List.filled_by(call.changes.size, from => {
    row = call.changes[from]
    List.filled_by(row.size, to => if links[..=last].has((from, to)) {
      row[to]
    } else {
      Change.unrelated
    })
  })

  Call { ..call, changes }
}

fn change(before: Term, now: Term) -> Change {
  if before == now { :same } else if before.has_part(now) { :smaller } else { :unrelated }
}

fn followed_by(first: Call, second: Call, argument_count: Size) -> Call {
  claim result.joins(first, second)

  changes = first.changes.map(row => List.filled_by(argument_count, to => {
    var best = Change.unrelated
    for middle, earlier in row {
      later = second.changes[middle][to]
      if earlier == :unrelated or later == :unrelated { continue }
      if earlier == :smaller or later == :smaller { return Change.smaller }
      best = :same
    }

    best
  }))

  Call { caller: first.caller, callee: second.callee, changes }
}

// A chain can't go on repeating if some number of repeats makes an argument smaller than it was.
// An argument that ever comes back to its own position does so within `count` repeats.
fn can_repeat_for_ever(chain: Call) -> Bool {
  claim result or chain.descends()

  if chain.caller != chain.callee { return false }
  count = chain.changes.size
  var repeated = copy chain
  for _ in 0..count {
    invariant every called: Value {
      if chain.describes(called, called) { repeated.describes(called, called) }
    }

    if any i in 0..count { repeated.changes[i][i] == :smaller } { return false }
    repeated = followed_by(repeated, chain, count)
  }

  true
}
