// Shows that functions terminate, by the size-change principle of Lee, Jones and Ben-Amram: values
// are finite, so no run can go on for ever if every endless chain of calls would keep shrinking
// some argument. That covers mutual recursion, swapped arguments and Ackermann's function.

part soundness/chains

import graph

import ./axioms { Axioms, Function }
import ./soundness/descent {
  Trace, always_descends, argument_size, has_sizes, has_smaller_argument, is_trace, may_call,
  may_call_by,
}
import ./soundness/meaning { Value }
import ./term { Equation, Term }

// What's known of a callee's argument, compared with one of its caller's.
type Change = unrelated | same | smaller

// A call, or a chain of them. changes[i][j] compares the callee's argument j with the caller's i.
data Call { caller: Text, callee: Text, changes: List<List<Change>> }

// The position of one argument of each function in a group. Every call in the group passes that
// argument on, or a part of it.
type Anchor = Map<Text, Size>

// An argument of a caller and one of its callee, each as the function's name and a position.
type Link = ((Text, Size), (Text, Size))

// Returns a function whose recursion can't be shown to end, if there is one.
pub fn find_endless_function(axioms: Axioms) -> Text? {
  claim if result is none { always_descends(axioms.functions) }

  all_calls = calls_in(axioms)
  calls = trimmed(doubtful(axioms, all_calls))
  proof listed_calls_descend(axioms.functions, all_calls)
  first_endless(axioms, calls)
}

// Looks at every chain of these calls. There can be one for each way to arrange the arguments.
fn first_endless(axioms: Axioms, calls: [Call]) -> Text? {
  claim if result is none { all_descend(calls) }

  // Short chains come first, since there may be a great many, and an endless one is usually short.
  var chains = Set.of(calls), pending = Deque.of(calls)
  while pending.pop_front() is some(chain) {
    invariant every call in calls { chains.has(call) }
    invariant every each in chains { pending.has(each) or is_done(each, calls, chains) }

    if can_repeat_for_ever(chain) { return chain.caller }
    for i, call in calls {
      invariant every each in calls { chains.has(each) }
      invariant every each in chains {
        each == chain or pending.has(each) or is_done(each, calls, chains)
      }

      invariant is_done(chain, calls[..i], chains)

      if call.caller != chain.callee { continue }
      longer = followed_by(chain, call, axioms.functions[call.callee].parameters.size)
      if not chains.has(longer) {
        chains.add(longer)
        pending.push_back(longer)
      }
    }
  }

  proof finished_chains_descend(calls, chains)
  none
}

// Splitting copies a call into many equations, but it's only listed once.
fn calls_in(axioms: Axioms) -> List<Call> {
  claim every caller, function in axioms.functions {
    every equation in function.equations { are_listed_for(caller, equation, result) }
  }

  var calls = Set<Call>()
  for caller, function in axioms.functions {
    invariant every name, done in axioms.functions {
      _rest.has(name) or every each in done.equations { are_listed_for(name, each, calls.keys()) }
    }

    spec earlier = calls
    for i, equation in function.equations {
      invariant every call in earlier { calls.has(call) }
      invariant every each in function.equations[..i] { are_listed_for(caller, each, calls.keys()) }

      calls.extend(calls_by(caller, equation))
    }
  }

  calls.keys()
}

fn calls_by(caller: Str, equation: Equation) -> List<Call> {
  claim are_listed_for(caller, equation, result)

  equation.right.subterms().filter_map(term => call_at(caller, equation.left.arguments(), term))
}

fn call_at(caller: Str, patterns: [Term], term: Term) -> Call? {
  claim if term is :apply(:function(callee), arguments) {
    result is some(call) and every from: Value {
      every to: Value {
        if from.constructor == caller
            and to.constructor == callee
            and has_sizes(patterns, arguments.value, from, to) {
          call.describes(from, to)
        }
      }
    }
  }

  :apply(:function(callee), arguments) = term else return none
  changes = patterns.map(before => arguments.map(now => change(before, now)))
  Call { caller, callee, changes }
}

// Leaves out calls that can't keep coming back: those that leave their group, and those that shrink
// its anchor. The rest may then fall into smaller groups, with anchors of their own. Most recursion
// has no call left in the end.
fn doubtful(axioms: Axioms, all_calls: [Call]) -> List<Call> {
  claim if all_descend(result) { all_descend(all_calls) }

  var calls = copy all_calls
  loop {
    // The calls that have been left out so far need no more thought.
    invariant if all_descend(calls) { all_descend(all_calls) }

    group_of = groups(axioms, calls)
    recursive = calls.filter(call => group_of[call.caller] == group_of[call.callee])
    proof groups_descend(group_of, calls, recursive)
    anchor = anchors(recursive, group_of)
    calls = recursive.filter(call => change_of(anchor, call) == :same)
    proof anchor_descends(anchor, recursive, calls)
    if calls.size == recursive.size { return calls }
  }
}

// Numbers the functions, so that a call can only lead back to its caller if both have one number.
fn groups(axioms: Axioms, calls: [Call]) -> Map<Text, Int> {
  claim every call in calls {
    result.get(call.caller) is some(from) and result.get(call.callee) is some(to) and to <= from
  }

  group_of = numbered(axioms.functions.keys(), calls.map(call => (call.caller, call.callee)))
  for call in calls {
    if group_of[call.callee] > group_of[call.caller] { panic("a group comes after those it calls") }
  }

  group_of
}

// Two nodes get the same number if each leads to the other.
fn numbered<Node: Key + Copy + Owned>(nodes: [Node], edges: [(Node, Node)]) -> Map<Node, Int> {
  var group_of = Map<Node, Int>()
  for group, members in graph.strongly_connected_components(nodes, edges) {
    for node in members { group_of[node] = group }
  }

  group_of
}

// Joins the anchors of all the groups, choosing for each one that some call shrinks, if it can.
fn anchors(calls: [Call], group_of: Map<Text, Int>) -> Anchor {
  claim every call in calls { change_of(result, call) != :unrelated }

  var joined = Map<Text, Size>()
  for _, members in calls.group_by(call => group_of[call.caller]) {
    calls_to = members.group_by(call => call.callee)
    for position in 0..members[0].changes.size {
      anchor = anchor_from(calls_to, members[0].caller, position) else continue
      if members.any(call => change_of(anchor, call) == :smaller) {
        for function, each in anchor { joined[function] = each }
        break
      }
    }
  }

  if calls.any(call => change_of(joined, call) == :unrelated) { panic("an anchor is passed on") }
  joined
}

// Returns the anchor that includes this argument, if following the group's calls backward finds
// one.
fn anchor_from(calls_to: Map<Text, List<Call>>, function: Str, position: Size) -> Anchor? {
  var anchor = Map<Text, Size>(), pending: List<Text> = [function]
  anchor[function] = position
  while pending.pop() is some(callee) {
    to = anchor[callee]
    for caller, calls in calls_to[callee].group_by(call => call.caller[..]) {
      // A constant such as Z is the same as every pattern Z, so one call alone may mislead.
      is_passed_on = List.filled_by(calls[0].changes.size, from => {
        calls.all(call => call.changes[from][to] != :unrelated)
      })

      if not anchor.has(caller) {
        anchor[caller] = try is_passed_on.find(true)
        pending.push(caller)
      }

      if not is_passed_on[anchor[caller]] { return none }
    }
  }

  anchor
}

// A group that has no anchor has nothing to change.
fn change_of(anchor: Anchor, call: Call) -> Change {
  match (anchor.get(call.caller), anchor.get(call.callee)) {
    (some(from), some(to)) => call.changes[from][to]
    (none, none) => :same
    else => :unrelated
  }
}

// Forgets the changes that can't affect the verdict, so that fewer chains differ. One only matters
// if some argument's way back to itself can take in both it and a call that shrinks that argument.
fn trimmed(calls: [Call]) -> List<Call> {
  claim if all_descend(result) { all_descend(calls) }

  links = links_that_matter(calls)
  simpler = calls.map(call => call.with_only(links))
  proof ranked_calls_descend(_ => 0, calls, simpler)
  simpler
}

fn links_that_matter(calls: [Call]) -> Set<Link> {
  var links = List<Link>(), shrinking = List<Link>()
  for call in calls {
    for from, row in call.changes {
      for to, each in row {
        if each != :unrelated { links.push(call.link(from, to)) }
        if each == :smaller { shrinking.push(call.link(from, to)) }
      }
    }
  }

  group_of = numbered(Set.of(links.flat_map(((from, to)) => [from, to])).keys(), links)
  shrinking.retain(((from, to)) => group_of[from] == group_of[to])
  shrunk = Set.of(shrinking.map(((from, _)) => group_of[from]))
  Set.of(links.filter(((from, to)) => group_of[from] == group_of[to] and shrunk.has(group_of[to])))
}

fn Call.link(self, from: Size, to: Size) -> Link { ((@caller, from), (@callee, to)) }

fn Call.with_only(self, links: Set<Link>) -> Call {
  claim every from: Value {
    every to: Value {
      if @describes(from, to) { result.describes(from, to) }
    }
  }

  changes = List.filled_by(@changes.size, from => List.filled_by(@changes[from].size, to => {
    if links.has(@link(from, to)) { @changes[from][to] } else { Change.unrelated }
  }))

  Call { ..self, changes }
}

fn change(before: Term, now: Term) -> Change {
  if before == now { :same } else if before.has_part(now) { :smaller } else { :unrelated }
}

fn followed_by(first: Call, second: Call, argument_count: Size) -> Call {
  claim result.joins(first, second)

  changes = first.changes.map(row => List.filled_by(argument_count, to => {
    var best = Change.unrelated
    for middle, earlier in row {
      later = second.changes[middle][to]
      if earlier == :unrelated or later == :unrelated { continue }
      if earlier == :smaller or later == :smaller { return Change.smaller }
      best = :same
    }

    best
  }))

  Call { caller: first.caller, callee: second.callee, changes }
}

// A chain can't go on repeating if some number of repeats makes an argument smaller than it was.
// An argument that ever comes back to its own position does so within `count` repeats.
fn can_repeat_for_ever(chain: Call) -> Bool {
  claim result or chain.descends()

  if chain.caller != chain.callee { return false }
  count = chain.changes.size
  var repeated = copy chain
  for _ in 0..count {
    invariant every called: Value {
      if chain.describes(called, called) { repeated.describes(called, called) }
    }

    if any i in 0..count { repeated.changes[i][i] == :smaller } { return false }
    repeated = followed_by(repeated, chain, count)
  }

  true
}
