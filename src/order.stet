// Says which of two terms is simpler, which decides the direction that a lemma is used in.
//
// This is the lexicographic path order, in Löchner's form, which takes polynomial time. A function
// outranks those declared before it, since it's usually defined in terms of them. Constructors
// rank below functions, and variables below both.

import ./axioms { Axioms }
import ./budget { Budget, Limit }
import ./term { Symbol, Term }

pub fn is_simpler(axioms: Axioms, small: Term, large: Term, edit budget: Budget) -> Bool
    fails Limit {
  claim budget.follows(old budget, fails Limit.steps)

  budget.spend_steps(1)
  :apply(large_symbol, larges) =
    large else return small is :variable(i) and large is :variable(j) and i < j

  :apply(small_symbol, smalls) = small else return true
  var first_unused: Size = 0, is_outranked = rank(axioms, small_symbol) < rank(axioms, large_symbol)
  if small_symbol == large_symbol {
    at = smalls.common_prefix(larges.value).size
    if at == smalls.size { return false }
    is_outranked = is_simpler(axioms, smalls[at], larges[at], edit budget)
    first_unused = at + 1
  }

  if is_outranked {
    smalls[first_unused..].all(each => is_simpler(axioms, each, large, edit budget))
  } else {
    larges[first_unused..].any(
      each => each == small or is_simpler(axioms, small, each, edit budget)
    )
  }
}

// Whether a premise that equates two terms should turn `from` into `to`. It never makes a term grow
// around itself. Otherwise it gets rid of a variable, or else shows a call's constructor.
pub fn is_preferred(axioms: Axioms, to: Term, from: Term, edit budget: Budget) -> Bool fails Limit {
  claim budget.follows(old budget, fails Limit.steps)

  budget.spend_steps_walking(to)
  if is_within(from, to) { return false }
  if is_within(to, from) { return true }
  if vagueness(to) != vagueness(from) { return vagueness(to) < vagueness(from) }
  is_simpler(axioms, to, from, edit budget)
}

table vagueness(term: Term) -> Int {
  :apply(:constructor(_), _) => 0
  :apply(:function(_), _)    => 1
  :variable(_)               => 2
}

// Whether `large` has all the symbols and variables of `small`, in the order that they're written.
pub fn is_within(small: Term, large: Term) -> Bool {
  var wanted = small.subterms().reversed()
  for part in large.subterms() {
    if wanted.last() is some(next) and start_alike(next, part) { _ = wanted.pop() }
  }

  wanted.is_empty()
}

fn start_alike(one: Term, other: Term) -> Bool {
  if one is :apply(symbol, _) and other is :apply(found, _) {
    symbol == found
  } else {
    one == other
  }
}

fn rank(axioms: Axioms, symbol: Symbol) -> (Int, Str) {
  match symbol {
    :constructor(name) => (-1, name)
    :function(name) => (axioms.functions.position(name) else panic("the term is well typed"), name)
  }
}
