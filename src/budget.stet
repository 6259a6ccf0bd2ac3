// Counts work in steps. A step is about one visit to one symbol of a term.

import ./syntax { max_term_depth }
import ./term { Term }

// The limit that stopped some work.
pub type Limit = steps | depth

Limit is Shown {
  fn text(self) -> Text {
    match self {
      :steps => "ran out of steps"
      :depth => "went over {max_term_depth} levels deep"
    }
  }
}

// A copy could run out unnoticed, so there are none.
pub unique type Budget {
  pub readonly steps_left: Size,
  // Whether it has ever been asked for more steps than were left.
  pub readonly has_run_out: ProofOnly<Bool> = proof_only(false),
}

// What work may do to a budget: it never gains steps, and the work says so if it runs out.
pub spec fn Budget.follows(self, before: Budget, is_reported: Bool) -> Bool {
  @steps_left <= before.steps_left
    and @has_run_out == (before.has_run_out or is_reported)
    and (not is_reported or @steps_left == 0)
}

pub fn Budget.new(steps: Size) -> Budget { Budget { steps_left: steps } }

pub fn Budget.spend(edit self, steps: Size) fails Limit {
  claim fails == (steps > old @steps_left)
  claim @steps_left == max(old @steps_left - steps, 0)
  claim @follows(old self, fails Limit.steps)

  if steps > @steps_left {
    @steps_left = 0
    @has_run_out = proof_only(true)
    fail :steps
  }

  @steps_left -= steps
}

// Pays for a walk over a term. Sharing lets a short computation build a huge one, so a new term has
// to be paid for before anything else walks it.
pub fn Budget.pay_for(edit self, term: Term, depth: Size = 1) fails Limit {
  claim @follows(old self, fails Limit.steps)

  @spend(1)
  if depth > max_term_depth { fail :depth }
  for argument in term.arguments() { @pay_for(argument, depth + 1) }
}

// Runs optional work on a share of the budget. The work stops by itself when its share runs out,
// and this only fails if the whole budget did.
pub fn Budget.lend<T: Owned>(edit self, share: Size, work: fn(edit Budget) -> T) -> T fails Limit {
  // With one step more than is left, work that needs too many is sure to overspend.
  lent = if share <= @steps_left { share } else { @steps_left + 1 }
  var inner = Budget.new(lent)
  found = work(edit inner)
  @spend(lent - inner.steps_left)
  found
}
