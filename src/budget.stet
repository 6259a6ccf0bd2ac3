// Counts work in steps. A step is about one visit to one symbol of a term.
//
// Some steps bring light work with them, such as comparing a pattern or copying a goal. That's
// nothing much unless the terms are wide, so it's counted apart, and has a limit of its own.

import ./goal { Goal }
import ./syntax { max_term_depth }
import ./term { Term }

// The limit that stopped some work.
pub type Limit = steps | depth

Limit is Shown {
  fn text(self) -> Text {
    match self {
      :steps => "ran out of steps"
      :depth => "went over {max_term_depth} levels deep"
    }
  }
}

// How much light work a budget allows for each of its steps. A unit of it is about one comparison.
const light_work_per_step = 100

// Copying a symbol or a variable takes as long as this many comparisons.
pub const copy_work = 4

// A copy could run out unnoticed, so there are none.
pub unique type Budget {
  pub readonly steps_left: Size,
  light_work_left: Int,
  // Whether it has ever been asked for more than was left.
  pub readonly has_run_out: ProofOnly<Bool> = proof_only(false),
}

// What work may do to a budget: it never gains steps, and the work says so if it runs out.
pub spec fn Budget.follows(self, before: Budget, is_reported: Bool) -> Bool {
  @steps_left <= before.steps_left
    and @has_run_out == (before.has_run_out or is_reported)
    and (not is_reported or @steps_left == 0)
}

pub fn Budget.new(steps: Size) -> Budget {
  Budget { steps_left: steps, light_work_left: steps * light_work_per_step }
}

pub fn Budget.spend(edit self, steps: Size) fails Limit {
  claim fails == (steps > old @steps_left)
  claim @steps_left == max(old @steps_left - steps, 0)
  claim @follows(old self, fails Limit.steps)

  if steps > @steps_left {
    @steps_left = 0
    @has_run_out = proof_only(true)
    fail :steps
  }

  @steps_left -= steps
}

// Too much light work ends a search just as too many steps do.
pub fn Budget.spend_light(edit self, work: Size) fails Limit {
  claim fails == (work > old @light_work_left)
  claim @steps_left == if fails { 0 } else { old @steps_left }
  claim @follows(old self, fails Limit.steps)

  if work > @light_work_left {
    @light_work_left = 0
    @spend(@steps_left + 1)
  }

  @light_work_left -= work
}

// Pays for another walk over terms that are known not to be huge.
pub fn Budget.skim(edit self, terms: [Term], times: Size = 1) fails Limit {
  claim @follows(old self, fails Limit.steps)

  @spend_light(times * terms.sum(each => each.symbol_count()))
}

// Pays for making a goal from another, which copies all that it assumes. The checker does that
// twice more.
pub fn Budget.pay_for_copy(edit self, goal: Goal) fails Limit {
  claim @follows(old self, fails Limit.steps)

  variable_count = goal.variables.size + (goal.hypothesis?.equation.variables.size else 0)
  @spend_light(3 * variable_count * copy_work)
  for each in goal.premises { @skim([each.left, each.right]) }
  for each in goal.conditions { @skim([each.term, each.value]) }
}

// Pays for a walk over a term. Sharing lets a short computation build a huge one, so a new term has
// to be paid for before anything else walks it.
pub fn Budget.pay_for(edit self, term: Term, depth: Size = 1) fails Limit {
  claim @follows(old self, fails Limit.steps)

  @spend(1)
  if depth > max_term_depth { fail :depth }
  for argument in term.arguments() { @pay_for(argument, depth + 1) }
}

// Runs optional work on a share of the budget. The work stops by itself when its share runs out,
// and this only fails if the whole budget did. Light work comes from the whole.
pub fn Budget.lend<T: Owned>(edit self, share: Size, work: fn(edit Budget) -> T) -> T fails Limit {
  // With one step more than is left, work that needs too many is sure to overspend.
  lent = if share <= @steps_left { share } else { @steps_left + 1 }
  light_work = @light_work_left + 1
  var inner = Budget { steps_left: lent, light_work_left: light_work }
  found = work(edit inner)
  @spend(lent - inner.steps_left)
  @spend_light(light_work - inner.light_work_left)
  found
}
