// Counts work against two allowances. Each `spend_` method's name says which it draws on.
//
// A step is about one visit to one symbol of a term. Some steps bring light work with them, such as
// comparing a pattern or copying a goal. That's nothing much unless the terms are wide, so it's
// counted apart. Using up either allowance is running out of steps.
//
// The amounts decide where the steps run out, so changing one changes some laws' answers.

import ./goal { Goal }
import ./syntax { max_term_depth }
import ./term { Term }

// The limit that stopped some work.
pub type Limit = steps | depth

Limit is Shown {
  fn text(self) -> Text {
    match self {
      :steps => "ran out of steps"
      :depth => "went over {max_term_depth} levels deep"
    }
  }
}

// How much light work a budget allows for each of its steps. A unit of it is about one comparison.
const light_work_per_step = 100

// Copying a symbol or a variable takes as long as this many comparisons.
const copy_work = 4

// A copy could run out unnoticed, so there are none.
pub unique type Budget {
  pub readonly steps_left: Size,
  light_work_left: Int,
  // Whether it has ever been asked for more than was left.
  pub readonly has_run_out: ProofOnly<Bool> = proof_only(false),
}

// What work may do to a budget: it never gains steps, and the work says so if it runs out.
pub spec fn Budget.follows(self, before: Budget, is_reported: Bool) -> Bool {
  @steps_left <= before.steps_left
    and @has_run_out == (before.has_run_out or is_reported)
    and (not is_reported or @steps_left == 0)
}

pub fn Budget.new(steps: Size) -> Budget {
  Budget { steps_left: steps, light_work_left: steps * light_work_per_step }
}

pub fn Budget.spend_steps(edit self, steps: Size) fails Limit {
  claim fails == (steps > old @steps_left)
  claim @steps_left == max(old @steps_left - steps, 0)
  claim @follows(old self, fails Limit.steps)

  if steps > @steps_left { @run_out() }
  @steps_left -= steps
}

// Pays for the first walk over a term. Sharing lets a short computation build a huge one, so a new
// term has to be paid for before anything else walks it.
pub fn Budget.spend_steps_walking(edit self, term: Term, depth: Size = 1) fails Limit {
  claim @follows(old self, fails Limit.steps)

  @spend_steps(1)
  if depth > max_term_depth { fail :depth }
  for argument in term.arguments() { @spend_steps_walking(argument, depth + 1) }
}

pub fn Budget.spend_light(edit self, work: Size) fails Limit {
  claim fails == (work > old @light_work_left)
  claim @steps_left == if fails { 0 } else { old @steps_left }
  claim @follows(old self, fails Limit.steps)

  if work > @light_work_left {
    @light_work_left = 0
    @run_out()
  }

  @light_work_left -= work
}

// Pays for another walk over terms that are known not to be huge.
pub fn Budget.spend_light_walking(edit self, terms: [Term]) fails Limit {
  claim @follows(old self, fails Limit.steps)

  @spend_light(terms.sum(each => each.symbol_count()))
}

// Pays for a walk that builds something for each symbol, over a term that's known not to be huge.
pub fn Budget.spend_light_copying(edit self, term: Term) fails Limit {
  claim @follows(old self, fails Limit.steps)

  @spend_light_copying_items(term.symbol_count())
}

// Pays for making a list of this many symbols or variables.
pub fn Budget.spend_light_copying_items(edit self, count: Size) fails Limit {
  claim @follows(old self, fails Limit.steps)

  @spend_light(count * copy_work)
}

// Pays for making a goal from another, which copies all that it assumes. The checker does that
// twice more.
pub fn Budget.spend_light_copying_goal(edit self, goal: Goal) fails Limit {
  claim @follows(old self, fails Limit.steps)

  variable_count = goal.variables.size + (goal.hypothesis?.equation.variables.size else 0)
  @spend_light_copying_items(3 * variable_count)
  for each in goal.premises { @spend_light_walking([each.left, each.right]) }
  for each in goal.conditions { @spend_light_walking([each.term, each.value]) }
}

// Runs optional work on a share of the budget. The work stops by itself when its share runs out,
// and this only fails if the whole budget did. Light work comes from the whole.
pub fn Budget.lend<T: Owned>(edit self, share: Size, work: fn(edit Budget) -> T) -> T fails Limit {
  // Work that runs out has spent all that it was lent, and doesn't fail. So where it may have all
  // that's left, of steps or of light work, it's lent one more. Paying for that then fails here,
  // and running out can't pass for having finished with nothing to spare.
  lent = if share <= @steps_left { share } else { @steps_left + 1 }
  light_work = @light_work_left + 1
  var inner = Budget { steps_left: lent, light_work_left: light_work }
  found = work(edit inner)
  @spend_steps(lent - inner.steps_left)
  @spend_light(light_work - inner.light_work_left)
  found
}

fn Budget.run_out(edit self) fails Limit {
  @steps_left = 0
  @has_run_out = proof_only(true)
  fail :steps
}
