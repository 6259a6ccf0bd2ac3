// Shares a budget between the hunt for a counterexample and the search for a proof.

import ./axioms { Axioms }
import ./budget { Budget, Limit }
import ./checker
import ./counterexample { Counterexample, Effort, find_counterexample, refutes }
import ./goal { Goal }
import ./proof { Theorem }
import ./search { Stuck, find_proof }
import ./term { Equation }

pub data Limits {
  // All the work for one equation. A step is about one visit to one symbol, and allows for some
  // lighter work that goes with it.
  steps: Size = 10_000_000,
  // How many of those steps one hunt for a counterexample may take.
  test_steps: Size = 500_000,
  // How many inductions may be inside each other. The inner ones stand in for missing lemmas.
  inductions: Size = 3,
  // How many other splits by constructor one branch may have. Those on a call whose type isn't
  // recursive, such as the condition of an `if`, aren't counted.
  splits: Size = 4,
}

pub type Outcome =
  | proved(Theorem)
  | refuted(Counterexample)
  | stuck(Goal)            // The search had nothing left to try. The equation may be true or false.
  | unknown(Limit, Goal?)  // With where a shallower search got stuck, if one finished.

pub spec fn is_justified(axioms: Axioms, equation: Equation, outcome: Outcome) -> Bool {
  match outcome {
    :proved(theorem) => theorem.equation == equation and checker.check(axioms, theorem) returns _
    :refuted(found) => refutes(axioms, equation, found)
    :stuck(_) | :unknown(_, _) => true
  }
}

// Most false equations fail on one of their first few samples.
const first_samples = 30

// The equation has to be well typed.
pub fn decide(axioms: Axioms, equation: Equation, limits: Limits) -> Outcome {
  claim is_justified(axioms, equation, result)

  // All the work is paid for from one budget, and the answer says whether that ran out.
  claim before try_harder_and_harder(_, _, _, _, given) {
    given.steps_left == limits.steps and not given.has_run_out
  }

  claim try_harder_and_harder.calls.size == 1
  claim (result is :unknown(:steps, _)) == (try_harder_and_harder failed Limit.steps)

  var stuck: Goal? = none, budget = Budget.new(limits.steps)
  try_harder_and_harder(axioms, equation, limits, edit stuck, edit budget) catch limit {
    :unknown(limit, stuck)
  }
}

// Keeps the goal at which the latest search got stuck, in case a later one doesn't finish.
fn try_harder_and_harder(
  axioms: Axioms,
  equation: Equation,
  limits: Limits,
  edit stuck: Goal?,
  edit budget: Budget,
) -> Outcome fails Limit {
  claim budget.follows(old budget, fails Limit.steps)
  claim if succeeds {
    is_justified(axioms, equation, result) and result is not :unknown(_, _)
  }

  claim never uses Budget.new except [Budget.lend]

  brief = Effort { samples: first_samples, steps: limits.test_steps }
  if find_counterexample(axioms, equation, brief, edit budget) is some(found) {
    return :refuted(found)
  }

  var outcome = checked_search(axioms, equation, limits, min(limits.inductions, 1), edit budget)
  :stuck(first_goal) = outcome else return outcome
  stuck = copy first_goal

  // A sample takes at least a step, so only the steps limit this hunt.
  full = Effort { ..brief, samples: limits.test_steps }
  if find_counterexample(axioms, equation, full, edit budget) is some(found) {
    return :refuted(found)
  }

  // Allowing one more induction at a time finds the shallowest proof.
  for inductions in 2..=limits.inductions {
    outcome = checked_search(axioms, equation, limits, inductions, edit budget)
    :stuck(goal) = outcome else break
    stuck = copy goal
  }

  outcome
}

fn checked_search(
  axioms: Axioms,
  equation: Equation,
  limits: Limits,
  inductions: Size,
  edit budget: Budget,
) -> Outcome fails Limit {
  claim budget.follows(old budget, fails Limit.steps)
  claim if succeeds { is_justified(axioms, equation, result) }

  proof = find_proof(axioms, equation, inductions, limits.splits, edit budget) catch Stuck(stuck) {
    return :stuck(stuck.goal.without_trivial_premises())
  }

  theorem = Theorem { equation, proof }
  checker.check(axioms, theorem) catch flaw { panic("the search made a wrong proof: {flaw}") }
  :proved(theorem)
}

Outcome is Shown {
  fn text(self) -> Text {
    match self {
      :proved(theorem) => "proved: {theorem.equation}"
      :refuted(counterexample) => "false: {counterexample}"
      :stuck(goal) => "stuck at {goal}"
      :unknown(limit, none) => "unknown: {limit}"
      :unknown(limit, some(goal)) => "unknown: {limit}, after getting stuck at {goal}"
    }
  }
}
