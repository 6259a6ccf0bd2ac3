// Shares a budget between the hunt for a counterexample and the search for a proof.

import ./axioms { Axioms }
import ./budget { Budget, Limit }
import ./checker
import ./counterexample { Counterexample, Effort, find_counterexample }
import ./goal { Goal }
import ./proof { Theorem }
import ./search { Stuck, find_proof }
import ./term { Equation }

pub data Limits {
  // All the work for one equation. A step is about one visit to one symbol.
  steps: Size = 10_000_000,
  // How many of those steps one hunt for a counterexample may take.
  test_steps: Size = 500_000,
  // How many inductions may be inside each other. The inner ones stand in for missing lemmas.
  inductions: Size = 3,
  // How many variables may be split by constructor on one branch, apart from by induction.
  variable_splits: Size = 4,
}

pub type Outcome =
  | proved(Theorem)
  | refuted(Counterexample)
  | stuck(Goal)            // The search had nothing left to try. The equation may be true or false.
  | unknown(Limit, Goal?)  // With where the first attempt got stuck, if it got that far.

// Most false equations fail on one of their first few samples.
const first_samples = 30

// The equation has to be well typed.
pub fn decide(axioms: Axioms, equation: Equation, limits: Limits) -> Outcome {
  var budget = Budget.new(limits.steps)
  first = first_attempt(axioms, equation, limits, edit budget) catch limit {
    return :unknown(limit, none)
  }

  :stuck(goal) = first else return first
  second = second_attempt(axioms, equation, limits, edit budget) catch limit {
    return :unknown(limit, goal)
  }

  // The first attempt's goal is the better hint, being the closest to what the user wrote.
  second else first
}

fn first_attempt(axioms: Axioms, equation: Equation, limits: Limits, edit budget: Budget) -> Outcome
    fails Limit {
  effort = Effort { samples: first_samples, steps: limits.test_steps }
  if find_counterexample(axioms, equation, effort, edit budget) is some(found) {
    return :refuted(found)
  }

  checked_search(
    axioms,
    equation,
    Limits { ..limits, inductions: min(limits.inductions, 1) },
    edit budget,
  )
}

fn second_attempt(
  axioms: Axioms,
  equation: Equation,
  limits: Limits,
  edit budget: Budget,
) -> Outcome? fails Limit {
  // A sample takes at least a step, so only the steps limit this hunt.
  effort = Effort { samples: limits.test_steps, steps: limits.test_steps }
  if find_counterexample(axioms, equation, effort, edit budget) is some(found) {
    return :refuted(found)
  }

  // Allowing one more induction at a time finds the shallowest proof.
  for inductions in 2..=limits.inductions {
    outcome = checked_search(axioms, equation, Limits { ..limits, inductions }, edit budget)
    if outcome is :proved(_) { return outcome }
  }

  none
}

fn checked_search(
  axioms: Axioms,
  equation: Equation,
  limits: Limits,
  edit budget: Budget,
) -> Outcome fails Limit {
  proof = find_proof(
    axioms,
    equation,
    limits.inductions,
    limits.variable_splits,
    edit budget,
  ) catch Stuck(stuck) {
    return :stuck(stuck.goal)
  }

  theorem = Theorem { equation, proof }
  checker.check(axioms, theorem) catch flaw { panic("the search made a wrong proof: {flaw}") }
  :proved(theorem)
}

Outcome is Shown {
  fn text(self) -> Text {
    match self {
      :proved(theorem) => "proved: {theorem.equation}"
      :refuted(counterexample) => "false: {counterexample}"
      :stuck(goal) => "stuck at {goal}"
      :unknown(limit, none) => "unknown: {limit}"
      :unknown(limit, some(goal)) => "unknown: {limit}, after getting stuck at {goal}"
    }
  }
}
