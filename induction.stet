// Proves equations about recursive functions by induction.
//
//     theory = Theory.new("""
//       data Nat = Zero | Succ(Nat)
//       fn add(Nat, Nat) -> Nat
//         add(Zero, n) = n
//         add(Succ(m), n) = Succ(add(m, n))
//       """)
//
//     expect theory.prove("add(m, n) = add(n, m)") is :proved(_)

pub module

import scan

import ./src/axioms { Axioms }
import ./src/budget
import ./src/checker
import ./src/counterexample
import ./src/decide
import ./src/declare { declare }
import ./src/goal
import ./src/proof
import ./src/resolve { resolve_claim }
import ./src/syntax { Mistake }
import ./src/term

pub type Symbol = term.Symbol
pub type Term = term.Term
pub type Variable = term.Variable
pub type Equation = term.Equation

pub type Limits = decide.Limits
pub type Outcome = decide.Outcome
pub type Limit = budget.Limit
pub type Counterexample = counterexample.Counterexample
pub type Goal = goal.Goal
pub type Hypothesis = goal.Hypothesis
pub type Condition = goal.Condition

pub type Theorem = proof.Theorem
pub type Proof = proof.Proof
pub type Step = proof.Step
pub type Place = proof.Place
pub type Rule = proof.Rule
pub type Ending = proof.Ending
pub type Case = proof.Case
pub type Flaw = goal.Flaw

// What's wrong with the text of a theory or an equation. Lines and columns count from 1.
pub data SourceError { message: Text, line: Int, column: Int }

SourceError is Shown {
  fn text(self) -> Text { "line {@line}, column {@column}: {@message}" }
}

// Data types, with functions that are known to give one result for every input.
pub type Theory { axioms: Axioms }

// Reads declarations, which are written as README.md describes.
pub fn Theory.new(source: Str) -> Theory fails SourceError {
  axioms = declare(syntax.read_source(source)) catch mistake { fail located(mistake, source) }
  Theory { axioms }
}

// Tries to prove an equation, such as "reverse(reverse(xs)) = xs", for all values of its variables.
pub fn Theory.prove(self, text: Str, limits: Limits = Limits {}) -> Outcome fails SourceError {
  decide.decide(@axioms, @equation(text), limits)
}

// Replays a proof from anywhere, and fails unless it proves its equation in this theory. It doesn't
// search, and has no limit on its work.
pub fn Theory.check(self, theorem: Theorem) fails Flaw { checker.check(@axioms, theorem) }

// Reads an equation. Its variables are numbered in the order that they first appear.
pub fn Theory.equation(self, text: Str) -> Equation fails SourceError {
  resolve_claim(@axioms, syntax.read_equation(text)) catch mistake { fail located(mistake, text) }
}

// Returns the equations that a Rule.definition counts through. They're the function's own, but
// split by constructor, so that no two overlap.
pub fn Theory.definition(self, function: Str) -> [Equation]? {
  (try @axioms.functions.get(function)).equations[..]
}

fn located(mistake: Mistake, text: Str) -> SourceError {
  position = scan.position(text, mistake.offset)
  SourceError { message: mistake.message, line: position.line, column: position.column }
}
