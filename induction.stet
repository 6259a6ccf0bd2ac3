// Proves equations about recursive functions by induction.
//
//     theory = Theory.new("""
//       data Nat = Zero | Succ(Nat)
//       fn add(Nat, Nat) -> Nat
//         add(Zero, n) = n
//         add(Succ(m), n) = Succ(add(m, n))
//       """)
//
//     expect theory.prove("add(m, n) = add(n, m)") is :proved(_)

pub module

import ./src/axioms { Axioms }
import ./src/budget
import ./src/checker
import ./src/citations { Citations, Names }
import ./src/counterexample
import ./src/decide
import ./src/declare { declare, is_well_defined }
import ./src/explain
import ./src/goal
import ./src/lemmas { adds_lemma, are_lemmas_earned, declare_lemma, is_part }
import ./src/proof
import ./src/resolve { resolve_law }
import ./src/soundness/earning
import ./src/syntax { Mistake }
import ./src/term

pub type Symbol = term.Symbol
pub type Term = term.Term
pub type Variable = term.Variable
pub type Premise = term.Premise
pub type Equation = term.Equation

pub type Limits = decide.Limits
pub type Outcome = decide.Outcome
pub type Limit = budget.Limit
pub type Counterexample = counterexample.Counterexample
pub type Goal = goal.Goal
pub type Hypothesis = goal.Hypothesis
pub type Condition = goal.Condition

pub type Theorem = proof.Theorem
pub type Proof = proof.Proof
pub type Step = proof.Step
pub type Place = proof.Place
pub type Rule = proof.Rule
pub type Ending = proof.Ending
pub type Case = proof.Case
pub type Flaw = goal.Flaw

// What's wrong with the text of a theory or an equation. Lines and columns count from 1.
pub data SourceError { message: Text, line: Int, column: Int }

SourceError is Shown {
  fn text(self) -> Text { "line {@line}, column {@column}: {@message}" }
}

// A theory already has a lemma of this name. Replacing it would break the proofs that cite it.
pub data NameTaken { name: Text }

NameTaken is Shown {
  fn text(self) -> Text { "there's already a lemma `{@name}`" }
}

// This name isn't in a theory's list of assumptions, so there's nothing to discharge.
pub data NotAssumed { name: Text }

NotAssumed is Shown {
  fn text(self) -> Text { "`{@name}` isn't an assumption" }
}

// Data types, functions that are known to give one result for every input, and lemmas.
pub type Theory {
  internal readonly axioms: Axioms,
  internal readonly citations: Citations,
  // The names of the lemmas that are still taken on trust. A proof is only as good as these are.
  pub readonly assumptions: List<Text>,
}
  claim is_well_defined(@axioms)
  claim are_lemmas_earned(@axioms, @citations, @assumptions)
  claim every pub method except [discharge] { @assumptions == old @assumptions }

// Reads declarations, which are written as README.md describes. Each `lemma` is proved in turn,
// within the limits.
pub fn Theory.new(source: Str, limits: Limits = Limits {}) -> Theory fails SourceError {
  // Nothing is trusted but what the text declares with `assume`.
  claim if succeeds {
    assumed = syntax.read_source(source).lemmas.filter(lemma => lemma.is_assumed)
    result.assumptions == assumed.map(lemma => lemma.name.text)
  }

  read_theory(source, limits) catch mistake { fail located(mistake, source) }
}

// Tries to prove an equation, such as "reverse(reverse(xs)) = xs", for all values of its variables.
// One with premises, such as "le(a, b) = False => le(b, a) = True", is about those that meet them.
pub fn Theory.prove(self, text: Str, limits: Limits = Limits {}) -> Outcome fails SourceError {
  claim if succeeds { result == decide.decide(@axioms, @equation(text), limits) }

  decide.decide(@axioms, @equation(text), limits)
}

// Replays a proof from anywhere, and fails unless it proves its equation in this theory. It doesn't
// search, and has no limit on its work.
pub fn Theory.check(self, theorem: Theorem) fails Flaw { checker.check(@axioms, theorem) }

// Checks a theorem, and writes out its proof with the goal after each step.
pub fn Theory.explain(self, theorem: Theorem) -> Text fails Flaw {
  explain.explain(@axioms, theorem)
}

// Checks a theorem, and lets later proofs use it.
pub fn Theory.add_lemma(edit self, name: Str, theorem: Theorem) fails Flaw | NameTaken {
  claim succeeds == (not (old @axioms).lemmas.has(name) and (old self).check(theorem) succeeds)
  claim if succeeds {
    adds_lemma(old @axioms, @axioms, name, theorem.equation) and @assumptions == old @assumptions
  } else {
    identical(self, old self)
  }

  if @axioms.lemmas.has(name) { fail NameTaken { name } }
  @check(theorem)
  @citations.record(name, theorem.proof)
  @axioms.lemmas[name] = theorem.equation
  proof earning.proving_keeps_lemmas_earned(
    old @axioms,
    @axioms,
    old @citations,
    @citations,
    @assumptions,
    name,
    theorem,
  )
}

// Tries to prove an assumption, from all the lemmas that don't rest on it. If that's done, its name
// leaves `assumptions`, and it stays a lemma. Any other answer changes nothing.
pub fn Theory.discharge(edit self, name: Str, limits: Limits = Limits {}) -> Outcome
    fails NotAssumed {
  claim succeeds == (old @assumptions).has(name)
  claim if succeeds {
    result == decide.decide((old self).axioms_without(name), (old @axioms).lemmas[name], limits)
  }

  claim if succeeds and result is :proved(theorem) {
    @assumptions == (old @assumptions).filter(each => each != name)
      and @axioms.lemmas.get(name) == theorem.equation
      and @check(theorem) returns _
  } else {
    identical(self, old self)
  }

  // No lemma is lost, changed or moved, so no proof stops passing.
  claim identical(@axioms, old @axioms)
  claim every theorem: Theorem {
    if (old self).check(theorem) returns _ { @check(theorem) returns _ }
  }

  if not @assumptions.has(name) { fail NotAssumed { name } }
  usable = @axioms_without(name)
  outcome = decide.decide(usable, @axioms.lemmas[name], limits)
  if outcome is :proved(theorem) {
    @check(theorem) catch flaw { panic("more lemmas can't spoil a proof: {flaw}") }
    @citations.record(name, theorem.proof)
    proof earning.discharging_keeps_lemmas_earned(
      @axioms,
      usable,
      old @citations,
      @citations,
      @assumptions,
      name,
      theorem,
    )
    @assumptions.retain(each => each != name)
  }

  outcome
}

// Leaves out a lemma and those that rest on it, since a proof of it from them would be circular.
internal fn Theory.axioms_without(self, name: Str) -> Axioms {
  claim is_part(result, @axioms)
  claim every each, _ in @axioms.lemmas {
    result.lemmas.has(each) == not @citations.resting_on(name).has(each)
  }

  resting = @citations.resting_on(name)
  Axioms { ..@axioms, lemmas: @axioms.lemmas.filter((each, _) => not resting.has(each)) }
}

// Reads an equation and any premises. Its variables are numbered in the order that they first
// appear.
pub fn Theory.equation(self, text: Str) -> Equation fails SourceError {
  resolve_law(@axioms, syntax.read_equation(text)) catch mistake { fail located(mistake, text) }
}

// Returns the equations that a Rule.definition counts through. They're the function's own, but
// split by constructor, so that no two overlap.
pub fn Theory.definition(self, function: Str) -> [Equation]? {
  (try @axioms.functions.get(function)).equations[..]
}

fn read_theory(text: Str, limits: Limits) -> Theory fails Mistake {
  source = syntax.read_source(text)
  assumptions = source.lemmas.filter(lemma => lemma.is_assumed).map(lemma => lemma.name.text)
  var axioms = declare(source), citations = Citations.new()
  spec trusted = Names { names: assumptions }
  for lemma in source.lemmas {
    invariant are_lemmas_earned(axioms, citations, trusted.names)

    declare_lemma(edit axioms, edit citations, lemma, limits)
  }

  Theory { axioms, citations, assumptions }
}

fn located(mistake: Mistake, text: Str) -> SourceError {
  position = mistake.position(text)
  SourceError { message: mistake.message, line: position.line, column: position.column }
}
