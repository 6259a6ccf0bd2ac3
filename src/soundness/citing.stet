// A proof that the checker passes only cites lemmas that are there, and so recording it makes no
// circle, unless one of those rests on what it proves.

import ../axioms { Axioms }
import ../checker { after_steps, check, replay, replay_cases }
import ../citations { Citations, Names, adds_proof, cites, step_cites }
import ../goal { Goal }
import ../proof { Case, Proof, Step, Theorem }
import ../term { Term }
import ./replay as replaying { last_step }

pub proof fn cited_lemmas_exist(axioms: Axioms, theorem: Theorem) {
  require check(axioms, theorem) returns _
  claim every name: Text {
    if cites(theorem.proof, name) { axioms.lemmas.has(name) }
  }

  unfold check
  prove every name: Text {
    if cites(theorem.proof, name) { axioms.lemmas.has(name) }
  } by {
    if not axioms.lemmas.has(name) {
      replay_finds_lemma(axioms, Goal.of(theorem.equation), theorem.proof, name)
    }
  }
}

// The checker refuses this proof, whatever the goal is.
spec fn is_refused(axioms: Axioms, proof: Proof) -> Bool {
  every goal: Goal { not (replay(axioms, goal, proof) returns _) }
}

proof fn replay_finds_lemma(axioms: Axioms, start: Goal, proof: Proof, name: Text) {
  require replay(axioms, start, proof) returns _, not axioms.lemmas.has(name)
  claim not cites(proof, name)

  prove every step in proof.steps {
    every shown in step.premises {
      every goal: Goal {
        if replay(axioms, goal, shown) returns _ { not cites(shown, name) }
      }
    }
  } by {
    replay_finds_lemma(axioms, goal, shown, name)
  }

  unfold replay
  steps_find_lemma(axioms, start, proof.steps, name)
  if after_steps(axioms, start, proof.steps) returns goal {
    if proof.ending is :arguments(proofs) {
      if goal.left is :apply(_, lefts) and goal.right is :apply(_, rights) {
        prove every i in 0..proofs.size { not cites(proofs[i], name) } by {
          replay_finds_lemma(axioms, goal.with_sides(lefts[i], rights[i]), proofs[i], name)
        }
      }
    }

    if proof.ending is :cases(subject, cases) {
      cases_find_lemma(axioms, goal, subject, cases, name)
    }

    if proof.ending is :induction(variable, cases) {
      cases_find_lemma(axioms, goal.with_induction(variable), :variable(variable), cases, name)
    }

    if proof.ending is :instance(theorem, _) {
      unfold check
      replay_finds_lemma(axioms, Goal.of(theorem.equation), theorem.proof, name)
    }

    if proof.ending is :parts(index, rest) and goal.with_parts(index) returns next {
      replay_finds_lemma(axioms, next, rest, name)
    }

    if proof.ending is :also(premise, shown, rest) and goal.with_premise(premise) returns next {
      replay_finds_lemma(axioms, goal.with_sides(premise.left, premise.right), shown, name)
      replay_finds_lemma(axioms, next, rest, name)
    }
  }
}

proof fn cases_find_lemma(axioms: Axioms, goal: Goal, subject: Term, cases: [Case], name: Text) {
  require replay_cases(axioms, goal, subject, cases) returns _, not axioms.lemmas.has(name)
  claim every case in cases { not cites(case.proof, name) }

  if axioms.type_of(subject, goal.variables) is some(type_name)
      and axioms.types.get(type_name) is some(constructors) {
    prove every i in 0..cases.size { not cites(cases[i].proof, name) } by {
      replay_finds_lemma(
        axioms,
        goal.in_case(subject, constructors[i], cases[i].names),
        cases[i].proof,
        name,
      )
    }
  }
}

proof fn steps_find_lemma(axioms: Axioms, start: Goal, steps: [Step], name: Text) {
  require after_steps(axioms, start, steps) returns _, not axioms.lemmas.has(name)
  require every step in steps {
    every shown in step.premises { is_refused(axioms, shown) or not cites(shown, name) }
  }

  decreases steps.size
  claim every step in steps { not step_cites(step, name) }

  if steps.size > 0 {
    last_step(axioms, start, steps)
    steps_find_lemma(axioms, start, steps[..steps.size - 1], name)
  }
}

// `resting` holds the lemma `name` and all that rest on it, and its new proof cites none of them.
pub proof fn recording_makes_no_circle(
  before: Citations,
  after: Citations,
  name: Text,
  proof: Proof,
  resting: [Text],
) {
  require before.has_no_circle(), adds_proof(before, after, name, proof), resting.has(name)
  require every used in resting {
    not cites(proof, used) and every user: Text {
      if before.has(user, used) { resting.has(user) }
    }
  }

  claim after.has_no_circle()

  // A circle's members outside `resting` would have been one already. If there are none, it all
  // was.
  prove every group: Names { not after.is_circle(group.names) } by {
    spec outside = Names { names: group.names.filter(each => not resting.has(each)) }
    prove not before.is_circle(outside.names)
    prove not before.is_circle(group.names)
  }
}
