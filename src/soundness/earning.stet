// Each way of changing a theory leaves all its lemmas earned.

import ../axioms { Axioms }
import ../checker { check }
import ../citations { Citations, adds_proof }
import ../lemmas { adds_lemma, are_lemmas_earned, has_recorded_proof, is_part, is_recorded_proof }
import ../proof { Theorem }
import ../term { Equation }
import ./citing

pub proof fn assuming_keeps_lemmas_earned(
  before: Axioms,
  after: Axioms,
  citations: Citations,
  trusted: [Text],
  name: Text,
  equation: Equation,
) {
  require are_lemmas_earned(before, citations, trusted), trusted.has(name)
  require adds_lemma(before, after, name, equation)
  claim are_lemmas_earned(after, citations, trusted)

  proofs_are_kept(before, after, citations, citations)
}

pub proof fn proving_keeps_lemmas_earned(
  before: Axioms,
  after: Axioms,
  citations: Citations,
  recorded: Citations,
  trusted: [Text],
  name: Text,
  theorem: Theorem,
) {
  require are_lemmas_earned(before, citations, trusted), check(before, theorem) returns _
  require adds_lemma(before, after, name, theorem.equation)
  require adds_proof(citations, recorded, name, theorem.proof)
  claim are_lemmas_earned(after, recorded, trusted)

  adding_keeps_others(before, after, name, theorem.equation)
  proofs_are_kept(before, after, citations, recorded)

  // Nothing can rest on a lemma that's new.
  citing.cited_lemmas_exist(before, theorem)
  citing.recording_makes_no_circle(citations, recorded, name, theorem.proof, [name])
}

// The theorem is proved in `part`, which has none of the lemmas that rest on `name`.
pub proof fn discharging_keeps_lemmas_earned(
  axioms: Axioms,
  part: Axioms,
  citations: Citations,
  recorded: Citations,
  trusted: [Text],
  name: Text,
  theorem: Theorem,
) {
  spec resting = citations.resting_on(name)

  require are_lemmas_earned(axioms, citations, trusted), axioms.lemmas.get(name) == theorem.equation
  require is_part(part, axioms), check(part, theorem) returns _
  require citations.resting_on(name) returns _, every each in resting { not part.lemmas.has(each) }
  require adds_proof(citations, recorded, name, theorem.proof)

  claim are_lemmas_earned(axioms, recorded, trusted.filter(each => each != name))

  proofs_are_kept(axioms, axioms, citations, recorded)
  prove is_recorded_proof(part, recorded, name, theorem)
  prove has_recorded_proof(axioms, recorded, name, theorem.equation)
  citing.cited_lemmas_exist(part, theorem)
  citing.recording_makes_no_circle(citations, recorded, name, theorem.proof, resting.keys())
}

proof fn adding_keeps_others(before: Axioms, after: Axioms, name: Text, equation: Equation) {
  require adds_lemma(before, after, name, equation)
  claim is_part(before, after), not before.lemmas.has(name)
  claim every each, lemma in after.lemmas {
    if each == name { lemma == equation } else { before.lemmas.get(each) == lemma }
  }
}

proof fn proofs_are_kept(before: Axioms, after: Axioms, citations: Citations, recorded: Citations) {
  require is_part(before, after)
  require every user: Text {
    every used: Text {
      if citations.has(user, used) { recorded.has(user, used) }
    }
  }

  claim every name, lemma in before.lemmas {
    if has_recorded_proof(before, citations, name, lemma) {
      has_recorded_proof(after, recorded, name, lemma)
    }
  }
}
