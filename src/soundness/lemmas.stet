// If the lemmas that were trusted are true, then so are all the others.

import ../axioms { Axioms }
import ../citations { Citations, Names }
import ../lemmas { are_lemmas_earned, has_recorded_proof, is_part, is_recorded_proof }
import ../proof { Theorem }
import ./meaning { Value, is_model, is_true, obeys_assumptions, obeys_lemmas }
import ./replay

// Each false lemma would have to cite another false one, and so they'd make a circle.
pub proof fn earned_lemmas_are_true(
  call: fn(Text, [Value]) -> Value,
  axioms: Axioms,
  citations: Citations,
  trusted: [Text],
) {
  require are_lemmas_earned(axioms, citations, trusted)
  require is_model(call, axioms), obeys_assumptions(call, axioms, trusted)
  claim obeys_lemmas(call, axioms)

  spec wrong = Names { names: axioms.lemmas.keys().filter(name => is_false(call, axioms, name)) }
  prove every user in wrong.names {
    any used in wrong.names { citations.has(user, used) }
  } by {
    false_lemma_cites_another(call, axioms, citations, user, wrong.names)
  }

  // There are no circles, so there are no false lemmas.
  prove not citations.is_circle(wrong.names)
}

spec fn is_false(call: fn(Text, [Value]) -> Value, axioms: Axioms, name: Text) -> Bool {
  axioms.lemmas.get(name) is some(lemma) and not is_true(call, axioms, lemma)
}

proof fn false_lemma_cites_another(
  call: fn(Text, [Value]) -> Value,
  axioms: Axioms,
  citations: Citations,
  name: Text,
  wrong: [Text],
) {
  require is_model(call, axioms), is_false(call, axioms, name)
  require has_recorded_proof(axioms, citations, name, axioms.lemmas[name])
  require every each, _ in axioms.lemmas {
    if is_false(call, axioms, each) { wrong.has(each) }
  }

  claim any used in wrong { citations.has(name, used) }

  prove every part: Axioms {
    every theorem: Theorem {
      if is_part(part, axioms)
          and is_recorded_proof(part, citations, name, theorem)
          and (every used in wrong { not citations.has(name, used) }) {
        is_true(call, axioms, theorem.equation)
      }
    }
  } by {
    replay.check_is_sound(call, part, theorem)
  }
}
