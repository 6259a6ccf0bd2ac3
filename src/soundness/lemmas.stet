// If the lemmas that were trusted are true, then so are all the others.

import ../axioms { Axioms }
import ../checker { check }
import ../lemmas { are_lemmas_earned, has_checked_proof, is_earlier }
import ../proof { Theorem }
import ../term { Equation }
import ./meaning { Value, is_model, is_true, obeys_assumptions, obeys_definitions, obeys_types }
import ./replay

// An induction over the order in which the lemmas were added.
pub proof fn earned_lemmas_are_true(
  call: fn(Text, [Value]) -> Value,
  axioms: Axioms,
  trusted: [Text],
  count: Int,
) {
  spec lemmas = axioms.lemmas.entry_list()

  require are_lemmas_earned(axioms, trusted), 0 <= count <= lemmas.size
  require obeys_definitions(call, axioms), obeys_types(call, axioms)
  require obeys_assumptions(call, axioms, trusted)
  decreases count

  claim every i in 0..count { is_true(call, axioms, lemmas[i].value) }

  if count > 0 {
    spec latest = lemmas[count - 1].value
    earned_lemmas_are_true(call, axioms, trusted, count - 1)
    prove every earlier: Axioms {
      if is_earlier(earlier, axioms, count - 1) and has_checked_proof(earlier, latest) {
        is_true(call, axioms, latest)
      }
    } by {
      checked_is_true(call, earlier, latest)
    }
  }
}

proof fn checked_is_true(call: fn(Text, [Value]) -> Value, axioms: Axioms, equation: Equation) {
  require is_model(call, axioms)
  claim if has_checked_proof(axioms, equation) { is_true(call, axioms, equation) }

  prove every theorem: Theorem {
    if check(axioms, theorem) returns _ { is_true(call, axioms, theorem.equation) }
  } by {
    replay.check_is_sound(call, axioms, theorem)
  }
}
