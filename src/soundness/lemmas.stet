// If the lemmas that were trusted are true, then so are all the others.

import ../axioms { Axioms }
import ../checker { check }
import ../lemmas { are_lemmas_earned, has_checked_proof, is_earlier }
import ../proof { Theorem }
import ../term { Equation }
import ./meaning {
  Assignment, Value, are_of_types, fits, is_model, is_of_type, is_true, obeys_assumptions,
  obeys_definitions, obeys_lemmas, obeys_types, sides_agree,
}
import ./replay

// An induction over the order in which the lemmas were added.
pub proof fn earned_lemmas_are_true(
  call: fn(Text, [Value]) -> Value,
  axioms: Axioms,
  trusted: [Text],
  count: Int,
) {
  spec lemmas = axioms.lemmas.entry_list()

  require are_lemmas_earned(axioms, trusted), 0 <= count <= lemmas.size
  require obeys_definitions(call, axioms), obeys_types(call, axioms)
  require obeys_assumptions(call, axioms, trusted)
  decreases count

  claim every i in 0..count { is_true(call, axioms, lemmas[i].value) }

  if count > 0 {
    spec latest = lemmas[count - 1].value
    earned_lemmas_are_true(call, axioms, trusted, count - 1)
    prove every earlier: Axioms {
      if is_earlier(earlier, axioms, count - 1) and has_checked_proof(earlier, latest) {
        is_true(call, axioms, latest)
      }
    } by {
      lemmas_change_no_meaning(call, axioms, earlier)
      prove obeys_lemmas(call, earlier)
      checked_is_true(call, earlier, latest)
    }
  }
}

proof fn checked_is_true(call: fn(Text, [Value]) -> Value, axioms: Axioms, equation: Equation) {
  require is_model(call, axioms)
  claim if has_checked_proof(axioms, equation) { is_true(call, axioms, equation) }

  prove every theorem: Theorem {
    if check(axioms, theorem) returns _ { is_true(call, axioms, theorem.equation) }
  } by {
    replay.check_is_sound(call, axioms, theorem)
  }
}

pub proof fn lemmas_change_no_meaning(
  call: fn(Text, [Value]) -> Value,
  one: Axioms,
  other: Axioms,
) {
  require identical(one.types, other.types), identical(one.functions, other.functions)
  claim obeys_definitions(call, one) == obeys_definitions(call, other)
  claim obeys_types(call, one) == obeys_types(call, other)
  claim every equation: Equation {
    is_true(call, one, equation) == is_true(call, other, equation)
  }

  prove every value: Value {
    every type_name: Text {
      is_of_type(one, value, type_name) == is_of_type(other, value, type_name)
    }
  } by {
    lemmas_change_no_type(one, other, value, type_name)
  }
}

proof fn lemmas_change_no_type(one: Axioms, other: Axioms, value: Value, type_name: Text) {
  require identical(one.types, other.types)
  claim is_of_type(one, value, type_name) == is_of_type(other, value, type_name)

  prove every i in 0..value.fields.size {
    every field: Text {
      is_of_type(one, value.fields[i], field) == is_of_type(other, value.fields[i], field)
    }
  } by {
    lemmas_change_no_type(one, other, value.fields[i], field)
  }
}
