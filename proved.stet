// The package's laws. This file is only here for its proofs, and users can't import it.
// src/soundness/meaning.stet and src/soundness/running.stet define the words that they use.
//
// A law with a `call` is about any that `runs_functions`, which means that it gives the results of
// running the user's equations. The first law shows that every theory has one.

import ./induction { Counterexample, Equation, Limits, Theorem, Theory }
import ./src/axioms { Axioms }
import ./src/decide { decide }
import ./src/soundness/descent { always_descends }
import ./src/soundness/ending
import ./src/soundness/evaluation
import ./src/soundness/lemmas
import ./src/soundness/meaning {
  Value, fits, is_true, obeys_assumptions, obeys_definitions, obeys_types, premises_hold, value_of,
}
import ./src/soundness/model { has_sound_equations }
import ./src/soundness/replay
import ./src/soundness/running { Count, ends, result_of, runs_functions }
import ./src/soundness/runs

// Running a call gives at most one result. So there's always a `call` that `runs_functions`: it's
// the one that returns that result.
pub proof fn a_call_has_one_result(theory: Theory, called: Value, levels: Count, other: Count) {
  claim if result_of(theory.axioms.functions, called, levels.value) is some(value)
      and result_of(theory.axioms.functions, called, other.value) is some(again) {
    value == again
  }

  spec (fewer, more) = (min(levels.value, other.value), max(levels.value, other.value))
  runs.more_levels_keep_result(theory.axioms.functions, called, fewer, more)
}

// Every call ends, and on values of the right types it gives a value of the right type. All the
// equations hold, so they can't contradict each other.
pub proof fn functions_obey_their_theory(call: fn(Text, [Value]) -> Value, theory: Theory) {
  require runs_functions(call, theory.axioms.functions)
  claim every called: Value { ends(theory.axioms.functions, called) }
  claim obeys_definitions(call, theory.axioms), obeys_types(call, theory.axioms)

  prove every checked: Axioms {
    if identical(checked.types, theory.axioms.types)
        and identical(checked.functions, theory.axioms.functions)
        and has_sound_equations(checked)
        and always_descends(checked.functions) {
      (every called: Value { ends(theory.axioms.functions, called) })
        and obeys_definitions(call, theory.axioms)
        and obeys_types(call, theory.axioms)
    }
  } by {
    prove every called: Value { ends(checked.functions, called) } by {
      ending.call_ends(call, checked, called)
    }

    model.running_is_a_model(call, checked)
  }
}

// If the checker passes a theorem, its sides are equal for all values of its variables that make
// its premises hold, as long as the theory's assumptions are true. Its other lemmas follow from
// those, however they were added.
pub proof fn checked_theorems_are_true(
  call: fn(Text, [Value]) -> Value,
  theory: Theory,
  theorem: Theorem,
) {
  require runs_functions(call, theory.axioms.functions)
  require obeys_assumptions(call, theory.axioms, theory.assumptions)
  claim if theory.check(theorem) returns _ { is_true(call, theory.axioms, theorem.equation) }

  functions_obey_their_theory(call, theory)
  lemmas.earned_lemmas_are_true(call, theory.axioms, theory.citations, theory.assumptions)

  // With the definitions, types and lemmas all obeyed, each step of the proof is sound.
  replay.check_is_sound(call, theory.axioms, theorem)
}

// A proof that's returned is of the equation that was asked about, and passes the checker. That's
// because the checker is run on it before it's returned.
pub proof fn returned_proofs_pass(theory: Theory, text: Text, limits: Limits) {
  claim if theory.prove(text, limits) returns outcome and outcome is :proved(theorem) {
    theorem.equation == theory.equation(text) and theory.check(theorem) returns _
  }
}

// A counterexample gives each variable a value of its type. Every premise then holds, and the sides
// come to the values that it says, which differ.
spec fn is_real(
  call: fn(Text, [Value]) -> Value,
  axioms: Axioms,
  equation: Equation,
  found: Counterexample,
) -> Bool {
  values = found.values.map(each => value_of(call, each, []))
  fits(axioms, values, equation.variables)
    and premises_hold(call, equation.premises, values)
    and value_of(call, equation.left, values) == value_of(call, found.left, [])
    and value_of(call, equation.right, values) == value_of(call, found.right, [])
    and value_of(call, equation.left, values) != value_of(call, equation.right, values)
}

// That's so even if a lemma was assumed and is false.
pub proof fn counterexamples_are_real(
  call: fn(Text, [Value]) -> Value,
  theory: Theory,
  text: Text,
  limits: Limits,
) {
  require runs_functions(call, theory.axioms.functions)
  claim if theory.prove(text, limits) returns outcome and outcome is :refuted(found) {
    is_real(call, theory.axioms, theory.equation(text), found)
  }

  functions_obey_their_theory(call, theory)
  if theory.prove(text, limits) returns outcome and outcome is :refuted(found) {
    evaluation.refutation_is_sound(call, theory.axioms, theory.equation(text), found)
  }
}

// The same goes for one from Theory.discharge, which claims to return this answer.
pub proof fn refuted_assumptions_are_false(
  call: fn(Text, [Value]) -> Value,
  theory: Theory,
  name: Text,
  limits: Limits,
) {
  require runs_functions(call, theory.axioms.functions)
  claim if theory.axioms.lemmas.get(name) is some(law)
      and theory.axioms_without(name) returns usable
      and decide(usable, law, limits) returns outcome
      and outcome is :refuted(found) {
    is_real(call, theory.axioms, law, found)
  }

  functions_obey_their_theory(call, theory)
  if theory.axioms.lemmas.get(name) is some(law)
      and theory.axioms_without(name) returns usable
      and decide(usable, law, limits) returns outcome
      and outcome is :refuted(found) {
    evaluation.refutation_is_sound(call, usable, law, found)
  }
}
