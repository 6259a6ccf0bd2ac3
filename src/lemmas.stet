// Admits the lemmas that are written in a theory's source, and says when a lemma may be admitted.

import ./axioms { Axioms }
import ./budget { Budget }
import ./checker
import ./citations { Citations, Names, cites }
import ./counterexample { Counterexample, Effort, find_counterexample }
import ./decide { Limits, decide }
import ./declare { declared_twice }
import ./proof { Theorem }
import ./resolve { resolve_law }
import ./soundness/earning
import ./syntax { LemmaSyntax, Mistake }
import ./term { Equation }

// Whether `earlier` is the same theory, but with only its first `count` lemmas.
pub spec fn is_earlier(earlier: Axioms, axioms: Axioms, count: Int) -> Bool {
  identical(earlier.types, axioms.types)
    and identical(earlier.functions, axioms.functions)
    and earlier.lemmas.size == count
    and earlier.lemmas.entry_list().is_prefix_of(axioms.lemmas.entry_list())
}

// The only change from `before` to `after` is one more lemma.
pub spec fn adds_lemma(before: Axioms, after: Axioms, name: Str, equation: Equation) -> Bool {
  is_earlier(before, after, after.lemmas.size - 1)
    and after.lemmas.entry_list().last() is some(added)
    and added.key == name
    and added.value == equation
}

pub spec fn has_checked_proof(axioms: Axioms, equation: Equation) -> Bool {
  any theorem: Theorem {
    theorem.equation == equation and checker.check(axioms, theorem) returns _
  }
}

// Whether `part` is the same theory, but perhaps without some of its lemmas.
pub spec fn is_part(part: Axioms, axioms: Axioms) -> Bool {
  identical(part.types, axioms.types)
    and identical(part.functions, axioms.functions)
    and every name, lemma in part.lemmas { axioms.lemmas.get(name) == lemma }
}

// The checker passes this theorem, and all that it cites is on record under `name`.
pub spec fn is_recorded_proof(
  axioms: Axioms,
  citations: Citations,
  name: Text,
  theorem: Theorem,
) -> Bool {
  checker.check(axioms, theorem) returns _ and every used: Text {
    if cites(theorem.proof, used) { citations.has(name, used) }
  }
}

pub spec fn has_recorded_proof(
  axioms: Axioms,
  citations: Citations,
  name: Text,
  equation: Equation,
) -> Bool {
  any part: Axioms {
    is_part(part, axioms) and any theorem: Theorem {
      theorem.equation == equation and is_recorded_proof(part, citations, name, theorem)
    }
  }
}

// Each lemma is trusted, or else has a proof from other lemmas, and none rests on itself.
pub spec fn are_lemmas_earned(axioms: Axioms, citations: Citations, trusted: [Text]) -> Bool {
  (every name, lemma in axioms.lemmas {
    trusted.has(name) or has_recorded_proof(axioms, citations, name, lemma)
  })
    and (every user: Text {
      every used: Text {
        if citations.has(user, used) { axioms.lemmas.has(used) }
      }
    })
    and citations.has_no_circle()
}

pub fn declare_lemma(
  edit axioms: Axioms,
  edit citations: Citations,
  lemma: LemmaSyntax,
  limits: Limits,
) fails Mistake {
  claim if succeeds {
    stated = resolve_law(old axioms, lemma.law)
    adds_lemma(old axioms, axioms, lemma.name.text, stated)
      and (lemma.is_assumed or has_checked_proof(old axioms, stated))
  }

  claim every trusted: Names {
    if succeeds
        and are_lemmas_earned(old axioms, old citations, trusted.names)
        and (not lemma.is_assumed or trusted.names.has(lemma.name.text)) {
      are_lemmas_earned(axioms, citations, trusted.names)
    }
  }

  name = lemma.name
  if axioms.lemmas.has(name.text) { fail declared_twice(name) }
  equation = resolve_law(axioms, lemma.law)
  spec law = equation
  if lemma.is_assumed {
    // A false lemma would prove anything, so a slip in typing one is worth looking for.
    if refutation(axioms, equation, limits) is some(counterexample) {
      fail name.mistake("`{name.text}` is false: {counterexample}")
    }

    axioms.lemmas[name.text] = equation
    prove every trusted: Names {
      if are_lemmas_earned(old axioms, citations, trusted.names) and trusted.names.has(name.text) {
        are_lemmas_earned(axioms, citations, trusted.names)
      }
    } by {
      earning.assuming_keeps_lemmas_earned(
        old axioms,
        axioms,
        citations,
        trusted.names,
        name.text,
        law,
      )
    }
  } else {
    outcome = decide(axioms, equation, limits)
    :proved(theorem) = outcome else fail name.mistake("`{name.text}` isn't proved ({outcome})")
    citations.record(name.text, theorem.proof)
    axioms.lemmas[name.text] = equation
    prove every trusted: Names {
      if are_lemmas_earned(old axioms, old citations, trusted.names) {
        are_lemmas_earned(axioms, citations, trusted.names)
      }
    } by {
      earning.proving_keeps_lemmas_earned(
        old axioms,
        axioms,
        old citations,
        citations,
        trusted.names,
        name.text,
        theorem,
      )
    }
  }
}

// The hunt is the same as one for a law that's being proved, but nothing comes after it.
fn refutation(axioms: Axioms, equation: Equation, limits: Limits) -> Counterexample? {
  steps = limits.test_steps
  var budget = Budget.new(max(steps, limits.steps))
  find_counterexample(axioms, equation, Effort { samples: steps, steps }, edit budget) catch _ {
    none
  }
}
