// Admits the lemmas that are written in a theory's source, and says when a lemma may be admitted.

import ./axioms { Axioms }
import ./budget { Budget }
import ./checker
import ./citations { Citations }
import ./counterexample { Counterexample, Effort, find_counterexample }
import ./decide { Limits, decide }
import ./declare { declared_twice }
import ./proof { Theorem }
import ./resolve { resolve_claim }
import ./syntax { LemmaSyntax, Mistake }
import ./term { Equation }

// Whether `earlier` is the same theory, but with only its first `count` lemmas.
pub spec fn is_earlier(earlier: Axioms, axioms: Axioms, count: Int) -> Bool {
  identical(earlier.types, axioms.types)
    and identical(earlier.functions, axioms.functions)
    and earlier.lemmas.size == count
    and earlier.lemmas.entry_list().is_prefix_of(axioms.lemmas.entry_list())
}

// The only change from `before` to `after` is one more lemma.
pub spec fn adds_lemma(before: Axioms, after: Axioms, name: Str, equation: Equation) -> Bool {
  is_earlier(before, after, after.lemmas.size - 1)
    and after.lemmas.entry_list().last() is some(added)
    and added.key == name
    and added.value == equation
}

pub spec fn has_checked_proof(axioms: Axioms, equation: Equation) -> Bool {
  any theorem: Theorem {
    theorem.equation == equation and checker.check(axioms, theorem) returns _
  }
}

// Each lemma is trusted, or else has a proof from those before it, so none rests on itself.
pub spec fn are_lemmas_earned(axioms: Axioms, trusted: [Text]) -> Bool {
  every i, lemma in axioms.lemmas.entry_list() {
    trusted.has(lemma.key) or any earlier: Axioms {
      is_earlier(earlier, axioms, i) and has_checked_proof(earlier, lemma.value)
    }
  }
}

pub fn declare_lemma(
  edit axioms: Axioms,
  edit citations: Citations,
  lemma: LemmaSyntax,
  limits: Limits,
) fails Mistake {
  claim if succeeds {
    stated = resolve_claim(old axioms, lemma.law)
    adds_lemma(old axioms, axioms, lemma.name.text, stated)
      and (lemma.is_assumed or has_checked_proof(old axioms, stated))
  }

  name = lemma.name
  if axioms.lemmas.has(name.text) { fail declared_twice(name) }
  equation = resolve_claim(axioms, lemma.law)
  if lemma.is_assumed {
    // A false lemma would prove anything, so a slip in typing one is worth looking for.
    if refutation(axioms, equation, limits.test_steps) is some(counterexample) {
      fail name.mistake("`{name.text}` is false: {counterexample}")
    }
  } else {
    outcome = decide(axioms, equation, limits)
    :proved(theorem) = outcome else fail name.mistake("`{name.text}` isn't proved ({outcome})")
    citations.record(name.text, theorem.proof)
  }

  axioms.lemmas[name.text] = equation
}

fn refutation(axioms: Axioms, equation: Equation, steps: Size) -> Counterexample? {
  var budget = Budget.new(steps)
  find_counterexample(axioms, equation, Effort { samples: steps, steps }, edit budget) catch _ {
    panic("the budget covers the whole effort")
  }
}
