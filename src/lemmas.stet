// Admits the lemmas that are written in a theory's source.

import ./axioms { Axioms }
import ./budget { Budget }
import ./counterexample { Counterexample, Effort, find_counterexample }
import ./decide { Limits, decide }
import ./declare { declared_twice }
import ./resolve { resolve_claim }
import ./syntax { LemmaSyntax, Mistake }
import ./term { Equation }

pub fn declare_lemma(edit axioms: Axioms, lemma: LemmaSyntax, limits: Limits) fails Mistake {
  name = lemma.name
  if axioms.lemmas.has(name.text) { fail declared_twice(name) }
  equation = resolve_claim(axioms, lemma.sides)
  if lemma.is_assumed {
    // A false lemma would prove anything, so a slip in typing one is worth looking for.
    if refutation(axioms, equation, limits.test_steps) is some(counterexample) {
      fail name.mistake("`{name.text}` is false: {counterexample}")
    }
  } else {
    outcome = decide(axioms, equation, limits)
    if outcome is not :proved(_) { fail name.mistake("`{name.text}` isn't proved ({outcome})") }
  }

  axioms.lemmas[name.text] = equation
}

fn refutation(axioms: Axioms, equation: Equation, steps: Size) -> Counterexample? {
  var budget = Budget.new(steps)
  find_counterexample(axioms, equation, Effort { samples: steps, steps }, edit budget) catch _ {
    panic("the budget covers the whole effort")
  }
}
