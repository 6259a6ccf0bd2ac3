// Helpers for the tests that use the package as a user does. See src/samples.tests for the others.

import random

import ../induction { Limits, SourceError, Theory }
import ../src/samples { terminates }
import ./plain { Plain, draw_theory }

// Allows no inductions, and none of the splits that are counted.
pub const rewriting_only = Limits { inductions: 0, splits: 0 }

// Returns why a theory is refused, if it is.
pub fn theory_refusal(source: Str) -> SourceError? {
  _ = Theory.new(source) catch error { return error }
  none
}

// Returns what's printed if a law is refused in this theory.
pub fn law_refusal(source: Str, law: Str) -> Text? {
  theory = Theory.new(source)
  _ = theory.prove(law) catch error { return "{error}" }
  none
}

pub fn draw_accepted_theory(edit rng: random.Rng) -> Plain {
  draw_theory(edit rng, plain => terminates(plain.source()))
}
