# Notes

## Open questions
- **Are "lemmas already proved" trusted?** The spec doesn't say where they were proved. A `lemma` is
  accepted only with a proof that the checker passes. One that was proved elsewhere is declared with
  `assume`, and is trusted.
- **Are types generic?** The spec doesn't ask for that, so they aren't: a list is a list of one type.

## Rules that must always hold
1. Every proof that I'm given passes the checker.
2. The checker never passes a proof of a false equation.
3. The induction assumption is used only on strictly smaller parts.
4. Every counterexample that I'm given really makes the two sides differ.
5. Running out of steps is reported as unknown, and never as one of the other answers.
6. A function is accepted only if it has one result for every input, so my definitions can't
   contradict each other.
