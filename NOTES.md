# Notes

## Open questions
- **Are "lemmas already proved" trusted?** The spec doesn't say where they were proved. A `lemma` is
  accepted only with a proof that the checker passes. One that was proved elsewhere is declared with
  `assume`, and is trusted.
- **Are types generic?** The spec doesn't ask for that, so they aren't: a list is a list of one type.
- **Should an `assume` that couldn't be tested be refused?** It's accepted, since a fact may be assumed
  just because it's too costly to run. So `eq(add(N, Z), Z) = True` gets in if N is a numeral of 510,
  whose one sample goes too deep. So does a claim that no tree has over 8 nodes, since `test_steps`
  runs out first. Proving either gives a stuck goal, which for the first is `False = True`.
- **Should checking have a limit?** The spec only limits the search, so it has none. A hand-made proof
  can double its goal at each step, and 24 such steps take 3 s. A definition that shuffles 12 arguments
  and recurses on no fixed one takes over 30 s, as does a table of 20 rules on separate pairs of
  arguments. The alternative is to charge these to `steps`, and refuse what runs out.
- **Should the checker look at a proof's names?** It doesn't, since they're only for show. A theorem
  from elsewhere can put any text in a variable's name, and `explain` prints it.

## Rules that must always hold
1. Every proof that I'm given passes the checker.
2. The checker never passes a proof of a false equation, unless I've assumed a false one.
3. The induction assumption is used only on strictly smaller parts.
4. Every counterexample that I'm given really makes the two sides differ.
5. Running out of steps is reported as unknown, and never as one of the other answers.
6. A function is accepted only if it has one result for every input, so my definitions can't
   contradict each other.
7. A lemma is either listed as an assumption, or has a checked proof from the lemmas before it.

## Other rules
- Reaching `inductions` or `splits` gives a stuck goal, and not unknown, as does a hunt for a
  counterexample that uses up `test_steps`. Those limits say what to try, and `steps` cuts it short.
- The stuck goal is the first case of the outermost induction that no inner induction could finish.
- A counterexample has as few constructors as possible, not counting each type's simplest one. A
  sample whose evaluation goes over 1000 levels deep is skipped. The hunt ends at one that has over
  1000 constructors, not counting the parts that are their type's simplest value.
- A lemma is used in whichever direction makes a term simpler, however it was written. A function
  counts as simpler than those declared after it. If lemmas lead round in a loop, that side of the
  goal is simplified no further.
- Goals are unfolded by the definitions, so a lemma's sides are matched unfolded too, and the proof
  folds them back. A side isn't matched if it unfolds to a constructor, loses a variable, takes over
  10,000 steps, or can't be folded back. An instance of a whole lemma is proved as it stands.
- A type's cases come in the order that they were declared, except that the simplest comes first.
- A text can't nest terms over 1000 deep, or use `data`, `fn`, `lemma` or `assume` as a name.
- A function without parameters is called as `f()`. Its bare name is refused, and isn't a variable.
- An equation between two bare variables is refused, since nothing gives their type.
- A function's equation is refused if those above it leave it nothing to match.
- A lemma's name can't be used twice.
