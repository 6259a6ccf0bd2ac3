# Notes

## Rules that must always hold
1. Every proof that I'm given passes the checker.
2. Every law that the checker passes is true, unless I've assumed a false one. It never lets a lemma or
   the induction assumption be used where its premises haven't been shown.
3. The induction assumption is used only on strictly smaller parts.
4. Every counterexample that I'm given makes all the premises hold and the two sides differ.
5. Running out of steps, even while showing a premise, is reported as unknown, and never as one of the
   other answers.
6. A function is accepted only if it has one result for every input, so my definitions can't
   contradict each other. It always ends, and the result is that of the first equation that matches.
7. A lemma is either listed as an assumption, or has a checked proof from other lemmas. No lemma rests
   on itself, either directly or through others.
8. A name leaves the list of assumptions only when I discharge it and the answer is proved. Every proof
   that passed the checker before that still passes afterwards.
9. Which line ending I use never changes what a text means.
10. An instance of a whole lemma, with its premises, is proved as it stands.

## Other rules
### Reading a text
- A text can't use `data`, `fn`, `lemma` or `assume` as a name, or give two lemmas one name.
- A function without parameters is called as `f()`. Its bare name is refused, and isn't a variable.
- A function's equation is refused if those above it leave it nothing to match. But a theory with too
  many cases is refused for that, even if counting on would have found such an equation, or a missing one.

### Answers
- The stuck goal is the first case of the outermost induction that no inner induction could finish. Its
  premises that have become `x = x` are left out.
- A type's cases come in the order that they were declared, except that the simplest comes first.
- A counterexample has as few constructors as possible, not counting each type's simplest one.

### Using lemmas
- A lemma is used in whichever direction makes a term simpler, however it was written. A function
  counts as simpler than those declared after it. If lemmas lead round in a loop, that side of the
  goal is simplified no further.
- Goals are unfolded by the definitions, so a lemma's sides are matched unfolded too, and the proof
  folds them back. A side isn't matched if it unfolds to a constructor, loses a variable, takes over
  10,000 steps, or can't be folded back.
- A lemma's premise gets no split or induction of its own. One that comes back larger while it's being
  shown, about the same function, has to do without lemmas that have premises, unless its arguments are
  terms that the goal already has.
- A lemma's variable that only its premises have is found from the goal's premises, cases and induction
  assumption, or from the other side of a premise, and never from another lemma.
- A lemma rests on each one that its proof cites anywhere, even needlessly, and on all that those rest
  on. A discharged assumption rests on what its new proof cites, and those that cited it now do too. A
  discharge doesn't try to prove again the lemmas that it leaves out.
