// Proof trees. They're plain data that anyone can build, so only the checker can say whether one
// is right. A proof doesn't store its goals, since the checker works them out for itself.

import ./term { Equation, Term }

pub data Theorem { equation: Equation, proof: Proof }

// Rewrites the goal by each step in turn, and then finishes it.
pub data Proof { steps: List<Step> = [], ending: Ending }

// Puts `values` for the variables of the rule's equation, and then replaces every occurrence of its
// left side by its right, in one part of the goal.
pub data Step { place: Place, rule: Rule, values: List<Term>, is_backward: Bool = false }

// A goal's conditions are numbered from 0, with one for each split since the last induction.
pub type Place = left | right | condition(Size)

pub type Rule =
  | definition(Text, Size)  // A function's name, and the position of one of its equations.
  | lemma(Text)
  | hypothesis
  | condition(Size)

pub type Ending =
  | same                           // The two sides are the same term.
  | contradiction(Size)            // This condition equates different constructors.
  | arguments(List<Proof>)         // The sides have the same symbol, and equal arguments.
  | cases(Term, List<Case>)        // The term has one constructor or another.
  | induction(Size, List<Case>)    // The same for a variable, assuming the goal for its parts.
  | instance(Theorem, List<Term>)  // The goal is a more general theorem, at these values.

// The constructor's fields become new variables, which go at the end of the goal's. Their names are
// only for show.
pub data Case { constructor: Text, names: List<Text>, proof: Proof }
