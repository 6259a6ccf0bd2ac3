// Proof trees. They're plain data that anyone can build, so only the checker can say whether one
// is right. A proof doesn't store its goals, since the checker works them out for itself.

import ./term { Equation, Premise, Term }

pub data Theorem { equation: Equation, proof: Proof }

// Rewrites the goal by each step in turn, and then finishes it.
pub data Proof { steps: List<Step> = [], ending: Ending }

// Puts `values` for the variables of the rule's equation, and then replaces every occurrence of its
// left side by its right, in one part of the goal.
pub data Step {
  place: Place,
  rule: Rule,
  values: List<Term>,
  is_backward: Bool = false,
  // A proof of each of the rule's premises at those values, from what the goal assumes.
  premises: List<Proof> = [],
}

// A goal's conditions are numbered from 0, with one for each split since the last induction. Its
// premises are numbered separately.
pub type Place = left | right | condition(Size) | premise_left(Size) | premise_right(Size)

pub type Rule =
  | definition(Text, Size)  // A function's name, and the position of one of its equations.
  | lemma(Text)
  | hypothesis
  | condition(Size)
  | premise(Size)

pub type Ending =
  | same                         // The two sides are the same term.
  | contradiction(Size)          // This condition equates different constructors.
  | arguments(List<Proof>)       // The sides have the same symbol, and equal arguments.
  | cases(Term, List<Case>)      // The term has one constructor or another.
  | induction(Size, List<Case>)  // The same for a variable, assuming the goal for its parts.
  // The goal is a more general theorem, at these values. Each of the theorem's premises is then one
  // of the goal's premises or conditions.
  | instance(Theorem, List<Term>)
  // This premise equates different constructors, or a variable or call with a term built around it.
  | impossible_premise(Size)
  // This premise has the same constructor on both sides, and gives way to one for each argument.
  | parts(Size, Proof)
  // The first proof shows another premise, and the second has it as its last.
  | also(Premise, Proof, Proof)

// The constructor's fields become new variables, which go at the end of the goal's. Their names are
// only for show.
pub data Case { constructor: Text, names: List<Text>, proof: Proof }
