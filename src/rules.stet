// Prepares a theory's lemmas for one search, by unfolding them as a goal would be.

import ./axioms { Axioms }
import ./budget { Budget, Limit }
import ./rewrite { Rewrite, unfolded }
import ./term { Equation, Term, sides_of }

// A theory, with its lemmas made ready for rewriting.
pub type Rules {
  pub readonly axioms: read Axioms,
  pub readonly triggers: List<Trigger>,
  // For each lemma with premises, what those look like as they're written and as they unfold.
  pub readonly clues: Map<Text, List<Term>>,
}

// What one side of a lemma looks like in a goal, where the definitions have already been applied.
pub data Trigger {
  name: Str,
  lemma: read Equation,
  is_backward: Bool,
  pattern: Term,
  unfolding: List<Rewrite>,
}

// A side that takes more steps than this to unfold is left as it's written.
const unfolding_steps = 10_000

pub fn Rules.new(axioms: Axioms, edit budget: Budget) -> Rules fails Limit {
  claim budget.follows(old budget, fails Limit.steps)

  var triggers = List<Trigger>(), clues = Map<Text, List<Term>>()
  for name, lemma in axioms.lemmas {
    if not lemma.premises.is_empty() {
      var sides = sides_of(lemma.premises)
      for side in sides_of(lemma.premises) {
        sides.push(briefly_unfolded(axioms, side, edit budget).0)
      }

      clues[name] = clues_in(sides)
    }

    for (is_backward, side) in [(false, lemma.left), (true, lemma.right)] {
      (pattern, unfolding) = briefly_unfolded(axioms, side, edit budget)

      // Data can't get any simpler, and the other side may be costly to unfold. A bare variable
      // would also match terms of other types.
      if pattern.is_free_of_calls() { continue }

      // Folding a constructor back into a call would hide it from the functions around it.
      if pattern is :apply(:constructor(_), _) and side is :apply(:function(_), _) { continue }

      // Nor can a variable that was lost be folded back.
      if not variables_in(pattern).has_all(variables_in(side)) { continue }

      triggers.push(Trigger { name, lemma, is_backward, pattern, unfolding })
    }
  }

  Rules { axioms, triggers, clues }
}

fn variables_in(term: Term) -> Set<Term> {
  Set.of(term.subterms().filter(each => each is :variable(_)))
}

fn briefly_unfolded(axioms: Axioms, side: Term, edit budget: Budget) -> (Term, List<Rewrite>)
    fails Limit {
  claim budget.follows(old budget, fails Limit.steps)

  budget.lend(unfolding_steps, (edit share) => {
    unfolded(axioms, side, edit share) catch _ { (side, []) }
  })
}

// The patterns to look for among a goal's known terms. A call inside a side counts too, since a
// goal that assumed `and(p(x), q(x)) = True` is split into one that knows p(x) and q(x).
pub fn clues_in(sides: [Term]) -> List<Term> {
  var clues = Set.of(sides.filter(each => each is not :variable(_)))
  for side in sides {
    clues.extend(side.subterms().filter(each => each is :apply(:function(_), _)))
  }

  clues.keys()
}
