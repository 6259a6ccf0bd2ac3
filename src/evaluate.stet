// Runs the user's functions. Only their definitions are used, and never a lemma.

import ./axioms { Axioms }
import ./budget { Budget, Limit }
import ./matching { match_left }
import ./syntax { max_term_depth }
import ./term { Term }

// Returns the value of a well-typed term, given a value for each of its variables. The result may
// share its parts, so pay for it before walking it.
pub fn evaluate(
  axioms: Axioms,
  term: Term,
  values: [Term],
  edit budget: Budget,
  depth: Size = 1,
) -> Term fails Limit {
  budget.spend(1)
  if depth > max_term_depth { fail :depth }
  match term {
    :variable(index) => values[index]
    :apply(symbol, arguments) => {
      var evaluated = List<Term>()
      for argument in arguments.value {
        evaluated.push(evaluate(axioms, argument, values, edit budget, depth + 1))
      }

      call = Term.of(symbol, evaluated)
      :function(name) = symbol else return call
      for equation in axioms.functions[name].equations {
        budget.spend(1)
        if match_left(equation, call) is some(bound) {
          return evaluate(axioms, equation.right, bound, edit budget, depth + 1)
        }
      }

      panic("a function covers every call")
    }
  }
}
