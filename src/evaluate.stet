// Runs the user's functions. Only their definitions are used, and never a lemma.

import ./axioms { Axioms }
import ./budget { Budget, Limit }
import ./matching { find_values, match_left }
import ./syntax { max_term_depth }
import ./term { Term, substituted }

// Returns the value of a well-typed term, given a value for each of its variables. The result may
// share its parts, so pay for it before walking it.
pub fn evaluate(
  axioms: Axioms,
  term: Term,
  values: [Term],
  edit budget: Budget,
  depth: Size = 1,
) -> Term fails Limit {
  claim budget.follows(old budget, fails Limit.steps)
  claim if succeeds {
    result == evaluated(axioms, term, values, max_term_depth + 1 - depth)
  }

  budget.spend_steps(1)
  if depth > max_term_depth { fail :depth }
  match term {
    :variable(index) => values[index]
    :apply(symbol, arguments) => {
      var results = List<Term>()
      for argument in arguments.value {
        // allow(may-not-terminate): each call goes a level deeper, and the depth is limited.
        results.push(evaluate(axioms, argument, values, edit budget, depth + 1))
      }

      call = Term.of(symbol, results)
      :function(name) = symbol else return call
      for i, equation in axioms.functions[name].equations {
        invariant every each in axioms.functions[name].equations[..i] {
          match_left(each, call) is none
        }

        budget.spend_steps(1)
        if find_values(equation.left, call, equation.variables.size, edit budget) is some(bound) {
          spec levels = max_term_depth - depth
          prove call.arguments() == arguments.map(each => evaluated(axioms, each, values, levels))
          prove match_left(equation, call) == bound
          prove axioms.functions[name].equations.find_where(
            each => match_left(each, call) is not none
          ) == i
          prove evaluated(axioms, term, values, levels + 1)
            == evaluated(axioms, equation.right, bound, levels)
          return evaluate(axioms, equation.right, bound, edit budget, depth + 1)
        }
      }

      panic("a function covers every call")
    }
  }
}

// The same without a budget, for proofs. It leaves a term as it is once it's out of levels.
pub spec fn evaluated(axioms: Axioms, term: Term, values: [Term], levels: Int) -> Term {
  decreases max(levels, 0)

  if levels <= 0 { return substituted(term, values) }
  :apply(symbol, arguments) = term else return substituted(term, values)
  call = Term.apply(
    symbol,
    Frozen.of(arguments.map(each => evaluated(axioms, each, values, levels - 1))),
  )
  :function(name) = symbol else return call
  function = axioms.functions.get(name) else return call
  index = function.equations.find_where(each => match_left(each, call) is not none) else return call
  bound = match_left(function.equations[index], call) else return call
  evaluated(axioms, function.equations[index].right, bound, levels - 1)
}
