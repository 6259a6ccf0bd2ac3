// Tries the checks of a definition on drawn theories.

import random

import ../induction { Term, Theory, Variable }
import ./plain { Function, Plain, Tree, binds, draw_types }

fn refusal(plain: Plain) -> Text? {
  _ = Theory.new(plain.source()) catch error { return error.message }
  none
}

fn tree_of(term: Term, variables: [Variable]) -> Tree {
  match term {
    :variable(index) => Tree { name: variables[index].name }
    :apply(symbol, arguments) => Tree {
      name: symbol.text(),
      parts: arguments.map(each => tree_of(each, variables)),
    }
  }
}

// Returns what each of the equations that proofs may use makes of a call.
fn results_in(theory: Theory, function: Function, arguments: [Tree]) -> List<Tree> {
  equations = theory.definition(function.name) else panic("it was declared")
  equations.filter_map(equation => {
    var bound = Map<Text, Tree>()
    if not binds(tree_of(equation.left, equation.variables).parts, arguments, edit bound) {
      return none
    }

    tree_of(equation.right, equation.variables).filled_in(bound)
  })
}

type Coverage = accepted | incomplete | redundant

fn judge_coverage(seed: Int) -> Coverage {
  var rng = random.new(seed), plain = draw_types(edit rng)
  function = plain.draw_function(2, edit rng)
  plain.functions.push(function)
  calls = plain.all_shapes(function.parameters)
  chosen = calls.map(arguments => function.choose(arguments)?.0)
  if chosen.has(none) {
    expect refusal(plain)?.starts_with("`f0` has no equation for") == true
    return :incomplete
  }

  if any i in 0..function.clauses.size { not chosen.has(i) } {
    expect refusal(plain) == "the equations above this one leave it nothing to match"
    return :redundant
  }

  theory = Theory.new(plain.source())
  for arguments in calls {
    (index, bound) = function.choose(arguments) else panic("it's complete")
    expect results_in(theory, function, arguments)
      == [function.clauses[index].right.filled_in(bound)]
  }

  :accepted
}

test "on any data types, a call has one equation, which agrees with its first matching clause" {
  verdicts = List.filled_by(1000, seed => judge_coverage(seed))
  for verdict in Coverage.all { expect verdicts.count(each => each == verdict) >= 100 }
}

test "coverage is judged rightly for new seeds too" (seed: u32) { _ = judge_coverage(seed) }
