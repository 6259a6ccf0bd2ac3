// Tries the checks of a definition on drawn theories.

import random

import ../induction { Theory }
import ./helpers { draw_accepted_theory, theory_refusal }
import ./plain { Function, Plain, Run, Tree, binds, draw_types, tree_of }

// Returns what each of the equations that proofs may use makes of a call.
fn results_in(theory: Theory, function: Function, arguments: [Tree]) -> List<Tree> {
  equations = theory.definition(function.name) else panic("it was declared")
  equations.filter_map(equation => {
    var bound = Map<Text, Tree>()
    if not binds(tree_of(equation.left, equation.variables).parts, arguments, edit bound) {
      return none
    }

    tree_of(equation.right, equation.variables).filled_in(bound)
  })
}

type Coverage = accepted | incomplete | redundant

fn judge_coverage(seed: Int) -> Coverage {
  var rng = random.new(seed), plain = draw_types(edit rng)
  function = plain.draw_function(2, edit rng)
  plain.functions.push(function)
  calls = plain.all_shapes(function.parameters)
  chosen = calls.map(arguments => function.choose(arguments)?.0)
  if chosen.has(none) {
    expect theory_refusal(plain.source())?.message.starts_with("`f0` has no equation for") == true
    return :incomplete
  }

  if any i in 0..function.clauses.size { not chosen.has(i) } {
    expect theory_refusal(plain.source())?.message
      == "the equations above this one leave it nothing to match"
    return :redundant
  }

  theory = Theory.new(plain.source())
  for arguments in calls {
    (index, bound) = function.choose(arguments) else panic("it's complete")
    expect results_in(theory, function, arguments)
      == [function.clauses[index].right.filled_in(bound)]
  }

  :accepted
}

test "on any data types, a call has one equation, which agrees with its first matching clause" {
  verdicts = List.filled_by(1000, seed => judge_coverage(seed))
  for verdict in Coverage.all { expect verdicts.count(each => each == verdict) >= 100 }
}

test "coverage is judged rightly for new seeds too" (seed: u32) { _ = judge_coverage(seed) }

// Draws a theory that's accepted, and runs each of its functions on some values.
fn judge_termination(seed: Int) -> Plain {
  var rng = random.new(seed)
  plain = draw_accepted_theory(edit rng)
  for function in plain.functions {
    for _ in 0..20 {
      parts = function.parameters.map(kind => plain.draw_data(kind, rng.below(5), [], edit rng))
      var run = Run { plain }
      _ = run.value_of(Tree { name: function.name, parts }, Map()) catch halt {
        expect halt == :too_long
        continue
      }
    }
  }

  plain
}

fn calls(term: Tree, name: Str) -> Bool {
  term.name == name or term.parts.any(each => calls(each, name))
}

fn is_mutually_recursive(plain: Plain) -> Bool {
  plain.functions.any(one => plain.functions.any(other => {
    one.name != other.name
      and one.clauses.any(clause => calls(clause.right, other.name))
      and other.clauses.any(clause => calls(clause.right, one.name))
  }))
}

fn has_nested_recursion(plain: Plain) -> Bool {
  plain.functions.any(function => function.clauses.any(clause => {
    clause.right.name == function.name
      and clause.right.parts.any(each => calls(each, function.name))
  }))
}

test "an accepted function never comes back to itself without a smaller argument" {
  set_time_limit(120s)
  accepted = List.filled_by(300, seed => judge_termination(seed))

  // Refusing all recursion would pass too, so make sure that the hard kinds got through.
  expect accepted.count(each => is_mutually_recursive(each)) >= 25
  expect accepted.count(each => has_nested_recursion(each)) >= 10
}

test "termination is judged rightly for new seeds too" (seed: u32) { _ = judge_termination(seed) }

// Spoils one place in a well-typed pattern or term, by a value of another type or by a wrong number
// of arguments.
fn with_slip(plain: Plain, term: Tree, kind: Size, edit rng: random.Rng) -> Tree {
  var spoiled = copy term
  if not term.parts.is_empty() and rng.below(3) > 0 {
    i = rng.below(term.parts.size)
    spoiled.parts[i] = with_slip(plain, term.parts[i], kinds_under(plain, term.name)[i], edit rng)
  } else if plain.types.size > 1 and rng.below(2) == 0 {
    other = (kind + 1 + rng.below(plain.types.size - 1)) % plain.types.size
    spoiled = plain.draw_data(other, 1, [], edit rng)
  } else if term.parts.is_empty() or rng.below(2) == 0 {
    spoiled.parts.push(plain.draw_data(0, 0, [], edit rng))
  } else {
    _ = spoiled.parts.pop()
  }

  spoiled
}

fn kinds_under(plain: Plain, name: Str) -> List<Size> {
  plain.functions.first_where(each => each.name == name)?.parameters
    else plain.types.flat_map(each => each).first_where(each => each.name == name)?.fields
    else panic("only constructors and calls have arguments")
}

test "a slip of types anywhere in a definition is refused" (seed: u32) {
  var rng = random.new(seed)
  plain = draw_accepted_theory(edit rng)
  for _ in 0..10 {
    var spoiled = copy plain
    edit function = spoiled.functions[rng.below(plain.functions.size)]
    edit clause = function.clauses[rng.below(function.clauses.size)]
    i = rng.below(clause.patterns.size * 2)
    if i < clause.patterns.size {
      clause.patterns[i] = with_slip(plain, clause.patterns[i], function.parameters[i], edit rng)
    } else {
      clause.right = with_slip(plain, clause.right, function.result, edit rng)
    }

    message =
      theory_refusal(spoiled.source())?.message else panic("it was accepted:\n{spoiled.source()}")
    expect ["is of type", "` takes ", "there's no function"].any(each => message.contains(each))
  }
}
