// Looks for values on which an equation's premises hold and its sides differ, from the smallest up.
//
// A sample has a value for each variable. Its weight is the number of its constructors that aren't
// their type's simplest, so Z weighs 0, S(S(Z)) weighs 2, and Cons(S(Z), Nil) weighs 2.

import ./axioms { Axioms, Constructor }
import ./budget { Budget, Limit }
import ./evaluate { evaluate, evaluated }
import ./syntax { max_term_depth }
import ./term { Equation, Term }

// A value for each of the equation's variables, and what each side then comes to.
pub data Counterexample { equation: Equation, values: List<Term>, left: Term, right: Term }

Counterexample is Shown {
  fn text(self) -> Text {
    sides = "the left side is {@left.show([])} and the right side is {@right.show([])}"
    if @values.is_empty() { return sides }
    bindings =
      List.filled_by(@values.size, i => "{@equation.variables[i].name} = {@values[i].show([])}")
    "when {bindings.join(", ")}, {sides}"
  }
}

// The values have the variables' types, the sides of each premise evaluate to the same term, and
// the equation's own sides evaluate to different constructor terms.
pub spec fn refutes(axioms: Axioms, equation: Equation, found: Counterexample) -> Bool {
  found.equation == equation
    and axioms.are_values_for(found.values, equation.variables, [])
    and (every each in equation.premises {
      evaluated(axioms, each.left, found.values, max_term_depth)
        == evaluated(axioms, each.right, found.values, max_term_depth)
    })
    and found.left == evaluated(axioms, equation.left, found.values, max_term_depth)
    and found.right == evaluated(axioms, equation.right, found.values, max_term_depth)
    and found.left.is_value()
    and found.right.is_value()
    and found.left != found.right
}

// How hard to look. No search could try every value, so reaching either limit is a normal end.
pub data Effort { samples: Size, steps: Size }

// A part of a sample that weighs nothing is chosen whole, so a large value can still be cheap.
type Choice = made_by(read Constructor) | simplest(Str)

type Hunt {
  axioms: read Axioms,
  equation: read Equation,
  samples_left: Size,
  holes: List<Str>,  // The types of the values that are still to be chosen, with the next one last.
  chosen: List<Choice> = [],  // The sample so far, in prefix order.
  simplest_values: Map<Text, Term> = Map(),
}
  claim every method {
    identical(@axioms, old @axioms) and identical(@equation, old @equation)
  }

pub fn find_counterexample(
  axioms: Axioms,
  equation: Equation,
  effort: Effort,
  edit budget: Budget,
) -> Counterexample? fails Limit {
  claim budget.follows(old budget, fails Limit.steps)
  claim if succeeds and result is some(found) { refutes(axioms, equation, found) }

  // A hunt that runs out only passes for one that found nothing if it had its whole share.
  claim if succeeds and Hunt.run failed Limit.steps {
    budget.steps_left == old budget.steps_left - effort.steps
  }

  budget.lend(effort.steps, (edit share) => {
    holes = equation.variables.map(each => each.type_name[..]).reversed()
    var hunt = Hunt { axioms, equation, samples_left: effort.samples, holes }
    hunt.run(edit share) catch _ { none }
  })
}

fn Hunt.run(edit self, edit budget: Budget) -> Counterexample? {
  claim budget.follows(old budget, fails Limit.steps)
  claim if succeeds and result is some(found) { refutes(@axioms, @equation, found) }

  var weight: Size = 0
  loop {
    samples_before = @samples_left
    if @fill(weight, @holes.size, edit budget) is some(found) { return found }

    // If no sample has this weight, then none is heavier.
    if @samples_left == samples_before { return none }
    weight += 1
  }
}

// Tries each way of filling the holes that adds exactly this much weight, and puts some of it in
// one of the next `candidates` holes.
fn Hunt.fill(
  edit self,
  weight: Size,
  candidates: Size,
  edit budget: Budget,
  depth: Size = 1,
) -> Counterexample? {
  claim budget.follows(old budget, fails Limit.steps)
  claim if succeeds and result is some(found) { refutes(@axioms, @equation, found) }

  if @samples_left == 0 { return none }
  budget.spend_steps(1)
  if depth > max_term_depth { fail Limit.depth }
  if weight == 0 { return @try_sample(edit budget) }

  // Each candidate in turn, from the last, is the first hole to get any weight.
  passed = @holes.split_off(@holes.size - candidates)
  for hole in reverse passed { @chosen.push(:simplest(hole)) }

  axioms = @axioms
  for hole in passed {
    _ = @chosen.pop()
    other_holes = @holes.size
    for position, constructor in axioms.types[hole] {
      @chosen.push(:made_by(constructor))
      for field in reverse constructor.fields { @holes.push(field) }

      // The simplest constructor weighs nothing, so one of its own fields has to.
      (rest, next) = if position == 0 {
        (weight, constructor.fields.size)
      } else {
        (weight - 1, @holes.size)
      }

      // allow(may-not-terminate): each call goes a level deeper, and the depth is limited.
      if @fill(rest, next, edit budget, depth + 1) is some(found) { return found }
      @holes.truncate(other_holes)
      _ = @chosen.pop()
    }

    @holes.push(hole)
  }

  none
}

// The holes that are left get their simplest values.
fn Hunt.try_sample(edit self, edit budget: Budget) -> Counterexample? {
  claim budget.follows(old budget, fails Limit.steps)
  claim if succeeds and result is some(found) { refutes(@axioms, @equation, found) }

  @samples_left -= 1
  var values = List<Term>()
  for hole in @holes {
    values.push(simplest_value(@axioms, hole, edit @simplest_values, edit budget))
  }

  for choice in reverse @chosen {
    match choice {
      :simplest(hole) =>
        values.push(simplest_value(@axioms, hole, edit @simplest_values, edit budget))
      :made_by(constructor) => {
        fields = values.split_off(values.size - constructor.fields.size).reversed()
        values.push(Term.of(:constructor(constructor.name), fields))
      }
    }
  }

  values.reverse()

  // Another sample of this weight may not go so deep.
  compare_sides(@axioms, @equation, values, edit budget) catch :depth { none }
}

// The result may share its parts, so pay for it before walking it.
fn simplest_value(
  axioms: Axioms,
  type_name: Str,
  edit known: Map<Text, Term>,
  edit budget: Budget,
  depth: Size = 1,
) -> Term fails Limit {
  claim budget.follows(old budget, fails Limit.steps)

  budget.spend_steps(1)
  if known.get(type_name) is some(value) { return value }
  if depth > max_term_depth { fail :depth }
  constructor = axioms.types[type_name][0]
  var fields = List<Term>()
  for field in constructor.fields {
    // allow(may-not-terminate): each call goes a level deeper, and the depth is limited.
    fields.push(simplest_value(axioms, field, edit known, edit budget, depth + 1))
  }

  value = Term.of(:constructor(constructor.name), fields)
  known[type_name] = value
  value
}

fn compare_sides(
  axioms: Axioms,
  equation: Equation,
  values: [Term],
  edit budget: Budget,
) -> Counterexample? fails Limit {
  claim budget.follows(old budget, fails Limit.steps)
  claim if succeeds and result is some(found) { refutes(axioms, equation, found) }

  for i, premise in equation.premises {
    invariant budget.follows(old budget, false)
    invariant every each in equation.premises[..i] {
      evaluated(axioms, each.left, values, max_term_depth)
        == evaluated(axioms, each.right, values, max_term_depth)
    }

    (one, other) = evaluate_both(axioms, premise.left, premise.right, values, edit budget)
    if one != other { return none }
  }

  (left, right) = evaluate_both(axioms, equation.left, equation.right, values, edit budget)
  if left == right { return none }
  for value in values { budget.spend_steps_walking(value) }
  if not (left.is_value()
      and right.is_value()
      and axioms.are_values_for(values, equation.variables, [])) {
    panic("samples are well typed, and evaluate to values")
  }

  Counterexample { equation, values, left, right }
}

fn evaluate_both(
  axioms: Axioms,
  left: Term,
  right: Term,
  values: [Term],
  edit budget: Budget,
) -> (Term, Term) fails Limit {
  claim budget.follows(old budget, fails Limit.steps)
  claim if succeeds {
    result.0 == evaluated(axioms, left, values, max_term_depth)
      and result.1 == evaluated(axioms, right, values, max_term_depth)
  }

  one = evaluate(axioms, left, values, edit budget)
  other = evaluate(axioms, right, values, edit budget)
  budget.spend_steps_walking(one)
  budget.spend_steps_walking(other)
  (one, other)
}
