// Looks for values on which the sides of an equation differ, starting from the smallest.
//
// A sample has a value for each variable. Its weight is the number of its constructors that aren't
// their type's simplest, so Z weighs 0, S(S(Z)) weighs 2, and Cons(S(Z), Nil) weighs 2.

import ./axioms { Axioms, Constructor }
import ./budget { Budget, Limit }
import ./evaluate { evaluate, evaluated }
import ./syntax { max_term_depth }
import ./term { Equation, Term }

// A value for each of the equation's variables, and what each side then comes to.
pub data Counterexample { equation: Equation, values: List<Term>, left: Term, right: Term }

Counterexample is Shown {
  fn text(self) -> Text {
    sides = "the left side is {@left.show([])} and the right side is {@right.show([])}"
    if @values.is_empty() { return sides }
    bindings =
      List.filled_by(@values.size, i => "{@equation.variables[i].name} = {@values[i].show([])}")
    "when {bindings.join(", ")}, {sides}"
  }
}

// The values have the variables' types, and the sides evaluate to different constructor terms.
pub spec fn refutes(axioms: Axioms, equation: Equation, found: Counterexample) -> Bool {
  found.equation == equation
    and axioms.are_values_for(found.values, equation.variables, [])
    and found.left == evaluated(axioms, equation.left, found.values, max_term_depth)
    and found.right == evaluated(axioms, equation.right, found.values, max_term_depth)
    and found.left.is_value()
    and found.right.is_value()
    and found.left != found.right
}

// How hard to look. No search could try every value, so reaching either limit is a normal end.
pub data Effort { samples: Size, steps: Size }

type Hunt {
  axioms: read Axioms,
  equation: read Equation,
  samples_left: Size,
  holes: List<Str>,  // The types of the values that are still to be chosen, with the next one last.
  chosen: List<read Constructor> = [],  // The sample so far, in prefix order.
  has_heavier_samples: Bool = true,
}
  claim every method {
    identical(@axioms, old @axioms) and identical(@equation, old @equation)
  }

pub fn find_counterexample(
  axioms: Axioms,
  equation: Equation,
  effort: Effort,
  edit budget: Budget,
) -> Counterexample? fails Limit {
  claim budget.follows(old budget, fails Limit.steps)
  claim if succeeds and result is some(found) { refutes(axioms, equation, found) }

  // A hunt that runs out only passes for one that found nothing if it had its whole share.
  claim if succeeds and Hunt.run failed Limit.steps {
    budget.steps_left == old budget.steps_left - effort.steps
  }

  budget.lend(effort.steps, (edit share) => {
    holes = equation.variables.map(each => each.type_name[..]).reversed()
    var hunt = Hunt { axioms, equation, samples_left: effort.samples, holes }
    hunt.run(edit share) catch _ { none }
  })
}

fn Hunt.run(edit self, edit budget: Budget) -> Counterexample? {
  claim budget.follows(old budget, fails Limit.steps)
  claim if succeeds and result is some(found) { refutes(@axioms, @equation, found) }

  var weight: Size = 0
  while @has_heavier_samples and @samples_left > 0 {
    @has_heavier_samples = false
    if @fill(weight, edit budget) is some(found) { return found }
    weight += 1
  }

  none
}

// Tries each way of filling the holes that adds exactly this much weight.
fn Hunt.fill(edit self, weight: Size, edit budget: Budget) -> Counterexample? {
  claim budget.follows(old budget, fails Limit.steps)
  claim if succeeds and result is some(found) { refutes(@axioms, @equation, found) }

  budget.spend(1)
  if @chosen.size > max_term_depth { fail Limit.depth }
  hole = @holes.pop() else return if weight == 0 { @try_sample(edit budget) } else { none }
  axioms = @axioms
  other_holes = @holes.size
  for position, constructor in axioms.types[hole] {
    cost = if position == 0 { 0 } else { 1 }
    if cost > weight or @samples_left == 0 {
      @has_heavier_samples = true
      break
    }

    @chosen.push(constructor)
    for field in reverse constructor.fields { @holes.push(field) }

    // allow(may-not-terminate): each level adds to `chosen`, whose size is limited.
    if @fill(weight - cost, edit budget) is some(found) { return found }
    @holes.truncate(other_holes)
    _ = @chosen.pop()
  }

  @holes.push(hole)
  none
}

fn Hunt.try_sample(edit self, edit budget: Budget) -> Counterexample? {
  claim budget.follows(old budget, fails Limit.steps)
  claim if succeeds and result is some(found) { refutes(@axioms, @equation, found) }

  @samples_left -= 1
  var values = List<Term>()
  for constructor in reverse @chosen {
    fields = values.split_off(values.size - constructor.fields.size).reversed()
    values.push(Term.of(:constructor(constructor.name), fields))
  }

  values.reverse()

  // Another sample of this weight may not go so deep.
  compare_sides(@axioms, @equation, values, edit budget) catch :depth { none }
}

fn compare_sides(
  axioms: Axioms,
  equation: Equation,
  values: [Term],
  edit budget: Budget,
) -> Counterexample? fails Limit {
  claim budget.follows(old budget, fails Limit.steps)
  claim if succeeds and result is some(found) { refutes(axioms, equation, found) }

  left = evaluate(axioms, equation.left, values, edit budget)
  right = evaluate(axioms, equation.right, values, edit budget)
  budget.pay_for(left)
  budget.pay_for(right)
  if left == right { return none }
  if not (left.is_value()
      and right.is_value()
      and axioms.are_values_for(values, equation.variables, [])) {
    panic("samples are well typed, and evaluate to values")
  }

  Counterexample { equation, values, left, right }
}
