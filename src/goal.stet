// What's left to prove at one point in a proof, and the ways in which it may be changed.

import ./axioms { Axioms, Constructor }
import ./proof { Place, Rule, Step }
import ./term { Equation, Premise, Term, Variable, sides_of }

// Says that the sides are equal wherever the premises, the hypothesis and the conditions hold.
pub data Goal {
  variables: List<Variable>,
  left: Term,
  right: Term,
  hypothesis: Hypothesis? = none,
  conditions: List<Condition> = [],
  premises: List<Premise> = [],
}

// The induction assumption: the equation holds if its variable is smaller than `whole`, whatever
// its other variables are. Only `whole` is in terms of the goal's variables.
pub data Hypothesis { equation: Equation, variable: Size, whole: Term }

// Which case a split is in.
pub data Condition { term: Term, value: Term }

// An equation with terms of a goal in place of its variables.
pub data Instance { left: Term, right: Term, premises: List<Premise> = [] }

// Why a proof is wrong.
pub type Flaw =
  | ill_typed
  | no_such_rule
  | no_such_condition
  | no_such_premise
  | not_smaller
  | premise_not_shown
  | sides_differ
  | no_contradiction
  | wrong_arguments
  | wrong_cases
  | no_parts
  | not_an_instance

internal fn Goal.of(equation: Equation) -> Goal {
  Equation { variables, left, right, premises } = equation
  Goal { variables, left, right, premises }
}

// The goal without its hypothesis and conditions.
pub fn Goal.equation(self) -> Equation {
  Equation { variables: @variables, left: @left, right: @right, premises: @premises }
}

// For showing. A proof keeps such premises, so that the others keep their numbers.
internal fn Goal.without_trivial_premises(self) -> Goal {
  Goal { ..self, premises: @premises.filter(each => not each.is_trivial()) }
}

// The sides of the premises that still say something.
internal fn Goal.nontrivial_premise_sides(self) -> List<Term> {
  sides_of(@premises.filter(each => not each.is_trivial()))
}

// Another goal, with the same assumptions.
internal fn Goal.with_sides(self, left: Term, right: Term) -> Goal { Goal { ..self, left, right } }

internal fn Goal.with_premise(self, premise: Premise) -> Goal {
  Goal { ..self, premises: @premises + [premise] }
}

// Takes a premise apart. Its parts come after the other premises.
internal fn Goal.with_parts(self, index: Size) -> Goal fails Flaw {
  premise = @premises.get(index) else fail :no_such_premise
  parts = premise.parts() else fail :no_parts
  Goal { ..self, premises: @premises[..index] + @premises[index + 1..] + parts }
}

// Starts an induction, whose hypothesis has the goal's premises. Its other assumptions are dropped,
// since they needn't hold for the smaller values that the new hypothesis is about.
internal fn Goal.with_induction(self, variable: Size) -> Goal {
  hypothesis = Hypothesis { equation: @equation(), variable, whole: :variable(variable) }
  Goal { variables: @variables, left: @left, right: @right, hypothesis, premises: @premises }
}

// The goal in the case where `subject` is made by this constructor, from new variables.
internal fn Goal.in_case(self, subject: Term, constructor: Constructor, names: [Text]) -> Goal {
  require names.size == constructor.fields.size

  value = constructor.pattern(@variables.size)
  parts =
    List.filled_by(names.size, i => Variable { name: names[i], type_name: constructor.fields[i] })
  earlier = @conditions.map(each => Condition {
    term: each.term.replace(subject, value),
    value: each.value.replace(subject, value),
  })

  Goal {
    variables: @variables + parts,
    left: @left.replace(subject, value),
    right: @right.replace(subject, value),
    hypothesis: @hypothesis.map(each => Hypothesis {
      ..each,
      whole: each.whole.replace(subject, value),
    }),
    conditions: earlier + [Condition { term: subject, value }],
    premises: @premises.map(each => each.replace(subject, value)),
  }
}

// This goal only follows from the result if the premises of the step's rule hold.
internal fn Goal.after(take self, axioms: Axioms, step: Step) -> Goal fails Flaw {
  Instance { left, right, .. } = @equal_terms(axioms, step.rule, step.values)
  if step.is_backward {
    @replaced(step.place, right, left)
  } else {
    @replaced(step.place, left, right)
  }
}

// Returns two terms that a rule shows to be equal, and the premises that it needs for that, if it
// may be used here with these values.
internal fn Goal.equal_terms(self, axioms: Axioms, rule: Rule, values: [Term]) -> Instance
    fails Flaw {
  // The hypothesis is only used on a part, which soundness/terms.stet shows is strictly smaller.
  claim if succeeds and rule is :hypothesis {
    @hypothesis is some(hypothesis)
      and values.get(hypothesis.variable) is some(part)
      and hypothesis.whole.has_part(part)
  }

  match rule {
    :definition(name, index) => {
      function = axioms.functions.get(name) else fail :no_such_rule
      @instance(axioms, function.equations.get(index) else fail :no_such_rule, values)
    }
    :lemma(name) => @instance(axioms, axioms.lemmas.get(name) else fail :no_such_rule, values)
    :hypothesis => {
      hypothesis = @hypothesis else fail :no_such_rule
      part = values.get(hypothesis.variable) else fail :ill_typed
      if not hypothesis.whole.has_part(part) { fail :not_smaller }
      @instance(axioms, hypothesis.equation, values)
    }
    :condition(index) => {
      condition = @conditions.get(index) else fail :no_such_condition
      Instance { left: condition.term, right: condition.value }
    }
    :premise(index) => {
      premise = @premises.get(index) else fail :no_such_premise
      Instance { left: premise.left, right: premise.right }
    }
  }
}

internal fn Goal.instance(self, axioms: Axioms, equation: Equation, values: [Term]) -> Instance
    fails Flaw {
  if not axioms.are_values_for(values, equation.variables, @variables) { fail :ill_typed }
  Instance {
    left: equation.left.substitute(values),
    right: equation.right.substitute(values),
    premises: equation.premises.map(each => each.substitute(values)),
  }
}

// Whether this is one of the goal's premises or conditions, just as it stands.
internal fn Goal.assumes(self, premise: Premise) -> Bool {
  @premises.has(premise)
    or @conditions.any(each => each.term == premise.left and each.value == premise.right)
}

internal fn Goal.replaced(take self, place: Place, from: Term, to: Term) -> Goal fails Flaw {
  match place {
    :left => Goal { ..self, left: @left.replace(from, to) }
    :right => Goal { ..self, right: @right.replace(from, to) }
    :condition(index) => {
      if index >= @conditions.size { fail :no_such_condition }
      var conditions = copy @conditions
      conditions[index].term = conditions[index].term.replace(from, to)
      Goal { ..self, conditions }
    }
    :premise_left(index) | :premise_right(index) => {
      if index >= @premises.size { fail :no_such_premise }
      var premises = copy @premises
      edit side = if place is :premise_left(_) {
        premises[index].left
      } else {
        premises[index].right
      }

      side = side.replace(from, to)
      Goal { ..self, premises }
    }
  }
}

internal fn Condition.is_impossible(self) -> Bool { @term.clashes_with(@value) }

pub fn Condition.show(self, variables: [Variable]) -> Text {
  "{@term.show(variables)} = {@value.show(variables)}"
}

Goal is Shown {
  fn text(self) -> Text {
    cases = @conditions.map(each => each.show(@variables))
    if cases.is_empty() { "{@equation()}" } else { "{@equation()}, when {cases.join(" and ")}" }
  }
}

table explanation(flaw: Flaw) -> Str {
  :ill_typed         => "a term has the wrong type, or uses a name that isn't declared"
  :no_such_rule      => "a step uses a definition, lemma or hypothesis that isn't there"
  :no_such_condition => "the goal has no such condition"
  :no_such_premise   => "the goal has no such premise"
  :not_smaller       => "the induction hypothesis is used on something that isn't a smaller part"
  :premise_not_shown => "a law is used without showing each of its premises"
  :sides_differ      => "the two sides aren't the same after the last step"
  :no_contradiction  => "the condition or premise isn't impossible"
  :wrong_arguments   => "the sides don't have the same symbol, with one proof for each argument"
  :wrong_cases       => "there isn't one case for each constructor, with a name for each field"
  :no_parts          => "the premise doesn't have the same constructor on both sides"
  :not_an_instance   => "the goal isn't an instance of the general theorem"
}

Flaw is Shown {
  fn text(self) -> Text { explanation(self) }
}
