// Writes out a proof for a person, with the goal after each step.

import ./axioms { Axioms }
import ./checker
import ./goal { Condition, Flaw, Goal }
import ./proof { Case, Proof, Rule, Step, Theorem }
import ./term { Term }

type Page { axioms: read Axioms, text: Text = "" }

// A wrong proof isn't written out, since it would look as convincing as a right one.
pub fn explain(axioms: Axioms, theorem: Theorem) -> Text fails Flaw {
  checker.check(axioms, theorem)
  var page = Page { axioms }
  page.add_theorem(theorem, 0)
  page.text
}

fn Page.add_theorem(edit self, theorem: Theorem, level: Size) fails Flaw {
  @add_line(level, "{theorem.equation}")
  @add_proof(Goal.of(theorem.equation), theorem.proof, level)
}

// Starts with the sides alone, since the premises are those that were already in force.
fn Page.add_subproof(edit self, goal: Goal, proof: Proof, level: Size) fails Flaw {
  @add_line(level, sides(goal))
  @add_proof(goal, proof, level)
}

fn Page.add_proof(edit self, take start: Goal, proof: Proof, level: Size) fails Flaw {
  var goal = start
  for step in proof.steps { @add_step(edit goal, step, level) }

  match proof.ending {
    :same => {}
    :contradiction(index) =>
      @add_line(level, "but {shown(goal, goal.conditions[index])} is impossible")
    :arguments(proofs) => {
      @add_line(level, "argument by argument:")
      for i, inner in proofs {
        @add_subproof(
          goal.with_sides(goal.left.arguments()[i], goal.right.arguments()[i]),
          inner,
          level + 1,
        )
      }
    }
    :cases(subject, cases) => {
      @add_line(level, "by cases on {subject.show(goal.variables)}:")
      @add_cases(goal, subject, cases, level)
    }
    :induction(variable, cases) => {
      @add_line(level, "by induction on {goal.variables[variable].name}:")
      @add_cases(goal.with_induction(variable), :variable(variable), cases, level)
    }
    :instance(theorem, _) => {
      @add_line(level, "as an instance of:")
      @add_theorem(theorem, level + 1)
    }
    :impossible_premise(index) => @add_line(level, "but {premise_at(goal, index)} is impossible")
    :parts(index, rest) => {
      next = goal.with_parts(index)
      for part in goal.premises.size - 1..next.premises.size {
        @add_line(level, "so {premise_at(next, part)}  by {premise_at(goal, index)}")
      }

      @add_proof(next, rest, level)
    }
    :also(premise, reason, rest) => {
      @add_line(level, "also {premise.show(goal.variables)}, since:")
      @add_subproof(goal.with_sides(premise.left, premise.right), reason, level + 1)
      @add_proof(goal.with_premise(premise), rest, level)
    }
  }
}

fn Page.add_step(edit self, edit goal: Goal, step: Step, level: Size) fails Flaw {
  next = goal.after(@axioms, step)
  changed = match step.place {
    :left | :right => sides(next)
    :condition(index) => "so {shown(next, next.conditions[index])}"
    :premise_left(index) | :premise_right(index) => "so {premise_at(next, index)}"
  }

  since = if step.premises.is_empty() { "" } else { ", since:" }
  @add_line(level, "{changed}  by {citation(goal, step.rule)}{since}")
  for i, needed in goal.equal_terms(@axioms, step.rule, step.values).premises {
    @add_subproof(goal.with_sides(needed.left, needed.right), step.premises[i], level + 1)
  }

  goal = next
}

fn Page.add_cases(edit self, goal: Goal, subject: Term, cases: [Case], level: Size) fails Flaw {
  axioms = @axioms
  type_name = axioms.type_of(subject, goal.variables) else panic("the checker passed this split")
  for i, case in cases {
    inner = goal.in_case(subject, axioms.types[type_name][i], case.names)
    @add_line(level + 1, "case {shown(inner, inner.conditions[goal.conditions.size])}:")
    @add_line(level + 2, "{inner.without_trivial_premises().equation()}")
    @add_proof(inner, case.proof, level + 2)
  }
}

fn Page.add_line(edit self, level: Size, line: Str) { @text.add("{"  ".repeat(level)}{line}\n") }

fn citation(goal: Goal, rule: Rule) -> Text {
  match rule {
    :definition(name, _) => name
    :lemma(name) => "lemma {name}"
    :hypothesis => "the hypothesis"
    :condition(index) => shown(goal, goal.conditions[index])
    :premise(index) => premise_at(goal, index)
  }
}

fn shown(goal: Goal, condition: Condition) -> Text { condition.show(goal.variables) }

fn premise_at(goal: Goal, index: Size) -> Text { goal.premises[index].show(goal.variables) }

fn sides(goal: Goal) -> Text {
  "{goal.left.show(goal.variables)} = {goal.right.show(goal.variables)}"
}
