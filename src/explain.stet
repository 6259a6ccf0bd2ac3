// Writes out a proof for a person, with the goal after each step.

import ./axioms { Axioms }
import ./checker
import ./goal { Condition, Flaw, Goal }
import ./proof { Case, Proof, Rule, Theorem }
import ./term { Term }

type Page { axioms: read Axioms, text: Text = "" }

// A wrong proof isn't written out, since it would look as convincing as a right one.
pub fn explain(axioms: Axioms, theorem: Theorem) -> Text fails Flaw {
  checker.check(axioms, theorem)
  var page = Page { axioms }
  page.add_proof(Goal.of(theorem.equation), theorem.proof, 0)
  page.text
}

fn Page.add_proof(edit self, take start: Goal, proof: Proof, level: Size) fails Flaw {
  var goal = start
  @add_line(level, "{goal.equation()}")
  for step in proof.steps {
    reason = citation(goal, step.rule)
    goal = goal.after(@axioms, step)
    match step.place {
      :left | :right => @add_line(level, "{goal.equation()}  by {reason}")
      :condition(index) => @add_line(level, "so {shown(goal, goal.conditions[index])}  by {reason}")
    }
  }

  match proof.ending {
    :same => {}
    :contradiction(index) =>
      @add_line(level, "but {shown(goal, goal.conditions[index])} is impossible")
    :arguments(proofs) => {
      @add_line(level, "argument by argument:")
      for i, inner in proofs {
        @add_proof(
          goal.with_sides(goal.left.arguments()[i], goal.right.arguments()[i]),
          inner,
          level + 1,
        )
      }
    }
    :cases(subject, cases) => {
      @add_line(level, "by cases on {subject.show(goal.variables)}:")
      @add_cases(goal, subject, cases, level)
    }
    :induction(variable, cases) => {
      @add_line(level, "by induction on {goal.variables[variable].name}:")
      @add_cases(goal.with_induction(variable), :variable(variable), cases, level)
    }
    :instance(theorem, _) => {
      @add_line(level, "as an instance of:")
      @add_proof(Goal.of(theorem.equation), theorem.proof, level + 1)
    }
  }
}

fn Page.add_cases(edit self, goal: Goal, subject: Term, cases: [Case], level: Size) fails Flaw {
  axioms = @axioms
  type_name = axioms.type_of(subject, goal.variables) else panic("the checker passed this split")
  for i, case in cases {
    inner = goal.in_case(subject, axioms.types[type_name][i], case.names)
    @add_line(level + 1, "case {shown(inner, inner.conditions[goal.conditions.size])}:")
    @add_proof(inner, case.proof, level + 2)
  }
}

fn Page.add_line(edit self, level: Size, line: Str) { @text.add("{"  ".repeat(level)}{line}\n") }

fn citation(goal: Goal, rule: Rule) -> Text {
  match rule {
    :definition(name, _) => name
    :lemma(name) => "lemma {name}"
    :hypothesis => "the hypothesis"
    :condition(index) => shown(goal, goal.conditions[index])
  }
}

fn shown(goal: Goal, condition: Condition) -> Text { condition.show(goal.variables) }
