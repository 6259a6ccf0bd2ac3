// Tries drawn equations in drawn theories, and judges each answer by running the functions.

import random

import ../induction { Limits, Theory }
import ./helpers { draw_accepted_theory }
import ./plain { Local, Plain, Run, Tree, tree_of }

const modest = Limits { steps: 50_000, test_steps: 2000, inductions: 2 }

data Question { left: Tree, right: Tree, locals: List<Local>, premises: List<Question> = [] }

Question is Shown {
  fn text(self) -> Text {
    sides = "{@left} = {@right}"
    if @premises.is_empty() { return sides }
    "{@premises.map(each => "{each}").join(", ")} => {sides}"
  }
}

// Returns the values of the two sides, unless they take too long.
fn Question.sides_at(self, plain: Plain, bound: Map<Text, Tree>) -> (Tree, Tree)? {
  var run = Run { plain }
  (run.value_of(@left, bound), run.value_of(@right, bound)) catch _ { return none }
}

fn Question.holds_on_samples(self, plain: Plain, samples: Size, edit rng: random.Rng) -> Bool {
  for _ in 0..samples {
    bound = Map.of(@locals, each => (each.name, plain.draw_data(each.kind, 4, [], edit rng)))
    if @premises.all(each => each.sides_at(plain, bound) is some((one, other)) and one == other)
        and @sides_at(plain, bound) is some((left, right))
        and left != right {
      return false
    }
  }

  true
}

// Most pairs of terms are plainly different, so this looks for one that passes a few samples.
fn plausible_question(plain: Plain, edit rng: random.Rng) -> Question? {
  locals =
    List.filled_by(plain.types.size * 2, i => Local { name: "x{i}", kind: i % plain.types.size })

  for _ in 0..50 {
    kind = rng.below(plain.types.size)
    left = plain.draw_term(kind, 3, locals, edit rng)
    question = Question { left, right: plain.draw_term(kind, 2, locals, edit rng), locals }
    if left.has_call()
        and left != question.right
        and question.holds_on_samples(plain, 2, edit rng) {
      return question
    }
  }

  none
}

// Adds premises that sometimes fail to a question, until it passes a few more samples.
fn plausible_law(plain: Plain, edit rng: random.Rng) -> Question? {
  var law = try plausible_question(plain, edit rng)
  for _ in 0..10 {
    premise = try plausible_question(plain, edit rng)
    if premise.holds_on_samples(plain, 5, edit rng) { continue }
    law.premises.push(premise)
    if law.holds_on_samples(plain, 5, edit rng) { return law }
  }

  none
}

data Tally { proved: Int = 0, by_induction: Int = 0, refuted: Int = 0, open: Int = 0 }

// Each theorem becomes a lemma, so later answers also rest on earlier ones.
fn judge_answers(seed: Int, edit tally: Tally, has_premises: Bool = false) {
  var rng = random.new(seed)
  plain = draw_accepted_theory(edit rng)
  var theory = Theory.new(plain.source())
  for round in 0..8 {
    drawn = if has_premises and round % 4 != 3 {
      plausible_law(plain, edit rng)
    } else {
      plausible_question(plain, edit rng)
    }

    question = drawn else continue
    match theory.prove("{question}", modest) {
      :proved(theorem) => {
        expect question.holds_on_samples(plain, 30, edit rng)
        tally.proved += 1
        if theory.explain(theorem).contains("by the hypothesis") { tally.by_induction += 1 }
        theory.add_lemma("lemma{round}", theorem)
      }
      :refuted(found) => {
        var bound = Map<Text, Tree>()
        for i, variable in found.equation.variables {
          bound[variable.name] = tree_of(found.values[i], [])
        }

        for premise in question.premises {
          if premise.sides_at(plain, bound) is some((one, other)) { expect one == other }
        }

        (left, right) = question.sides_at(plain, bound) else continue
        expect left != right
          and left == tree_of(found.left, [])
          and right == tree_of(found.right, [])
        tally.refuted += 1
      }
      :stuck(_) | :unknown(_, _) => tally.open += 1
    }
  }
}

test "in any theory, proofs are of true equations, and counterexamples are real" {
  set_time_limit(120s)
  var tally = Tally {}
  for seed in 0..150 { judge_answers(seed, edit tally) }

  // Giving up is always sound, so make sure that it's rare.
  expect tally.proved >= 400 and tally.by_induction >= 25 and tally.refuted >= 400
  expect tally.open <= 150
}

test "answers are right for new seeds too" (seed: u32) {
  set_time_limit(120s)
  var tally = Tally {}
  judge_answers(seed, edit tally)
}

test "in any theory, proved laws are true, and counterexamples meet the premises" {
  set_time_limit(120s)
  var tally = Tally {}
  for seed in 0..100 { judge_answers(seed, edit tally, has_premises: true) }

  // Giving up is always sound, so make sure that it's rare.
  expect tally.proved >= 280 and tally.by_induction >= 5 and tally.refuted >= 150
  expect tally.open <= 130
}

test "answers about laws are right for new seeds too" (seed: u32) {
  set_time_limit(120s)
  var tally = Tally {}
  judge_answers(seed, edit tally, has_premises: true)
}
