// Looks for a proof. Nothing here is trusted, since the checker replays whatever it finds.

import ./axioms { Axioms }
import ./budget { Budget, Limit }
import ./closing { close_as_written, close_by_showing_premises, close_simplified }
import ./consequences { Consequence, hypothesis_consequences, lemma_consequence }
import ./generalize { Generalization, absurdity, generalize, seems_true, with_needed_premises }
import ./goal { Goal }
import ./heuristics { Split }
import ./laws { by_hypothesis }
import ./proof { Case, Ending, Place, Proof, Step, Theorem }
import ./rewrite { apply, term_at }
import ./rules { Rules }
import ./simplify { simplify }
import ./syntax { max_term_depth }
import ./term { Equation, Term }
import ./trail { Trail }
import ./variables { fresh_parts, fresh_variable, without_unused }

// A goal that the search could do nothing more with.
pub data Stuck { goal: Goal }

// What's still allowed on the way down one branch of a proof.
data Allowance { inductions: Size, splits: Size, depth: Size = max_term_depth }

// Looks for a proof that has at most this many inductions and splits on any branch.
pub fn find_proof(
  axioms: Axioms,
  equation: Equation,
  inductions: Size,
  splits: Size,
  edit budget: Budget,
) -> Proof fails Stuck | Limit {
  claim budget.follows(old budget, fails Limit.steps)

  // Simplifying could take an instance of a lemma apart, so look for one first. Preparing the rules
  // takes steps, so it waits until they're needed.
  goal = Goal.of(equation)
  if close_as_written(axioms, goal, edit budget) is some(step) { return one_step(step) }
  rules = Rules.new(axioms, edit budget)
  var trail = Trail.new()
  if close_by_showing_premises(rules, goal, edit trail, edit budget) is some(step) {
    return one_step(step)
  }

  solve(rules, goal, Allowance { inductions, splits }, edit budget)
}

fn one_step(take step: Step) -> Proof { Proof { steps: [step], ending: :same } }

fn solve(rules: Rules, take start: Goal, allowance: Allowance, edit budget: Budget) -> Proof
    fails Stuck | Limit {
  claim budget.follows(old budget, fails Limit.steps)

  if allowance.depth == 0 { fail Limit.depth }
  var goal = start
  steps = simplify(rules, edit goal, edit budget)

  // allow(may-not-terminate): every cycle comes through here, and uses up a level of depth.
  rest = finish(rules, goal, Allowance { ..allowance, depth: allowance.depth - 1 }, edit budget)
  Proof { steps: steps + rest.steps, ending: rest.ending }
}

// Proves a goal that's already as simple as it gets, by the first method that works.
fn finish(rules: Rules, goal: Goal, allowance: Allowance, edit budget: Budget) -> Proof
    fails Stuck | Limit {
  claim budget.follows(old budget, fails Limit.steps)

  // These lose nothing. So if one applies and then gets stuck, there's no point in trying another.
  certain = close_at_sight(goal)
    else take_premise_apart(rules, goal, allowance, edit budget)
    else close_by_law(rules, goal, edit budget)
    else assume_consequence(rules, goal, allowance, edit budget)
    else equate_arguments(rules, goal, allowance, edit budget)

  if take certain is some(proof) { return proof }

  // Such a goal is only true if its premises turn out to be impossible.
  if goal.left.clashes_with(goal.right) and goal.premises.is_empty() { fail Stuck { goal } }

  // These are guesses, and one that gets stuck gives way to the next.
  assume_hypothesis(rules, goal, allowance, edit budget)
    else split(rules, goal, allowance, edit budget)
    else use_hypothesis(rules, goal, allowance, edit budget)
    else Proof { ending: finish_by_induction(rules, goal, allowance, edit budget) }
}

// The last resort. An induction on a simpler or more general law is tried before one on the goal.
fn finish_by_induction(
  rules: Rules,
  goal: Goal,
  allowance: Allowance,
  edit budget: Budget,
) -> Ending fails Stuck | Limit {
  claim budget.follows(old budget, fails Limit.steps)

  if allowance.inductions == 0 { fail Stuck { goal } }
  if refute_premises(rules, goal, allowance, edit budget) is some(ending) { return ending }
  if induct_with_needed_premises(rules, goal, allowance, edit budget) is some(ending) {
    return ending
  }

  // An induction drops the conditions, and the goal may be false without them.
  if not goal.conditions.is_empty() and not seems_true(rules.axioms, goal.equation(), edit budget) {
    fail Stuck { goal }
  }

  if goal.premises.is_empty()
      and generalize_and_induct(rules, goal.equation(), allowance, edit budget) is some(ending) {
    return ending
  }

  // If an inner induction fails, the lemma that's missing is the one that it was meant to prove.
  induct(rules, goal, allowance, edit budget) catch Stuck(inner) {
    fail if goal.conditions.is_empty() { inner } else { Stuck { goal } }
  }
}

// The sides are the same, or the goal assumes something that's plainly impossible.
fn close_at_sight(goal: Goal) -> Proof? {
  if goal.left == goal.right { return Proof { ending: :same } }
  if goal.conditions.find_where(each => each.is_impossible()) is some(index) {
    return Proof { ending: :contradiction(index) }
  }

  Proof { ending: :impossible_premise(try goal.premises.find_where(each => each.is_impossible())) }
}

fn take_premise_apart(rules: Rules, goal: Goal, allowance: Allowance, edit budget: Budget) -> Proof?
    fails Stuck | Limit {
  claim budget.follows(old budget, fails Limit.steps)

  index = try goal.premises.find_where(each => not each.is_trivial() and each.parts() is not none)
  apart = goal.with_parts(index) catch _ { panic("the premise has parts") }
  Proof { ending: :parts(index, solve(rules, apart, allowance, edit budget)) }
}

fn close_by_law(rules: Rules, goal: Goal, edit budget: Budget) -> Proof? fails Limit {
  claim budget.follows(old budget, fails Limit.steps)

  var trail = Trail.new()
  one_step(try close_simplified(rules, goal, edit trail, edit budget))
}

// Takes something that a lemma says about the goal's terms as another premise.
fn assume_consequence(rules: Rules, goal: Goal, allowance: Allowance, edit budget: Budget) -> Proof?
    fails Stuck | Limit {
  claim budget.follows(old budget, fails Limit.steps)

  found = try lemma_consequence(rules, goal, edit budget)
  solve_knowing(rules, goal, [found], allowance, edit budget)
}

// Sides with the same constructor are equal just when their arguments are.
fn equate_arguments(rules: Rules, goal: Goal, allowance: Allowance, edit budget: Budget) -> Proof?
    fails Stuck | Limit {
  claim budget.follows(old budget, fails Limit.steps)

  :apply(:constructor(name), lefts) = goal.left else return none
  :apply(:constructor(other), rights) = goal.right else return none
  if name != other { return none }
  var proofs = List<Proof>()
  for i in 0..lefts.size {
    proofs.push(solve(rules, goal.with_sides(lefts[i], rights[i]), allowance, edit budget))
  }

  Proof { ending: :arguments(proofs) }
}

fn solve_knowing(
  rules: Rules,
  goal: Goal,
  consequences: [Consequence],
  allowance: Allowance,
  edit budget: Budget,
) -> Proof fails Stuck | Limit {
  claim budget.follows(old budget, fails Limit.steps)

  premises = goal.premises + consequences.map(each => each.premise)
  var proof = solve(rules, Goal { ..goal, premises }, allowance, edit budget)
  for found in reverse consequences {
    proof = Proof { ending: :also(found.premise, found.proof, proof) }
  }

  proof
}

// Takes what the hypothesis says about the smaller parts as premises, and sets it aside. This is
// tried again after each split, so it doesn't go deeper itself.
fn assume_hypothesis(rules: Rules, goal: Goal, allowance: Allowance, edit budget: Budget) -> Proof?
    fails Limit {
  claim budget.follows(old budget, fails Limit.steps)

  if goal.premises.is_empty() { return none }
  found = hypothesis_consequences(rules, goal, edit budget)
  if found.is_empty() { return none }
  shallow = Allowance { ..allowance, inductions: 0, splits: 0 }
  solve_knowing(
    rules,
    Goal { ..goal, hypothesis: none },
    found,
    shallow,
    edit budget,
  ) catch Stuck(_) {
    none
  }
}

// Unlike an induction, a split keeps the hypothesis and the conditions.
fn split(rules: Rules, goal: Goal, allowance: Allowance, edit budget: Budget) -> Proof?
    fails Limit {
  claim budget.follows(old budget, fails Limit.steps)

  Split { subject, kind } = try heuristics.best_split(rules.axioms, goal, edit budget)
  var inner = allowance
  if kind != :test { inner.splits = try Size.of(inner.splits - 1) }

  // If the cases need an induction, it had better come first.
  if kind == :awaited { inner.inductions = 0 }
  cases = solve_cases(rules, goal, subject, inner, edit budget) catch Stuck(_) { return none }
  Proof { ending: :cases(subject, cases) }
}

// Simplifying only uses the hypothesis to make a term simpler. This tries it in each direction on
// each side, and then sets it aside, so that simplifying can't undo what it did.
fn use_hypothesis(rules: Rules, goal: Goal, allowance: Allowance, edit budget: Budget) -> Proof?
    fails Limit {
  claim budget.follows(old budget, fails Limit.steps)

  if goal.hypothesis is none { return none }
  var trail = Trail.new()
  for place in [Place.left, Place.right] {
    for is_backward in [false, true] {
      var rewritten = Goal { ..goal, hypothesis: none }, steps = List<Step>(), done = List<Term>()
      for term in term_at(goal, place).subterms() {
        budget.spend_steps(1)
        rewrite =
          by_hypothesis(rules, goal, term, is_backward, edit trail, edit budget) else continue
        budget.spend_light_copying(term_at(rewritten, place))
        if done.has(term) or not term_at(rewritten, place).subterms().has(term) { continue }
        steps.push(apply(rewrite, edit rewritten, place, edit budget))
        done.push(term)
      }

      if steps.is_empty() { continue }
      rest = solve(rules, rewritten, allowance, edit budget) catch Stuck(_) { continue }
      return Proof { steps: steps + rest.steps, ending: rest.ending }
    }
  }

  none
}

// If no sample makes the premises hold, the goal's own sides would only get in the way.
fn refute_premises(rules: Rules, goal: Goal, allowance: Allowance, edit budget: Budget) -> Ending?
    fails Limit {
  claim budget.follows(old budget, fails Limit.steps)

  if goal.premises.is_empty() or goal.left.clashes_with(goal.right) { return none }
  absurd = try absurdity(rules.axioms)
  refutation = goal.with_sides(absurd.left, absurd.right)
  if not seems_true(rules.axioms, refutation.equation(), edit budget) { return none }
  proof = solve(rules, refutation, allowance, edit budget) catch Stuck(_) { return none }
  :also(absurd, proof, Proof { ending: :impossible_premise(goal.premises.size) })
}

fn induct_with_needed_premises(
  rules: Rules,
  goal: Goal,
  allowance: Allowance,
  edit budget: Budget,
) -> Ending? fails Limit {
  claim budget.follows(old budget, fails Limit.steps)

  if goal.premises.is_empty() { return none }
  law = try with_needed_premises(rules.axioms, goal, edit budget)
  if generalize_and_induct(rules, law, allowance, edit budget) is some(ending) { return ending }

  // The caller goes on to an induction on the goal as it is.
  if law == goal.without_trivial_premises().equation() { return none }
  (equation, values) = without_unused(law)
  induct_on_generalization(rules, Generalization { equation, values }, allowance, edit budget)
}

fn generalize_and_induct(
  rules: Rules,
  law: Equation,
  allowance: Allowance,
  edit budget: Budget,
) -> Ending? fails Limit {
  claim budget.follows(old budget, fails Limit.steps)

  general = try generalize(rules.axioms, law, edit budget)
  induct_on_generalization(rules, general, allowance, edit budget)
}

fn induct_on_generalization(
  rules: Rules,
  general: Generalization,
  allowance: Allowance,
  edit budget: Budget,
) -> Ending? fails Limit {
  claim budget.follows(old budget, fails Limit.steps)

  ending = induct(rules, Goal.of(general.equation), allowance, edit budget) catch Stuck(_) {
    return none
  }

  :instance(Theorem { equation: general.equation, proof: Proof { ending } }, general.values)
}

// Tries each variable that a function recurses on. If all of them fail, it reports where the most
// promising one got stuck.
fn induct(rules: Rules, goal: Goal, allowance: Allowance, edit budget: Budget) -> Ending
    fails Stuck | Limit {
  claim budget.follows(old budget, fails Limit.steps)

  inner = Allowance { ..allowance, inductions: allowance.inductions - 1 }
  var first_stuck: Stuck? = none
  for variable in heuristics.induction_variables(rules.axioms, goal, edit budget) {
    assumed = goal.with_induction(variable)
    subject = Term.variable(variable)
    cases = solve_cases(rules, assumed, subject, inner, edit budget) catch Stuck(stuck) {
      if first_stuck is none { first_stuck = stuck }
      continue
    }

    return :induction(variable, cases)
  }

  fail first_stuck else Stuck { goal }
}

fn solve_cases(
  rules: Rules,
  goal: Goal,
  subject: Term,
  allowance: Allowance,
  edit budget: Budget,
) -> List<Case> fails Stuck | Limit {
  claim budget.follows(old budget, fails Limit.steps)

  whole = match subject {
    :variable(index) => goal.variables[index]
    else =>
      fresh_variable(heuristics.type_of(rules.axioms, subject, goal.variables), goal.variables)
  }

  var cases = List<Case>()
  for constructor in rules.axioms.types[whole.type_name] {
    names = fresh_parts(whole, constructor, goal.variables).map(each => each.name)
    proof = solve(rules, goal.in_case(subject, constructor, names), allowance, edit budget)
    cases.push(Case { constructor: constructor.name, names, proof })
  }

  cases
}
