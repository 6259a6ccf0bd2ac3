// Guesses which way a proof should go next. A bad guess can only waste steps.

import ./axioms { Axioms }
import ./budget { Budget, Limit }
import ./goal { Goal }
import ./matching { Fit, fit }
import ./term { Term, Variable }

// A call that can't be unfolded until the constructor of `subject` is known.
data Blockage { call: Term, subject: Term }

// Returns the variables that functions are waiting on, starting with the one that holds up most.
pub fn induction_variables(axioms: Axioms, goal: Goal, edit budget: Budget) -> List<Size>
    fails Limit {
  claim budget.follows(old budget, fails Limit.steps)

  var counts = Map<Size, Int>()
  terms = [goal.left, goal.right] + goal.nontrivial_premise_sides()
  for blockage in blockages(axioms, terms, edit budget) {
    if blockage.subject is :variable(index) { counts.increment(index) }
  }

  counts.keys().sorted_by(index => -counts[index])
}

// The kinds of term that are worth splitting, best first.
pub type SplitKind =
  | test  // A call whose type isn't recursive, such as an if's condition. These soon run out.
  | variable
  | call
  | awaited  // A premise says what a call comes to, and the call is waiting on this.

pub data Split { subject: Term, kind: SplitKind }

// Returns a term whose constructor would let a function go on, without needing another induction.
pub fn best_split(axioms: Axioms, goal: Goal, edit budget: Budget) -> Split? fails Limit {
  claim budget.follows(old budget, fails Limit.steps)

  terms = [goal.left, goal.right]
    + goal.nontrivial_premise_sides()
    + goal.conditions.map(each => each.term)
  found = blockages(axioms, terms, edit budget)
  var splits = List<Split>()
  for Blockage { call, subject } in found {
    is_flat = not is_recursive(axioms, type_of(axioms, subject, goal.variables))
    if not is_flat and not is_partly_matched(axioms, call) {
      if has_known_constructor(goal, call) { splits.push(Split { subject, kind: :awaited }) }
      continue
    }

    kind: SplitKind = if subject is :variable(_) {
      :variable
    } else if is_flat {
      :test
    } else {
      :call
    }

    splits.push(Split { subject, kind })
  }

  // A premise always waits on something, so choose what holds up most.
  best = try splits.min_by(split => Int(split.kind))
  if best.kind != :awaited { return best }
  budget.spend_steps(splits.size * found.size)
  splits.max_by(split => found.count(each => each.subject == split.subject))
}

fn has_known_constructor(goal: Goal, call: Term) -> Bool {
  goal.premises.any(each => {
    (each.left == call and each.right is :apply(:constructor(_), _))
      or (each.right == call and each.left is :apply(:constructor(_), _))
  })
}

pub fn type_of(axioms: Axioms, term: Term, variables: [Variable]) -> Text {
  axioms.type_of(term, variables) else panic("goals are well typed")
}

fn is_recursive(axioms: Axioms, type_name: Str) -> Bool {
  axioms.types[type_name].any(constructor => constructor.fields.has(type_name))
}

// Whether a call has some of the constructors that its function looks at, as max(S(m), n) does.
fn is_partly_matched(axioms: Axioms, call: Term) -> Bool {
  :apply(:function(name), arguments) = call else return false
  axioms.functions[name].equations.any(equation => any i, pattern in equation.left.arguments() {
    pattern is :apply(_, _) and arguments[i] is :apply(:constructor(_), _)
  })
}

fn blockages(axioms: Axioms, terms: [Term], edit budget: Budget) -> List<Blockage> fails Limit {
  claim budget.follows(old budget, fails Limit.steps)

  var found = List<Blockage>()
  for call in terms.flat_map(term => term.subterms()) {
    :apply(:function(name), _) = call else continue
    var subjects = List<Term>()
    for equation in axioms.functions[name].equations {
      budget.spend_steps(1)
      Fit { verdict, visits } = fit(equation.left, call)
      budget.spend_light(visits + subjects.size)
      if verdict is :depends_on(subject) { subjects.push_unique(subject) }
    }

    for subject in take subjects { found.push(Blockage { call, subject }) }
  }

  found
}
