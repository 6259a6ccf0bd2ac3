fn doubled(times: Size) -> Term {
  var term = Term.variable(0)
  for _ in 0..times { term = Term.of(:constructor("Pair"), [term, term]) }
  term
}

test "a term costs a step for each symbol, however much of it is shared" {
  var budget = Budget.new(1000)
  budget.spend_steps_walking(doubled(3))
  expect budget.steps_left == 1000 - 15
  expect budget.spend_steps_walking(doubled(100)) fails :steps
}

test "a term that's too deep to walk is refused" {
  var budget = Budget.new(10_000)
  expect budget.spend_steps_walking(doubled(1000)) fails :depth
}

fn can_spend(edit budget: Budget, steps: Size) -> Bool {
  budget.spend_steps(steps) catch _ { return false }
  true
}

test "using up a share isn't a failure, but using up the budget is" {
  var budget = Budget.new(25)
  expect not budget.lend(10, (edit share) => can_spend(edit share, 11))
  expect budget.lend(100, (edit share) => can_spend(edit share, 5))
  expect budget.steps_left == 10
  expect budget.lend(100, (edit share) => can_spend(edit share, 11)) fails :steps
}

test "light work takes no steps, until there's too much of it" {
  var budget = Budget.new(10)
  budget.spend_light(1000)
  expect budget.steps_left == 10
  expect budget.spend_light(1) fails :steps
  expect budget.steps_left == 0
}

test "a symbol is one unit of light work to walk again, and four to copy" {
  var budget = Budget.new(10)
  budget.spend_light_walking([doubled(3), doubled(1)])
  expect budget.light_work_left == 1000 - 18
  budget.spend_light_copying(doubled(3))
  expect budget.light_work_left == 1000 - 18 - 60 and budget.steps_left == 10
}

fn can_work(edit budget: Budget, light_work: Size) -> Bool {
  budget.spend_light(light_work) catch _ { return false }
  true
}

test "a share's light work comes from the whole budget, which fails if that runs out" {
  var budget = Budget.new(10)
  expect budget.lend(1, (edit share) => can_work(edit share, 600))
  expect budget.lend(1, (edit share) => can_work(edit share, each(401, 402, 9000))) fails :steps
}
