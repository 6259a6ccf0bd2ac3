fn numbers() -> Axioms {
  var axioms = Axioms {}
  axioms.types["Unit"] = [Constructor { name: "Unit", fields: [] }]
  axioms.types["Nat"] = [
    Constructor { name: "Zero", fields: [] },
    Constructor { name: "Succ", fields: ["Nat"] },
  ]
  axioms.functions["forget"] = Function { parameters: ["Nat"], result: "Unit" }
  axioms
}

fn is_well_typed(left: Term, right: Term) -> Bool {
  variables: List<Variable> = [Variable { name: "n", type_name: "Nat" }]
  numbers().is_well_typed(Equation { variables, left, right })
}

test "both sides have to be well formed, and of one type" {
  n = Term.variable(0)
  unit = Term.of(:constructor("Unit"), [])
  expect is_well_typed(Term.of(:constructor("Succ"), [n]), n)
  expect is_well_typed(Term.of(:function("forget"), [n]), unit)

  expect not is_well_typed(n, unit)
  expect not is_well_typed(n, :variable(1))
  expect not is_well_typed(n, Term.of(:function("forget"), [n]))
  expect not is_well_typed(n, Term.of(:constructor("Succ"), []))
  expect not is_well_typed(n, Term.of(:constructor("Succ"), [unit]))
  expect not is_well_typed(n, Term.of(:function("Succ"), [n]))
}
