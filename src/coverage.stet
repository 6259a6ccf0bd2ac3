// The first of a function's clauses that matches a call is the one that counts. A proof can only
// use equations that hold on their own, so this module splits the clauses until none overlap.

import ./axioms { Axioms }
import ./matching { fit, match_left }
import ./term { Equation, Term, Variable }
import ./variables { fresh_parts, fresh_variable, without_unused }

pub type Gap = missing_case(Text) | unused_clause(Size)

// The calls that have a certain shape.
data Shape { variables: List<Variable>, call: Term }

// Returns equations of which exactly one applies to each call on values.
pub fn disjoint_equations(axioms: Axioms, function: Str, clauses: [Equation]) -> List<Equation>
    fails Gap {
  var equations = List<Equation>(), is_used = List.filled(clauses.size, false)
  var pending: List<Shape> = [any_call(axioms, function)]
  while pending.pop() is some(shape) {
    first = clauses.find_where(clause => fit(clause.left, shape.call) is not :clashes)
    index = first else fail :missing_case(with_blanks(shape))
    if fit(clauses[index].left, shape.call) is :depends_on(:variable(variable)) {
      pending.append(split(axioms, shape, variable).reversed())
    } else {
      equations.push(narrowed(clauses[index], shape))
      is_used[index] = true
    }
  }

  if is_used.find(false) is some(index) { fail :unused_clause(index) }
  equations
}

fn any_call(axioms: Axioms, function: Str) -> Shape {
  var variables = List<Variable>()
  for type_name in axioms.functions[function].parameters {
    variables.push(fresh_variable(type_name, variables))
  }

  arguments = List.filled_by(variables.size, index => Term.variable(index))
  Shape { variables, call: Term.of(:function(function), arguments) }
}

fn split(axioms: Axioms, shape: Shape, variable: Size) -> List<Shape> {
  whole = shape.variables[variable]
  axioms.types[whole.type_name].map(constructor => Shape {
    variables: shape.variables + fresh_parts(whole, constructor, shape.variables),
    call: shape.call.replace(:variable(variable), constructor.pattern(shape.variables.size)),
  })
}

fn narrowed(clause: Equation, shape: Shape) -> Equation {
  values = match_left(clause, shape.call) else panic("the clause fits all calls of this shape")
  right = clause.right.substitute(values)
  without_unused(Equation { variables: shape.variables, left: shape.call, right }).0
}

fn with_blanks(shape: Shape) -> Text {
  shape.call.show(shape.variables.map(each => Variable { ..each, name: "_" }))
}
