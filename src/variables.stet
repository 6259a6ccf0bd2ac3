// Makes up variables, and tidies those of an equation.

import ./axioms { Constructor }
import ./term { Equation, Term, Variable }

// Returns a name that isn't in use, such as xs1 or xs2 for xs.
pub fn fresh_name(like: Str, variables: [Variable]) -> Text {
  var stem: Text = like
  while stem.bytes.last() is some('0'..='9') { _ = stem.pop() }
  var number = 1
  while variables.any(each => each.name == "{stem}{number}") { number += 1 }
  "{stem}{number}"
}

// Makes a new variable, which is named after its type's initial.
pub fn fresh_variable(type_name: Str, variables: [Variable]) -> Variable {
  Variable { name: fresh_name(type_name.first_bytes(1).lower_ascii(), variables), type_name }
}

// Makes a variable for each field of a constructor. Those of the same type as the whole are named
// after it, so that xs becomes Cons(n1, xs1).
pub fn fresh_parts(
  whole: Variable,
  constructor: Constructor,
  variables: [Variable],
) -> List<Variable> {
  var in_use = copy variables
  for type_name in constructor.fields {
    in_use.push(
      if type_name == whole.type_name {
        Variable { name: fresh_name(whole.name, in_use), type_name }
      } else {
        fresh_variable(type_name, in_use)
      }
    )
  }

  in_use.split_off(variables.size)
}

// Returns the equation with only the variables that it uses, in the order that they first appear.
// The list has the old variable for each new one, so substituting it gives back the old sides.
pub fn without_unused(equation: Equation) -> (Equation, List<Term>) {
  var used = List<Size>()
  left = renumber(equation.left, edit used)
  right = renumber(equation.right, edit used)
  variables = used.map(index => equation.variables[index])
  (Equation { variables, left, right }, used.map(index => Term.variable(index)))
}

fn renumber(term: Term, edit used: List<Size>) -> Term {
  match term {
    :variable(index) => {
      if used.find(index) is some(position) { return :variable(position) }
      used.push(index)
      :variable(used.size - 1)
    }
    :apply(symbol, arguments) => Term.of(symbol, arguments.map(each => renumber(each, edit used)))
  }
}
