// Turns an equation's syntax into terms, by looking up its names and working out its types.

import ./axioms { Axioms }
import ./syntax { Expression, Law, Mistake, Name, Sides }
import ./term { Equation, Premise, Symbol, Term, Variable }

// Where a term is decides what it may contain.
type Role = law | pattern | result

// Resolves a law, in which any name that isn't a constructor or a call is a variable.
pub fn resolve_law(axioms: Axioms, law: Law) -> Equation fails Mistake {
  types = variable_types(axioms, law.premises + [law.conclusion])
  var variables = List<Variable>()
  premises = law.premises.map(sides => {
    (left, right) = resolve_sides(axioms, sides, types, edit variables)
    Premise { left, right }
  })

  (left, right) = resolve_sides(axioms, law.conclusion, types, edit variables)
  Equation { variables, left, right, premises }
}

fn resolve_sides(
  axioms: Axioms,
  sides: Sides,
  types: Map<Text, Text>,
  edit variables: List<Variable>,
) -> (Term, Term) {
  type_name = evident_type(axioms, sides)
    else types.get(sides.left.name.text)
    else fail sides.left.name.mistake("the type of these variables can't be told")

  left = resolve(axioms, sides.left, type_name, :law, edit variables)
  (left, resolve(axioms, sides.right, type_name, :law, edit variables))
}

// Returns the type of an equation's sides, unless both are bare variables.
fn evident_type(axioms: Axioms, sides: Sides) -> Text? {
  result_type(axioms, try (symbol_of(axioms, sides.left) else symbol_of(axioms, sides.right)))
}

// Finds the types that `a = b` needs, from the other uses of those variables, before it or after.
fn variable_types(axioms: Axioms, equations: [Sides]) -> Map<Text, Text> {
  var variables = List<Variable>(), bare_pairs = List<(Str, Str)>()
  for sides in equations {
    if evident_type(axioms, sides) is some(type_name) {
      _ = resolve(axioms, sides.left, type_name, :law, edit variables)
      _ = resolve(axioms, sides.right, type_name, :law, edit variables)
    } else {
      (left, right) = (sides.left.name.text[..], sides.right.name.text[..])
      bare_pairs.append([(left, right), (right, left)])
    }
  }

  var types = Map.of(variables, each => (each.name, each.type_name))
  loop {
    known_before = types.size
    for (one, other) in bare_pairs {
      if not types.has(other) and types.get(one) is some(type_name) { types[other] = type_name }
    }

    if types.size == known_before { return types }
  }
}

// Resolves one of the equations that define a function.
pub fn resolve_clause(axioms: Axioms, function: Str, sides: Sides) -> Equation fails Mistake {
  if sides.left.name.text != function or sides.left.arguments is none {
    fail sides.left.name.mistake("expected an equation that starts with `{function}(`")
  }

  type_name = axioms.functions[function].result
  var variables = List<Variable>()
  left = resolve(axioms, sides.left, type_name, :pattern, edit variables)
  right = resolve(axioms, sides.right, type_name, :result, edit variables)
  Equation { variables, left, right }
}

fn resolve(
  axioms: Axioms,
  expression: Expression,
  type_name: Str,
  role: Role,
  edit variables: List<Variable>,
) -> Term {
  name = expression.name
  symbol = symbol_of(axioms, expression)
    else return resolve_variable(name, type_name, role, edit variables)

  types = axioms.argument_types(symbol, type_name)
    else fail wrong_type(name, result_type(axioms, symbol), type_name)

  given = if expression.arguments is some(arguments) { arguments[..] } else { [] }
  if given.size != types.size {
    fail name.mistake("`{name.text}` takes {types.size.with_noun("argument", "arguments")}")
  }

  var arguments = List<Term>()
  for i, argument in given {
    if role == :pattern and symbol_of(axioms, argument) is some(:function(_)) {
      fail argument.name.mistake("a pattern can't call a function")
    }

    arguments.push(resolve(axioms, argument, types[i], role, edit variables))
  }

  Term.of(symbol, arguments)
}

fn resolve_variable(
  name: Name,
  type_name: Str,
  role: Role,
  edit variables: List<Variable>,
) -> Term {
  if name.text == "_" {
    if role != :pattern { fail name.mistake("`_` can only be used in a pattern") }
  } else if variables.find_where(each => each.name == name.text) is some(index) {
    if role == :pattern {
      fail name.mistake("`{name.text}` appears twice in these patterns")
    }

    known_type = variables[index].type_name
    if known_type != type_name { fail wrong_type(name, known_type, type_name) }
    return :variable(index)
  } else if role == :result {
    fail name.mistake("`{name.text}` isn't on the left of this equation")
  }

  variables.push(Variable { name: name.text, type_name })
  :variable(variables.size - 1)
}

// Returns the declared symbol that an expression starts with, or none if it's a variable.
fn symbol_of(axioms: Axioms, expression: Expression) -> Symbol? {
  name = expression.name
  if name.is_capitalized() {
    if axioms.type_made_by(:constructor(name.text)) is none {
      fail name.mistake("there's no constructor `{name.text}`")
    }

    return :constructor(name.text)
  }

  if expression.arguments is not none {
    if not axioms.functions.has(name.text) {
      fail name.mistake("there's no function `{name.text}`")
    }

    return :function(name.text)
  }

  // Reading this as a variable would silently change what the equation says.
  if axioms.functions.get(name.text) is some(constant) and constant.parameters.is_empty() {
    fail name.mistake("`{name.text}` is a function, so write `{name.text}()`")
  }

  none
}

fn result_type(axioms: Axioms, symbol: Symbol) -> Text {
  axioms.type_made_by(symbol) else panic("symbol_of only returns declared symbols")
}

fn wrong_type(name: Name, found: Str, expected: Str) -> Mistake {
  name.mistake("`{name.text}` is of type {found}, but {expected} is expected here")
}
