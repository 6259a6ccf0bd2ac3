// What a proof may rely on: the user's data types, functions and lemmas.

import ./term { Equation, Symbol, Term, Variable, is_pattern, occurs_in }

// Here and below, a type is referred to by its name.
pub data Constructor { name: Text, fields: List<Text> }

// No two equations apply to the same call, and some equation applies to each call on values.
pub data Function { parameters: List<Text>, result: Text, equations: List<Equation> = [] }

pub data Axioms {
  // A type's first constructor never leads back to that type, so it makes the simplest value.
  types: Map<Text, List<Constructor>> = Map(),
  functions: Map<Text, Function> = Map(),
  lemmas: Map<Text, Equation> = Map(),
}

pub spec fn are_distinct(constructors: [Constructor]) -> Bool {
  every j in 0..constructors.size {
    every i in 0..j { constructors[i].name != constructors[j].name }
  }
}

// Applies the constructor to a variable for each field, numbered from `first`.
pub fn Constructor.pattern(self, first: Size) -> Term {
  Term.of(:constructor(@name), List.filled_by(@fields.size, i => Term.variable(first + i)))
}

// Returns the types of a symbol's arguments, if there's such a symbol and it makes the given type.
pub fn Axioms.argument_types(self, symbol: Symbol, type_name: Str) -> [Text]? {
  match symbol {
    :constructor(name) => {
      constructors = try @types.get(type_name)
      (try constructors.first_where(each => each.name == name)).fields[..]
    }
    :function(name) => {
      function = try @functions.get(name)
      if function.result == type_name { function.parameters[..] } else { none }
    }
  }
}

pub spec fn Axioms.is_typed(self, term: Term, type_name: Str, variables: [Variable]) -> Bool {
  match term {
    :variable(index) => index < variables.size and variables[index].type_name == type_name
    :apply(symbol, arguments) => @argument_types(symbol, type_name) is some(types)
      and arguments.size == types.size
      and every i in 0..arguments.size { @is_typed(arguments[i], types[i], variables) }
  }
}

pub fn Axioms.has_type(self, term: Term, type_name: Str, variables: [Variable]) -> Bool {
  claim result == @is_typed(term, type_name, variables)

  match term {
    :variable(index) => index < variables.size and variables[index].type_name == type_name
    :apply(symbol, arguments) => {
      types = @argument_types(symbol, type_name) else return false
      arguments.size == types.size
        and every i in 0..arguments.size { @has_type(arguments[i], types[i], variables) }
    }
  }
}

// The equation's left side calls this function on patterns, which give all the variables their
// values, and both sides have the function's type.
pub spec fn Axioms.is_definition(self, name: Str, function: Function, equation: Equation) -> Bool {
  equation.left is :apply(:function(found), patterns)
    and found == name
    and (every each in patterns.value { is_pattern(each) })
    and (every i in 0..equation.variables.size { occurs_in(:variable(i), equation.left) })
    and @is_typed(equation.left, function.result, equation.variables)
    and @is_typed(equation.right, function.result, equation.variables)
}

pub fn Axioms.can_define(self, name: Str, function: Function, equation: Equation) -> Bool {
  claim result == @is_definition(name, function, equation)

  :apply(:function(found), patterns) = equation.left else return false
  found == name
    and patterns.all(each => each.is_free_of_calls())
    and (every i in 0..equation.variables.size { equation.left.has_variable(i) })
    and @has_type(equation.left, function.result, equation.variables)
    and @has_type(equation.right, function.result, equation.variables)
}

// Whether there's one term for each of the wanted variables, and it has that variable's type.
pub fn Axioms.are_values_for(
  self,
  terms: [Term],
  wanted: [Variable],
  variables: [Variable],
) -> Bool {
  terms.size == wanted.size
    and every i in 0..terms.size { @has_type(terms[i], wanted[i].type_name, variables) }
}

pub fn Axioms.type_made_by(self, symbol: Symbol) -> Str? {
  match symbol {
    :function(name) => (try @functions.get(name)).result
    :constructor(name) => {
      for type_name, constructors in @types {
        if constructors.any(each => each.name == name) { return type_name }
      }

      none
    }
  }
}

// Returns the type of a term, going by its outermost symbol alone.
pub fn Axioms.type_of(self, term: Term, variables: [Variable]) -> Str? {
  match term {
    :variable(index) => (try variables.get(index)).type_name
    :apply(symbol, _) => @type_made_by(symbol)
  }
}

pub fn Axioms.is_well_typed(self, equation: Equation) -> Bool {
  equation.variables.all(each => @types.has(each.type_name))
    and @can_equate(equation.left, equation.right, equation.variables)
    and equation.premises.all(each => @can_equate(each.left, each.right, equation.variables))
}

// Whether two terms are well typed, and of the same type.
pub fn Axioms.can_equate(self, left: Term, right: Term, variables: [Variable]) -> Bool {
  type_name = @type_of(left, variables) else return false
  @has_type(left, type_name, variables) and @has_type(right, type_name, variables)
}
