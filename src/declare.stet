// Turns a source's declarations into axioms, and refuses any that would make them unsound.

import ./axioms { Axioms, Constructor, Function, are_distinct }
import ./coverage { disjoint_equations }
import ./resolve { resolve_clause }
import ./syntax { ConstructorSyntax, FunctionSyntax, Mistake, Name, Source, TypeSyntax }
import ./termination { find_endless_function }

// Declares the types and functions, which may refer to each other in any order.
pub fn declare(source: Source) -> Axioms fails Mistake {
  claim if succeeds { result.lemmas.is_empty() }

  var axioms = Axioms {}
  declare_types(edit axioms, source.types)
  for function in source.functions { declare_signature(edit axioms, function) }
  for function in source.functions { define(edit axioms, function) }
  if find_endless_function(axioms) is some(endless) {
    name = source.functions[axioms.functions.position(endless) else panic("it was declared")].name
    fail name.mistake("`{endless}` may not terminate, as no argument keeps getting smaller")
  }

  axioms
}

fn declare_types(edit axioms: Axioms, types: [TypeSyntax]) {
  proved require axioms.types.is_empty()
  claim identical(axioms, Axioms { ..old axioms, types: axioms.types })
  claim if succeeds {
    every _, constructors in axioms.types { are_distinct(constructors) }
  }

  for declared in types {
    if axioms.types.has(declared.name.text) { fail declared_twice(declared.name) }
    axioms.types[declared.name.text] = []
  }

  var names = Set<Text>()
  for declared in types {
    invariant are_all_listed(axioms.types, names)

    for ConstructorSyntax { name, fields } in declared.constructors {
      invariant are_all_listed(axioms.types, names)

      if not name.is_capitalized() { fail name.mistake("a constructor starts with a capital") }
      if names.has(name.text) { fail declared_twice(name) }
      names.add(name.text)
      constructor = Constructor { name: name.text, fields: type_names(axioms, fields) }
      axioms.types[declared.name.text].push(constructor)
    }
  }

  // Every equation about a type with no values is true, which is never what its author meant.
  inhabited = put_simplest_constructors_first(edit axioms.types)
  if types.first_where(each => not inhabited.has(each.name.text)) is some(empty) {
    fail empty.name.mistake("`{empty.name.text}` has no finite values")
  }
}

spec fn are_all_listed(types: Map<Text, List<Constructor>>, names: Set<Text>) -> Bool {
  every _, constructors in types {
    are_distinct(constructors) and every each in constructors { names.has(each.name) }
  }
}

// Returns the types that have a finite value. The others have no simplest constructor.
fn put_simplest_constructors_first(edit types: Map<Text, List<Constructor>>) -> Set<Text> {
  proved require every _, constructors in types { are_distinct(constructors) }
  claim every _, constructors in types { are_distinct(constructors) }

  var inhabited = Set<Text>()
  loop {
    var found = List<Text>()
    for name, edit constructors in types {
      if inhabited.has(name) { continue }
      simplest = constructors.find_where(each => each.fields.all(field => inhabited.has(field)))
      if simplest is some(index) {
        constructors[..=index].rotate_right(1)
        found.push(name)
      }
    }

    if found.is_empty() { return inhabited }
    inhabited.extend(found)
  }
}

fn declare_signature(edit axioms: Axioms, function: FunctionSyntax) {
  name = function.name
  if name.is_capitalized() {
    fail name.mistake("only a constructor starts with a capital")
  }

  if axioms.functions.has(name.text) { fail declared_twice(name) }
  parameters = type_names(axioms, function.parameters)
  axioms.functions[name.text] = Function { parameters, result: type_name(axioms, function.result) }
}

fn define(edit axioms: Axioms, function: FunctionSyntax) {
  proved require every _, constructors in axioms.types { are_distinct(constructors) }

  name = function.name
  clauses = function.clauses.map(sides => resolve_clause(axioms, name.text, sides))
  equations = disjoint_equations(axioms, name.text, clauses) catch gap {
    fail match gap {
      :missing_case(call) => name.mistake("`{name.text}` has no equation for {call}")
      :unused_clause(index) => function.clauses[index].left.name.mistake(
        "the equations above this one leave it nothing to match"
      )
    }
  }

  axioms.functions[name.text].equations = equations
}

fn type_names(axioms: Axioms, names: [Name]) -> List<Text> {
  names.map(name => type_name(axioms, name))
}

fn type_name(axioms: Axioms, name: Name) -> Text {
  if not axioms.types.has(name.text) { fail name.mistake("there's no type `{name.text}`") }
  name.text
}

pub fn declared_twice(name: Name) -> Mistake { name.mistake("`{name.text}` is declared twice") }
