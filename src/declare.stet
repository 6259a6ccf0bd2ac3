// Turns a source's declarations into axioms, and refuses any that would make them unsound.

import ./axioms { Axioms, Constructor, Function, are_distinct }
import ./coverage { Gap, count_cases, disjoint_equations }
import ./resolve { resolve_clause }
import ./soundness/descent { always_descends }
import ./soundness/model { has_sound_equations }
import ./soundness/patterns { is_complete, is_disjoint }
import ./syntax { ConstructorSyntax, FunctionSyntax, Mistake, Name, Source, TypeSyntax }
import ./term { Equation }
import ./termination { find_endless_function }

// The types and functions are some that passed all the checks. Adding a lemma doesn't change that.
pub spec fn is_well_defined(axioms: Axioms) -> Bool {
  any checked: Axioms {
    identical(checked.types, axioms.types)
      and identical(checked.functions, axioms.functions)
      and has_sound_equations(checked)
      and always_descends(checked.functions)
  }
}

// How many cases a theory's functions may split into. Each takes some hundreds of bytes.
pub const max_cases = 1_000_000

// Declares the types and functions, which may refer to each other in any order.
pub fn declare(source: Source, case_limit: Size = max_cases) -> Axioms fails Mistake {
  claim if succeeds { result.lemmas.is_empty() and is_well_defined(result) }

  var axioms = Axioms {}
  declare_types(edit axioms, source.types)
  for function in source.functions { declare_signature(edit axioms, function) }

  clauses = checked_clauses(axioms, source.functions, case_limit)
  for i, function in source.functions {
    invariant every name, each in axioms.functions {
      is_covered(axioms, name, each) or is_among(name, source.functions, i, source.functions.size)
    }

    define(edit axioms, function.name.text, clauses[i]) catch gap { fail gap_in(function, gap) }
  }

  confirm_types(axioms)
  if find_endless_function(axioms) is some(endless) {
    name = source.functions[axioms.functions.position(endless) else panic("it was declared")].name
    fail name.mistake("`{endless}` may not terminate, as no argument keeps getting smaller")
  }

  axioms
}

spec fn is_among(name: Text, functions: [FunctionSyntax], from: Int, to: Int) -> Bool {
  any i, function in functions { from <= i < to and function.name.text == name }
}

spec fn is_covered(axioms: Axioms, name: Text, function: Function) -> Bool {
  is_complete(axioms, name, function.parameters, function.equations)
    and is_disjoint(function.equations)
}

// The user's slips were refused as the clauses were resolved. The laws rely on this instead, since
// it's simpler, and sees the equations after they've been split.
fn confirm_types(axioms: Axioms) {
  claim every name, function in axioms.functions {
    every each in function.equations { axioms.is_definition(name, function, each) }
  }

  for name, function in axioms.functions {
    if not function.equations.all(each => axioms.can_define(name, function, each)) {
      panic("resolved equations are well typed")
    }
  }
}

fn declare_types(edit axioms: Axioms, types: [TypeSyntax]) {
  proved require axioms.types.is_empty()
  claim identical(axioms, Axioms { ..old axioms, types: axioms.types })
  claim if succeeds {
    every _, constructors in axioms.types { are_distinct(constructors) }
  }

  for declared in types {
    if axioms.types.has(declared.name.text) { fail declared_twice(declared.name) }
    axioms.types[declared.name.text] = []
  }

  var names = Set<Text>()
  for declared in types {
    invariant are_all_listed(axioms.types, names)

    for ConstructorSyntax { name, fields } in declared.constructors {
      if not name.is_capitalized() { fail name.mistake("a constructor starts with a capital") }
      if names.has(name.text) { fail declared_twice(name) }
      names.add(name.text)
      constructor = Constructor { name: name.text, fields: type_names(axioms, fields) }
      axioms.types[declared.name.text].push(constructor)
    }
  }

  // Every equation about a type with no values is true, which is never what its author meant.
  inhabited = put_simplest_constructors_first(edit axioms.types)
  if types.first_where(each => not inhabited.has(each.name.text)) is some(empty) {
    fail empty.name.mistake("`{empty.name.text}` has no finite values")
  }
}

spec fn are_all_listed(types: Map<Text, List<Constructor>>, names: Set<Text>) -> Bool {
  every _, constructors in types {
    are_distinct(constructors) and every each in constructors { names.has(each.name) }
  }
}

// Returns the types that have a finite value. The others have no simplest constructor.
fn put_simplest_constructors_first(edit types: Map<Text, List<Constructor>>) -> Set<Text> {
  proved require every _, constructors in types { are_distinct(constructors) }
  claim every _, constructors in types { are_distinct(constructors) }

  var inhabited = Set<Text>()
  loop {
    var found = List<Text>()
    for name, edit constructors in types {
      if inhabited.has(name) { continue }
      simplest = constructors.find_where(each => each.fields.all(field => inhabited.has(field)))
      if simplest is some(index) {
        constructors[..=index].rotate_right(1)
        found.push(name)
      }
    }

    if found.is_empty() { return inhabited }
    inhabited.extend(found)
  }
}

fn declare_signature(edit axioms: Axioms, function: FunctionSyntax) {
  name = function.name
  if name.is_capitalized() {
    fail name.mistake("only a constructor starts with a capital")
  }

  if axioms.functions.has(name.text) { fail declared_twice(name) }
  parameters = type_names(axioms, function.parameters)
  axioms.functions[name.text] = Function { parameters, result: type_name(axioms, function.result) }
}

// Returns each function's clauses, once it's known that all their cases are within the limit.
fn checked_clauses(
  axioms: Axioms,
  functions: [FunctionSyntax],
  case_limit: Size,
) -> List<List<Equation>> {
  proved require every _, constructors in axioms.types { are_distinct(constructors) }

  var checked = List<List<Equation>>(), counts = List<Size>(), total: Size = 0
  for function in functions {
    name = function.name
    clauses = function.clauses.map(sides => resolve_clause(axioms, name.text, sides))
    count = count_cases(axioms, name.text, clauses, case_limit) catch gap {
      fail gap_in(function, gap)
    }

    checked.push(clauses)
    counts.push(count)
    total += count
    if total > case_limit and counts.find_max_by(each => each) is some(largest) {
      fail too_many_cases(functions[largest].name, case_limit)
    }
  }

  checked
}

fn gap_in(function: FunctionSyntax, gap: Gap) -> Mistake {
  name = function.name
  match gap {
    :missing_case(call) => name.mistake("`{name.text}` has no equation for {call}")
    :unused_clause(index) => function.clauses[index].left.name.mistake(
      "the equations above this one leave it nothing to match"
    )
  }
}

fn too_many_cases(name: Name, limit: Size) -> Mistake {
  name.mistake(
    "`{name.text}` has too many cases, as a theory can have {limit.with_commas()} in all"
  )
}

fn define(edit axioms: Axioms, function: Str, clauses: [Equation]) fails Gap {
  proved require every _, constructors in axioms.types { are_distinct(constructors) }
  claim identical(axioms, Axioms { ..old axioms, functions: axioms.functions })
  claim every name, each in axioms.functions {
    if succeeds and name == function {
      is_covered(axioms, name, each)
    } else {
      identical((old axioms).functions.get(name), some(each))
    }
  }

  equations = disjoint_equations(axioms, function, clauses)
  axioms.functions[function].equations = equations
}

fn type_names(axioms: Axioms, names: [Name]) -> List<Text> {
  names.map(name => type_name(axioms, name))
}

fn type_name(axioms: Axioms, name: Name) -> Text {
  if not axioms.types.has(name.text) { fail name.mistake("there's no type `{name.text}`") }
  name.text
}

pub fn declared_twice(name: Name) -> Mistake { name.mistake("`{name.text}` is declared twice") }
