// Draws whole theories, and runs them as README.md says. It shares no code with the package.

import random

import ../induction { Term, Variable }

// A pattern, a term or a value. Constructors are C0_0 and so on, functions are f0 and so on, and
// any other name is a variable.
pub data Tree { name: Text, parts: List<Tree> = [] }

// A type is its position in Plain.types.
pub data Constructor { name: Text, fields: List<Size> }
pub data Local { name: Text, kind: Size }
pub data Clause { patterns: List<Tree>, locals: List<Local>, right: Tree }
pub data Function { name: Text, parameters: List<Size>, result: Size, clauses: List<Clause> = [] }
pub data Plain { types: List<List<Constructor>>, functions: List<Function> = [] }

pub fn Tree.is_constructor(self) -> Bool { @name.starts_with("C") }
pub fn Tree.is_call(self) -> Bool { @name.starts_with("f") }
pub fn Tree.has_call(self) -> Bool { @is_call() or @parts.any(each => each.has_call()) }
pub fn Tree.size(self) -> Int { 1 + @parts.sum(each => each.size()) }

pub Tree is Shown {
  fn text(self) -> Text {
    if @parts.is_empty() and not @is_call() { return @name }
    "{@name}({@parts.map(each => "{each}").join(", ")})"
  }
}

// Converts one of the package's terms, so that it can be compared.
pub fn tree_of(term: Term, variables: [Variable]) -> Tree {
  match term {
    :variable(index) => Tree { name: variables[index].name }
    :apply(symbol, arguments) => Tree {
      name: symbol.text(),
      parts: arguments.map(each => tree_of(each, variables)),
    }
  }
}

pub fn Plain.source(self) -> Text {
  var text = ""
  for kind, constructors in @types {
    cases = constructors.map(each => "{each.name}({type_names(each.fields)})")
    text.add("data T{kind} = {cases.join(" | ")}\n")
  }

  for function in @functions {
    text.add("fn {function.name}({type_names(function.parameters)}) -> T{function.result}\n")
    for clause in function.clauses {
      text.add("  {Tree { name: function.name, parts: clause.patterns }} = {clause.right}\n")
    }
  }

  text
}

fn type_names(kinds: [Size]) -> Text { kinds.map(kind => "T{kind}").join(", ") }

// The types may refer to each other. One constructor of each only uses earlier types, so all of
// them have values.
pub fn draw_types(edit rng: random.Rng) -> Plain {
  count = 1 + rng.below(3)
  var types = List<List<Constructor>>()
  for kind in 0..count {
    size = if kind == 0 { 2 + rng.below(2) } else { 1 + rng.below(3) }
    base = rng.below(size)
    types.push(List.filled_by(size, i => {
      choices = if i == base { kind } else { count }
      field_count = if choices == 0 { 0 } else { (rng.below(5) + 1) / 2 }
      Constructor { name: "C{kind}_{i}", fields: draw_kinds(field_count, choices, edit rng) }
    }))
  }

  Plain { types }
}

fn draw_kinds(count: Size, choices: Size, edit rng: random.Rng) -> List<Size> {
  List.filled_by(count, _ => rng.below(choices))
}

// How many levels of constructors a pattern may have.
const pattern_depth = 2

// Draws a function that doesn't call any. Its clauses may overlap, or leave calls out.
pub fn Plain.draw_function(self, most_parameters: Size, edit rng: random.Rng) -> Function {
  var function = Function {
    name: "f{@functions.size}",
    parameters: draw_kinds(1 + rng.below(most_parameters), @types.size, edit rng),
    result: rng.below(@types.size),
  }

  for _ in 0..=rng.below(4) {
    function.clauses.push(@draw_clause(function, pattern_depth, edit rng))
  }

  if rng.below(2) == 0 { function.clauses.push(@draw_clause(function, 0, edit rng)) }
  function
}

fn Plain.draw_clause(self, function: Function, depth: Size, edit rng: random.Rng) -> Clause {
  var locals = List<Local>()
  patterns = function.parameters.map(kind => @draw_pattern(kind, depth, edit locals, edit rng))
  Clause { patterns, right: @draw_data(function.result, 2, locals, edit rng), locals }
}

fn Plain.draw_pattern(
  self,
  kind: Size,
  depth: Size,
  edit locals: List<Local>,
  edit rng: random.Rng,
) -> Tree {
  if depth == 0 or rng.below(depth * 2) == 0 {
    if rng.below(6) == 0 { return Tree { name: "_" } }
    name = "x{locals.size}"
    locals.push(Local { name, kind })
    return Tree { name }
  }

  constructor = @types[kind][rng.below(@types[kind].size)]
  parts = constructor.fields.map(field => @draw_pattern(field, depth - 1, edit locals, edit rng))
  Tree { name: constructor.name, parts }
}

// Draws a term of constructors and variables. With no variables to choose from, that's a value.
pub fn Plain.draw_data(
  self,
  kind: Size,
  depth: Size,
  locals: [Local],
  edit rng: random.Rng,
) -> Tree {
  if (depth == 0 or rng.below(2) == 0)
      and rng.choice(locals.filter(each => each.kind == kind)) is some(local) {
    return Tree { name: local.name }
  }

  if depth == 0 { return @small_value(kind) }
  constructor = @types[kind][rng.below(@types[kind].size)]
  parts = constructor.fields.map(field => @draw_data(field, depth - 1, locals, edit rng))
  Tree { name: constructor.name, parts }
}

fn Plain.small_value(self, kind: Size) -> Tree {
  base = @types[kind].first_where(each => each.fields.all(field => field < kind))
    else panic("every type has one")
  Tree { name: base.name, parts: base.fields.map(field => @small_value(field)) }
}

// Returns arguments of every shape that patterns can tell apart.
pub fn Plain.all_shapes(self, kinds: [Size], depth: Size = pattern_depth) -> List<List<Tree>> {
  var rows: List<List<Tree>> = [[]]
  for kind in kinds {
    values: List<Tree> = if depth == 0 {
      [@small_value(kind)]
    } else {
      @types[kind].flat_map(constructor => {
        @all_shapes(constructor.fields, depth - 1)
          .map(parts => Tree { name: constructor.name, parts })
      })
    }

    rows = rows.flat_map(row => values.map(value => row + [value]))
  }

  rows
}

// Returns the position of the first clause that matches, and the values of its variables.
pub fn Function.choose(self, arguments: [Tree]) -> (Size, Map<Text, Tree>)? {
  for index, clause in @clauses {
    var bound = Map<Text, Tree>()
    if binds(clause.patterns, arguments, edit bound) { return (index, bound) }
  }

  none
}

pub fn binds(patterns: [Tree], values: [Tree], edit bound: Map<Text, Tree>) -> Bool {
  for i, pattern in patterns {
    if not pattern.is_constructor() {
      bound[pattern.name] = values[i]
    } else if pattern.name != values[i].name
        or not binds(pattern.parts, values[i].parts, edit bound) {
      return false
    }
  }

  true
}

pub fn Tree.filled_in(self, bound: Map<Text, Tree>) -> Tree {
  bound.get(@name) else Tree { name: @name, parts: @parts.map(each => each.filled_in(bound)) }
}

// Draws functions that cover every call, and then keeps making them call each other, inside
// constructors and inside other calls. Few such changes terminate, so only those that `accepts`
// allows are kept.
pub fn draw_theory(edit rng: random.Rng, accepts: fn(Plain) -> Bool) -> Plain {
  var plain = draw_types(edit rng)
  for _ in 0..2 + rng.below(2) { plain.functions.push(plain.draw_complete_function(edit rng)) }
  for _ in 0..50 {
    var changed = copy plain
    edit function = changed.functions[rng.below(plain.functions.size)]
    edit clause = function.clauses[rng.below(function.clauses.size)]
    right = plain.draw_term(function.result, 3, clause.locals, edit rng)
    if not right.has_call() { continue }
    clause.right = right
    if accepts(changed) { plain = changed }
  }

  plain
}

fn Plain.draw_complete_function(self, edit rng: random.Rng) -> Function {
  var function = @draw_function(if @types.size == 1 { 3 } else { 2 }, edit rng)
  function.clauses.push(@draw_clause(function, 0, edit rng))
  chosen = @all_shapes(function.parameters).map(arguments => function.choose(arguments)?.0)
  for index in reverse 0..function.clauses.size {
    if not chosen.has(index) { _ = function.clauses.remove(index) }
  }

  function
}

pub fn Plain.draw_term(
  self,
  kind: Size,
  depth: Size,
  locals: [Local],
  edit rng: random.Rng,
) -> Tree {
  if depth == 0 { return @draw_data(kind, 0, locals, edit rng) }
  var name: Text = "", kinds = List<Size>()
  if rng.below(3) > 0
      and rng.choice(@functions.filter(each => each.result == kind)) is some(callee) {
    (name, kinds) = (callee.name, callee.parameters)
  } else {
    constructor = @types[kind][rng.below(@types[kind].size)]
    (name, kinds) = (constructor.name, constructor.fields)
  }

  Tree { name, parts: kinds.map(each => @draw_term(each, rng.below(depth), locals, edit rng)) }
}

pub type Halt =
  | too_long     // It may end, as Ackermann's function does, but not soon.
  | no_progress  // A function came back to itself with no argument smaller than before.

// One evaluation, and the calls that it's inside.
pub data Run { plain: read Plain, work_left: Int = 3000, open_calls: List<Tree> = [] }

pub fn Run.value_of(edit self, term: Tree, bound: Map<Text, Tree>) -> Tree fails Halt {
  if bound.get(term.name) is some(value) { return value }
  applied = Tree { name: term.name, parts: term.parts.map(each => @value_of(each, bound)) }
  @work_left -= applied.size()
  if @work_left < 0 { fail :too_long }
  function = @plain.functions.first_where(each => each.name == term.name) else return applied
  if @open_calls.any(earlier => is_no_smaller(applied, earlier)) { fail :no_progress }

  (index, inner) = function.choose(applied.parts) else panic("drawn theories are complete")
  @open_calls.push(applied)
  result = @value_of(function.clauses[index].right, inner)
  _ = @open_calls.pop()
  result
}

fn is_no_smaller(call: Tree, earlier: Tree) -> Bool {
  call.name == earlier.name
    and every i, argument in call.parts { argument.size() >= earlier.parts[i].size() }
}
