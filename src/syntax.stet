// Reads the text of a theory or an equation. Names aren't looked up yet.

import scan { Position, Scanner }

// Terms are walked by recursion, so their depth is limited by the stack.
pub const max_term_depth = 1000

// Something that's wrong with a text, at an offset that `position` understands.
pub data Mistake { offset: Size, message: Text }

pub data Name { text: Text, offset: Size }

// A name with no parentheses has no arguments, which isn't the same as an empty list.
pub data Expression { name: Name, arguments: List<Expression>? }

pub data Sides { left: Expression, right: Expression }
pub data Law { premises: List<Sides>, conclusion: Sides }
pub data ConstructorSyntax { name: Name, fields: List<Name> }
pub data TypeSyntax { name: Name, constructors: List<ConstructorSyntax> }
pub data FunctionSyntax { name: Name, parameters: List<Name>, result: Name, clauses: List<Sides> }
pub data LemmaSyntax { name: Name, law: Law, is_assumed: Bool }

pub data Source {
  types: List<TypeSyntax> = [],
  functions: List<FunctionSyntax> = [],
  lemmas: List<LemmaSyntax> = [],
}

const name_bytes = ascii_set_where(c => c is 'a'..='z' | 'A'..='Z' | '0'..='9' | '_' | '\'')
const keywords: List<Text> = ["data", "fn", "lemma", "assume"]

pub fn Name.is_capitalized(self) -> Bool { @text.get(0) is some('A'..='Z') }

pub fn Name.mistake(self, message: Str) -> Mistake { Mistake { offset: @offset, message } }

pub fn read_source(text: Str) -> Source fails Mistake {
  lines = with_line_feeds(text)
  var input = scanner(lines), source = Source {}
  while input.skip_to_token() is not none {
    if input.eat_keyword("data", name_bytes) {
      source.types.push(read_type(edit input))
    } else if input.eat_keyword("fn", name_bytes) {
      source.functions.push(read_function(edit input))
    } else if input.eat_keyword("lemma", name_bytes) {
      source.lemmas.push(read_lemma(edit input, is_assumed: false))
    } else if input.eat_keyword("assume", name_bytes) {
      source.lemmas.push(read_lemma(edit input, is_assumed: true))
    } else {
      fail expected(input, "a declaration")
    }
  }

  source
}

pub fn read_equation(text: Str) -> Law fails Mistake {
  lines = with_line_feeds(text)
  var input = scanner(lines)
  law = read_law(edit input)
  if input.skip_to_token() is not none { fail expected(input, "the end of the equation") }
  law
}

// Returns the line and column of a mistake in the text that was read.
pub fn Mistake.position(self, text: Str) -> Position {
  scan.position(with_line_feeds(text), @offset)
}

// A line may also end in a carriage return, or in both, but `scan` only knows line feeds.
fn with_line_feeds(text: Str) -> Text { text.replace("\r\n", "\n").replace("\r", "\n") }

fn scanner(text: Str) -> Scanner { scan.new(text, scan.Comments { line: "//" }) }

fn read_type(edit input: Scanner) -> TypeSyntax {
  name = read_name(edit input)
  read_token(edit input, "=")
  var constructors = List<ConstructorSyntax>()
  loop {
    constructor = read_name(edit input)
    fields = if input.eat_token("(") { read_type_names(edit input) } else { [] }
    constructors.push(ConstructorSyntax { name: constructor, fields })
    if not input.eat_token("|") { return TypeSyntax { name, constructors } }
  }
}

fn read_function(edit input: Scanner) -> FunctionSyntax {
  name = read_name(edit input)
  read_token(edit input, "(")
  parameters = read_type_names(edit input)
  read_token(edit input, "->")
  result = read_name(edit input)
  var clauses = List<Sides>()
  while input.skip_to_token() is not none and not is_at_keyword(input) {
    clauses.push(read_sides(edit input))
    if is_at(edit input, ",") or is_at(edit input, "=>") {
      fail Mistake { offset: input.offset(), message: "a function's equation can't have premises" }
    }
  }

  FunctionSyntax { name, parameters, result, clauses }
}

fn read_lemma(edit input: Scanner, is_assumed: Bool) -> LemmaSyntax {
  name = read_name(edit input)
  read_token(edit input, ":")
  LemmaSyntax { name, law: read_law(edit input), is_assumed }
}

fn read_type_names(edit input: Scanner) -> List<Name> {
  var names = List<Name>()
  while has_next_item(edit input, names.size) { names.push(read_name(edit input)) }
  names
}

fn read_law(edit input: Scanner) -> Law {
  first = read_sides(edit input)
  if not is_at(edit input, ",") and not is_at(edit input, "=>") {
    return Law { premises: [], conclusion: first }
  }

  var premises: List<Sides> = [first]
  while not input.eat_token("=>") {
    if not input.eat_token(",") { fail expected(input, "`,` or `=>`") }
    premises.push(read_sides(edit input))
  }

  Law { premises, conclusion: read_sides(edit input) }
}

fn read_sides(edit input: Scanner) -> Sides {
  left = read_expression(edit input, 1)
  if is_at(edit input, "=>") { fail expected(input, "`=`") }
  read_token(edit input, "=")
  Sides { left, right: read_expression(edit input, 1) }
}

fn read_expression(edit input: Scanner, depth: Size) -> Expression {
  name = read_name(edit input)
  if depth > max_term_depth {
    fail name.mistake("this is nested over {max_term_depth} deep")
  }

  if not input.eat_token("(") { return Expression { name, arguments: none } }
  var arguments = List<Expression>()
  while has_next_item(edit input, arguments.size) {
    // allow(may-not-terminate): each call goes a level deeper, and the depth is limited.
    arguments.push(read_expression(edit input, depth + 1))
  }

  Expression { name, arguments }
}

// Reads the comma before an item of a list, or else the parenthesis that closes it.
fn has_next_item(edit input: Scanner, items_read: Size) -> Bool {
  if input.eat_token(")") { return false }
  if items_read > 0 and not input.eat_token(",") { fail expected(input, "`,` or `)`") }
  true
}

fn read_name(edit input: Scanner) -> Name {
  starts_name = input.skip_to_token() is some('a'..='z' | 'A'..='Z' | '_')
  if not starts_name or is_at_keyword(input) { fail expected(input, "a name") }
  offset = input.offset()
  Name { text: input.eat_word(name_bytes), offset }
}

fn read_token(edit input: Scanner, token: Str) {
  if not input.eat_token(token) { fail expected(input, "`{token}`") }
}

// Moves up to the next token, but not past it.
fn is_at(edit input: Scanner, token: Str) -> Bool {
  _ = input.skip_to_token()
  var ahead = copy input
  ahead.eat_token(token)
}

fn is_at_keyword(input: Scanner) -> Bool {
  var ahead = copy input
  keywords.has(ahead.eat_word(name_bytes))
}

fn expected(input: Scanner, what: Str) -> Mistake {
  Mistake { offset: input.offset(), message: "expected {what}" }
}
