// Terms and equations, and the few operations on them that the checker relies on.

pub type Symbol = constructor(Text) | function(Text)

// A variable is a position in the list of variables of the equation or goal that the term is in.
// Arguments are shared, so copying a term takes constant time.
pub type Term = variable(Size) | apply(Symbol, Frozen<List<Term>>)

pub data Variable { name: Text, type_name: Text }

// Holds where its two sides are equal. Its variables are those of the equation or goal that has it.
pub data Premise { left: Term, right: Term }

// Says that the two sides are equal for all values of the variables that make every premise hold.
pub data Equation {
  variables: List<Variable>,
  left: Term,
  right: Term,
  premises: List<Premise> = [],
}

pub fn Symbol.text(self) -> Str {
  match self {
    :constructor(name) | :function(name) => name
  }
}

pub fn Term.of(take symbol: Symbol, take arguments: List<Term>) -> Term {
  :apply(symbol, Frozen.of(arguments))
}

pub fn Term.arguments(self) -> [Term] {
  if self is :apply(_, arguments) { arguments.value[..] } else { [] }
}

// Lists the term and all the terms inside it, each before its own arguments.
internal fn Term.subterms(self) -> List<Term> {
  claim every part: Term {
    if occurs_in(part, self) { result.has(part) }
  }

  var found = List<Term>(), pending: List<Term> = [self]
  while pending.pop() is some(term) {
    invariant every part: Term {
      if occurs_in(part, self) {
        found.has(part) or any each in pending { occurs_in(part, each) }
      }
    }

    spec others = pending
    for argument in reverse term.arguments() { pending.push(argument) }
    prove pending == others + term.arguments().reversed()
    found.push(term)
  }

  found
}

// Counts the variables too.
internal fn Term.symbol_count(self) -> Size { 1 + @arguments().sum(each => each.symbol_count()) }

// Puts values[i] in place of variable i.
internal fn Term.substitute(self, values: [Term]) -> Term {
  claim is_scoped(self, values.size) and result == substituted(self, values)

  match self {
    :variable(index) => values[index]
    :apply(symbol, arguments) => Term.of(symbol, arguments.map(each => each.substitute(values)))
  }
}

// Puts `to` in place of every outermost occurrence of `from`.
internal fn Term.replace(self, from: Term, to: Term) -> Term {
  if self == from { return copy to }
  :apply(symbol, arguments) = self else return self
  if arguments.is_empty() { return self }
  Term.of(symbol, arguments.map(each => each.replace(from, to)))
}

// Whether `part` is inside this term, with only constructors above it. Its value is then strictly
// smaller, whatever the variables are. That isn't so under a function, which may shrink its input.
internal fn Term.has_part(self, part: Term) -> Bool {
  :apply(:constructor(_), arguments) = self else return false
  arguments.any(each => each == part or each.has_part(part))
}

// Whether the terms start with different constructors, so that they can't be equal.
internal fn Term.clashes_with(self, term: Term) -> Bool {
  self is :apply(:constructor(one), _) and term is :apply(:constructor(other), _) and one != other
}

// Whether the term is made of constructors alone.
pub fn Term.is_value(self) -> Bool {
  :apply(:constructor(_), arguments) = self else return false
  arguments.all(each => each.is_value())
}

// Whether the term is made of constructors and variables alone.
internal fn Term.is_free_of_calls(self) -> Bool {
  claim result == is_pattern(self)

  :apply(symbol, arguments) = self else return true
  symbol is :constructor(_) and arguments.all(each => each.is_free_of_calls())
}

internal fn Term.has_variable(self, index: Size) -> Bool {
  claim result == occurs_in(:variable(index), self)

  match self {
    :variable(found) => found == index
    :apply(_, arguments) => arguments.any(each => each.has_variable(index))
  }
}

// Writes the term as it would be typed.
pub fn Term.show(self, variables: [Variable]) -> Text {
  match self {
    :variable(index) => variables[index].name
    :apply(:constructor(name), []) => name
    :apply(symbol, arguments) =>
      "{symbol.text()}({arguments.map(each => each.show(variables)).join(", ")})"
  }
}

internal fn Premise.substitute(self, values: [Term]) -> Premise {
  Premise { left: @left.substitute(values), right: @right.substitute(values) }
}

internal fn Premise.replace(self, from: Term, to: Term) -> Premise {
  Premise { left: @left.replace(from, to), right: @right.replace(from, to) }
}

internal fn Premise.is_trivial(self) -> Bool { @left == @right }

internal fn Premise.is_impossible(self) -> Bool {
  // Under one constructor, it's for the arguments to tell. That saves comparing every part.
  if @parts() is not none { return false }
  @left.clashes_with(@right) or @left.has_part(@right) or @right.has_part(@left)
}

// If the sides have the same constructor, the premise holds just when their arguments are equal.
// That isn't so of a function, which may give one result for different arguments.
internal fn Premise.parts(self) -> List<Premise>? {
  :apply(:constructor(one), lefts) = @left else return none
  :apply(:constructor(other), rights) = @right else return none
  if one != other or lefts.size != rights.size { return none }
  List.filled_by(lefts.size, i => Premise { left: lefts[i], right: rights[i] })
}

pub fn Premise.show(self, variables: [Variable]) -> Text {
  "{@left.show(variables)} = {@right.show(variables)}"
}

// Both sides of every premise, in order.
internal fn sides_of(premises: [Premise]) -> List<Term> {
  premises.flat_map(each => [each.left, each.right])
}

Equation is Shown {
  fn text(self) -> Text {
    sides = "{@left.show(@variables)} = {@right.show(@variables)}"
    if @premises.is_empty() { return sides }
    "{@premises.map(each => each.show(@variables)).join(", ")} => {sides}"
  }
}

// Whether a term only uses the first `count` variables.
pub spec fn is_scoped(term: Term, count: Int) -> Bool {
  match term {
    :variable(index) => index < count
    :apply(_, arguments) => every each in arguments.value { is_scoped(each, count) }
  }
}

pub spec fn is_pattern(term: Term) -> Bool {
  :apply(symbol, arguments) = term else return true
  symbol is :constructor(_) and every each in arguments.value { is_pattern(each) }
}

// Stands for a variable that has no value.
pub spec fn dummy() -> Term { :apply(:constructor(""), Frozen.of([])) }

// Term.substitute, but with a result for every term, as proofs need.
pub spec fn substituted(term: Term, values: [Term]) -> Term {
  match term {
    :variable(index) => values.get(index) else dummy()
    :apply(symbol, arguments) =>
      :apply(symbol, Frozen.of(arguments.map(each => substituted(each, values))))
  }
}

// Whether `part` is the term, or is anywhere inside it.
pub spec fn occurs_in(part: Term, term: Term) -> Bool {
  term == part
    or (term is :apply(_, arguments) and any each in arguments.value { occurs_in(part, each) })
}
