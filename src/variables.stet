// Makes up variables, and tidies those of an equation.

import ./axioms { Constructor }
import ./term { Equation, Premise, Term, Variable, is_scoped, substituted }

// Gives out names that none of the variables has.
type Namer { taken: Set<Str>, last_numbers: Map<Text, Size> = Map() }

fn Namer.new(variables: [Variable]) -> Namer {
  Namer { taken: Set.of(variables.map(each => each.name[..])) }
}

// Returns the next name that's free, such as xs1 or xs2 for xs.
fn Namer.next(edit self, like: Str) -> Text {
  var stem: Text = like
  while stem.bytes.last() is some('0'..='9') { _ = stem.pop() }
  edit number = @last_numbers.get_or_insert(stem, 0)
  loop {
    number += 1
    name = "{stem}{number}"
    if not @taken.has(name) { return name }
  }
}

fn initial(type_name: Str) -> Text { type_name.first_bytes(1).lower_ascii() }

// Makes a new variable, which is named after its type's initial.
pub fn fresh_variable(type_name: Str, variables: [Variable]) -> Variable {
  claim result.type_name == type_name

  var namer = Namer.new(variables)
  Variable { name: namer.next(initial(type_name)), type_name }
}

// Makes a variable for each of a function's parameters.
pub fn fresh_parameters(type_names: [Text]) -> List<Variable> {
  claim result.size == type_names.size
  claim every i in 0..result.size { result[i].type_name == type_names[i] }

  var namer = Namer.new([])
  type_names.map(type_name => Variable { name: namer.next(initial(type_name)), type_name })
}

// Makes a variable for each field of a constructor. Those of the same type as the whole are named
// after it, so that xs becomes Cons(n1, xs1).
pub fn fresh_parts(
  whole: Variable,
  constructor: Constructor,
  variables: [Variable],
) -> List<Variable> {
  claim result.size == constructor.fields.size
  claim every i in 0..result.size { result[i].type_name == constructor.fields[i] }

  if constructor.fields.is_empty() { return [] }
  var namer = Namer.new(variables)
  constructor.fields.map(type_name => {
    like = if type_name == whole.type_name { whole.name } else { initial(type_name) }
    Variable { name: namer.next(like), type_name }
  })
}

// Returns the equation with only the variables that it uses, starting with those of its sides.
// The list has the old variable for each new one, so substituting it gives back the old sides.
pub fn without_unused(equation: Equation) -> (Equation, List<Term>) {
  claim is_scoped(result.0.left, result.1.size)
    and substituted(result.0.left, result.1) == equation.left
  claim result.1.size == result.0.variables.size and every i in 0..result.1.size {
    result.1[i] is :variable(index) and equation.variables.get(index) == result.0.variables[i]
  }

  var used = List<Size>()
  left = renumber(equation.left, edit used)
  spec used_by_left = used
  right = renumber(equation.right, edit used)
  var premises = List<Premise>()
  for premise in equation.premises {
    first = renumber(premise.left, edit used)
    premises.push(Premise { left: first, right: renumber(premise.right, edit used) })
  }

  variables = used.map(index => equation.variables[index])
  kept = used.map(index => Term.variable(index))
  proof renumbering_is_substitution(left, equation.left, used_by_left, kept)
  (Equation { variables, left, right, premises }, kept)
}

fn renumber(term: Term, edit used: List<Size>) -> Term {
  claim (old used).is_prefix_of(used) and is_renumbered(result, term, used)

  match term {
    :variable(index) => {
      if used.find(index) is some(position) { return :variable(position) }
      used.push(index)
      :variable(used.size - 1)
    }
    :apply(_, []) => term
    :apply(symbol, arguments) => {
      var renumbered = List<Term>()
      renumbered.reserve(arguments.size)
      for i, argument in arguments.value {
        spec before = used
        renumbered.push(renumber(argument, edit used))
        prove every j in 0..i { is_renumbered(renumbered[j], arguments[j], used) } by {
          renumbering_survives(renumbered[j], arguments[j], before, used)
        }
      }

      Term.of(symbol, renumbered)
    }
  }
}

// Where `new` has variable i, `term` has variable used[i].
spec fn is_renumbered(new: Term, term: Term, used: [Size]) -> Bool {
  match new {
    :variable(position) => term is :variable(index) and used.get(position) == index
    :apply(symbol, news) => term is :apply(found, arguments)
      and found == symbol
      and arguments.size == news.size
      and every i in 0..news.size { is_renumbered(news[i], arguments[i], used) }
  }
}

proof fn renumbering_survives(new: Term, term: Term, before: [Size], after: [Size]) {
  require is_renumbered(new, term, before), before.is_prefix_of(after)
  claim is_renumbered(new, term, after)

  if new is :apply(_, news) and term is :apply(_, arguments) {
    prove every i in 0..news.size { is_renumbered(news[i], arguments[i], after) } by {
      renumbering_survives(news[i], arguments[i], before, after)
    }
  }
}

proof fn renumbering_is_substitution(new: Term, term: Term, used: [Size], kept: [Term]) {
  require is_renumbered(new, term, used), used.size <= kept.size
  require every i in 0..used.size { kept[i] == :variable(used[i]) }
  claim is_scoped(new, kept.size) and substituted(new, kept) == term

  if new is :apply(_, news) and term is :apply(_, arguments) {
    prove every i in 0..news.size {
      is_scoped(news[i], kept.size) and substituted(news[i], kept) == arguments[i]
    } by {
      renumbering_is_substitution(news[i], arguments[i], used, kept)
    }
  }
}
