// Makes up variables, and tidies those of an equation.

import ./axioms { Constructor }
import ./term { Equation, Premise, Term, Variable, is_scoped, substituted }

// Returns a name that isn't in use, such as xs1 or xs2 for xs.
pub fn fresh_name(like: Str, variables: [Variable]) -> Text {
  var stem: Text = like
  while stem.bytes.last() is some('0'..='9') { _ = stem.pop() }
  var number = 1
  while variables.any(each => each.name == "{stem}{number}") { number += 1 }
  "{stem}{number}"
}

// Makes a new variable, which is named after its type's initial.
pub fn fresh_variable(type_name: Str, variables: [Variable]) -> Variable {
  claim result.type_name == type_name

  Variable { name: fresh_name(type_name.first_bytes(1).lower_ascii(), variables), type_name }
}

// Makes a variable for each field of a constructor. Those of the same type as the whole are named
// after it, so that xs becomes Cons(n1, xs1).
pub fn fresh_parts(
  whole: Variable,
  constructor: Constructor,
  variables: [Variable],
) -> List<Variable> {
  claim result.size == constructor.fields.size
  claim every i in 0..result.size { result[i].type_name == constructor.fields[i] }

  var in_use = copy variables
  for type_name in constructor.fields {
    in_use.push(
      if type_name == whole.type_name {
        Variable { name: fresh_name(whole.name, in_use), type_name }
      } else {
        fresh_variable(type_name, in_use)
      }
    )
  }

  in_use.split_off(variables.size)
}

// Returns the equation with only the variables that it uses, starting with those of its sides.
// The list has the old variable for each new one, so substituting it gives back the old sides.
pub fn without_unused(equation: Equation) -> (Equation, List<Term>) {
  claim is_scoped(result.0.left, result.1.size)
    and substituted(result.0.left, result.1) == equation.left
  claim result.1.size == result.0.variables.size and every i in 0..result.1.size {
    result.1[i] is :variable(index) and equation.variables.get(index) == result.0.variables[i]
  }

  var used = List<Size>()
  left = renumber(equation.left, edit used)
  spec used_by_left = used
  right = renumber(equation.right, edit used)
  var premises = List<Premise>()
  for premise in equation.premises {
    first = renumber(premise.left, edit used)
    premises.push(Premise { left: first, right: renumber(premise.right, edit used) })
  }

  variables = used.map(index => equation.variables[index])
  kept = used.map(index => Term.variable(index))
  proof renumbering_is_substitution(left, equation.left, used_by_left, kept)
  (Equation { variables, left, right, premises }, kept)
}

fn renumber(term: Term, edit used: List<Size>) -> Term {
  claim (old used).is_prefix_of(used) and is_renumbered(result, term, used)

  match term {
    :variable(index) => {
      if used.find(index) is some(position) { return :variable(position) }
      used.push(index)
      :variable(used.size - 1)
    }
    :apply(symbol, arguments) => {
      var renumbered = List<Term>()
      for i, argument in arguments.value {
        spec before = used
        renumbered.push(renumber(argument, edit used))
        prove every j in 0..i { is_renumbered(renumbered[j], arguments[j], used) } by {
          renumbering_survives(renumbered[j], arguments[j], before, used)
        }
      }

      Term.of(symbol, renumbered)
    }
  }
}

// Where `new` has variable i, `term` has variable used[i].
spec fn is_renumbered(new: Term, term: Term, used: [Size]) -> Bool {
  match new {
    :variable(position) => term is :variable(index) and used.get(position) == index
    :apply(symbol, news) => term is :apply(found, arguments)
      and found == symbol
      and arguments.size == news.size
      and every i in 0..news.size { is_renumbered(news[i], arguments[i], used) }
  }
}

proof fn renumbering_survives(new: Term, term: Term, before: [Size], after: [Size]) {
  require is_renumbered(new, term, before), before.is_prefix_of(after)
  claim is_renumbered(new, term, after)

  if new is :apply(_, news) and term is :apply(_, arguments) {
    prove every i in 0..news.size { is_renumbered(news[i], arguments[i], after) } by {
      renumbering_survives(news[i], arguments[i], before, after)
    }
  }
}

proof fn renumbering_is_substitution(new: Term, term: Term, used: [Size], kept: [Term]) {
  require is_renumbered(new, term, used), used.size <= kept.size
  require every i in 0..used.size { kept[i] == :variable(used[i]) }
  claim is_scoped(new, kept.size) and substituted(new, kept) == term

  if new is :apply(_, news) and term is :apply(_, arguments) {
    prove every i in 0..news.size {
      is_scoped(news[i], kept.size) and substituted(news[i], kept) == arguments[i]
    } by {
      renumbering_is_substitution(news[i], arguments[i], used, kept)
    }
  }
}
