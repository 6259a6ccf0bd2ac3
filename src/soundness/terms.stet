// What the operations on terms do to their values.

import ../axioms { Axioms }
import ../term { Term, Variable, is_scoped, substituted }
import ./meaning {
  Assignment, Value, are_of_types, fits, is_of_type, obeys_types, size_of, value_of,
}

pub proof fn replacing_keeps_value(
  call: fn(Text, [Value]) -> Value,
  term: Term,
  from: Term,
  to: Term,
  values: [Value],
) {
  require value_of(call, from, values) == value_of(call, to, values)
  claim value_of(call, term.replace(from, to), values) == value_of(call, term, values)

  unfold Term.replace
  if term != from and term is :apply(_, arguments) {
    prove every each in arguments.value {
      value_of(call, each.replace(from, to), values) == value_of(call, each, values)
    } by {
      replacing_keeps_value(call, each, from, to, values)
    }
  }
}

pub proof fn replacing_keeps_scope(term: Term, from: Term, to: Term, count: Int) {
  require is_scoped(term, count), is_scoped(to, count)
  claim is_scoped(term.replace(from, to), count)

  unfold Term.replace
  if term != from and term is :apply(_, arguments) {
    prove every each in arguments.value { is_scoped(each.replace(from, to), count) } by {
      replacing_keeps_scope(each, from, to, count)
    }
  }
}

pub proof fn substituting_assigns(
  call: fn(Text, [Value]) -> Value,
  term: Term,
  terms: [Term],
  values: [Value],
) {
  spec assigned = terms.map(each => value_of(call, each, values))

  claim value_of(call, substituted(term, terms), values) == value_of(call, term, assigned)

  if term is :apply(_, arguments) {
    prove every each in arguments.value {
      value_of(call, substituted(each, terms), values) == value_of(call, each, assigned)
    } by {
      substituting_assigns(call, each, terms, values)
    }
  }
}

pub proof fn substituting_keeps_scope(term: Term, terms: [Term], count: Int) {
  require is_scoped(term, terms.size), every each in terms { is_scoped(each, count) }
  claim is_scoped(substituted(term, terms), count)

  if term is :apply(_, arguments) {
    prove every each in arguments.value { is_scoped(substituted(each, terms), count) } by {
      substituting_keeps_scope(each, terms, count)
    }
  }
}

pub proof fn new_variables_change_nothing(
  call: fn(Text, [Value]) -> Value,
  term: Term,
  values: [Value],
  more: [Value],
) {
  require is_scoped(term, values.size)
  claim value_of(call, term, values + more) == value_of(call, term, values)

  if term is :apply(_, arguments) {
    prove every each in arguments.value {
      value_of(call, each, values + more) == value_of(call, each, values)
    } by {
      new_variables_change_nothing(call, each, values, more)
    }
  }
}

pub proof fn scope_can_grow(term: Term, count: Int, larger: Int) {
  require is_scoped(term, count), count <= larger
  claim is_scoped(term, larger)

  if term is :apply(_, arguments) {
    prove every each in arguments.value { is_scoped(each, larger) } by {
      scope_can_grow(each, count, larger)
    }
  }
}

pub proof fn part_is_smaller(
  call: fn(Text, [Value]) -> Value,
  whole: Term,
  part: Term,
  values: [Value],
) {
  claim if whole.has_part(part) {
    size_of(value_of(call, part, values)) < size_of(value_of(call, whole, values))
  }

  unfold Term.has_part
  if whole is :apply(:constructor(_), arguments) {
    prove every i in 0..arguments.size {
      if arguments[i] == part or arguments[i].has_part(part) {
        size_of(value_of(call, part, values)) < size_of(value_of(call, whole, values))
      }
    } by {
      part_is_smaller(call, arguments[i], part, values)
    }
  }
}

pub proof fn typed_term_is_scoped(
  axioms: Axioms,
  term: Term,
  type_name: Text,
  variables: [Variable],
) {
  require axioms.is_typed(term, type_name, variables)
  claim is_scoped(term, variables.size)

  if term is :apply(symbol, arguments) and axioms.argument_types(symbol, type_name) is some(types) {
    prove every i in 0..arguments.size { is_scoped(arguments[i], variables.size) } by {
      typed_term_is_scoped(axioms, arguments[i], types[i], variables)
    }
  }
}

pub proof fn typed_term_has_typed_value(
  call: fn(Text, [Value]) -> Value,
  axioms: Axioms,
  term: Term,
  type_name: Text,
  variables: [Variable],
  values: [Value],
) {
  require obeys_types(call, axioms), fits(axioms, values, variables)
  require axioms.is_typed(term, type_name, variables)
  claim is_of_type(axioms, value_of(call, term, values), type_name)

  if term is :apply(symbol, arguments) and axioms.argument_types(symbol, type_name) is some(types) {
    spec given = Assignment { values: arguments.map(each => value_of(call, each, values)) }
    prove every i in 0..arguments.size { is_of_type(axioms, given.values[i], types[i]) } by {
      typed_term_has_typed_value(call, axioms, arguments[i], types[i], variables, values)
    }
  }
}
