// What it means for an equation to be true. The laws in proved.stet are stated in these terms, and
// nothing here calls the package's code.
//
// A model, which is always the parameter `call`, gives each function's result from its name and
// arguments.

import ../axioms { Axioms, Constructor }
import ../term { Equation, Premise, Term, Variable }

// A finite tree of constructors, of any size.
pub spec data Value { constructor: Text, fields: List<Value> }

// A list of values of any length, for `every` to range over.
pub spec data Assignment { values: List<Value> }

// A variable that has no value gets a dummy, which no well-typed term ever reads.
pub spec fn value_of(call: fn(Text, [Value]) -> Value, term: Term, values: [Value]) -> Value {
  match term {
    :variable(index) => values.get(index) else Value { constructor: "", fields: [] }
    :apply(:constructor(constructor), arguments) => Value {
      constructor,
      fields: arguments.map(each => value_of(call, each, values)),
    }
    :apply(:function(name), arguments) =>
      call(name, arguments.map(each => value_of(call, each, values)))
  }
}

pub spec fn size_of(value: Value) -> Int {
  claim result >= 1

  1 + value.fields.sum(field => size_of(field))
}

pub spec fn is_of_type(axioms: Axioms, value: Value, type_name: Text) -> Bool {
  is_in(axioms.types, value, type_name)
}

// This only takes the types, so that adding a function or a lemma plainly can't change it.
spec fn is_in(types: Map<Text, List<Constructor>>, value: Value, type_name: Text) -> Bool {
  types.get(type_name) is some(constructors) and any constructor in constructors {
    constructor.name == value.constructor
      and constructor.fields.size == value.fields.size
      and every i in 0..value.fields.size { is_in(types, value.fields[i], constructor.fields[i]) }
  }
}

pub spec fn are_of_types(axioms: Axioms, values: [Value], types: [Text]) -> Bool {
  values.size == types.size
    and every i in 0..values.size { is_of_type(axioms, values[i], types[i]) }
}

pub spec fn fits(axioms: Axioms, values: [Value], variables: [Variable]) -> Bool {
  values.size == variables.size
    and every i in 0..values.size { is_of_type(axioms, values[i], variables[i].type_name) }
}

pub spec fn sides_agree(
  call: fn(Text, [Value]) -> Value,
  equation: Equation,
  values: [Value],
) -> Bool {
  value_of(call, equation.left, values) == value_of(call, equation.right, values)
}

pub spec fn premises_hold(
  call: fn(Text, [Value]) -> Value,
  premises: [Premise],
  values: [Value],
) -> Bool {
  every each in premises {
    value_of(call, each.left, values) == value_of(call, each.right, values)
  }
}

pub spec fn is_true(call: fn(Text, [Value]) -> Value, axioms: Axioms, equation: Equation) -> Bool {
  every given: Assignment {
    if fits(axioms, given.values, equation.variables)
        and premises_hold(call, equation.premises, given.values) {
      sides_agree(call, equation, given.values)
    }
  }
}

// The functions obey the equations that define them. Those terminate and don't overlap, even on
// values of the wrong type, so there's no need to leave such values out.
pub spec fn obeys_definitions(call: fn(Text, [Value]) -> Value, axioms: Axioms) -> Bool {
  every _, function in axioms.functions {
    every equation in function.equations {
      every given: Assignment { sides_agree(call, equation, given.values) }
    }
  }
}

pub spec fn obeys_types(call: fn(Text, [Value]) -> Value, axioms: Axioms) -> Bool {
  every name, function in axioms.functions {
    every given: Assignment {
      if are_of_types(axioms, given.values, function.parameters) {
        is_of_type(axioms, call(name, given.values), function.result)
      }
    }
  }
}

pub spec fn obeys_lemmas(call: fn(Text, [Value]) -> Value, axioms: Axioms) -> Bool {
  every _, lemma in axioms.lemmas { is_true(call, axioms, lemma) }
}

pub spec fn obeys_assumptions(
  call: fn(Text, [Value]) -> Value,
  axioms: Axioms,
  assumptions: [Text],
) -> Bool {
  every name, lemma in axioms.lemmas {
    if assumptions.has(name) { is_true(call, axioms, lemma) }
  }
}

pub spec fn is_model(call: fn(Text, [Value]) -> Value, axioms: Axioms) -> Bool {
  obeys_definitions(call, axioms) and obeys_types(call, axioms)
}
