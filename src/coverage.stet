// The first of a function's clauses that matches a call is the one that counts. A proof can only
// use equations that hold on their own, so this module splits the clauses until none overlap.

import ./axioms { Axioms, Constructor, are_distinct }
import ./matching { Verdict, fit, match_left }
import ./soundness/meaning { Assignment, Value, are_of_types, fits, value_of }
import ./soundness/patterns { are_apart, covers, is_complete, is_disjoint, is_instance }
import ./soundness/running { as_written, part_for }
import ./soundness/splits
import ./term { Equation, Term, Variable, is_scoped, occurs_in }
import ./variables { fresh_parameters, fresh_parts, without_unused }

pub type Gap = missing_case(Text) | unused_clause(Size)

// A case counts once for this many symbols, since a long one takes the memory of several.
const symbols_per_case = 30

// The calls that have a certain shape, and the positions of the only clauses that might match them.
data Shape { variables: List<Variable>, call: Term, candidates: Frozen<List<Size>> }

spec fn Shape.is_closed(self) -> Bool { is_scoped(@call, @variables.size) }

spec fn Shape.includes(self, axioms: Axioms, called: Value) -> Bool {
  is_instance(axioms, called, @call, @variables)
}

spec fn are_all_apart(shapes: [Shape]) -> Bool {
  every j in 0..shapes.size {
    every i in 0..j { are_apart(shapes[i].call, shapes[j].call) }
  }
}

// Calls of one shape, and the clause that's the first to match every one of them.
data Case { shape: Shape, clause: Size }

// Gives a function's cases one at a time, so that they can be counted without being kept.
data Splitter {
  pending: List<Shape>,  // The calls that have no case yet, with the next to split last.
  is_used: List<Bool>,   // Whether each clause has had a case.
}

spec fn Splitter.is_valid(self) -> Bool {
  (every each in @pending { each.is_closed() }) and are_all_apart(@pending)
}

spec fn Splitter.includes(self, axioms: Axioms, called: Value) -> Bool {
  any each in @pending { each.includes(axioms, called) }
}

spec fn Splitter.covers(self, called: Value) -> Bool {
  any each in @pending { covers(each.call, called) }
}

fn Splitter.new(axioms: Axioms, function: Str, clauses: [Equation]) -> Splitter {
  Splitter {
    pending: [any_call(axioms, function, clauses.size)],
    is_used: List.filled(clauses.size, false),
  }
}

// Returns none once every call has had its case.
fn Splitter.next(edit self, axioms: Axioms, clauses: [Equation]) -> Case? fails Gap {
  proved require @is_valid(), every _, constructors in axioms.types { are_distinct(constructors) }
  claim if succeeds { @is_valid() }

  // No call is lost.
  claim every called: Value {
    if succeeds and (old self).includes(axioms, called) {
      result is some(case) and (case.shape.includes(axioms, called) or @includes(axioms, called))
    }
  }

  // No call is gained, or is both given out and kept.
  claim every called: Value {
    if succeeds and result is some(case) {
      if covers(case.shape.call, called) {
        (old self).covers(called) and not @covers(called)
      } else {
        (old self).covers(called) or not @covers(called)
      }
    }
  }

  while @pending.pop() is some(shape) {
    invariant @is_valid()
    invariant every called: Value {
      if (old self).includes(axioms, called) { @includes(axioms, called) }
    }

    invariant every called: Value {
      if @covers(called) { (old self).covers(called) }
    }

    (clause, verdict) = shape.first_clause(clauses) else fail :missing_case(with_blanks(shape))
    if verdict is :depends_on(:variable(variable)) {
      @pending.append(split(axioms, clauses, shape, variable).reversed())
    } else {
      @is_used[clause] = true
      return Case { shape, clause }
    }
  }

  if @is_used.find(false) is some(clause) { fail :unused_clause(clause) }
  none
}

// Counts the cases that the clauses split into, without keeping them. It stops once they're over
// `most`, and may not have come to a gap by then.
pub fn count_cases(axioms: Axioms, function: Str, clauses: [Equation], most: Size) -> Size
    fails Gap {
  require axioms.functions.has(function)
  proved require every _, constructors in axioms.types { are_distinct(constructors) }

  var count: Size = 0, splitter = Splitter.new(axioms, function, clauses)
  while splitter.next(axioms, clauses) is some(case) {
    count += narrowed_size(clauses[case.clause], case.shape).ceil_div(symbols_per_case)
    if count > most { break }
  }

  count
}

// Returns equations of which exactly one applies to each call on values.
pub fn disjoint_equations(axioms: Axioms, function: Str, clauses: [Equation]) -> List<Equation>
    fails Gap {
  require axioms.functions.has(function)
  proved require every _, constructors in axioms.types { are_distinct(constructors) }
  claim if succeeds {
    is_complete(axioms, function, axioms.functions[function].parameters, result)
  }

  claim if succeeds { is_disjoint(result) }

  var equations = List<Equation>(), splitter = Splitter.new(axioms, function, clauses)
  while splitter.next(axioms, clauses) is some(case) {
    // Each call has either one equation already, or one shape that's still to be split.
    invariant splitter.is_valid() and is_disjoint(equations)
    invariant every given: Assignment {
      called = as_written(function, given.values)
      if are_of_types(axioms, given.values, axioms.functions[function].parameters) {
        (any each in equations { is_instance(axioms, called, each.left, each.variables) })
          or splitter.includes(axioms, called)
      }
    }

    invariant every done in equations {
      every called: Value { not (covers(done.left, called) and splitter.covers(called)) }
    }

    equations.push(narrowed(axioms, clauses[case.clause], case.shape))
  }

  equations
}

// Returns the first clause that may match calls of this shape, and whether it matches them all.
fn Shape.first_clause(self, clauses: [Equation]) -> (Size, Verdict)? {
  claim if result is some((_, :depends_on(part))) { occurs_in(part, @call) }

  for index in @candidates.value {
    verdict = fit(clauses[index].left, @call).verdict
    if verdict is not :clashes { return (index, verdict) }
  }

  none
}

fn Shape.may_match(self, clause: Equation) -> Bool {
  fit(clause.left, @call).verdict is not :clashes
}

fn any_call(axioms: Axioms, function: Str, clause_count: Size) -> Shape {
  claim result.is_closed()
  claim every given: Assignment {
    if are_of_types(axioms, given.values, axioms.functions[function].parameters) {
      result.includes(axioms, as_written(function, given.values))
    }
  }

  parameters = axioms.functions[function].parameters
  variables = fresh_parameters(parameters)
  arguments = List.filled_by(variables.size, index => Term.variable(index))
  call = Term.of(:function(function), arguments)
  Shape { variables, call, candidates: Frozen.of(List.filled_by(clause_count, index => index)) }
}

fn split(axioms: Axioms, clauses: [Equation], shape: Shape, variable: Size) -> List<Shape> {
  proved require shape.is_closed(), occurs_in(:variable(variable), shape.call)
  proved require every _, constructors in axioms.types { are_distinct(constructors) }
  claim every each in result { each.is_closed() }
  claim are_all_apart(result)
  claim every each in result {
    every called: Value {
      if covers(each.call, called) { covers(shape.call, called) }
    }
  }

  claim every called: Value {
    if shape.includes(axioms, called) {
      any each in result { each.includes(axioms, called) }
    }
  }

  constructors = axioms.types[shape.variables[variable].type_name]
  candidates = Frozen.of(shape.candidates.filter(index => shape.may_match(clauses[index])))
  constructors.map(constructor => shape.in_case(axioms, variable, constructor, candidates))
}

// The calls of this shape in which a variable is made by this constructor. Here and in `narrowed`,
// `axioms` is only for the claims.
fn Shape.in_case(
  self,
  axioms: Axioms,
  variable: Size,
  constructor: Constructor,
  candidates: Frozen<List<Size>>,
) -> Shape {
  claim if @is_closed() { result.is_closed() }
  claim every called: Value {
    if covers(result.call, called) and occurs_in(:variable(variable), @call) {
      covers(@call, called)
        and part_for(:variable(variable), @call, called).constructor == constructor.name
    }
  } by {
    patterns.splitting_narrows(@call, variable, constructor.pattern(@variables.size), called)
  }

  claim every given: Assignment {
    if @is_closed()
        and fits(axioms, given.values, @variables)
        and given.values.get(variable) is some(value)
        and value.constructor == constructor.name
        and are_of_types(axioms, value.fields, constructor.fields) {
      result.includes(axioms, value_of(as_written, @call, given.values))
    }
  } by {
    patterns.splitting_keeps_instance(
      axioms,
      @call,
      @variables,
      given.values,
      variable,
      constructor,
      fresh_parts(@variables[variable], constructor, @variables),
    )
  }

  parts = fresh_parts(@variables[variable], constructor, @variables)
  case = constructor.pattern(@variables.size)
  proof if @is_closed() {
    splits.stays_scoped(
      @call,
      :variable(variable),
      case,
      @variables.size,
      @variables.size + parts.size,
    )
  }

  Shape {
    variables: @variables + parts,
    call: @call.replace(:variable(variable), case),
    candidates,
  }
}

fn narrowed(axioms: Axioms, clause: Equation, shape: Shape) -> Equation {
  claim every called: Value {
    if covers(result.left, called) { covers(shape.call, called) }
  }

  claim every called: Value {
    if shape.includes(axioms, called) { is_instance(axioms, called, result.left, result.variables) }
  }

  right = clause.right.substitute(values_for(clause, shape))
  (tidy, _kept) = without_unused(Equation { variables: shape.variables, left: shape.call, right })
  prove every called: Value {
    if shape.includes(axioms, called) { is_instance(axioms, called, tidy.left, tidy.variables) }
  } by {
    patterns.renumbering_keeps_instance(axioms, called, shape.variables, tidy, _kept)
  }

  prove every called: Value {
    if covers(tidy.left, called) { covers(shape.call, called) }
  } by {
    patterns.renumbering_covers_no_more(tidy.left, _kept, called)
  }

  tidy
}

// How many symbols the equation from `narrowed` would have. It may be too long to make.
fn narrowed_size(clause: Equation, shape: Shape) -> Size {
  sizes = values_for(clause, shape).map(each => each.symbol_count())
  shape.call.symbol_count()
    + clause.right.subterms().sum(each => if each is :variable(index) { sizes[index] } else { 1 })
}

fn values_for(clause: Equation, shape: Shape) -> List<Term> {
  match_left(clause, shape.call) else panic("the clause fits all calls of this shape")
}

fn with_blanks(shape: Shape) -> Text {
  shape.call.show(shape.variables.map(each => Variable { ..each, name: "_" }))
}
