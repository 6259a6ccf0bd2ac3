// An interpreter's recursion is judged soon, however many registers it shuffles.

import random

import ../induction { SourceError, Theory }
import ../src/samples { repeated }

fn interpreter(register_count: Size, fuel_pattern: Str) -> Text {
  registers = List.filled_by(register_count, i => "r{i}")
  (all, rest) = (registers.join(", "), registers[2..].join(", "))
  """
    data Nat = Z | S(Nat)
    data Code = Halt | Inc(Code) | Swap(Code) | Rot(Code) | Copy(Code) | Again
    fn run(Nat, Code, Code, {registers.map(_ => "Nat").join(", ")}) -> Nat
      run(fuel, all, Inc(k), {all}) = run(fuel, all, k, S(r0), r1, {rest})
      run(fuel, all, Swap(k), {all}) = run(fuel, all, k, r1, r0, {rest})
      run(fuel, all, Rot(k), {all}) = run(fuel, all, k, r1, {rest}, r0)
      run(fuel, all, Copy(k), {all}) = run(fuel, all, k, r0, r0, {rest})
      run({fuel_pattern}, all, Again, {all}) = run(fuel, all, all, {all})
      run(_, _, _, {all}) = r0
    """
}

test "an interpreter with a loop and many registers is accepted" {
  count = each(8, 16)
  law = "run(S(Z), Inc(Again), Inc(Again), {repeated("Z", count)}) = S(S(Z))"
  expect Theory.new(interpreter(count, "S(fuel)")).prove(law) is :proved(_)
}

test "an interpreter whose loop uses no fuel is refused" {
  expect Theory.new(interpreter(each(8, 16), "fuel")) fails SourceError {
    message: "`run` may not terminate, as no argument keeps getting smaller",
    line: 3,
    column: 4,
  }
}

test "an interpreter with eight registers is accepted at once" {
  registers = List.filled_by(8, i => "r{i}")
  var moves = List<Text>(), clauses = ""
  for from in 0..8 {
    for to in 0..8 {
      var after = copy registers
      after[to] = registers[from]
      moves.push("Move{from}{to}")
      clauses.add("run(Then(Move{from}{to}, rest), {registers.join(", ")})")
      clauses.add(" = run(rest, {after.join(", ")})\n")
    }
  }

  expect Theory.new("""
    data Nat = Z | S(Nat)
    data Move = {moves.join(" | ")}
    data Program = End | Then(Move, Program)
    fn run(Program, {registers.map(_ => "Nat").join(", ")}) -> Nat
      {clauses}
      run(End, {registers.join(", ")}) = r0
    """) succeeds
}

test "two programs that take turns may shuffle sixteen registers" {
  registers = List.filled_by(16, i => "r{i}")
  (all, rest) = (registers.join(", "), registers[2..].join(", "))
  expect Theory.new("""
    data Nat = Z | S(Nat)
    data Code = Halt | Swap(Code) | Rot(Code)
    fn run(Code, Code, {registers.map(_ => "Nat").join(", ")}) -> Nat
      run(Swap(k), other, {all}) = run(other, k, r1, r0, {rest})
      run(Rot(k), other, {all}) = run(other, k, r1, {rest}, r0)
      run(Halt, _, {all}) = r0
    """) succeeds
}

fn with_program(program: Str, position: Size, numbers: [Text]) -> Text {
  var arguments = copy numbers
  arguments.insert(position, program)
  arguments.join(", ")
}

// Draws functions that call each other in a ring. Each takes an instruction off a program, and
// moves, raises or lowers its twelve numbers. If there's a jump, it makes the program longer.
fn draw_interpreter(has_jump: Bool, edit rng: random.Rng) -> Text {
  instructions = List.filled_by(20, i => "Do{i}")
  var source = """
    data Nat = Z | S(Nat)
    data Instruction = {instructions.join(" | ")}
    data Program = End | Then(Instruction, Program)

    """

  positions = List.filled_by(1 + rng.below(3), _ => rng.below(13))
  numbers = List.filled_by(12, i => "n{i}")
  jump = rng.below(instructions.size)
  for caller, position in positions {
    callee = (caller + 1) % positions.size
    source.add(
      "fn run{caller}({with_program("Program", position, numbers.map(_ => "Nat"))}) -> Nat\n"
    )
    for i, instruction in instructions {
      var before = copy numbers, after = copy numbers
      for _ in 0..3 { after[rng.below(12)] = numbers[rng.below(12)] }
      (raised, lowered) = (rng.below(12), rng.below(12))
      after[raised] = "S({after[raised]})"
      rest = if has_jump and i == jump { "Then(Do{i}, Then(Do{i}, rest))" } else { "rest" }
      if rest == "rest" { before[lowered] = "S({before[lowered]})" }
      source.add("run{caller}({with_program("Then({instruction}, rest)", position, before)})")
      source.add(" = run{callee}({with_program(rest, positions[callee], after)})\n")
    }

    source.add("run{caller}({with_program("_", position, numbers)}) = Z\n")
  }

  source
}

test "recursion on one argument is judged quickly, whatever happens to the others" {
  var rng = random.new(each(0..20))
  expect Theory.new(draw_interpreter(has_jump: false, edit rng)) succeeds
  _ = Theory.new(draw_interpreter(has_jump: true, edit rng)) catch error {
    expect error.message.contains("may not terminate")
    return
  }

  panic("the jump was accepted")
}
