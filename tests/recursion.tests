// Recursion that plainly ends is accepted soon, however many functions and arguments it has.

import ../induction { SourceError, Theory }

fn interpreter(register_count: Size, fuel_pattern: Str) -> Text {
  registers = List.filled_by(register_count, i => "r{i}")
  (all, rest) = (registers.join(", "), registers[2..].join(", "))
  """
    data Nat = Z | S(Nat)
    data Code = Halt | Inc(Code) | Swap(Code) | Rot(Code) | Copy(Code) | Again
    fn run(Nat, Code, Code, {registers.map(_ => "Nat").join(", ")}) -> Nat
      run(fuel, all, Inc(k), {all}) = run(fuel, all, k, S(r0), r1, {rest})
      run(fuel, all, Swap(k), {all}) = run(fuel, all, k, r1, r0, {rest})
      run(fuel, all, Rot(k), {all}) = run(fuel, all, k, r1, {rest}, r0)
      run(fuel, all, Copy(k), {all}) = run(fuel, all, k, r0, r0, {rest})
      run({fuel_pattern}, all, Again, {all}) = run(fuel, all, all, {all})
      run(_, _, _, {all}) = r0
    """
}

test "an interpreter with a loop and many registers is accepted" {
  count = each(8, 16)
  law = "run(S(Z), Inc(Again), Inc(Again), {List.filled(count, "Z").join(", ")}) = S(S(Z))"
  expect Theory.new(interpreter(count, "S(fuel)")).prove(law) is :proved(_)
}

test "an interpreter whose loop uses no fuel is refused" {
  expect Theory.new(interpreter(each(8, 16), "fuel")) fails SourceError {
    message: "`run` may not terminate, as no argument keeps getting smaller",
    line: 3,
    column: 4,
  }
}

// On B1, each state but the last goes on to the next.
fn byte_machine(states: Size, last_move: Str) -> Text {
  var source = """
    data Bool = False | True
    data Byte = {List.filled_by(256, i => "B{i}").join(" | ")}
    data Bytes = Nil | Cons(Byte, Bytes)

    """

  for i in 0..states {
    move = if i == states - 1 { "{last_move}" } else { "s{i + 1}(r)" }
    source.add("fn s{i}(Bytes) -> Bool  s{i}(Nil) = False")
    source.add("  s{i}(Cons(B1, r)) = {move}  s{i}(Cons(_, r)) = s0(r)\n")
  }

  source
}

test "a machine with 600 states over bytes is accepted" {
  set_time_limit(60s)
  theory = Theory.new(byte_machine(600, "s0(r)"))
  expect theory.prove("s0(Cons(B1, Cons(B7, Nil))) = False") is :proved(_)
}

test "a machine whose last state doesn't move on is refused" {
  set_time_limit(60s)
  expect Theory.new(byte_machine(600, "s599(Cons(B1, r))")) fails SourceError {
    message: "`s599` may not terminate, as no argument keeps getting smaller",
    line: 603,
    column: 4,
  }
}
