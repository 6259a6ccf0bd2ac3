// Recursion that plainly ends is accepted soon, however many functions and arguments it has.
// Interpreters with registers are in interpreters.tests.

import random

import ../induction { SourceError, Theory }

// On B1, each state but the last goes on to the next.
fn byte_machine(states: Size, last_move: Str) -> Text {
  var source = """
    data Bool = False | True
    data Byte = {List.filled_by(256, i => "B{i}").join(" | ")}
    data Bytes = Nil | Cons(Byte, Bytes)

    """

  for i in 0..states {
    move = if i == states - 1 { "{last_move}" } else { "s{i + 1}(r)" }
    source.add("fn s{i}(Bytes) -> Bool  s{i}(Nil) = False")
    source.add("  s{i}(Cons(B1, r)) = {move}  s{i}(Cons(_, r)) = s0(r)\n")
  }

  source
}

test "a machine with 600 states over bytes is accepted" {
  set_time_limit(60s)
  theory = Theory.new(byte_machine(600, "s0(r)"))
  expect theory.prove("s0(Cons(B1, Cons(B7, Nil))) = False") is :proved(_)
}

test "a machine whose last state doesn't move on is refused" {
  set_time_limit(60s)
  expect Theory.new(byte_machine(600, "s599(Cons(B1, r))")) fails SourceError {
    message: "`s599` may not terminate, as no argument keeps getting smaller",
    line: 603,
    column: 4,
  }
}

// A ring of functions that each have three counters and twelve registers, in an order of their own.
// Every call counts one counter down and keeps those before it, or else moves on round the ring.
// The last function may be made to move on to the first, which would never end.
fn draw_ring(seed: Int, is_endless: Bool) -> Text {
  var rng = random.new(seed)
  (size, counters, width, moves) = (1 + rng.below(20), 3, 15, 6)
  names = List.filled_by(width, i => "x{i}")
  orders = List.filled_by(size, _ => {
    var order = List.filled_by(width, i => i)
    rng.shuffle(edit order)
    order
  })

  var source = """
    data Nat = Z | S(Nat)
    data Move = {List.filled_by(moves, i => "M{i}").join(" | ")} | Next
    fn pick(Nat) -> Move  pick(_) = Next

    """

  for from in 0..size {
    source.add("fn f{from}(Move, {names.map(_ => "Nat").join(", ")}) -> Nat\n")
    for move in 0..moves {
      var patterns = copy names, arguments = copy names
      (to, counter, register) =
        (rng.below(size), rng.below(counters), counters + rng.below(width - counters))

      patterns[counter] = "S(x{counter})"
      patterns[register] = ["x{register}", "S(x{register})", "Z"][rng.below(3)]
      if patterns[register] == "Z" { arguments[register] = "Z" }
      rng.shuffle(edit arguments[counter + 1..])
      source.add(
        "{call(from, "M{move}", patterns, orders)} = {call(to, "pick(x0)", arguments, orders)}\n"
      )
    }

    if from + 1 < size or is_endless {
      next = call((from + 1) % size, "pick(x0)", names, orders)
      source.add("{call(from, "Next", names, orders)} = {next}\n")
    }

    source.add("{call(from, "_", names, orders)} = x0\n")
  }

  source
}

fn call(function: Size, move: Str, arguments: [Text], orders: [List<Int>]) -> Text {
  "f{function}({move}, {orders[function].map(i => arguments[i]).join(", ")})"
}

test "counters that go down in order are enough, whatever the other arguments do" (seed: u32) {
  expect Theory.new(draw_ring(seed, is_endless: false)) succeeds
}

test "a way round that counts nothing down is found among them" (seed: u32) {
  expect Theory.new(draw_ring(seed, is_endless: true)) fails SourceError { message, .. }
    and message.contains("may not terminate")
}
