import random

import ./samples { axioms_of, equation_in, terminates }

test terminates {
  "fn f(Nat) -> Nat f(n) = S(f(n))"                           => false
  "fn f() -> Nat f() = f()"                                   => false
  "fn f(Nat) -> Nat f(Z) = Z f(S(n)) = f(S(S(n)))"            => false
  "fn f(Nat) -> Nat f(Z) = S(Z) f(S(n)) = f(f(n))"            => false
  "fn f(Nat) -> Nat f(n) = g(n) fn g(Nat) -> Nat g(n) = f(n)" => false
  "fn f(Nat) -> Nat f(n) = g(n) fn g(Nat) -> Nat g(Z) = Z g(S(n)) = f(n)" => true
  "fn f(Nat) -> Nat f(n) = g(S(n)) fn g(Nat) -> Nat g(Z) = Z g(S(n)) = f(n)" => false
  "fn f(Nat, Nat) -> Nat f(Z, n) = n f(S(m), n) = f(n, m)"    => true
  "fn f(Nat, Nat) -> Nat f(Z, n) = n f(S(m), n) = f(n, S(m))" => false
}

test "Ackermann's function terminates" {
  expect terminates("""
    fn ack(Nat, Nat) -> Nat
      ack(Z, n) = S(n)
      ack(S(m), Z) = ack(m, S(Z))
      ack(S(m), S(n)) = ack(m, ack(S(m), n))
    """)
}

test "calls that each shrink an argument can still undo each other" {
  expect not terminates("""
    fn f(Bool, Nat, Nat) -> Nat
      f(True, S(m), n) = f(False, m, S(n))
      f(False, m, S(n)) = f(True, S(m), n)
      f(_, _, _) = Z
    """)
}

// Every choice of arguments for one recursive call is run on plain numbers.
test "a function that's accepted really stops" {
  choices = ["m", "n", "S(m)", "S(n)", "S(S(m))", "S(S(n))", "S(Z)"]
  first = each(0..7)
  second = each(0..7)
  recursion = "f(S(m), S(n)) = f({choices[first]}, {choices[second]})"
  if not terminates("fn f(Nat, Nat) -> Nat {recursion} f(_, _) = Z") { return }

  var a = each(1..5), b = each(1..5)
  for _ in 0..20 {
    if a == 0 or b == 0 { break }
    values = [a - 1, b - 1, a, b, a + 1, b + 1, 1]
    (a, b) = (values[first], values[second])
  }

  expect a == 0 or b == 0
}

// The size-change principle as it's usually put: repeat the chain until doing so twice changes
// nothing, and then look for an argument that's smaller than it was.
fn shrinks_once_settled(chain: Call) -> Bool {
  count = chain.changes.size
  var repeated = copy chain
  while followed_by(repeated, repeated, count) != repeated {
    repeated = followed_by(repeated, chain, count)
  }

  any i in 0..count { repeated.changes[i][i] == :smaller }
}

test "every chain on three arguments is judged as the size-change principle says" {
  for code in 0..3.pow(9) {
    changes =
      List.filled_by(3, i => List.filled_by(3, j => Change.all[code / 3.pow(i * 3 + j) % 3]))
    chain = Call { caller: "f", callee: "f", changes }
    expect can_repeat_for_ever(chain) != shrinks_once_settled(chain)
  }
}

// Collects every chain of calls, with no short cuts, and reports the first that can repeat for
// ever.
fn plain_verdict(axioms: Axioms) -> Text? {
  calls = calls_in(axioms)
  var chains = Set.of(calls), done = 0
  while done < chains.size {
    chain = copy chains.key_at(done)
    if chain.caller == chain.callee and not shrinks_once_settled(chain) { return chain.caller }
    for call in calls {
      if call.caller == chain.callee { chains.add(followed_by(chain, call, 3)) }
    }

    done += 1
  }

  none
}

// Gives three functions a few equations that call each other. They needn't cover every call.
fn draw_calls(seed: Int) -> Axioms {
  declarations = List.filled_by(3, i => "fn f{i}(Nat, Nat, Nat) -> Nat f{i}(_, _, _) = Z\n")
  var rng = random.new(seed), axioms = axioms_of("data Nat = Z | S(Nat)\n" + declarations.join(""))
  function_count = 1 + rng.below(3)
  for _ in 0..=rng.below(5) {
    patterns = List.filled_by(3, i => ["x{i}", "S(x{i})", "S(x{i})", "Z"][rng.below(4)])
    arguments = List.filled_by(3, own => {
      i = if rng.below(2) == 0 { own } else { rng.below(3) }
      if patterns[i] == "Z" { "Z" } else { ["x{i}", "x{i}", "S(x{i})"][rng.below(3)] }
    })

    (caller, callee) = ("f{rng.below(function_count)}", "f{rng.below(function_count)}")
    text = "{caller}({patterns.join(", ")}) = {callee}({arguments.join(", ")})"
    equation = equation_in(axioms, text)
    axioms.functions[caller].equations.push(equation)
  }

  axioms
}

test "the short cuts never change the verdict, or the function that's blamed" {
  var accepted = 0
  for seed in 0..2000 {
    axioms = draw_calls(seed)
    verdict = find_endless_function(axioms)
    expect verdict == plain_verdict(axioms)
    if verdict is none { accepted += 1 }
  }

  expect 500 <= accepted <= 1500
}
