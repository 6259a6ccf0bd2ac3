// The steps limit the time that a law takes, however wide its records are. A test's clock is
// simulated, so this is a script. It allows half as long again as README.md says.

import ../induction { Limits, Outcome, Theory }

fn listed(width: Size, item: fn(Int) -> Text) -> Text { List.filled_by(width, item).join(", ") }

fn words(width: Size) -> Text {
  (a, b) = (listed(width, i => "a{i}"), listed(width, i => "b{i}"))
  """
    data Bit = O | I
    data Word = W({listed(width, _ => "Bit")})
    data Words = Nil | Cons(Word, Words)
    fn xor(Bit, Bit) -> Bit  xor(O, b) = b  xor(I, O) = I  xor(I, I) = O
    fn wx(Word, Word) -> Word  wx(W({a}), W({b})) = W({listed(width, i => "xor(a{i}, b{i})")})
    fn sum(Words) -> Word  sum(Nil) = W({listed(width, _ => "O")})  sum(Cons(w, ws)) = wx(w, sum(ws))
    fn app(Words, Words) -> Words  app(Nil, ys) = ys  app(Cons(w, ws), ys) = Cons(w, app(ws, ys))

    """
}

// Rotating a word, with lemmas that are as wide as it is.
fn rotations(width: Size) -> Text {
  (a, b) = (listed(width, i => "a{i}"), listed(width, i => "b{i}"))
  words(width) + """
    data Nat = Z | S(Nat)
    fn rot(Word) -> Word  rot(W({a})) = W({listed(width, i => "a{(i + 1) % width}")})
    fn rots(Nat, Word) -> Word  rots(Z, w) = w  rots(S(n), w) = rots(n, rot(w))
    fn half(Nat) -> Nat  half(S(S(n))) = S(half(n))  half(_) = Z
    fn add(Nat, Nat) -> Nat  add(Z, n) = n  add(S(m), n) = S(add(m, n))
    assume swap: wx(W({a}), W({b})) = wx(W({b}), W({a}))
    assume still: rot(W({a})) = W({a}) => a0 = a1
    """
}

// Each field is of the same type as the whole, so there's a hypothesis for each.
fn trees(width: Size) -> Text {
  a = listed(width, i => "a{i}")
  """
    data Tree = Leaf | N({listed(width, _ => "Tree")})
    fn flip(Tree) -> Tree
      flip(Leaf) = Leaf  flip(N({a})) = N({listed(width, i => "flip(a{width - 1 - i})")})
    fn keep(Tree) -> Tree  keep(Leaf) = Leaf  keep(N({a})) = N({listed(width, i => "keep(a{i})")})
    """
}

// Laws that between them take each part of the search through a wide record.
fn laws_of_every_kind(width: Size) -> List<(Text, List<Text>)> {
  word = "W({listed(width, i => "a{i}")})"
  [
    (words(width), ["wx(a, b) = wx(b, a)", "wx(a, b) = wx(a, c) => b = c"]),
    (
      rotations(width),
      ["rot(a) = a => rots(n, a) = a", "rots(half(add(n, n)), {word}) = rots(n, {word})"],
    ),
    (trees(width), ["keep(flip(t)) = flip(keep(t))", "flip(s) = flip(t) => s = t"]),
  ]
}

const sum_of_parts = "sum(app(xs, ys)) = wx(sum(xs), sum(ys))"
const associative = "wx(wx(a, b), c) = wx(a, wx(b, c))"

data TooSlow { law: Text, width: Size, taken: Duration }

fn answer_in_time(theory: Theory, width: Size, law: Str, steps: Size) -> Outcome {
  start = Clock.monotonic()
  outcome = theory.prove(law, Limits { steps, test_steps: steps / 20 })
  taken = Clock.monotonic() - start
  if taken > 3us * steps / 2 { fail TooSlow { law: law.first_bytes(60), width, taken } }

  outcome
}

fn main() {
  steps = Limits {}.steps
  if answer_in_time(Theory.new(words(64)), 64, sum_of_parts, steps) is not :proved(_) {
    panic("with 64 fields, it should be proved")
  }

  for width in [128, 256, 1000] {
    theory = Theory.new(words(width))
    for law in [sum_of_parts, associative] {
      if answer_in_time(theory, width, law, steps) is :stuck(_) | :refuted(_) {
        panic("with {width} fields, `{law}` should be proved or unknown")
      }
    }
  }

  for width in [500, 4000] {
    for (source, laws) in laws_of_every_kind(width) {
      theory = Theory.new(source)
      for law in laws { _ = answer_in_time(theory, width, law, steps / 4) }
    }
  }
}
