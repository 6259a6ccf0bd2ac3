// The steps limit the time that a law takes, however wide its records are. A test's clock is
// simulated, so this is a script. It allows half as long again as README.md says.

import ../induction { Limits, Outcome, Theory }

fn listed(width: Size, item: fn(Int) -> Text) -> Text { List.filled_by(width, item).join(", ") }

fn words(width: Size) -> Text {
  (a, b) = (listed(width, i => "a{i}"), listed(width, i => "b{i}"))
  """
    data Bit = O | I
    data Word = W({listed(width, _ => "Bit")})
    data Words = Nil | Cons(Word, Words)
    fn xor(Bit, Bit) -> Bit  xor(O, b) = b  xor(I, O) = I  xor(I, I) = O
    fn wx(Word, Word) -> Word  wx(W({a}), W({b})) = W({listed(width, i => "xor(a{i}, b{i})")})
    fn sum(Words) -> Word  sum(Nil) = W({listed(width, _ => "O")})  sum(Cons(w, ws)) = wx(w, sum(ws))
    fn app(Words, Words) -> Words  app(Nil, ys) = ys  app(Cons(w, ws), ys) = Cons(w, app(ws, ys))

    """
}

const sum_of_parts = "sum(app(xs, ys)) = wx(sum(xs), sum(ys))"
const associative = "wx(wx(a, b), c) = wx(a, wx(b, c))"

data TooSlow { law: Text, width: Size, taken: Duration }

fn answer_in_time(theory: Theory, width: Size, law: Str, steps: Size) -> Outcome {
  start = Clock.monotonic()
  outcome = theory.prove(law, Limits { steps, test_steps: steps / 20 })
  taken = Clock.monotonic() - start
  if taken > 3us * steps / 2 { fail TooSlow { law: law.first_bytes(60), width, taken } }

  outcome
}

fn main() {
  steps = Limits {}.steps
  if answer_in_time(Theory.new(words(64)), 64, sum_of_parts, steps) is not :proved(_) {
    panic("with 64 fields, it should be proved")
  }

  for width in [128, 256, 1000] {
    theory = Theory.new(words(width))
    for law in [sum_of_parts, associative] {
      if answer_in_time(theory, width, law, steps) is :stuck(_) | :refuted(_) {
        panic("with {width} fields, `{law}` should be proved or unknown")
      }
    }
  }
}
