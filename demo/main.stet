// A program that uses the package. It gets a proof, a counterexample and a stuck goal, and then
// supplies the lemma that the stuck goal asks for.

import induction { Theory }

const source = """
  data Nat = Zero | Succ(Nat)
  data List = Nil | Cons(Nat, List)

  fn append(List, List) -> List
    append(Nil, ys) = ys
    append(Cons(x, xs), ys) = Cons(x, append(xs, ys))

  fn reverse(List) -> List
    reverse(Nil) = Nil
    reverse(Cons(x, xs)) = append(reverse(xs), Cons(x, Nil))

  // Reverses a list in linear time.
  fn onto(List, List) -> List
    onto(Nil, done) = done
    onto(Cons(x, xs), done) = onto(xs, Cons(x, done))
  """

fn main() {
  var theory = Theory.new(source)
  if theory.prove("reverse(reverse(xs)) = xs") is :proved(theorem) {
    Console.print(theory.explain(theorem))
  }

  Console.print("{theory.prove("reverse(append(xs, ys)) = append(reverse(xs), reverse(ys))")}")

  twice = "onto(onto(xs, Nil), Nil) = xs"
  Console.print("{theory.prove(twice)}")

  // The stuck goal has something other than Nil in the accumulator, so say what happens then.
  if theory.prove("onto(onto(xs, ys), zs) = onto(ys, append(xs, zs))") is :proved(theorem) {
    theory.add_lemma("onto_twice", theorem)
  }

  Console.print("{theory.prove(twice)}")
}
