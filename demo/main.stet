// A program that uses the package. It proves that reversing twice restores a list, and that a sort
// sorts. It gets a counterexample and a stuck goal, and then supplies the lemma that's asked for.

import induction { Theory }

const source = """
  data Nat = Zero | Succ(Nat)
  data List = Nil | Cons(Nat, List)

  fn append(List, List) -> List
    append(Nil, ys) = ys
    append(Cons(x, xs), ys) = Cons(x, append(xs, ys))

  fn reverse(List) -> List
    reverse(Nil) = Nil
    reverse(Cons(x, xs)) = append(reverse(xs), Cons(x, Nil))

  // Reverses a list in linear time.
  fn onto(List, List) -> List
    onto(Nil, done) = done
    onto(Cons(x, xs), done) = onto(xs, Cons(x, done))
  """

const sorting_source = """
  data Bool = False | True
  data Nat = Zero | Succ(Nat)
  data List = Nil | Cons(Nat, List)

  fn and(Bool, Bool) -> Bool
    and(True, b) = b
    and(False, _) = False

  fn if(Bool, List, List) -> List
    if(True, xs, _) = xs
    if(False, _, ys) = ys

  fn le(Nat, Nat) -> Bool
    le(Zero, _) = True
    le(_, Zero) = False
    le(Succ(m), Succ(n)) = le(m, n)

  fn insert(Nat, List) -> List
    insert(n, Nil) = Cons(n, Nil)
    insert(n, Cons(x, xs)) = if(le(n, x), Cons(n, Cons(x, xs)), Cons(x, insert(n, xs)))

  fn sort(List) -> List
    sort(Nil) = Nil
    sort(Cons(x, xs)) = insert(x, sort(xs))

  fn sorted(List) -> Bool
    sorted(Cons(x, Cons(y, xs))) = and(le(x, y), sorted(Cons(y, xs)))
    sorted(_) = True
  """

// Each law is a lemma for the next, and the first two only hold under a premise.
fn show_sorting_proof() {
  var theory = Theory.new(sorting_source)
  for (name, law) in [
    ("total", "le(a, b) = False => le(b, a) = True"),
    ("insert_sorted", "sorted(xs) = True => sorted(insert(n, xs)) = True"),
    ("sort_sorts", "sorted(sort(xs)) = True"),
  ] {
    match theory.prove(law) {
      :proved(theorem) => {
        Console.print(theory.explain(theorem))
        theory.add_lemma(name, theorem)
      }
      outcome => Console.print("{outcome}")
    }
  }
}

fn main() {
  var theory = Theory.new(source)
  if theory.prove("reverse(reverse(xs)) = xs") is :proved(theorem) {
    Console.print(theory.explain(theorem))
  }

  show_sorting_proof()
  Console.print("{theory.prove("reverse(append(xs, ys)) = append(reverse(xs), reverse(ys))")}")

  twice = "onto(onto(xs, Nil), Nil) = xs"
  Console.print("{theory.prove(twice)}")

  // The stuck goal has something other than Nil in the accumulator, so say what happens then.
  if theory.prove("onto(onto(xs, ys), zs) = onto(ys, append(xs, zs))") is :proved(theorem) {
    theory.add_lemma("onto_twice", theorem)
  }

  Console.print("{theory.prove(twice)}")
}
