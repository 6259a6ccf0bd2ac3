// An instance of a whole lemma, with its premises, is proved as it stands.

import ../induction { Limits, Theory }
import ../src/samples { sample_source }

const no_cases = Limits { inductions: 0, splits: 0 }

const whole = """
  data Nat = Z | S(Nat)
  data List = Nil | Cons(Nat, List)
  fn app(List, List) -> List  app(Nil, ys) = ys  app(Cons(x, xs), ys) = Cons(x, app(xs, ys))
  fn rev(List) -> List  rev(Nil) = Nil  rev(Cons(x, xs)) = app(rev(xs), Cons(x, Nil))
  fn len(List) -> Nat  len(Nil) = Z  len(Cons(_, xs)) = S(len(xs))
  fn take(Nat, List) -> List  take(S(n), Cons(x, xs)) = Cons(x, take(n, xs))  take(_, _) = Nil
  assume whole: len(xs) = n, len(ys) = n => take(len(ys), rev(xs)) = rev(xs)
  """

test "an instance is proved when two premises share a bare variable" {
  law = "len(Cons(x, xs)) = n, len(ys) = n => take(len(ys), rev(Cons(x, xs))) = rev(Cons(x, xs))"
  expect "{Theory.new(whole).prove(law, each(Limits {}, no_cases))}" == "proved: {law}"
}

test "an instance that lacks a premise is refuted" {
  expect "{Theory.new(whole).prove("len(xs) = n => take(len(ys), rev(xs)) = rev(xs)")}".starts_with(
    "false: when xs = Cons(Z, Nil), n = S(Z), ys = Nil,"
  )
}

test "lists that sort alike have one sum, even if one starts with Cons" {
  theory = Theory.new(
    sample_source + """
      fn sum(List) -> Nat  sum(Nil) = Z  sum(Cons(x, xs)) = add(x, sum(xs))
      assume same: sort(xs) = zs, sort(ys) = zs => sum(xs) = sum(ys)
      """
  )

  law = "sort(Cons(x, xs)) = zs, sort(ys) = zs => sum(Cons(x, xs)) = sum(ys)"
  expect "{theory.prove(law)}" == "proved: {law}"
}
