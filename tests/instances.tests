// An instance of a whole lemma, with its premises, is proved as it stands.

import random

import ../induction { Limits, Theory }
import ../src/samples { sample_source }
import ./helpers { draw_accepted_theory, rewriting_only }
import ./plain { Local, Plain, Tree }

const whole = """
  data Nat = Z | S(Nat)
  data List = Nil | Cons(Nat, List)
  fn app(List, List) -> List  app(Nil, ys) = ys  app(Cons(x, xs), ys) = Cons(x, app(xs, ys))
  fn rev(List) -> List  rev(Nil) = Nil  rev(Cons(x, xs)) = app(rev(xs), Cons(x, Nil))
  fn len(List) -> Nat  len(Nil) = Z  len(Cons(_, xs)) = S(len(xs))
  fn take(Nat, List) -> List  take(S(n), Cons(x, xs)) = Cons(x, take(n, xs))  take(_, _) = Nil
  assume whole: len(xs) = n, len(ys) = n => take(len(ys), rev(xs)) = rev(xs)
  """

test "an instance is proved when two premises share a bare variable" {
  law = "len(Cons(x, xs)) = n, len(ys) = n => take(len(ys), rev(Cons(x, xs))) = rev(Cons(x, xs))"
  expect "{Theory.new(whole).prove(law, each(Limits {}, rewriting_only))}" == "proved: {law}"
}

test "an instance that lacks a premise is refuted" {
  expect "{Theory.new(whole).prove("len(xs) = n => take(len(ys), rev(xs)) = rev(xs)")}".starts_with(
    "false: when xs = Cons(Z, Nil), n = S(Z), ys = Nil,"
  )
}

test "lists that sort alike have one sum, even if one starts with Cons" {
  theory = Theory.new(
    sample_source + """
      fn sum(List) -> Nat  sum(Nil) = Z  sum(Cons(x, xs)) = add(x, sum(xs))
      assume same: sort(xs) = zs, sort(ys) = zs => sum(xs) = sum(ys)
      """
  )

  law = "sort(Cons(x, xs)) = zs, sort(ys) = zs => sum(Cons(x, xs)) = sum(ys)"
  expect "{theory.prove(law)}" == "proved: {law}"
}

data Sides { left: Tree, right: Tree }

fn Sides.filled_in(self, bound: Map<Text, Tree>) -> Sides {
  Sides { left: @left.filled_in(bound), right: @right.filled_in(bound) }
}

fn law_text(premises: [Sides], conclusion: Sides) -> Text {
  written = premises.map(each => "{each.left} = {each.right}").join(", ")
  "{written}{if premises.is_empty() { "" } else { " => " }}{conclusion.left} = {conclusion.right}"
}

// One side is often a bare variable. The other never is, so that it tells their type.
fn draw_sides(plain: Plain, locals: [Local], edit rng: random.Rng) -> Sides {
  kind = rng.below(plain.types.size)
  one = plain.draw_term(kind, 2, locals, edit rng)
  other = plain.draw_term(kind, rng.below(2), locals, edit rng)
  if rng.below(2) == 0 {
    Sides { left: one, right: other }
  } else {
    Sides { left: other, right: one }
  }
}

// Most drawn lemmas are false, so nothing is tried on samples. They're assumed three at a time, so
// that each has others to get in its way.
fn judge_instances(seed: Int, rounds: Size) {
  var rng = random.new(seed)
  plain = draw_accepted_theory(edit rng)
  limits = Limits { ..rewriting_only, test_steps: 0 }
  locals =
    List.filled_by(plain.types.size * 3, i => Local { name: "x{i}", kind: i % plain.types.size })

  for _ in 0..rounds {
    lemmas = List.filled_by(3, _ => {
      premises = List.filled_by(rng.below(5), _ => draw_sides(plain, locals, edit rng))
      (premises, draw_sides(plain, locals, edit rng))
    })

    var source = plain.source()
    for i, (premises, conclusion) in lemmas {
      source.add("assume lemma{i}: {law_text(premises, conclusion)}\n")
    }

    theory = Theory.new(source, limits)
    for (premises, conclusion) in lemmas {
      bound = Map.of(locals, each => {
        (each.name, plain.draw_term(each.kind, rng.below(3), locals, edit rng))
      })

      var given = premises.map(each => each.filled_in(bound))
      instance = law_text(given, conclusion.filled_in(bound))
      expect "{theory.prove(instance, limits)}" == "proved: {theory.equation(instance)}"

      // Nor does the order of the premises matter, or another one among them.
      given.push(draw_sides(plain, locals, edit rng))
      rng.shuffle(edit given)
      shuffled = law_text(given, conclusion.filled_in(bound))
      expect "{theory.prove(shuffled, limits)}" == "proved: {theory.equation(shuffled)}"
    }
  }
}

test "in any theory, any instance of any lemma is proved" {
  set_time_limit(120s)
  for seed in 0..50 { judge_instances(seed, 10) }
}

test "instances are proved for new seeds too" (seed: u32) { judge_instances(seed, 2) }

test "premises in another order are matched before rewriting can use up the steps" {
  judge_instances(22787, 2)
}

test "a lemma with hundreds of premises has its instances too" {
  links = List.filled_by(300, i => "le(x{i}, x{i + 1}) = True")
  theory = Theory.new(
    sample_source + "assume long: {links.join(", ")} => le(x0, x300) = True",
    Limits { test_steps: 0 },
  )
  premises = each(links, links.reversed() + ["even(x0) = True"]).join(", ")
  expect theory.prove("{premises} => le(x0, x300) = True", Limits {
    ..rewriting_only,
    test_steps: 0,
  }) is :proved(_)
}
