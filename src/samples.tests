// A theory that many tests share, and helpers that write texts and read them into axioms. Those
// that go through a Theory, as a user does, are in tests/helpers.tests.

import ./axioms { Axioms }
import ./declare { declare, max_cases }
import ./resolve { resolve_law }
import ./syntax
import ./term { Equation }

pub const basic_types = """
  data Bool = False | True
  data Nat = Z | S(Nat)
  data List = Nil | Cons(Nat, List)
  data Tree = Leaf | Node(Tree, Nat, Tree)

  """

pub const sample_source: Text = basic_types + """
  fn not(Bool) -> Bool
    not(False) = True
    not(True) = False
  fn and(Bool, Bool) -> Bool
    and(False, _) = False
    and(True, b) = b
  fn if_nat(Bool, Nat, Nat) -> Nat
    if_nat(True, yes, _) = yes
    if_nat(False, _, no) = no
  fn if_list(Bool, List, List) -> List
    if_list(True, yes, _) = yes
    if_list(False, _, no) = no

  fn add(Nat, Nat) -> Nat
    add(Z, n) = n
    add(S(m), n) = S(add(m, n))
  fn mul(Nat, Nat) -> Nat
    mul(Z, _) = Z
    mul(S(m), n) = add(n, mul(m, n))
  fn pow(Nat, Nat) -> Nat
    pow(_, Z) = S(Z)
    pow(m, S(n)) = mul(m, pow(m, n))
  fn minus(Nat, Nat) -> Nat
    minus(S(m), S(n)) = minus(m, n)
    minus(m, _) = m
  fn max(Nat, Nat) -> Nat
    max(Z, n) = n
    max(m, Z) = m
    max(S(m), S(n)) = S(max(m, n))
  fn eq(Nat, Nat) -> Bool
    eq(Z, Z) = True
    eq(S(m), S(n)) = eq(m, n)
    eq(_, _) = False
  fn le(Nat, Nat) -> Bool
    le(Z, _) = True
    le(S(_), Z) = False
    le(S(m), S(n)) = le(m, n)
  fn double(Nat) -> Nat
    double(Z) = Z
    double(S(n)) = S(S(double(n)))
  fn half(Nat) -> Nat
    half(S(S(n))) = S(half(n))
    half(_) = Z
  fn even(Nat) -> Bool
    even(Z) = True
    even(S(n)) = odd(n)
  fn odd(Nat) -> Bool
    odd(Z) = False
    odd(S(n)) = even(n)

  fn append(List, List) -> List
    append(Nil, ys) = ys
    append(Cons(x, xs), ys) = Cons(x, append(xs, ys))
  fn length(List) -> Nat
    length(Nil) = Z
    length(Cons(_, xs)) = S(length(xs))
  fn reverse(List) -> List
    reverse(Nil) = Nil
    reverse(Cons(x, xs)) = append(reverse(xs), Cons(x, Nil))
  fn reverse_onto(List, List) -> List
    reverse_onto(Nil, done) = done
    reverse_onto(Cons(x, xs), done) = reverse_onto(xs, Cons(x, done))
  fn take(Nat, List) -> List
    take(S(n), Cons(x, xs)) = Cons(x, take(n, xs))
    take(_, _) = Nil
  fn drop(Nat, List) -> List
    drop(Z, xs) = xs
    drop(_, Nil) = Nil
    drop(S(n), Cons(_, xs)) = drop(n, xs)
  fn count(Nat, List) -> Nat
    count(_, Nil) = Z
    count(n, Cons(x, xs)) = if_nat(eq(n, x), S(count(n, xs)), count(n, xs))
  fn insert(Nat, List) -> List
    insert(n, Nil) = Cons(n, Nil)
    insert(n, Cons(x, xs)) = if_list(le(n, x), Cons(n, Cons(x, xs)), Cons(x, insert(n, xs)))
  fn sort(List) -> List
    sort(Nil) = Nil
    sort(Cons(x, xs)) = insert(x, sort(xs))
  fn sorted(List) -> Bool
    sorted(Cons(x, Cons(y, ys))) = and(le(x, y), sorted(Cons(y, ys)))
    sorted(_) = True

  fn mirror(Tree) -> Tree
    mirror(Leaf) = Leaf
    mirror(Node(l, x, r)) = Node(mirror(r), x, mirror(l))
  fn size(Tree) -> Nat
    size(Leaf) = Z
    size(Node(l, _, r)) = S(add(size(l), size(r)))
  fn height(Tree) -> Nat
    height(Leaf) = Z
    height(Node(l, _, r)) = S(max(height(l), height(r)))
  fn flatten(Tree) -> List
    flatten(Leaf) = Nil
    flatten(Node(l, x, r)) = append(flatten(l), Cons(x, flatten(r)))

  """

pub fn axioms_of(source: Str) -> Axioms { declare(syntax.read_source(source)) }

pub fn sample_axioms() -> Axioms { axioms_of(sample_source) }

pub fn equation_in(axioms: Axioms, text: Str) -> Equation {
  resolve_law(axioms, syntax.read_equation(text))
}

// Returns why declarations are refused after the basic types, if they are.
pub fn declaration_refusal(source: Str, case_limit: Size = max_cases) -> Text? {
  _ = declare(syntax.read_source(basic_types + source), case_limit) catch mistake {
    return mistake.message
  }

  none
}

// Whether the declarations are accepted. Their recursion is all that may be wrong with them.
pub fn terminates(source: Str) -> Bool {
  message = declaration_refusal(source) else return true
  expect message.contains("may not terminate")
  false
}

pub fn repeated(item: Str, count: Size) -> Text { List.filled(count, item).join(", ") }

// Applies a function or a constructor to `inner`, this many times.
pub fn nested(symbol: Str, times: Size, inner: Str) -> Text {
  "{"{symbol}(".repeat(times)}{inner}{")".repeat(times)}"
}

// Writes a number in unary.
pub fn numeral(n: Size) -> Text { nested("S", n, "Z") }
