# Reviews

## 2027-01-09, at 9574c9e
Two bugs, and neither is a wrong proof or counterexample. I saw no panic.

**Tried,** through a caller that isn't committed: 99 textbook laws, alone and as each other's lemmas.
About 1,200 drawn runs that assume, prove, explain, add and discharge laws in any order (70,000
answers), some in drawn theories. Instances of lemmas. 4,000 texts with slips in them, and odd text.
Patterns 990 deep, values millions deep, 600 mutually recursive functions, types with 256 constructors
and constructors with 256 fields.

### Bug 1: a law about wide records takes 8 minutes at the default limits
Here `…` runs up to 256 fields, as for a hash or a bit vector.
```text
data Bit = O | I
data Word = W(Bit, Bit, …)
data Words = Nil | Cons(Word, Words)
fn xor(Bit, Bit) -> Bit  xor(O, b) = b  xor(I, O) = I  xor(I, I) = O
fn wx(Word, Word) -> Word  wx(W(a0, a1, …), W(b0, b1, …)) = W(xor(a0, b0), xor(a1, b1), …)
fn sum(Words) -> Word  sum(Nil) = W(O, O, …)  sum(Cons(w, ws)) = wx(w, sum(ws))
fn app(Words, Words) -> Words  app(Nil, ys) = ys  app(Cons(w, ws), ys) = Cons(w, app(ws, ys))
```
- **Input:** `prove("sum(app(xs, ys)) = wx(sum(xs), sum(ys))")`.
- **Right:** proved or unknown, within seconds. README.md says that using up the steps takes under a
  second, or about ten with hundreds of levels or variables.
- **Got:** `unknown: ran out of steps, after getting stuck at …` after 492 s, from `stet build`. The
  theory is read in 0.25 s. With 64 fields it's proved in 2 s, and with 128 in 27 s. With 128,
  `wx(wx(a, b), c) = wx(a, wx(b, c))` takes 58 s to run out of steps.

### Bug 2: an instance of a lemma gets stuck, if two premises share a bare variable
```text
data Nat = Z | S(Nat)
data List = Nil | Cons(Nat, List)
fn app(List, List) -> List  app(Nil, ys) = ys  app(Cons(x, xs), ys) = Cons(x, app(xs, ys))
fn rev(List) -> List  rev(Nil) = Nil  rev(Cons(x, xs)) = app(rev(xs), Cons(x, Nil))
fn len(List) -> Nat  len(Nil) = Z  len(Cons(_, xs)) = S(len(xs))
fn take(Nat, List) -> List  take(S(n), Cons(x, xs)) = Cons(x, take(n, xs))  take(_, _) = Nil
assume whole: len(xs) = n, len(ys) = n => take(len(ys), rev(xs)) = rev(xs)
```
- **Input:** that lemma with `Cons(x, xs)` for `xs`, at the default limits:
  `len(Cons(x, xs)) = n, len(ys) = n => take(len(ys), rev(Cons(x, xs))) = rev(Cons(x, xs))`.
- **Right:** proved. NOTES.md says "An instance of a whole lemma is proved as it stands", and that a
  variable which only the premises have is found from the goal's premises.
- **Got:** `stuck at S(S(len(xs1))) = len(ys), S(S(len(xs1))) = n => take(…) = …, when xs = Cons(n1, xs1)`,
  which asks for a lemma that's already there. It's proved if both laws say `len(…) = len(ys)` instead.
- **Also:** with `assume same: sort(xs) = zs, sort(ys) = zs => sum(xs) = sum(ys)`, for insertion sort and
  the sum of a list, the same change to `xs` gets stuck.

### For the owner to decide
README.md or NOTES.md names each of these gaps, so I don't count them as bugs.
1. **The lemma that a stuck discharge asks for may not help.** This is NOTES.md's open question, and a
   textbook law meets it. Take `add` as in README.md, `mul(Z, n) = Z`, `mul(S(m), n) = add(n, mul(m, n))`
   and `assume mul_comm: mul(a, b) = mul(b, a)`. Discharging it gets stuck at
   `add(b, mul(b, a1)) = mul(b, S(a1))`. Prove and add `mul(a, S(b)) = add(a, mul(a, b))`, and it's stuck
   at the same goal, with no word that the new lemma was left out for citing `mul_comm` needlessly.
   If both laws are assumed, discharging `mul_comm` first clears both, but the other order leaves it
   stuck. README.md's way round works, but needs a second theory, which the ticket wanted to avoid.
   Should a discharge prove such lemmas again, or at least name them?
2. **A hunt can miss a counterexample that the stuck goal shows.** Take a type with constructors `C0` to
   `C127`, and `eq` with one equation for each and then `eq(_, _) = False`. `eq(a, C100) = False` gives
   `stuck at True = False, when a = C100`, since `test_steps` runs out, and is accepted as an `assume`.
   Ten times the `test_steps` refutes it. Should a stuck goal's case be tried as a sample?
3. **Already settled, and still so.** `assume small: le(n, N) = True` is accepted if N is the numeral
   400. A second copy of it then discharges the first, and stays listed itself. And `explain` prints a
   hand-made `n = n` as `S(Z) = Z // n = S(Z) = Z // n`, if that's how its variable is named.
