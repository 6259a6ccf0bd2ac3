# Reviews

## 2027-01-09, at 9574c9e
Two bugs, and neither is a wrong proof or counterexample. I saw no panic.

**Tried,** through a caller that isn't committed: 99 textbook laws, alone and as each other's lemmas.
About 1,200 drawn runs that assume, prove, explain, add and discharge laws in any order (70,000
answers), some in drawn theories. Instances of lemmas. 4,000 texts with slips in them, and odd text.
Patterns 990 deep, values millions deep, 600 mutually recursive functions, types with 256 constructors
and constructors with 256 fields.

### Bug 1: a law about wide records takes 8 minutes at the default limits
Here `…` runs up to 256 fields, as for a hash or a bit vector.
```text
data Bit = O | I
data Word = W(Bit, Bit, …)
data Words = Nil | Cons(Word, Words)
fn xor(Bit, Bit) -> Bit  xor(O, b) = b  xor(I, O) = I  xor(I, I) = O
fn wx(Word, Word) -> Word  wx(W(a0, a1, …), W(b0, b1, …)) = W(xor(a0, b0), xor(a1, b1), …)
fn sum(Words) -> Word  sum(Nil) = W(O, O, …)  sum(Cons(w, ws)) = wx(w, sum(ws))
fn app(Words, Words) -> Words  app(Nil, ys) = ys  app(Cons(w, ws), ys) = Cons(w, app(ws, ys))
```
- **Input:** `prove("sum(app(xs, ys)) = wx(sum(xs), sum(ys))")`.
- **Right:** proved or unknown, within seconds. README.md says that using up the steps takes under a
  second, or about ten with hundreds of levels or variables.
- **Got:** `unknown: ran out of steps, after getting stuck at …` after 492 s, from `stet build`. The
  theory is read in 0.25 s. With 64 fields it's proved in 2 s, and with 128 in 27 s. With 128,
  `wx(wx(a, b), c) = wx(a, wx(b, c))` takes 58 s to run out of steps.

### Bug 2: an instance of a lemma gets stuck, if two premises share a bare variable
```text
data Nat = Z | S(Nat)
data List = Nil | Cons(Nat, List)
fn app(List, List) -> List  app(Nil, ys) = ys  app(Cons(x, xs), ys) = Cons(x, app(xs, ys))
fn rev(List) -> List  rev(Nil) = Nil  rev(Cons(x, xs)) = app(rev(xs), Cons(x, Nil))
fn len(List) -> Nat  len(Nil) = Z  len(Cons(_, xs)) = S(len(xs))
fn take(Nat, List) -> List  take(S(n), Cons(x, xs)) = Cons(x, take(n, xs))  take(_, _) = Nil
assume whole: len(xs) = n, len(ys) = n => take(len(ys), rev(xs)) = rev(xs)
```
- **Input:** that lemma with `Cons(x, xs)` for `xs`, at the default limits:
  `len(Cons(x, xs)) = n, len(ys) = n => take(len(ys), rev(Cons(x, xs))) = rev(Cons(x, xs))`.
- **Right:** proved. NOTES.md says "An instance of a whole lemma is proved as it stands", and that a
  variable which only the premises have is found from the goal's premises.
- **Got:** `stuck at S(S(len(xs1))) = len(ys), S(S(len(xs1))) = n => take(…) = …, when xs = Cons(n1, xs1)`,
  which asks for a lemma that's already there. It's proved if both laws say `len(…) = len(ys)` instead.
- **Also:** with `assume same: sort(xs) = zs, sort(ys) = zs => sum(xs) = sum(ys)`, for insertion sort and
  the sum of a list, the same change to `xs` gets stuck.

### For the owner to decide
README.md or NOTES.md names each of these gaps, so I don't count them as bugs.
1. **The lemma that a stuck discharge asks for may not help.** This is NOTES.md's open question, and a
   textbook law meets it. Take `add` as in README.md, `mul(Z, n) = Z`, `mul(S(m), n) = add(n, mul(m, n))`
   and `assume mul_comm: mul(a, b) = mul(b, a)`. Discharging it gets stuck at
   `add(b, mul(b, a1)) = mul(b, S(a1))`. Prove and add `mul(a, S(b)) = add(a, mul(a, b))`, and it's stuck
   at the same goal, with no word that the new lemma was left out for citing `mul_comm` needlessly.
   If both laws are assumed, discharging `mul_comm` first clears both, but the other order leaves it
   stuck. README.md's way round works, but needs a second theory, which the ticket wanted to avoid.
   Should a discharge prove such lemmas again, or at least name them?
2. **A hunt can miss a counterexample that the stuck goal shows.** Take a type with constructors `C0` to
   `C127`, and `eq` with one equation for each and then `eq(_, _) = False`. `eq(a, C100) = False` gives
   `stuck at True = False, when a = C100`, since `test_steps` runs out, and is accepted as an `assume`.
   Ten times the `test_steps` refutes it. Should a stuck goal's case be tried as a sample?
3. **Already settled, and still so.** `assume small: le(n, N) = True` is accepted if N is the numeral
   400. A second copy of it then discharges the first, and stays listed itself. And `explain` prints a
   hand-made `n = n` as `S(Z) = Z // n = S(Z) = Z // n`, if that's how its variable is named.

## 2027-01-09, a second look, at c3d2429
Three more bugs, all in the time or memory that `Theory.new` takes to accept a good definition. No
limit stops it. README.md warns of slow definitions, but these are smaller than those that it names, or
of another kind. I saw no panic, and no sign of a wrong proof or counterexample. Bugs 1 and 2 are still
open, since the code hasn't changed.

**Tried,** through a caller that isn't committed, built by `stet build`: interpreters, state machines
and catch-all patterns of growing size. Theories with up to 3,000 lemmas. Chains of up to 900 premises,
conditions, summands and list items. Types with 5,000 constructors. 36,000 drawn laws, and 60,000 more
among drawn lemmas. 389,000 pairs of a real proof and a drawn law through `explain`, of which none
passed for a refuted law. Four tasks proving deep laws in one theory at once.

### Bug 3: an interpreter with eight registers and a loop fills the memory
```text
data Nat = Z | S(Nat)
data Code = Halt | Inc(Code) | Swap(Code) | Rot(Code) | Copy(Code) | Again
fn run(Nat, Code, Code, Nat, Nat, Nat, Nat, Nat, Nat, Nat, Nat) -> Nat
  run(fuel, all, Inc(k), a, b, c, d, e, f, g, h) = run(fuel, all, k, S(a), b, c, d, e, f, g, h)
  run(fuel, all, Swap(k), a, b, c, d, e, f, g, h) = run(fuel, all, k, b, a, c, d, e, f, g, h)
  run(fuel, all, Rot(k), a, b, c, d, e, f, g, h) = run(fuel, all, k, b, c, d, e, f, g, h, a)
  run(fuel, all, Copy(k), a, b, c, d, e, f, g, h) = run(fuel, all, k, a, a, c, d, e, f, g, h)
  run(S(fuel), all, Again, a, b, c, d, e, f, g, h) = run(fuel, all, all, a, b, c, d, e, f, g, h)
  run(_, _, _, a, _, _, _, _, _, _, _) = a
```
- **Input:** that text, to `Theory.new`.
- **Right:** accepted within seconds. Each call shrinks the fuel, or keeps it and shrinks the code, as
  Ackermann's function does. README.md only warns of one that "shuffles ten or more arguments and
  recurses on no fixed one", and this shuffles eight.
- **Got:** no answer. I stopped it at 10 GB, after 87 s. With seven registers it takes 15 s and 1.1 GB,
  and with six 0.6 s. Without the equation for `Again`, eight take under a millisecond.

### Bug 4: a function with eight equations fills the memory
```text
data Bool = False | True
data Rank = Ace | R2 | R3 | R4 | R5 | R6 | R7 | R8 | R9 | R10 | R11 | R12 | R13
fn has_ace(Rank, Rank, Rank, Rank, Rank, Rank, Rank) -> Bool
  has_ace(Ace, _, _, _, _, _, _) = True  has_ace(_, Ace, _, _, _, _, _) = True
  has_ace(_, _, Ace, _, _, _, _) = True  has_ace(_, _, _, Ace, _, _, _) = True
  has_ace(_, _, _, _, Ace, _, _) = True  has_ace(_, _, _, _, _, Ace, _) = True
  has_ace(_, _, _, _, _, _, Ace) = True  has_ace(_, _, _, _, _, _, _) = False
```
- **Input:** that text, to `Theory.new`.
- **Right:** accepted within seconds, or at worst refused with a `SourceError`. README.md says that it
  takes "dozens of overlapping patterns on different arguments" to be slow, and this has seven.
- **Got:** no answer. I stopped it at 10 GB, after 17 s. Six cards take 6 s and 2.4 GB. Just three such
  patterns take 1 GB if the type has 128 constructors, as ASCII does.

### Bug 5: a state machine over bytes takes minutes to accept
Here `…` runs up to `B255`, and there's a function like `s0` for each of `s0` to `s599`, as a generated
lexer might have. Each goes on to the next on `B1`, with `s599` going to `s0`, and otherwise to `s0`.
```text
data Bool = False | True
data Byte = B0 | B1 | …
data Bytes = Nil | Cons(Byte, Bytes)
fn s0(Bytes) -> Bool  s0(Nil) = False  s0(Cons(B1, r)) = s1(r)  s0(Cons(_, r)) = s0(r)
```
- **Input:** that text, to `Theory.new`.
- **Right:** accepted within seconds. Every call shrinks the only argument, and README.md's warnings
  don't cover it.
- **Got:** accepted after 152 s. 400 states take 43 s, and 200 take 7 s. The same 600 functions take
  0.9 s if `Byte` has two constructors.

### For the owner to decide
Nothing rules these out, so I don't count them as bugs.
1. **A premise that always holds can lose a proof.** With bug 2's lists and the ticket's `le`,
   `rev(rev(ys)) = ys` is proved, and so is `le(m, n) = True => rev(rev(ys)) = ys`. But
   `le(Z, n) = True => rev(rev(ys)) = ys` is stuck at `rev(app(rev(ys1), Cons(n1, Nil))) = Cons(n1, ys1)`,
   which shows no premise, so nothing points to the one that's in the way.
2. **Many worked examples slow every proof, even one about other functions.** A times table up to 30
   by 30, as 900 lemmas such as `mul(S(Z), S(Z)) = S(Z)`, takes 89 s to read. `rev(rev(xs)) = xs` then
   runs out of steps. Up to 20 by 20, it takes 12 s and the law is still proved. README.md only says
   that one more lemma can lead the search away.
3. **A list that gets shorter may not count as smaller.** `big(Cons(x, Cons(y, ys))) =
   big(Cons(max(x, y), ys))` is refused, "as no argument keeps getting smaller", and so is
   `f(S(n)) = f(Z)`. That's safe, but README.md's "keep taking constructors off some argument" could be
   read as allowing both. Should it say that the new argument has to be a part of the old pattern?
