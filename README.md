# induction
This Stet package proves equations about recursive functions, such as `reverse(reverse(xs)) = xs`, for
all values. Tests can only suggest that such a law holds, so use it when you want to be certain.

You describe your data types and functions in a short text, which is called a theory, and then ask about
a law. The package splits on constructors and rewrites. It answers with a proof, a small counterexample,
or the goal at which it got stuck, which suggests the lemma that's missing. If it runs out of steps, it
says that the answer is unknown.

## Proving a law
Add the package to your project with `stet add DIR scope/induction`, where DIR is this folder. The
program below asks about a false law, and then about a true one that gets stuck until it has a lemma.
Save it as main.stet, and run it with `stet run main.stet`.

```stet
import scope/induction { Theory }

fn main() {
  var theory = Theory.new("""
    data Nat = Zero | Succ(Nat)

    fn add(Nat, Nat) -> Nat
      add(Zero, n) = n
      add(Succ(m), n) = Succ(add(m, n))

    fn half(Nat) -> Nat
      half(Succ(Succ(n))) = Succ(half(n))
      half(_) = Zero
    """)

  Console.print("{theory.prove("add(n, n) = n")}")
  Console.print("{theory.prove("half(add(n, n)) = n")}")

  // That got stuck on a Succ in add's second argument, so prove a lemma about one.
  if theory.prove("add(m, Succ(n)) = Succ(add(m, n))") is :proved(theorem) {
    Console.print(theory.explain(theorem))
    theory.add_lemma("add_succ", theorem)
  }

  Console.print("{theory.prove("half(add(n, n)) = n")}")
}
```
It prints this:
```text
false: when n = Succ(Zero), the left side is Succ(Succ(Zero)) and the right side is Succ(Zero)
stuck at half(Succ(add(n1, Succ(n1)))) = Succ(n1), when n = Succ(n1)
add(m, Succ(n)) = Succ(add(m, n))
by induction on m:
  case m = Zero:
    add(Zero, Succ(n)) = Succ(add(Zero, n))
    Succ(n) = Succ(add(Zero, n))  by add
    Succ(n) = Succ(n)  by add
  case m = Succ(m1):
    add(Succ(m1), Succ(n)) = Succ(add(Succ(m1), n))
    Succ(add(m1, Succ(n))) = Succ(add(Succ(m1), n))  by add
    Succ(Succ(add(m1, n))) = Succ(add(Succ(m1), n))  by the hypothesis
    Succ(Succ(add(m1, n))) = Succ(Succ(add(m1, n)))  by add

proved: half(add(n, n)) = n
```
That's the usual way to work: read the stuck goal, prove a lemma that rewrites it, and ask again.
demo/main.stet does the same for lists, and proves that insertion sort sorts.

## What's proved
Stet's prover has proved the statements below, and the main ones are written out in proved.stet. They
say what's true of an answer once you have it, and not that the package answers soon or never panics.
They're about your text as it was read, which `theory.definition` and `theory.equation` show.

Two terms come up in them. The *checker* is the small part of the package that replays a proof. An
*assumption* is a lemma that you've declared with `assume`, which is trusted until you *discharge* it
by having it proved.
- **Accepted functions have one result for every input.** Every call ends, a call on values of the
  right types gives a value of the right type, and all the equations hold, so they can't contradict
  each other. Three parts of that are checked each time that a theory is read: that the types fit, that
  no mutual recursion was overlooked, and that an argument which counts down is passed on by each call.
- **The checker only passes true laws,** as long as the lemmas in `theory.assumptions` are true. That
  covers every kind of step, laws with premises, and proofs from anywhere.
- **Every lemma that isn't in that list has a proof that the checker passes, and none rests on itself,**
  in whatever order you add lemmas and discharge assumptions. The proof may use assumptions that are
  still listed, so a discharged law can be false if one of those is.
- **A name only leaves `assumptions` when you discharge it and the answer is proved.** The list starts
  as exactly the names that the text declares with `assume`, and keeps their order. `discharge` refuses
  just the names that aren't listed, and changes nothing unless the answer is proved.
- **Every proof that passed the checker still passes after a discharge,** which leaves all the lemmas as
  they were.
- `add_lemma` succeeds just when the name is new and the checker passes the theorem. It then stores
  that theorem's equation, and leaves the other lemmas, the definitions and `assumptions` alone. If it
  refuses, it changes nothing.
- **The checker only lets the induction assumption be used on strictly smaller parts.**
- **A returned proof is of the equation that you asked about, and passes the checker.** That's checked
  on every call, and a wrong proof from the search would panic.
- **A counterexample really makes every premise hold and the two sides differ,** and they come to the
  values that it gives, even if you've assumed a false lemma. That its values have the right types is
  checked on every call.
- **The answer is "ran out of steps" just when the work that was counted goes over its limit,** even
  while showing a premise or hunting for a counterexample (src/decide.stet). Using up `test_steps` only
  ends that hunt, so a false law can still come back as stuck. It's only tested that a hunt's light
  work (see [Limits](#limits)) is added to the rest.

## What's only tested
Many of these tests draw their theories and laws at random.
- **A text is read as the types, equations and lemmas that it means, and answers are written out
  rightly.** Drawn texts have to mean the same with any mix of line endings.
- **A call gets the result of the first equation that you wrote for it,** after the equations have been
  split into cases. Drawn functions on drawn data types are compared with a plain matcher.
- **Good definitions are accepted, and a slip of types gets a `SourceError` and not a panic.** Drawn
  theories include mutual recursion and nested calls, and rings of functions with many arguments.
- **The limits do their job.** The limit on cases is kept, and large definitions are read in time. With
  fewer steps you get the same answer or unknown, and a search that goes too deep gives unknown. The
  steps count enough of the work to limit its time, which is measured on records of up to 4,000 fields.
- **The search finds proofs, the checker passes right ones, counterexamples are small, and stuck goals
  are useful.** Drawn equations are compared with the machine's own numbers and lists, and in drawn
  theories with a plain interpreter. Planted counterexamples have to be found.
- **Premises get shown and used.** A proof is refused for leaving one out, even when its law is true.
  Premises that lead back to themselves leave enough steps, and a counterexample is the smallest that
  meets the premises. Drawn laws are judged in the same two ways as drawn equations.
- **An instance of a whole lemma is proved.** Drawn lemmas are tried at drawn terms, in drawn theories.
- **Lemmas get used, even ones about helper functions, and don't rewrite for ever.**
- **A lemma that doesn't rest on an assumption helps to discharge it.** Drawn runs of additions and
  discharges are compared with a plain model, which reads the citations from the written-out proofs.
- **A false `assume` is refused if a small value shows that it's false.** Only values that meet its
  premises and can be run within the limits are tried, and there may be none. It's trusted even so, and
  a false one can get in.

## Writing a theory
A theory has four kinds of declaration.

| Declaration | What it says |
|-|-|
| `data List = Nil \| Cons(Nat, List)` | This declares a type and its constructors, which start with a capital. The type needs a finite value. |
| `fn length(List) -> Nat`, and then its equations | This defines a function. The first equation that matches a call is used, and `_` matches anything. The equations have to cover every call. Recursion has to keep taking constructors off some argument, and may be mutual. |
| `lemma NAME: LEFT = RIGHT` | This law is proved as the theory is read, from the lemmas above it. It may have premises, as may an `assume`. |
| `assume NAME: LEFT = RIGHT` | You've proved this law elsewhere. It's tested on small values, and then trusted. `theory.assumptions` lists these, until you discharge them. |

Any other name without parentheses is a variable, whose type comes from where it's used. `//` starts a
comment, which ends with its line, and line breaks don't matter otherwise. A line feed, a carriage return
and the two together each end one line. Nothing is built in, so declare your own Bool and `if`. Types
aren't generic, and functions aren't values.

A function's equations are split by constructor until no two overlap. Proofs cite those cases, and
`theory.definition` lists them.

## Answers
`theory.prove(text)` fails with a `SourceError` if the text is wrong, and otherwise returns one of these.

| Outcome | What it means |
|-|-|
| `:proved(theorem)` | The law is true. The theorem holds the equation and its proof tree, which is plain data (src/proof.stet). |
| `:refuted(counterexample)` | The law is false. You get a value for each variable, which makes every premise hold, and what the two sides then come to. |
| `:stuck(goal)` | The search couldn't finish this case, which is simplified and has the premises in force. A lemma that rewrites it is probably what's missing. The law may also be false for values that weren't tried. |
| `:unknown(limit, goal?)` | It ran out of steps, or went over 1000 levels deep. If a shallower search had got stuck, you get that goal too. |

`theory.check(theorem)` replays a proof from anywhere, without the search, and fails with its `Flaw`.
`explain` and `add_lemma` check theirs first. A proof's names are only for show, and aren't checked. So
to be sure what someone else's theorem says, compare its `equation` with `theory.equation(text)`. To
write a proof by hand, see that and `theory.definition`.

## Premises
A law that only holds under a condition starts with one or more equations, and then `=>`:
```text
lemma total: le(a, b) = False => le(b, a) = True
lemma trans: le(a, b) = True, le(b, c) = True => le(a, c) = True
lemma insert_sorted: sorted(xs) = True => sorted(insert(n, xs)) = True
lemma sort_sorts: sorted(sort(xs)) = True
```
It says that the last two sides are equal for all values that make every premise hold, so it's true if
the premises can never hold. You can write one anywhere but in a function's definition. A premise may
equate any two terms of one type, and `a = b` is fine if the rest of the law tells their type.

The search simplifies the premises, rewrites by them, splits and inducts on what they wait for, and
closes a case in which they're impossible. The induction assumption has the premises too.

An instance of a whole lemma, with its premises, is proved as it stands. Its premises may also be in
another order, or among others.

A lemma or the induction assumption is only used where its premises are shown, by rewriting with the
goal's premises and cases, the definitions and the lemmas. A variable that only the premises have, like
`b` in `trans`, is found by matching them with what the goal knows. A lemma that ends in bare data, such
as `a = b`, gives the goal another premise. Each `Step` holds a proof of each premise that it needs,
which `explain` writes after "since":
```text
sorted(insert(n1, sort(xs1))) = True  by sort
True = True  by lemma insert_sorted, since:
  sorted(sort(xs1)) = True
  True = True  by the hypothesis
```

## Discharging an assumption
When a law gets stuck, you can `assume` it and come back to it later. Say that the first example's
text ends with `assume halves: half(add(n, n)) = n`:
```stet
Console.print("{theory.discharge("halves")}")
if theory.prove("add(m, Succ(n)) = Succ(add(m, n))") is :proved(theorem) {
  theory.add_lemma("add_succ", theorem)
}

Console.print("{theory.discharge("halves")}")
Console.print("{theory.assumptions.size} assumptions left")
```
```text
stuck at half(Succ(add(n1, Succ(n1)))) = Succ(n1), when n = Succ(n1)
proved: half(add(n, n)) = n
0 assumptions left
```
`discharge` tries to prove the law, and gives one of the four answers above. If it's proved, the name
leaves `theory.assumptions`, and the law stays a lemma under that name. Any other answer changes
nothing. A name that isn't in the list fails with `NotAssumed`.

The other lemmas help, even assumed ones and those that were added later. But a proof can't go round in
a circle, so a lemma is left out if its own proof cites this assumption, either directly or through
other lemmas. So of two assumptions that prove each other, the second needs a proof of its own. If a
lemma that you need cited the assumption needlessly, prove it in a theory that doesn't have the
assumption, and give that theorem to `add_lemma` under a new name.

## Limits
### The ones that you can set
`prove`, `discharge` and `Theory.new` take limits, as in `theory.prove(text, Limits { inductions: 4 })`.

| Limit | Default | What it limits |
|-|-|-|
| `steps` | 10,000,000 | This limits all the work for one equation, including showing premises. Using them up gives unknown. That typically takes under a second, or up to about ten with wide records or hundreds of levels or variables. |
| `test_steps` | 500,000 | One hunt for a counterexample may take this many of the steps. Using them up only ends the hunt. |
| `inductions` | 3 | This many inductions may be inside each other. The inner ones prove simple lemmas for you. |
| `splits` | 4 | One branch may have this many other splits by constructor, apart from those on conditions. |

Reaching `inductions` or `splits` gives a stuck goal, and not unknown.

Each step also allows 100 units of light work, such as comparing a wide pattern or copying a goal's
variables. A law that uses those up has run out of steps too. Light work takes nothing from
`test_steps`, and if the hunt that tests an `assume` uses it up, that hunt just ends.

### What a theory can have
- **A shrinking argument has to be a part of the old pattern.** So `f(S(n)) = f(Z)` is refused, although
  it ends. Splitting it into `f(S(Z)) = f(Z)` and `f(S(S(n))) = f(S(n))` gets it accepted.
- **A text can't nest terms over 1000 deep.**
- **A theory can have 1,000,000 cases in all,** where a long one counts once for every 30 names in it,
  rounding up. One with more is refused, at the function that has the most. One near the limit takes
  some seconds to read, and from half a gigabyte to three if its cases are long.

Cases multiply when equations look at different arguments. With 13 ranks, an equation for an ace in
each place gives 271,453 cases for five cards, and too many for six. So look at one argument at a time,
in a helper, and join the answers. This has 16 cases, and more cards add hardly any:
```text
fn is_ace(Rank) -> Bool  is_ace(Ace) = True  is_ace(_) = False
fn or(Bool, Bool) -> Bool  or(True, _) = True  or(False, b) = b
fn has_ace(Rank, Rank, Rank) -> Bool
  has_ace(a, b, c) = or(is_ace(a), or(is_ace(b), is_ace(c)))
```

### What the search can miss
- **A premise that always holds can lose a proof.** With the usual `rev` and `le`, `rev(rev(ys)) = ys` is
  proved, but `le(Z, n) = True => rev(rev(ys)) = ys` gets stuck, at a goal that doesn't show the premise.
  So leave such a premise out.
- **A goal that's stuck at `True = False` is worth trying as a counterexample,** since the hunt may have
  ended before it came to that case. If `eq(a, C100) = False` is `stuck at True = False, when a = C100`,
  ask about `eq(C100, C100) = False`, or raise `test_steps`.
- **Hundreds of lemmas slow every proof,** even one about other functions, and can use up its steps. Even
  one more lemma can lead the search away from a proof that it found before.
- **A premise that leads back to itself is given up.** Each lemma with such a premise is still tried a
  little, so a dozen about one function can slow a long search until it runs out of steps.
- **Matching a lemma's premises in another order is a search,** which can run out of steps too.
- **The hunt skips a sample whose evaluation goes over 1000 levels deep.** It ends at one that has over
  1000 constructors, not counting the parts that are their type's simplest value.

### What the steps don't limit
The steps don't limit checking a proof or a definition, so don't give those hostile input.
- Recursion is quick to check if some arguments count down in a fixed order, whatever the others do. If
  none do, it can take minutes and gigabytes when the calls shuffle seven or more arguments that they
  also take apart, or go round thousands of functions.
- Reading a text takes time by the square of its widest record, which comes to a few seconds at 16,000
  fields.

## Where the code and tests are
induction.stet has all that a user imports, and the rest of the code is in src/. A text goes through
syntax.stet and declare.stet. A law goes to decide.stet, which calls on counterexample.stet and
search.stet, and has checker.stet replay any proof. The proofs about the package are in proved.stet and
src/soundness/. NOTES.md has the rules that must always hold, and some finer ones.

A module's own tests are beside it, in a .tests file of the same name. tests/ has those that use the
whole package, with a file for each topic, and tests/plain.tests is the slow model that they compare it
with. Shared helpers are in tests/helpers.tests and src/samples.tests. There's also test/, because Stet
looks there for scripts, which run as real programs. The one script needs a real clock, and a test's
clock is simulated.

To check a change, run `stet prove --thorough`, and then `stet test --thorough --scripts`.
