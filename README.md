# induction
A Stet package that proves equations about recursive functions, such as `reverse(reverse(xs)) = xs`,
for all values. You declare data types, functions and lemmas. It splits on constructors and rewrites,
and returns a proof tree, a small counterexample, or the goal at which it got stuck.

Add it to your project with `stet add DIR scope/induction`, where DIR is this folder.

```stet
import scope/induction { Theory }

fn main() {
  var theory = Theory.new("""
    data Nat = Zero | Succ(Nat)

    fn add(Nat, Nat) -> Nat
      add(Zero, n) = n
      add(Succ(m), n) = Succ(add(m, n))

    fn half(Nat) -> Nat
      half(Succ(Succ(n))) = Succ(half(n))
      half(_) = Zero
    """)

  Console.print("{theory.prove("add(n, n) = n")}")
  Console.print("{theory.prove("half(add(n, n)) = n")}")

  // That got stuck on a Succ in add's second argument, so prove a lemma about one.
  if theory.prove("add(m, Succ(n)) = Succ(add(m, n))") is :proved(theorem) {
    Console.print(theory.explain(theorem))
    theory.add_lemma("add_succ", theorem)
  }

  Console.print("{theory.prove("half(add(n, n)) = n")}")
}
```
```text
false: when n = Succ(Zero), the left side is Succ(Succ(Zero)) and the right side is Succ(Zero)
stuck at half(Succ(add(n1, Succ(n1)))) = Succ(n1), when n = Succ(n1)
add(m, Succ(n)) = Succ(add(m, n))
by induction on m:
  case m = Zero:
    add(Zero, Succ(n)) = Succ(add(Zero, n))
    Succ(n) = Succ(add(Zero, n))  by add
    Succ(n) = Succ(n)  by add
  case m = Succ(m1):
    add(Succ(m1), Succ(n)) = Succ(add(Succ(m1), n))
    Succ(add(m1, Succ(n))) = Succ(add(Succ(m1), n))  by add
    Succ(Succ(add(m1, n))) = Succ(add(Succ(m1), n))  by the hypothesis
    Succ(Succ(add(m1, n))) = Succ(Succ(add(m1, n)))  by add

proved: half(add(n, n)) = n
```
demo/main.stet does the same for lists, and proves that insertion sort sorts.

## Writing a theory
| Declaration | What it says |
|-|-|
| `data List = Nil \| Cons(Nat, List)` | A type and its constructors, which start with a capital. It needs a finite value. |
| `fn length(List) -> Nat`, and then its equations | The first equation that matches a call is used, and `_` matches anything. They have to cover every call. Recursion has to keep taking constructors off some argument, and may be mutual. |
| `lemma NAME: LEFT = RIGHT` | It's proved as the theory is read, from the lemmas above it. It may have premises, as may an `assume`. |
| `assume NAME: LEFT = RIGHT` | You've proved it elsewhere. It's tested on small values, and then trusted. `theory.assumptions` lists these, until you discharge them. |

Any other name without parentheses is a variable, whose type comes from where it's used. `//` starts a
comment, which ends with its line, and line breaks don't matter otherwise. A line feed, a carriage return
and the two together each end one line. Nothing is built in, so declare your own Bool and `if`. Types
aren't generic, and functions aren't values.

### The limit on cases
A function's equations are split by constructor until no two overlap, and `theory.definition` lists
those cases. **A theory can have 1,000,000 cases in all,** where a long one counts once for every 30
names in it, rounding up. One with more is refused, at the function that has the most. One near the
limit takes some seconds to read, and from half a gigabyte to three if its cases are long.

Cases multiply when equations look at different arguments. With 13 ranks, an equation for an ace in
each place gives 271,453 cases for five cards, and too many for six. So look at one argument at a time,
in a helper, and join the answers. This has 16 cases, and more cards add hardly any:
```text
fn is_ace(Rank) -> Bool  is_ace(Ace) = True  is_ace(_) = False
fn or(Bool, Bool) -> Bool  or(True, _) = True  or(False, b) = b
fn has_ace(Rank, Rank, Rank) -> Bool
  has_ace(a, b, c) = or(is_ace(a), or(is_ace(b), is_ace(c)))
```

## Premises
A law that only holds under a condition starts with one or more equations, and then `=>`:
```text
lemma total: le(a, b) = False => le(b, a) = True
lemma trans: le(a, b) = True, le(b, c) = True => le(a, c) = True
lemma insert_sorted: sorted(xs) = True => sorted(insert(n, xs)) = True
lemma sort_sorts: sorted(sort(xs)) = True
```
It says that the last two sides are equal for all values that make every premise hold, so it's true if
the premises can never hold. You can write one anywhere but in a function's definition. A premise may
equate any two terms of one type, and `a = b` is fine if the rest of the law tells their type.

The search simplifies the premises, rewrites by them, splits and inducts on what they wait for, and
closes a case in which they're impossible. The induction assumption has the premises too.

An instance of a whole lemma, with its premises, is proved as it stands.

A lemma or the induction assumption is only used where its premises are shown, by rewriting with the
goal's premises and cases, the definitions and the lemmas. A variable that only the premises have, like
`b` in `trans`, is found by matching them with what the goal knows. A lemma that ends in bare data, such
as `a = b`, gives the goal another premise. Each `Step` holds a proof of each premise that it needs,
which `explain` writes after "since":
```text
sorted(insert(n1, sort(xs1))) = True  by sort
True = True  by lemma insert_sorted, since:
  sorted(sort(xs1)) = True
  True = True  by the hypothesis
```
A premise that leads back to itself is given up. Each such lemma is still tried a little, so a dozen
about one function can slow a long search until it runs out of steps.

## Answers
`theory.prove(text)` fails with a `SourceError` if the text is wrong, and otherwise returns one of these.

| Outcome | What it holds |
|-|-|
| `:proved(theorem)` | The equation and its proof tree, which is plain data (src/proof.stet). |
| `:refuted(counterexample)` | A value for each variable, which makes every premise hold, and what the two sides then come to. |
| `:stuck(goal)` | A case that it couldn't finish, simplified, with the premises in force. A lemma that rewrites this goal is probably what's missing. The equation may also be false for larger values than were tried. |
| `:unknown(limit, goal?)` | It ran out of steps, or went over 1000 levels deep. If a shallower search had got stuck, you get that goal too. |

`theory.check(theorem)` replays a proof from anywhere, without the search, and fails with its `Flaw`.
`explain` and `add_lemma` check theirs first. A proof's names are only for show, and aren't checked. So
to be sure what someone else's theorem says, compare its `equation` with `theory.equation(text)`. To
write a proof by hand, see that and `theory.definition`.

`prove`, `discharge` and `Theory.new` also take limits, as in `theory.prove(text, Limits { inductions: 4 })`.

| Limit | Default | What it limits |
|-|-|-|
| `steps` | 10,000,000 | All the work for one equation, including showing premises. Using them up typically takes under a second, or up to about ten with wide records or hundreds of levels or variables. |
| `test_steps` | 500,000 | The part of that which one hunt for a counterexample may take. |
| `inductions` | 3 | Inductions inside each other. The inner ones prove simple lemmas for you. |
| `splits` | 4 | Other splits by constructor on one branch, apart from those on conditions. |

Each step also allows 100 units of light work, such as comparing a wide pattern or copying a goal's
variables. A law that uses those up has run out of steps too.

The steps don't limit checking a proof or a definition, so don't give those hostile input. Recursion is
quick to check if some arguments count down in a fixed order, whatever the others do. If none do, it can
take minutes and gigabytes when the calls shuffle seven or more arguments that they also take apart, or
go round thousands of functions. Reading a text takes time by the square of its widest record, which
comes to a few seconds at 16,000 fields.

## Discharging an assumption
When a law gets stuck, you can `assume` it and come back to it later. Say that the first example's
text ends with `assume halves: half(add(n, n)) = n`:
```stet
Console.print("{theory.discharge("halves")}")
if theory.prove("add(m, Succ(n)) = Succ(add(m, n))") is :proved(theorem) {
  theory.add_lemma("add_succ", theorem)
}

Console.print("{theory.discharge("halves")}")
Console.print("{theory.assumptions.size} assumptions left")
```
```text
stuck at half(Succ(add(n1, Succ(n1)))) = Succ(n1), when n = Succ(n1)
proved: half(add(n, n)) = n
0 assumptions left
```
`discharge` tries to prove the law, and gives one of the four answers above. If it's proved, the name
leaves `theory.assumptions`, and the law stays a lemma under that name. Any other answer changes
nothing. A name that isn't in the list fails with `NotAssumed`.

The other lemmas help, even assumed ones and those that were added later. But a proof can't go round in
a circle, so a lemma is left out if its own proof cites this assumption, either directly or through
other lemmas. So of two assumptions that prove each other, the second needs a proof of its own. If a
lemma that you need cited the assumption needlessly, prove it in a theory that doesn't have the
assumption, and give that theorem to `add_lemma` under a new name.

## What's proved
The main laws are in proved.stet. They say what's true of an answer once you have it, and not that the
package answers soon or never panics. They're about your text as it was read, which `theory.definition`
and `theory.equation` show.
- **Accepted functions have one result for every input.** Every call ends, a call on values of the
  right types gives a value of the right type, and all the equations hold, so they can't contradict
  each other. Three parts of that are checked each time that a theory is read: that the types fit, that
  no mutual recursion was overlooked, and that an argument which counts down is passed on by each call.
- **The checker only passes true laws,** as long as the lemmas in `theory.assumptions` are true. That
  covers every kind of step, laws with premises, and proofs from anywhere.
- **Every lemma that isn't in that list has a proof that the checker passes, and none rests on itself,**
  in whatever order you add lemmas and discharge assumptions. The proof may use assumptions that are
  still listed, so a discharged law can be false if one of those is.
- **A name only leaves `assumptions` when you discharge it and the answer is proved.** The list starts
  as exactly the names that the text declares with `assume`, and keeps their order. `discharge` refuses
  just the names that aren't listed, and changes nothing unless the answer is proved.
- **Every proof that passed the checker still passes after a discharge,** which leaves all the lemmas as
  they were.
- `add_lemma` succeeds just when the name is new and the checker passes the theorem. It then stores
  that theorem's equation, and leaves the other lemmas, the definitions and `assumptions` alone. If it
  refuses, it changes nothing.
- **The checker only lets the induction assumption be used on strictly smaller parts.**
- **A returned proof is of the equation that you asked about, and passes the checker.** That's checked
  on every call, and a wrong proof from the search would panic.
- **A counterexample really makes every premise hold and the two sides differ,** and they come to the
  values that it gives, even if you've assumed a false lemma. That its values have the right types is
  checked on every call.
- **The answer is "ran out of steps" just when the work that was counted goes over its limit,** even
  while showing a premise or hunting for a counterexample (src/decide.stet). Using up `test_steps` only
  ends that hunt, so a false law can still come back as stuck. That a hunt's light work is added to the
  rest is only tested.

## What's only tested
- Reading a text into the types, equations and lemmas that it means, and writing answers out. Drawn
  texts have to mean the same with any mix of line endings.
- That the split equations give each call the result of the first one that you wrote for it. Drawn
  functions on drawn data types are compared with a plain matcher.
- That the limit on cases is kept, and that large definitions are read in time.
- That good definitions are accepted, and that a slip of types gets a `SourceError` and not a panic.
  Drawn theories include mutual recursion and nested calls, and rings of functions with many arguments.
- That with fewer steps you get the same answer or unknown, that a search that goes too deep gives
  unknown, and that the steps count enough of the work to limit its time. test/wide_records.stet times
  laws about records with up to 4,000 fields.
- That the checker passes right proofs, that the search finds them, that counterexamples are small,
  and that stuck goals are useful. Drawn equations are compared with the machine's own numbers and
  lists, and in drawn theories with a plain interpreter. Planted counterexamples have to be found.
- That a proof is refused for leaving out a premise even when its law is true. That premises get shown
  and used, that ones which lead back to themselves leave enough steps, and that a counterexample is
  the smallest that meets them. Drawn laws are judged in the same two ways as drawn equations.
- That an instance of a whole lemma is proved. Drawn lemmas are tried at drawn terms, in drawn theories.
- That lemmas get used, even ones about helper functions, and don't rewrite for ever. One more lemma
  can still lead the search away from a proof that it found before.
- That a lemma which doesn't rest on an assumption helps to discharge it. Drawn runs of additions and
  discharges are compared with a plain model, which reads the citations from the written-out proofs.
- That a false `assume` is refused. Only small values are tried, and only those that meet its premises
  and can be run within the limits, which may be none. It's trusted even so, and a false one can get in.
