import ./samples { axioms_of, declaration_refusal }

test declaration_refusal {
  "data A = A(B) data B = B(A) | End"           => none
  "data Nat = Other"                            => "`Nat` is declared twice"
  "data Other = Z"                              => "`Z` is declared twice"
  "data A = a"                                  => "a constructor starts with a capital"
  "data A = A(B)"                               => "there's no type `B`"
  "data Stream = Next(Nat, Stream)"             => "`Stream` has no finite values"
  "fn F() -> Nat"                               => "only a constructor starts with a capital"
  "fn f() -> A"                                 => "there's no type `A`"
  "fn f() -> Nat f() = Z fn f() -> Nat f() = Z" => "`f` is declared twice"
  "fn f(Nat) -> Nat g(n) = n"                   => "expected an equation that starts with `f(`"
  "fn f(Nat) -> Nat f(f(n)) = n"                => "a pattern can't call a function"
  "fn f(Nat, Nat) -> Nat f(n, n) = n"           => "`n` appears twice in these patterns"
  "fn f(Nat) -> Nat f(n) = m"                   => "`m` isn't on the left of this equation"
  "fn f(Nat) -> Nat f(_) = _"                   => "`_` can only be used in a pattern"
  "fn f(Nat) -> Bool f(n) = n"                  => "`n` is of type Nat, but Bool is expected here"
  "fn f(Nat) -> Nat f(_) = one fn one() -> Nat" => "`one` is a function, so write `one()`"
}

test "the simplest constructor comes first, and the others keep their order" {
  axioms = axioms_of("data A = Two(A, A) | One(A) | None | Other")
  expect axioms.types["A"].map(each => each.name) == ["None", "Two", "One", "Other"]
}
