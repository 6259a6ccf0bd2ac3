import ./proof { Ending, Theorem }
import ./term { Equation, Premise, Term }

const done = Proof { ending: :same }

fn citing(names: [Text]) -> Proof {
  Proof {
    steps: names.map(name => Step { place: :left, rule: :lemma(name), values: [] }),
    ending: :same,
  }
}

// Returns a proof for each place where one proof can hold another, with `inner` in that place.
fn proofs_around(inner: Proof) -> List<Proof> {
  x = Term.variable(0)
  cases = [done, inner].map(proof => Case { constructor: "Z", names: [], proof })
  endings: List<Ending> = [
    :arguments([done, inner]),
    :cases(x, cases),
    :induction(0, cases),
    :instance(
      Theorem { equation: Equation { variables: [], left: x, right: x }, proof: inner },
      [],
    ),
    :parts(0, inner),
    :also(Premise { left: x, right: x }, inner, done),
    :also(Premise { left: x, right: x }, done, inner),
  ]

  step = Step { place: :left, rule: :hypothesis, values: [], premises: [done, inner] }
  endings.map(ending => Proof { ending }) + [Proof { steps: [step], ending: :same }]
}

test "a citation is found wherever it is in a proof" {
  for proof in proofs_around(citing(["a"])).flat_map(inner => [inner] + proofs_around(inner)) {
    var citations = Citations.new()
    citations.record("b", proof)
    expect citations.resting_on("a") == Set.of(["a", "b"])
  }
}

test "a function that has a lemma's name isn't that lemma" {
  var citations = Citations.new()
  step = Step { place: :left, rule: :definition("a", 0), values: [] }
  citations.record("b", Proof { steps: [step], ending: :same })
  expect citations.resting_on("a") == Set.of(["a"])
}

test "a lemma rests on another through any chain, in whatever order that was recorded" {
  var citations = Citations.new()
  citations.record("d", citing(["c", "x"]))
  citations.record("b", citing(["a", "a"]))
  citations.record("c", citing(["b"]))
  expect citations.resting_on("a") == Set.of(["a", "b", "c", "d"])
  expect citations.resting_on("x") == Set.of(["x", "d"])
  expect citations.resting_on("d") == Set.of(["d"])
}
