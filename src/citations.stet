// Remembers which lemmas each lemma's proof cites, so that none is ever used to prove itself.

import graph

import ./proof { Proof }

// For each lemma that has been cited, the lemmas whose proofs cite it.
pub type Citations { citers: Map<Text, List<Text>> = Map() }

pub fn Citations.new() -> Citations { Citations {} }

// Notes that this is the proof of the lemma `name`.
pub fn Citations.record(edit self, name: Str, proof: Proof) {
  var cited = Set<Text>()
  add_cited(edit cited, proof)
  for lemma in cited { @citers.get_or_insert(lemma, []).push(name) }
}

// Returns the lemma itself, and all whose proofs cite it, either directly or through others.
pub fn Citations.resting_on(self, name: Str) -> Set<Text> {
  graph.reachable([Text(name)], lemma => @citers.get(lemma) else [])
}

fn add_cited(edit cited: Set<Text>, proof: Proof) {
  for step in proof.steps {
    if step.rule is :lemma(name) { cited.add(name) }
    for shown in step.premises { add_cited(edit cited, shown) }
  }

  match proof.ending {
    :same | :contradiction(_) | :impossible_premise(_) => {}
    :arguments(proofs) => for inner in proofs { add_cited(edit cited, inner) }
    :cases(_, cases) | :induction(_, cases) => for case in cases {
      add_cited(edit cited, case.proof)
    }
    :instance(theorem, _) => add_cited(edit cited, theorem.proof)
    :parts(_, rest) => add_cited(edit cited, rest)
    :also(_, shown, rest) => {
      add_cited(edit cited, shown)
      add_cited(edit cited, rest)
    }
  }
}
