// Remembers which lemmas each lemma's proof cites, so that none is ever used to prove itself.

import graph

import ./proof { Case, Proof, Step }

// For each lemma that has been cited, the lemmas whose proofs cite it.
pub type Citations { citers: Map<Text, List<Text>> = Map() }

// Whether the proof of the lemma `user` cites the lemma `used`.
pub spec fn Citations.has(self, user: Text, used: Text) -> Bool {
  @citers.get(used) is some(users) and users.has(user)
}

// A list of names of any length, for `every` to range over.
pub spec data Names { names: List<Text> }

// Each of these lemmas cites one of them, so following the citations would never end.
pub spec fn Citations.is_circle(self, names: [Text]) -> Bool {
  not names.is_empty() and every user in names {
    any used in names { @has(user, used) }
  }
}

pub spec fn Citations.has_no_circle(self) -> Bool {
  every group: Names { not @is_circle(group.names) }
}

pub fn Citations.new() -> Citations {
  claim every user: Text {
    every used: Text { not result.has(user, used) }
  }

  Citations {}
}

// The only change from `before` to `after` is that `name` cites whatever this proof does.
pub spec fn adds_proof(before: Citations, after: Citations, name: Text, proof: Proof) -> Bool {
  every user: Text {
    every used: Text {
      after.has(user, used) == (before.has(user, used) or (user == name and cites(proof, used)))
    }
  }
}

// Notes that this is the proof of the lemma `name`.
pub fn Citations.record(edit self, name: Str, proof: Proof) {
  claim adds_proof(old self, self, name, proof)

  var cited = Set<Text>()
  add_cited(edit cited, proof)
  for lemma in cited {
    invariant every user: Text {
      every used: Text {
        @has(user, used)
          == ((old self).has(user, used)
            or (user == name and cited.has(used) and not _rest.has(used)))
      }
    }

    @citers.get_or_insert(lemma, []).push(name)
  }
}

// Returns the lemma itself, and all whose proofs cite it, either directly or through others.
pub fn Citations.resting_on(self, name: Str) -> Set<Text> {
  claim every user: Text {
    result.has(user) == (user == name or any used in result { @has(user, used) })
  }

  graph.reachable([Text(name)], lemma => @citers.get(lemma) else [])
}

// Whether any step uses this lemma, anywhere in the proof.
pub spec fn cites(proof: Proof, name: Text) -> Bool {
  (any step in proof.steps { step_cites(step, name) }) or match proof.ending {
    :same | :contradiction(_) | :impossible_premise(_) => false
    :arguments(proofs) => any inner in proofs { cites(inner, name) }
    :cases(_, cases) | :induction(_, cases) => any case in cases { cites(case.proof, name) }
    :instance(theorem, _) => cites(theorem.proof, name)
    :parts(_, rest) => cites(rest, name)
    :also(_, shown, rest) => cites(shown, name) or cites(rest, name)
  }
}

pub spec fn step_cites(step: Step, name: Text) -> Bool {
  (step.rule is :lemma(used) and used == name) or any shown in step.premises { cites(shown, name) }
}

fn add_cited(edit cited: Set<Text>, proof: Proof) {
  claim every name: Text {
    cited.has(name) == ((old cited).has(name) or cites(proof, name))
  }

  for i, step in proof.steps {
    invariant every name: Text {
      cited.has(name)
        == ((old cited).has(name) or any j in 0..i { step_cites(proof.steps[j], name) })
    }

    if step.rule is :lemma(name) { cited.add(name) }
    add_all_cited(edit cited, step.premises)
  }

  match proof.ending {
    :same | :contradiction(_) | :impossible_premise(_) => {}
    :arguments(proofs) => add_all_cited(edit cited, proofs)
    :cases(_, cases) | :induction(_, cases) => add_cited_in_cases(edit cited, cases)
    :instance(theorem, _) => add_cited(edit cited, theorem.proof)
    :parts(_, rest) => add_cited(edit cited, rest)
    :also(_, shown, rest) => {
      add_cited(edit cited, shown)
      add_cited(edit cited, rest)
    }
  }
}

fn add_all_cited(edit cited: Set<Text>, proofs: [Proof]) {
  claim every name: Text {
    cited.has(name) == ((old cited).has(name) or any proof in proofs { cites(proof, name) })
  }

  for proof in proofs { add_cited(edit cited, proof) }
}

fn add_cited_in_cases(edit cited: Set<Text>, cases: [Case]) {
  claim every name: Text {
    cited.has(name) == ((old cited).has(name) or any case in cases { cites(case.proof, name) })
  }

  for case in cases { add_cited(edit cited, case.proof) }
}
