// Compares the atoms that a stage builds with those that it takes apart. This goes by element, so
// one kind of sulfur piece balances another.
import ./pieces { Element, Piece }
import ./supply { Build, Stage }

// The atoms of an element that a stage builds, less those that it takes apart.
pub spec fn surplus(builds: [Build], stage: Int, element: Element) -> Int {
  Piece.all.sum(piece => if piece.element == element {
    supply.built(builds, stage, piece) - supply.taken_apart(builds, stage, piece)
  } else {
    0
  })
}

pub spec fn balances(builds: [Build], stage: Int) -> Bool {
  every element: Element { surplus(builds, stage, element) == 0 }
}

// The atoms of an element in all of the models that stand in a stage.
spec fn standing(builds: [Build], stage: Int, element: Element) -> Int {
  Piece.all.sum(piece => if piece.element == element {
    supply.total(builds, stage, piece)
  } else {
    0
  })
}

// Returns each element's surplus. Those that balance are left out.
pub fn unbalanced(builds: [Build], stage: Stage) -> Map<Element, Int> {
  claim every element: Element {
    (result.get(element) else 0) == surplus(builds, stage, element)
  }

  claim every _, count in result { count != 0 }
  claim result.is_empty() == balances(builds, stage)

  // Pupils are never shown a balanced reaction that makes an atom appear or vanish.
  claim if result.is_empty() {
    every element: Element {
      standing(builds, stage, element) == standing(builds, stage - 1, element)
    }
  } by {
    standing_changes_by_surplus(builds, stage)
  }

  var extra = Map<Element, Int>()
  for at, element in Element.all {
    invariant every other: Element {
      (extra.get(other) else 0) == if Int(other) < at { surplus(builds, stage, other) } else { 0 }
    }

    count =
      Piece.all.sum(piece => if piece.element == element { gain(builds, stage, piece) } else { 0 })
    if count != 0 { extra[element] = count }
  }

  extra
}

fn gain(builds: [Build], stage: Stage, piece: Piece) -> Int {
  claim result == supply.built(builds, stage, piece) - supply.taken_apart(builds, stage, piece)

  builds.sum(build => if build.stage == stage {
    build.copies * (build.pieces.get(piece) else 0)
  } else if build.until == stage - 1 {
    -build.copies * (build.pieces.get(piece) else 0)
  } else {
    0
  })
}

proof fn standing_changes_by_surplus(builds: [Build], stage: Int) {
  claim every element: Element {
    standing(builds, stage, element)
      == standing(builds, stage - 1, element) + surplus(builds, stage, element)
  }

  prove every piece: Piece {
    supply.total(builds, stage, piece)
      == supply.total(builds, stage - 1, piece)
        + supply.built(builds, stage, piece)
        - supply.taken_apart(builds, stage, piece)
  }
}
