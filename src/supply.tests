fn counts(carbon: pieces.Count, hydrogen: pieces.Count) -> Counts {
  Map.of_pairs([(Piece.carbon, carbon), (Piece.hydrogen, hydrogen)])
}

test "a lesson needs the pieces of every copy of every card" {
  builds = [
    Build { card: 1, pieces: counts(1, 4), copies: 3, stage: 1, until: 1 },
    Build { card: 2, pieces: counts(2, 6), copies: 1, stage: 1, until: 1 },
  ]
  expect needs(builds) == Map.of_pairs([(Piece.carbon, 5), (Piece.hydrogen, 18)])
  expect missing(builds, counts(5, 18)).is_empty()
  expect missing(builds, counts(9, 17)) == Map.of_pairs([(Piece.hydrogen, 1)])
}

test "another piece of the same element is no substitute" {
  nitrogen: Counts = Map.of_pairs([(Piece.nitrogen, 1)])
  builds = [Build { card: 1, pieces: nitrogen, copies: 1, stage: 1, until: 1 }]
  expect missing(builds, Map.of_pairs([(Piece.nitrogen_4, 9)]))
    == Map.of_pairs([(Piece.nitrogen, 1)])
}

// Returns false if a class that starts with this box reaches for a piece that isn't in it.
fn gets_through(builds: [Build], take box: Map<Piece, Int>) -> Bool {
  for stage in 1..=100 {
    for build in builds.filter(build => build.until == stage - 1) {
      for piece, count in build.pieces { box.get_or_insert(piece, 0) += build.copies * count }
    }

    for build in builds.filter(build => build.stage == stage) {
      for piece, count in build.pieces {
        box.get_or_insert(piece, 0) -= build.copies * count
        if box[piece] < 0 { return false }
      }
    }
  }

  true
}

test "a class gets through with exactly the needs, and not with one fewer" (builds: List<Build>) {
  box = needs(builds)
  expect gets_through(builds, box)
  for piece, _ in box {
    var smaller = copy box
    smaller[piece] -= 1
    expect not gets_through(builds, smaller)
  }
}

expect missing([], Counts()).is_empty()
