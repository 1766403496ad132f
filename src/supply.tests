fn counts(carbon: pieces.Count, hydrogen: pieces.Count) -> Counts {
  Map.of_pairs([(Piece.carbon, carbon), (Piece.hydrogen, hydrogen)])
}

test "a lesson needs the pieces of every copy of every card" {
  builds = [Build { pieces: counts(1, 4), copies: 3 }, Build { pieces: counts(2, 6), copies: 1 }]
  expect needs(builds) == Map.of_pairs([(Piece.carbon, 5), (Piece.hydrogen, 18)])
  expect missing(builds, counts(5, 18)).is_empty()
  expect missing(builds, counts(9, 17)) == Map.of_pairs([(Piece.hydrogen, 1)])
}

test "another piece of the same element is no substitute" {
  builds = [Build { pieces: Map.of_pairs([(Piece.nitrogen, 1)]), copies: 1 }]
  expect missing(builds, Map.of_pairs([(Piece.nitrogen_4, 9)]))
    == Map.of_pairs([(Piece.nitrogen, 1)])
}

expect missing([], Counts()).is_empty()
