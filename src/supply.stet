// Compares the pieces that a lesson needs with those in a kit. All of a lesson's models are built
// at the same time, so no piece serves twice.
import ./pieces { Counts, Piece }

pub type Copies = Int where 1 <= it <= 1_000
pub type Stage = Int where 1 <= it <= 100

// One of a lesson's cards: the pieces in one model of it, and how many are built.
pub data Build { pieces: Counts, copies: Copies }

pub spec fn total(builds: [Build], piece: Piece) -> Int {
  builds.sum(build => build.copies * (build.pieces.get(piece) else 0))
}

// Returns how many more of each piece the kit would need. Pieces that it has enough of are left
// out.
pub fn missing(builds: [Build], kit: Counts) -> Map<Piece, Int> {
  claim every piece: Piece {
    (result.get(piece) else 0) == max(total(builds, piece) - (kit.get(piece) else 0), 0)
  }

  claim result.is_empty() == every piece: Piece { total(builds, piece) <= (kit.get(piece) else 0) }

  claim every _, count in result { count > 0 }

  // A class that's told it has everything never opens a card that its kit is too small for.
  claim if result.is_empty() {
    every build in builds {
      every piece, count in build.pieces { count <= (kit.get(piece) else 0) }
    }
  }

  var short = Map<Piece, Int>()
  for at, piece in Piece.all {
    invariant every other: Piece {
      short.has(other) == (Int(other) < at and total(builds, other) > (kit.get(other) else 0))
    }

    invariant every other, count in short {
      count == total(builds, other) - (kit.get(other) else 0)
    }

    shortfall = needed(builds, piece) - (kit.get(piece) else 0)
    if shortfall > 0 { short[piece] = shortfall }
  }

  short
}

// Returns the smallest kit that will do.
pub fn needs(builds: [Build]) -> Map<Piece, Int> { missing(builds, Counts()) }

fn needed(builds: [Build], piece: Piece) -> Int {
  claim result == total(builds, piece)
  claim every build in builds { (build.pieces.get(piece) else 0) <= result }

  builds.sum(build => build.copies * (build.pieces.get(piece) else 0))
}
