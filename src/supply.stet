// Compares the pieces that a lesson needs with those in a kit. A stage needs the pieces of every
// model that stands in it, and the lesson needs, of each piece, the most that any stage does.
import ./pieces { Counts, Piece }

pub type Copies = Int where 1 <= it <= 1_000
pub type Stage = Int where 1 <= it <= 100

// One of a lesson's entries: its card, the pieces in one model of that, how many are built, and the
// first and the last stage in which they stand.
pub data Build { card: Int, pieces: Counts, copies: Copies, stage: Stage, until: Stage }
  where stage <= until

// How many of a piece one stage needs.
pub spec fn total(builds: [Build], stage: Int, piece: Piece) -> Int {
  builds.sum(build => if build.stage <= stage <= build.until {
    build.copies * (build.pieces.get(piece) else 0)
  } else {
    0
  })
}

// How many of a piece a stage takes out of the box.
pub spec fn built(builds: [Build], stage: Int, piece: Piece) -> Int {
  builds.sum(build => if build.stage == stage {
    build.copies * (build.pieces.get(piece) else 0)
  } else {
    0
  })
}

// How many of a piece a stage puts back, before it builds.
pub spec fn taken_apart(builds: [Build], stage: Int, piece: Piece) -> Int {
  builds.sum(build => if build.until == stage - 1 {
    build.copies * (build.pieces.get(piece) else 0)
  } else {
    0
  })
}

pub spec fn fits(builds: [Build], kit: Counts) -> Bool {
  every stage: Stage { stage_fits(builds, stage, kit) }
}

pub spec fn stage_fits(builds: [Build], stage: Int, kit: Counts) -> Bool {
  every piece: Piece { total(builds, stage, piece) <= (kit.get(piece) else 0) }
}

// This many more of the piece are enough for every stage, and no fewer are.
pub spec fn is_short_by(builds: [Build], kit: Counts, piece: Piece, count: Int) -> Bool {
  enough = (kit.get(piece) else 0) + count
  count >= 0
    and (every stage: Stage { total(builds, stage, piece) <= enough })
    and (count == 0 or any stage: Stage { total(builds, stage, piece) == enough })
}

// These are all of the stages that the kit is too small for, in rising order.
pub spec fn are_short_stages(builds: [Build], kit: Counts, stages: [Int]) -> Bool {
  (every stage: Int { stages.has(stage) == not stage_fits(builds, stage, kit) })
    and every at in 1..stages.size { stages[at - 1] < stages[at] }
}

// Returns how many more of each piece the kit would need. Pieces that it has enough of are left
// out.
pub fn missing(builds: [Build], kit: Counts) -> Map<Piece, Int> {
  claim every piece: Piece { is_short_by(builds, kit, piece, result.get(piece) else 0) }
  claim result.is_empty() == fits(builds, kit)
  claim every _, count in result { count > 0 }

  // A class that's told it has everything never opens a card that its kit is too small for.
  claim if result.is_empty() {
    every build in builds {
      every piece, count in build.pieces { count <= (kit.get(piece) else 0) }
    }
  }

  var short = Map<Piece, Int>()
  for at, piece in Piece.all {
    invariant every other: Piece {
      if Int(other) < at {
        is_short_by(builds, kit, other, short.get(other) else 0)
      } else {
        not short.has(other)
      }
    }

    invariant every _, count in short { count > 0 }

    shortfall = (needed(builds, piece).max() else 0) - (kit.get(piece) else 0)
    if shortfall > 0 { short[piece] = shortfall }
  }

  short
}

// Returns the smallest kit that will do.
pub fn needs(builds: [Build]) -> Map<Piece, Int> {
  // A class that starts with just these never runs out of a piece.
  claim every piece: Piece {
    every stage: Stage {
      left_in_box(builds, piece, result.get(piece) else 0, stage) >= 0
    }
  }

  // One that starts with fewer of any piece does.
  claim every piece: Piece {
    every fewer in 0..(result.get(piece) else 0) {
      any stage: Stage { left_in_box(builds, piece, fewer, stage) < 0 }
    }
  }

  missing(builds, Counts())
}

// How many of a piece a class has left, once it has played the lesson through to this stage.
spec fn left_in_box(builds: [Build], piece: Piece, stock: Int, stage: Int) -> Int {
  claim result == stock - total(builds, stage, piece)

  if stage <= 0 { return stock }
  left_in_box(builds, piece, stock, stage - 1)
    + taken_apart(builds, stage, piece)
    - built(builds, stage, piece)
}

// Returns what each stage needs, in order. Pieces that it doesn't use are left out.
pub fn needs_by_stage(builds: [Build]) -> List<Map<Piece, Int>> {
  claim result.size == stage_count(builds)
  claim every at, counts in result {
    every piece: Piece { (counts.get(piece) else 0) == total(builds, at + 1, piece) }
  }

  var stages = List.filled(stage_count(builds), Map<Piece, Int>())
  for done, piece in Piece.all {
    invariant stages.size == stage_count(builds)
    invariant every index, counts in stages {
      every other: Piece {
        (counts.get(other) else 0)
          == if Int(other) < done { total(builds, index + 1, other) } else { 0 }
      }
    }

    for at, count in needed(builds, piece) {
      invariant stages.size == stage_count(builds)
      invariant every index, counts in stages {
        every other: Piece {
          (counts.get(other) else 0)
            == if Int(other) < done or (other == piece and index < at) {
              total(builds, index + 1, other)
            } else {
              0
            }
        }
      }

      if count > 0 { stages[at][piece] = count }
    }
  }

  stages
}

// Returns the stages that need more than the kit has.
pub fn short_stages(builds: [Build], kit: Counts) -> List<Int> {
  claim are_short_stages(builds, kit, result)

  var short = List<Int>()
  for at, counts in needs_by_stage(builds) {
    invariant every stage: Int {
      short.has(stage) == (1 <= stage <= at and not stage_fits(builds, stage, kit))
    }

    invariant every index in 1..short.size { short[index - 1] < short[index] }

    if counts.any((piece, count) => count > (kit.get(piece) else 0)) { short.push(at + 1) }
  }

  short
}

// Returns how many of the piece each stage needs, in order.
fn needed(builds: [Build], piece: Piece) -> List<Int> {
  claim result.size == stage_count(builds)
  claim every stage: Stage {
    (result.get(stage - 1) else 0) == total(builds, stage, piece)
  }

  claim every build in builds { (build.pieces.get(piece) else 0) <= result[build.stage - 1] }

  var totals = List.filled(stage_count(builds), 0)
  for build in builds {
    count = build.copies * (build.pieces.get(piece) else continue)
    for at in build.stage - 1..build.until { totals[at] += count }
  }

  totals
}

fn stage_count(builds: [Build]) -> Size { builds.map(build => Size(build.until)).max() else 0 }
