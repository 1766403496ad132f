import random
import ./drawing
import ./molecule { Atom }

// A row of atoms with single bonds and a step each, filled with hydrogen.
fn chain(row: [Piece]) -> Molecule {
  var model = Molecule(
    List.filled_by(row.size, at => Atom { piece: row[at], step: at + 1 }),
    List.filled_by(row.size - 1, at => Bond { from: at + 1, to: at + 2 }),
    row.size,
  )
  model.fill_sockets()
  model
}

fn formula(model: Molecule) -> Text {
  counts = model.pieces()
  Piece.all.filter_map(piece => counts.get(piece).map(count => "{piece.element}{count}")).join(" ")
}

test "methane and water make methanol" {
  expect drawing.instructions(join(chain([:carbon]), 1, chain([:oxygen]), 1, 1)) == [
    "Step 1: Take carbon C1, hydrogen H2, hydrogen H3, hydrogen H4. Connect C1 to H2, C1 to H3, C1 to H4.",
    "Step 2: Take oxygen O5, hydrogen H6. Connect O5 to H6, C1 to O5.",
  ]
}

test "two methanes make ethane, ethene or ethyne" {
  methane = chain([:carbon])
  expect formula(join(methane, 1, methane, 1, 1)) == "H6 C2"
  expect formula(join(methane, 1, methane, 1, 2)) == "H4 C2"
  expect formula(join(methane, 1, methane, 1, 3)) == "H2 C2"
}

test "a join needs an atom with enough hydrogens or open sockets" {
  (methane, ether) = (chain([:carbon]), chain([:carbon, :oxygen, :carbon]))
  expect join(methane, 1, ether, 2, 1) fails :no_room(:second, 2)
  expect join(methane, 2, methane, 1, 1) fails :no_room(:first, 2)
  expect join(chain([:oxygen]), 1, methane, 1, 3) fails :no_room(:first, 1)
  expect join(methane, each(0, 6, Int.min_value()), methane, 1, 1) fails :no_such_atom(:first, _)
  expect join(methane, 1, methane, each(0, 6, Int.max_value()), 1) fails :no_such_atom(:second, _)
}

test "cutting ethanol leaves ethane or water, and drops the steps that are left empty" {
  ethanol = chain([:carbon, :carbon, :oxygen])
  expect formula(cut(ethanol, 2, 3)) == "H6 C2" and cut(ethanol, 2, 3).step_count == 2
  expect drawing.instructions(cut(ethanol, 3, 2))
    == ["Step 1: Take oxygen O1, hydrogen H2, hydrogen H3. Connect O1 to H2, O1 to H3."]
}

test "a cut double bond is replaced by two hydrogens" {
  methane = chain([:carbon])
  expect cut(join(methane, 1, methane, 1, 2), 1, 4) == methane
}

test "a cut needs a bond that isn't part of a ring" {
  var ring = Molecule(
    List.filled(3, Atom { piece: :carbon, step: 1 }),
    [Bond { from: 1, to: 2 }, Bond { from: 2, to: 3 }],
    1,
  )
  expect cut(ring, 1, each(1, 3, 0, 4, Int.max_value())) fails :not_bonded
  ring.add_bond(Bond { from: 3, to: 1 })
  expect cut(ring, 1, 2) fails :in_ring
}

// ## A slow model
// It gives atoms labels that never change, numbers them only at the end, and shares no code with
// the edits.

data Ball { label: Int, piece: Piece, step: Int }
data Sketch { balls: List<Ball>, sticks: List<Bond> }

fn sketch(model: Molecule, base: Int = 0) -> Sketch {
  Sketch {
    balls: List.filled_by(model.atoms.size, at => Ball {
      label: base + at + 1,
      piece: model.atoms[at].piece,
      step: base + model.atoms[at].step,
    }),
    sticks: model.bonds.map(bond => Bond { ..bond, from: base + bond.from, to: base + bond.to }),
  }
}

// The label at the far end of each stick on this ball, once for each socket that the stick takes.
fn Sketch.ends(self, label: Int) -> List<Int> {
  @sticks
    .filter(stick => [stick.from, stick.to].has(label))
    .flat_map(stick => List.filled(stick.order, stick.from + stick.to - label))
}

fn Sketch.drop(edit self, labels: [Int]) {
  @balls.retain(ball => not labels.has(ball.label))
  @sticks.retain(stick => not labels.has(stick.from) and not labels.has(stick.to))
}

fn Sketch.finish(edit self) -> Molecule {
  for ball in copy @balls {
    while @ends(ball.label).size < ball.piece.sockets {
      label = 2_000 + @balls.size
      @balls.push(Ball { label, piece: :hydrogen, step: ball.step })
      @sticks.push(Bond { from: ball.label, to: label })
    }
  }

  labels = @balls.map(ball => ball.label)
  steps = Set.of(@balls.map(ball => ball.step)).keys()
  Molecule(
    @balls.map(ball => Atom { piece: ball.piece, step: steps.count(step => step <= ball.step) }),
    @sticks.map(stick => Bond {
      ..stick,
      from: labels.count(label => label <= stick.from),
      to: labels.count(label => label <= stick.to),
    }),
    steps.size,
  )
}

fn model_join(first: Molecule, a: Int, second: Molecule, b: Int, order: Order) -> Molecule? {
  (left, right) = (sketch(first), sketch(second, base: 1_000))
  var both = Sketch { balls: left.balls + right.balls, sticks: left.sticks + right.sticks }
  both.sticks.push(Bond { from: a, to: 1_000 + b, order })
  for (side, label) in [(left, a), (right, 1_000 + b)] {
    chosen = try side.balls.first_where(ball => ball.label == label)
    excess = max(side.ends(label).size + order - chosen.piece.sockets, 0)
    hydrogens =
      side.balls.filter(ball => ball.piece == :hydrogen and side.ends(label).has(ball.label))
    if hydrogens.size < excess { return none }
    both.drop(hydrogens.last_items(excess).map(ball => ball.label))
  }

  both.finish()
}

fn model_cut(source: Molecule, keep: Int, remove: Int) -> Molecule? {
  var rest = sketch(source)
  rest.sticks.retain(stick => [stick.from, stick.to].sorted() != [keep, remove].sorted())

  var kept: List<Int> = [keep]
  for _ in source.atoms {
    for label in kept.flat_map(label => rest.ends(label)) { kept.push_unique(label) }
  }

  if kept.has(remove) { return none }
  rest.drop(rest.balls.map(ball => ball.label).filter(label => not kept.has(label)))
  rest.finish()
}

// Draws a molecule of any shape, with its atoms and steps in any order. It may have rings, multiple
// bonds and open sockets.
fn random_molecule(edit rng: random.Rng) -> Molecule {
  kinds: List<Piece> = [
    :hydrogen,
    :hydrogen,
    :carbon,
    :carbon,
    :oxygen,
    :nitrogen,
    :chlorine,
    :sulfur_6,
  ]
  loop {
    size = 1 + rng.below(8)
    step_count = 1 + rng.below(size)
    atoms = List.filled_by(size, _ => Atom {
      piece: kinds[rng.below(kinds.size)],
      step: 1 + rng.below(step_count),
    })

    var model = Sketch { balls: [], sticks: [] }
    for _ in 0..size * 3 {
      bond = Bond {
        from: 1 + rng.below(size),
        to: 1 + rng.below(size),
        order: [1, 1, 1, 2, 3][rng.below(5)],
      }

      fits = [bond.from, bond.to].all(
        end => model.ends(end).size + bond.order <= atoms[end - 1].piece.sockets
      )
      if fits and bond.from != bond.to and not model.ends(bond.from).has(bond.to) {
        model.sticks.push(bond)
      }
    }

    return Molecule(atoms, model.sticks, step_count) catch _ { continue }
  }
}

test "a join at any two atoms matches the model" (seed: u64, order: Order) {
  var rng = random.new(seed)
  (first, second) = (random_molecule(edit rng), random_molecule(edit rng))
  for a in 1..=first.atoms.size {
    for b in 1..=second.atoms.size {
      if model_join(first, a, second, b, order) is some(expected) {
        expect join(first, a, second, b, order) == expected
      } else {
        expect join(first, a, second, b, order) fails :no_room(_, _)
      }
    }
  }
}

test "a cut at any bond matches the model" (seed: u64) {
  var rng = random.new(seed)
  source = random_molecule(edit rng)
  for bond in source.bonds {
    for (keep, remove) in [(bond.from, bond.to), (bond.to, bond.from)] {
      if model_cut(source, keep, remove) is some(expected) {
        expect cut(source, keep, remove) == expected
      } else {
        expect cut(source, keep, remove) fails :in_ring
      }
    }
  }
}
