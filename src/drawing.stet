// A molecule as authors send it and cards show it. An atom's number is its place in `atoms`, and
// each step lists the atoms that it places.
import json { Json }
import ./molecule { Atom, Bond, Flaw, Molecule }
import ./pieces { Piece }

pub const max_atoms = 2_000

type Atoms = List<Piece> where 1 <= it.size <= max_atoms, "must list 1 to 2000 atoms"

pub data Drawing is Json { atoms: Atoms, bonds: List<Bond>, steps: List<List<Int>> }

pub spec fn times_placed(steps: [List<Int>], atom: Int) -> Int {
  steps.sum(step => step.count_of(atom))
}

pub fn Drawing.to_molecule(self) -> Molecule {
  claim if succeeds { result.is_connected() }

  // The molecule has the pieces and bonds that were drawn, and each atom is in its step.
  claim if succeeds {
    result.bonds == @bonds and result.atoms.map(atom => atom.piece) == @atoms
  }

  claim if succeeds {
    result.step_count == @steps.size and every index, step in @steps {
      every atom in step { result.step_of(atom) == index + 1 }
    }
  }

  // A drawing that leaves a piece out of its steps, or places one twice, is never accepted.
  claim if succeeds {
    every atom in 1..=@atoms.size { times_placed(@steps, atom) == 1 }
  }

  var step_of = Map<Int, Int>()
  for index, step in @steps {
    invariant every atom: Int {
      times_placed(@steps[..index], atom) == Int(step_of.has(atom))
    }

    invariant every done in 0..index {
      every atom in @steps[done] { 1 <= atom <= @atoms.size and step_of.get(atom) == done + 1 }
    }

    for at, atom in step {
      invariant every other: Int {
        times_placed(@steps[..index], other) + step[..at].count_of(other) == Int(step_of.has(other))
      }

      if not 1 <= atom <= @atoms.size { fail Flaw.no_such_atom(atom) }
      if step_of.has(atom) { fail Flaw.placed_twice(atom) }
      step_of[atom] = index + 1
    }
  }

  var atoms = List<Atom>()
  for index, piece in @atoms {
    atoms.push(Atom { piece, step: step_of.get(index + 1) else fail Flaw.not_placed(index + 1) })
  }

  Molecule(atoms, @bonds, @steps.size)
}

pub fn of(model: Molecule) -> Drawing {
  claim result.bonds == model.bonds and result.atoms == model.atoms.map(atom => atom.piece)

  // The steps place each piece exactly once, and nothing else. None of them is empty.
  claim every atom: Int {
    times_placed(result.steps, atom) == if 1 <= atom <= model.atoms.size { 1 } else { 0 }
  }

  claim every step in result.steps { not step.is_empty() }

  var steps = List<List<Int>>()
  for done in 0..model.step_count {
    invariant every atom: Int {
      times_placed(steps, atom)
        == if 1 <= atom <= model.atoms.size and model.atoms[atom - 1].step <= done { 1 } else { 0 }
    }

    steps.push(placed_by(model.atoms, done + 1))
  }

  Drawing { atoms: model.atoms.map(atom => atom.piece), bonds: model.bonds, steps }
}

fn placed_by(atoms: [Atom], step: Int) -> List<Int> {
  claim result.size == atoms.count(atom => atom.step == step)
  claim every atom: Int {
    result.count_of(atom)
      == if 1 <= atom <= atoms.size and atoms[atom - 1].step == step { 1 } else { 0 }
  }

  var placed = List<Int>()
  for index, each in atoms {
    if each.step == step { placed.push(index + 1) }
  }

  placed
}

// Returns each step in words. They're never stored, so they can't be left out of date by an edit.
// A bond is made as soon as both of its atoms have been placed.
pub fn instructions(model: Molecule) -> List<Text> {
  var taken = List.filled(model.step_count, List<Text>())
  for index, atom in model.atoms {
    taken[atom.step - 1].push("{atom.piece} {label(model, index + 1)}")
  }

  var connected = List.filled(model.step_count, List<Text>())
  for bond in model.bonds {
    step = max(model.atoms[bond.from - 1].step, model.atoms[bond.to - 1].step)
    connected[step - 1].push(
      "{label(model, bond.from)} to {label(model, bond.to)}{remark(bond.order)}"
    )
  }

  List.filled_by(model.step_count, index => {
    var text = "Step {index + 1}: Take {taken[index].join(", ")}."
    if not connected[index].is_empty() { text.add(" Connect {connected[index].join(", ")}.") }
    text
  })
}

fn label(model: Molecule, atom: Int) -> Text {
  "{model.atoms[atom - 1].piece.element.symbol}{atom}"
}

table remark(order: molecule.Order) -> Str {
  1 => ""
  2 => " (double)"
  3 => " (triple)"
}
