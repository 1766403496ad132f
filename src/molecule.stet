// What a card shows: atoms, the bonds between them, and the steps that assemble them. Atoms and
// steps are numbered from 1. Only this module can make or change a Molecule, so every one keeps the
// claims below its type.
import json { Json }
import ./pieces { Counts, Piece }

// An atom names the step that places it, so no piece can be placed twice or left out.
pub data Atom { piece: Piece, step: Int }

// A single, double or triple bond, which takes that many sockets at each end.
pub type Order = Int where 1 <= it <= 3

pub data Bond is Json { from: Int, to: Int, order: Order = 1 }

pub fn Bond.touches(self, atom: Int) -> Bool { @from == atom or @to == atom }

pub fn Bond.joins(self, a: Int, b: Int) -> Bool {
  (@from == a and @to == b) or (@from == b and @to == a)
}

pub spec fn sockets_used(bonds: [Bond], atom: Int) -> Int {
  bonds.sum(bond => if bond.from == atom or bond.to == atom { bond.order } else { 0 })
}

pub spec fn ends_are_within(bonds: [Bond], atom_count: Int) -> Bool {
  every bond in bonds {
    1 <= bond.from <= atom_count and 1 <= bond.to <= atom_count and bond.from != bond.to
  }
}

pub type Molecule {
  pub readonly atoms: List<Atom>,
  pub readonly bonds: List<Bond>,
  pub readonly step_count: Int,
}
  // No atom has more bonds than its piece has sockets.
  claim every atom in 1..=@atoms.size {
    sockets_used(@bonds, atom) <= @atoms[atom - 1].piece.sockets
  }
  // Every bond joins two different atoms of this molecule.
  claim ends_are_within(@bonds, @atoms.size)
  // One of the steps places each atom, and no step is empty.
  claim @step_count >= 0 and every atom in @atoms { 1 <= atom.step <= @step_count }
  claim every step in 1..=@step_count { @atoms.count(atom => atom.step == step) > 0 }

// Why some atoms and bonds aren't a molecule.
pub type Flaw =
  | no_such_atom(atom: Int)
  | bonded_to_itself(atom: Int)
  | bonded_twice(from: Int, to: Int)
  | too_many_bonds(atom: Int)
  | not_connected(atom: Int)
  | not_placed(atom: Int)
  | placed_twice(atom: Int)
  | empty_step(step: Int)

pub fn Molecule.new(take atoms: List<Atom>, take bonds: List<Bond>, step_count: Size) -> Molecule {
  claim if succeeds {
    result.atoms == old atoms and result.bonds == old bonds and result.step_count == step_count
  }

  if atoms.is_empty() { fail Flaw.no_such_atom(1) }
  check_ends(bonds, atoms.size)
  for index, atom in atoms {
    if count_used(bonds, index + 1) > atom.piece.sockets { fail Flaw.too_many_bonds(index + 1) }
    if not 1 <= atom.step <= step_count { fail Flaw.not_placed(index + 1) }
  }

  for step in 1..step_count + 1 {
    if not atoms.any(atom => atom.step == step) { fail Flaw.empty_step(step) }
  }

  connected = connected_to(bonds, 1)
  for atom in 1..=atoms.size {
    if not connected.has(atom) { fail Flaw.not_connected(atom) }
  }

  Molecule { atoms, bonds, step_count }
}

pub fn Molecule.pieces(self) -> Counts {
  claim every piece: Piece {
    (result.get(piece) else 0) == @atoms.count(atom => atom.piece == piece)
  }

  var counts = Counts()
  for at, each in @atoms {
    invariant every piece: Piece {
      (counts.get(piece) else 0) == @atoms[..at].count(atom => atom.piece == piece)
    }

    counts.get_or_insert(each.piece, 0) += 1
  }

  counts
}

fn check_ends(bonds: [Bond], atom_count: Int) {
  claim if succeeds { ends_are_within(bonds, atom_count) }

  var pairs = Set<(Int, Int)>()
  for at, bond in bonds {
    invariant ends_are_within(bonds[..at], atom_count)

    if not 1 <= bond.from <= atom_count { fail Flaw.no_such_atom(bond.from) }
    if not 1 <= bond.to <= atom_count { fail Flaw.no_such_atom(bond.to) }
    if bond.from == bond.to { fail Flaw.bonded_to_itself(bond.from) }

    pair = (min(bond.from, bond.to), max(bond.from, bond.to))
    if pairs.has(pair) { fail Flaw.bonded_twice(bond.from, bond.to) }
    pairs.add(pair)
  }
}

fn count_used(bonds: [Bond], atom: Int) -> Int {
  claim result == sockets_used(bonds, atom)

  bonds.sum(bond => if bond.touches(atom) { Int(bond.order) } else { 0 })
}

// Returns `start` and all the atoms that these bonds lead to from it.
pub fn connected_to(bonds: [Bond], start: Int) -> Set<Int> {
  var neighbors = Map<Int, List<Int>>()
  for bond in bonds {
    neighbors.get_or_insert(bond.from, []).push(bond.to)
    neighbors.get_or_insert(bond.to, []).push(bond.from)
  }

  var reached = Set<Int>(), waiting: List<Int> = [start]
  while waiting.pop() is some(atom) {
    if reached.has(atom) { continue }
    reached.add(atom)
    if neighbors.get(atom) is some(next) { waiting.extend(next) }
  }

  reached
}
