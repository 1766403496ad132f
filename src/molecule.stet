// What a card shows: atoms, the bonds between them, and the steps that assemble them. Atoms and
// steps are numbered from 1. Only this module can make or change a Molecule, so every one keeps the
// claims below its type.
import json { Json }
import ./pieces { Counts, Piece }

// An atom names the step that places it, so no piece can be placed twice or left out.
pub data Atom { piece: Piece, step: Int }

// A single, double or triple bond, which takes that many sockets at each end.
pub type Order = Int where 1 <= it <= 3

pub data Bond is Json { from: Int, to: Int, order: Order = 1 }

pub fn Bond.touches(self, atom: Int) -> Bool { @from == atom or @to == atom }

pub fn Bond.joins(self, a: Int, b: Int) -> Bool {
  (@from == a and @to == b) or (@from == b and @to == a)
}

pub spec fn sockets_used(bonds: [Bond], atom: Int) -> Int {
  bonds.sum(bond => if bond.from == atom or bond.to == atom { bond.order } else { 0 })
}

pub spec fn ends_are_within(bonds: [Bond], atom_count: Int) -> Bool {
  every bond in bonds {
    1 <= bond.from <= atom_count and 1 <= bond.to <= atom_count and bond.from != bond.to
  }
}

pub spec fn is_between(bond: Bond, a: Int, b: Int) -> Bool {
  (bond.from == a and bond.to == b) or (bond.from == b and bond.to == a)
}

// This is 0 if the two atoms have no bond.
pub spec fn order_between(bonds: [Bond], a: Int, b: Int) -> Int {
  bonds.sum(bond => if is_between(bond, a, b) { bond.order } else { 0 })
}

spec fn bond_count(bonds: [Bond], a: Int, b: Int) -> Int {
  bonds.count(bond => is_between(bond, a, b))
}

pub spec fn has_no_repeats(bonds: [Bond]) -> Bool {
  every a: Int {
    every b: Int { bond_count(bonds, a, b) <= 1 }
  }
}

// No bond leads out of the group.
pub spec fn is_sealed(group: SpecSet<Int>, bonds: [Bond]) -> Bool {
  every bond in bonds { group.has(bond.from) == group.has(bond.to) }
}

// The two atoms can't be pulled apart without breaking a bond.
pub spec fn are_linked(bonds: [Bond], a: Int, b: Int) -> Bool {
  every group: SpecSet<Int> {
    if is_sealed(group, bonds) { group.has(a) == group.has(b) }
  }
}

pub spec fn step_size(atoms: [Atom], step: Int) -> Int { atoms.count(atom => atom.step == step) }

pub type Molecule {
  pub readonly atoms: List<Atom>,
  pub readonly bonds: List<Bond>,
  pub readonly step_count: Int,
}
  // No atom has more bonds than its piece has sockets.
  claim every atom in 1..=@atoms.size {
    sockets_used(@bonds, atom) <= @atoms[atom - 1].piece.sockets
  }
  // Every bond joins two different atoms of this molecule.
  claim ends_are_within(@bonds, @atoms.size)
  // Two atoms have at most one bond.
  claim has_no_repeats(@bonds)
  // One of the steps places each atom, and no step is empty.
  claim @step_count >= 0 and every atom in @atoms { 1 <= atom.step <= @step_count }
  claim every step in 1..=@step_count { step_size(@atoms, step) > 0 }

// Why some atoms and bonds aren't a molecule.
pub type Flaw =
  | no_such_atom(atom: Int)
  | bonded_to_itself(atom: Int)
  | bonded_twice(from: Int, to: Int)
  | too_many_bonds(atom: Int)
  | not_connected(atom: Int)
  | not_placed(atom: Int)
  | placed_twice(atom: Int)
  | empty_step(step: Int)

pub fn Molecule.new(take atoms: List<Atom>, take bonds: List<Bond>, step_count: Size) -> Molecule {
  claim if succeeds {
    result.atoms == old atoms and result.bonds == old bonds and result.step_count == step_count
  }

  claim if succeeds { result.is_connected() }

  // It's refused only if it breaks one of the rules.
  claim if (old atoms).size > 0
      and ends_are_within(old bonds, (old atoms).size)
      and has_no_repeats(old bonds)
      and every at, atom in old atoms {
        sockets_used(old bonds, at + 1) <= atom.piece.sockets
          and 1 <= atom.step <= step_count
          and are_linked(old bonds, 1, at + 1)
      }
      and every step in 1..=step_count { step_size(old atoms, step) > 0 } {
    succeeds
  }

  if atoms.is_empty() { fail Flaw.no_such_atom(1) }
  check_ends(bonds, atoms.size)
  for index, atom in atoms {
    if count_used(bonds, index + 1) > atom.piece.sockets { fail Flaw.too_many_bonds(index + 1) }
    if not 1 <= atom.step <= step_count { fail Flaw.not_placed(index + 1) }
  }

  for step in 1..step_count + 1 {
    if not atoms.any(atom => atom.step == step) { fail Flaw.empty_step(step) }
  }

  connected = connected_to(bonds, 1)
  for atom in 1..=atoms.size {
    if not connected.has(atom) { fail Flaw.not_connected(atom) }
  }

  Molecule { atoms, bonds, step_count }
}

pub spec fn Molecule.is_connected(self) -> Bool {
  opaque
  @atoms.size > 0 and every atom in 1..=@atoms.size { are_linked(@bonds, 1, atom) }
}

pub spec fn Molecule.count_of(self, piece: Piece) -> Int {
  @atoms.count(atom => atom.piece == piece)
}

pub spec fn Molecule.open_sockets(self, atom: Int) -> Int {
  if 1 <= atom <= @atoms.size {
    @atoms[atom - 1].piece.sockets - sockets_used(@bonds, atom)
  } else {
    0
  }
}

pub spec fn Molecule.is_full(self) -> Bool {
  every atom in 1..=@atoms.size { @open_sockets(atom) == 0 }
}

pub spec fn Molecule.piece_of(self, atom: Int) -> Piece? {
  if 1 <= atom <= @atoms.size { @atoms[atom - 1].piece } else { none }
}

pub spec fn Molecule.step_of(self, atom: Int) -> Int {
  if 1 <= atom <= @atoms.size { @atoms[atom - 1].step } else { 0 }
}

// The atoms that follow the first `skipped` are copies of the source's `originals`, in that order.
// They have the same pieces, the same bonds among them, and steps in the same order.
pub spec fn Molecule.has_copy(self, source: Molecule, originals: [Int], skipped: Int) -> Bool {
  every i, a in originals {
    @piece_of(skipped + i + 1) == source.piece_of(a) and every j, b in originals {
      order_between(@bonds, skipped + i + 1, skipped + j + 1) == order_between(source.bonds, a, b)
        and (@step_of(skipped + i + 1) < @step_of(skipped + j + 1))
          == (source.step_of(a) < source.step_of(b))
    }
  }
}

// This begins with all of the other's atoms, which have the same steps and bonds among them.
pub spec fn Molecule.extends(self, other: Molecule) -> Bool {
  other.atoms.size <= @atoms.size and every a in 1..=other.atoms.size {
    @piece_of(a) == other.piece_of(a)
      and @step_of(a) == other.step_of(a)
      and every b in 1..=other.atoms.size {
        order_between(@bonds, a, b) == order_between(other.bonds, a, b)
      }
  }
}

// Each atom after the first `count` is a hydrogen on one of those, and is placed in the same step.
pub spec fn Molecule.only_caps_follow(self, count: Int) -> Bool {
  count <= @atoms.size and every cap in count + 1..=@atoms.size {
    @piece_of(cap) == :hydrogen and any atom in 1..=count {
      order_between(@bonds, atom, cap) == 1 and @step_of(cap) == @step_of(atom)
    }
  }
}

pub fn Molecule.has_atom(self, atom: Int) -> Bool { 1 <= atom <= @atoms.size }

pub fn Molecule.free_sockets(self, atom: Int) -> Int {
  require @has_atom(atom)
  claim result == @open_sockets(atom)

  @atoms[atom - 1].piece.sockets - count_used(@bonds, atom)
}

pub fn Molecule.pieces(self) -> Counts {
  claim every piece: Piece { (result.get(piece) else 0) == @count_of(piece) }

  var counts = Counts()
  for at, each in @atoms {
    invariant every piece: Piece {
      (counts.get(piece) else 0) == @atoms[..at].count(atom => atom.piece == piece)
    }

    counts.get_or_insert(each.piece, 0) += 1
  }

  counts
}

fn check_ends(bonds: [Bond], atom_count: Int) {
  claim succeeds == (ends_are_within(bonds, atom_count) and has_no_repeats(bonds))

  var pairs = Set<(Int, Int)>()
  for at, bond in bonds {
    invariant every a: Int {
      every b: Int {
        bonds[..at].count(done => is_between(done, a, b)) == Int(pairs.has((min(a, b), max(a, b))))
      }
    }

    if not 1 <= bond.from <= atom_count { fail Flaw.no_such_atom(bond.from) }
    if not 1 <= bond.to <= atom_count { fail Flaw.no_such_atom(bond.to) }
    if bond.from == bond.to { fail Flaw.bonded_to_itself(bond.from) }

    pair = (min(bond.from, bond.to), max(bond.from, bond.to))
    if pairs.has(pair) { fail Flaw.bonded_twice(bond.from, bond.to) }
    pairs.add(pair)
  }
}

fn count_used(bonds: [Bond], atom: Int) -> Int {
  claim result == sockets_used(bonds, atom)

  bonds.sum(bond => if bond.touches(atom) { Int(bond.order) } else { 0 })
}

// Returns `start` and all the atoms that these bonds lead to from it.
pub fn connected_to(bonds: [Bond], start: Int) -> Set<Int> {
  claim every atom: Int { result.has(atom) == are_linked(bonds, start, atom) }

  neighbors = neighbors_of(bonds)
  var reached = Set<Int>(), waiting: List<Int> = [start]
  while waiting.pop() is some(atom) {
    invariant reached.has(start) or waiting.has(start)
    invariant every other in reached { are_linked(bonds, start, other) }
    invariant every other in waiting { are_linked(bonds, start, other) }
    invariant every a: Int {
      every b: Int {
        if reached.has(a) and lists(neighbors, a, b) { reached.has(b) or waiting.has(b) }
      }
    }

    if reached.has(atom) { continue }
    reached.add(atom)
    if neighbors.get(atom) is some(next) { waiting.extend(next) }
  }

  prove is_sealed(SpecSet.of(reached.keys()), bonds)
  reached
}

spec fn lists(neighbors: Map<Int, List<Int>>, atom: Int, other: Int) -> Bool {
  neighbors.get(atom) is some(next) and next.has(other)
}

fn neighbors_of(bonds: [Bond]) -> Map<Int, List<Int>> {
  claim every bond in bonds {
    lists(result, bond.from, bond.to) and lists(result, bond.to, bond.from)
  }

  claim every atom, next in result {
    every other in next { are_linked(bonds, atom, other) }
  }

  var neighbors = Map<Int, List<Int>>()
  for at, bond in bonds {
    invariant every done in bonds[..at] {
      lists(neighbors, done.from, done.to) and lists(neighbors, done.to, done.from)
    }

    invariant every atom, next in neighbors {
      every other in next { are_linked(bonds, atom, other) }
    }

    neighbors.get_or_insert(bond.from, []).push(bond.to)
    neighbors.get_or_insert(bond.to, []).push(bond.from)
  }

  neighbors
}

// ## Changes
// Joins and cuts are made of these. A molecule may be in several parts between two of them.

// Removes an atom and its bonds, and its step if that's left empty. Later atoms and steps move down
// by one.
pub fn Molecule.remove_atom(edit self, atom: Int) {
  require @has_atom(atom)
  claim @atoms.size == (old @atoms).size - 1
  claim every piece: Piece {
    @count_of(piece) == (old self).count_of(piece) - Int((old @atoms)[atom - 1].piece == piece)
  }

  // The other atoms keep their pieces, their bonds with each other and the order of their steps.
  claim every a in 1..=@atoms.size { @piece_of(a) == (old self).piece_of(before_removal(a, atom)) }
  claim every a: Int {
    every b: Int {
      order_between(@bonds, a, b)
        == order_between(old @bonds, before_removal(a, atom), before_removal(b, atom))
    }
  }

  claim every a in 1..=@atoms.size {
    every b in 1..=@atoms.size {
      (@step_of(a) < @step_of(b))
        == ((old self).step_of(before_removal(a, atom))
          < (old self).step_of(before_removal(b, atom)))
    }
  }

  // Its bonds leave their sockets open.
  claim every a in 1..=@atoms.size {
    @open_sockets(a)
      == (old self).open_sockets(before_removal(a, atom))
        + order_between(old @bonds, before_removal(a, atom), atom)
  }

  step = @atoms.remove(atom - 1).step
  @bonds = bonds_without(@bonds, atom)
  proof nothing_beyond(old @bonds, (old @atoms).size)
  prove every other in 1..=@step_count { other == step or step_size(@atoms, other) > 0 }
  if not @atoms.any(other => other.step == step) {
    @atoms = without_step(@atoms, step)
    @step_count -= 1
  }
}

// What a number becomes when another is removed from the sequence.
pub fn after_removal(number: Int, removed: Int) -> Int {
  if number > removed { number - 1 } else { number }
}

pub spec fn before_removal(number: Int, removed: Int) -> Int { number + Int(number >= removed) }

fn without_step(atoms: [Atom], empty: Int) -> List<Atom> {
  proved require every atom in atoms { atom.step != empty }
  claim result.size == atoms.size and every at, atom in atoms { result[at].piece == atom.piece }
  claim every step: Int {
    step_size(result, step) == step_size(atoms, step + Int(step >= empty))
  }

  claim every at, atom in atoms { result[at].step == atom.step - Int(atom.step > empty) }

  atoms.map(atom => Atom { ..atom, step: after_removal(atom.step, empty) })
}

fn bonds_without(bonds: [Bond], atom: Int) -> List<Bond> {
  claim every other: Int {
    sockets_used(result, other)
      == sockets_used(bonds, before_removal(other, atom))
        - order_between(bonds, before_removal(other, atom), atom)
  }

  claim every size: Int {
    if 1 <= atom <= size and ends_are_within(bonds, size) { ends_are_within(result, size - 1) }
  }

  claim every a: Int {
    every b: Int {
      order_between(result, a, b)
        == order_between(bonds, before_removal(a, atom), before_removal(b, atom))
    }
  }

  claim every a: Int {
    every b: Int {
      bond_count(result, a, b)
        == bond_count(bonds, before_removal(a, atom), before_removal(b, atom))
    }
  }

  bonds.filter(bond => not bond.touches(atom)).map(bond => Bond {
    ..bond,
    from: after_removal(bond.from, atom),
    to: after_removal(bond.to, atom),
  })
}

// Adds a copy of `other`, whose atoms and steps are numbered after this molecule's.
pub fn Molecule.append(edit self, other: Molecule) {
  claim @atoms.size == (old @atoms).size + other.atoms.size
  claim every piece: Piece {
    @count_of(piece) == (old self).count_of(piece) + other.count_of(piece)
  }

  // Both parts are as they were, with no bond between them.
  spec size = (old @atoms).size
  claim @extends(old self)
  claim every a in 1..=other.atoms.size {
    @piece_of(size + a) == other.piece_of(a)
      and @step_of(size + a) == old @step_count + other.step_of(a)
  }

  claim every a in 1..=@atoms.size {
    every b in size + 1..=@atoms.size {
      order_between(@bonds, a, b) == order_between(other.bonds, a - size, b - size)
    }
  }

  claim every a in 1..=@atoms.size {
    @open_sockets(a)
      == if a <= size { (old self).open_sockets(a) } else { other.open_sockets(a - size) }
  }

  (atoms_before, steps_before) = (@atoms.size, @step_count)
  @atoms.append(other.atoms.map(atom => Atom { ..atom, step: atom.step + steps_before }))
  proof nothing_beyond(other.bonds, other.atoms.size)
  @bonds.append(shifted(other.bonds, atoms_before))

  @step_count += other.step_count
  prove every step in 1..=other.step_count {
    step_size(@atoms, step + steps_before) >= step_size(other.atoms, step)
  }
}

fn shifted(bonds: [Bond], offset: Size) -> List<Bond> {
  claim every size: Size {
    if ends_are_within(bonds, size) { ends_are_within(result, size + offset) }
  }

  claim every a: Int { sockets_used(result, a) == sockets_used(bonds, a - offset) }
  claim every a: Int {
    every b: Int {
      bond_count(result, a, b) == bond_count(bonds, a - offset, b - offset)
        and order_between(result, a, b) == order_between(bonds, a - offset, b - offset)
    }
  }

  bonds.map(bond => Bond { ..bond, from: bond.from + offset, to: bond.to + offset })
}

pub fn Molecule.add_bond(edit self, bond: Bond) {
  require @has_atom(bond.from) and @has_atom(bond.to) and bond.from != bond.to
  proved require order_between(@bonds, bond.from, bond.to) == 0
  proved require @open_sockets(bond.from) >= bond.order and @open_sockets(bond.to) >= bond.order
  claim @atoms == old @atoms
  claim every a: Int {
    every b: Int {
      order_between(@bonds, a, b)
        == order_between(old @bonds, a, b) + if is_between(bond, a, b) { bond.order } else { 0 }
    }
  }

  @bonds.push(bond)
}

// Puts a hydrogen in every open socket. Each is placed in the same step as the atom that it's on.
pub fn Molecule.fill_sockets(edit self) {
  claim @is_full() and @only_caps_follow((old @atoms).size)
  claim @extends(old self)
  claim every piece: Piece {
    piece == :hydrogen or @count_of(piece) == (old self).count_of(piece)
  }

  size = @atoms.size
  for atom in 1..size + 1 {
    invariant @extends(old self) and @only_caps_follow(size)

    open = @free_sockets(atom)
    for added in 0..open {
      invariant @atoms.size >= size and @open_sockets(atom) == open - added
      invariant every other: Int { atom <= other <= size or @open_sockets(other) == 0 }

      @add_hydrogen(atom)
    }
  }
}

fn Molecule.add_hydrogen(edit self, atom: Int) {
  proved require @open_sockets(atom) > 0
  claim @atoms.size == (old @atoms).size + 1
  claim every other: Int {
    @open_sockets(other) == (old self).open_sockets(other) - Int(other == atom)
  }

  claim every piece: Piece {
    piece == :hydrogen or @count_of(piece) == (old self).count_of(piece)
  }

  claim @extends(old self) and @piece_of(@atoms.size) == :hydrogen
  claim order_between(@bonds, atom, @atoms.size) == 1 and @step_of(@atoms.size) == @step_of(atom)

  @atoms.push(Atom { piece: :hydrogen, step: @atoms[atom - 1].step })
  @bonds.push(Bond { from: atom, to: @atoms.size })
}

// No bond reaches a number that isn't an atom's.
proof fn nothing_beyond(bonds: [Bond], atom_count: Int) {
  require ends_are_within(bonds, atom_count)
  claim every a: Int { 1 <= a <= atom_count or sockets_used(bonds, a) == 0 }
  claim every a: Int {
    every b: Int {
      (1 <= a <= atom_count and 1 <= b <= atom_count)
        or (bond_count(bonds, a, b) == 0 and order_between(bonds, a, b) == 0)
    }
  }
}
