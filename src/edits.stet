// Makes a new molecule from others. The result has a hydrogen in every socket that would be open.
import ./molecule { Bond, Molecule, Order, are_linked, is_between, order_between }
import ./pieces { Piece }

pub type Side = first | second

pub type JoinError = no_such_atom(side: Side, atom: Int) | no_room(side: Side, atom: Int)

// Bonds an atom of the first molecule to one of the second. The first's atoms and steps come first.
pub fn join(
  first: Molecule,
  first_atom: Int,
  second: Molecule,
  second_atom: Int,
  order: Order,
) -> Molecule {
  claim if succeeds { result.is_full() }

  // Only hydrogen is added or removed.
  claim if succeeds {
    every piece: Piece {
      piece == :hydrogen or result.count_of(piece) == first.count_of(piece) + second.count_of(piece)
    }
  }

  var joined = copy first, added = copy second
  from = make_room(edit joined, :first, first_atom, order)
  to = joined.atoms.size + make_room(edit added, :second, second_atom, order)
  joined.append(added)

  // allow(slow-guard): It reads the bonds twice for each join.
  joined.add_bond(Bond { from, to, order })
  joined.fill_sockets()
  joined
}

// Takes just enough hydrogens off an atom to give it `sockets` open ones, starting with the highest
// numbered. Returns the atom's number afterward.
fn make_room(edit model: Molecule, side: Side, chosen: Int, sockets: Order) -> Int {
  claim every piece: Piece {
    piece == :hydrogen or model.count_of(piece) == (old model).count_of(piece)
  }

  if not model.has_atom(chosen) { fail JoinError.no_such_atom(side, chosen) }

  var atom = chosen
  while model.free_sockets(atom) < sockets {
    hydrogen = last_hydrogen_on(model, atom) else fail JoinError.no_room(side, chosen)
    model.remove_atom(hydrogen)
    atom = molecule.after_removal(atom, hydrogen)
  }

  atom
}

fn last_hydrogen_on(model: Molecule, atom: Int) -> Int? {
  claim if result is some(found) {
    model.has_atom(found) and model.atoms[found - 1].piece == :hydrogen
  }

  for other in reverse 1..model.atoms.size + 1 {
    if model.atoms[other - 1].piece == :hydrogen
        and model.bonds.any(bond => bond.joins(atom, other)) {
      return other
    }
  }

  none
}

pub type CutError = not_bonded | in_ring

spec fn other_bonds(source: Molecule, a: Int, b: Int) -> [Bond] {
  source.bonds.filter(bond => not is_between(bond, a, b))
}

// The atoms that don't come away with `remove`, once its bond to `keep` is broken.
pub spec fn kept_by_cut(source: Molecule, keep: Int, remove: Int) -> [Int] {
  range_list(1, source.atoms.size + 1)
    .filter(atom => not are_linked(other_bonds(source, keep, remove), remove, atom))
}

// Breaks the bond between two atoms, and drops `remove` with all that's still attached to it. What
// remains keeps its order.
pub fn cut(source: Molecule, keep: Int, remove: Int) -> Molecule {
  claim if succeeds { result.is_full() }

  // Nothing but hydrogen is added.
  claim if succeeds {
    every piece: Piece {
      piece == :hydrogen or result.count_of(piece) <= source.count_of(piece)
    }
  }

  // The result is a copy of just those atoms, with hydrogens added.
  spec kept = kept_by_cut(source, keep, remove)
  claim if succeeds {
    result.has_copy(source, kept, 0) and result.only_caps_follow(kept.size)
  }

  // Any bond can be cut, unless it's in a ring.
  claim if order_between(source.bonds, keep, remove) == 0 {
    fails :not_bonded
  } else if are_linked(other_bonds(source, keep, remove), remove, keep) {
    fails :in_ring
  } else {
    succeeds
  }

  if not source.bonds.any(bond => bond.joins(keep, remove)) { fail CutError.not_bonded }
  group = molecule.connected_to(source.bonds.filter(bond => not bond.joins(keep, remove)), remove)
  if group.has(keep) { fail CutError.in_ring }

  // Going backward leaves the numbers of the atoms that are still to be removed as they were.
  var rest = copy source
  spec var originals = range_list(1, source.atoms.size + 1)
  for atom in reverse 1..source.atoms.size + 1 {
    invariant every piece: Piece { rest.count_of(piece) <= source.count_of(piece) }
    invariant originals == range_list(1, atom) + outside(group, atom, source.atoms.size)
    invariant rest.atoms.size == originals.size and rest.has_copy(source, originals, 0)

    proof outside_from(group, atom, source.atoms.size)
    if group.has(atom) {
      rest.remove_atom(atom)
      spec originals = originals.without(atom - 1)
    }
  }

  prove originals == kept

  rest.fill_sockets()
  rest
}

// The numbers from `first` to `last` that aren't in the group.
spec fn outside(group: Set<Int>, first: Int, last: Int) -> [Int] {
  range_list(first, last + 1).filter(atom => not group.has(atom))
}

proof fn outside_from(group: Set<Int>, first: Int, last: Int) {
  require 1 <= first <= last <= 1 << 48
  claim outside(group, first, last)
    == (if group.has(first) { [] } else { [first] }) + outside(group, first + 1, last)

  prove range_list(first, last + 1) == [first] + range_list(first + 1, last + 1)
}
