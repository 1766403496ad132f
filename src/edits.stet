// Makes a new molecule from others. The result has a hydrogen in every socket that would be open.
part proofs/edits

import ./molecule { Bond, Molecule, Order, are_linked, is_between, is_sealed, order_between }
import ./pieces { Piece }

pub type Side = first | second

pub type JoinError = no_such_atom(side: Side, atom: Int) | no_room(side: Side, atom: Int)

spec fn is_hydrogen_on(source: Molecule, atom: Int, other: Int) -> Bool {
  source.piece_of(other) == :hydrogen and order_between(source.bonds, atom, other) > 0
}

// How many sockets the atom would have open without those of its hydrogens that are numbered
// `first` or higher.
spec fn room(source: Molecule, atom: Int, first: Int) -> Int {
  source.open_sockets(atom)
    + range_list(first, source.atoms.size + 1).count(other => is_hydrogen_on(source, atom, other))
}

// A join keeps every atom but the chosen one's hydrogens. It keeps one of those too, if there's
// room for the new bond once the higher-numbered ones are gone.
pub spec fn kept_by_join(source: Molecule, chosen: Int, order: Int) -> [Int] {
  range_list(1, source.atoms.size + 1).filter(
    atom => not is_hydrogen_on(source, chosen, atom) or room(source, chosen, atom + 1) >= order
  )
}

// Bonds an atom of the first molecule to one of the second. The first's atoms and steps come first.
pub fn join(
  first: Molecule,
  first_atom: Int,
  second: Molecule,
  second_atom: Int,
  order: Order,
) -> Molecule {
  claim if succeeds { result.is_full() }

  // Only hydrogen is added or removed.
  claim if succeeds {
    every piece: Piece {
      piece == :hydrogen or result.count_of(piece) == first.count_of(piece) + second.count_of(piece)
    }
  }

  // The result is a copy of what's kept of each, with hydrogens added.
  spec left = kept_by_join(first, first_atom, order)
  spec right = kept_by_join(second, second_atom, order)
  claim if succeeds {
    result.has_copy(first, left, 0)
      and result.has_copy(second, right, left.size)
      and result.only_caps_follow(left.size + right.size)
  }

  // The only bond between the two parts is the one that was asked for. The first is built first.
  claim if succeeds { left.has(first_atom) and right.has(second_atom) }
  claim if succeeds {
    every i, a in left {
      every j, b in right {
        order_between(result.bonds, i + 1, left.size + j + 1)
            == (if a == first_atom and b == second_atom { order } else { 0 })
          and result.step_of(i + 1) < result.step_of(left.size + j + 1)
      }
    }
  }

  claim if succeeds and first.is_connected() and second.is_connected() { result.is_connected() }

  // It's refused only if an atom has no room for the bond, even without its hydrogens.
  claim succeeds == (room(first, first_atom, 1) >= order and room(second, second_atom, 1) >= order)

  var joined = copy first, added = copy second
  from = make_room(edit joined, :first, first_atom, order)
  to = joined.atoms.size + make_room(edit added, :second, second_atom, order)
  joined.append(added)
  prove every a in 1..=left.size {
    every b in 1..=right.size {
      order_between(added.bonds, a - left.size, b) == 0
        and order_between(joined.bonds, a, left.size + b) == 0
    }
  }

  joined.add_bond(Bond { from, to, order })
  prove every i, a in left {
    every j, b in right {
      order_between(joined.bonds, i + 1, left.size + j + 1)
        == (if a == first_atom and b == second_atom { order } else { 0 })
    }
  }

  joined.fill_sockets()
  prove if first.is_connected() and second.is_connected() { joined.is_connected() } by {
    kept_by_join_is_linked(joined, first, first_atom, order, 0, from)
    kept_by_join_is_linked(joined, second, second_atom, order, left.size, to)

    // Each part holds together, and the new bond links the two.
    prove order_between(joined.bonds, from, to) > 0
    caps_are_linked(joined, left.size + right.size, from)
  }

  joined
}

// Takes just enough hydrogens off an atom to give it `sockets` open ones, starting with the highest
// numbered. Returns the atom's number afterward.
fn make_room(edit model: Molecule, side: Side, chosen: Int, sockets: Order) -> Int {
  claim every piece: Piece {
    piece == :hydrogen or model.count_of(piece) == (old model).count_of(piece)
  }

  claim succeeds == (room(old model, chosen, 1) >= sockets)

  spec kept = kept_by_join(old model, chosen, sockets)
  claim if succeeds {
    model.atoms.size == kept.size and model.has_copy(old model, kept, 0)
  }

  claim if succeeds {
    model.has_atom(result)
      and every at, original in kept { (original == chosen) == (at + 1 == result) }
  }

  claim if succeeds { model.open_sockets(result) >= sockets }

  if not model.has_atom(chosen) { fail JoinError.no_such_atom(side, chosen) }

  var atom = chosen

  // The atom's hydrogens from this number on have been taken off.
  spec var first = model.atoms.size + 1
  spec source = model
  while model.free_sockets(atom) < sockets {
    spec originals = stripped(source, chosen, first)

    invariant 1 <= first <= source.atoms.size + 1
    invariant model.atoms.size == originals.size and model.has_copy(source, originals, 0)
    invariant model.has_atom(atom) and originals[atom - 1] == chosen
    invariant model.open_sockets(atom) == room(source, chosen, first)
    invariant first > source.atoms.size or room(source, chosen, first + 1) < sockets

    proof stripped_is(source, chosen, first)
    prove every other in 1..=model.atoms.size {
      is_hydrogen_on(model, atom, other)
        == (other < first and is_hydrogen_on(source, chosen, other))
    }

    hydrogen = last_hydrogen_on(model, atom) else fail JoinError.no_room(side, chosen)
    proof strip_one(source, chosen, first, hydrogen)
    proof hydrogen_has_one_bond(model, atom, hydrogen)
    model.remove_atom(hydrogen)
    spec first = hydrogen
    atom = molecule.after_removal(atom, hydrogen)
  }

  proof stripped_is(source, chosen, first)
  proof room_shrinks(source, chosen)
  prove stripped(source, chosen, first) == kept
  atom
}

fn last_hydrogen_on(model: Molecule, atom: Int) -> Int? {
  claim if result is some(found) { is_hydrogen_on(model, atom, found) }
  claim every other in (result else 0) + 1..=model.atoms.size {
    not is_hydrogen_on(model, atom, other)
  }

  for other in reverse 1..model.atoms.size + 1 {
    if model.atoms[other - 1].piece == :hydrogen
        and model.bonds.any(bond => bond.joins(atom, other)) {
      return other
    }
  }

  none
}

pub type CutError = not_bonded | in_ring

spec fn other_bonds(source: Molecule, a: Int, b: Int) -> [Bond] {
  source.bonds.filter(bond => not is_between(bond, a, b))
}

// The atoms that don't come away with `remove`, once its bond to `keep` is broken.
pub spec fn kept_by_cut(source: Molecule, keep: Int, remove: Int) -> [Int] {
  range_list(1, source.atoms.size + 1)
    .filter(atom => not are_linked(other_bonds(source, keep, remove), remove, atom))
}

// Breaks the bond between two atoms, and drops `remove` with all that's still attached to it. What
// remains keeps its order.
pub fn cut(source: Molecule, keep: Int, remove: Int) -> Molecule {
  claim if succeeds { result.is_full() }

  // Nothing but hydrogen is added.
  claim if succeeds {
    every piece: Piece {
      piece == :hydrogen or result.count_of(piece) <= source.count_of(piece)
    }
  }

  // The result is a copy of just those atoms, with hydrogens added.
  spec kept = kept_by_cut(source, keep, remove)
  claim if succeeds {
    result.has_copy(source, kept, 0) and result.only_caps_follow(kept.size)
  }

  claim if succeeds and source.is_connected() { result.is_connected() and kept.has(keep) }

  // Any bond can be cut, unless it's in a ring.
  claim if order_between(source.bonds, keep, remove) == 0 {
    fails :not_bonded
  } else if are_linked(other_bonds(source, keep, remove), remove, keep) {
    fails :in_ring
  } else {
    succeeds
  }

  if not source.bonds.any(bond => bond.joins(keep, remove)) { fail CutError.not_bonded }
  group = molecule.connected_to(source.bonds.filter(bond => not bond.joins(keep, remove)), remove)
  if group.has(keep) { fail CutError.in_ring }

  // Going backward leaves the numbers of the atoms that are still to be removed as they were.
  var rest = copy source
  spec var originals = range_list(1, source.atoms.size + 1)
  for atom in reverse 1..source.atoms.size + 1 {
    invariant every piece: Piece { rest.count_of(piece) <= source.count_of(piece) }
    invariant originals == range_list(1, atom) + outside(group, atom, source.atoms.size)
    invariant rest.atoms.size == originals.size and rest.has_copy(source, originals, 0)

    proof outside_from(group, atom, source.atoms.size)
    if group.has(atom) {
      rest.remove_atom(atom)
      spec originals = originals.without(atom - 1)
    }
  }

  prove originals == kept

  rest.fill_sockets()
  prove if source.is_connected() { rest.is_connected() and kept.has(keep) } by {
    cut_is_connected(rest, source, keep, remove)
  }

  rest
}
