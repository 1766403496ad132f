// Lemmas for the claims in edits.stet. None of this is compiled.
part of edits

// ## Which atoms are kept

// The numbers from `first` to `last` that aren't in the group.
spec fn outside(group: Set<Int>, first: Int, last: Int) -> [Int] {
  range_list(first, last + 1).filter(atom => not group.has(atom))
}

proof fn outside_from(group: Set<Int>, first: Int, last: Int) {
  require 1 <= first <= last <= 1 << 48
  claim outside(group, first, last)
    == (if group.has(first) { [] } else { [first] }) + outside(group, first + 1, last)

  prove range_list(first, last + 1) == [first] + range_list(first + 1, last + 1)
}

// The atoms that are left without the chosen one's hydrogens that are numbered `first` or higher.
spec fn stripped(source: Molecule, chosen: Int, first: Int) -> [Int] {
  range_list(1, source.atoms.size + 1)
    .filter(atom => atom < first or not is_hydrogen_on(source, chosen, atom))
}

proof fn stripped_is(source: Molecule, chosen: Int, first: Int) {
  require 1 <= first <= source.atoms.size + 1

  spec atoms = stripped(source, chosen, first)
  claim atoms.size >= first - 1
  claim every at, atom in atoms {
    if at + 1 < first {
      atom == at + 1
    } else {
      atom >= first and not is_hydrogen_on(source, chosen, atom)
    }
  }

  claim every j in 0..atoms.size {
    every i in 0..j { atoms[i] < atoms[j] }
  }

  stripped_splits(source, chosen, first, first)
}

proof fn stripped_splits(source: Molecule, chosen: Int, first: Int, at: Int) {
  require 1 <= at <= first <= source.atoms.size + 1
  claim stripped(source, chosen, first)
    == range_list(1, at) + range_list(at, source.atoms.size + 1)
      .filter(atom => atom < first or not is_hydrogen_on(source, chosen, atom))

  prove range_list(1, source.atoms.size + 1)
    == range_list(1, at) + range_list(at, source.atoms.size + 1)
}

proof fn strip_one(source: Molecule, chosen: Int, first: Int, hydrogen: Int) {
  require 1 <= hydrogen < first <= source.atoms.size + 1
    and is_hydrogen_on(source, chosen, hydrogen)
  require every other in hydrogen + 1..first { not is_hydrogen_on(source, chosen, other) }
  claim stripped(source, chosen, hydrogen) == stripped(source, chosen, first).without(hydrogen - 1)
  claim room(source, chosen, hydrogen + 1) == room(source, chosen, first)
  claim room(source, chosen, hydrogen) == room(source, chosen, first) + 1

  stripped_splits(source, chosen, first, hydrogen + 1)
  stripped_splits(source, chosen, hydrogen, hydrogen)
  spec later = range_list(hydrogen + 1, source.atoms.size + 1)
  filter_same(
    later,
    atom => atom < first or not is_hydrogen_on(source, chosen, atom),
    atom => atom < hydrogen or not is_hydrogen_on(source, chosen, atom),
  )
  prove range_list(hydrogen, source.atoms.size + 1) == [hydrogen] + later
}

proof fn room_shrinks(source: Molecule, chosen: Int) {
  claim every a in 1..=source.atoms.size + 1 {
    every b in a..=source.atoms.size + 1 { room(source, chosen, b) <= room(source, chosen, a) }
  }
}

proof fn hydrogen_has_one_bond(model: Molecule, atom: Int, hydrogen: Int) {
  require is_hydrogen_on(model, atom, hydrogen)
  claim order_between(model.bonds, atom, hydrogen) == 1 and atom != hydrogen
}

// ## The result is connected

proof fn bonded_atoms_are_linked(bonds: [Bond], a: Int, b: Int) {
  require order_between(bonds, a, b) > 0
  claim are_linked(bonds, a, b)
}

proof fn bonds_have_orders(bonds: [Bond]) {
  claim every bond in bonds {
    order_between(bonds, bond.from, bond.to) > 0 and order_between(bonds, bond.to, bond.from) > 0
  }
}

spec fn is_rising(numbers: [Int]) -> Bool {
  every j in 0..numbers.size {
    every i in 0..j { numbers[i] < numbers[j] }
  }
}

spec fn place_of(originals: [Int], atom: Int, otherwise: Int) -> Int {
  opaque

  claim if originals.has(atom) {
    0 <= result < originals.size and originals[result] == atom
  } else {
    result == otherwise
  }

  originals.find(atom) else otherwise
}

// If all that's left out of a connected molecule hangs on one atom, a copy of the rest is
// connected. For if the copy could be pulled apart, so could the source, with what's left out going
// along with that atom.
proof fn copy_is_linked(
  model: Molecule,
  source: Molecule,
  originals: [Int],
  skipped: Int,
  anchor: Int,
) {
  require source.is_connected() and model.has_copy(source, originals, skipped)
  require is_rising(originals) and every atom in originals { 1 <= atom <= source.atoms.size }
  require 0 <= anchor < originals.size
  require every bond in source.bonds {
    originals.has(bond.from) == originals.has(bond.to)
      or bond.from == originals[anchor]
      or bond.to == originals[anchor]
  }

  claim every at in 0..originals.size {
    are_linked(model.bonds, skipped + anchor + 1, skipped + at + 1)
  }

  bonds_have_orders(source.bonds)
  prove every group: SpecSet<Int> {
    if is_sealed(group, model.bonds) {
      every at in 0..originals.size {
        group.has(skipped + at + 1) == group.has(skipped + anchor + 1)
      }
    }
  } by {
    spec atoms = range_list(1, source.atoms.size + 1)
    spec pulled =
      SpecSet.of(atoms).filter(atom => group.has(skipped + place_of(originals, atom, anchor) + 1))
    prove every atom in 1..=source.atoms.size { atoms.has(atom) } by {
      prove atoms[atom - 1] == atom
    }

    prove every i, atom in originals { place_of(originals, atom, anchor) == i }

    prove every at, atom in originals { pulled.has(atom) == group.has(skipped + at + 1) }

    // What's left out goes along with the anchor.
    prove every atom in 1..=source.atoms.size {
      originals.has(atom) or pulled.has(atom) == pulled.has(originals[anchor])
    }

    prove every i, a in originals {
      every j, b in originals {
        if order_between(source.bonds, a, b) > 0 { pulled.has(a) == pulled.has(b) }
      }
    } by {
      bonded_atoms_are_linked(model.bonds, skipped + i + 1, skipped + j + 1)
    }

    prove is_sealed(pulled, source.bonds)
    prove every atom in originals { pulled.has(atom) == pulled.has(1) }
  }
}

proof fn caps_are_linked(model: Molecule, count: Int, root: Int) {
  require count > 0 and model.only_caps_follow(count)
  require every atom in 1..=count { are_linked(model.bonds, root, atom) }
  claim model.is_connected()
}

proof fn kept_by_join_is_linked(
  model: Molecule,
  source: Molecule,
  chosen: Int,
  order: Int,
  skipped: Int,
  root: Int,
) {
  spec kept = kept_by_join(source, chosen, order)

  require source.is_connected() and model.has_copy(source, kept, skipped)
  require skipped < root <= skipped + kept.size and kept[root - skipped - 1] == chosen

  claim every atom in skipped + 1..=skipped + kept.size { are_linked(model.bonds, root, atom) }

  bonds_have_orders(source.bonds)
  prove every bond in source.bonds { kept.has(bond.from) or bond.to == chosen } by {
    if not kept.has(bond.from) {
      hydrogen_has_one_neighbor(source, bond.from, chosen, bond.to)
    }
  }

  prove every bond in source.bonds { kept.has(bond.to) or bond.from == chosen } by {
    if not kept.has(bond.to) {
      hydrogen_has_one_neighbor(source, bond.to, chosen, bond.from)
    }
  }

  copy_is_linked(model, source, kept, skipped, root - skipped - 1)
  prove every atom in skipped + 1..=skipped + kept.size {
    are_linked(model.bonds, root, skipped + (atom - skipped - 1) + 1)
  }
}

proof fn hydrogen_has_one_neighbor(model: Molecule, hydrogen: Int, a: Int, b: Int) {
  require is_hydrogen_on(model, a, hydrogen) and is_hydrogen_on(model, b, hydrogen)
  claim a == b

  prove a == b
    or order_between(model.bonds, a, hydrogen) + order_between(model.bonds, b, hydrogen)
      <= molecule.sockets_used(model.bonds, hydrogen)
}

proof fn cut_is_connected(model: Molecule, source: Molecule, keep: Int, remove: Int) {
  spec kept = kept_by_cut(source, keep, remove)
  spec others = other_bonds(source, keep, remove)

  require source.is_connected()
    and model.has_copy(source, kept, 0)
    and model.only_caps_follow(kept.size)
  require order_between(source.bonds, keep, remove) > 0 and not are_linked(others, remove, keep)

  claim model.is_connected() and kept.has(keep)

  prove 1 <= keep <= source.atoms.size
  prove every atom in 1..=source.atoms.size {
    kept.has(atom) == not are_linked(others, remove, atom)
  } by {
    prove range_list(1, source.atoms.size + 1)[atom - 1] == atom
  }

  prove every bond in others {
    are_linked(others, remove, bond.from) == are_linked(others, remove, bond.to)
  }

  spec anchor = kept.find(keep) else 0
  copy_is_linked(model, source, kept, 0, anchor)
  caps_are_linked(model, kept.size, anchor + 1)
}
