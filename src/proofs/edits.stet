// Lemmas for the claims in edits.stet. None of this is compiled.
part of edits

// The numbers from `first` to `last` that aren't in the group.
spec fn outside(group: Set<Int>, first: Int, last: Int) -> [Int] {
  range_list(first, last + 1).filter(atom => not group.has(atom))
}

proof fn outside_from(group: Set<Int>, first: Int, last: Int) {
  require 1 <= first <= last <= 1 << 48
  claim outside(group, first, last)
    == (if group.has(first) { [] } else { [first] }) + outside(group, first + 1, last)

  prove range_list(first, last + 1) == [first] + range_list(first + 1, last + 1)
}

// The atoms that are left without the chosen one's hydrogens that are numbered `first` or higher.
spec fn stripped(source: Molecule, chosen: Int, first: Int) -> [Int] {
  range_list(1, source.atoms.size + 1)
    .filter(atom => atom < first or not is_hydrogen_on(source, chosen, atom))
}

proof fn stripped_is(source: Molecule, chosen: Int, first: Int) {
  require 1 <= first <= source.atoms.size + 1

  spec atoms = stripped(source, chosen, first)
  claim atoms.size >= first - 1
  claim every at, atom in atoms {
    if at + 1 < first {
      atom == at + 1
    } else {
      atom >= first and not is_hydrogen_on(source, chosen, atom)
    }
  }

  claim every j in 0..atoms.size {
    every i in 0..j { atoms[i] < atoms[j] }
  }

  stripped_splits(source, chosen, first, first)
}

proof fn stripped_splits(source: Molecule, chosen: Int, first: Int, at: Int) {
  require 1 <= at <= first <= source.atoms.size + 1
  claim stripped(source, chosen, first)
    == range_list(1, at) + range_list(at, source.atoms.size + 1)
      .filter(atom => atom < first or not is_hydrogen_on(source, chosen, atom))

  prove range_list(1, source.atoms.size + 1)
    == range_list(1, at) + range_list(at, source.atoms.size + 1)
}

proof fn strip_one(source: Molecule, chosen: Int, first: Int, hydrogen: Int) {
  require 1 <= hydrogen < first <= source.atoms.size + 1
    and is_hydrogen_on(source, chosen, hydrogen)
  require every other in hydrogen + 1..first { not is_hydrogen_on(source, chosen, other) }
  claim stripped(source, chosen, hydrogen) == stripped(source, chosen, first).without(hydrogen - 1)
  claim room(source, chosen, hydrogen + 1) == room(source, chosen, first)
  claim room(source, chosen, hydrogen) == room(source, chosen, first) + 1

  stripped_splits(source, chosen, first, hydrogen + 1)
  stripped_splits(source, chosen, hydrogen, hydrogen)
  spec later = range_list(hydrogen + 1, source.atoms.size + 1)
  spec rest = later.filter(atom => atom < first or not is_hydrogen_on(source, chosen, atom))
  filter_same(
    later,
    atom => atom < first or not is_hydrogen_on(source, chosen, atom),
    atom => atom < hydrogen or not is_hydrogen_on(source, chosen, atom),
  )
  prove range_list(hydrogen, source.atoms.size + 1) == [hydrogen] + later
  prove stripped(source, chosen, hydrogen) == range_list(1, hydrogen) + rest
  prove stripped(source, chosen, first) == range_list(1, hydrogen + 1) + rest
  prove range_list(hydrogen, source.atoms.size + 1)
    == [hydrogen] + range_list(hydrogen + 1, source.atoms.size + 1)
}

proof fn room_shrinks(source: Molecule, chosen: Int) {
  claim every a in 1..=source.atoms.size + 1 {
    every b in a..=source.atoms.size + 1 { room(source, chosen, b) <= room(source, chosen, a) }
  }
}

proof fn hydrogen_has_one_bond(model: Molecule, atom: Int, hydrogen: Int) {
  require is_hydrogen_on(model, atom, hydrogen)
  claim order_between(model.bonds, atom, hydrogen) == 1 and atom != hydrogen

  prove order_between(model.bonds, atom, hydrogen) <= molecule.sockets_used(model.bonds, hydrogen)
}
