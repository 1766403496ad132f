fn in_one_step(kinds: [Piece], bonds: [(Int, Int, Order)]) -> Molecule {
  Molecule(
    kinds.map(piece => Atom { piece, step: 1 }),
    bonds.map(((from, to, order)) => Bond { from, to, order }),
    1,
  )
}

test "a molecule may have multiple bonds, rings and open sockets" {
  expect in_one_step([:oxygen, :carbon, :oxygen], [(1, 2, 2), (3, 2, 2)]).bonds.size == 2
  expect in_one_step([:carbon, :carbon, :carbon], [(1, 2, 1), (2, 3, 1), (3, 1, 1)]).bonds.size == 3
  expect in_one_step([:carbon], []).atoms.size == 1
}

test "an atom can't have more bonds than sockets" {
  expect in_one_step([:carbon, :oxygen], [(1, 2, 3)]) fails :too_many_bonds(2)
  expect in_one_step([:hydrogen, :carbon, :carbon], [(1, 2, 1), (3, 1, 1)]) fails :too_many_bonds(1)
}

test "a bond joins two different atoms of the molecule, once" {
  expect in_one_step([:carbon, :carbon], [(1, 3, 1)]) fails :no_such_atom(3)
  expect in_one_step([:carbon, :carbon], [(0, 2, 1)]) fails :no_such_atom(0)
  expect in_one_step([:carbon, :carbon], [(2, 2, 1)]) fails :bonded_to_itself(2)
  expect in_one_step([:carbon, :carbon], [(1, 2, 1), (2, 1, 1)]) fails :bonded_twice(2, 1)
}

test "a molecule has an atom, and holds together" {
  expect in_one_step([], []) fails :no_such_atom(1)
  expect in_one_step([:carbon, :carbon, :oxygen], [(1, 3, 1)]) fails :not_connected(2)
}

test "each atom has a step, and each step an atom" {
  expect Molecule([Atom { piece: :carbon, step: 2 }], [], 1) fails :not_placed(1)
  expect Molecule([Atom { piece: :carbon, step: 2 }], [], 2) fails :empty_step(1)
}
