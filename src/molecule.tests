fn in_one_step(kinds: [Piece], bonds: [(Int, Int, Order)]) -> Molecule {
  Molecule(
    kinds.map(piece => Atom { piece, step: 1 }),
    bonds.map(((from, to, order)) => Bond { from, to, order }),
    1,
  )
}

test "a molecule may have multiple bonds, rings and open sockets" {
  expect in_one_step([:oxygen, :carbon, :oxygen], [(1, 2, 2), (3, 2, 2)]).bonds.size == 2
  expect in_one_step([:carbon, :carbon, :carbon], [(1, 2, 1), (2, 3, 1), (3, 1, 1)]).bonds.size == 3
  expect in_one_step([:carbon], []).atoms.size == 1
}

test "an atom can't have more bonds than sockets" {
  expect in_one_step([:carbon, :oxygen], [(1, 2, 3)]) fails :too_many_bonds(2)
  expect in_one_step([:hydrogen, :carbon, :carbon], [(1, 2, 1), (3, 1, 1)]) fails :too_many_bonds(1)
}

test "a bond joins two different atoms of the molecule, once" {
  expect in_one_step([:carbon, :carbon], [(1, 3, 1)]) fails :no_such_atom(3)
  expect in_one_step([:carbon, :carbon], [(0, 2, 1)]) fails :no_such_atom(0)
  expect in_one_step([:carbon, :carbon], [(2, 2, 1)]) fails :bonded_to_itself(2)
  expect in_one_step([:carbon, :carbon], [(1, 2, 1), (2, 1, 1)]) fails :bonded_twice(2, 1)
}

test "a molecule has an atom, and holds together" {
  expect in_one_step([], []) fails :no_such_atom(1)
  expect in_one_step([:carbon, :carbon, :oxygen], [(1, 3, 1)]) fails :not_connected(2)
}

test "each atom has a step, and each step an atom" {
  expect Molecule([Atom { piece: :carbon, step: 2 }], [], 1) fails :not_placed(1)
  expect Molecule([Atom { piece: :carbon, step: 2 }], [], 2) fails :empty_step(1)
}

// C1=C2-O3, with a step for each atom.
fn chain() -> Molecule {
  Molecule(
    [
      Atom { piece: :carbon, step: 2 },
      Atom { piece: :carbon, step: 1 },
      Atom { piece: :oxygen, step: 3 },
    ],
    [Bond { from: 1, to: 2, order: 2 }, Bond { from: 2, to: 3 }],
    3,
  )
}

test "removing an atom takes its bonds and its empty step, and renumbers the rest" {
  var model = chain()
  model.remove_atom(1)
  expect model.atoms == [Atom { piece: :carbon, step: 1 }, Atom { piece: :oxygen, step: 2 }]
  expect model.bonds == [Bond { from: 1, to: 2 }] and model.step_count == 2
}

test "an appended molecule is numbered after the first, and can be bonded to it" {
  var model = chain()
  model.append(chain())
  model.add_bond(Bond { from: 3, to: 4 })
  expect model.atoms.map(atom => atom.step) == [2, 1, 3, 5, 4, 6]
  expect model.bonds.map(bond => (bond.from, bond.to)) == [(1, 2), (2, 3), (4, 5), (5, 6), (3, 4)]
}

test "a new hydrogen is placed with the atom that it's on" {
  var model = chain()
  model.fill_sockets()
  expect model.atoms[3..] == [2, 2, 1, 3].map(step => Atom { piece: :hydrogen, step })
  expect model.bonds[2..].map(bond => (bond.from, bond.to)) == [(1, 4), (1, 5), (2, 6), (3, 7)]
}
