// Stores a card's molecule, as a row for each atom and each bond.
import error
import sql { Row }
import server/db { Tx }
import ./access { Author }
import ./molecule { Atom, Bond, Molecule, Order }
import ./pieces { Piece }

data AtomRow is Row { card_id: Int, number: Int, piece: Piece, step: Size }
data BondRow is Row { card_id: Int, from_atom: Int, to_atom: Int, bond_order: Order }

// The card has to exist. Its rows go through all of a new molecule's checks again.
pub fn load(edit tx: Tx, card_id: Int) -> Molecule {
  claim if succeeds { result.is_connected() }

  atoms =
    tx.all<AtomRow>("select * from {access.atoms()} where card_id = {card_id} order by number")
  bonds = tx.all<BondRow>(
    "select * from {access.bonds()} where card_id = {card_id} order by from_atom, to_atom"
  )

  Molecule(
    atoms.map(row => Atom { piece: row.piece, step: row.step }),
    bonds.map(row => Bond { from: row.from_atom, to: row.to_atom, order: row.bond_order }),
    atoms.map(row => row.step).max() else 0,
  ) catch _ {
    fail error.other("the stored rows of card {card_id} aren't a molecule")
  }
}

pub fn insert(author: Author, edit tx: Tx, card_id: Int, model: Molecule) {
  proved require model.is_connected()

  _ = tx.insert_all(
    access.editable_atoms(author),
    List.filled_by(model.atoms.size, index => {
      atom = model.atoms[index]
      AtomRow { card_id, number: index + 1, piece: atom.piece, step: atom.step }
    }),
  )

  // The lower number goes first, so that the table's key allows one bond for each pair.
  _ = tx.insert_all(
    access.editable_bonds(author),
    model.bonds.map(bond => BondRow {
      card_id,
      from_atom: min(bond.from, bond.to),
      to_atom: max(bond.from, bond.to),
      bond_order: bond.order,
    }),
  )
}

pub fn replace_all(author: Author, edit tx: Tx, card_id: Int, model: Molecule) {
  proved require model.is_connected()

  // The bonds go with their atoms.
  tx.execute("delete from {access.editable_atoms(author)} where card_id = {card_id}")
  insert(author, edit tx, card_id, model)
}
