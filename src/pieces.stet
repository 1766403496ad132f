// The pieces that the maker sells. Each stands for one atom, and has a socket for each bond.
import json { Json }

pub table Element | symbol: Literal {
  hydrogen        | "H"
  boron           | "B"
  carbon          | "C"
  nitrogen        | "N"
  oxygen          | "O"
  fluorine        | "F"
  silicon         | "Si"
  phosphorus      | "P"
  sulfur          | "S"
  chlorine        | "Cl"
  bromine         | "Br"
  iodine          | "I"
}

// An element is written as its symbol.
pub Element is Shown, FromText {
  fn text(self) -> Text { "{@symbol}" }
  fn read(text: Str) -> Element? { Element.all.first_where(element => element.text() == text) }
}

// Cards and kits are stored under these names. So don't rename or remove one, or take sockets from
// it. A new one also has to be added to the database's rule `bonds_fit_sockets`, and its name
// has to be its element's, up to any underscore, for `published_lesson_balances`.
pub table Piece | element: Element | sockets: Int {
  hydrogen      | :hydrogen        | 1
  boron         | :boron           | 3
  carbon        | :carbon          | 4
  nitrogen      | :nitrogen        | 3
  nitrogen_4    | :nitrogen        | 4
  oxygen        | :oxygen          | 2
  fluorine      | :fluorine        | 1
  silicon       | :silicon         | 4
  phosphorus    | :phosphorus      | 3
  phosphorus_5  | :phosphorus      | 5
  sulfur        | :sulfur          | 2
  sulfur_4      | :sulfur          | 4
  sulfur_6      | :sulfur          | 6
  chlorine      | :chlorine        | 1
  bromine       | :bromine         | 1
  iodine        | :iodine          | 1
}

// The database's rule takes a piece's element from its name.
expect Piece.all.all(piece => piece.name.cut('_').0 == piece.element.name)

// As text, a piece can be a key in a JSON object.
pub Piece is Shown, FromText {
  misfit = "must be one of the pieces that GET /pieces lists"
  fn text(self) -> Text { copy @name }
  fn read(text: Str) -> Piece? { Piece.from_name(text) }
}

// How many there are of each piece. The limit is far above any kit's.
pub type Count = Int where 0 <= it <= 1_000_000
pub type Counts = Map<Piece, Count>

pub data Listing is Json { piece: Piece, element: Element, sockets: Int }

pub fn catalog() -> List<Listing> {
  Piece.all.map(piece => Listing { piece, element: piece.element, sockets: piece.sockets })
}

expect json.encode(Map.of_pairs([(Piece.carbon, 1)])) == `{"carbon":1}`
