// The pieces that the maker sells. Each stands for one atom, and has a socket for each bond.
import json { Json }

// Cards and kits are stored under these names. So don't rename or remove one, or take sockets from
// it. A new one also has to be added to the database's rule `bonds_fit_sockets`, and its name
// has to be its element's, up to any underscore, for `published_lesson_balances`.
pub table Piece | element: Str | sockets: Int {
  hydrogen      | "H"          | 1
  boron         | "B"          | 3
  carbon        | "C"          | 4
  nitrogen      | "N"          | 3
  nitrogen_4    | "N"          | 4
  oxygen        | "O"          | 2
  fluorine      | "F"          | 1
  silicon       | "Si"         | 4
  phosphorus    | "P"          | 3
  phosphorus_5  | "P"          | 5
  sulfur        | "S"          | 2
  sulfur_4      | "S"          | 4
  sulfur_6      | "S"          | 6
  chlorine      | "Cl"         | 1
  bromine       | "Br"         | 1
  iodine        | "I"          | 1
}

// As text, a piece can be a key in a JSON object.
pub Piece is Shown, FromText {
  misfit = "must be one of the pieces that GET /pieces lists"
  fn text(self) -> Text { copy @name }
  fn read(text: Str) -> Piece? { Piece.from_name(text) }
}

// How many there are of each piece. The limit is far above any kit's.
pub type Count = Int where 0 <= it <= 1_000_000
pub type Counts = Map<Piece, Count>

pub data Listing is Json { piece: Piece, element: Text, sockets: Int }

pub fn catalog() -> List<Listing> {
  Piece.all.map(piece => Listing { piece, element: piece.element, sockets: piece.sockets })
}

expect json.encode(Map.of_pairs([(Piece.carbon, 1)])) == `{"carbon":1}`
