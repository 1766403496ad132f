// The inputs that several modules' routes take.
import json { Json }
import server/owned
import ./pieces { Counts }

pub type Name = Text
  where 1 <= it.char_count() <= 200 and not it.is_blank(),
    "must have 1 to 200 characters, and not be blank"

// Reads a list's `after` and `limit` from the query string.
pub type Paging = owned.Wanted<100>

pub data NewKit is Json { name: Name, pieces: Counts }
