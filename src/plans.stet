// A lesson's plan is the cards that it builds. Its needs are never stored, and are always worked
// out from those cards as they are now.
import json { Json }
import sql { Row }
import server/db { Tx }
import ./access { Author }
import ./pieces { Counts }
import ./supply { Build, Copies }

pub data Entry is Json { card: Int, copies: Copies = 1 }

pub type Plan { pub readonly entries: List<Entry> = [], pub readonly builds: List<Build> = [] }

data EntryRow is Row { lesson_id: Int, position: Int, card_id: Int, copies: Copies }
data LoadedRow is Row { entry: EntryRow, pieces: json.AsText<Counts> }

// Returns a plan for each of the lessons, by its id.
pub fn load_all(edit tx: Tx, lesson_ids: [Int]) -> Map<Int, Plan> {
  rows = tx.all<LoadedRow>("""
    select lesson_card.*, card.pieces
    from {access.lesson_cards()} join {access.cards()} on card.id = lesson_card.card_id
    where lesson_id = any({lesson_ids}) order by lesson_id, position
    """)

  var plans = Map.of(lesson_ids, id => (id, Plan {}))
  for row in rows {
    edit plan = plans[row.entry.lesson_id]
    plan.entries.push(Entry { card: row.entry.card_id, copies: row.entry.copies })
    plan.builds.push(Build { pieces: row.pieces.value, copies: row.entry.copies })
  }

  plans
}

pub fn save(author: Author, edit tx: Tx, lesson_id: Int, entries: [Entry]) {
  rows = access.editable_lesson_cards(author)
  tx.execute("delete from {rows} where lesson_id = {lesson_id}")
  _ = tx.insert_all(rows, List.filled_by(entries.size, position => {
    EntryRow {
      lesson_id,
      position,
      card_id: entries[position].card,
      copies: entries[position].copies,
    }
  }))
}
