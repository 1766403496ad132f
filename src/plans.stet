// A lesson's plan is the cards that it builds. Its needs are never stored, and are always worked
// out from those cards as they are now.
import json
import sql { Row }
import server/db { Tx }
import ./access { Author }
import ./pieces { Counts, Piece }
import ./schedule { Entry, Schedule }
import ./supply { Build, Copies, Stage }

pub type Plan { pub readonly entries: List<Entry> = [], pub readonly builds: List<Build> = [] }

pub data EntryRow is Row {
  lesson_id: Int,
  position: Int,
  card_id: Int,
  copies: Copies,
  stage: Stage,
  until: Stage,
}

pub data LoadedRow is Row { entry: EntryRow, pieces: json.AsText<Counts> }

// How many of a piece a lesson takes, over every copy of every card that these rows give it.
pub spec fn need(rows: [LoadedRow], lesson_id: Int, piece: Piece) -> Int {
  rows.sum(row => if row.entry.lesson_id == lesson_id {
    row.entry.copies * (row.pieces.value.get(piece) else 0)
  } else {
    0
  })
}

pub spec fn fits(rows: [LoadedRow], lesson_id: Int, kit: Counts) -> Bool {
  every piece: Piece { need(rows, lesson_id, piece) <= (kit.get(piece) else 0) }
}

// Each plan has all that the rows give its lesson, and nothing of another's.
pub spec fn add_up(plans: Map<Int, Plan>, rows: [LoadedRow]) -> Bool {
  every id, plan in plans {
    every piece: Piece { supply.total(plan.builds, piece) == need(rows, id, piece) }
  }
}

// Returns a plan for each of the lessons, by its id.
pub fn load_all(edit tx: Tx, lesson_ids: [Int]) -> Map<Int, Plan> {
  claim if succeeds {
    any read_rows(_, asked) returned rows { asked == lesson_ids and add_up(result, rows) }
  }

  by_lesson(lesson_ids, read_rows(edit tx, lesson_ids))
}

// The proofs stop here. That this finds all of the lessons' cards is only tested.
pub fn read_rows(edit tx: Tx, lesson_ids: [Int]) -> List<LoadedRow> {
  tx.all<LoadedRow>("""
    select lesson_card.*, card.pieces
    from {access.lesson_cards()} join {access.cards()} on card.id = lesson_card.card_id
    where lesson_id = any({lesson_ids}) order by lesson_id, position
    """)
}

fn by_lesson(lesson_ids: [Int], rows: [LoadedRow]) -> Map<Int, Plan> {
  claim add_up(result, rows)

  var plans = Map.of(lesson_ids, id => (id, Plan {}))
  for at, row in rows {
    invariant add_up(plans, rows[..at])

    edit plan = plans[row.entry.lesson_id]
    EntryRow { card_id, copies, stage, until, .. } = row.entry
    plan.entries.push(Entry { card: card_id, copies, stage, until })
    plan.builds.push(Build { pieces: row.pieces.value, copies })
  }

  plans
}

pub fn save(author: Author, edit tx: Tx, lesson_id: Int, schedule: Schedule) {
  rows = access.editable_lesson_cards(author)
  tx.execute("delete from {rows} where lesson_id = {lesson_id}")
  _ = tx.insert_all(rows, List.filled_by(schedule.entries.size, position => {
    Entry { card, copies, stage, until } = schedule.entries[position]
    EntryRow { lesson_id, position, card_id: card, copies, stage, until }
  }))
}
