// A lesson's plan is the cards that it builds. Its needs are never stored, and are always worked
// out from those cards as they are now.
import json
import sql { Row }
import server/db { Tx }
import ./access { Author }
import ./pieces { Counts }
import ./schedule { Entry, Schedule }
import ./supply { Build, Copies, Stage }

// A plan has a Build for each of its lesson's entries, in their order.
pub type Plan = List<Build>

pub data EntryRow is Row {
  lesson_id: Int,
  position: Int,
  card_id: Int,
  copies: Copies,
  stage: Stage,
  until: Stage,
} where stage <= until

pub data LoadedRow is Row { entry: EntryRow, pieces: json.AsText<Counts> }

// Every copy of every card that these rows give a lesson, and nothing of another's.
pub spec fn builds_in(rows: [LoadedRow], lesson_id: Int) -> [Build] {
  rows.filter(row => row.entry.lesson_id == lesson_id).map(row => Build {
    card: row.entry.card_id,
    pieces: row.pieces.value,
    copies: row.entry.copies,
    stage: row.entry.stage,
    until: row.entry.until,
  })
}

pub spec fn add_up(plans: Map<Int, Plan>, rows: [LoadedRow]) -> Bool {
  every id, plan in plans { identical(plan[..], builds_in(rows, id)) }
}

// Returns a plan for each of the lessons, by its id.
pub fn load_all(edit tx: Tx, lesson_ids: [Int]) -> Map<Int, Plan> {
  claim if succeeds {
    any read_rows(_, asked) returned rows { asked == lesson_ids and add_up(result, rows) }
  }

  by_lesson(lesson_ids, read_rows(edit tx, lesson_ids))
}

// The proofs stop here. That this finds all of the lessons' cards is only tested.
pub fn read_rows(edit tx: Tx, lesson_ids: [Int]) -> List<LoadedRow> {
  tx.all<LoadedRow>("""
    select lesson_card.*, card.pieces
    from {access.lesson_cards()} join {access.cards()} on card.id = lesson_card.card_id
    where lesson_id = any({lesson_ids}) order by lesson_id, position
    """)
}

fn by_lesson(lesson_ids: [Int], rows: [LoadedRow]) -> Map<Int, Plan> {
  claim add_up(result, rows)

  var plans = Map.of(lesson_ids, id => (id, Plan()))
  for at, row in rows {
    invariant add_up(plans, rows[..at])

    EntryRow { lesson_id, card_id, copies, stage, until, .. } = row.entry
    plans[lesson_id].push(Build { card: card_id, pieces: row.pieces.value, copies, stage, until })
  }

  plans
}

pub fn save(author: Author, edit tx: Tx, lesson_id: Int, schedule: Schedule) {
  rows = access.editable_lesson_cards(author)
  tx.execute("delete from {rows} where lesson_id = {lesson_id}")
  _ = tx.insert_all(rows, List.filled_by(schedule.entries.size, position => {
    Entry { card, copies, stage, until } = schedule.entries[position]
    EntryRow { lesson_id, position, card_id: card, copies, stage, until }
  }))
}
