// Refuses a change that would leave a published lesson short of pieces. A handler makes its change
// first and then calls one of these, whose failure rolls it back. If a handler forgets, the rule in
// database.stet still stops the commit, but can't tell the author what's missing.
import error
import json
import sql { Row }
import server/db { Tx }
import ./access { Lessons }
import ./pieces { Counts }
import ./plans
import ./supply

pub fn check_lesson(edit tx: Tx, id: Int) {
  check_all(edit tx, access.published_lessons().where("id = {id}"))
}

pub fn check_lessons_of_kit(edit tx: Tx, kit_id: Int) {
  check_all(edit tx, access.published_lessons().where("kit_id = {kit_id}"))
}

pub fn check_lessons_of_card(edit tx: Tx, card_id: Int) { check_all(edit tx, using_card(card_id)) }

pub fn using_card(card_id: Int) -> sql.Rows<Lessons> {
  access.published_lessons().where(
    "id in (select lesson_card.lesson_id from {access.lesson_cards()} where lesson_card.card_id = {card_id})"
  )
}

data LessonWithKit is Row { id: Int, kit_pieces: json.AsText<Counts> }

// The plans are read in batches, so that a kit with many lessons doesn't take much memory.
fn check_all(edit tx: Tx, lessons: sql.Rows<Lessons>) {
  affected = tx.all<LessonWithKit>("""
    select lesson.id, kit.pieces as kit_pieces
    from {lessons} join {access.kits()} on kit.id = lesson.kit_id order by lesson.id
    """)

  for batch in affected.chunks(100) {
    plan_of = plans.load_all(edit tx, batch.map(lesson => lesson.id))
    for lesson in batch {
      for piece, count in supply.missing(plan_of[lesson.id].builds, lesson.kit_pieces.value) {
        fail error.conflict(
          "published lesson {lesson.id} would need {count} more {piece} than its kit contains",
          "kit_too_small",
        )
      }
    }
  }
}
