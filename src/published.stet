// Refuses a change that would leave a published lesson short of pieces. A handler makes its change
// first and then calls one of these, whose failure rolls it back. If a handler forgets, the rule in
// database.stet still stops the commit, but can't tell the author what's missing.
import error
import json
import sql { Row }
import server/db { Tx }
import ./access { Lessons }
import ./pieces { Counts, Piece }
import ./plans
import ./supply

pub fn check_lesson(edit tx: Tx, id: Int) {
  claim if succeeds { check_all returned _ }

  check_all(edit tx, access.published_lessons().where("id = {id}"))
}

pub fn check_lessons_of_kit(edit tx: Tx, kit_id: Int) {
  claim if succeeds { check_all returned _ }

  check_all(edit tx, access.published_lessons().where("kit_id = {kit_id}"))
}

pub fn check_lessons_of_card(edit tx: Tx, card_id: Int) {
  claim if succeeds { check_all returned _ }

  check_all(edit tx, using_card(card_id))
}

pub fn using_card(card_id: Int) -> sql.Rows<Lessons> {
  access.published_lessons().where(
    "id in (select lesson_card.lesson_id from {access.lesson_cards()} where lesson_card.card_id = {card_id})"
  )
}

data LessonWithKit is Row { id: Int, kit_pieces: json.AsText<Counts> }

// The lesson's cards have been read, and its kit is enough for them.
spec fn was_seen_to_fit(lesson: LessonWithKit) -> Bool {
  any plans.read_rows(_, ids) returned rows {
    ids.has(lesson.id) and supply.fits(plans.builds_in(rows, lesson.id), lesson.kit_pieces.value)
  }
}

// The plans are read in batches, so that a kit with many lessons doesn't take much memory.
fn check_all(edit tx: Tx, lessons: sql.Rows<Lessons>) {
  // It only passes if every lesson that it finds fits its kit.
  claim if succeeds {
    any Tx.all<LessonWithKit>(_, _) returned found {
      every lesson in found { was_seen_to_fit(lesson) }
    }
  }

  affected = tx.all<LessonWithKit>("""
    select lesson.id, kit.pieces as kit_pieces
    from {lessons} join {access.kits()} on kit.id = lesson.kit_id order by lesson.id
    """)

  for batch in affected.chunks(100) {
    invariant every lesson in affected {
      was_seen_to_fit(lesson) or _rest.remaining().any(later => later.has(lesson))
    }

    check_batch(edit tx, batch)
  }
}

fn check_batch(edit tx: Tx, batch: [LessonWithKit]) {
  claim if succeeds {
    every lesson in batch { was_seen_to_fit(lesson) }
  }

  // A refusal names a lesson that really is short, and by how much.
  claim before refusal(id, piece, count) {
    count > 0 and any plans.read_rows(_, _) returned rows {
      any lesson in batch {
        lesson.id == id
          and supply.is_short_by(plans.builds_in(rows, id), lesson.kit_pieces.value, piece, count)
      }
    }
  }

  plan_of = plans.load_all(edit tx, batch.map(lesson => lesson.id))
  for lesson in batch {
    for piece, count in supply.missing(plan_of[lesson.id].builds, lesson.kit_pieces.value) {
      fail refusal(lesson.id, piece, count)
    }
  }
}

fn refusal(lesson_id: Int, piece: Piece, count: Int) -> error.Error {
  error.conflict(
    "published lesson {lesson_id} would need {count} more {piece} than its kit contains",
    "kit_too_small",
  )
}
