// Refuses a change that would leave a published lesson short of pieces, or with a reaction that
// doesn't balance. A handler makes its change first and then calls one of these, whose failure
// rolls it back. If a handler forgets, the rules in database.stet still stop the commit, but can't
// tell the author what's wrong.
import error
import json
import sql { Row }
import server/db { Tx }
import ./access { Lessons }
import ./balance
import ./pieces { Counts, Element, Piece }
import ./plans
import ./supply { Stage }
import ./usage

pub fn check_lesson(edit tx: Tx, id: Int) {
  claim if succeeds { check_all returned _ }

  check_all(edit tx, access.published_lessons().where("id = {id}"))
}

pub fn check_lessons_of_kit(edit tx: Tx, kit_id: Int) {
  claim if succeeds { check_all returned _ }

  check_all(edit tx, access.published_lessons().where("kit_id = {kit_id}"))
}

pub fn check_lessons_of_card(edit tx: Tx, card_id: Int) {
  claim if succeeds { check_all returned _ }

  check_all(edit tx, usage.lessons_using(card_id, access.published_lessons()))
}

data LessonWithKit is Row { id: Int, kit_pieces: json.AsText<Counts>, reactions: List<Stage> }

// The lesson's cards have been read, and its kit is enough for them.
spec fn was_seen_to_fit(lesson: LessonWithKit) -> Bool {
  any plans.read_rows(_, ids) returned rows {
    ids.has(lesson.id) and supply.fits(plans.builds_in(rows, lesson.id), lesson.kit_pieces.value)
  }
}

// The lesson's cards have been read, and each of its reactions balances.
spec fn was_seen_to_balance(lesson: LessonWithKit) -> Bool {
  lesson.reactions.is_empty() or any plans.read_rows(_, ids) returned rows {
    ids.has(lesson.id) and every stage in lesson.reactions {
      balance.balances(plans.builds_in(rows, lesson.id), stage)
    }
  }
}

spec fn is_among(batches: [[LessonWithKit]], lesson: LessonWithKit) -> Bool {
  any batch in batches {
    any other in batch { identical(other, lesson) }
  }
}

// Lessons' plans are read this many at a time, so that a kit with many doesn't take much memory.
const batch_size = 100

fn check_all(edit tx: Tx, lessons: sql.Rows<Lessons>) {
  // It only passes if every lesson that it finds fits its kit, and balances.
  claim if succeeds {
    any Tx.all<LessonWithKit>(_, _) returned found {
      every lesson in found { was_seen_to_fit(lesson) and was_seen_to_balance(lesson) }
    }
  }

  // If any of them is short of pieces, that's the refusal, whichever one doesn't balance.
  claim before check_reactions(_, _) {
    any Tx.all<LessonWithKit>(_, _) returned found {
      every lesson in found { was_seen_to_fit(lesson) }
    }
  }

  affected = tx.all<LessonWithKit>("""
    select lesson.id, lesson.reactions, kit.pieces as kit_pieces
    from {lessons} join {access.kits()} on kit.id = lesson.kit_id order by lesson.id
    """)

  for batch in affected.chunks(batch_size) {
    invariant every lesson in affected {
      was_seen_to_fit(lesson) or is_among(_rest.remaining(), lesson)
    }

    check_kits(edit tx, batch)
  }

  with_reactions = affected.filter(lesson => not lesson.reactions.is_empty())
  for batch in with_reactions.chunks(batch_size) {
    invariant every lesson in with_reactions {
      was_seen_to_balance(lesson) or is_among(_rest.remaining(), lesson)
    }

    check_reactions(edit tx, batch)
  }
}

fn check_kits(edit tx: Tx, batch: [LessonWithKit]) {
  claim if succeeds {
    every lesson in batch { was_seen_to_fit(lesson) }
  }

  // A refusal names a lesson that really is short, and by how much.
  claim before shortage(id, piece, count) {
    count > 0 and any plans.read_rows(_, _) returned rows {
      any lesson in batch {
        lesson.id == id
          and supply.is_short_by(plans.builds_in(rows, id), lesson.kit_pieces.value, piece, count)
      }
    }
  }

  plan_of = plans.load_all(edit tx, batch.map(lesson => lesson.id))
  for lesson in batch {
    for piece, count in supply.missing(plan_of[lesson.id], lesson.kit_pieces.value) {
      fail shortage(lesson.id, piece, count)
    }
  }
}

fn shortage(lesson_id: Int, piece: Piece, count: Int) -> error.Error {
  error.conflict(
    "published lesson {lesson_id} would need {count} more {piece} than its kit contains",
    "kit_too_small",
  )
}

fn check_reactions(edit tx: Tx, batch: [LessonWithKit]) {
  claim if succeeds {
    every lesson in batch { was_seen_to_balance(lesson) }
  }

  // A refusal names a reaction that really doesn't balance, and by how much.
  claim before imbalance(id, stage, element, count) {
    count != 0 and any plans.read_rows(_, _) returned rows {
      any lesson in batch {
        lesson.id == id
          and lesson.reactions.has(stage)
          and count == balance.surplus(plans.builds_in(rows, id), stage, element)
      }
    }
  }

  plan_of = plans.load_all(edit tx, batch.map(lesson => lesson.id))
  for at, lesson in batch {
    invariant every earlier in batch[..at] { was_seen_to_balance(earlier) }

    for done, stage in lesson.reactions {
      invariant every earlier in lesson.reactions[..done] {
        balance.balances(plan_of[lesson.id], earlier)
      }

      for element, count in balance.unbalanced(plan_of[lesson.id], stage) {
        fail imbalance(lesson.id, stage, element, count)
      }
    }
  }
}

fn imbalance(lesson_id: Int, stage: Stage, element: Element, surplus: Int) -> error.Error {
  more_or_fewer: Literal = if surplus > 0 { "more" } else { "fewer" }
  error.conflict(
    "stage {stage} of published lesson {lesson_id} would build {surplus.abs()} {more_or_fewer} {element} than it takes apart",
    "unbalanced",
  )
}
