// None of these rules holds today. Each is a migration that has run, so it has to stay in
// database.stet's list, unedited, and a later step there drops it.
import server/db_rules

// This needed all of a lesson's models at once. `published_stages_fit_kit` replaced it.
pub const published_lesson_fits_kit = db_rules.always(
  "published_lesson_fits_kit",
  "lesson",
  """
    not is_published or not exists (
      select 1
      from lesson_card
        join card on card.id = lesson_card.card_id
        join kit on kit.id = lesson.kit_id
        cross join jsonb_each_text(card.pieces) need
      where lesson_card.lesson_id = lesson.id
      group by kit.id, need.key
      having sum(lesson_card.copies * need.value::bigint)
        > coalesce((kit.pieces ->> need.key)::bigint, 0))
    """,
)

// This checked a lesson again for each entry of a changed card. `published_lesson_has_pieces`
// replaced it.
pub const published_stages_fit_kit = db_rules.always(
  "published_stages_fit_kit",
  "lesson",
  """
    not is_published or not exists (
      select 1
      from (
        select spans.piece,
          sum(sum(move.count)) over (partition by spans.piece order by move.stage) as in_use
        from (
          select need.key as piece, lesson_card.stage, lesson_card.until,
            sum(lesson_card.copies * need.value::bigint) as count
          from lesson_card
            join card on card.id = lesson_card.card_id
            cross join jsonb_each_text(card.pieces) need
          where lesson_card.lesson_id = lesson.id
          group by need.key, lesson_card.stage, lesson_card.until
        ) spans
          cross join lateral (
            values (spans.stage, spans.count), (spans.until + 1, -spans.count)
          ) move (stage, count)
        group by spans.piece, move.stage
      ) totals
        join kit on kit.id = lesson.kit_id
      where totals.in_use > coalesce((kit.pieces ->> totals.piece)::bigint, 0))
    """,
)

// This was slow in the same way. `published_lesson_balances` replaced it.
pub const published_reactions_balance = db_rules.always(
  "published_reactions_balance",
  "lesson",
  """
    not is_published or cardinality(reactions) = 0 or not exists (
      select 1
      from lesson_card
        join card on card.id = lesson_card.card_id
        cross join jsonb_each_text(card.pieces) need
        cross join lateral (
          values (lesson_card.stage, lesson_card.copies),
            (lesson_card.until + 1, -lesson_card.copies)
        ) move (stage, copies)
      where lesson_card.lesson_id = lesson.id and move.stage = any(lesson.reactions)
      group by move.stage, split_part(need.key, '_', 1)
      having sum(move.copies * need.value::bigint) <> 0)
    """,
)
