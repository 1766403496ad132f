// Which lessons use which cards. A lesson uses a card if any of its entries names it.
import sql { Row }
import server/db { Tx }
import ./access { Cards, Lessons }

// Returns those of the lessons that use the card.
pub fn lessons_using(card_id: Int, among: sql.Rows<Lessons>) -> sql.Rows<Lessons> {
  among.where(
    "id in (select lesson_card.lesson_id from {access.lesson_cards()} where lesson_card.card_id = {card_id})"
  )
}

// Returns the cards that none of the lessons uses.
pub fn unused_cards(among: sql.Rows<Lessons>) -> sql.Rows<Cards> {
  access.cards().where("""
    not exists (
      select 1 from {access.lesson_cards()} join {among} on lesson.id = lesson_card.lesson_id
      where lesson_card.card_id = card.id)
    """)
}

data CountRow is Row { card_id: Int, lessons: Int }

// Returns how many of the lessons use each of the cards, by its id. One statement counts them all,
// since a subquery for each card took ten times as long over a page.
pub fn lesson_counts(edit tx: Tx, card_ids: [Int], among: sql.Rows<Lessons>) -> Map<Int, Int> {
  rows = tx.all<CountRow>("""
    select card_id, count(distinct lesson_id) as lessons
    from {access.lesson_cards()} join {among} on lesson.id = lesson_card.lesson_id
    where card_id = any({card_ids}) group by card_id
    """)

  var counts = Map.of(card_ids, id => (id, 0))
  for row in rows { counts[row.card_id] = row.lessons }
  counts
}
