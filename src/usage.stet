// Which lessons use which cards. A lesson uses a card if any of its entries names it.
import sql
import ./access { Lessons }

// Returns those of the lessons that use the card.
pub fn lessons_using(card_id: Int, among: sql.Rows<Lessons>) -> sql.Rows<Lessons> {
  among.where(
    "id in (select lesson_card.lesson_id from {access.lesson_cards()} where lesson_card.card_id = {card_id})"
  )
}
