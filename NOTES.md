# Notes

## Open questions about the spec
- Should there be a limit on how many published lessons use one card? An edit checks them all, and a request has 30 s. With 3,000 lessons of the largest size it took 17 to 19 s, whether or not they repeated the card. So rule 14 would probably stop holding at about 5,000 of those.

## Rules that must always hold
1. No atom has more bonds than its piece has sockets.
2. Every bond joins two different atoms on the same card.
3. A card's steps place each piece exactly once, and no step is empty.
4. A join or a cut adds and removes only hydrogen, apart from the group that's cut away, and leaves the cards that it copies as they were.
5. No stage of a published lesson needs more pieces than its kit contains.
6. A teacher is told that their kit can build a lesson exactly when it can.
7. Only authors change cards, kits and lessons, and nobody else sees or changes a teacher's own kits, or can tell that they exist, unless an admin signs in as that teacher (below).
8. Only authors see a draft lesson, or can tell which cards it uses.
9. An account has at most one token that works.
10. A kit with exactly a lesson's `needs` gets through every stage, and one with fewer of any piece doesn't.
11. Every reaction in a published lesson balances, whatever is edited, even by two authors at once.
12. The `lesson_count` that someone is shown for a card is the number of lessons that `GET /lessons?card=` lists for them, over all pages.
13. An author can delete a card exactly when they're shown a `lesson_count` of 0.
14. A valid edit to a card is saved, and is about as quick whether its lessons list it many times or list it once among as many other cards.
15. A saved lesson's reactions change only when a save sends `reactions`.

## Other rules
- A card is one connected molecule, with at most one bond between two atoms. A double or triple bond takes that many sockets at each end.
- A drawing may leave sockets open, and is kept as drawn. A join or a cut fills every open socket of its result with hydrogen, even far from the chosen atoms.
- The pieces are a fixed list, so a new one needs a new build, with a migration. The links between atoms aren't counted: a kit is taken to have enough.
- A join uses an atom's open sockets first, and then takes off its highest-numbered hydrogens. If that isn't enough, it's refused. So choose the atom that a hydrogen is on, and not the hydrogen.
- A cut breaks one bond, so a bond in a ring can't be cut.
- After a join or a cut, the atoms and steps that remain keep their order and are renumbered from 1, with the first card's before the second's. A new hydrogen is numbered last, and placed in the same step as the atom that it's on. A step that's left empty is dropped.
- A step's instructions are written by the service, and authors can't add words to them. A step may take a piece that's only connected in a later one.
- A card made by a join or a cut doesn't follow later edits to its sources. A lesson always uses its cards as they are now, and earlier revisions aren't kept.
- Every edit to a card raises its revision, even a new name. A request that names any other revision than the current one is refused.
- Any author may edit any card, kit or lesson, and the later save of a kit or a lesson wins. Teachers see every card as soon as it's saved.
- "An edit" includes one to a kit or to a published lesson, and publishing. A draft may need more than its kit has, and a teacher's own kit never holds up an edit.
- One piece never stands in for another in a kit, even of the same element. A card that a lesson lists twice is built twice.
- Saving a lesson replaces all of its entries, so a `stage` or `until` that's left out goes back to its default. A null for one of them, or for `reactions`, gets 400.
- A lesson's stages are checked before its kit and cards are looked up, so `bad_stages` comes before `no_such_kit` and `no_such_card`.
- An `unbalanced` refusal names the lowest-numbered lesson that wouldn't balance, its first such stage, and one element.
- Lessons are numbered in sequence, so a gap shows a teacher that one is a draft or was deleted. It doesn't show which, or anything about it.
- A teacher's kit is compared with every published lesson, whichever kit it was written for. Not even an admin can list another account's kits. A `?card=` that names no card gives an empty list, as one that no lesson uses does.
- A `lesson_count` is of the lessons that the caller may see. So a teacher's leaves out drafts, and a card that only drafts use is among a teacher's unused cards, though it can't be deleted.
- A write that's repeated under its `Idempotency-Key` gets its first reply, with the `lesson_count` as it was then. So rules 12 and 13 speak of the time when that reply was made.
- An empty value gets 400 in `GET /lessons?card=` and `GET /cards?unused=`. So does an id that doesn't fit in 64 bits, as in any other query.
- A teacher's kit gets a random id of up to 15 digits, so that it says nothing about other people's kits. Kits that were given an id in sequence keep it. They're listed oldest first.
- An admin can hand out any account's token and use it, and then sees that account's kits. The account's own token stops working.
- Accounts can't be listed, deleted or given another role. To lock one out, an admin asks for its new token and throws that away. Its kits stay.
- An account may send each copy of the server 1,000 requests an hour that add, edit or delete its own kits, and more get 429. The maker's cards, kits and lessons have no such limit.
- No other program writes the database.
- The limits are 2,000 atoms on a card, 100 cards in a lesson, 1,000 copies of each, a million of a piece in a kit, 200 kits of one's own, and 200 characters in a name.
