# Notes

## Rules that must always hold
1. No atom has more bonds than its piece has sockets.
2. Every bond joins two different atoms on the same card.
3. A card's steps place each piece exactly once, and no step is empty.
4. A join or a cut adds and removes only hydrogen, apart from the group that's cut away, and leaves the cards that it copies as they were.
5. No stage of a published lesson needs more pieces than its kit contains, and each of its reactions balances. That holds whatever is edited or published, even by two authors at once.
6. A kit with exactly a lesson's `needs` gets through every stage, and one with fewer of any piece doesn't. A teacher is told that their kit can build a lesson exactly when it can.
7. A saved lesson's reactions change only when a save sends `reactions`.
8. Only authors change cards, kits and lessons.
9. Only authors see a draft lesson, or can tell which cards it uses. Lessons are numbered in sequence, so a gap shows a teacher that one is a draft or was deleted, but not which.
10. Nobody else sees or changes a teacher's own kits, or can tell that they exist. The one way round this is for an admin to ask for that account's token and use it, which ends the teacher's own.
11. An account has at most one token that works.
12. A card's `lesson_count` is the number of lessons that `GET /lessons?card=` lists for the same caller, over all pages, and an author can delete the card exactly when theirs is 0. This speaks of the time when the reply was made, since a write that's repeated under its `Idempotency-Key` gets its first reply.
13. A valid edit to a card is saved, within the known limit that README.md gives. It's about as quick whether its lessons list it many times or list it once among as many other cards.

## Other rules
**Cards**
- The pieces are a fixed list, so a new one needs a new build, with a migration.
- A double or triple bond takes that many sockets at each end.
- A drawing may leave sockets open, and is kept as drawn. A join or a cut fills every open socket of its result with hydrogen, even far from the chosen atoms.
- A join uses an atom's open sockets before it takes off any hydrogens. So choose the atom that a hydrogen is on, and not the hydrogen.
- After a join or a cut, the atoms and steps are renumbered from 1, with the first card's before the second's, and new hydrogens last. A step that's left empty is dropped.
- A step's instructions are written by the service, and authors can't add words to them. A step may take a piece that's only connected in a later one.
- A card made by a join or a cut doesn't follow later edits to its sources. A lesson always uses its cards as they are now, and earlier revisions aren't kept.
- Every edit to a card raises its revision, even a new name. A request that names any other revision than the current one is refused.
- Teachers see every card as soon as it's saved.

**Lessons and kits**
- Any author may edit any card, kit or lesson, and the later save of a kit or a lesson wins.
- A draft may need more than its kit has, and a teacher's own kit never holds up an edit.
- One piece never stands in for another in a kit, even of the same element. The links between atoms aren't counted: a kit is taken to have enough.
- A card that a lesson lists twice is built twice.
- Saving a lesson replaces all of its entries, so a `stage` or `until` that's left out goes back to its default. A null for one of them, or for `reactions`, gets 400.
- A lesson's body is checked before anything is saved. So `bad_stages` comes first, then `no_such_kit`, then `no_such_card`, and then the 404 for a lesson that doesn't exist.
- An `unbalanced` refusal names the lowest-numbered lesson that wouldn't balance, its first such stage, and one element.
- A teacher's kit is compared with every published lesson, whichever kit it was written for.
- A teacher's kit gets a random id of up to 15 digits, so that it says nothing about other people's kits. Their kits are listed oldest first.

**Filters**
- A `?card=` that names no card gives an empty list. One that isn't a whole number of 64 bits gets 400.
- An empty value gets 400 in `GET /lessons?card=` and `GET /cards?unused=`. In `GET /my-kits/:id/lessons?card=`, it's the same as no `card`.

**Accounts and limits**
- Accounts can't be listed, deleted or given another role. To lock one out, an admin asks for its new token and throws that away. Its kits stay.
- An account may send each copy of the server 1,000 requests an hour that add, edit or delete its own kits, and more get 429. The maker's cards, kits and lessons have no such limit.
- The limits are 2,000 atoms on a card, 100 entries in a lesson, 1,000 copies in an entry, a million of a piece in a kit, 200 kits of one's own, and 200 characters in a name or a title.
- No other program writes the database.
