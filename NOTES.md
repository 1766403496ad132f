# Notes

## Open questions about the spec
- **Are a lesson's models built at the same time?** We assume so, and add up the pieces of all its cards. If pupils take one model apart before the next, this asks for more than they need, but never for less.
- **Are the links between atoms counted as pieces?** We assume not: the spec speaks only of atoms' pieces, so a kit is taken to have enough links.
- **May a card leave a socket open?** A card that an author draws may, and is kept as drawn. A join or a cut fills every open socket of its result with hydrogen, even far from the chosen atoms.
- **Which pieces does the maker sell?** The spec has no list, so the program has a fixed one, of the usual classroom pieces. A new piece needs a new build, with a migration.
- **May teachers tell how many lessons have been drafted?** We assume so. Lessons are numbered in sequence, so a gap shows that one is a draft or was deleted. It doesn't show which, or anything about it.
- **Who stops an admin from signing in as a teacher?** Nobody. An admin can hand out any account's token and use it, and then sees that account's kits. The teacher would notice, since their own token stops working. To prevent it, teachers would have to sign in by something that admins never see, such as a school's own login.
- **May one author overwrite another's edit to a kit or a lesson?** We assume so: the later save wins, as long as published lessons still fit. The alternative is a `revision`, as cards have, which every `PUT` would have to send.
- **How does an account end?** The spec has no accounts, so they can't be listed, deleted or given another role. To lock one out, an admin asks for its new token and throws that away. Its kits stay.
- **How often may a teacher save?** The spec sets no limit, but without one a teacher can fill the disk. So an account may send each copy of the server 1,000 requests an hour that add, edit or delete its own kits, and more get 429. Authors are trusted, so the maker's cards, kits and lessons have no such limit.

## Rules that must always hold
1. No atom has more bonds than its piece has sockets.
2. Every bond joins two different atoms on the same card.
3. A card's steps place each piece exactly once, and no step is empty.
4. A join or a cut adds and removes only hydrogen, apart from the group that's cut away, and leaves the cards that it copies as they were.
5. A published lesson never needs more pieces than its kit contains.
6. A teacher is told that their kit can build a lesson exactly when it can.
7. Only authors change cards, kits and lessons, and nobody else sees or changes a teacher's own kits, or can tell that they exist, unless an admin signs in as that teacher (above).
8. Only authors see a draft lesson.
9. An account has at most one token that works.

## Other rules
- A card is one connected molecule, with at most one bond between two atoms. A double or triple bond takes that many sockets at each end.
- A join uses an atom's open sockets first, and then takes off its highest-numbered hydrogens. If that isn't enough, it's refused. So choose the atom that a hydrogen is on, and not the hydrogen.
- A cut breaks one bond, so a bond in a ring can't be cut.
- After a join or a cut, the atoms and steps that remain keep their order and are renumbered from 1, with the first card's before the second's. A new hydrogen is numbered last, and placed in the same step as the atom that it's on. A step that's left empty is dropped.
- A step's instructions are written by the service, and authors can't add words to them. A step may take a piece that's only connected in a later one.
- A card made by a join or a cut doesn't follow later edits to its sources. A lesson always uses its cards as they are now, and earlier revisions aren't kept.
- Every edit to a card raises its revision, even a new name. A request that names any other revision than the current one is refused.
- Any author may edit any card, kit or lesson. Teachers see every card as soon as it's saved.
- "An edit" includes one to a kit or to a published lesson, and publishing. A draft may need more than its kit has, and a teacher's own kit never holds up an edit.
- One piece never stands in for another, even of the same element. A card that a lesson lists twice is built twice.
- A teacher's kit is compared with every published lesson, whichever kit it was written for. Not even an admin can list another account's kits. A `?card=` that names no card gives an empty list, as one that no lesson uses does.
- A teacher's kit gets a random id of up to 15 digits, so that it says nothing about other people's kits. Kits that were given an id in sequence keep it. They're listed oldest first.
- The limits are 2,000 atoms on a card, 100 cards in a lesson, 1,000 copies of each, a million of a piece in a kit, 200 kits of one's own, and 200 characters in a name.
