# Notes

## Open questions about the spec
- **Are a lesson's models built at the same time?** We assume so, and add up the pieces of all its cards. If pupils take one model apart before the next, this asks for more than they need, but never for less.
- **Are the links between atoms counted as pieces?** We assume not: the spec speaks only of atoms' pieces, so a kit is taken to have enough links.
- **May a card leave a socket open?** A card that an author draws may, and is kept as drawn. A join or a cut fills every open socket of its result with hydrogen, even far from the chosen atoms.
- **Which pieces does the maker sell?** The spec has no list, so the program has a fixed one, of the usual classroom pieces. A new piece needs a new build.

## Rules that must always hold
1. No atom has more bonds than its piece has sockets.
2. Every bond joins two different atoms on the same card.
3. A card's steps place each piece exactly once, and no step is empty.
4. A join or a cut adds and removes only hydrogen, apart from the group that's cut away, and leaves the cards that it copies as they were.
5. A published lesson never needs more pieces than its kit contains.
6. A teacher is told that their kit can build a lesson exactly when it can.
7. Only authors change cards, kits and lessons, and nobody else sees or changes a teacher's own kits.
