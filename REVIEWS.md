# Reviews

## 2027-01-09, at a7216df
**No bug found.** All of this was tried on the built server, with Postgres.
- 10,000 random draws, joins, cuts, edits, deletes and publishes, from four callers at once. Molecules, steps, needs, refusals, teachers' verdicts, counts and paged lists all matched a separate model.
- Odd names, the largest and smallest numbers, nulls, repeated or misspelled fields, and bad filters and `after` values. None got a 500. README.md's example ran as it says.
- A teacher's kit, as a stranger, another teacher, an author and an admin. None could read or change it.
- Nine kinds of race, 60 times each, such as two cards growing while their kit shrinks, and deleting a card as a lesson takes it. Also 64 callers at once, against the quota of own kits too.
- Two copies of the server on one database, killed eight times during 3,200 writes that were retried under their keys. Nothing was lost or done twice.
- Cards of 2,000 atoms, and 6,000 published lessons that share a card and a kit. The slowest request was deleting the largest card from a nearly new database, which took about 1 s, and once 3.8 s.

### For the owner to decide
NOTES.md gives each of these as a rule, so none counts as a bug. Each was seen, and could hurt someone.
1. **A published lesson can lose its reactions without warning.** Send `PUT /lessons/:id` with a new title, the same cards and no `reactions`. It gets 200, stays published, and now has no reactions, so nothing keeps it balanced. Should leaving them out keep them?
2. **One author can undo another's work without warning.** One renames a lesson, and another then saves the copy that they had before. Both get 200, and the new title is gone. Should lessons and kits have a `revision`, as cards do?
3. **A repeated write can show a count of 0 for a card that can't be deleted.** Add a card under an `Idempotency-Key`, put it in a lesson, and send the first request again. The reply has `lesson_count` 0, but deleting the card gets 409 `in_use`. That's an exception to the rule that an author can delete a card exactly when they're shown 0. Should a repeat show the count as it is now?
4. **A join adds hydrogen far from the chosen atoms.** Draw a `nitrogen_4` bonded to a carbon, with their other sockets open, and join water to the carbon. The nitrogen gains three hydrogens, so an ion or a radical that was drawn on purpose becomes another molecule. Should only the chosen atoms be filled?
5. **An admin can read a teacher's own kits,** by asking for that account's token and using it. The teacher only sees that their own token gets 401.

## 2027-01-09, at 4ecfa5f
**One bug found.** This review looked where the last one didn't, on the built server with Postgres 15.

### Bug: a card that lessons list many times can't be edited, and trying holds up other authors
**Input.** On a new database, with nobody else calling:
1. Add a kit with 1,000,000 of every piece.
2. Draw 1,000 methane cards, and publish a lesson of one entry for each.
3. Draw a card X of 20 atoms that has all 16 pieces, as `one_of_each` does in test/largest.py.
4. Publish 100 lessons that each build X in every stage: `[{"card": X, "stage": 1}, …, {"card": X, "stage": 100}]`.
5. Send `PATCH /cards/X` with the same drawing, but with `sulfur_4` in place of its `sulfur`.

**The right answer** is 200 and revision 2, in about a second. Everything is within the limits in NOTES.md, which allows a card to be listed more than once, and every lesson still fits its kit. Editing the kit, which reaches all 1,100 lessons, takes 0.7 s. The same edit to X takes 0.5 s if each of those lessons has X and 99 other cards like it.

**What it did.** After 31 s it gave 503, "it may have been done, so check before you try again", and the card stayed at revision 1. That happened on all three tries, two of them over a minute later. During the last, another author added a draft, withdrew a methane lesson and edited a methane card. None of those involves X, but each waited 28 s. A teacher's requests weren't held up.

These variations of steps 3 and 4 got 200, but slowly:

| The card | Its lessons | Entries in each | The edit took |
|-|-|-|-|
| X | 20 | 100 | 8 s |
| X | 500 | 20 | 8 s |
| Water, redrawn as H2S | 200 | 100 | 12 s |

It depends on what else is stored, so keep step 2. Without it, the edit took 0.6 s with 101 such lessons, and even with it, water in 500 took 0.4 s. It also failed on all 14 tries with 150 such lessons among 10,000 random ones, both before and after `vacuum analyze`. Renaming the card is quick.

### What else was tried
- Upgrading the databases of three earlier builds (71ec53a, 341249c and a07b469) while they were still serving, and restoring a `pg_dump`. Cards, lessons, tokens and the order of teachers' kits were kept, and Postgres still refused a kit that was too small.
- One `Idempotency-Key` from two accounts, with another body, after a delete, across an upgrade, and 20 times at once on two copies. Nothing was done twice or shown to the wrong caller.
- Cutting the database's connections 88 times during 1,500 writes that were retried under their keys. Each was saved once.
- Eight requests at once for one account's token, on two copies, 20 times. Just one token worked each time.
- Sixteen authors adding, publishing and editing their own cards and lessons at once. One request in 1,598 got 503, as the library's answer to repeated conflicts.
- HEAD and OPTIONS on a draft, other spellings of account 1, invalid Unicode, 45,000 bonds, 250,000 steps, 15,000 reactions, and joins and cuts of bare hydrogen. None got a 500.
- Cards' counts and the filtered lists, over 3,000 cards and 10,000 lessons. The slowest took 0.1 s.

### For the owner to decide
1. **A build from before stages still starts on today's database, and misreads it.** Build 341249c showed a published lesson of two stages as needing both at once, and so as short of pieces. Saving that lesson with one entry got 500. This only matters if an old copy is left running or started again. Should it be kept from starting?
