# Reviews

## 2027-01-09, at a7216df
**No bug found.** All of this was tried on the built server, with Postgres.
- 10,000 random draws, joins, cuts, edits, deletes and publishes, from four callers at once. Molecules, steps, needs, refusals, teachers' verdicts, counts and paged lists all matched a separate model.
- Odd names, the largest and smallest numbers, nulls, repeated or misspelled fields, and bad filters and `after` values. None got a 500. README.md's example ran as it says.
- A teacher's kit, as a stranger, another teacher, an author and an admin. None could read or change it.
- Nine kinds of race, 60 times each, such as two cards growing while their kit shrinks, and deleting a card as a lesson takes it. Also 64 callers at once, against the quota of own kits too.
- Two copies of the server on one database, killed eight times during 3,200 writes that were retried under their keys. Nothing was lost or done twice.
- Cards of 2,000 atoms, and 6,000 published lessons that share a card and a kit. The slowest request was deleting the largest card from a nearly new database, which took about 1 s, and once 3.8 s.

### For the owner to decide
NOTES.md gives each of these as a rule, so none counts as a bug. Each was seen, and could hurt someone.
1. **A published lesson can lose its reactions without warning.** Send `PUT /lessons/:id` with a new title, the same cards and no `reactions`. It gets 200, stays published, and now has no reactions, so nothing keeps it balanced. Should leaving them out keep them?
2. **One author can undo another's work without warning.** One renames a lesson, and another then saves the copy that they had before. Both get 200, and the new title is gone. Should lessons and kits have a `revision`, as cards do?
3. **A repeated write can show a count of 0 for a card that can't be deleted.** Add a card under an `Idempotency-Key`, put it in a lesson, and send the first request again. The reply has `lesson_count` 0, but deleting the card gets 409 `in_use`. That's an exception to the rule that an author can delete a card exactly when they're shown 0. Should a repeat show the count as it is now?
4. **A join adds hydrogen far from the chosen atoms.** Draw a `nitrogen_4` bonded to a carbon, with their other sockets open, and join water to the carbon. The nitrogen gains three hydrogens, so an ion or a radical that was drawn on purpose becomes another molecule. Should only the chosen atoms be filled?
5. **An admin can read a teacher's own kits,** by asking for that account's token and using it. The teacher only sees that their own token gets 401.
