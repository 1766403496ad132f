# Molecule Cards

An HTTP service on Postgres for the maker of a classroom molecule kit. Authors draw building cards, or make them by joining and cutting others, and the service adjusts the hydrogens and repairs the assembly steps. They publish lessons that build those cards in stages, with reactions that balance, and teachers ask which lessons their own kits can build.

## Running it
It needs Postgres 14 or later. Build it with `stet build`, and start it on an empty database, where it creates its own tables:

    export ADMIN_TOKEN=$(openssl rand -hex 16)
    DATABASE_URL=postgres://localhost/molecules tmp/main

A new build upgrades the database as it starts. **Don't leave an earlier build running on an upgraded database, or start one there.** Nothing keeps it from starting, but it may misread the lessons. One from before stages, for example, shows a lesson as needing all of its models at once.

It listens on 127.0.0.1:8080, unless you set HOST or PORT. With the same ADMIN_TOKEN in another shell, try this, which needs curl and jq:

```sh
api() { route=$1; shift; curl -s "127.0.0.1:8080$route" -H "Authorization: Bearer $ADMIN_TOKEN" "$@"; echo; }

# Draw water, and join two copies of it into hydrogen peroxide.
api /cards --json '{"name": "Water", "molecule": {"type": "draw",
  "atoms": ["oxygen", "hydrogen", "hydrogen"],
  "bonds": [{"from": 1, "to": 2}, {"from": 1, "to": 3}],
  "steps": [[1], [2, 3]]}}'
api /cards --json '{"name": "Hydrogen peroxide", "molecule": {"type": "join",
  "first": {"card": 1, "revision": 1, "atom": 1},
  "second": {"card": 1, "revision": 1, "atom": 1}}}'

# Publish a lesson that builds two of them, which takes the whole kit.
api /kits --json '{"name": "Starter", "pieces": {"oxygen": 4, "hydrogen": 4}}'
api /lessons --json '{"title": "Bleach", "kit": 1, "cards": [{"card": 2, "copies": 2}]}'
api /lessons/1/publish -X POST

# This is refused, since the lesson would need two more oxygens.
api /cards/2 -X PATCH --json '{"revision": 1, "molecule": {"type": "join",
  "first": {"card": 2, "revision": 1, "atom": 1},
  "second": {"card": 1, "revision": 1, "atom": 1}}}'

# A kit that has lost an oxygen can't build the lesson, until its card is cut down to water.
own=$(api /my-kits --json '{"name": "Room 12", "pieces": {"oxygen": 3, "hydrogen": 4}}' | jq .id)
api /my-kits/$own/lessons
api /cards/2 -X PATCH --json '{"revision": 1, "molecule": {"type": "cut",
  "card": 2, "revision": 1, "keep": 1, "remove": 3}}'
api "/my-kits/$own/lessons?card=2"

# A reaction: two peroxides are taken apart, and rebuilt as two waters and an O2.
api /cards --json '{"name": "Hydrogen peroxide", "molecule": {"type": "join",
  "first": {"card": 1, "revision": 1, "atom": 1},
  "second": {"card": 1, "revision": 1, "atom": 1}}}'
api /cards --json '{"name": "Oxygen", "molecule": {"type": "draw",
  "atoms": ["oxygen", "oxygen"], "bonds": [{"from": 1, "to": 2, "order": 2}], "steps": [[1, 2]]}}'
api /lessons --json '{"title": "Fizz", "kit": 1, "reactions": [2], "cards": [
  {"card": 3, "copies": 2}, {"card": 1, "copies": 2, "stage": 2}, {"card": 4, "stage": 2}]}'
api /lessons/2/publish -X POST

# Without the O2, this is refused: stage 2 would build 2 fewer O than it takes apart.
api /lessons/2 -X PUT --json '{"title": "Fizz", "kit": 1, "reactions": [2], "cards": [
  {"card": 3, "copies": 2}, {"card": 1, "copies": 2, "stage": 2}]}'

# See which lessons a change to water would reach, and which cards no lesson uses.
api "/lessons?card=1"
api "/cards?unused=true"

# Give a teacher an account and a token.
api /accounts --json '{"name": "Tom", "role": "teacher"}'
api /accounts/2/token -X POST
```

## Routes
Every route but `GET /healthz` takes a bearer token. An account is a `teacher`, an `author` or an `admin`, and each role may do all that those before it may.

| Route | Who | What it does |
|-|-|-|
| `POST /accounts`, `POST /accounts/:id/token` | admin | Adds an account, or gives it a token that ends its last one. Account 1 is refused one, since its token is ADMIN_TOKEN |
| `GET /pieces` | teacher | Lists the pieces and their sockets |
| `GET /cards`, `/kits` or `/lessons`, each also with `/:id` | teacher | Lists them, or shows one. Only authors see draft lessons |
| `GET /lessons?card=ID` | teacher | Keeps just the lessons that use that card |
| `GET /cards?unused=true` | teacher | Keeps just the cards whose `lesson_count` is 0. `unused=false` lists them all |
| `POST /cards` | author | Adds a card from `{name, molecule}` |
| `PATCH /cards/:id` | author | Takes the card's current `revision`, with a new `name`, `molecule` or both |
| `POST /kits`, `PUT /kits/:id` | author | Saves one of the maker's kits, as `{name, pieces}` |
| `POST /lessons`, `PUT /lessons/:id` | author | Saves a lesson, as `{title, kit, cards, reactions}`. A new one is a draft |
| `POST /lessons/:id/publish` or `/withdraw` | author | Publishes a lesson, or makes it a draft again |
| `DELETE /cards/:id`, `/kits/:id` or `/lessons/:id` | author | Deletes it, unless it's a card or a kit that a lesson uses |
| `GET` or `POST /my-kits`, and `GET`, `PUT` or `DELETE /my-kits/:id` | teacher | Keeps the caller's own kits, as `{name, pieces}` |
| `GET /my-kits/:id/lessons` | teacher | Says of each published lesson whether that kit `can_build` it, what's `missing`, and which are its `short_stages`. `?card=ID` keeps just those that use a card |

A `molecule` has one of three types. Atoms are numbered from 1, and a bond's `order` is 1, 2 or 3, or 1 if it's left out.
- **`draw`** lists the `atoms`, the `bonds`, and the atoms that each of the `steps` places.
- **`join`** copies two cards, and makes a bond of the given `order` between an atom of each. It takes hydrogens off those atoms to make room.
- **`cut`** copies a card, breaks the bond between `keep` and `remove`, and drops everything on the side of `remove`. Hydrogens fill the gap.

Each of a lesson's `cards` is `{card, copies, stage, until}`. Its models are built in `stage`, and stand through `until`. `copies` and `stage` default to 1, and `until` to the entry's `stage`. A stage begins by taking apart the models whose `until` was the stage before, and then builds its own. Stages are numbered from 1 to at most 100, each has to build something, and an `until` lies between its entry's stage and the last.
- **`needs`** are, for each piece, the most that any stage needs for all of the models that stand in it.
- **`reactions`** lists the stages, after the first, that have to build exactly the atoms that they take apart. That goes by element, so `sulfur_4` balances `sulfur_6`. A draft may be unbalanced, but no edit may unbalance a published lesson. So to change the cards on both sides of a reaction, withdraw it first. A new lesson has none by default. A save that leaves out `reactions` keeps the lesson's own, and they're checked as if they had been sent. A list replaces them, and `[]` clears them.
- **`stages`**, in a reply, gives each `stage` with what to `take_apart` and `build`, its `needs`, and what's `unbalanced`: the atoms that a reaction builds less those that it takes apart, as in `{"H": -2, "O": -1}`.

Every reply that shows a card has its **`lesson_count`**, which is how many lessons name it in any of their entries. Each lesson counts once, and drafts count only for authors, who can delete a card when its count is 0.

A list comes in pages of up to 100, so pass its `next` as `?after=`. A write that's sent again with the same `Idempotency-Key` header isn't done twice, apart from a request for a token. A refusal has an `error` in words, and usually a `code`. Its status is 400 for a malformed request, 422 for a molecule or a lesson that can't be made, such as `bad_stages`, 409 for a conflict such as `kit_too_small`, `unbalanced`, `wrong_revision` or `in_use`, and 429 for too many saves of one's own kits. An edit that would leave published lessons both short and unbalanced gets `kit_too_small`.

## A known limit
Any number of published lessons may use one card. An edit to the card checks them all, so it takes longer the more there are, and a request has 30 s. With 3,000 lessons of the largest size, an edit took 17 to 19 s, whether or not they repeated the card. At about 5,000 of those it would probably run out of time, though that many haven't been tried.

## What's checked
**Proved, of molecules**
- In every molecule that the program draws, joins, cuts or reads from the database, no atom has more bonds than sockets, every bond joins two different atoms of that molecule, and two atoms have at most one bond.
- The `steps` that a card shows place each of its pieces exactly once, and none is empty. Its `instructions` are written separately, and are only tested.
- An accepted drawing's steps place each piece exactly once, and its molecule has the pieces, bonds and steps that were drawn.
- A join keeps both molecules whole, but for the fewest hydrogens that make room on the chosen atoms, highest-numbered first. The only bond between the two parts joins those atoms, and has the order that was asked for. Two molecules can be joined exactly when both atoms exist and can be given the room.
- A cut keeps exactly the atoms that don't come away with `remove`. A bond can be cut exactly when it exists and isn't in a ring.
- After a join or a cut, the atoms that remain keep their pieces and their bonds with each other, and are numbered and placed in the same order as before. Every other atom is a new hydrogen, placed in the same step as the atom that it's on, and no socket is open.
- Joining or cutting connected molecules gives a connected one, and every molecule that's handed over to be saved is connected.

These proofs stop at the molecule in memory, and cover the calls that don't panic. Passing a request's cards and atoms to a join or a cut, and saving and loading the rows, are only tested. So are a request's other refusals: a card that doesn't exist, a wrong revision, or a result of over 2,000 atoms once its hydrogens are added.

**Proved, of lessons and kits**
- A molecule's pieces are counted exactly.
- The check for `bad_stages` passes exactly when a lesson's stages and reactions keep the rules above, with no reaction listed twice.
- A class that starts with exactly a lesson's `needs` never runs out of a piece as it takes apart and builds, and one with fewer of any piece does. Each stage's needs are exact too.
- What a reaction leaves `unbalanced` is counted exactly. If that's nothing, as many atoms of each element stand after it as before.
- A teacher gets one answer for each lesson on the page, and its `can_build`, `missing` and `short_stages` are exactly right for their kit.
- Editing a card, a kit or a lesson, or publishing one, only succeeds if a check passes after its last write. That check passes only if every published lesson that it finds fits its kit in every stage, and each of its reactions balances. It checks kits before reactions, and works out the true shortfall or surplus.
- Only the handlers that src/main.stet lists can write the maker's cards, kits and lessons.

These proofs take what's read from the database as right, since they can't see what a SQL statement does. So these jobs are only tested:
- Saving a lesson's stages, and keeping a card's stored count of pieces up to date. Needs and reactions are worked out from that count.
- Finding the lessons that an edit reaches or that a teacher asks about, with their kits, cards and reactions.
- Accepting an edit that breaks no rule, and giving a refusal the right code and words.

It's also only tested that adding, deleting and withdrawing need no check. But at each commit, Postgres itself checks the stored counts, and that published lessons fit and balance.

**Proved, of privacy**
- Among teachers' kits, a request can reach only the caller's own.
- A teacher's request can reach only published lessons, and loads a lesson's cards only after finding that lesson among them.

These proofs say which of the functions in src/access.stet a request uses. The SQL in those functions, and signing in, are only tested. So is that `lesson_count`, `?card=` and `?unused=` leave out drafts for a teacher, and that no reply gives a secret away in some other way.

**Checked at run time**
- A drawing, and a card that's read from the database, are checked against the molecule's rules, including that it's connected. A card is read back before a change to it is committed.
- At each commit, whichever program wrote, Postgres checks that every stage of a published lesson fits its kit, that its reactions balance, and that every lesson has a card. It checks that a card's counts match its atoms, that no atom has more bonds than sockets, that a bond's atoms are on its card, and that no step is empty and no atom's number is skipped. It doesn't check that a card is connected, or that every stage builds something.

**Only tested**
- Which edits are refused for a kit's or a reaction's sake and what teachers are told, through the routes and the database, against a plain model. Also edits that race.
- That a lesson's reactions change only when a save sends them, against that model and in a race.
- Each card's `lesson_count`, its lessons and the unused cards, for authors and for teachers, against that model too. Random edits check that a count is the length of its list over all pages, and that an author can delete a card exactly when it's 0.
- That a lesson's reply shows the needs and surpluses that were counted, its `take_apart` and `build`, an entry's defaults, and the words of `bad_stages`.
- That a valid drawing is accepted, the order of a result's new hydrogens, which refusal a join gets, and that the instructions take each piece and make each bond once. Joins and cuts are also compared with a slow model on random molecules.
- That a join or a cut leaves the stored cards that it copies as they were.
- Roles, on every route, and that an account's earlier tokens stop working.
- That others get the same replies whether or not a teacher has a kit, and that a teacher gets the same ones whether a lesson is a draft, withdrawn or deleted. How long a reply takes isn't compared.
- That a teacher's saves can only add so many rows in an hour.
- That Postgres gives each piece the same sockets as the program, that a piece's name gives its element as Postgres assumes, and that earlier releases' data is migrated.
- The largest cards and lessons, which test/largest.py sends to the built server.
- That an edit to a card is quick however often its lessons list it. test/repeats.py, which needs psql, times that on the built server, and a test counts the rows that Postgres's checks read over random lessons.
