# Molecule Cards

This is an HTTP service for the maker of a classroom molecule kit, and it keeps its data in Postgres. A *card* shows how to build one molecule, as atoms, bonds and numbered steps. Authors draw cards, or make them by joining and cutting others, and the service adjusts the hydrogens and repairs the steps.

A *lesson* builds some cards with one of the maker's *kits*. Once a lesson is published, the service refuses any edit that would leave its kit short of pieces, or unbalance one of its reactions. Teachers record what's in their own kits, and ask which lessons those can build.

## Running it
You need Stet, and Postgres 14 or later. Build the server and start it on an empty database, where it creates its own tables:

    stet build
    createdb molecules
    export ADMIN_TOKEN=$(openssl rand -hex 16)
    DATABASE_URL=postgres://localhost/molecules tmp/main &

It listens on 127.0.0.1:8080, unless you set HOST or PORT. ADMIN_TOKEN is the token of its first account, which is an admin.

A new build upgrades the database as it starts. **Don't leave an earlier build running on an upgraded database, or start one there.** Nothing keeps it from starting, but it may misread the lessons. One from before stages, for example, shows a lesson as needing all of its models at once.

## A first lesson
Once the server is up, run these in the same shell. They need curl and jq, and a database that's still empty. Each `# =>` line shows what the command above it prints.

Draw water, and join two copies of it at their oxygens. The join takes a hydrogen off each to make room.

```sh
token=$ADMIN_TOKEN
api() { route=$1; shift; curl -s "127.0.0.1:8080$route" -H "Authorization: Bearer $token" "$@"; }

api /cards --json '{"name": "Water", "molecule": {"type": "draw",
  "atoms": ["oxygen", "hydrogen", "hydrogen"],
  "bonds": [{"from": 1, "to": 2}, {"from": 1, "to": 3}],
  "steps": [[1], [2, 3]]}}' | jq -c '{id, revision, instructions}'
# => {"id":1,"revision":1,"instructions":["Step 1: Take oxygen O1.","Step 2: Take hydrogen H2, hydrogen H3. Connect O1 to H2, O1 to H3."]}

api /cards --json '{"name": "Hydrogen peroxide", "molecule": {"type": "join",
  "first": {"card": 1, "revision": 1, "atom": 1},
  "second": {"card": 1, "revision": 1, "atom": 1}}}' | jq -c '{id, pieces}'
# => {"id":2,"pieces":{"oxygen":2,"hydrogen":2}}
```

Publish a lesson that builds two of those, which takes the whole kit.

```sh
api /kits --json '{"name": "Starter", "pieces": {"oxygen": 4, "hydrogen": 4}}' | jq .id
# => 1

api /lessons --json '{"title": "Bleach", "kit": 1, "cards": [{"card": 2, "copies": 2}]}' | jq .id
# => 1

api /lessons/1/publish -X POST | jq -c '{is_published, needs}'
# => {"is_published":true,"needs":{"hydrogen":4,"oxygen":4}}
```

Try to join a third oxygen to the peroxide's card. That's refused with 409, and the card stays as it was.

```sh
api /cards/2 -X PATCH --json '{"revision": 1, "molecule": {"type": "join",
  "first": {"card": 2, "revision": 1, "atom": 1},
  "second": {"card": 1, "revision": 1, "atom": 1}}}' | jq -c '{code, error}'
# => {"code":"kit_too_small","error":"published lesson 1 would need 2 more oxygen than its kit contains"}
```

Add a teacher and take their token. Their own kit has lost an oxygen, so they're told that it can't build the lesson.

```sh
teacher=$(api /accounts --json '{"name": "Tom", "role": "teacher"}' | jq .id)
token=$(api /accounts/$teacher/token -X POST | jq -r .token)
own=$(api /my-kits --json '{"name": "Room 12", "pieces": {"oxygen": 3, "hydrogen": 4}}' | jq .id)

api /my-kits/$own/lessons | jq -c '.items[]'
# => {"lesson":1,"title":"Bleach","can_build":false,"missing":{"oxygen":1},"short_stages":[1]}
```

## Routes
Every route but `GET /healthz` takes a bearer token. An account is a `teacher`, an `author` or an `admin`, and each role may do all that those before it may.

| Route | Who | What it does |
|-|-|-|
| `POST /accounts`, `POST /accounts/:id/token` | admin | Adds an account, or gives it a token that ends its last one. Account 1 is refused one, since its token is ADMIN_TOKEN |
| `GET /pieces` | teacher | Lists the pieces and their sockets |
| `GET /cards`, `/kits` or `/lessons`, each also with `/:id` | teacher | Lists them, or shows one. Only authors see draft lessons |
| `GET /lessons?card=ID` | teacher | Keeps just the lessons that use that card |
| `GET /cards?unused=true` | teacher | Keeps just the cards whose `lesson_count` is 0. `unused=false` lists them all |
| `POST /cards` | author | Adds a card from `{name, molecule}` |
| `PATCH /cards/:id` | author | Takes the card's current `revision`, with a new `name`, `molecule` or both |
| `POST /kits`, `PUT /kits/:id` | author | Saves one of the maker's kits, as `{name, pieces}` |
| `POST /lessons`, `PUT /lessons/:id` | author | Saves a lesson, as `{title, kit, cards, reactions}`. A new one is a draft |
| `POST /lessons/:id/publish` or `/withdraw` | author | Publishes a lesson, or makes it a draft again |
| `DELETE /cards/:id`, `/kits/:id` or `/lessons/:id` | author | Deletes it, unless it's a card or a kit that a lesson uses |
| `GET` or `POST /my-kits`, and `GET`, `PUT` or `DELETE /my-kits/:id` | teacher | Keeps the caller's own kits, as `{name, pieces}` |
| `GET /my-kits/:id/lessons` | teacher | Says of each published lesson whether that kit `can_build` it, what's `missing`, and which are its `short_stages`. `?card=ID` keeps just those that use a card |

### Cards
A card is one connected molecule, with at most one bond between two atoms. The `molecule` that an author sends has one of three types. Atoms are numbered from 1, and a bond's `order` is 1, 2 or 3, or 1 if it's left out.
- **`draw`** lists the `atoms`, the `bonds`, and the atoms that each of the `steps` places.
- **`join`** copies two cards, and makes a bond of the given `order` between an atom of each, which `first` and `second` name as in the example. It takes hydrogens off those atoms to make room.
- **`cut`** copies a `card` at its current `revision`, breaks the bond between the atoms `keep` and `remove`, and drops everything on the side of `remove`. Hydrogens fill the gap.

Every reply that shows a card has its **`lesson_count`**, which is how many lessons name it in any of their entries. Each lesson counts once, and drafts count only for authors, who can delete a card when its count is 0.

### Lessons
Each of a lesson's `cards` is an entry of the form `{card, copies, stage, until}`. Its models are built in `stage`, and stand through `until`. `copies` and `stage` default to 1, and `until` to the entry's `stage`. A stage begins by taking apart the models whose `until` was the stage before, and then builds its own. Stages are numbered from 1 to at most 100, each has to build something, and an `until` lies between its entry's stage and the last.
- **`needs`** are, for each piece, the most that any stage needs for all of the models that stand in it.
- **`reactions`** lists the stages, after the first, that have to build exactly the atoms that they take apart. That goes by element, so `sulfur_4` balances `sulfur_6`. A draft may be unbalanced, but no edit may unbalance a published lesson. So to change the cards on both sides of a reaction, withdraw it first. A new lesson has none by default. A save that leaves out `reactions` keeps the lesson's own, and they're checked as if they had been sent. A list replaces them, and `[]` clears them.
- **`stages`**, in a reply, gives each `stage` with what to `take_apart` and `build`, its `needs`, and what's `unbalanced`: the atoms that a reaction builds less those that it takes apart, as in `{"H": -2, "O": -1}`.

For example, if card 3 is O2, this lesson takes two peroxides apart, and rebuilds them as two waters and an O2:

    {"title": "Fizz", "kit": 1, "reactions": [2], "cards": [
      {"card": 2, "copies": 2}, {"card": 1, "copies": 2, "stage": 2}, {"card": 3, "stage": 2}]}

### Lists, retries and refusals
A list comes in pages of up to 100, so pass its `next` as `?after=`. A write that's sent again with the same `Idempotency-Key` header isn't done twice, apart from a request for a token. A refusal has an `error` in words, and usually a `code`. Its status is 400 for a malformed request, 422 for a molecule or a lesson that can't be made, such as `bad_stages`, 409 for a conflict such as `kit_too_small`, `unbalanced`, `wrong_revision` or `in_use`, and 429 for too many saves of one's own kits. An edit that would leave published lessons both short and unbalanced gets `kit_too_small`.

## A known limit
Any number of published lessons may use one card. An edit to the card checks them all, so it takes longer the more there are, and a request has 30 s. With 3,000 lessons of the largest size, an edit took 17 to 19 s, whether or not they repeated the card. At about 5,000 of those it would probably run out of time, though that many haven't been tried.

## What's proved
`stet prove` proves these for every input, in the calls that don't panic. A proof can't see what a SQL statement does, so it stops at the values in memory, and takes what's read from the database as right. The proofs on privacy say which of the functions in src/access.stet a request uses.

### Molecules
- In every molecule that the program draws, joins, cuts or reads from the database, no atom has more bonds than sockets, every bond joins two different atoms of that molecule, and two atoms have at most one bond.
- The `steps` that a card shows place each of its pieces exactly once, and none is empty.
- An accepted drawing's steps place each piece exactly once, and its molecule has the pieces, bonds and steps that were drawn.
- A join keeps both molecules whole, but for the fewest hydrogens that make room on the chosen atoms, highest-numbered first. The only bond between the two parts joins those atoms, and has the order that was asked for. Two molecules can be joined exactly when both atoms exist and can be given the room.
- A cut keeps exactly the atoms that don't come away with `remove`. A bond can be cut exactly when it exists and isn't in a ring.
- After a join or a cut, the atoms that remain keep their pieces and their bonds with each other, and are numbered and placed in the same order as before. Every other atom is a new hydrogen, placed in the same step as the atom that it's on, and no socket is open.
- Joining or cutting connected molecules gives a connected one, and every molecule that's handed over to be saved is connected.

### Lessons and kits
- A molecule's pieces are counted exactly.
- The check for `bad_stages` passes exactly when a lesson's stages and reactions keep the rules above, with no reaction listed twice.
- A class that starts with exactly a lesson's `needs` never runs out of a piece as it takes apart and builds, and one with fewer of any piece does. Each stage's needs are exact too.
- What a reaction leaves `unbalanced` is counted exactly. If that's nothing, as many atoms of each element stand after it as before.
- A teacher gets one answer for each lesson on the page, and its `can_build`, `missing` and `short_stages` are exactly right for their kit.
- Editing a card, a kit or a lesson, or publishing one, only succeeds if a check passes after its last write. That check passes only if every published lesson that it finds fits its kit in every stage, and each of its reactions balances. It checks kits before reactions, and works out the true shortfall or surplus.
- Only the handlers that src/main.stet lists can write the maker's cards, kits and lessons.

### Privacy
- Among teachers' kits, a request can reach only the caller's own.
- A teacher's request can reach only published lessons, and loads a lesson's cards only after finding that lesson among them.

## What's checked as it runs
- A drawing, and a card that's read from the database, are checked against the molecule's rules, including that it's connected. A card is read back before a change to it is committed.
- At each commit, whichever program wrote, Postgres checks that every stage of a published lesson fits its kit, that its reactions balance, and that every lesson has a card. It checks that a card's counts match its atoms, that no atom has more bonds than sockets, that a bond's atoms are on its card, and that no step is empty and no atom's number is skipped. It doesn't check that a card is connected, or that every stage builds something.

## What's only tested
`stet test` runs the tests, and starts the installed Postgres by itself. With `--scripts`, it also runs test/largest.py and test/repeats.py on the built server. Both scripts need Python 3 and psql. Everything that isn't listed above is at most tested, and these are the main parts.

### Cards
- A request's cards and atoms are passed to the join or the cut, and the stored cards that it copies stay as they were. Its new hydrogens come in the right order, and its result matches a slow model on random molecules.
- A valid drawing is accepted, and a join that can't be made gets the right refusal. A request is refused for a card that doesn't exist, a wrong revision, or a result of over 2,000 atoms once its hydrogens are added.
- A card's `instructions` take each piece and make each bond once.
- A card's rows are saved and loaded whole, and its stored count of pieces is kept up to date. Needs and reactions are worked out from that count.
- Each card's `lesson_count`, its lessons and the unused cards match a plain model, for authors and for teachers. Over random edits, a count is the length of its list over all pages, and an author can delete a card exactly when it's 0.

### Lessons and kits
- A lesson's stages are saved as they were sent, with each entry's defaults. Its reply shows the needs and surpluses that were counted, and what each stage takes apart and builds.
- The right lessons are found for an edit or for a teacher's question, with their kits, cards and reactions. Which edits are refused and what teachers are told are compared with the model, through the routes and the database, and edits are also made to race.
- An edit that breaks no rule is accepted, and a refusal has the right code and words, including those of `bad_stages`.
- Adding, deleting and withdrawing need no check of the published lessons.
- A lesson's reactions change only when a save sends them, both against the model and in a race.
- Each piece has the right element.

### Accounts and privacy
- Signing in works, every route requires its role, and an account's earlier tokens stop working.
- The SQL in src/access.stet finds the right rows, so `lesson_count`, `?card=` and `?unused=` leave out drafts for a teacher.
- No reply gives a secret away in some other way. Others get the same replies whether or not a teacher has a kit, and a teacher gets the same ones whether a lesson is a draft, withdrawn or deleted. How long a reply takes isn't compared.
- A teacher's saves can only add so many rows in an hour.

### The database and speed
- Postgres gives each piece the same sockets as the program, and a piece's name gives its element, as Postgres assumes.
- Earlier releases' data is upgraded.
- The largest cards and lessons work. test/largest.py sends them to the built server.
- An edit to a card is quick however often its lessons list it. test/repeats.py times that on the built server, and a test counts the rows that Postgres's checks read over random lessons.
