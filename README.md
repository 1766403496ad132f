# Molecule Cards

An HTTP service on Postgres for the maker of a classroom molecule kit. Authors draw building cards, or make them by joining and cutting others, and the service adjusts the hydrogens and repairs the assembly steps. They publish lessons that use those cards, and teachers ask which lessons their own kits can build.

## Running it
It needs Postgres 14 or later. Build it with `stet build`, and start it on an empty database, where it creates its own tables:

    export ADMIN_TOKEN=$(openssl rand -hex 16)
    DATABASE_URL=postgres://localhost/molecules tmp/main

It listens on 127.0.0.1:8080, unless you set HOST or PORT. With the same ADMIN_TOKEN in another shell, try this:

```sh
api() { route=$1; shift; curl -s "127.0.0.1:8080$route" -H "Authorization: Bearer $ADMIN_TOKEN" "$@"; echo; }

# Draw water, and join two copies of it into hydrogen peroxide.
api /cards --json '{"name": "Water", "molecule": {"type": "draw",
  "atoms": ["oxygen", "hydrogen", "hydrogen"],
  "bonds": [{"from": 1, "to": 2}, {"from": 1, "to": 3}],
  "steps": [[1], [2, 3]]}}'
api /cards --json '{"name": "Hydrogen peroxide", "molecule": {"type": "join",
  "first": {"card": 1, "revision": 1, "atom": 1},
  "second": {"card": 1, "revision": 1, "atom": 1}}}'

# Publish a lesson that builds two of them, which takes the whole kit.
api /kits --json '{"name": "Starter", "pieces": {"oxygen": 4, "hydrogen": 4}}'
api /lessons --json '{"title": "Bleach", "kit": 1, "cards": [{"card": 2, "copies": 2}]}'
api /lessons/1/publish -X POST

# This is refused, since the lesson would need two more oxygens.
api /cards/2 -X PATCH --json '{"revision": 1, "molecule": {"type": "join",
  "first": {"card": 2, "revision": 1, "atom": 1},
  "second": {"card": 1, "revision": 1, "atom": 1}}}'

# A kit that has lost an oxygen can't build the lesson, until its card is cut down to water.
own=$(api /my-kits --json '{"name": "Room 12", "pieces": {"oxygen": 3, "hydrogen": 4}}' | jq .id)
api /my-kits/$own/lessons
api /cards/2 -X PATCH --json '{"revision": 1, "molecule": {"type": "cut",
  "card": 2, "revision": 1, "keep": 1, "remove": 3}}'
api "/my-kits/$own/lessons?card=2"

# Give a teacher an account and a token.
api /accounts --json '{"name": "Tom", "role": "teacher"}'
api /accounts/2/token -X POST
```

## Routes
Every route but `GET /healthz` takes a bearer token. An account is a `teacher`, an `author` or an `admin`, and each role may do all that those before it may.

| Route | Who | What it does |
|-|-|-|
| `POST /accounts`, `POST /accounts/:id/token` | admin | Adds an account, or gives it a token that ends its last one |
| `GET /pieces` | teacher | Lists the pieces and their sockets |
| `GET /cards`, `/kits` or `/lessons`, each also with `/:id` | teacher | Lists them, or shows one. Only authors see draft lessons |
| `POST /cards` | author | Adds a card from `{name, molecule}` |
| `PATCH /cards/:id` | author | Takes the card's current `revision`, with a new `name`, `molecule` or both |
| `POST /kits`, `PUT /kits/:id` | author | Saves one of the maker's kits, as `{name, pieces}` |
| `POST /lessons`, `PUT /lessons/:id` | author | Saves a lesson, as `{title, kit, cards}`. A new one is a draft |
| `POST /lessons/:id/publish` or `/withdraw` | author | Publishes a lesson, or makes it a draft again |
| `DELETE /cards/:id`, `/kits/:id` or `/lessons/:id` | author | Deletes it, unless it's a card or a kit that a lesson uses |
| `GET` or `POST /my-kits`, and `GET`, `PUT` or `DELETE /my-kits/:id` | teacher | Keeps the caller's own kits, as `{name, pieces}` |
| `GET /my-kits/:id/lessons` | teacher | Says of each published lesson whether that kit `can_build` it, and what's `missing`. `?card=ID` keeps just those that use a card |

A `molecule` has one of three types. Atoms are numbered from 1, and a bond's `order` is 1, 2 or 3, or 1 if it's left out.
- **`draw`** lists the `atoms`, the `bonds`, and the atoms that each of the `steps` places.
- **`join`** copies two cards, and makes a bond of the given `order` between an atom of each. It takes hydrogens off those atoms to make room.
- **`cut`** copies a card, breaks the bond between `keep` and `remove`, and drops everything on the side of `remove`. Hydrogens fill the gap.

A list comes in pages of up to 100, so pass its `next` as `?after=`. A write that's sent again with the same `Idempotency-Key` header isn't done twice, apart from a request for a token. A refusal has an `error` in words, and usually a `code`. Its status is 400 for a malformed request, 422 for a molecule or a lesson that can't be made, and 409 for a conflict such as `kit_too_small`, `wrong_revision` or `in_use`.

## What's checked
**Proved**
- In every molecule that the program draws, joins, cuts or reads from the database, no atom has more bonds than sockets, and every bond joins two different atoms of that molecule.
- The numbered steps that are made from a molecule place each of its pieces exactly once, and none is empty.
- A join's result has exactly the two molecules' pieces, apart from hydrogen. A cut adds nothing but hydrogen. Neither leaves a socket open.
- A molecule's pieces are counted exactly. Given those counts for a lesson's cards, so are the pieces that a kit lacks, and none is reported exactly when the kit is enough.

**Checked at run time**
- Each card is checked to be one connected molecule whenever its atoms are read, which includes before a change to it is committed.
- At each commit, Postgres checks that a published lesson fits its kit, that a card's counts match its atoms, and that a bond's atoms are on its card.

**Only tested**
- Which atoms a join bonds, which group a cut removes, how both renumber the atoms and steps, and when they refuse. These are compared with a slow model on random molecules.
- That a valid drawing is accepted and keeps its steps, and the wording of the instructions.
- Saving and loading, finding the lessons that an edit affects, and edits that race.
- Roles, and that teachers' kits are private.
- The largest cards and lessons, which test/largest.py sends to the built server.
