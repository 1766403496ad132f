// The routes for building cards.
import error
import json { Json }
import sql { Row }
import server/db { Db, Page, Tx }
import server/http { Created, SignedIn }
import server/row
import server/row_ids { Id }
import server/verbs { Verbs }
import ./access { Author, Cards }
import ./drawing { Drawing }
import ./edits
import ./inputs { Name, Paging }
import ./molecule { Flaw, Molecule, Order }
import ./molecule_rows
import ./pieces { Counts }
import ./published
import ./usage

pub fn add_routes(edit router: http.Router<Text>) {
  router.query("GET /cards", list_cards)
  router.change("DELETE /cards/:id", delete_card)

  // These leave room for the largest drawing, even if it's indented or the machine is slow.
  router.with(http.Options { max_body: 1 << 20, cpu: 2s }, group => {
    group.query("GET /cards/:id", show_card)
    group.change("POST /cards", add_card)
    group.change("PATCH /cards/:id", edit_card)
  })
}

// A card's own row. Its `pieces` are counted from its atoms whenever those are saved.
data Summary is Row { id: Id<Cards>, name: Text, revision: Int, pieces: json.AsText<Counts> }

// `lesson_count` is of the lessons that the caller may see, so it's never stored.
data ListedCard is Json {
  id: Id<Cards>,
  name: Text,
  revision: Int,
  pieces: Counts,
  lesson_count: Int,
}

data Card is Json {
  id: Id<Cards>,
  name: Text,
  revision: Int,
  pieces: Counts,
  lesson_count: Int,
  molecule: Drawing,
  instructions: List<Text>,
}

// These are part of the card, and have no ids of their own.
Card is row_ids.Searchable {
  skip pieces
  skip molecule
}

// How a card's molecule is made.
type Recipe = draw(Drawing) | join(Join) | cut(Cut)
Recipe is Json { tag = :member("type") }

// An edit renumbers a card's atoms, so an atom's number only has a meaning in one revision.
data ChosenAtom { card: Int, revision: Int, atom: Int }
data Join { first: ChosenAtom, second: ChosenAtom, order: Order = 1 }
data Cut { card: Int, revision: Int, keep: Int, remove: Int }

data NewCard is Json { name: Name, molecule: Recipe }

// `revision` is the one that the author last saw, so that nobody undoes an edit unawares.
data CardEdit is Json { revision: Int, name: Name?, molecule: Recipe? }

// A Bool in a query would also take words such as "1" and "on".
type Flag = yes | no

Flag is http.Query {
  yes as "true"
  no as "false"
}

// `unused` keeps just the cards whose `lesson_count` is 0.
data Filter { unused: Flag = :no }
Filter is http.Query { null_is_none = false }

fn list_cards(
  user: SignedIn<Text>,
  edit tx: Tx,
  filter: Filter,
  paging: Paging,
) -> Page<ListedCard> {
  lessons = access.visible_lessons(user)
  cards = if filter.unused is :yes { usage.unused_cards(lessons) } else { access.cards() }
  page = tx.page<Summary>(cards, "id", paging.page())
  counts = usage.lesson_counts(edit tx, page.items.map(card => card.id.value), lessons)

  items = page.items.map(card => ListedCard {
    id: card.id,
    name: card.name,
    revision: card.revision,
    pieces: card.pieces.value,
    lesson_count: counts[card.id.value],
  })

  Page { items, next: page.next }
}

fn show_card(user: SignedIn<Text>, edit tx: Tx, id: Int) -> Card { load_card(user, edit tx, id) }

fn add_card(author: Author, edit tx: Tx, new: NewCard) -> Created<Card> {
  model = make(edit tx, new.molecule)
  id = row.required(tx.execute_one<Int>("""
    insert into {access.editable_cards(author)} (name, pieces)
    values ({new.name}, {json.AsText(model.pieces())}) returning id
    """))
  molecule_rows.insert(author, edit tx, id, model)
  Created(load_card(author.user, edit tx, id))
}

// A recipe may name the card itself, which joins or cuts it in place.
fn edit_card(author: Author, edit tx: Tx, id: Int, change: CardEdit) -> Card {
  claim if succeeds {
    after Db.write returned _ { published.check_lessons_of_card(_, id) returned _ }
  }

  before = error.found(tx.find<Summary>(access.cards(), id))
  check_revision(before, change.revision)

  var after = Summary {
    ..before,
    name: change.name else before.name,
    revision: before.revision + 1,
  }

  if change.molecule is some(recipe) {
    model = make(edit tx, recipe)
    molecule_rows.replace_all(author, edit tx, id, model)
    after.pieces = json.AsText(model.pieces())
  }

  tx.save(access.editable_cards(author), before, after)
  published.check_lessons_of_card(edit tx, id)
  load_card(author.user, edit tx, id)
}

fn delete_card(author: Author, edit tx: Tx, id: Int) {
  if tx.one<Int>("select lesson_id from {access.lesson_cards()} where card_id = {id} limit 1")
      is some(lesson) {
    fail error.conflict("lesson {lesson} uses this card", "in_use")
  }

  tx.must_change("delete from {access.editable_cards(author)} where id = {id}")
}

fn load_card(user: SignedIn<Text>, edit tx: Tx, id: Int) -> Card {
  summary = error.found(tx.find<Summary>(access.cards(), id))
  model = molecule_rows.load(edit tx, id)
  Card {
    id: summary.id,
    name: summary.name,
    revision: summary.revision,
    pieces: summary.pieces.value,
    lesson_count: usage.lesson_counts(edit tx, [id], access.visible_lessons(user))[id],
    molecule: drawing.of(model),
    instructions: drawing.instructions(model),
  }
}

fn make(edit tx: Tx, recipe: Recipe) -> Molecule {
  claim if succeeds { result.is_connected() }

  model = match recipe {
    :draw(drawn) => drawn.to_molecule() catch flaw { fail refusal(flaw) }
    :join(Join { first, second, order }) => {
      left = load_source(edit tx, first.card, first.revision)
      right = load_source(edit tx, second.card, second.revision)
      edits.join(left, first.atom, right, second.atom, order) catch e { fail join_refusal(e) }
    }
    :cut(Cut { card, revision, keep, remove }) => {
      source = load_source(edit tx, card, revision)
      edits.cut(source, keep, remove) catch e { fail cut_refusal(e) }
    }
  }

  if model.atoms.size > drawing.max_atoms {
    fail error.new(422, "a card can't have more than {drawing.max_atoms} atoms", "too_many_atoms")
  }

  model
}

fn load_source(edit tx: Tx, id: Int, revision: Int) -> Molecule {
  summary = tx.find<Summary>(access.cards(), id)
    else fail error.new(422, "there is no card {id}", "no_such_card")
  check_revision(summary, revision)
  molecule_rows.load(edit tx, id)
}

fn check_revision(card: Summary, revision: Int) {
  if card.revision != revision {
    fail error.conflict("card {card.id.value} is at revision {card.revision}", "wrong_revision")
  }
}

fn join_refusal(e: edits.JoinError) -> error.Error {
  match e {
    :no_such_atom(side, atom) =>
      error.new(422, "the {side} card has no atom {atom}", "no_such_atom")
    :no_room(side, atom) => error.new(
      422,
      "atom {atom} of the {side} card has too few hydrogens or open sockets for that bond",
      "no_room",
    )
  }
}

fn cut_refusal(e: edits.CutError) -> error.Error {
  match e {
    :not_bonded => error.new(422, "no bond joins those two atoms", "not_bonded")
    :in_ring => error.new(422, "that bond is part of a ring, so nothing would come away", "in_ring")
  }
}

fn refusal(flaw: Flaw) -> error.Error {
  match flaw {
    :no_such_atom(atom) => error.new(422, "there is no atom {atom}", "no_such_atom")
    :bonded_to_itself(atom) => error.new(422, "atom {atom} is bonded to itself", "bonded_to_itself")
    :bonded_twice(from, to) => error.new(
      422,
      "atoms {from} and {to} are bonded twice; give one bond an order",
      "bonded_twice",
    )
    :too_many_bonds(atom) =>
      error.new(422, "atom {atom} has more bonds than its piece has sockets", "too_many_bonds")
    :not_connected(atom) => error.new(422, "atom {atom} isn't connected to atom 1", "not_connected")
    :not_placed(atom) => error.new(422, "no step places atom {atom}", "not_placed")
    :placed_twice(atom) => error.new(422, "atom {atom} is placed twice", "placed_twice")
    :empty_step(step) => error.new(422, "step {step} places no piece", "empty_step")
  }
}
