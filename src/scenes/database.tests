// What Postgres enforces by itself, whichever program writes, and how it's upgraded.
import json
import random
import sql
import server/db
import server/row
import server/test_db
import ../main { with_rows_from, with_server }
import ../pieces { Piece }
import ./helpers {
  Seed, add_card, add_kit, add_published, admin, carbon_row, commits, count_of, entry, is_refused,
  kit, lesson, methane, post_lesson, publish, row_of, uses_match_entries, water,
}

with main

// ## Its rules

test "the database refuses a bad write that goes around the routes" {
  with_server(() => {
    _ = add_published(add_kit(kit(1, 4)), [entry(add_card(admin(), methane))])
    _ = add_card(admin(), water)
    expect commits(["update kit set name = 'Renamed'"])
    expect not commits(["update kit set pieces = pieces - 'carbon'"])
    expect not commits(["update lesson_card set copies = 2"])
    expect not commits(["update lesson_card set card_id = 2"])
    expect not commits(["update atom set piece = 'iodine' where number = 2"])
    expect not commits(["insert into bond values (2, 1, 5, 1)"])
    expect not commits(["update atom set step = null"])
  })
}

test "the database refuses an overfull atom, an empty step, a gap or a lesson with no cards" {
  with_server(() => {
    _ = add_published(add_kit(kit(1, 4)), [entry(add_card(admin(), methane))])
    expect not commits(["update bond set bond_order = 2 where to_atom = 2"])
    expect not commits(["insert into bond values (1, 2, 3, 1)"])
    expect not commits(["update atom set step = 2 where number = 1"])
    expect not commits(["update atom set step = 4 where number = 5"])
    expect not commits(["delete from lesson_card"])
    expect not commits([
      "delete from bond where to_atom = 5",
      "update atom set number = 6 where number = 5",
      "insert into bond values (1, 1, 6, 1)",
    ])

    expect commits(["update atom set step = 2 where number = 5"])
    expect admin().get("/cards/1").json_at("molecule.steps") == "[[1],[2,3,4,5]]"
  })
}

// Stores a card with one piece, and some hydrogens that are numbered on both sides of it.
fn commits_hydride(piece: Str, hydrogens: Int) -> Bool {
  center = 1 + hydrogens / 2
  commits([
    "delete from card",
    "insert into card (id, name, pieces) values (1, 'A card', jsonb_build_object())",
    """
      insert into atom select 1, n, case when n = {center} then {piece} else 'hydrogen' end, 1
      from generate_series(1, {hydrogens + 1}::int) n
      """,
    """
      insert into bond select 1, least(number, {center}), greatest(number, {center}), 1
      from atom where number <> {center}
      """,
    """
      update card set pieces = (select jsonb_object_agg(piece, count)
        from (select piece, count(*) from atom group by piece) counts)
      """,
  ])
}

test "the database gives each piece the sockets that the catalog does" {
  with_server(() => {
    for piece in Piece.all {
      expect commits_hydride(piece.name, piece.sockets)
      expect not commits_hydride(piece.name, piece.sockets + 1)
    }

    expect not commits_hydride("gold", 0)
  })
}

// ## Upgrades

// Lesson 1 is published and builds three O2, which take its whole kit. Lesson 2 is a draft of four.
const old_oxygen_lessons: Sql = """
  with card as (insert into card values (1, 'Oxygen', 1, jsonb_build_object('oxygen', 2))),
    atom as (insert into atom values (1, 1, 'oxygen', 2), (1, 2, 'oxygen', 1)),
    bond as (insert into bond values (1, 1, 2, 2)),
    kit as (insert into kit values (1, 'A kit', jsonb_build_object('oxygen', 6))),
    lesson as (insert into lesson values (1, 'Air', 1, true), (2, 'More air', 1, false))
  insert into lesson_card values (1, 0, 1, 1), (1, 1, 1, 2), (2, 0, 1, 2), (2, 1, 1, 2)
  """

test "the database adds those rules to the first release's cards and lessons" {
  with_rows_from(:first, old_oxygen_lessons, () => {
    expect admin().get("/lessons/1").json_at("needs") == `{"oxygen":6}`
    expect admin().get("/cards/1").json_at("molecule.steps") == "[[2],[1]]"
    expect count_of(admin(), 1) == 2
    expect not commits(["update bond set bond_order = 3"])
  })
}

test "a lesson that was saved before stages has one" {
  with_rows_from(:before_stages, old_oxygen_lessons, () => {
    shown = admin().get("/lessons/1")
    expect shown.json_at("cards")
      == `[{"card":1,"copies":1,"stage":1,"until":1},{"card":1,"copies":2,"stage":1,"until":1}]`
    expect shown.json_at("stages")
      == `[{"stage":1,"take_apart":[],"build":[{"card":1,"copies":1},{"card":1,"copies":2}],"needs":{"oxygen":6},"unbalanced":{}}]`
    expect shown.json_at("reactions") == "[]"
    expect is_refused(publish(2), 409, "kit_too_small")
  })
}

// ## The database's list of each lesson's cards
// Its rules find a changed card's lessons in card_use, so they would miss any that isn't there.

// Changes a card of one atom, around the routes.
fn commits_piece(card: Int, piece: Str) -> Bool {
  commits([
    "update atom set piece = {piece} where card_id = {card}",
    "update card set pieces = jsonb_build_object({piece}::text, 1) where id = {card}",
  ])
}

test "the database holds a card to every entry that lists it, in lessons from before card_use too" {
  // Stage 1 has card 1 twice, and stage 2 is a reaction that builds card 2 twice.
  old_rows: Sql = """
    with card as (insert into card
        select id, 'Sulfur', 1, jsonb_build_object('sulfur', 1) from generate_series(1, 3) id),
      atom as (insert into atom select id, 1, 'sulfur', 1 from generate_series(1, 3) id),
      kit as (insert into kit values
        (1, 'A kit', jsonb_build_object('sulfur', 2, 'sulfur_4', 1, 'sulfur_6', 2, 'carbon', 2))),
      lesson as (insert into lesson values (1, 'Sulfur', 1, true, array[2]))
    insert into lesson_card
    values (1, 0, 1, 1, 1, 1), (1, 1, 1, 1, 1, 1), (1, 2, 2, 1, 2, 2), (1, 3, 2, 1, 2, 2)
    """
  with_rows_from(:before_card_use, old_rows, () => {
    expect uses_match_entries() and not commits(["delete from card_use where card_id = 1"])

    // Another program, or an earlier build, knows nothing of card_use.
    card = each(1, 3)
    if card == 3 {
      expect commits(["update lesson_card set card_id = 3 where card_id = 1"])
    }

    expect not commits_piece(card, "sulfur_4") and not commits_piece(card, "carbon")
    expect commits_piece(card, "sulfur_6")

    // The lesson no longer has the other card.
    expect commits_piece(4 - card, "iodine")
  })
}

// ## What the database's checks cost
// A statement takes none of a scene's time, so this counts the rows that Postgres reads instead.

// Makes a change, and returns how many rows and index entries its commit reads.
fn commit_reads(change: [sql.Statement]) -> Int {
  so_far: sql.Statement<Int> = """
    select sum(pg_stat_get_xact_tuples_returned(oid))::bigint from pg_class
    where relnamespace = current_schema()::regnamespace
    """
  with db.Pool = db.new_pool(), db.Db = test_db.of_scene() {
    db.transaction(tx => {
      for each in change { tx.execute(each) }
      before = row.required(tx.one<Int>(so_far))
      tx.execute("set constraints all immediate")
      row.required(tx.one<Int>(so_far)) - before
    })
  }
}

test "a commit's checks read each entry a few times, however often lessons repeat a card" (
  seed: Seed,
) {
  set_time_limit(120s)
  with_server(() => {
    var rng = random.new(seed)
    stock = add_kit(`{"name":"A kit","pieces":{"carbon":1000,"sulfur_4":1000,"sulfur_6":1000}}`)

    // Postgres plans its checks by what else is stored, and by what it had when it last looked.
    (others, looks_at) = ([0, 30, 300][rng.below(3)], rng.below(3))
    for _ in 0..others {
      _ = add_published(stock, [entry(add_card(admin(), carbon_row(1)))])
    }

    if looks_at == 1 { expect commits(["analyze"]) }

    // Each stage builds one of these cards, which all balance each other.
    cards =
      List.filled_by([1, 2, 10, 100][rng.below(4)], _ => add_card(admin(), row_of(:sulfur_4, 1)))
    (stages, lessons) = (50 + rng.below(51), 2 + rng.below(5))
    entries = List.filled_by(stages, at => entry(cards[at % cards.size], at + 1))
    reactions = List.filled_by(rng.below(2) * (stages - 1), at => at + 2)
    for _ in 0..lessons {
      body = lesson(stock, entries, reactions: json.encode(reactions))
      expect publish(post_lesson(body).int_at("id")).status() == 200
    }

    if looks_at == 2 { expect commits(["analyze"]) }

    // These change each table that the rules on published lessons read.
    (card, last, allowed) = (cards[0], others + lessons, 20 * (others + lessons * stages))
    expect commit_reads([
      "update atom set piece = 'sulfur_6' where card_id = {card}",
      "update card set pieces = jsonb_build_object('sulfur_6', 1) where id = {card}",
    ]) <= allowed
    expect commit_reads(["update kit set pieces = pieces || jsonb_build_object('iodine', 1)"])
      <= allowed
    expect commit_reads(["update lesson set reactions = array[2] where id = {last}"]) <= allowed

    save: sql.Statement = """
      with saved as (delete from lesson_card where lesson_id = {last} returning *)
      insert into lesson_card select lesson_id, position, card_id, 2, stage, until from saved
      """
    expect commit_reads(["update lesson set title = 'Saved' where id = {last}", save]) <= allowed
  })
}
