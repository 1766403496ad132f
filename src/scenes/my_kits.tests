// Teachers' own kits, and which lessons those can build.
import random
import sql
import tasks
import server/scenarios { Reply, set_peer, wait }
import server/test_db
import ../main { with_rows_from, with_server }
import ./helpers {
  add_account, add_card, add_kit, add_published, admin, doubled, edit_card, entry, kit, lesson,
  listed_ids, methane, post_lesson, water, with_key,
}

with main

// Returns the ids of the lessons on this page that the kit can build.
fn buildable(page: Reply) -> List<Int> {
  List
    .filled_by(page.int_at("items.size"), i => i)
    .filter(i => page.json_at("items.{i}.can_build") == "true")
    .map(i => page.int_at("items.{i}.lesson"))
}

test "a teacher learns which lessons their kit can still build after a card changes" {
  with_server(() => {
    tom = add_account("tom", "teacher")
    (gas, liquid, kit_id) =
      (add_card(admin(), methane), add_card(admin(), water), add_kit(kit(9, 30, oxygen: 9)))
    for only in [entry(gas), entry(liquid, copies: 2), entry(gas, copies: 2)] {
      _ = add_published(kit_id, [only])
    }

    _ = post_lesson(lesson(kit_id, [entry(gas)], title: "A draft"))
    added = tom.post("/my-kits", kit(2, 8, oxygen: 2))
    expect added.status() == 201
    own = "/my-kits/{added.int_at("id")}"
    expect buildable(tom.get("{own}/lessons")) == [1, 2, 3]

    expect edit_card(admin(), gas, doubled(gas)).status() == 200
    expect buildable(tom.get("{own}/lessons")) == [1, 2]

    first = tom.get("{own}/lessons?card={gas}&limit=1")
    rest = tom.get("{own}/lessons?card={gas}&after={first.text_at("next")}")
    expect buildable(first) == [1]
    expect rest.json_at("items")
      == `[{"lesson":3,"title":"A lesson","can_build":false,"missing":{"hydrogen":4,"carbon":2},"short_stages":[1]}]`

    // An oxygen is lost, and more carbon and hydrogen are bought.
    expect tom.put(own, kit(4, 12, oxygen: 1)).status() == 200
    expect buildable(tom.get("{own}/lessons")) == [1, 3]
  })
}

test "an empty `card` filters nothing here, though the list of lessons refuses it" {
  with_server(() => {
    tom = add_account("tom", "teacher")
    _ = add_published(add_kit(kit(1, 4)), [entry(add_card(admin(), methane))])
    own = "/my-kits/{tom.post("/my-kits", kit(1, 4)).int_at("id")}/lessons"

    empty = tom.get("{own}?card=")
    expect buildable(empty) == [1] and empty.body == tom.get(own).body
    expect tom.get("/lessons?card=").status() == 400
    expect tom.get("{own}?card=999999").json_at("items") == "[]"
    expect tom.get("{own}?card=x").status() == 400
  })
}

test "a teacher's kit is hidden from other teachers, authors and admins" {
  with_server(() => {
    tom = add_account("tom", "teacher")
    added = tom.post("/my-kits", kit(1, 4))
    own = "/my-kits/{added.int_at("id")}"
    for other in [add_account("una", "teacher"), add_account("ann", "author"), admin()] {
      expect other.get("/my-kits").int_at("items.size") == 0
      expect other.get(own).status() == 404 and other.get("{own}/lessons").status() == 404
      expect other.put(own, kit(0, 0)).status() == 404 and other.delete(own).status() == 404
    }

    expect tom.get(own).body == added.body
    expect tom.delete(own).status() == 204 and tom.get(own).status() == 404
  })
}

test "a teacher's kits are listed oldest first, and those from before random ids keep theirs" {
  old_kits: Sql = "insert into teacher_kit (owner_id, name, pieces) select 1, 'A kit', jsonb_build_object() from generate_series(1, 2)"
  with_rows_from(:first, old_kits, () => {
    var ids: List<Int> = [1, 2]
    for _ in 0..6 { ids.push(admin().post("/my-kits", kit(1, 4)).int_at("id")) }

    first = admin().get("/my-kits?limit=5")
    rest = admin().get("/my-kits?after={first.text_at("next")}")
    expect listed_ids(first) + listed_ids(rest) == ids
  })
}

test "two requests at once can't take an account past its quota of kits" {
  nearly_full: Sql = "insert into teacher_kit (owner_id, name, pieces) select 1, 'A kit', jsonb_build_object() from generate_series(1, 199)"
  with_rows_from(:current, nearly_full, () => {
    expect tasks.map_index(2, _ => admin().post("/my-kits", kit(1, 4)).status()).sorted()
      == [201, 409]
    expect add_account("tom", "teacher").post("/my-kits", kit(1, 4)).status() == 201
  })
}

test "a teacher can fill, edit and clear their whole quota, but can't go on saving without end" {
  set_time_limit(5m)
  with_server(() => {
    (tom, una) = (add_account("tom", "teacher"), add_account("una", "teacher"))
    ids = List.filled_by(200, _ => tom.post("/my-kits", kit(1, 4)).int_at("id"))
    for id in ids { expect tom.put("/my-kits/{id}", kit(2, 6)).status() == 200 }
    for id in ids[1..] { expect tom.delete("/my-kits/{id}").status() == 204 }

    own = "/my-kits/{ids[0]}"
    for save in 600..=1_000 {
      expect with_key(tom, "{save}").put(own, kit(save, 0)).status() == 200
    }

    expect with_key(tom, "one more").put(own, kit(0, 0)).status() == 429

    // They can still read, nobody else is held up, and they can save again later.
    expect tom.get(own).int_at("pieces.carbon") == 1_000
      and tom.get("{own}/lessons").status() == 200
    expect una.post("/my-kits", kit(1, 4)).status() == 201
    wait(61m)
    expect with_key(tom, "one more").put(own, kit(0, 0)).status() == 200
  })
}

// This counts the rows of every table, including the library's and any that are added later.
fn count_all_rows() -> Int {
  test_db.rows("""
    select (xpath('//count/text()',
      query_to_xml('select count(*) from ' || quote_ident(tablename), false, false, '')))[1]::text
    from pg_tables where schemaname = current_schema()
    """)
    .sum(row => row[0]?.to_int() else panic("each row is a count"))
}

type FloodSeed = u8 where it < 3

test "whatever saves a teacher sends at once, they add a bounded number of rows" (seed: FloodSeed) {
  set_time_limit(5m)
  with_server(() => {
    tom = add_account("tom", "teacher")
    before = count_all_rows()
    _ = tasks.map_index(3, sender => {
      var rng = random.new(u64(seed) * 3 + u64(sender)), ids = List<Int>()
      for save in 0..450 {
        client = with_key(tom, "{sender} {save}")
        reply = match if ids.is_empty() { 0 } else { rng.below(3) } {
          0 => client.post("/my-kits", kit(1, 4))
          1 => client.put("/my-kits/{ids[0]}", kit(save, 0))
          else => client.delete("/my-kits/{ids.remove(0)}")
        }

        if reply.status() == 201 { ids.push(reply.int_at("id")) }
      }
    })

    // These are a reply for each of an hour's saves, and the kits that are left.
    expect count_all_rows() - before == 1_000 + test_db.rows("select id from teacher_kit").size
  })
}

test "while the database is down, a teacher isn't told that their token or kit is gone" {
  with_server(() => {
    tom = add_account("tom", "teacher")
    _ = add_published(add_kit(kit(1, 4)), [entry(add_card(admin(), methane))])
    own = "/my-kits/{tom.post("/my-kits", kit(1, 4)).int_at("id")}"

    set_peer("sql", :down)
    expect tom.get("{own}/lessons").status() == 503 and tom.put(own, kit(0, 0)).status() == 503
    expect admin().get("/cards/1").status() == 503

    set_peer("sql", :ok)
    wait(1m)
    expect buildable(tom.get("{own}/lessons")) == [1]
  })
}
