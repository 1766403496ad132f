// These scenes are about the server as a whole. Those about one subject are in scenes/.
import server/access_test { Customer }
import server/request_search
import server/scenarios { anonymous }
import server/test_db
import server/two_worlds
import ./scenes/helpers {
  Seed, add_account, add_card, add_kit, add_published, admin, atom_of, cut, doubled, edit_card,
  entry, join, kit, lesson, methane, post_card, post_lesson, publish, saved_rows, water,
}

with main

// ## Every route
// These find the routes by themselves, including any that are added later.

// Two reactions, which each take a model apart and build it again.
fn rebuilt(card: Int) -> Text {
  lesson(1, [entry(card, 1, until: 1), entry(card, 2), entry(card, 3)], reactions: "[2,3]")
}

// Makes the maker's cards, kits and lessons, which all teachers share.
fn stock_catalog() {
  (card, kit_id) = (add_card(admin(), methane), add_kit(kit(2, 6)))
  for _ in 0..2 { _ = add_published(kit_id, [entry(card)]) }
  _ = add_card(admin(), doubled(card))
  _ = edit_card(admin(), card, doubled(card))
  _ = add_card(admin(), cut(card, 1, 5, revision: 2))
  _ = publish(post_lesson(rebuilt(2)).int_at("id"))
}

fn with_catalog(scene: fn()) {
  with_server(() => {
    stock_catalog()
    scene()
  })
}

fn set_up_teacher(name: Str) -> Customer {
  (teacher, author) = (add_account(name, "teacher"), add_account("author", "author"))
  (card, spare) = (add_card(author, methane), add_card(author, water))
  _ = edit_card(author, card, water)
  for recipe in [join(atom_of(2, 1), atom_of(2, 1), order: 2), cut(2, 1, 5)] {
    made = add_card(author, recipe)
    _ = author.patch("/cards/{made}", "\{\"revision\":1,\"name\":\"Remade\",\"molecule\":{recipe}}")
  }

  diazene: Str = `{"type":"draw","atoms":["hydrogen","nitrogen","nitrogen","hydrogen"],"bonds":[{"from":1,"to":2,"order":1},{"from":2,"to":3,"order":2},{"from":3,"to":4,"order":1}],"steps":[[1,2],[3,4]]}`
  _ = edit_card(author, add_card(author, diazene), diazene)

  _ = author.put("/kits/{author.post("/kits", kit(1, 4)).int_at("id")}", kit(2, 6))
  _ = author.delete("/cards/{spare}")
  draft = author.post("/lessons", lesson(1, [entry(card)])).int_at("id")
  _ = author.put("/lessons/{draft}", lesson(1, [entry(card), entry(1)], title: "Not announced yet"))

  reaction = author.post("/lessons", rebuilt(card)).int_at("id")
  _ = author.put("/lessons/{reaction}", rebuilt(2))

  kit_name = "{name}'s own kit"
  own = teacher.post("/my-kits", kit(2, 6, name: kit_name)).int_at("id")
  _ = teacher.post("/my-kits", kit(1, 4, name: kit_name))
  _ = teacher.put("/my-kits/{own}", kit(2, 7, name: kit_name))
  _ = teacher.delete("/my-kits/{teacher.post("/my-kits", kit(0, 0, name: kit_name)).int_at("id")}")
  for path in [copy "/my-kits", "/my-kits/{own}/lessons"] {
    _ = teacher.get("{path}?after={teacher.get("{path}?limit=1").text_at("next")}")
  }

  Customer {
    people: [teacher],
    staff: [admin(), author],
    staff_only: ["/accounts/*"],
    refused: [(teacher, "POST PUT PATCH DELETE /* except /my-kits/*"), (author, "/accounts/*")],
    never_changes: [
      ([teacher, author], "select id, name, role, token_hash::text from account"),
      ([admin(), author], "select teacher_kit::text from teacher_kit where name = {kit_name}"),
    ],
    never_sees: [
      (
        [teacher],
        "select title from lesson where title = 'Not announced yet' and not is_published",
      ),
      ([admin(), author], "select name from teacher_kit where name = {kit_name}"),
    ],
  }
}

test "teachers are kept apart, and change nothing of the maker's" {
  set_time_limit(5m)
  access_test.run(
    with_catalog,
    set_up_teacher,
    [
      :shared("/cards/*"),
      :shared("/kits/*"),
      :shared("/lessons/*"),
      :shared_input("GET /my-kits/:id/lessons", "card"),
    ],
    read_rows: test_db.rows,
  )
}

// The test above reports that it didn't see every kind of recipe work.
test "a teacher can't save a card by any recipe that an author can" {
  with_catalog(() => {
    (ann, tom) = (add_account("ann", "author"), add_account("tom", "teacher"))
    for recipe in [copy water, doubled(2), cut(2, 1, 5)] {
      id = add_card(ann, recipe)
      before = saved_rows()
      expect post_card(tom, recipe).status() == 403 and edit_card(tom, id, recipe).status() == 403
      expect saved_rows() == before
      expect edit_card(ann, id, recipe).status() == 200
    }
  })
}

test "deleting a card changes and shows nothing else, and a teacher can't do it" {
  with_catalog(() => {
    (ann, tom) = (add_account("ann", "author"), add_account("tom", "teacher"))
    _ = tom.post("/my-kits", kit(1, 4))
    in_draft = add_card(ann, water)
    _ = ann.post("/lessons", lesson(1, [entry(in_draft)]))
    before = saved_rows()
    spare = add_card(ann, methane)

    // A refusal that named the draft would give it away.
    refusals = [spare, in_draft, 1, 99].map(id => tom.delete("/cards/{id}"))
    expect refusals.all(reply => reply.status() == 403 and reply.body == refusals[0].body)

    deleted = ann.delete("/cards/{spare}")
    expect deleted.status() == 204 and deleted.body.is_empty()
    expect saved_rows() == before
  })
}

test "no run of requests breaks a rule or gets a 500" (seed: Seed) {
  set_time_limit(5m)
  request_search.run(with_server, seed, requests: 300, name => {
    stock_catalog()  // The search starts from the requests that it sees here.
    customer = set_up_teacher(name)

    // Only `people` send its requests, so the author and the admin have to be among them.
    Customer { people: customer.staff + customer.people }
  })
}

// ## Secrets
// Each scene is played with a secret and without it. Outsiders then try every route in both, and
// have to be sent the same replies.

test "nobody else can tell that a teacher has a kit" {
  set_time_limit(5m)
  two_worlds.run(with_catalog, worlds => {
    (tom, una) = (add_account("tom", "teacher"), add_account("una", "teacher"))
    outsiders = [una, add_account("ann", "author"), admin(), anonymous()]
    _ = una.post("/my-kits", kit(1, 4))
    secret = worlds.secretly(owner: tom, outsiders, () => tom.post("/my-kits", kit(2, 6)))
    _ = una.post("/my-kits", kit(2, 8))
    for outsider in outsiders {
      _ = outsider.put("/my-kits/{secret.int_at("id")}", kit(0, 0))
      _ = outsider.put("/kits/1", kit(4, 12))
    }

    worlds.also_get(["/my-kits?limit=1"])
  })
}

// Lessons share one run of ids, so a teacher can tell that a number was used (NOTES.md). Here the
// secret is all the rest: what became of that lesson, and what it says.
test "a teacher can't tell a draft or a withdrawn lesson from a deleted one" {
  set_time_limit(5m)
  two_worlds.run(with_catalog, worlds => {
    (ann, tom) = (add_account("ann", "author"), add_account("tom", "teacher"))
    own = tom.post("/my-kits", kit(2, 6)).int_at("id")
    (draft, withdrawn) = (ann.post("/lessons", lesson(1, [entry(2)])), add_published(1, [entry(1)]))
    _ = worlds.secretly_either(
      owner: ann,
      outsiders: [tom, anonymous()],
      () => {
        _ = ann.post("/lessons/{withdrawn}/withdraw", "")
        ann.put(
          "/lessons/{draft.int_at("id")}",
          lesson(1, [entry(1, copies: 9), entry(3)], title: "Next term"),
        )
      },
      () => {
        _ = ann.delete("/lessons/{withdrawn}")
        ann.delete("/lessons/{draft.int_at("id")}")
      },
    )

    _ = add_published(1, [entry(1)])
    _ = tom.put("/my-kits/{own}", kit(9, 99))
    _ = tom.put("/kits/1", kit(0, 0))
    for limit in 1..=3 {
      worlds.also_get(["/lessons?limit={limit}", "/my-kits/{own}/lessons?card=1&limit={limit}"])
      worlds.also_get(["/lessons?card=1&limit={limit}", "/lessons?card=3&limit={limit}"])
      worlds.also_get(["/cards?unused=true&limit={limit}"])
    }
  })
}
