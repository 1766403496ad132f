// The maker's kits, and the lessons that are written and published for them.
import tasks
import ../main { with_server }
import ./helpers {
  add_account, add_card, add_kit, add_published, admin, cut, doubled, edit_card, entry, is_refused,
  kit, lesson, methane, post_lesson, publish, water,
}

with main

// ## Kits

test "authors keep the list of kits, and teachers read it" {
  with_server(() => {
    (ann, tom) = (add_account("ann", "author"), add_account("tom", "teacher"))
    expect ann.post("/kits", kit(2, 6)).status() == 201
      and tom.post("/kits", kit(2, 6)).status() == 403
    expect ann.put("/kits/1", kit(3, 8)).status() == 200
      and ann.put("/kits/2", kit(3, 8)).status() == 404
    expect tom.get("/kits/1").json_at("pieces") == `{"carbon":3,"oxygen":0,"hydrogen":8}`
    expect ann.delete("/kits/1").status() == 204 and tom.get("/kits").int_at("items.size") == 0
  })
}

test "a kit counts each known piece once" {
  with_server(() => {
    for counts in [`{"carbon":-1}`, `{"carbon":1000001}`, `{"gold":1}`, `{"carbon":1,"carbon":2}`] {
      expect admin().post("/kits", "\{\"name\":\"A kit\",\"pieces\":{counts}}").status() == 400
    }
  })
}

// ## Lessons

test "a lesson shows what it needs and what its kit lacks, as its cards change" {
  with_server(() => {
    (gas, liquid) = (add_card(admin(), methane), add_card(admin(), water))
    added = post_lesson(lesson(add_kit(kit(2, 9)), [entry(liquid), entry(gas, copies: 2)]))
    expect added.json_at("cards")
      == `[{"card":2,"copies":1,"stage":1,"until":1},{"card":1,"copies":2,"stage":1,"until":1}]`
    expect added.json_at("needs") == `{"hydrogen":10,"carbon":2,"oxygen":1}`
    expect added.json_at("missing") == `{"hydrogen":1,"oxygen":1}`

    expect edit_card(admin(), liquid, methane).status() == 200
    expect admin().get("/lessons/1").json_at("missing") == `{"hydrogen":3,"carbon":1}`

    // A card that's listed twice is built twice.
    replaced = admin().put("/lessons/1", lesson(1, [entry(gas), entry(gas)]))
    expect replaced.json_at("needs") == `{"hydrogen":8,"carbon":2}`
      and replaced.json_at("missing") == "\{}"
    expect admin().put("/lessons/2", lesson(1, [entry(gas)])).status() == 404
  })
}

test "a lesson's cards and kit have to exist, for as long as it does" {
  with_server(() => {
    (card, kit_id) = (add_card(admin(), methane), add_kit(kit(1, 4)))
    expect is_refused(post_lesson(lesson(9, [entry(card)])), 422, "no_such_kit")
    expect is_refused(post_lesson(lesson(kit_id, [entry(card), entry(9)])), 422, "no_such_card")
    expect post_lesson(lesson(kit_id, [entry(card, copies: 0)])).status() == 400
    expect post_lesson(lesson(kit_id, [])).status() == 400
    expect post_lesson(lesson(kit_id, [entry(card)])).status() == 201

    for path in ["/cards/1", "/kits/1"] { expect is_refused(admin().delete(path), 409, "in_use") }
    for path in ["/lessons/1", "/cards/1", "/kits/1"] {
      expect admin().delete(path).status() == 204
    }
  })
}

test "a save is refused for its stages, its kit and its cards, and only then for a missing lesson" {
  with_server(() => {
    (card, kit_id, unknown) = (add_card(admin(), water), add_kit(kit(0, 0)), 999_999)
    for (body, code) in [
      (lesson(unknown, [entry(unknown, 2)]), "bad_stages"),
      (lesson(unknown, [entry(unknown, 1)]), "no_such_kit"),
      (lesson(kit_id, [entry(unknown, 1)]), "no_such_card"),
    ] {
      expect is_refused(admin().put("/lessons/{unknown}", body), 422, code)
    }

    missing = admin().put("/lessons/{unknown}", lesson(kit_id, [entry(card, 1)]))
    expect missing.status() == 404 and missing.body == admin().get("/lessons/{unknown}").body
  })
}

test "a lesson may have a title of 200 characters, and 100 entries of 1,000 copies" {
  with_server(() => {
    (card, kit_id) = (add_card(admin(), water), add_kit(kit(0, 0)))
    (title, entries) = ("é".repeat(200), List.filled(100, entry(card, copies: 1_000)))
    expect post_lesson(lesson(kit_id, entries, title: title)).status() == 201
    for body in [
      lesson(kit_id, entries, title: "é".repeat(201)),
      lesson(kit_id, entries + [entry(card)], title: title),
      lesson(kit_id, [entry(card, copies: 1_001)], title: title),
    ] {
      expect post_lesson(body).status() == 400
    }
  })
}

// ## Publishing

test "a lesson is published only if its kit is enough, and teachers see it only then" {
  with_server(() => {
    tom = add_account("tom", "teacher")
    _ = post_lesson(lesson(add_kit(kit(2, 7)), [entry(add_card(admin(), methane), copies: 2)]))
    expect is_refused(publish(1), 409, "kit_too_small")
    expect tom.get("/lessons/1").status() == 404 and tom.get("/lessons").int_at("items.size") == 0

    expect admin().put("/kits/1", kit(2, 8)).status() == 200 and publish(1).status() == 200
    expect tom.get("/lessons/1").status() == 200 and tom.get("/lessons").int_at("items.size") == 1
    expect admin().post("/lessons/1/withdraw", "").status() == 200
    expect tom.get("/lessons/1").status() == 404 and publish(2).status() == 404
  })
}

test "no edit to a card, a kit or a lesson leaves a published lesson short" {
  with_server(() => {
    (card, small) = (add_card(admin(), methane), add_kit(kit(0, 0)))
    _ = add_published(add_kit(kit(9, 99, oxygen: 9)), [entry(card)])
    tight = add_kit(kit(4, 11))
    id = add_published(tight, [entry(card, copies: 2)])
    paths = [copy "/cards/{card}", "/kits/{tight}", "/lessons/{id}"]
    before = paths.map(path => admin().get(path).body)

    refusal = edit_card(admin(), card, doubled(card))
    expect refusal.text_at("error")
      == "published lesson 2 would need 1 more hydrogen than its kit contains"
    for reply in [
      refusal,
      edit_card(admin(), card, water),
      admin().put("/kits/{tight}", kit(4, 7)),
      admin().put("/lessons/{id}", lesson(tight, [entry(card, copies: 3)])),
      admin().put("/lessons/{id}", lesson(small, [entry(card, copies: 2)])),
    ] {
      expect is_refused(reply, 409, "kit_too_small")
    }

    expect paths.map(path => admin().get(path).body) == before
    expect admin().put("/kits/{tight}", kit(4, 12)).status() == 200
    expect edit_card(admin(), card, doubled(card)).status() == 200
  })
}

test "a cut is refused if its new hydrogens aren't in the kit" {
  with_server(() => {
    card = add_card(admin(), water.replace("hydrogen", "chlorine"))
    _ = add_published(add_kit(`{"name":"A kit","pieces":{"oxygen":1,"chlorine":2}}`), [entry(card)])
    expect is_refused(edit_card(admin(), card, cut(card, 1, 2)), 409, "kit_too_small")
  })
}

test "of several changes at once that each fit alone, only one is saved" {
  with_server(() => {
    (one, two, kit_id) =
      (add_card(admin(), methane), add_card(admin(), methane), add_kit(kit(3, 12)))
    id = add_published(kit_id, [entry(one), entry(two)])
    statuses = tasks.map_index(3, i => match i {
      0 => edit_card(admin(), one, doubled(one)).status()
      1 => edit_card(admin(), two, doubled(two)).status()
      else => admin().put("/kits/{kit_id}", kit(2, 8)).status()
    })

    expect statuses.sorted() == [200, 409, 409]
    expect admin().get("/lessons/{id}").json_at("missing") == "\{}"
  })
}

test "a lesson isn't published while its card grows" {
  with_server(() => {
    card = add_card(admin(), methane)
    _ = post_lesson(lesson(add_kit(kit(1, 4)), [entry(card)]))
    replies = tasks.map_index(2, i => if i == 0 {
      publish(1)
    } else {
      edit_card(admin(), card, doubled(card))
    })

    expect replies.map(reply => reply.status()).sorted() == [200, 409]
  })
}
