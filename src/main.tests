// These scenes are about the server as a whole. Those about one subject are in scenes/.
import json
import random
import tasks
import server/access_test { Customer }
import server/request_search
import server/scenarios { Reply, TestClient, anonymous }
import server/test_db
import server/two_worlds
import ./pieces { Piece }
import ./scenes/classroom { c2h6, c3h8, c4h10, ch4, co2, h2, h2o, o2, student_kit, with_classroom }
import ./scenes/helpers {
  Seed, add_account, add_card, add_kit, add_published, admin, atom_of, commits, count_of, cut,
  doubled, edit_card, entry, is_refused, join, kit, lesson, lesson_counts, lessons_of, listed_ids,
  methane, of_each_stage, oxide, post_card, post_lesson, publish, row_of, saved_rows, unused_cards,
  uses_match_entries, water,
}

with main

// ## Stages

test "entries keep their order, and stand for just their own stage unless they say otherwise" {
  with_classroom(() => {
    entries = [entry(co2, 2, copies: 3), `{"card":1,"until":2}`, `{"card":7}`]
    added = post_lesson(lesson(student_kit, entries))
    expect added.json_at("cards")
      == `[{"card":6,"copies":3,"stage":2,"until":2},{"card":1,"copies":1,"stage":1,"until":2},{"card":7,"copies":1,"stage":1,"until":1}]`
    expect admin().get("/lessons/1").body == added.body
  })
}

// Sends a lesson as a new one, and in place of draft 1.
fn expect_bad_stages(body: Str, words: Str) {
  before = saved_rows()
  for reply in [post_lesson(body), admin().put("/lessons/1", body)] {
    expect is_refused(reply, 422, "bad_stages") and reply.text_at("error") == words
  }

  expect saved_rows() == before
}

test "even a draft is refused an empty stage, or an until that's out of place" {
  with_classroom(() => {
    _ = post_lesson(lesson(student_kit, [entry(ch4, 1)]))
    cases: List<(List<Text>, Text)> = [
      ([entry(ch4, 1), entry(o2, 3)], "stage 2 builds nothing"),
      ([entry(ch4, 1, until: 3), entry(o2, 3)], "stage 2 builds nothing"),
      ([entry(ch4, 2)], "stage 1 builds nothing"),
      ([entry(ch4, 1), entry(o2, 2, until: 1)], "until 1 is before its entry's stage, which is 2"),
      ([entry(ch4, 1, until: 3), entry(o2, 2)], "until 3 is after the last stage, which is 2"),
    ]
    for (entries, words) in cases { expect_bad_stages(lesson(student_kit, entries), words) }
    expect not commits(["update lesson_card set stage = 2"])
  })
}

const not_stages: List<Text> = ["0", "101", "1.5", "-1", `"1"`, "null"]

test "a stage or an until is a whole number from 1 to 100" {
  with_classroom(() => {
    for field in ["stage", "until"] {
      for value in not_stages {
        flawed = json.object().put("card", ch4).raw(field, value).finish()
        expect post_lesson(lesson(student_kit, [flawed])).status() == 400
      }
    }

    most_stages = List.filled_by(100, at => entry(ch4, at + 1))
    expect post_lesson(lesson(student_kit, most_stages)).status() == 201
  })
}

fn alkanes(methane_until: Int? = none) -> Text {
  lesson(student_kit, [
    entry(ch4, 1, methane_until),
    entry(c2h6, 2),
    entry(c3h8, 3),
    entry(c4h10, 4),
  ])
}

test "models that are built in turn use the same pieces" {
  with_classroom(() => {
    expect post_lesson(alkanes()).json_at("needs") == `{"hydrogen":10,"carbon":4}`
    expect publish(1).status() == 200

    at_once = post_lesson(lesson(student_kit, [entry(ch4), entry(c2h6), entry(c3h8), entry(c4h10)]))
    expect at_once.json_at("needs") == `{"hydrogen":28,"carbon":10}`
    expect at_once.json_at("reactions") == "[]"
    expect at_once.json_at("stages")
      == `[{"stage":1,"take_apart":[],"build":[{"card":1,"copies":1},{"card":2,"copies":1},{"card":3,"copies":1},{"card":4,"copies":1}],"needs":{"hydrogen":28,"carbon":10},"unbalanced":{}}]`
    expect is_refused(publish(2), 409, "kit_too_small")
  })
}

// Returns the `can_build`, `missing` and `short_stages` that a teacher gets for the first lesson.
fn verdict_for(own_kit: Str) -> List<Text> {
  tom = add_account("tom", "teacher")
  page = tom.get("/my-kits/{tom.post("/my-kits", own_kit).int_at("id")}/lessons")
  ["can_build", "missing", "short_stages"].map(field => page.json_at("items.0.{field}"))
}

test "a model that's left standing counts in each stage, and a teacher learns which are short" {
  with_classroom(() => {
    added = post_lesson(alkanes(methane_until: 4))
    expect of_each_stage(added, "stage") == ["1", "2", "3", "4"]
    expect of_each_stage(added, "needs.carbon") == ["1", "3", "4", "5"]
    expect of_each_stage(added, "needs.hydrogen") == ["4", "10", "12", "14"]
    expect of_each_stage(added, "take_apart")
      == ["[]", "[]", `[{"card":2,"copies":1}]`, `[{"card":3,"copies":1}]`]
    expect added.json_at("stages.2.build") == `[{"card":3,"copies":1}]`

    expect publish(1).status() == 200
    expect verdict_for(kit(4, 11)) == ["false", `{"hydrogen":3,"carbon":1}`, "[3,4]"]
    expect verdict_for(kit(5, 14)) == ["true", `{}`, "[]"]
  })
}

test "each piece's need comes from the stage that takes most of it" {
  with_classroom(() => {
    exact = add_kit(kit(3, 8, oxygen: 6))
    added = post_lesson(lesson(exact, [entry(co2, 2, copies: 3), entry(ch4, 1, copies: 2)]))
    expect added.int_at("cards.0.card") == co2 and added.int_at("cards.1.card") == ch4
    expect added.json_at("needs") == `{"hydrogen":8,"carbon":3,"oxygen":6}`
    expect publish(1).status() == 200
    expect is_refused(admin().put("/kits/{exact}", kit(3, 7, oxygen: 6)), 409, "kit_too_small")
    expect verdict_for(kit(3, 7, oxygen: 6)) == ["false", `{"hydrogen":1}`, "[1]"]
    expect of_each_stage(added, "needs") == [`{"hydrogen":8,"carbon":2}`, `{"carbon":3,"oxygen":6}`]

    // The database counts in the same way.
    expect not commits(["update lesson_card set until = 2"])
    expect not commits(["update lesson_card set copies = 4 where stage = 2"])
    expect not commits(["update lesson_card set copies = 3 where stage = 1"])
    expect commits(["update lesson_card set stage = 3 - stage, until = 3 - until"])
  })
}

// ## Reactions

fn burning(
  waters: Int = 2,
  reactions: Str = "[2]",
  kit_id: Int = student_kit,
  also: [Text] = [],
) -> Text {
  entries = [entry(ch4, 1), entry(o2, 1, copies: 2), entry(co2, 2), entry(h2o, 2, copies: waters)]
  lesson(kit_id, entries + also, reactions)
}

test "burning methane balances, even with another model left standing" {
  with_classroom(() => {
    plain = post_lesson(burning())
    expect plain.json_at("needs") == `{"hydrogen":4,"carbon":1,"oxygen":4}`
    expect plain.json_at("reactions") == "[2]"
    expect plain.json_at("stages.1.take_apart") == `[{"card":1,"copies":1},{"card":5,"copies":2}]`

    watched = post_lesson(burning(also: [entry(c2h6, 1, until: 2)]))
    expect watched.json_at("needs") == `{"hydrogen":10,"carbon":3,"oxygen":4}`
    for added in [plain, watched] {
      expect of_each_stage(added, "unbalanced") == [`{}`, `{}`]
      expect publish(added.int_at("id")).status() == 200
    }
  })
}

test "a draft shows what each reaction has too much or too little of" {
  with_classroom(() => {
    expect of_each_stage(post_lesson(burning(waters: 1)), "unbalanced") == [`{}`, `{"H":-2,"O":-1}`]

    replaced = admin().put("/lessons/1", burning(reactions: "[3,2]", also: [entry(c2h6, 3)]))
    expect replaced.json_at("reactions") == "[2,3]"
    expect of_each_stage(replaced, "unbalanced") == [`{}`, `{}`, `{"H":2,"C":1,"O":-4}`]

    // A reaction that takes nothing apart makes its atoms from nothing.
    from_nothing = lesson(student_kit, [entry(o2, 1, until: 2), entry(o2, 2)], reactions: "[2]")
    expect of_each_stage(post_lesson(from_nothing), "unbalanced") == [`{}`, `{"O":2}`]
    expect admin().put("/lessons/1", alkanes()).json_at("reactions") == "[2,3]"
  })
}

test "one sulfur piece balances another, though the kit needs both" {
  with_classroom(() => {
    (so2, so3) = (add_card(admin(), oxide("sulfur_4", 2)), add_card(admin(), oxide("sulfur_6", 3)))
    entries = [entry(so2, 1, copies: 2), entry(o2, 1), entry(so3, 2, copies: 2)]
    kit_id = add_kit(`{"name":"A kit","pieces":{"oxygen":6,"sulfur_4":2,"sulfur_6":2}}`)
    added = post_lesson(lesson(kit_id, entries, reactions: "[2]"))
    expect of_each_stage(added, "unbalanced") == [`{}`, `{}`]
    expect added.json_at("needs") == `{"oxygen":6,"sulfur_4":2,"sulfur_6":2}`
    expect publish(1).status() == 200
  })
}

test "a reaction is a stage after the first, and is listed once" {
  with_classroom(() => {
    _ = post_lesson(burning())
    for (reactions, words) in [
      ("[1]", "reaction 1 is the first stage, which has nothing to take apart"),
      ("[3]", "reaction 3 is after the last stage, which is 2"),
      ("[2,2]", "reaction 2 is listed twice"),
    ] {
      expect_bad_stages(burning(reactions: reactions), words)
    }

    for value in not_stages {
      expect post_lesson(burning(reactions: value)).status() == 400
      expect post_lesson(burning(reactions: "[{value}]")).status() == 400
    }
  })
}

test "a lesson that doesn't balance can't be published, and a published one can't be made so" {
  with_classroom(() => {
    _ = (post_lesson(burning()), post_lesson(burning(waters: 1)))
    expect publish(1).status() == 200
    before = saved_rows()

    refusal = publish(2)
    expect is_refused(refusal, 409, "unbalanced")
    expect refusal.text_at("error")
      == "stage 2 of published lesson 2 would build 2 fewer H than it takes apart"
    expect is_refused(admin().put("/lessons/1", burning(waters: 1)), 409, "unbalanced")
    expect saved_rows() == before

    no_reaction = burning(waters: 1, reactions: "[]")
    expect admin().put("/lessons/2", no_reaction).status() == 200 and publish(2).status() == 200
    expect is_refused(admin().put("/lessons/2", burning(waters: 1)), 409, "unbalanced")

    // The database refuses these too.
    expect not commits(["update lesson set reactions = array[2]"])
    expect not commits(["update lesson_card set copies = 1 where card_id = 7"])
    expect not commits(["update lesson_card set until = 2 where card_id = 1"])
    expect commits(["update lesson set reactions = array[]::integer[]"])
  })
}

test "a card in a published reaction can be renamed, but its atoms only change once that's withdrawn" {
  with_classroom(() => {
    _ = post_lesson(burning())
    expect publish(1).status() == 200
    before = saved_rows()

    refusal = edit_card(admin(), h2o, doubled(h2o))
    expect is_refused(refusal, 409, "unbalanced") and saved_rows() == before
    expect refusal.text_at("error")
      == "stage 2 of published lesson 1 would build 2 more O than it takes apart"
    expect not commits([
      "delete from atom where card_id = 7 and number = 3",
      "update card set pieces = jsonb_build_object('oxygen', 1, 'hydrogen', 1) where id = 7",
    ])

    expect admin().patch("/cards/{h2o}", `{"revision":1,"name":"Steam"}`).status() == 200
    expect admin().post("/lessons/1/withdraw", "").status() == 200
    peroxide = join(atom_of(h2o, 1, revision: 2), atom_of(h2o, 1, revision: 2))
    expect edit_card(admin(), h2o, peroxide, revision: 2).status() == 200
    expect admin().get("/lessons/1").json_at("stages.1.unbalanced") == `{"O":2}`
  })
}

test "a lesson that would be both short and unbalanced is refused as short" {
  with_classroom(() => {
    _ = post_lesson(burning(kit_id: add_kit(kit(1, 4, oxygen: 4))))
    expect publish(1).status() == 200
    expect is_refused(edit_card(admin(), h2o, doubled(h2o)), 409, "kit_too_small")
  })
}

// An edit checks 100 lessons at a time.
test "a later lesson that would be short comes before earlier ones that wouldn't balance" {
  with_classroom(() => {
    for id in 1..=100 {
      _ = post_lesson(burning())
      expect publish(id).status() == 200
    }

    last = add_published(add_kit(kit(0, 2, oxygen: 1)), [entry(h2o)])
    expect edit_card(admin(), h2o, doubled(h2o)).text_at("error")
      == "published lesson {last} would need 1 more oxygen than its kit contains"
  })
}

test "two authors at once can't unbalance a reaction with changes that are each allowed alone" {
  with_classroom(() => {
    (ann, bo) = (add_account("ann", "author"), add_account("bo", "author"))

    // Ann either publishes the reaction, or makes a stage of a published lesson into one.
    is_published = each(false, true)
    _ = post_lesson(burning(reactions: if is_published { "[]" } else { "[2]" }))
    if is_published { expect publish(1).status() == 200 }

    replies = simulate(only: [], () => tasks.map_index(2, i => if i == 0 {
      edit_card(bo, h2o, doubled(h2o))
    } else if is_published {
      ann.put("/lessons/1", burning())
    } else {
      ann.post("/lessons/1/publish", "")
    }))

    expect replies.count(reply => reply.status() == 200) == 1
    expect replies.any(reply => is_refused(reply, 409, "unbalanced"))
    shown = ann.get("/lessons/1")
    expect shown.json_at("is_published") == "false" or shown.json_at("stages.1.unbalanced") == `{}`
  })
}

// ## Saving a lesson without its reactions

// This is the id of the kit that `with_burning_hydrogen` adds. It has enough sulfur for H2S.
const sulfur_kit = 2

fn reactants() -> List<Text> { [entry(h2, 1, copies: 2), entry(o2, 1)] }

// This leaves out `reactions`, unless it's given them.
fn burning_hydrogen(waters: Int = 2, reactions: Str? = none) -> Text {
  lesson(sulfur_kit, reactants() + [entry(h2o, 2, copies: waters)], reactions)
}

// The scene starts with that as lesson 1, which is published, and has a reaction in stage 2.
fn with_burning_hydrogen(scene: fn()) {
  with_classroom(() => {
    expect add_kit(`{"name":"A kit","pieces":{"hydrogen":9,"oxygen":9,"sulfur":9}}`) == sulfur_kit
    _ = post_lesson(burning_hydrogen(reactions: "[2]"))
    expect publish(1).status() == 200
    scene()
  })
}

fn redraw_water_as_h2s() -> Reply { edit_card(admin(), h2o, water.replace("oxygen", "sulfur")) }

test "a save that leaves out reactions keeps them, and they still hold its cards" {
  with_burning_hydrogen(() => {
    saved = admin().put("/lessons/1", burning_hydrogen().replace("A lesson", "Squeaky pop"))
    expect saved.status() == 200 and saved.text_at("title") == "Squeaky pop"
    expect saved.json_at("reactions") == "[2]" and saved.json_at("is_published") == "true"
    expect is_refused(redraw_water_as_h2s(), 409, "unbalanced")
  })
}

test "the reactions that a save keeps are checked as if it had sent them" {
  with_burning_hydrogen(() => {
    (before, one_stage) = (saved_rows(), lesson(sulfur_kit, reactants()))
    expect is_refused(admin().put("/lessons/1", burning_hydrogen(waters: 1)), 409, "unbalanced")
    expect is_refused(admin().put("/lessons/1", one_stage), 422, "bad_stages")
    expect saved_rows() == before

    // Stages come before the kit, and a lesson that doesn't exist has no reactions to check.
    expect is_refused(admin().put("/lessons/1", lesson(9, reactants())), 422, "bad_stages")
    expect admin().put("/lessons/2", one_stage).status() == 404

    expect admin().post("/lessons/1/withdraw", "").status() == 200
    expect is_refused(admin().put("/lessons/1", one_stage), 422, "bad_stages")
    draft = admin().put("/lessons/1", burning_hydrogen(waters: 1))
    expect draft.status() == 200 and draft.json_at("reactions") == "[2]"
    expect draft.json_at("stages.1.unbalanced") == `{"H":-2,"O":-1}`
  })
}

test "an empty list clears a lesson's reactions, a null is refused, and a new lesson has none" {
  with_burning_hydrogen(() => {
    expect post_lesson(burning_hydrogen()).json_at("reactions") == "[]"
    expect admin().put("/lessons/1", burning_hydrogen(reactions: "null")).status() == 400

    cleared = admin().put("/lessons/1", burning_hydrogen(reactions: "[]"))
    expect cleared.status() == 200 and cleared.json_at("reactions") == "[]"
    expect cleared.json_at("is_published") == "true" and redraw_water_as_h2s().status() == 200
  })
}

test "a save that leaves out reactions never undoes those that another author sends at once" {
  with_burning_hydrogen(() => {
    (ann, bo) = (add_account("ann", "author"), add_account("bo", "author"))
    (before, sent) = each(("[2]", "[]"), ("[]", "[2]"))
    expect ann.put("/lessons/1", burning_hydrogen(reactions: before)).status() == 200

    replies = simulate(only: [], () => tasks.map_index(2, i => if i == 0 {
      ann.put("/lessons/1", burning_hydrogen())
    } else {
      bo.put("/lessons/1", burning_hydrogen(reactions: sent))
    }))

    expect replies.all(reply => reply.status() == 200)
    expect ann.get("/lessons/1").json_at("reactions") == sent
  })
}

// ## Where a card is used

// These are the ids of the lessons that `with_two_lessons` publishes.
const burning_lesson = 1
const alkanes_lesson = 2

fn methane_around(card: Int) -> Text {
  lesson(student_kit, [entry(ch4, 1), entry(card, 2), entry(ch4, 3, copies: 3)])
}

// The scene is given an author and a teacher. Propane is the only card that no lesson uses, and the
// cards are listed in the order ch4, c2h6, c3h8, o2, co2, h2o.
fn with_two_lessons(scene: fn(TestClient, TestClient)) {
  with_classroom(() => {
    for card in [c4h10, h2] { expect admin().delete("/cards/{card}").status() == 204 }

    reactants = [entry(ch4, 1), entry(o2, 1, copies: 2)]
    products = [entry(co2, 2), entry(h2o, 2, copies: 2)]
    for body in [lesson(student_kit, reactants[..] + products), methane_around(c2h6)] {
      expect publish(post_lesson(body).int_at("id")).status() == 200
    }

    scene(add_account("ann", "author"), add_account("tom", "teacher"))
  })
}

test "a card's lessons are listed once each, oldest first, and in the usual form" {
  with_two_lessons((ann, tom) => {
    for client in [ann, tom] {
      expect lessons_of(client, ch4) == [burning_lesson, alkanes_lesson]
      expect lessons_of(client, h2o) == [burning_lesson]
      expect lessons_of(client, c3h8).is_empty()
      expect client.get("/lessons?card={ch4}").body == client.get("/lessons").body
    }
  })
}

test "an id that names no card has no lessons, and one that isn't a whole number is refused" {
  with_two_lessons((ann, _) => {
    for id in [999_999, 0, -1, Int.max_value()] {
      reply = ann.get("/lessons?card={id}")
      expect reply.status() == 200 and reply.json_at("items") == "[]"
    }

    for word in ["x", "1.5", "1,2", ""] { expect ann.get("/lessons?card={word}").status() == 400 }
  })
}

test "a card counts each lesson once, however many entries, copies or stages have it" {
  with_two_lessons((ann, tom) => {
    for client in [ann, tom] {
      page = client.get("/cards")
      expect lesson_counts(page) == [2, 1, 0, 1, 1, 1] and count_of(client, ch4) == 2
      expect page.json_at("items.0")
        == `{"id":1,"name":"A card","revision":1,"pieces":{"carbon":1,"hydrogen":4},"lesson_count":2}`
    }
  })
}

test "unused=true keeps the cards that no lesson uses, false keeps all, and no other word will do" {
  with_two_lessons((ann, tom) => {
    for client in [ann, tom] {
      expect unused_cards(client) == [c3h8]
      all = client.get("/cards?unused=false")
      expect all.int_at("items.size") == 6 and all.body == client.get("/cards").body
      expect client.get("/cards?unused=true").json_at("items.0") == all.json_at("items.2")
    }

    words: List<Text> = ["maybe", "1", "0", "on", "off", "yes", "no", "TRUE", "False", ""]
    expect words.filter(word => ann.get("/cards?unused={word}").status() != 400) == []
  })
}

test "the counts follow a lesson's edit at once, and the cards keep their revisions" {
  with_two_lessons((ann, _) => {
    expect ann.put("/lessons/{alkanes_lesson}", methane_around(c3h8)).status() == 200
    expect count_of(ann, c2h6) == 0 and count_of(ann, c3h8) == 1
    expect unused_cards(ann) == [c2h6]
    for card in [c2h6, c3h8] { expect ann.get("/cards/{card}").int_at("revision") == 1 }

    expect ann.delete("/cards/{c2h6}").status() == 204
    expect is_refused(ann.delete("/cards/{c3h8}"), 409, "in_use")
  })
}

test "a card that was only copied isn't used by the new card's lessons" {
  with_two_lessons((ann, _) => {
    added = post_card(ann, join(atom_of(ch4, 1), atom_of(h2o, 1)), "Methanol")
    expect added.int_at("lesson_count") == 0

    methanol = added.int_at("id")
    _ = add_published(student_kit, [entry(methanol)])
    expect [methanol, ch4, h2o].map(card => count_of(ann, card)) == [1, 2, 1]

    renamed = ann.patch("/cards/{ch4}", `{"revision":1,"name":"Marsh gas"}`)
    expect renamed.int_at("lesson_count") == 2
  })
}

test "a draft is a use of its cards, but only to authors" {
  with_two_lessons((ann, tom) => {
    draft = ann.post("/lessons", lesson(student_kit, [entry(c3h8, 1)])).int_at("id")
    expect lessons_of(ann, c3h8) == [draft] and count_of(ann, c3h8) == 1
    expect ann.patch("/cards/{c3h8}", `{"revision":1}`).int_at("lesson_count") == 1
    expect lessons_of(tom, c3h8).is_empty() and count_of(tom, c3h8) == 0
    expect unused_cards(ann).is_empty() and unused_cards(tom) == [c3h8]
    expect is_refused(ann.delete("/cards/{c3h8}"), 409, "in_use")

    expect ann.delete("/lessons/{draft}").status() == 204
    expect lessons_of(ann, c3h8).is_empty() and count_of(ann, c3h8) == 0
    expect ann.delete("/cards/{c3h8}").status() == 204
  })
}

test "the lists of where cards are used come in full pages" {
  set_time_limit(120s)
  with_two_lessons((ann, tom) => {
    var with_water: List<Int> = [burning_lesson]
    for _ in 0..150 {
      with_water.push(add_published(student_kit, [entry(h2o)]))
      _ = add_published(student_kit, [entry(c2h6)])
    }

    for client in [ann, tom] {
      first = client.get("/lessons?card={h2o}")
      rest = client.get("/lessons?card={h2o}&after={first.text_at("next")}")
      expect listed_ids(first) == with_water[..100] and listed_ids(rest) == with_water[100..]
      expect is_last_page(rest) and count_of(client, h2o) == 151
    }

    drawn = List.filled_by(3, _ => add_card(ann, water))
    for client in [ann, tom] {
      first = client.get("/cards?unused=true&limit=2")
      rest = client.get("/cards?unused=true&limit=2&after={first.text_at("next")}")
      expect listed_ids(first) == [c3h8, drawn[0]] and listed_ids(rest) == drawn[1..]
      expect is_last_page(rest)
    }
  })
}

fn is_last_page(page: Reply) -> Bool { json.parse(page.body).at("next").opt_text() is none }

// Reads a list two at a time. Each page has to be full, unless it's the last.
fn ids_on_all_pages(client: TestClient, path: Str) -> List<Int> {
  var page = client.get("{path}&limit=2"), ids = listed_ids(page)
  while not is_last_page(page) {
    expect page.int_at("items.size") == 2
    page = client.get("{path}&limit=2&after={page.text_at("next")}")
    ids += listed_ids(page)
  }

  ids
}

// Adds, replaces, publishes, withdraws or deletes a lesson.
fn change_a_lesson(author: TestClient, edit rng: random.Rng, cards: [Int]) -> Reply {
  entries = List.filled_by(1 + rng.below(3), at => entry(cards[rng.below(cards.size)], at + 1))
  body = lesson(student_kit, entries)
  lessons = listed_ids(author.get("/lessons"))
  id = rng.choice(lessons) else return author.post("/lessons", body)
  match rng.below(8) {
    0 | 1 => author.post("/lessons", body)
    2 => author.put("/lessons/{id}", body)
    3 | 4 | 5 => author.post("/lessons/{id}/publish", "")
    6 => author.post("/lessons/{id}/withdraw", "")
    else => author.delete("/lessons/{id}")
  }
}

test "a count is the length of its list, and a card can be deleted exactly when it's 0" (
  seed: Seed,
) {
  set_time_limit(120s)
  with_two_lessons((ann, tom) => {
    var rng = random.new(seed), cards = listed_ids(ann.get("/cards"))
    for _ in 0..40 {
      expect change_a_lesson(ann, edit rng, cards).status() < 300
      expect uses_match_entries()

      at = rng.below(cards.size)
      for client in [ann, tom] {
        count = count_of(client, cards[at])
        expect ids_on_all_pages(client, "/lessons?card={cards[at]}").size == count
        expect ids_on_all_pages(client, "/cards?unused=true").has(cards[at]) == (count == 0)
      }

      if count_of(ann, cards[at]) == 0 {
        expect ann.delete("/cards/{cards[at]}").status() == 204
        cards[at] = add_card(ann, water)
      } else {
        expect is_refused(ann.delete("/cards/{cards[at]}"), 409, "in_use")
      }
    }
  })
}

test "when a card is put in a lesson as it's deleted, one is refused, and no list is half changed" {
  with_two_lessons((ann, _) => {
    bo = add_account("bo", "author")
    replies = simulate(only: [], () => tasks.map_index(3, i => match i {
      0 => ann.put("/lessons/{alkanes_lesson}", methane_around(c3h8))
      1 => bo.delete("/cards/{c3h8}")
      else => admin().get("/cards?unused=true")
    }))

    if replies[0].status() == 200 {
      expect is_refused(replies[1], 409, "in_use")
      expect lesson_counts(bo.get("/cards")) == [2, 0, 1, 1, 1, 1]
    } else {
      expect is_refused(replies[0], 422, "no_such_card") and replies[1].status() == 204
      expect lesson_counts(bo.get("/cards")) == [2, 1, 1, 1, 1]
    }

    // The list is the one from before the change that was saved, or the one from after it.
    listed = listed_ids(replies[2])
    expect listed == [c3h8] or listed == unused_cards(bo)
    expect lesson_counts(replies[2]).all(count => count == 0)
  })
}

// ## A plain model of lessons and kits
// The proofs can't see which rows a statement finds, so this compares those with a model. Each of
// its cards is a row of one piece, and it finds a stage's needs by playing the lesson through.

const model_pieces: List<Piece> = [:carbon, :sulfur_4, :sulfur_6]

data ModelCard { piece: Piece, size: Int }
data ModelEntry { card: Int, copies: Int, stage: Int = 1, until: Int = 1 }

data ModelLesson {
  kit: Int,
  cards: List<ModelEntry>,
  reactions: List<Int> = [],
  is_published: Bool = false,
}

// A kit is a heap of loose pieces.
data Catalog { cards: List<ModelCard>, kits: List<List<Piece>>, lessons: List<ModelLesson> }

fn Catalog.heap(self, entries: [ModelEntry]) -> List<Piece> {
  entries.flat_map(each => {
    card = @cards[each.card - 1]
    List.filled(card.size * each.copies, card.piece)
  })
}

// Returns the pieces that are in use in each stage.
fn Catalog.play(self, of: ModelLesson) -> List<List<Piece>> {
  var standing = List<ModelEntry>(), in_use = List<List<Piece>>()
  for stage in 1..=(of.cards.map(each => each.stage).max() else 0) {
    standing.retain(each => each.until != stage - 1)
    standing.extend(of.cards.filter(each => each.stage == stage))
    in_use.push(@heap(standing))
  }

  in_use
}

// Returns the most of each piece that one of the heaps has beyond those in the box.
fn lacking(heaps: [List<Piece>], box: [Piece]) -> Map<Piece, Int> {
  var most = Map<Piece, Int>()
  for piece in model_pieces {
    for heap in heaps {
      short = heap.count(each => each == piece) - box.count(each => each == piece)
      if short > (most.get(piece) else 0) { most[piece] = short }
    }
  }

  most
}

fn Catalog.unbalanced(self, of: ModelLesson, stage: Int) -> Map<Text, Int> {
  var extra = Map.of(["C", "S"], symbol => (copy symbol, 0))
  if of.reactions.has(stage) {
    for piece in @heap(of.cards.filter(each => each.stage == stage)) { extra[piece.element] += 1 }
    for piece in @heap(of.cards.filter(each => each.until == stage - 1)) {
      extra[piece.element] -= 1
    }
  }

  extra.retain((_, count) => count != 0)
  extra
}

// The status and code that a change which led to this catalog should be refused with.
fn Catalog.refusal(self) -> (Int, Text)? {
  shown = @lessons.filter(each => each.is_published)
  if @lessons.any(each => each.reactions.any(stage => stage > @play(each).size)) {
    (422, "bad_stages")
  } else if shown.any(each => not lacking(@play(each), @kits[each.kit - 1]).is_empty()) {
    (409, "kit_too_small")
  } else if shown.any(
    each => each.reactions.any(stage => not @unbalanced(each, stage).is_empty())
  ) {
    (409, "unbalanced")
  } else {
    none
  }
}

// What a teacher with this box should be told, as JSON.
fn Catalog.verdicts(self, box: [Piece], card: Int?) -> Text {
  var items = List<Text>()
  for at, each in @lessons {
    if not each.is_published { continue }
    if card is some(id) and not each.cards.any(listed => listed.card == id) { continue }
    heaps = @play(each)
    short_stages = List
      .filled_by(heaps.size, before => before + 1)
      .filter(stage => not lacking(heaps[stage - 1..stage], box).is_empty())
    verdict = json.object()
      .put("lesson", at + 1)
      .put("title", "A lesson")
      .put("can_build", short_stages.is_empty())
    items.push(
      verdict.put("missing", lacking(heaps, box)).put("short_stages", short_stages).finish()
    )
  }

  "[{items.join(",")}]"
}

fn Catalog.expect_shown(self, id: Int) {
  (shown, of) = (admin().get("/lessons/{id}"), @lessons[id - 1])
  heaps = @play(of)
  expect shown.json_at("needs") == json.encode(lacking(heaps, []))
  expect shown.json_at("missing") == json.encode(lacking(heaps, @kits[of.kit - 1]))
  expect of_each_stage(shown, "needs") == heaps.map(heap => json.encode(lacking([heap], [])))
  expect of_each_stage(shown, "unbalanced")
    == List.filled_by(heaps.size, at => json.encode(@unbalanced(of, at + 1)))
}

fn Catalog.lessons_using(self, card: Int, sees_drafts: Bool) -> List<Int> {
  var ids = List<Int>()
  for at, each in @lessons {
    if not each.is_published and not sees_drafts { continue }
    if each.cards.any(listed => listed.card == card) { ids.push(at + 1) }
  }

  ids
}

fn Catalog.expect_uses(self, client: TestClient, card: Int, sees_drafts: Bool) {
  ids = List.filled_by(@cards.size, at => at + 1)
  expect lessons_of(client, card) == @lessons_using(card, sees_drafts)
  expect lesson_counts(client.get("/cards")) == ids.map(id => @lessons_using(id, sees_drafts).size)
  expect unused_cards(client) == ids.filter(id => @lessons_using(id, sees_drafts).is_empty())
}

fn kit_of(box: [Piece]) -> Text {
  json.object().put("name", "A kit").put("pieces", lacking([box], [])).finish()
}

fn box_with(count: fn() -> Int) -> List<Piece> {
  var box = List<Piece>()
  for piece in model_pieces { box.grow_by(count(), piece) }
  box
}

fn Catalog.random_lesson(self, edit rng: random.Rng) -> ModelLesson {
  last = 1 + rng.below(3)
  var cards = List<ModelEntry>(), reactions = List<Int>()
  for at in 0..last + rng.below(3) {
    stage = if at < last { at + 1 } else { 1 + rng.below(last) }
    until = if rng.below(3) == 0 { stage + rng.below(last - stage + 1) } else { stage }
    cards.push(ModelEntry { card: 1 + rng.below(3), copies: 1 + rng.below(2), stage, until })
  }

  // A reaction seldom balances by chance, so most are made to build what they take apart, from any
  // cards of the same elements.
  for stage in 2..=last {
    if rng.below(3) == 0 { continue }
    reactions.push(stage)
    reactants = cards.filter(each => each.until == stage - 1)
    if reactants.is_empty() or rng.below(4) == 0 { continue }
    cards.retain(each => each.stage != stage)
    for each in reactants {
      (card, atoms) = (1 + rng.below(3), @heap([each]))
      ModelCard { piece, size } = @cards[card - 1]
      cards.push(
        if piece.element == atoms[0].element and atoms.size % size == 0 {
          ModelEntry { card, copies: atoms.size / size, stage, until: stage }
        } else {
          ModelEntry { ..each, stage, until: stage }
        }
      )
    }
  }

  rng.shuffle(edit cards)
  ModelLesson { kit: 1 + rng.below(3), cards, reactions }
}

fn ModelLesson.entries(self) -> List<Text> {
  @cards.map(each => entry(each.card, each.stage, each.until, each.copies))
}

// Sends the server one change, and makes it in the model whether or not that's allowed.
fn Catalog.change_at_random(edit self, edit rng: random.Rng, id: Int) -> Reply {
  match rng.below(8) {
    0 => {
      card = ModelCard { piece: model_pieces[rng.below(3)], size: 1 + rng.below(4) }
      @cards[id - 1] = card
      revision = admin().get("/cards/{id}").int_at("revision")
      edit_card(admin(), id, row_of(card.piece, card.size), revision)
    }
    1 => {
      @kits[id - 1] = box_with(() => rng.below(16))
      admin().put("/kits/{id}", kit_of(@kits[id - 1]))
    }
    2 | 3 => {
      changed = ModelLesson {
        ..@random_lesson(edit rng),
        is_published: @lessons[id - 1].is_published,
      }

      @lessons[id - 1] = changed
      body = lesson(changed.kit, changed.entries(), reactions: json.encode(changed.reactions))
      admin().put("/lessons/{id}", body)
    }
    4 => {
      // This save has new cards or the same ones, and says nothing of reactions.
      if rng.below(3) > 0 { @lessons[id - 1].cards = @random_lesson(edit rng).cards }
      admin().put("/lessons/{id}", lesson(@lessons[id - 1].kit, @lessons[id - 1].entries()))
    }
    5 => {
      @lessons[id - 1].is_published = false
      admin().post("/lessons/{id}/withdraw", "")
    }
    else => {
      @lessons[id - 1].is_published = true
      publish(id)
    }
  }
}

test "an edit is refused, and a kit can build a lesson, exactly when the model says" (seed: Seed) {
  set_time_limit(5m)
  with_server(() => {
    var rng = random.new(seed), model = Catalog { cards: [], kits: [], lessons: [] }
    for id in 1..=3 {
      (piece, stock) = (model_pieces[id - 1], box_with(() => 6))
      _ = (add_card(admin(), row_of(piece, id)), add_kit(kit_of(stock)))
      _ = post_lesson(lesson(id, [entry(id)]))
      model.cards.push(ModelCard { piece, size: id })
      model.kits.push(stock)
      model.lessons.push(ModelLesson { kit: id, cards: [ModelEntry { card: id, copies: 1 }] })
    }

    tom = add_account("tom", "teacher")
    box = box_with(() => 2 + rng.below(5))
    own = "/my-kits/{tom.post("/my-kits", kit_of(box)).int_at("id")}/lessons"
    for _ in 0..100 {
      var changed = copy model
      id = 1 + rng.below(3)
      reply = changed.change_at_random(edit rng, id)
      if changed.refusal() is some((status, code)) {
        expect is_refused(reply, status, code)
      } else {
        expect reply.status() == 200
        model = changed
      }

      model.expect_shown(id)

      // Whatever was sent or refused, each lesson has the last reactions that were saved for it.
      for at, each in model.lessons {
        expect admin().get("/lessons/{at + 1}").json_at("reactions") == json.encode(each.reactions)
      }

      card = 1 + rng.below(3)
      expect tom.get(own).json_at("items") == model.verdicts(box, none)
      expect tom.get("{own}?card={card}").json_at("items") == model.verdicts(box, card)
      model.expect_uses(admin(), card, sees_drafts: true)
      model.expect_uses(tom, card, sees_drafts: false)
    }
  })
}

// ## Every route
// These find the routes by themselves, including any that are added later.

// Two reactions, which each take a model apart and build it again.
fn rebuilt(card: Int) -> Text {
  lesson(1, [entry(card, 1, until: 1), entry(card, 2), entry(card, 3)], reactions: "[2,3]")
}

// Makes the maker's cards, kits and lessons, which all teachers share.
fn stock_catalog() {
  (card, kit_id) = (add_card(admin(), methane), add_kit(kit(2, 6)))
  for _ in 0..2 { _ = add_published(kit_id, [entry(card)]) }
  _ = add_card(admin(), doubled(card))
  _ = edit_card(admin(), card, doubled(card))
  _ = add_card(admin(), cut(card, 1, 5, revision: 2))
  _ = publish(post_lesson(rebuilt(2)).int_at("id"))
}

fn with_catalog(scene: fn()) {
  with_server(() => {
    stock_catalog()
    scene()
  })
}

fn set_up_teacher(name: Str) -> Customer {
  (teacher, author) = (add_account(name, "teacher"), add_account("author", "author"))
  (card, spare) = (add_card(author, methane), add_card(author, water))
  _ = edit_card(author, card, water)
  for recipe in [join(atom_of(2, 1), atom_of(2, 1), order: 2), cut(2, 1, 5)] {
    made = add_card(author, recipe)
    _ = author.patch("/cards/{made}", "\{\"revision\":1,\"name\":\"Remade\",\"molecule\":{recipe}}")
  }

  diazene: Str = `{"type":"draw","atoms":["hydrogen","nitrogen","nitrogen","hydrogen"],"bonds":[{"from":1,"to":2,"order":1},{"from":2,"to":3,"order":2},{"from":3,"to":4,"order":1}],"steps":[[1,2],[3,4]]}`
  _ = edit_card(author, add_card(author, diazene), diazene)

  _ = author.put("/kits/{author.post("/kits", kit(1, 4)).int_at("id")}", kit(2, 6))
  _ = author.delete("/cards/{spare}")
  draft = author.post("/lessons", lesson(1, [entry(card)])).int_at("id")
  _ = author.put("/lessons/{draft}", lesson(1, [entry(card), entry(1)], title: "Not announced yet"))

  reaction = author.post("/lessons", rebuilt(card)).int_at("id")
  _ = author.put("/lessons/{reaction}", rebuilt(2))

  kit_name = "{name}'s own kit"
  own = teacher.post("/my-kits", kit(2, 6, name: kit_name)).int_at("id")
  _ = teacher.post("/my-kits", kit(1, 4, name: kit_name))
  _ = teacher.put("/my-kits/{own}", kit(2, 7, name: kit_name))
  _ = teacher.delete("/my-kits/{teacher.post("/my-kits", kit(0, 0, name: kit_name)).int_at("id")}")
  for path in [copy "/my-kits", "/my-kits/{own}/lessons"] {
    _ = teacher.get("{path}?after={teacher.get("{path}?limit=1").text_at("next")}")
  }

  Customer {
    people: [teacher],
    staff: [admin(), author],
    staff_only: ["/accounts/*"],
    refused: [(teacher, "POST PUT PATCH DELETE /* except /my-kits/*"), (author, "/accounts/*")],
    never_changes: [
      ([teacher, author], "select id, name, role, token_hash::text from account"),
      ([admin(), author], "select teacher_kit::text from teacher_kit where name = {kit_name}"),
    ],
    never_sees: [
      (
        [teacher],
        "select title from lesson where title = 'Not announced yet' and not is_published",
      ),
      ([admin(), author], "select name from teacher_kit where name = {kit_name}"),
    ],
  }
}

test "teachers are kept apart, and change nothing of the maker's" {
  set_time_limit(5m)
  access_test.run(
    with_catalog,
    set_up_teacher,
    [
      :shared("/cards/*"),
      :shared("/kits/*"),
      :shared("/lessons/*"),
      :shared_input("GET /my-kits/:id/lessons", "card"),
    ],
    read_rows: test_db.rows,
  )
}

// The test above reports that it didn't see every kind of recipe work.
test "a teacher can't save a card by any recipe that an author can" {
  with_catalog(() => {
    (ann, tom) = (add_account("ann", "author"), add_account("tom", "teacher"))
    for recipe in [copy water, doubled(2), cut(2, 1, 5)] {
      id = add_card(ann, recipe)
      before = saved_rows()
      expect post_card(tom, recipe).status() == 403 and edit_card(tom, id, recipe).status() == 403
      expect saved_rows() == before
      expect edit_card(ann, id, recipe).status() == 200
    }
  })
}

test "deleting a card changes and shows nothing else, and a teacher can't do it" {
  with_catalog(() => {
    (ann, tom) = (add_account("ann", "author"), add_account("tom", "teacher"))
    _ = tom.post("/my-kits", kit(1, 4))
    in_draft = add_card(ann, water)
    _ = ann.post("/lessons", lesson(1, [entry(in_draft)]))
    before = saved_rows()
    spare = add_card(ann, methane)

    // A refusal that named the draft would give it away.
    refusals = [spare, in_draft, 1, 99].map(id => tom.delete("/cards/{id}"))
    expect refusals.all(reply => reply.status() == 403 and reply.body == refusals[0].body)

    deleted = ann.delete("/cards/{spare}")
    expect deleted.status() == 204 and deleted.body.is_empty()
    expect saved_rows() == before
  })
}

test "no run of requests breaks a rule or gets a 500" (seed: Seed) {
  set_time_limit(5m)
  request_search.run(with_server, seed, requests: 300, name => {
    stock_catalog()  // The search starts from the requests that it sees here.
    customer = set_up_teacher(name)

    // Only `people` send its requests, so the author and the admin have to be among them.
    Customer { people: customer.staff + customer.people }
  })
}

// ## Secrets
// Each scene is played with a secret and without it. Outsiders then try every route in both, and
// have to be sent the same replies.

test "nobody else can tell that a teacher has a kit" {
  set_time_limit(5m)
  two_worlds.run(with_catalog, worlds => {
    (tom, una) = (add_account("tom", "teacher"), add_account("una", "teacher"))
    outsiders = [una, add_account("ann", "author"), admin(), anonymous()]
    _ = una.post("/my-kits", kit(1, 4))
    secret = worlds.secretly(owner: tom, outsiders, () => tom.post("/my-kits", kit(2, 6)))
    _ = una.post("/my-kits", kit(2, 8))
    for outsider in outsiders {
      _ = outsider.put("/my-kits/{secret.int_at("id")}", kit(0, 0))
      _ = outsider.put("/kits/1", kit(4, 12))
    }

    worlds.also_get(["/my-kits?limit=1"])
  })
}

// Lessons share one run of ids, so a teacher can tell that a number was used (NOTES.md). Here the
// secret is all the rest: what became of that lesson, and what it says.
test "a teacher can't tell a draft or a withdrawn lesson from a deleted one" {
  set_time_limit(5m)
  two_worlds.run(with_catalog, worlds => {
    (ann, tom) = (add_account("ann", "author"), add_account("tom", "teacher"))
    own = tom.post("/my-kits", kit(2, 6)).int_at("id")
    (draft, withdrawn) = (ann.post("/lessons", lesson(1, [entry(2)])), add_published(1, [entry(1)]))
    _ = worlds.secretly_either(
      owner: ann,
      outsiders: [tom, anonymous()],
      () => {
        _ = ann.post("/lessons/{withdrawn}/withdraw", "")
        ann.put(
          "/lessons/{draft.int_at("id")}",
          lesson(1, [entry(1, copies: 9), entry(3)], title: "Next term"),
        )
      },
      () => {
        _ = ann.delete("/lessons/{withdrawn}")
        ann.delete("/lessons/{draft.int_at("id")}")
      },
    )

    _ = add_published(1, [entry(1)])
    _ = tom.put("/my-kits/{own}", kit(9, 99))
    _ = tom.put("/kits/1", kit(0, 0))
    for limit in 1..=3 {
      worlds.also_get(["/lessons?limit={limit}", "/my-kits/{own}/lessons?card=1&limit={limit}"])
      worlds.also_get(["/lessons?card=1&limit={limit}", "/lessons?card=3&limit={limit}"])
      worlds.also_get(["/cards?unused=true&limit={limit}"])
    }
  })
}
