// Stages that have to build exactly the atoms that they take apart.
import json
import tasks
import server/scenarios { Reply }
import ../main { with_server }
import ../pieces { Piece }
import ./classroom { alkanes, c2h6, ch4, co2, h2, h2o, o2, student_kit, with_classroom }
import ./helpers {
  add_account, add_card, add_kit, add_published, admin, atom_of, commits, doubled, edit_card, entry,
  expect_bad_stages, is_refused, join, kit, lesson, not_stages, of_each_stage, oxide, post_lesson,
  publish, row_of, saved_rows, water,
}

with main

// ## Balancing

fn burning(
  waters: Int = 2,
  reactions: Str = "[2]",
  kit_id: Int = student_kit,
  also: [Text] = [],
) -> Text {
  entries = [entry(ch4, 1), entry(o2, 1, copies: 2), entry(co2, 2), entry(h2o, 2, copies: waters)]
  lesson(kit_id, entries + also, reactions)
}

test "burning methane balances, even with another model left standing" {
  with_classroom(() => {
    plain = post_lesson(burning())
    expect plain.json_at("needs") == `{"hydrogen":4,"carbon":1,"oxygen":4}`
    expect plain.json_at("reactions") == "[2]"
    expect plain.json_at("stages.1.take_apart") == `[{"card":1,"copies":1},{"card":5,"copies":2}]`

    watched = post_lesson(burning(also: [entry(c2h6, 1, until: 2)]))
    expect watched.json_at("needs") == `{"hydrogen":10,"carbon":3,"oxygen":4}`
    for added in [plain, watched] {
      expect of_each_stage(added, "unbalanced") == [`{}`, `{}`]
      expect publish(added.int_at("id")).status() == 200
    }
  })
}

test "a draft shows what each reaction has too much or too little of" {
  with_classroom(() => {
    expect of_each_stage(post_lesson(burning(waters: 1)), "unbalanced") == [`{}`, `{"H":-2,"O":-1}`]

    replaced = admin().put("/lessons/1", burning(reactions: "[3,2]", also: [entry(c2h6, 3)]))
    expect replaced.json_at("reactions") == "[2,3]"
    expect of_each_stage(replaced, "unbalanced") == [`{}`, `{}`, `{"H":2,"C":1,"O":-4}`]

    // A reaction that takes nothing apart makes its atoms from nothing.
    from_nothing = lesson(student_kit, [entry(o2, 1, until: 2), entry(o2, 2)], reactions: "[2]")
    expect of_each_stage(post_lesson(from_nothing), "unbalanced") == [`{}`, `{"O":2}`]
    expect admin().put("/lessons/1", alkanes()).json_at("reactions") == "[2,3]"
  })
}

test "one sulfur piece balances another, though the kit needs both" {
  with_classroom(() => {
    (so2, so3) = (add_card(admin(), oxide("sulfur_4", 2)), add_card(admin(), oxide("sulfur_6", 3)))
    entries = [entry(so2, 1, copies: 2), entry(o2, 1), entry(so3, 2, copies: 2)]
    kit_id = add_kit(`{"name":"A kit","pieces":{"oxygen":6,"sulfur_4":2,"sulfur_6":2}}`)
    added = post_lesson(lesson(kit_id, entries, reactions: "[2]"))
    expect of_each_stage(added, "unbalanced") == [`{}`, `{}`]
    expect added.json_at("needs") == `{"oxygen":6,"sulfur_4":2,"sulfur_6":2}`
    expect publish(1).status() == 200
  })
}

test "each piece counts as one atom of its element" {
  with_server(() => {
    card_of = Map.of(Piece.all, piece => (piece, add_card(admin(), row_of(piece, 1))))
    one_of_each = Map.of(Piece.all, piece => (piece, 1))
    kit_id = add_kit(json.object().put("name", "A kit").put("pieces", one_of_each).finish())
    first = [Piece.nitrogen, :phosphorus].map(piece => entry(card_of[piece], 1))

    all = Piece.all.map(piece => entry(card_of[piece], 2))
    expect post_lesson(lesson(kit_id, first + all, reactions: "[2]")).json_at("stages.1.unbalanced")
      == `{"H":1,"B":1,"C":1,"N":1,"O":1,"F":1,"Si":1,"P":1,"S":3,"Cl":1,"Br":1,"I":1}`

    others = [Piece.nitrogen_4, :phosphorus_5].map(piece => entry(card_of[piece], 2))
    expect admin().put("/lessons/1", lesson(kit_id, first + others, reactions: "[2]")).status()
      == 200
    expect publish(1).status() == 200
  })
}

test "a reaction is a stage after the first, and is listed once" {
  with_classroom(() => {
    _ = post_lesson(burning())
    for (reactions, words) in [
      ("[1]", "reaction 1 is the first stage, which has nothing to take apart"),
      ("[3]", "reaction 3 is after the last stage, which is 2"),
      ("[2,2]", "reaction 2 is listed twice"),
    ] {
      expect_bad_stages(burning(reactions: reactions), words)
    }

    for value in not_stages {
      expect post_lesson(burning(reactions: value)).status() == 400
      expect post_lesson(burning(reactions: "[{value}]")).status() == 400
    }
  })
}

test "a lesson that doesn't balance can't be published, and a published one can't be made so" {
  with_classroom(() => {
    _ = (post_lesson(burning()), post_lesson(burning(waters: 1)))
    expect publish(1).status() == 200
    before = saved_rows()

    refusal = publish(2)
    expect is_refused(refusal, 409, "unbalanced")
    expect refusal.text_at("error")
      == "stage 2 of published lesson 2 would build 2 fewer H than it takes apart"
    expect is_refused(admin().put("/lessons/1", burning(waters: 1)), 409, "unbalanced")
    expect saved_rows() == before

    no_reaction = burning(waters: 1, reactions: "[]")
    expect admin().put("/lessons/2", no_reaction).status() == 200 and publish(2).status() == 200
    expect is_refused(admin().put("/lessons/2", burning(waters: 1)), 409, "unbalanced")

    // The database refuses these too.
    expect not commits(["update lesson set reactions = array[2]"])
    expect not commits(["update lesson_card set copies = 1 where card_id = {h2o}"])
    expect not commits(["update lesson_card set until = 2 where card_id = {ch4}"])
    expect commits(["update lesson set reactions = array[]::integer[]"])
  })
}

test "a card in a published reaction can be renamed, but its atoms only change once that's withdrawn" {
  with_classroom(() => {
    _ = post_lesson(burning())
    expect publish(1).status() == 200
    before = saved_rows()

    refusal = edit_card(admin(), h2o, doubled(h2o))
    expect is_refused(refusal, 409, "unbalanced") and saved_rows() == before
    expect refusal.text_at("error")
      == "stage 2 of published lesson 1 would build 2 more O than it takes apart"
    expect not commits([
      "delete from atom where card_id = {h2o} and number = 3",
      "update card set pieces = jsonb_build_object('oxygen', 1, 'hydrogen', 1) where id = {h2o}",
    ])

    expect admin().patch("/cards/{h2o}", `{"revision":1,"name":"Steam"}`).status() == 200
    expect admin().post("/lessons/1/withdraw", "").status() == 200
    peroxide = join(atom_of(h2o, 1, revision: 2), atom_of(h2o, 1, revision: 2))
    expect edit_card(admin(), h2o, peroxide, revision: 2).status() == 200
    expect admin().get("/lessons/1").json_at("stages.1.unbalanced") == `{"O":2}`
  })
}

test "a lesson that would be both short and unbalanced is refused as short" {
  with_classroom(() => {
    _ = post_lesson(burning(kit_id: add_kit(kit(1, 4, oxygen: 4))))
    expect publish(1).status() == 200
    expect is_refused(edit_card(admin(), h2o, doubled(h2o)), 409, "kit_too_small")
  })
}

test "a refusal names the lowest-numbered lesson, and its first stage that wouldn't balance" {
  with_server(() => {
    (outer, middle) = (add_card(admin(), row_of(:oxygen, 1)), add_card(admin(), row_of(:oxygen, 1)))
    kit_id = add_kit(`{"name":"A kit","pieces":{"oxygen":1,"sulfur":1}}`)
    body = lesson(kit_id, [entry(outer, 1), entry(middle, 2), entry(outer, 3)], reactions: "[3,2]")
    _ = (post_lesson(body), post_lesson(body))
    expect publish(2).status() == 200 and publish(1).status() == 200

    unbalanced = edit_card(admin(), middle, row_of(:sulfur, 1))
    expect is_refused(unbalanced, 409, "unbalanced")
    expect unbalanced.text_at("error")
      == "stage 2 of published lesson 1 would build 1 fewer O than it takes apart"

    short = edit_card(admin(), middle, row_of(:carbon, 1))
    expect is_refused(short, 409, "kit_too_small")
    expect short.text_at("error")
      == "published lesson 1 would need 1 more carbon than its kit contains"
  })
}

// The first 100 lessons fill a `batch_size` of published.stet, so the last is checked in another.
test "a later lesson that would be short comes before earlier ones that wouldn't balance" {
  with_classroom(() => {
    for id in 1..=100 {
      _ = post_lesson(burning())
      expect publish(id).status() == 200
    }

    last = add_published(add_kit(kit(0, 2, oxygen: 1)), [entry(h2o)])
    expect edit_card(admin(), h2o, doubled(h2o)).text_at("error")
      == "published lesson {last} would need 1 more oxygen than its kit contains"
  })
}

test "two authors at once can't unbalance a reaction with changes that are each allowed alone" {
  with_classroom(() => {
    (ann, bo) = (add_account("ann", "author"), add_account("bo", "author"))

    // Ann either publishes the reaction, or makes a stage of a published lesson into one.
    is_published = each(false, true)
    _ = post_lesson(burning(reactions: if is_published { "[]" } else { "[2]" }))
    if is_published { expect publish(1).status() == 200 }

    replies = simulate(only: [], () => tasks.map_index(2, i => if i == 0 {
      edit_card(bo, h2o, doubled(h2o))
    } else if is_published {
      ann.put("/lessons/1", burning())
    } else {
      ann.post("/lessons/1/publish", "")
    }))

    expect replies.count(reply => reply.status() == 200) == 1
    expect replies.any(reply => is_refused(reply, 409, "unbalanced"))
    shown = ann.get("/lessons/1")
    expect shown.json_at("is_published") == "false" or shown.json_at("stages.1.unbalanced") == `{}`
  })
}

// ## Saving a lesson without its reactions

// This is the id of the kit that `with_burning_hydrogen` adds. It has enough sulfur for H2S.
const sulfur_kit = 2

fn reactants() -> List<Text> { [entry(h2, 1, copies: 2), entry(o2, 1)] }

// This leaves out `reactions`, unless it's given them.
fn burning_hydrogen(waters: Int = 2, reactions: Str? = none) -> Text {
  lesson(sulfur_kit, reactants() + [entry(h2o, 2, copies: waters)], reactions)
}

// The scene starts with that as lesson 1, which is published, and has a reaction in stage 2.
fn with_burning_hydrogen(scene: fn()) {
  with_classroom(() => {
    expect add_kit(`{"name":"A kit","pieces":{"hydrogen":9,"oxygen":9,"sulfur":9}}`) == sulfur_kit
    _ = post_lesson(burning_hydrogen(reactions: "[2]"))
    expect publish(1).status() == 200
    scene()
  })
}

fn redraw_water_as_h2s() -> Reply { edit_card(admin(), h2o, water.replace("oxygen", "sulfur")) }

test "a save that leaves out reactions keeps them, and they still hold its cards" {
  with_burning_hydrogen(() => {
    saved = admin().put("/lessons/1", burning_hydrogen().replace("A lesson", "Squeaky pop"))
    expect saved.status() == 200 and saved.text_at("title") == "Squeaky pop"
    expect saved.json_at("reactions") == "[2]" and saved.json_at("is_published") == "true"
    expect is_refused(redraw_water_as_h2s(), 409, "unbalanced")
  })
}

test "the reactions that a save keeps are checked as if it had sent them" {
  with_burning_hydrogen(() => {
    (before, one_stage) = (saved_rows(), lesson(sulfur_kit, reactants()))
    expect is_refused(admin().put("/lessons/1", burning_hydrogen(waters: 1)), 409, "unbalanced")
    expect is_refused(admin().put("/lessons/1", one_stage), 422, "bad_stages")
    expect saved_rows() == before

    // Stages come before the kit, and a lesson that doesn't exist has no reactions to check.
    expect is_refused(admin().put("/lessons/1", lesson(9, reactants())), 422, "bad_stages")
    expect admin().put("/lessons/2", one_stage).status() == 404

    expect admin().post("/lessons/1/withdraw", "").status() == 200
    expect is_refused(admin().put("/lessons/1", one_stage), 422, "bad_stages")
    draft = admin().put("/lessons/1", burning_hydrogen(waters: 1))
    expect draft.status() == 200 and draft.json_at("reactions") == "[2]"
    expect draft.json_at("stages.1.unbalanced") == `{"H":-2,"O":-1}`
  })
}

test "an empty list clears a lesson's reactions, a null is refused, and a new lesson has none" {
  with_burning_hydrogen(() => {
    expect post_lesson(burning_hydrogen()).json_at("reactions") == "[]"
    expect admin().put("/lessons/1", burning_hydrogen(reactions: "null")).status() == 400

    cleared = admin().put("/lessons/1", burning_hydrogen(reactions: "[]"))
    expect cleared.status() == 200 and cleared.json_at("reactions") == "[]"
    expect cleared.json_at("is_published") == "true" and redraw_water_as_h2s().status() == 200
  })
}

test "a save that leaves out reactions never undoes those that another author sends at once" {
  with_server(() => {
    // A race is tried in more orders if its scene is short, so this has just one card.
    (card, kit_id) = (add_card(admin(), water), add_kit(kit(0, 2, oxygen: 1)))
    entries = [entry(card, 1), entry(card, 2)]
    _ = add_published(kit_id, entries)

    (ann, bo) = (add_account("ann", "author"), add_account("bo", "author"))
    (before, sent) = each(("[2]", "[]"), ("[]", "[2]"))
    expect ann.put("/lessons/1", lesson(kit_id, entries, reactions: before)).status() == 200

    replies = simulate(only: [], () => tasks.map_index(2, i => if i == 0 {
      ann.put("/lessons/1", lesson(kit_id, entries))
    } else {
      bo.put("/lessons/1", lesson(kit_id, entries, reactions: sent))
    }))

    expect replies.all(reply => reply.status() == 200)
    expect ann.get("/lessons/1").json_at("reactions") == sent
  })
}
