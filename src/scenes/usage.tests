// Where a card is used: its `lesson_count`, its lessons, and the cards that no lesson uses.
import json
import random
import tasks
import server/scenarios { Reply, TestClient }
import ../main
import ./classroom { c2h6, c3h8, c4h10, ch4, co2, h2, h2o, o2, student_kit, with_classroom }
import ./helpers {
  Seed, add_account, add_card, add_published, admin, atom_of, count_of, entry, is_refused, join,
  lesson, lesson_counts, lessons_of, listed_ids, post_card, post_lesson, publish, unused_cards,
  uses_match_entries, water,
}

with main

// These are the ids of the lessons that `with_two_lessons` publishes.
const burning_lesson = 1
const alkanes_lesson = 2

fn methane_around(card: Int) -> Text {
  lesson(student_kit, [entry(ch4, 1), entry(card, 2), entry(ch4, 3, copies: 3)])
}

// The scene is given an author and a teacher. Propane is the only card that no lesson uses, and the
// cards are listed in the order ch4, c2h6, c3h8, o2, co2, h2o.
fn with_two_lessons(scene: fn(TestClient, TestClient)) {
  with_classroom(() => {
    for card in [c4h10, h2] { expect admin().delete("/cards/{card}").status() == 204 }

    reactants = [entry(ch4, 1), entry(o2, 1, copies: 2)]
    products = [entry(co2, 2), entry(h2o, 2, copies: 2)]
    for body in [lesson(student_kit, reactants[..] + products), methane_around(c2h6)] {
      expect publish(post_lesson(body).int_at("id")).status() == 200
    }

    scene(add_account("ann", "author"), add_account("tom", "teacher"))
  })
}

test "a card's lessons are listed once each, oldest first, and in the usual form" {
  with_two_lessons((ann, tom) => {
    for client in [ann, tom] {
      expect lessons_of(client, ch4) == [burning_lesson, alkanes_lesson]
      expect lessons_of(client, h2o) == [burning_lesson]
      expect lessons_of(client, c3h8).is_empty()
      expect client.get("/lessons?card={ch4}").body == client.get("/lessons").body
    }
  })
}

test "an id that names no card has no lessons, and one that isn't a whole number is refused" {
  with_two_lessons((ann, _) => {
    for id in [999_999, 0, -1, Int.max_value()] {
      reply = ann.get("/lessons?card={id}")
      expect reply.status() == 200 and reply.json_at("items") == "[]"
    }

    for word in ["x", "1.5", "1,2", ""] { expect ann.get("/lessons?card={word}").status() == 400 }
  })
}

test "a card counts each lesson once, however many entries, copies or stages have it" {
  with_two_lessons((ann, tom) => {
    for client in [ann, tom] {
      page = client.get("/cards")
      expect lesson_counts(page) == [2, 1, 0, 1, 1, 1] and count_of(client, ch4) == 2
      expect page.json_at("items.0")
        == `{"id":1,"name":"A card","revision":1,"pieces":{"carbon":1,"hydrogen":4},"lesson_count":2}`
    }
  })
}

test "unused=true keeps the cards that no lesson uses, false keeps all, and no other word will do" {
  with_two_lessons((ann, tom) => {
    for client in [ann, tom] {
      expect unused_cards(client) == [c3h8]
      all = client.get("/cards?unused=false")
      expect all.int_at("items.size") == 6 and all.body == client.get("/cards").body
      expect client.get("/cards?unused=true").json_at("items.0") == all.json_at("items.2")
    }

    words: List<Text> = ["maybe", "1", "0", "on", "off", "yes", "no", "TRUE", "False", ""]
    expect words.filter(word => ann.get("/cards?unused={word}").status() != 400) == []
  })
}

test "the counts follow a lesson's edit at once, and the cards keep their revisions" {
  with_two_lessons((ann, _) => {
    expect ann.put("/lessons/{alkanes_lesson}", methane_around(c3h8)).status() == 200
    expect count_of(ann, c2h6) == 0 and count_of(ann, c3h8) == 1
    expect unused_cards(ann) == [c2h6]
    for card in [c2h6, c3h8] { expect ann.get("/cards/{card}").int_at("revision") == 1 }

    expect ann.delete("/cards/{c2h6}").status() == 204
    expect is_refused(ann.delete("/cards/{c3h8}"), 409, "in_use")
  })
}

test "a card that was only copied isn't used by the new card's lessons" {
  with_two_lessons((ann, _) => {
    added = post_card(ann, join(atom_of(ch4, 1), atom_of(h2o, 1)), "Methanol")
    expect added.int_at("lesson_count") == 0

    methanol = added.int_at("id")
    _ = add_published(student_kit, [entry(methanol)])
    expect [methanol, ch4, h2o].map(card => count_of(ann, card)) == [1, 2, 1]

    renamed = ann.patch("/cards/{ch4}", `{"revision":1,"name":"Marsh gas"}`)
    expect renamed.int_at("lesson_count") == 2
  })
}

test "a draft is a use of its cards, but only to authors" {
  with_two_lessons((ann, tom) => {
    draft = ann.post("/lessons", lesson(student_kit, [entry(c3h8, 1)])).int_at("id")
    expect lessons_of(ann, c3h8) == [draft] and count_of(ann, c3h8) == 1
    expect ann.patch("/cards/{c3h8}", `{"revision":1}`).int_at("lesson_count") == 1
    expect lessons_of(tom, c3h8).is_empty() and count_of(tom, c3h8) == 0
    expect unused_cards(ann).is_empty() and unused_cards(tom) == [c3h8]
    expect is_refused(ann.delete("/cards/{c3h8}"), 409, "in_use")

    expect ann.delete("/lessons/{draft}").status() == 204
    expect lessons_of(ann, c3h8).is_empty() and count_of(ann, c3h8) == 0
    expect ann.delete("/cards/{c3h8}").status() == 204
  })
}

test "the lists of where cards are used come in full pages" {
  set_time_limit(120s)
  with_two_lessons((ann, tom) => {
    var with_water: List<Int> = [burning_lesson]
    for _ in 0..150 {
      with_water.push(add_published(student_kit, [entry(h2o)]))
      _ = add_published(student_kit, [entry(c2h6)])
    }

    for client in [ann, tom] {
      first = client.get("/lessons?card={h2o}")
      rest = client.get("/lessons?card={h2o}&after={first.text_at("next")}")
      expect listed_ids(first) == with_water[..100] and listed_ids(rest) == with_water[100..]
      expect is_last_page(rest) and count_of(client, h2o) == 151
    }

    drawn = List.filled_by(3, _ => add_card(ann, water))
    for client in [ann, tom] {
      first = client.get("/cards?unused=true&limit=2")
      rest = client.get("/cards?unused=true&limit=2&after={first.text_at("next")}")
      expect listed_ids(first) == [c3h8, drawn[0]] and listed_ids(rest) == drawn[1..]
      expect is_last_page(rest)
    }
  })
}

fn is_last_page(page: Reply) -> Bool { json.parse(page.body).at("next").opt_text() is none }

// Reads a list two at a time. Each page has to be full, unless it's the last.
fn ids_on_all_pages(client: TestClient, path: Str) -> List<Int> {
  var page = client.get("{path}&limit=2"), ids = listed_ids(page)
  while not is_last_page(page) {
    expect page.int_at("items.size") == 2
    page = client.get("{path}&limit=2&after={page.text_at("next")}")
    ids += listed_ids(page)
  }

  ids
}

// Adds, replaces, publishes, withdraws or deletes a lesson.
fn change_a_lesson(author: TestClient, edit rng: random.Rng, cards: [Int]) -> Reply {
  entries = List.filled_by(1 + rng.below(3), at => entry(cards[rng.below(cards.size)], at + 1))
  body = lesson(student_kit, entries)
  lessons = listed_ids(author.get("/lessons"))
  id = rng.choice(lessons) else return author.post("/lessons", body)
  match rng.below(8) {
    0 | 1 => author.post("/lessons", body)
    2 => author.put("/lessons/{id}", body)
    3 | 4 | 5 => author.post("/lessons/{id}/publish", "")
    6 => author.post("/lessons/{id}/withdraw", "")
    else => author.delete("/lessons/{id}")
  }
}

test "a count is the length of its list, and a card can be deleted exactly when it's 0" (
  seed: Seed,
) {
  set_time_limit(120s)
  with_two_lessons((ann, tom) => {
    var rng = random.new(seed), cards = listed_ids(ann.get("/cards"))
    for _ in 0..40 {
      expect change_a_lesson(ann, edit rng, cards).status() < 300
      expect uses_match_entries()

      at = rng.below(cards.size)
      for client in [ann, tom] {
        count = count_of(client, cards[at])
        expect ids_on_all_pages(client, "/lessons?card={cards[at]}").size == count
        expect ids_on_all_pages(client, "/cards?unused=true").has(cards[at]) == (count == 0)
      }

      if count_of(ann, cards[at]) == 0 {
        expect ann.delete("/cards/{cards[at]}").status() == 204
        cards[at] = add_card(ann, water)
      } else {
        expect is_refused(ann.delete("/cards/{cards[at]}"), 409, "in_use")
      }
    }
  })
}

test "when a card is put in a lesson as it's deleted, one is refused, and no list is half changed" {
  with_two_lessons((ann, _) => {
    bo = add_account("bo", "author")
    replies = simulate(only: [], () => tasks.map_index(3, i => match i {
      0 => ann.put("/lessons/{alkanes_lesson}", methane_around(c3h8))
      1 => bo.delete("/cards/{c3h8}")
      else => admin().get("/cards?unused=true")
    }))

    if replies[0].status() == 200 {
      expect is_refused(replies[1], 409, "in_use")
      expect lesson_counts(bo.get("/cards")) == [2, 0, 1, 1, 1, 1]
    } else {
      expect is_refused(replies[0], 422, "no_such_card") and replies[1].status() == 204
      expect lesson_counts(bo.get("/cards")) == [2, 1, 1, 1, 1]
    }

    // The list is the one from before the change that was saved, or the one from after it.
    listed = listed_ids(replies[2])
    expect listed == [c3h8] or listed == unused_cards(bo)
    expect lesson_counts(replies[2]).all(count => count == 0)
  })
}
