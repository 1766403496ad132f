// A plain model of lessons and kits. The proofs can't see which rows a statement finds, so this
// compares those with the model. Each of its cards is a row of one piece, and it finds a stage's
// needs by playing the lesson through.
import json
import random
import server/scenarios { Reply, TestClient }
import ../main { with_server }
import ../pieces { Piece }
import ./helpers {
  Seed, add_account, add_card, add_kit, admin, edit_card, entry, is_refused, lesson, lesson_counts,
  lessons_of, of_each_stage, post_lesson, publish, row_of, unused_cards,
}

with main

const model_pieces: List<Piece> = [:carbon, :sulfur_4, :sulfur_6]

data ModelCard { piece: Piece, size: Int }
data ModelEntry { card: Int, copies: Int, stage: Int = 1, until: Int = 1 }

data ModelLesson {
  kit: Int,
  cards: List<ModelEntry>,
  reactions: List<Int> = [],
  is_published: Bool = false,
}

// A kit is a heap of loose pieces.
data Catalog { cards: List<ModelCard>, kits: List<List<Piece>>, lessons: List<ModelLesson> }

fn Catalog.heap(self, entries: [ModelEntry]) -> List<Piece> {
  entries.flat_map(each => {
    card = @cards[each.card - 1]
    List.filled(card.size * each.copies, card.piece)
  })
}

// Returns the pieces that are in use in each stage.
fn Catalog.play(self, of: ModelLesson) -> List<List<Piece>> {
  var standing = List<ModelEntry>(), in_use = List<List<Piece>>()
  for stage in 1..=(of.cards.map(each => each.stage).max() else 0) {
    standing.retain(each => each.until != stage - 1)
    standing.extend(of.cards.filter(each => each.stage == stage))
    in_use.push(@heap(standing))
  }

  in_use
}

// Returns the most of each piece that one of the heaps has beyond those in the box.
fn lacking(heaps: [List<Piece>], box: [Piece]) -> Map<Piece, Int> {
  var most = Map<Piece, Int>()
  for piece in model_pieces {
    for heap in heaps {
      short = heap.count(each => each == piece) - box.count(each => each == piece)
      if short > (most.get(piece) else 0) { most[piece] = short }
    }
  }

  most
}

fn Catalog.unbalanced(self, of: ModelLesson, stage: Int) -> Map<Text, Int> {
  var extra = Map.of(["C", "S"], symbol => (copy symbol, 0))
  if of.reactions.has(stage) {
    for piece in @heap(of.cards.filter(each => each.stage == stage)) {
      extra["{piece.element}"] += 1
    }

    for piece in @heap(of.cards.filter(each => each.until == stage - 1)) {
      extra["{piece.element}"] -= 1
    }
  }

  extra.retain((_, count) => count != 0)
  extra
}

// The status and code that a change which led to this catalog should be refused with.
fn Catalog.refusal(self) -> (Int, Text)? {
  shown = @lessons.filter(each => each.is_published)
  if @lessons.any(each => each.reactions.any(stage => stage > @play(each).size)) {
    (422, "bad_stages")
  } else if shown.any(each => not lacking(@play(each), @kits[each.kit - 1]).is_empty()) {
    (409, "kit_too_small")
  } else if shown.any(
    each => each.reactions.any(stage => not @unbalanced(each, stage).is_empty())
  ) {
    (409, "unbalanced")
  } else {
    none
  }
}

// What a teacher with this box should be told, as JSON.
fn Catalog.verdicts(self, box: [Piece], card: Int?) -> Text {
  var items = List<Text>()
  for at, each in @lessons {
    if not each.is_published { continue }
    if card is some(id) and not each.cards.any(listed => listed.card == id) { continue }
    heaps = @play(each)
    short_stages = List
      .filled_by(heaps.size, before => before + 1)
      .filter(stage => not lacking(heaps[stage - 1..stage], box).is_empty())
    verdict = json.object()
      .put("lesson", at + 1)
      .put("title", "A lesson")
      .put("can_build", short_stages.is_empty())
    items.push(
      verdict.put("missing", lacking(heaps, box)).put("short_stages", short_stages).finish()
    )
  }

  "[{items.join(",")}]"
}

fn Catalog.expect_shown(self, id: Int) {
  (shown, of) = (admin().get("/lessons/{id}"), @lessons[id - 1])
  heaps = @play(of)
  expect shown.json_at("needs") == json.encode(lacking(heaps, []))
  expect shown.json_at("missing") == json.encode(lacking(heaps, @kits[of.kit - 1]))
  expect of_each_stage(shown, "needs") == heaps.map(heap => json.encode(lacking([heap], [])))
  expect of_each_stage(shown, "unbalanced")
    == List.filled_by(heaps.size, at => json.encode(@unbalanced(of, at + 1)))
}

fn Catalog.lessons_using(self, card: Int, sees_drafts: Bool) -> List<Int> {
  var ids = List<Int>()
  for at, each in @lessons {
    if not each.is_published and not sees_drafts { continue }
    if each.cards.any(listed => listed.card == card) { ids.push(at + 1) }
  }

  ids
}

fn Catalog.expect_uses(self, client: TestClient, card: Int, sees_drafts: Bool) {
  ids = List.filled_by(@cards.size, at => at + 1)
  expect lessons_of(client, card) == @lessons_using(card, sees_drafts)
  expect lesson_counts(client.get("/cards")) == ids.map(id => @lessons_using(id, sees_drafts).size)
  expect unused_cards(client) == ids.filter(id => @lessons_using(id, sees_drafts).is_empty())
}

fn kit_of(box: [Piece]) -> Text {
  json.object().put("name", "A kit").put("pieces", lacking([box], [])).finish()
}

fn box_with(count: fn() -> Int) -> List<Piece> {
  var box = List<Piece>()
  for piece in model_pieces { box.grow_by(count(), piece) }
  box
}

fn Catalog.random_lesson(self, edit rng: random.Rng) -> ModelLesson {
  last = 1 + rng.below(3)
  var cards = List<ModelEntry>(), reactions = List<Int>()
  for at in 0..last + rng.below(3) {
    stage = if at < last { at + 1 } else { 1 + rng.below(last) }
    until = if rng.below(3) == 0 { stage + rng.below(last - stage + 1) } else { stage }
    cards.push(ModelEntry { card: 1 + rng.below(3), copies: 1 + rng.below(2), stage, until })
  }

  // A reaction seldom balances by chance, so most are made to build what they take apart, from any
  // cards of the same elements.
  for stage in 2..=last {
    if rng.below(3) == 0 { continue }
    reactions.push(stage)
    reactants = cards.filter(each => each.until == stage - 1)
    if reactants.is_empty() or rng.below(4) == 0 { continue }
    cards.retain(each => each.stage != stage)
    for each in reactants {
      (card, atoms) = (1 + rng.below(3), @heap([each]))
      ModelCard { piece, size } = @cards[card - 1]
      cards.push(
        if piece.element == atoms[0].element and atoms.size % size == 0 {
          ModelEntry { card, copies: atoms.size / size, stage, until: stage }
        } else {
          ModelEntry { ..each, stage, until: stage }
        }
      )
    }
  }

  rng.shuffle(edit cards)
  ModelLesson { kit: 1 + rng.below(3), cards, reactions }
}

fn ModelLesson.entries(self) -> List<Text> {
  @cards.map(each => entry(each.card, each.stage, each.until, each.copies))
}

// Sends the server one change, and makes it in the model whether or not that's allowed.
fn Catalog.change_at_random(edit self, edit rng: random.Rng, id: Int) -> Reply {
  match rng.below(8) {
    0 => {
      card = ModelCard { piece: model_pieces[rng.below(3)], size: 1 + rng.below(4) }
      @cards[id - 1] = card
      revision = admin().get("/cards/{id}").int_at("revision")
      edit_card(admin(), id, row_of(card.piece, card.size), revision)
    }
    1 => {
      @kits[id - 1] = box_with(() => rng.below(16))
      admin().put("/kits/{id}", kit_of(@kits[id - 1]))
    }
    2 | 3 => {
      changed = ModelLesson {
        ..@random_lesson(edit rng),
        is_published: @lessons[id - 1].is_published,
      }

      @lessons[id - 1] = changed
      body = lesson(changed.kit, changed.entries(), reactions: json.encode(changed.reactions))
      admin().put("/lessons/{id}", body)
    }
    4 => {
      // This save has new cards or the same ones, and says nothing of reactions.
      if rng.below(3) > 0 { @lessons[id - 1].cards = @random_lesson(edit rng).cards }
      admin().put("/lessons/{id}", lesson(@lessons[id - 1].kit, @lessons[id - 1].entries()))
    }
    5 => {
      @lessons[id - 1].is_published = false
      admin().post("/lessons/{id}/withdraw", "")
    }
    else => {
      @lessons[id - 1].is_published = true
      publish(id)
    }
  }
}

test "an edit is refused, and a kit can build a lesson, exactly when the model says" (seed: Seed) {
  set_time_limit(5m)
  with_server(() => {
    var rng = random.new(seed), model = Catalog { cards: [], kits: [], lessons: [] }
    for id in 1..=3 {
      (piece, stock) = (model_pieces[id - 1], box_with(() => 6))
      _ = (add_card(admin(), row_of(piece, id)), add_kit(kit_of(stock)))
      _ = post_lesson(lesson(id, [entry(id)]))
      model.cards.push(ModelCard { piece, size: id })
      model.kits.push(stock)
      model.lessons.push(ModelLesson { kit: id, cards: [ModelEntry { card: id, copies: 1 }] })
    }

    tom = add_account("tom", "teacher")
    box = box_with(() => 2 + rng.below(5))
    own = "/my-kits/{tom.post("/my-kits", kit_of(box)).int_at("id")}/lessons"
    for _ in 0..100 {
      var changed = copy model
      id = 1 + rng.below(3)
      reply = changed.change_at_random(edit rng, id)
      if changed.refusal() is some((status, code)) {
        expect is_refused(reply, status, code)
      } else {
        expect reply.status() == 200
        model = changed
      }

      model.expect_shown(id)

      // Whatever was sent or refused, each lesson has the last reactions that were saved for it.
      for at, each in model.lessons {
        expect admin().get("/lessons/{at + 1}").json_at("reactions") == json.encode(each.reactions)
      }

      card = 1 + rng.below(3)
      expect tom.get(own).json_at("items") == model.verdicts(box, none)
      expect tom.get("{own}?card={card}").json_at("items") == model.verdicts(box, card)
      model.expect_uses(admin(), card, sees_drafts: true)
      model.expect_uses(tom, card, sees_drafts: false)
    }
  })
}
