// The helpers that several scenes share. One that only a single file needs stays in that file.
import json
import sql
import server/db
import server/scenarios { Reply, TestClient, as_user }
import server/test_db
import ../main { admin_token }
import ../molecule { Bond }
import ../pieces { Piece }

// A random scene sends hundreds of requests for each seed, so it's only given a few seeds.
pub type Seed = u8 where it < 16

// ## Callers

pub fn with_token(name: Str, token: Str) -> TestClient {
  as_user(name).with_header("authorization", "Bearer {token}")
}

pub fn with_key(client: TestClient, key: Str) -> TestClient {
  client.with_header("idempotency-key", key)
}

pub fn admin() -> TestClient { with_token("admin", admin_token) }

pub fn add_account(name: Str, role: Str) -> TestClient {
  id = admin()
    .post("/accounts", json.object().put("name", name).put("role", role).finish())
    .int_at("id")
  with_token(name, admin().post("/accounts/{id}/token", "").text_at("token"))
}

// ## Replies

pub fn is_refused(reply: Reply, status: Int, code: Str) -> Bool {
  reply.status() == status and reply.text_at("code") == code
}

pub fn listed_ids(page: Reply) -> List<Int> {
  List.filled_by(page.int_at("items.size"), i => page.int_at("items.{i}.id"))
}

pub fn of_each_stage(lesson_reply: Reply, field: Str) -> List<Text> {
  List.filled_by(
    lesson_reply.int_at("stages.size"),
    at => lesson_reply.json_at("stages.{at}.{field}"),
  )
}

// ## Recipes for a card's molecule

pub const water: Str = `{"type":"draw","atoms":["oxygen","hydrogen","hydrogen"],"bonds":[{"from":1,"to":2},{"from":3,"to":1}],"steps":[[1],[2,3]]}`

pub const methane: Str = `{"type":"draw","atoms":["carbon","hydrogen","hydrogen","hydrogen","hydrogen"],"bonds":[{"from":1,"to":2},{"from":1,"to":3},{"from":1,"to":4},{"from":1,"to":5}],"steps":[[1],[2,3,4],[5]]}`

// Draws one piece with some oxygens, each on a double bond.
pub fn oxide(piece: Str, oxygens: Int) -> Text {
  json.object()
    .put("type", "draw")
    .put("atoms", [copy piece] + List.filled(oxygens, copy "oxygen"))
    .put("bonds", List.filled_by(oxygens, at => Bond { from: 1, to: at + 2, order: 2 }))
    .put("steps", [List.filled_by(oxygens + 1, at => at + 1)])
    .finish()
}

pub fn row_of(piece: Piece, size: Int) -> Text {
  json.object()
    .put("type", "draw")
    .put("atoms", List.filled(size, piece))
    .put("bonds", List.filled_by(size - 1, at => Bond { from: at + 1, to: at + 2 }))
    .put("steps", List.filled_by(size, at => [at + 1]))
    .finish()
}

pub fn carbon_row(size: Int) -> Text { row_of(:carbon, size) }

pub fn atom_of(card: Int, atom: Int, revision: Int = 1) -> Text {
  json.object().put("card", card).put("revision", revision).put("atom", atom).finish()
}

pub fn join(first: Str, second: Str, order: Int = 1) -> Text {
  "\{\"type\":\"join\",\"first\":{first},\"second\":{second},\"order\":{order}}"
}

pub fn doubled(card: Int) -> Text { join(atom_of(card, 1), atom_of(card, 1)) }

pub fn cut(card: Int, keep: Int, remove: Int, revision: Int = 1) -> Text {
  json.object()
    .put("type", "cut")
    .put("card", card)
    .put("revision", revision)
    .put("keep", keep)
    .put("remove", remove)
    .finish()
}

// ## Cards

pub fn post_card(client: TestClient, recipe: Str, name: Str = "A card") -> Reply {
  client.post("/cards", "\{\"name\":\"{name}\",\"molecule\":{recipe}}")
}

pub fn add_card(client: TestClient, recipe: Str) -> Int { post_card(client, recipe).int_at("id") }

pub fn edit_card(client: TestClient, id: Int, recipe: Str, revision: Int = 1) -> Reply {
  client.patch("/cards/{id}", "\{\"revision\":{revision},\"molecule\":{recipe}}")
}

// ## Kits

pub fn kit(carbon: Int, hydrogen: Int, oxygen: Int = 0, name: Str = "A kit") -> Text {
  counts = json.object().put("carbon", carbon).put("oxygen", oxygen).put("hydrogen", hydrogen)
  json.object().put("name", name).object("pieces", counts).finish()
}

pub fn add_kit(body: Str) -> Int { admin().post("/kits", body).int_at("id") }

// ## Lessons

// A `stage` or an `until` that's none is left out.
pub fn entry(card: Int, stage: Int? = none, until: Int? = none, copies: Int = 1) -> Text {
  var fields = json.object().put("card", card).put("copies", copies)
  if stage is some(first) { fields = fields.put("stage", first) }
  if until is some(last) { fields = fields.put("until", last) }
  fields.finish()
}

// `reactions` is any JSON, so that a test can send the wrong kind. It's left out if it's none.
pub fn lesson(
  kit_id: Int,
  entries: [Text],
  reactions: Str? = none,
  title: Str = "A lesson",
) -> Text {
  var fields = json.object().put("title", title).put("kit", kit_id).raw_list("cards", entries)
  if reactions is some(stages) { fields = fields.raw("reactions", stages) }
  fields.finish()
}

pub fn post_lesson(body: Str) -> Reply { admin().post("/lessons", body) }

pub fn publish(id: Int) -> Reply { admin().post("/lessons/{id}/publish", "") }

pub fn add_published(kit_id: Int, entries: [Text]) -> Int {
  publish(post_lesson(lesson(kit_id, entries)).int_at("id")).int_at("id")
}

// None of these is a stage's number.
pub const not_stages: List<Text> = ["0", "101", "1.5", "-1", `"1"`, "null"]

// Sends a lesson as a new one, and in place of draft 1.
pub fn expect_bad_stages(body: Str, words: Str) {
  before = saved_rows()
  for reply in [post_lesson(body), admin().put("/lessons/1", body)] {
    expect is_refused(reply, 422, "bad_stages") and reply.text_at("error") == words
  }

  expect saved_rows() == before
}

// ## Where cards are used

pub fn lessons_of(client: TestClient, card: Int) -> List<Int> {
  listed_ids(client.get("/lessons?card={card}"))
}

pub fn count_of(client: TestClient, card: Int) -> Int {
  client.get("/cards/{card}").int_at("lesson_count")
}

pub fn lesson_counts(page: Reply) -> List<Int> {
  List.filled_by(page.int_at("items.size"), at => page.int_at("items.{at}.lesson_count"))
}

pub fn unused_cards(client: TestClient) -> List<Int> {
  listed_ids(client.get("/cards?unused=true"))
}

// ## The database, around the routes

// Sends some statements in one transaction. Returns false if the database refuses them.
pub fn commits(statements: [sql.Statement]) -> Bool {
  with db.Pool = db.new_pool(), db.Db = test_db.of_scene() {
    db.transaction(tx => for each in statements { tx.execute(each) }) catch _ { return false }
  }

  true
}

pub fn saved_rows() -> List<List<Text?>> {
  test_db.rows("""
    select account::text from account union all select teacher_kit::text from teacher_kit
    union all select kit::text from kit union all select card::text from card
    union all select atom::text from atom union all select bond::text from bond
    union all select lesson::text from lesson union all select lesson_card::text from lesson_card
    order by 1
    """)
}

pub fn uses_match_entries() -> Bool {
  test_db.rows("select lesson_id, card_id from card_use order by 1, 2")
    == test_db.rows("select distinct lesson_id, card_id from lesson_card order by 1, 2")
}
