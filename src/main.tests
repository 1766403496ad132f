// These tests run the real server beside an empty database, on a simulated network and clock.
import json
import keys { FakeKeys }
import server/db { Schema }
import server/scenarios { Reply, TestClient, anonymous, as_user }
import server/test_db

with scenarios

const admin_token: Str = "the admin's token for tests"

// The test database accepts any client, so its password is empty.
with Keys, KeyChecks =
  FakeKeys.with_keys([("DATABASE_URL", "".bytes), ("ADMIN_TOKEN", admin_token.bytes)])

fn with_server(scene: fn()) { test_db.run(main, database.Migrations.steps, scene) }

// ## Accounts

fn with_token(name: Str, token: Str) -> TestClient {
  as_user(name).with_header("authorization", "Bearer {token}")
}

fn admin() -> TestClient { with_token("admin", admin_token) }

test "an admin adds accounts, and a stranger can't" {
  with_server(() => {
    body = `{"name":"ann","role":"author"}`
    expect admin().post("/accounts", body).int_at("id") == 2
    expect admin().post("/accounts", `{"name":"bo","role":"pupil"}`).status() == 400
    expect anonymous().post("/accounts", body).status() == 401
  })
}

fn add_account(name: Str, role: Str) -> TestClient {
  id = admin()
    .post("/accounts", json.object().put("name", name).put("role", role).finish())
    .int_at("id")
  with_token(name, admin().post("/accounts/{id}/token", "").text_at("token"))
}

test "only an admin hands out tokens, and a new token ends the last one" {
  with_server(() => {
    ann = add_account("ann", "author")
    expect ann.post("/accounts/2/token", "").status() == 403
    expect admin().post("/accounts/3/token", "").status() == 404
    expect admin().post("/accounts/2/token", "").status() == 201
    expect ann.post("/accounts/2/token", "").status() == 401
  })
}

// ## Pieces

test "the catalog gives each piece's sockets" {
  with_server(() => {
    catalog = add_account("tom", "teacher").get("/pieces")
    expect catalog.json_at("2") == `{"piece":"carbon","element":"C","sockets":4}`
    expect anonymous().get("/pieces").status() == 401
  })
}
