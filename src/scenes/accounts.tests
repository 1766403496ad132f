// Accounts and their tokens.
import sql
import server/scenarios { TestClient, anonymous }
import ../access { Role }
import ../main { with_rows_from, with_server }
import ./helpers { add_account, admin, commits, is_refused, with_token }

with main

test "an admin adds accounts, and a stranger can't" {
  with_server(() => {
    body = `{"name":"ann","role":"author"}`
    expect admin().post("/accounts", body).int_at("id") == 2
    expect admin().post("/accounts", `{"name":"bo","role":"pupil"}`).status() == 400
    expect anonymous().post("/accounts", body).status() == 401
  })
}

test "only an admin hands out tokens, and a new token ends the last one" {
  with_server(() => {
    ann = add_account("ann", "author")
    expect ann.post("/accounts/2/token", "").status() == 403
    expect ann.post("/accounts", `{"name":"bo","role":"admin"}`).status() == 403
    expect admin().post("/accounts/3/token", "").status() == 404
    expect admin().post("/accounts/2/token", "").status() == 201
    expect ann.post("/accounts/2/token", "").status() == 401
  })
}

test "every account has one token that works, and it's the last that it was given" {
  with_server(() => {
    // These are each account's tokens, oldest first, in the order of the accounts' ids.
    var holders: List<List<TestClient>> = [[admin()]]
    for role in Role.all { holders.push([add_account(role.name, role.name)]) }

    for _ in 0..2 {
      for at in 0..holders.size {
        reply = admin().post("/accounts/{at + 1}/token", "")
        if reply.status() == 201 {
          holders[at].push(with_token("holder", reply.text_at("token")))
        }

        for tokens in holders {
          expect tokens.map(client => client.get("/pieces").status())
            == List.filled(tokens.size - 1, 401) + [200]
        }
      }
    }

    expect holders[1..].all(tokens => tokens.size == 3)
  })
}

test "the first admin gets no second token, since it couldn't end ADMIN_TOKEN" {
  with_server(() => {
    for caller in [admin(), add_account("ada", "admin")] {
      expect is_refused(caller.post("/accounts/1/token", ""), 409, "token_is_a_setting")
    }
  })
}

test "a token that an earlier release gave the first admin stops working, and others don't" {
  old_tokens: Sql = """
    with first as (update account set token_hash = sha256('the-first-admins') where id = 1)
    insert into account (name, role, token_hash) values ('ada', 'admin', sha256('another-admins'))
    """
  with_rows_from(:first, old_tokens, () => {
    expect with_token("ada", "another-admins").get("/pieces").status() == 200
    expect with_token("old", "the-first-admins").get("/pieces").status() == 401
    expect not commits(["update account set token_hash = sha256('a-new-one') where id = 1"])
  })
}
