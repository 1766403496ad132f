// Drawing, joining, cutting and editing cards.
import tasks
import server/scenarios { anonymous, kill, start }
import ../main { with_server }
import ./helpers {
  add_account, add_card, admin, atom_of, carbon_row, cut, doubled, edit_card, is_refused, join,
  methane, post_card, water, with_key,
}

with main

// ## Pieces

test "the catalog gives each piece's sockets" {
  with_server(() => {
    catalog = add_account("tom", "teacher").get("/pieces")
    expect catalog.json_at("2") == `{"piece":"carbon","element":"C","sockets":4}`
    expect catalog.json_at("7") == `{"piece":"silicon","element":"Si","sockets":4}`
    expect catalog.json_at("9") == `{"piece":"phosphorus_5","element":"P","sockets":5}`
    expect anonymous().get("/pieces").status() == 401
  })
}

// ## Cards

test "an author draws a card, and a teacher reads it after a restart" {
  with_server(() => {
    (ann, tom) = (add_account("ann", "author"), add_account("tom", "teacher"))
    added = post_card(ann, water, "Water")
    expect added.status() == 201 and post_card(tom, water).status() == 403
    kill()
    start([])

    card = tom.get("/cards/1")
    expect card.body == added.body and card.text_at("name") == "Water"
    expect card.json_at("pieces") == `{"oxygen":1,"hydrogen":2}`
    expect card.json_at("molecule")
      == `{"atoms":["oxygen","hydrogen","hydrogen"],"bonds":[{"from":1,"to":2,"order":1},{"from":1,"to":3,"order":1}],"steps":[[1],[2,3]]}`
    expect card.text_at("instructions.1")
      == "Step 2: Take hydrogen H2, hydrogen H3. Connect O1 to H2, O1 to H3."
    expect tom.get("/cards").int_at("items.size") == 1 and tom.get("/cards/2").status() == 404
  })
}

test "instructions go by the atoms' numbers, in whatever order they were drawn" {
  with_server(() => {
    cyanide: Str = `{"type":"draw","atoms":["hydrogen","carbon","nitrogen"],"bonds":[{"from":3,"to":2,"order":3},{"from":1,"to":2}],"steps":[[2],[3,1]]}`
    expect post_card(admin(), cyanide).json_at("instructions")
      == `["Step 1: Take carbon C2.","Step 2: Take hydrogen H1, nitrogen N3. Connect H1 to C2, C2 to N3 (triple)."]`
  })
}

test "a drawing that breaks a rule is refused, and says why" {
  with_server(() => {
    for (part, flawed, code) in [
      (`"oxygen"`, `"chlorine"`, "too_many_bonds"),
      (`"to":2`, `"to":4`, "no_such_atom"),
      (`"to":2`, `"to":1`, "bonded_to_itself"),
      (`"to":2`, `"to":3`, "bonded_twice"),
      (`{"from":1,"to":2},`, "", "not_connected"),
      ("[2,3]", "[2]", "not_placed"),
      ("[2,3]", "[1,2,3]", "placed_twice"),
      ("[2,3]", "[2,3],[]", "empty_step"),
    ] {
      expect is_refused(post_card(admin(), water.replace(part, flawed)), 422, code)
    }

    expect post_card(admin(), water.replace("oxygen", "gold")).status() == 400
    expect post_card(admin(), water.replace(`"to":2`, `"to":2,"order":0`)).status() == 400
    expect post_card(admin(), water, name: " ").status() == 400
    expect admin().get("/cards").int_at("items.size") == 0
  })
}

// This runs many times, and loses a different reply inside `simulate` each time.
test "a retry doesn't add a card twice, even if a reply is lost" {
  with_server(() => {
    client = with_key(admin(), "k")
    _ = simulate(only: [:lost_reply], () => post_card(client, methane))
    expect post_card(client, methane).int_at("molecule.atoms.size") == 5
    expect admin().get("/cards").int_at("items.size") == 1
  })
}

// ## Joins and cuts

test "a join makes a new card, and leaves the two that it copies" {
  with_server(() => {
    (one, two) = (post_card(admin(), methane), post_card(admin(), water))
    methanol = post_card(admin(), join(atom_of(1, 1), atom_of(2, 1)))
    expect methanol.json_at("pieces") == `{"carbon":1,"oxygen":1,"hydrogen":4}`
    expect methanol.json_at("molecule.steps") == "[[1],[2,3,4],[5],[6]]"

    ethene = post_card(admin(), join(atom_of(1, 1), atom_of(1, 1), order: 2))
    expect ethene.json_at("molecule.bonds.2") == `{"from":1,"to":4,"order":2}`
    expect admin().get("/cards/1").body == one.body and admin().get("/cards/2").body == two.body
  })
}

test "a join bonds each card at its own chosen atom" {
  with_server(() => {
    (one, two) = (add_card(admin(), carbon_row(3)), add_card(admin(), carbon_row(2)))
    joined = post_card(admin(), join(atom_of(one, 2), atom_of(two, 1)))
    expect joined.json_at("molecule.bonds").contains(`{"from":2,"to":4,"order":1}`)
    expect joined.json_at("molecule.steps")
      == "[[1,6,7,8],[2,9],[3,10,11,12],[4,13,14],[5,15,16,17]]"
  })
}

test "a join that can't be made is refused" {
  with_server(() => {
    carbon = atom_of(add_card(admin(), methane), 1)
    expect is_refused(post_card(admin(), join(carbon, atom_of(1, 2))), 422, "no_room")
    expect is_refused(post_card(admin(), join(carbon, atom_of(1, 6))), 422, "no_such_atom")
    expect is_refused(post_card(admin(), join(carbon, atom_of(2, 1))), 422, "no_such_card")
    expect is_refused(
      post_card(admin(), join(carbon, atom_of(1, 1, revision: 2))),
      409,
      "wrong_revision",
    )
    expect post_card(admin(), join(carbon, carbon, order: 4)).status() == 400
    expect admin().get("/cards").int_at("items.size") == 1
  })
}

test "a join's refusal says which card is at fault, and the first card's comes first" {
  with_server(() => {
    card = add_card(admin(), water)
    full = post_card(admin(), join(atom_of(card, 2), atom_of(card, 9)))
    expect is_refused(full, 422, "no_room")
    expect full.text_at("error")
      == "atom 2 of the first card has too few hydrogens or open sockets for that bond"

    absent = post_card(admin(), join(atom_of(card, 1), atom_of(card, 9)))
    expect is_refused(absent, 422, "no_such_atom")
    expect absent.text_at("error") == "the second card has no atom 9"
  })
}

test "a cut makes a new card, and leaves the one that it copies" {
  with_server(() => {
    recipe = join(atom_of(add_card(admin(), methane), 1), atom_of(add_card(admin(), water), 1))
    methanol = post_card(admin(), recipe)
    rest = post_card(admin(), cut(3, keep: 5, remove: 1))
    expect rest.json_at("molecule.atoms") == `["oxygen","hydrogen","hydrogen"]`
    expect rest.json_at("molecule.steps") == "[[1,3],[2]]"
    expect admin().get("/cards/3").body == methanol.body
  })
}

test "a cut that can't be made is refused" {
  with_server(() => {
    ring = add_card(
      admin(),
      `{"type":"draw","atoms":["carbon","carbon","oxygen"],"bonds":[{"from":1,"to":2},{"from":2,"to":3},{"from":3,"to":1}],"steps":[[1,2,3]]}`,
    )
    expect is_refused(post_card(admin(), cut(ring, 1, 2)), 422, "in_ring")
    expect is_refused(post_card(admin(), cut(ring, 1, 4)), 422, "not_bonded")
    expect is_refused(post_card(admin(), cut(ring, 1, 2, revision: 0)), 409, "wrong_revision")
  })
}

// ## Editing a card

test "a card is joined, cut and renamed in place, and its copies stay as they were" {
  with_server(() => {
    id = add_card(admin(), methane)
    ethane = join(atom_of(id, 1), atom_of(id, 1))
    made_from_it = post_card(admin(), ethane)
    expect edit_card(admin(), id, ethane).json_at("pieces") == `{"carbon":2,"hydrogen":6}`
    expect is_refused(edit_card(admin(), id, cut(id, 1, 5), revision: 2), 409, "wrong_revision")
    expect edit_card(admin(), id, cut(id, 1, 5, revision: 2), revision: 2).status() == 200

    renamed = admin().patch("/cards/{id}", `{"revision":3,"name":"Marsh gas"}`)
    expect renamed.text_at("name") == "Marsh gas" and renamed.int_at("revision") == 4
    expect renamed.json_at("pieces") == `{"carbon":1,"hydrogen":4}`
    expect admin().delete("/cards/{id}").status() == 204
    expect edit_card(admin(), id, water).status() == 404
    expect admin().get("/cards/2").body == made_from_it.body
  })
}

test "an edit is refused for its card, then its revision, then its drawing, and a null changes nothing" {
  with_server(() => {
    added = post_card(admin(), water)
    unplaced: Str = `{"type":"draw","atoms":["oxygen"],"bonds":[],"steps":[]}`
    expect edit_card(admin(), 999_999, unplaced).status() == 404
    expect is_refused(edit_card(admin(), 1, unplaced, revision: 2), 409, "wrong_revision")
    expect is_refused(edit_card(admin(), 1, unplaced), 422, "not_placed")

    same = admin().patch("/cards/1", `{"revision":1,"name":null,"molecule":null}`)
    expect same.status() == 200 and same.int_at("revision") == 2
    expect same.body == added.body.replace(`"revision":1`, `"revision":2`)
  })
}

test "a retry doesn't join a card in place twice, even if a reply is lost" {
  with_server(() => {
    (id, client) = (add_card(admin(), methane), with_key(admin(), "k"))
    _ = simulate(only: [:lost_reply], () => edit_card(client, id, doubled(id)))
    retried = edit_card(client, id, doubled(id))
    expect retried.int_at("revision") == 2 and retried.int_at("pieces.carbon") == 2
    expect admin().get("/cards/{id}").body == retried.body
  })
}

test "when two authors edit a card at once, one is told, and the other's is saved whole" {
  with_server(() => {
    authors = [add_account("ann", "author"), add_account("bo", "author")]
    id = add_card(admin(), methane)
    recipes = [copy water, join(atom_of(id, 1), atom_of(id, 1))]
    replies = tasks.map_index(2, i => edit_card(authors[i], id, recipes[i]))
    expect replies.map(reply => reply.status()).sorted() == [200, 409]
    expect replies.any(reply => reply.body == admin().get("/cards/{id}").body)
  })
}
