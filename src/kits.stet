// The routes for the kits that the maker sells.
import error
import json { Json }
import sql { Row }
import server/db { Db, Page, Tx }
import server/http { Created, SignedIn }
import server/row
import server/row_ids { Id }
import server/verbs { Verbs }
import ./access { Author, Kits }
import ./inputs { NewKit, Paging }
import ./pieces { Counts }
import ./published

pub fn add_routes(edit router: http.Router<Text>) {
  router.read("GET /kits", list_kits)
  router.query("GET /kits/:id", show_kit)
  router.change("POST /kits", add_kit)
  router.change("PUT /kits/:id", replace_kit)
  router.change("DELETE /kits/:id", delete_kit)
}

data Kit is Json, Row { id: Id<Kits>, name: Text, pieces: json.AsText<Counts> }

fn list_kits(_: SignedIn<Text>, paging: Paging) -> Page<Kit> {
  db.page<Kit>(access.kits(), "id", paging.page())
}

fn show_kit(_: SignedIn<Text>, edit tx: Tx, id: Int) -> Kit {
  error.found(tx.find<Kit>(access.kits(), id))
}

fn add_kit(author: Author, edit tx: Tx, new: NewKit) -> Created<Kit> {
  Created(row.required(tx.execute_one<Kit>("""
    insert into {access.editable_kits(author)} (name, pieces)
    values ({new.name}, {json.AsText(new.pieces)}) returning *
    """)))
}

fn replace_kit(author: Author, edit tx: Tx, id: Int, new: NewKit) -> Kit {
  claim if succeeds {
    after Db.write returned _ { published.check_lessons_of_kit(_, id) returned _ }
  }

  kit = error.found(tx.execute_one<Kit>("""
    update {access.editable_kits(author)} set name = {new.name}, pieces = {json.AsText(new.pieces)}
    where id = {id} returning *
    """))
  published.check_lessons_of_kit(edit tx, id)
  kit
}

fn delete_kit(author: Author, edit tx: Tx, id: Int) {
  if tx.one<Int>("select id from {access.editable_lessons(author)} where kit_id = {id} limit 1")
      is some(lesson) {
    fail error.conflict("lesson {lesson} uses this kit", "in_use")
  }

  tx.must_change("delete from {access.editable_kits(author)} where id = {id}")
}
