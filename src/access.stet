// Who is calling, and which rows they may reach. A statement takes each table from one of these
// functions, and the library adds the owner's condition, so a handler can't forget it.

import json { Json }
import keys
import sql { Row }
import server/auth
import server/http { Staff }
import server/rate
import server/row_ids
import server/tables
import server/verbs

// ## Callers

// In order of rank, since the library knows a role by its number.
pub type Role = teacher | author | admin
pub Role is Json
pub Role is Row

// An author or an admin. A teacher gets 403.
pub check Author { pub readonly user: http.SignedIn<Text> }

pub Author is verbs.Caller<Text> {
  checks = ["author"]
  role = Int(Role.author)
  fn admit(take by: http.SignedIn<Text>, _given: (), edit _tx: verbs.NoDatabase) -> Author {
    Author { user: by }
  }
}

// A teacher is never taken for an author. The claims on who reaches which rows rest on this.
claim Int(Role.teacher) < Int(Role.author) and Int(Role.teacher) < Author.role

// Anyone who's saving a kit of their own. A save's reply may be stored for a day, in case it's
// repeated, so the quota of kits doesn't bound what they store.
pub check KitOwner { user: http.SignedIn<Text> }

// That's enough to add, edit and delete a whole quota of kits.
const own_kit_saves = rate.Rate { name: "own_kit_saves", n: 1_000, per: 1h }

pub KitOwner is verbs.Caller<Text> {
  checks = ["save_rate"]
  fn enter(by: http.SignedIn<Text>, _request: http.Request) { rate.enforce(own_kit_saves, by.id) }
  fn admit(take by: http.SignedIn<Text>, _given: (), edit _tx: verbs.NoDatabase) -> KitOwner {
    KitOwner { user: by }
  }
}

// The first migration adds this account.
pub const first_admin = 1

data TokenOwner is Row { id: Int, role: Role }

// The first admin's token is a setting. Every other is stored, as its hash.
pub fn sign_in(request: http.SignInRequest, admin_token: keys.Key) -> auth.SignIn<Text> {
  proof = auth.verify_key("ADMIN_TOKEN", request.bearer(), admin_token) catch e {
    return auth.key_unavailable(e)
  }

  if proof is not none {
    return auth.by_proof_lookup(proof, _ => :found("{first_admin}", Int(Role.admin)))
  }

  auth.by_hash(request.bearer(), hash => {
    owner = Accounts.whole().find_by_token<TokenOwner>("token_hash", hash) else return :unknown
    :found("{owner.id}", Int(owner.role))
  })
}

// ## Tables

pub type Accounts {}

Accounts is tables.OfMember {
  name = "account"
  member_column = "id"
}

pub fn accounts(admin: Staff<Text>) -> sql.Writable<Accounts, sql.Everyone> {
  Accounts.whole().for_staff(admin)
}

// Anyone who's signed in may read the cards, and only authors change them.
pub type Cards {}
Cards is tables.Shared { name = "card" }

pub Cards is row_ids.Table {
  Key = Int
  fn column() -> row_ids.Column { Cards.whole().ids_in("id") }
}

pub type Atoms {}
Atoms is tables.Shared { name = "atom" }

pub type Bonds {}
Bonds is tables.Shared { name = "bond" }

pub fn cards() -> sql.Rows<Cards> { Cards.rows().read_only() }
pub fn atoms() -> sql.Rows<Atoms> { Atoms.rows().read_only() }
pub fn bonds() -> sql.Rows<Bonds> { Bonds.rows().read_only() }

pub fn editable_cards(_: Author) -> sql.Writable<Cards, sql.Everyone> { Cards.rows() }
pub fn editable_atoms(_: Author) -> sql.Writable<Atoms, sql.Everyone> { Atoms.rows() }
pub fn editable_bonds(_: Author) -> sql.Writable<Bonds, sql.Everyone> { Bonds.rows() }

// The same goes for the kits that the maker sells.
pub type Kits {}
Kits is tables.Shared { name = "kit" }

pub Kits is row_ids.Table {
  Key = Int
  fn column() -> row_ids.Column { Kits.whole().ids_in("id") }
}

pub fn kits() -> sql.Rows<Kits> { Kits.rows().read_only() }
pub fn editable_kits(_: Author) -> sql.Writable<Kits, sql.Everyone> { Kits.rows() }

pub type Lessons {}
Lessons is tables.Shared { name = "lesson" }

pub Lessons is row_ids.Table {
  Key = Int
  fn column() -> row_ids.Column { Lessons.whole().ids_in("id") }
}

pub type LessonCards {}
LessonCards is tables.Shared { name = "lesson_card" }

// These are every lesson's. Look them up only by the ids of lessons that the caller may see.
pub fn lesson_cards() -> sql.Rows<LessonCards> { LessonCards.rows().read_only() }

pub fn published_lessons() -> sql.Rows<Lessons> { Lessons.rows().where("is_published").read_only() }

// Only authors see drafts.
pub fn visible_lessons(user: http.SignedIn<Text>) -> sql.Rows<Lessons> {
  claim if user.role < Int(Role.author) {
    last published_lessons returned rows and identical(rows, result)
  }

  if user.role >= Int(Role.author) { Lessons.rows().read_only() } else { published_lessons() }
}

pub fn editable_lessons(_: Author) -> sql.Writable<Lessons, sql.Everyone> { Lessons.rows() }

pub fn editable_lesson_cards(_: Author) -> sql.Writable<LessonCards, sql.Everyone> {
  LessonCards.rows()
}

pub type TeacherKits {}

TeacherKits is tables.OfMember {
  name = "teacher_kit"
  member_column = "owner_id"
}

pub TeacherKits is row_ids.Table {
  Key = Int
  fn column() -> row_ids.Column { TeacherKits.whole().ids_in("id") }
}

pub fn own_kits(teacher: http.SignedIn<Text>) -> sql.Rows<TeacherKits> {
  claim before tables.OfMember.readable<TeacherKits>(owner, _) {
    teacher.owner() returns caller and identical(owner, caller)
  }

  TeacherKits.readable(teacher.owner())
}

pub fn editable_own_kits(teacher: KitOwner) -> sql.Writable<TeacherKits> {
  claim before tables.OfMember.writable<TeacherKits>(owner, _) {
    teacher.user.owner() returns caller and identical(owner, caller)
  }

  TeacherKits.writable(teacher.user.owner())
}
