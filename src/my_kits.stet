// The routes for a teacher's own kits, which may have lost or gained pieces since they were sold.
// They never hold up an author's edit.
import error
import json { Json }
import sql { Row }
import server/db { Page, Tx }
import server/http { Created, SignedIn }
import server/row
import server/row_ids { Id }
import server/verbs { Verbs }
import ./access { KitOwner, TeacherKits }
import ./inputs { NewKit, Paging }
import ./pieces { Counts, Piece }
import ./plans
import ./supply
import ./usage

pub fn add_routes(edit router: http.Router<Text>) {
  router.read("GET /my-kits", list_kits)
  router.query("GET /my-kits/:id", show_kit)
  router.change("POST /my-kits", add_kit)
  router.change("PUT /my-kits/:id", replace_kit)
  router.change("DELETE /my-kits/:id", delete_kit)
  router.query("GET /my-kits/:id/lessons", check_lessons)
}

const max_kits = 200

data Kit is Json, Row { id: Id<TeacherKits>, name: Text, pieces: json.AsText<Counts> }

// The ids are random, so they don't put the kits in order.
data ListedKit is Row { kit: Kit, created_at: Moment }

fn list_kits(teacher: SignedIn<Text>, paging: Paging) -> Page<Kit> {
  page = db.page<ListedKit>(access.own_kits(teacher), "created_at, id", paging.page())
  Page { items: page.items.map(listed => listed.kit), next: page.next }
}

// Someone else's kit gets 404, as if it didn't exist.
fn show_kit(teacher: SignedIn<Text>, edit tx: Tx, id: Int) -> Kit {
  error.found(tx.find<Kit>(access.own_kits(teacher), id))
}

fn add_kit(teacher: KitOwner, edit tx: Tx, new: NewKit) -> Created<Kit> {
  kits = access.editable_own_kits(teacher)
  if row.required(tx.one<Int>("select count(*) from {kits}")) >= max_kits {
    fail error.conflict("an account can't have more than {max_kits} kits", "too_many_kits")
  }

  Created(
    row.required(
      tx.execute_one<Kit>(
        "insert into {kits} (name, pieces) values ({new.name}, {json.AsText(new.pieces)}) returning *"
      )
    )
  )
}

fn replace_kit(teacher: KitOwner, edit tx: Tx, id: Int, new: NewKit) -> Kit {
  error.found(tx.execute_one<Kit>("""
    update {access.editable_own_kits(teacher)}
    set name = {new.name}, pieces = {json.AsText(new.pieces)}
    where id = {id} returning *
    """))
}

fn delete_kit(teacher: KitOwner, edit tx: Tx, id: Int) {
  tx.must_change("delete from {access.editable_own_kits(teacher)} where id = {id}")
}

// `card` narrows the answer to the lessons that a change to that card affects. An empty `?card=`
// is the same as none here, though the Filter in lessons.stet refuses it.
data Filter is http.Query { card: Int? = none }

data Lesson is Row { id: Int, title: Text }

data Verdict is Json {
  lesson: Int,
  title: Text,
  can_build: Bool,
  missing: Map<Piece, Int>,
  short_stages: List<Int>,
}

// The verdict follows from all of its lesson's cards and copies, as these rows give them.
spec fn Verdict.is_right(self, rows: [plans.LoadedRow], kit: Counts) -> Bool {
  builds = plans.builds_in(rows, @lesson)
  @can_build == supply.fits(builds, kit)
    and supply.are_short_stages(builds, kit, @short_stages)
    and every piece: Piece {
      supply.is_short_by(builds, kit, piece, @missing.get(piece) else 0)
    }
}

// Says of each published lesson whether this kit can build it, whichever kit it was written for.
fn check_lessons(
  teacher: SignedIn<Text>,
  edit tx: Tx,
  id: Int,
  filter: Filter,
  paging: Paging,
) -> Page<Verdict> {
  // It never sees a draft, or a draft's cards.
  claim never uses access.visible_lessons
  claim before plans.read_rows(_, ids) {
    any Tx.page<Lesson>(_, _, _, _) returned found { ids == found.items.map(lesson => lesson.id) }
  }

  // Each lesson on the page gets one verdict, in order.
  claim if succeeds {
    any Tx.page<Lesson>(_, _, _, _) returned found {
      result.next == found.next
        and result.items.size == found.items.size
        and every at, lesson in found.items {
          result.items[at].lesson == lesson.id and result.items[at].title == lesson.title
        }
    }
  }

  // Each is right for the kit that was asked about, and the cards that were read for its lesson.
  claim if succeeds {
    any show_kit(_, _, asked) returned own {
      asked == id and any plans.read_rows(_, ids) returned rows {
        every verdict in result.items {
          ids.has(verdict.lesson) and verdict.is_right(rows, own.pieces.value)
        }
      }
    }
  }

  kit = show_kit(teacher, edit tx, id)
  lessons = if filter.card is some(card) {
    usage.lessons_using(card, access.published_lessons())
  } else {
    access.published_lessons()
  }

  page = tx.page<Lesson>(lessons, "id", paging.page())
  plan_of = plans.load_all(edit tx, page.items.map(lesson => lesson.id))

  items = page.items.map(lesson => {
    builds = plan_of[lesson.id]
    missing = supply.missing(builds, kit.pieces.value)
    Verdict {
      lesson: lesson.id,
      title: lesson.title,
      can_build: missing.is_empty(),
      missing,
      short_stages: supply.short_stages(builds, kit.pieces.value),
    }
  })

  Page { items, next: page.next }
}
