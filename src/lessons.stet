// The routes for lessons. A lesson is written for one of the maker's kits, and builds some cards.
import error
import json { Json }
import sql { Row }
import server/db { Db, Page, Tx }
import server/http { Created, SignedIn }
import server/row
import server/row_ids { Id }
import server/verbs { Verbs }
import ./access { Author, Lessons }
import ./balance
import ./inputs { Name, Paging }
import ./pieces { Counts, Element, Piece }
import ./plans { Plan }
import ./published
import ./schedule { Entry, Flaw, NewEntry, Schedule }
import ./supply { Build, Stage }
import ./usage

pub fn add_routes(edit router: http.Router<Text>) {
  router.read("GET /lessons", list_lessons)
  router.query("GET /lessons/:id", show_lesson)
  router.change("POST /lessons", add_lesson)
  router.change("PUT /lessons/:id", replace_lesson)
  router.change("DELETE /lessons/:id", delete_lesson)
  router.change("POST /lessons/:id/publish", publish)
  router.change("POST /lessons/:id/withdraw", withdraw)
}

data Summary is Json { id: Id<Lessons>, title: Text, kit: Int, is_published: Bool }
Summary is Row { kit as "kit_id" }

data LessonRow is Row { summary: Summary, reactions: List<Stage> }

// `missing` is what the lesson's own kit lacks, which only a draft's can.
data Lesson is Json {
  id: Id<Lessons>,
  title: Text,
  kit: Int,
  is_published: Bool,
  cards: List<Entry>,
  reactions: List<Stage>,
  needs: Map<Piece, Int>,
  missing: Map<Piece, Int>,
  stages: List<StageDetail>,
}

data StageDetail {
  stage: Int,
  take_apart: List<Models>,
  build: List<Models>,
  needs: Map<Piece, Int>,
  unbalanced: Map<Element, Int>,
}

data Models { card: Int, copies: Int }

type Entries = List<NewEntry> where 1 <= it.size <= 100, "must list 1 to 100 cards"

// What an author sends to add a lesson, or to replace one.
data LessonBody { title: Name, kit: Int, cards: Entries, reactions: List<Stage>? }
LessonBody is Json { null_is_none = false }

// `card` keeps just the lessons that use that card. An empty `?card=` gets 400 here, though the
// Filter in my_kits.stet takes it as no filter.
data Filter { card: Int? = none }
Filter is http.Query { null_is_none = false }

fn list_lessons(user: SignedIn<Text>, filter: Filter, paging: Paging) -> Page<Summary> {
  visible = access.visible_lessons(user)
  lessons = if filter.card is some(card) { usage.lessons_using(card, visible) } else { visible }
  db.page<Summary>(lessons, "id", paging.page())
}

fn show_lesson(user: SignedIn<Text>, edit tx: Tx, id: Int) -> Lesson {
  claim before load_lesson(_, among, _) {
    last access.visible_lessons returned rows and identical(rows, among)
  }

  load_lesson(edit tx, access.visible_lessons(user), id)
}

fn add_lesson(author: Author, edit tx: Tx, body: LessonBody) -> Created<Lesson> {
  schedule = check_body(edit tx, body)
  lessons = access.editable_lessons(author)
  id = row.required(tx.execute_one<Int>("""
    insert into {lessons} (title, kit_id, reactions)
    values ({body.title}, {body.kit}, {schedule.reactions}::integer[]) returning id
    """))
  plans.save(author, edit tx, id, schedule)
  Created(load_lesson(edit tx, lessons.read_only(), id))
}

fn replace_lesson(author: Author, edit tx: Tx, id: Int, body: LessonBody) -> Lesson {
  claim if succeeds {
    after Db.write returned _ { published.check_lesson(_, id) returned _ }
  }

  lessons = access.editable_lessons(author)
  current = tx.find<LessonRow>(lessons.read_only(), id) else {
    _ = check_body(edit tx, body)  // A fault in the body comes before the 404.
    fail error.not_found()
  }

  // Without `reactions`, a lesson keeps its current ones, and they're checked as if they were sent.
  schedule =
    check_body(edit tx, LessonBody { ..body, reactions: body.reactions else current.reactions })
  tx.execute("""
    update {lessons}
    set title = {body.title}, kit_id = {body.kit}, reactions = {schedule.reactions}::integer[]
    where id = {id}
    """)
  plans.save(author, edit tx, id, schedule)
  published.check_lesson(edit tx, id)
  load_lesson(edit tx, lessons.read_only(), id)
}

fn publish(author: Author, edit tx: Tx, id: Int) -> Lesson {
  claim if succeeds {
    after Db.write returned _ { published.check_lesson(_, id) returned _ }
  }

  lessons = access.editable_lessons(author)
  tx.must_change("update {lessons} set is_published = true where id = {id}")
  published.check_lesson(edit tx, id)
  load_lesson(edit tx, lessons.read_only(), id)
}

fn withdraw(author: Author, edit tx: Tx, id: Int) -> Lesson {
  lessons = access.editable_lessons(author)
  tx.must_change("update {lessons} set is_published = false where id = {id}")
  load_lesson(edit tx, lessons.read_only(), id)
}

fn delete_lesson(author: Author, edit tx: Tx, id: Int) {
  tx.must_change("delete from {access.editable_lessons(author)} where id = {id}")
}

// Returns the body's schedule, which has no reactions unless the body lists some.
fn check_body(edit tx: Tx, body: LessonBody) -> Schedule {
  entries = body.cards.map(entry => entry.with_defaults())
  schedule = Schedule(entries, body.reactions else []) catch flaw {
    fail error.new(422, describe(flaw), "bad_stages")
  }

  check_references(edit tx, body)
  schedule
}

fn describe(flaw: Flaw) -> error.Sentence {
  match flaw {
    :builds_nothing(stage) => "stage {stage} builds nothing"
    :ends_before_built(until, stage) =>
      "until {until} is before its entry's stage, which is {stage}"
    :ends_after_last(until, last) => "until {until} is after the last stage, which is {last}"
    :reaction_twice(stage) => "reaction {stage} is listed twice"
    :reaction_first => "reaction 1 is the first stage, which has nothing to take apart"
    :reaction_after_last(stage, last) => "reaction {stage} is after the last stage, which is {last}"
  }
}

// The foreign keys would refuse these too, but wouldn't say which id is wrong.
fn check_references(edit tx: Tx, body: LessonBody) {
  if tx.one<Int>("select id from {access.kits()} where id = {body.kit}") is none {
    fail error.new(422, "there is no kit {body.kit}", "no_such_kit")
  }

  wanted = body.cards.map(entry => entry.card)
  found = tx.all<Int>("select id from {access.cards()} where id = any({wanted})")
  if wanted.first_where(id => not found.has(id)) is some(id) {
    fail error.new(422, "there is no card {id}", "no_such_card")
  }
}

fn load_lesson(edit tx: Tx, among: sql.Rows<Lessons>, id: Int) -> Lesson {
  // A lesson's cards aren't read until it has been found among those rows.
  claim before plans.read_rows(_, ids) {
    ids == [id]
      and any Tx.find<LessonRow, sql.Rows<Lessons>, Int>(_, rows, key) returned some(_) {
        identical(rows, among) and key == id
      }
  }

  LessonRow { summary, reactions } = error.found(tx.find<LessonRow>(among, id))
  kit = row.required(
    tx.one<json.AsText<Counts>>("select pieces from {access.kits()} where id = {summary.kit}")
  )
  plan = plans.load_all(edit tx, [id])[id]
  Lesson {
    id: summary.id,
    title: summary.title,
    kit: summary.kit,
    is_published: summary.is_published,
    cards: plan.map(build => Entry {
      card: build.card,
      copies: build.copies,
      stage: build.stage,
      until: build.until,
    }),
    reactions,
    needs: supply.needs(plan),
    missing: supply.missing(plan, kit.value),
    stages: stage_details(plan, reactions),
  }
}

fn stage_details(plan: Plan, reactions: [Stage]) -> List<StageDetail> {
  needs = supply.needs_by_stage(plan)
  List.filled_by(needs.size, at => {
    stage = Stage(at + 1)
    StageDetail {
      stage,
      take_apart: models_where(plan, build => build.until == stage - 1),
      build: models_where(plan, build => build.stage == stage),
      needs: needs[at],
      unbalanced: if reactions.has(stage) { balance.unbalanced(plan, stage) } else { Map() },
    }
  })
}

fn models_where(plan: Plan, is_wanted: fn(Build) -> Bool) -> List<Models> {
  plan.filter_map(build => if is_wanted(build) {
    Models { card: build.card, copies: build.copies }
  } else {
    none
  })
}
