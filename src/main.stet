// Molecule Cards: a kit maker's building cards, the lessons that use them, and teachers' own kits.
// Any number of copies can share the database. NOTES.md has the rules that must always hold, and
// README.md says what checks each one.

import cores
import keys
import settings
import system
import server/config
import server/db { Db, Tx }
import server/http
import server/owned
import server/tables
import server/verbs { Verbs }
import ./access { Role }
import ./accounts
import ./database
import ./my_kits
import ./lessons
import ./kits
import ./cards
import ./molecule_rows
import ./pieces
import ./plans
import ./published
import ./usage

// These are all the ways to the maker's tables. A new one would get round the claims below, and
// those that keep drafts from teachers.
claim never uses tables.Shared.rows except [
  access.cards,
  access.atoms,
  access.bonds,
  access.kits,
  access.lesson_cards,
  access.published_lessons,
  access.visible_lessons,
  access.editable_cards,
  access.editable_atoms,
  access.editable_bonds,
  access.editable_kits,
  access.editable_lessons,
  access.editable_lesson_cards,
]

// Only these handlers write what a lesson needs or what its kit has. A new one could leave a
// published lesson short or unbalanced, so give it a claim like `edit_card`'s before you list it.
// - Edits and publishing each claim that a check passes after their last write.
// - Adding, deleting and withdrawing need no check. A new lesson is a draft, and the foreign keys
//   keep a card or a kit that's in use.
claim never uses access.editable_cards except [cards.add_card, cards.edit_card, cards.delete_card]
claim never uses access.editable_kits except [kits.add_kit, kits.replace_kit, kits.delete_kit]
claim never uses access.editable_lesson_cards except [lessons.add_lesson, lessons.replace_lesson]

claim never uses access.editable_lessons except [
  lessons.add_lesson,
  lessons.replace_lesson,
  lessons.publish,
  lessons.withdraw,
  lessons.delete_lesson,
  kits.delete_kit,
]

// Atoms and bonds are only written from a whole Molecule, whose rules are proved.
claim never uses access.editable_atoms except [molecule_rows.insert, molecule_rows.replace_all]
claim never uses access.editable_bonds except [molecule_rows.insert]
claim never uses molecule_rows.insert except [cards.add_card, cards.edit_card]

// A teacher's kits are reached in two ways, which take the caller and add their condition.
claim never uses tables.OfMember.readable except [access.own_kits]
claim never uses tables.OfMember.writable except [access.editable_own_kits]
claim never uses tables.OfMember.as_parents
claim never uses tables.OfMember.readable_of_members

// A table's `whole` has every row, whoever may see it. It's only for admins' accounts, signing in,
// and the library's check of ids. package.stet rules out its opt-outs, such as `shared`.
claim never uses owned.Whole.for_staff except [access.accounts]
claim never uses owned.Whole.find_by_token except [access.sign_in]
claim never uses owned.Whole.due_when

// These are the only readers of lessons' cards. Those in `usage` only match them with the lessons
// that they're given. The two callers of `read_rows` that a teacher can reach each claim that they
// read just those of a lesson that they have found among the ones that the caller may see.
claim never uses access.lesson_cards except [
  plans.read_rows,
  usage.lessons_using,
  usage.unused_cards,
  usage.lesson_counts,
  cards.delete_card,
]

claim never uses plans.read_rows except [
  lessons.load_lesson,
  my_kits.check_lessons,
  published.check_all,
]

fn add_routes(edit router: http.Router<Text>) {
  accounts.add_routes(edit router)
  cards.add_routes(edit router)
  kits.add_routes(edit router)
  lessons.add_routes(edit router)
  my_kits.add_routes(edit router)
  router.read("GET /pieces", (_: http.SignedIn<Text>) => pieces.catalog())
  router.health("/healthz", () => true)
}

// HOSTS lists the names that the server answers to, and DATABASE_URL names the database.
fn main() {
  system.private_file_modes()  // so that this machine's other users can't read what it saves
  host = settings.host("HOST") else "127.0.0.1"
  port = settings.port("PORT") else 8080
  admin_token = Keys.get("ADMIN_TOKEN") else fail config.invalid("ADMIN_TOKEN", "it isn't set")
  if not keys.has_min_size(admin_token, 16) {
    fail config.invalid("ADMIN_TOKEN", "it's under 16 bytes, so it could be guessed")
  }

  http_config = http.Config { max_body: 65_536, staff_role: Int(Role.admin) }

  // Check the settings first, since a migration can't be undone.
  http_config.validate(host)

  // Transactions behave as if they ran one at a time, across all copies of the server. So what a
  // handler has checked is still true when it commits.
  var opened = db.open_from_settings(db.all_serializable())
  opened.migrate<database.Migrations>()

  // Up to four cores serve requests. They share what's created above, and the database's
  // connections. Each has its own copy of anything that's created inside this call.
  cores.each(config.core_count(port), _ => {
    with Db = opened {
      http.serve(
        host,
        port,
        http_config,
        request => access.sign_in(request, admin_token),
        http.json_errors,
        add_routes,
      )
    }
  })
}
