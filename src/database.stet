// The tables, and the rules that the database itself enforces. Besides the tables' constraints,
// these hold today:
// - Of a card: `card_counts_its_atoms`, `bonds_fit_sockets` and `atoms_and_steps_have_no_gaps`.
// - Of a lesson: `lesson_has_cards`, `published_lesson_has_pieces` and `published_lesson_balances`.
//
// They're the only rules that are written out here. When you drop one, move it to
// dropped_rules.stet.
import server/db
import server/db_rules
import server/idempotency_sql
import ./dropped_rules

pub type Migrations {}

// At startup the server runs any of these that it hasn't run before. To change a table, add a step
// at the end, and never edit one that has run.
pub Migrations is db.Schema {
  steps = [
    // Another app has another id, so neither starts on the other's database. Only change it if you
    // copy this project to begin a new app.
    db.app_id("d71b3cbd01ed126f"),
    idempotency_sql.create_table,
    db.step(
      "create_account",
      """
        create table account (
          id bigserial primary key,
          name text not null,
          role text not null,
          token_hash bytea unique);
        insert into account (name, role) values ('admin', 'admin')
        """,
    ),
    db.step(
      "create_card",
      """
        create table card (
          id bigserial primary key,
          name text not null,
          revision bigint not null default 1,
          pieces jsonb not null);
        create table atom (
          card_id bigint not null references card on delete cascade,
          number integer not null check (number >= 1),
          piece text not null,
          step integer not null check (step >= 1),
          primary key (card_id, number));
        create table bond (
          card_id bigint not null,
          from_atom integer not null,
          to_atom integer not null check (from_atom < to_atom),
          bond_order integer not null check (bond_order between 1 and 3),
          primary key (card_id, from_atom, to_atom),
          foreign key (card_id, from_atom) references atom on delete cascade,
          foreign key (card_id, to_atom) references atom on delete cascade);
        create index bond_by_to_atom on bond (card_id, to_atom)
        """,
    ),
    db.step(
      "create_kit",
      "create table kit (id bigserial primary key, name text not null, pieces jsonb not null)",
    ),
    db.step(
      "create_lesson",
      """
        create table lesson (
          id bigserial primary key,
          title text not null,
          kit_id bigint not null references kit);
        create index lesson_by_kit on lesson (kit_id, id);
        create table lesson_card (
          lesson_id bigint not null references lesson on delete cascade,
          position integer not null,
          card_id bigint not null references card,
          copies integer not null check (copies >= 1),
          primary key (lesson_id, position));
        create index lesson_card_by_card on lesson_card (card_id, lesson_id)
        """,
    ),
    db.step(
      "publish_lessons",
      "alter table lesson add is_published boolean not null default false",
    ),
    db_rules.always(
      "card_counts_its_atoms",
      "card",
      """
        pieces = (
          select jsonb_object_agg(counts.piece, counts.count)
          from (
            select atom.piece, count(*) from atom where atom.card_id = card.id group by atom.piece
          ) counts)
        """,
    ),
    dropped_rules.published_lesson_fits_kit,
    db.step(
      "create_teacher_kit",
      """
        create table teacher_kit (
          id bigserial primary key,
          owner_id bigint not null references account,
          name text not null,
          pieces jsonb not null);
        create index teacher_kit_by_owner on teacher_kit (owner_id, id)
        """,
    ),

    // Ids from a sequence would tell a teacher how many kits others have added. The first 12 digits
    // of a UUID are all random, and 48 bits are few enough for JavaScript to read exactly.
    db.step(
      "random_teacher_kit_ids",
      """
        alter table teacher_kit
          alter id set default
            ('x' || translate(left(gen_random_uuid()::text, 13), '-', ''))::bit(48)::bigint,
          add created_at timestamptz not null default now()
        """,
    ).ignorable(),

    // This adds each atom's sockets and takes away its bonds, in one pass. With a join or a
    // subquery for each atom, Postgres took 20 seconds over the largest card.
    //
    // A piece that isn't listed is refused. To add one, drop this rule and add it under another
    // name. A test compares the list with the one in pieces.stet.
    db_rules.always(
      "bonds_fit_sockets",
      "card",
      """
        not exists (
          select 1
          from (
            select atom.number, case
                when atom.piece in ('hydrogen', 'fluorine', 'chlorine', 'bromine', 'iodine') then 1
                when atom.piece in ('oxygen', 'sulfur') then 2
                when atom.piece in ('boron', 'nitrogen', 'phosphorus') then 3
                when atom.piece in ('carbon', 'nitrogen_4', 'silicon', 'sulfur_4') then 4
                when atom.piece = 'phosphorus_5' then 5
                when atom.piece = 'sulfur_6' then 6
                else -1
              end as sockets
            from atom where atom.card_id = card.id
            union all select bond.from_atom, -bond.bond_order from bond where bond.card_id = card.id
            union all select bond.to_atom, -bond.bond_order from bond where bond.card_id = card.id
          ) terms
          group by terms.number having sum(terms.sockets) < 0)
        """,
    ).ignorable(),

    // A gap in the steps is an empty step. One in the atoms would move bonds to other atoms, since
    // a loaded atom's number is its place in the list.
    db_rules.always(
      "atoms_and_steps_have_no_gaps",
      "card",
      """
        (select max(atom.number) = count(*) and max(atom.step) = count(distinct atom.step)
          from atom where atom.card_id = card.id)
        """,
    ).ignorable(),

    // Any kit would be enough for a lesson that had lost its cards.
    db_rules.always(
      "lesson_has_cards",
      "lesson",
      "exists (select 1 from lesson_card where lesson_card.lesson_id = lesson.id)",
    ).ignorable(),

    // The first admin's token is ADMIN_TOKEN. A stored one would outlive a change of that setting.
    db.step(
      "first_admin_has_no_stored_token",
      """
        update account set token_hash = null where id = 1;
        alter table account add constraint first_admin_has_no_stored_token
          check (id <> 1 or token_hash is null)
        """,
    ).ignorable(),

    // Lessons that are already saved have one stage.
    db.step(
      "add_stages",
      """
        alter table lesson_card
          add stage integer not null default 1,
          add until integer not null default 1,
          add constraint stages_are_in_order check (1 <= stage and stage <= until and until <= 100)
        """,
    ),
    dropped_rules.published_stages_fit_kit,
    db_rules.drop("published_lesson_fits_kit"),
    db.step(
      "add_reactions",
      "alter table lesson add reactions integer[] not null default array[]::integer[]",
    ),
    dropped_rules.published_reactions_balance,

    // card_use has one row for each lesson and card, however many of the lesson's entries list that
    // card. Only the next two rules read it. When a card changes, Postgres checks a rule once for
    // each row that ties the card to a lesson, so this table makes that once for each lesson.
    // - Triggers keep it, so a build that doesn't know of it can still save lessons.
    // - A foreign key makes sure that every entry has its row, so the rules can't miss an entry.
    // - A row may outlast its entries, which does no harm, since the rules join it to them. It's
    //   removed by the next commit that updates or deletes the lesson's own row.
    db.step(
      "create_card_use",
      """
        create table card_use (
          lesson_id bigint not null,
          card_id bigint not null,
          primary key (lesson_id, card_id));
        create index card_use_by_card on card_use (card_id, lesson_id);
        create function add_card_use() returns trigger
          language plpgsql set search_path from current as $$ begin
            insert into card_use values (new.lesson_id, new.card_id) on conflict do nothing;
            return new;
          end $$;
        create trigger add_card_use before insert or update on lesson_card
          for each row execute function add_card_use();
        create function remove_old_uses() returns trigger
          language plpgsql set search_path from current as $$ begin
            delete from card_use where lesson_id = old.id
              and card_id not in (select card_id from lesson_card where lesson_id = old.id);
            return null;
          end $$;
        create constraint trigger remove_old_uses after update or delete on lesson
          initially deferred for each row execute function remove_old_uses();
        insert into card_use select distinct lesson_id, card_id from lesson_card;
        alter table lesson_card add foreign key (lesson_id, card_id) references card_use
        """,
    ).ignorable(),

    // Every stage of a published lesson fits its kit. A stage's needs are a running total of the
    // pieces that are taken out and put back, so an entry costs the same however many stages it
    // stands in.
    //
    // This rule and the next have to reach a card through card_use, and never through an entry.
    // `used` has to be a subquery, or saving a lesson would check it once for each card.
    db_rules.always(
      "published_lesson_has_pieces",
      "lesson",
      """
        not is_published or not exists (
          select 1
          from (
            select spans.piece,
              sum(sum(move.count)) over (partition by spans.piece order by move.stage) as in_use
            from (
              select need.key as piece, lesson_card.stage, lesson_card.until,
                sum(lesson_card.copies * need.value::bigint) as count
              from (
                select card.id, card.pieces from card_use join card on card.id = card_use.card_id
                where card_use.lesson_id = lesson.id
              ) used
                join lesson_card on lesson_card.card_id = used.id
                cross join jsonb_each_text(used.pieces) need
              where lesson_card.lesson_id = lesson.id
              group by need.key, lesson_card.stage, lesson_card.until
            ) spans
              cross join lateral (
                values (spans.stage, spans.count), (spans.until + 1, -spans.count)
              ) move (stage, count)
            group by spans.piece, move.stage
          ) totals
            join kit on kit.id = lesson.kit_id
          where totals.in_use > coalesce((kit.pieces ->> totals.piece)::bigint, 0))
        """,
    ).ignorable(),

    // Every reaction in a published lesson balances. This takes a piece's name, up to any
    // underscore, to be its element's. A test checks that of each piece.
    db_rules.always(
      "published_lesson_balances",
      "lesson",
      """
        not is_published or cardinality(reactions) = 0 or not exists (
          select 1
          from (
            select card.id, card.pieces from card_use join card on card.id = card_use.card_id
            where card_use.lesson_id = lesson.id
          ) used
            join lesson_card on lesson_card.card_id = used.id
            cross join jsonb_each_text(used.pieces) need
            cross join lateral (
              values (lesson_card.stage, lesson_card.copies),
                (lesson_card.until + 1, -lesson_card.copies)
            ) move (stage, copies)
          where lesson_card.lesson_id = lesson.id and move.stage = any(lesson.reactions)
          group by move.stage, split_part(need.key, '_', 1)
          having sum(move.copies * need.value::bigint) <> 0)
        """,
    ).ignorable(),
    db_rules.drop("published_stages_fit_kit").ignorable(),
    db_rules.drop("published_reactions_balance").ignorable(),
  ]
}
