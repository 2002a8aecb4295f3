// The tables, and the rules that the database keeps for them.
import server/db
import server/db_rules
import server/idempotency_sql
import ./access

// Writes wait for the locks in src/locks.stet. At a stricter level, one that had waited would be
// run again, and could go on losing to others until it failed.
pub fn open() -> db.Database {
  db.open_from_settings(db.all_read_committed(), plain: db.plain_of<Migrations>)
}

pub type Migrations {}

// At startup the server runs any of these that it hasn't run before. To change a table, add a step
// at the end, and never edit one that has run.
pub Migrations is db.Schema {
  plain = access.plain
  steps = [
    // Another app has another id, so neither starts on the other's database. Only change it if you
    // copy this project to begin a new app.
    db.app_id("1bbfef48ff811146"),
    idempotency_sql.create_table,
    db.step(
      "create_account",
      """
        create table account (
          id bigserial primary key,
          name text not null,
          role text not null,
          token_hash bytea unique);
        insert into account (name, role) values ('admin', 'admin')
        """,
    ),
    db.step(
      "create_part",
      """
        create table part (
          code text primary key,
          name text not null,
          kind text not null check (kind in ('bought', 'assembly', 'toy')))
        """,
    ),
    db.step(
      "create_recipe_position",
      """
        create table recipe_position (
          id bigserial primary key,
          assembly text not null references part,
          name text not null,
          part text not null references part,
          quantity bigint not null check (quantity > 0),
          unique (assembly, name))
        """,
    ),
    db.step(
      "create_incompatibility",
      """
        create table incompatibility (
          id bigserial primary key,
          first text not null references part,
          second text not null references part,
          reason text not null,
          recorded_by bigint not null references account,
          check (first < second collate "C"),
          unique (first, second))
        """,
    ),
    db.step(
      "create_change",
      """
        create table change (
          id bigserial primary key,
          title text not null,
          starts_on date not null,
          status text not null default 'proposed'
            check (status in ('proposed', 'approved', 'rejected', 'canceled')),
          proposed_by bigint not null references account,
          approved_by bigint references account,
          closed_by bigint references account);
        create table substitution (
          change_id bigint not null references change,
          position_id bigint not null references recipe_position,
          part text not null references part,
          quantity bigint not null check (quantity > 0),
          primary key (change_id, position_id))
        """,
    ),

    // This is dropped below, since a change can be moved. See move_alters_only_the_date.
    db_rules.on_update("change_keeps_its_date", "change", "new.starts_on = old.starts_on"),

    // The substitutions that a lead approves are those that were proposed, and they stay that way.
    db_rules.on_insert(
      "substitution_is_proposed",
      "substitution",
      "(select status from change where id = new.change_id) = 'proposed'",
    ),
    db_rules.on_update("substitution_is_fixed", "substitution", "false"),
    db_rules.on_delete("substitution_is_kept", "substitution", "false"),
    db.step(
      "create_cost",
      """
        create table cost (
          part text not null references part,
          starts_on date not null,
          unit_cost numeric(11, 4) not null check (unit_cost >= 0),
          entered_by bigint not null references account,
          primary key (part, starts_on))
        """,
    ),
    db.step(
      "create_batch",
      """
        create table batch (
          id bigserial primary key,
          toy text not null references part,
          units bigint not null check (units > 0),
          status text not null default 'planned'
            check (status in ('planned', 'finished', 'canceled')),
          entered_on date not null,
          planned_for date not null,
          built_on date,
          check ((status = 'finished') = (built_on is not null)));
        create index batch_by_status on batch (status, id);
        create table built_list (
          batch_id bigint primary key references batch,
          list jsonb not null)
        """,
    ),

    // A finished batch keeps the list that it was built from.
    db_rules.always(
      "finished_batch_has_its_list",
      "batch",
      "(status = 'finished') = exists (select 1 from built_list where batch_id = batch.id)",
    ),
    db_rules.on_update("only_planned_batch_changes", "batch", "old.status = 'planned'"),
    db_rules.on_update("built_list_is_fixed", "built_list", "false"),
    db_rules.on_delete("built_list_is_kept", "built_list", "false"),

    db_rules.on_insert("change_begins_proposed", "change", "new.status = 'proposed'"),

    // This is dropped below, where change_is_decided_or_moved takes its place.
    db_rules.on_update(
      "change_moves_forward",
      "change",
      """
        (old.status = 'proposed' and new.status in ('approved', 'rejected'))
          or (old.status = 'approved' and new.status = 'canceled')
        """,
    ),

    // A design in which two changes filled one position on one day couldn't be loaded.
    db.step(
      "index_substitution_by_position",
      "create index concurrently if not exists substitution_by_position on substitution (position_id)",
    ),
    db_rules.on_update(
      "position_is_filled_once_a_day",
      "change",
      """
        new.status <> 'approved' or not exists (
          select 1 from change other
          join substitution theirs on theirs.change_id = other.id
          join substitution ours on ours.position_id = theirs.position_id
          where ours.change_id = new.id and other.id <> new.id
            and other.starts_on = new.starts_on and other.status = 'approved')
        """,
    ),

    // Every past day's list is worked out from the recipes as they were entered. A row's xmin is
    // the transaction that wrote it.
    db_rules.on_update("part_is_fixed", "part", "false"),
    db_rules.on_delete("part_is_kept", "part", "false"),

    // This is dropped below, where original_is_entered_with_its_assembly takes its place.
    db_rules.on_insert(
      "position_is_entered_with_its_assembly",
      "recipe_position",
      """
        (select part.xmin from part where code = new.assembly)
          = (select added.xmin from recipe_position added where id = new.id)
        """,
    ),
    db_rules.on_update("position_is_fixed", "recipe_position", "false"),
    db_rules.on_delete("position_is_kept", "recipe_position", "false"),

    // A stored list can't be mended later, so it has to be its own batch's.
    db_rules.on_insert(
      "built_list_is_for_its_batch",
      "built_list",
      """
        exists (
          select 1 from batch
          where id = new.batch_id and toy = new.list ->> 'assembly'
            and built_on = (new.list ->> 'on')::date and units = (new.list ->> 'units')::bigint)
        """,
    ),

    // This goes by when the transaction began. src/locks.stet covers one that runs past midnight.
    db_rules.on_update(
      "begun_change_is_final",
      "change",
      """
        new.status = 'rejected'
          or new.starts_on > (now() at time zone 'UTC' + interval '8 hours')::date
        """,
      message: "that change's first day has already begun",
    ),

    // Older builds used the one row in each of these two tables as a lock. src/locks.stet still
    // updates them, but only so that such a build waits for this one.
    db.step(
      "create_decision_count",
      """
        create table decision_count (id bigint primary key check (id = 1), decisions bigint not null);
        insert into decision_count values (1, 0)
        """,
    ),
    db.step(
      "create_turn_count",
      """
        create table turn_count (id bigint primary key check (id = 1), turns bigint not null);
        insert into turn_count values (1, 0)
        """,
    ),

    // The first admin signs in with ADMIN_TOKEN alone.
    db.step("clear_first_admins_token", "update account set token_hash = null where id = 1"),

    // A finding is never lost or rewritten.
    db_rules.on_delete("finding_is_kept", "incompatibility", "false"),
    db_rules.on_update(
      "finding_is_fixed",
      "incompatibility",
      """
        (new.id, new.first, new.second, new.reason, new.recorded_by)
          = (old.id, old.first, old.second, old.reason, old.recorded_by)
        """,
    ),

    // An older build would take a retracted finding for a standing one, so it must not start.
    db.step(
      "add_retraction",
      """
        alter table incompatibility
          add column retracted_by bigint references account,
          add column retracted_on date,
          add constraint retraction_is_whole check ((retracted_by is null) = (retracted_on is null)),
          drop constraint incompatibility_first_second_key;
        create unique index pair_stands_once on incompatibility (first, second)
          where retracted_by is null
        """,
    ).block_rollback(),
    db_rules.on_update("finding_is_retracted_once", "incompatibility", "old.retracted_by is null"),

    // An older build would take an `add` for a `replace`, so it must not start.
    db.step(
      "add_substitution_action",
      """
        alter table substitution
          add column action text not null default 'replace'
            check (action in ('replace', 'add', 'remove')),
          alter column part drop not null,
          alter column quantity drop not null,
          add constraint line_suits_action
            check ((action = 'remove') = (part is null) and (part is null) = (quantity is null))
        """,
    ).block_rollback(),

    // A position that a change adds has a row from its first proposal on. It has no part, so it's
    // absent on every day until an approved `add` starts.
    db.step(
      "allow_absent_position",
      """
        alter table recipe_position
          alter column part drop not null,
          alter column quantity drop not null,
          add constraint original_is_whole check ((part is null) = (quantity is null))
        """,
    ).block_rollback(),
    db_rules.on_insert(
      "original_is_entered_with_its_assembly",
      "recipe_position",
      """
        new.part is null
          or (select part.xmin from part where code = new.assembly)
            = (select added.xmin from recipe_position added where id = new.id)
        """,
    ),
    db_rules.on_insert(
      "later_position_is_added_by_a_change",
      "recipe_position",
      """
        new.part is not null or (
          (select kind from part where code = new.assembly) <> 'bought'
            and exists (select 1 from substitution where position_id = new.id and action = 'add'))
        """,
    ),
    db_rules.drop("position_is_entered_with_its_assembly"),

    // A change is decided once, and only an approval can be taken back. An update either decides
    // it or moves it, and never does both.
    db.step("add_moved_by", "alter table change add column moved_by bigint references account"),
    db_rules.on_update(
      "change_is_decided_or_moved",
      "change",
      """
        (old.status = 'proposed' and new.status in ('approved', 'rejected'))
          or (old.status = 'approved' and new.status = 'canceled')
          or (old.status in ('proposed', 'approved') and new.status = old.status
            and new.starts_on <> old.starts_on)
        """,
    ),
    db_rules.on_update(
      "move_alters_only_the_date",
      "change",
      """
        case when new.starts_on = old.starts_on then new.moved_by is not distinct from old.moved_by
        else new.moved_by is not null
          and (new.id, new.title, new.status, new.proposed_by, new.approved_by, new.closed_by)
            is not distinct from
              (old.id, old.title, old.status, old.proposed_by, old.approved_by, old.closed_by)
        end
        """,
    ),

    // begun_change_is_final only looks at the day that a change is moved to.
    db_rules.on_update(
      "begun_change_keeps_its_date",
      "change",
      """
        old.status <> 'approved' or new.starts_on = old.starts_on
          or old.starts_on > (now() at time zone 'UTC' + interval '8 hours')::date
        """,
      message: "that change's first day has already begun",
    ),
    db_rules.drop("change_keeps_its_date"),
    db_rules.drop("change_moves_forward"),
  ]
}
