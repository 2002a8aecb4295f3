// The tables, and the rules that the database keeps for them.
import server/db
import server/idempotency_sql

pub type Migrations {}

// At startup the server runs any of these that it hasn't run before. To change a table, add a step
// at the end, and never edit one that has run.
pub Migrations is db.Schema {
  steps = [
    // Another app has another id, so neither starts on the other's database. Only change it if you
    // copy this project to begin a new app.
    db.app_id("1bbfef48ff811146"),
    idempotency_sql.create_table,
    db.step(
      "create_account",
      """
        create table account (
          id bigserial primary key,
          name text not null,
          role text not null,
          token_hash bytea unique);
        insert into account (name, role) values ('admin', 'admin')
        """,
    ),
    db.step(
      "create_part",
      """
        create table part (
          code text primary key,
          name text not null,
          kind text not null check (kind in ('bought', 'assembly', 'toy')))
        """,
    ),
    db.step(
      "create_recipe_position",
      """
        create table recipe_position (
          id bigserial primary key,
          assembly text not null references part,
          name text not null,
          part text not null references part,
          quantity bigint not null check (quantity > 0),
          unique (assembly, name))
        """,
    ),
    db.step(
      "create_incompatibility",
      """
        create table incompatibility (
          id bigserial primary key,
          first text not null references part,
          second text not null references part,
          reason text not null,
          recorded_by bigint not null references account,
          check (first < second collate "C"),
          unique (first, second))
        """,
    ),
  ]
}
