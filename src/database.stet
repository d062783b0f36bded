// The tables.
import server/db
import server/idempotency_sql

pub type Migrations {}

// At startup the server runs any of these that it hasn't run before. To change a table, add a step
// at the end, and never edit one that has run.
pub Migrations is db.Schema {
  steps = [
    // Another app has another id, so neither starts on the other's database.
    db.app_id("20d7dbac516aa08b"),
    idempotency_sql.create_table,
    db.step(
      "create_account",
      """
        create table account (
          id bigserial primary key,
          name text not null,
          role text not null,
          token_hash bytea unique);
        insert into account (name, role) values ('admin', 'mentor')
        """,
    ),
    db.step(
      "create_bin",
      """
        create table bin (
          teeth bigint primary key check (teeth > 0),
          count bigint not null constraint stock_is_never_negative check (count >= 0))
        """,
    ),
    db.step(
      "create_design",
      """
        create table design (
          id bigserial primary key,
          owner_id bigint not null references account,
          revision bigint not null default 1,
          design jsonb not null,
          name text not null generated always as (design ->> 'name') stored);
        create index design_by_owner on design (owner_id, id)
        """,
    ),
    db.step(
      "create_suggestion",
      """
        create table suggestion (
          id bigserial primary key,
          design_id bigint not null references design on delete cascade,
          status text not null default 'pending'
            check (status in ('pending', 'approved', 'rejected')),
          from_shaft text not null,
          to_shaft text not null,
          target_rpm text not null,
          driver_teeth bigint not null,
          driven_teeth bigint not null,
          rpm text not null,
          direction text not null);
        create index suggestion_by_design on suggestion (design_id, id)
        """,
    ),
  ]
}
