// The tables, and the rules that the database checks at each commit.
import server/db
import server/db_rules
import server/idempotency_sql

pub type Migrations {}

// At startup the server runs any of these that it hasn't run before. To change a table, add a step
// at the end, and never edit one that has run.
pub Migrations is db.Schema {
  steps = [
    // Another app has another id, so neither starts on the other's database.
    db.app_id("20d7dbac516aa08b"),
    idempotency_sql.create_table,
    db.step(
      "create_account",
      """
        create table account (
          id bigserial primary key,
          name text not null,
          role text not null,
          token_hash bytea unique);
        insert into account (name, role) values ('admin', 'mentor')
        """,
    ),
    db.step(
      "create_bin",
      """
        create table bin (
          teeth bigint primary key check (teeth > 0),
          count bigint not null constraint stock_is_never_negative check (count >= 0))
        """,
    ),
    db.step(
      "create_design",
      """
        create table design (
          id bigserial primary key,
          owner_id bigint not null references account,
          revision bigint not null default 1,
          design jsonb not null,
          name text not null generated always as (design ->> 'name') stored);
        create index design_by_owner on design (owner_id, id)
        """,
    ),
    db.step(
      "create_suggestion",
      """
        create table suggestion (
          id bigserial primary key,
          design_id bigint not null references design on delete cascade,
          status text not null default 'pending'
            check (status in ('pending', 'approved', 'rejected')),
          from_shaft text not null,
          to_shaft text not null,
          target_rpm text not null,
          driver_teeth bigint not null,
          driven_teeth bigint not null,
          rpm text not null,
          direction text not null);
        create index suggestion_by_design on suggestion (design_id, id)
        """,
    ),

    // The routes refuse these changes themselves, so breaking a rule is a bug, and gets a 500.
    // They're `ignorable` because the builds before them kept the same rules. Even so, those builds
    // can't run on today's database, since the `block_rollback` steps below forbid it.
    db_rules.on_update("decision_is_final", "suggestion", "old.status = 'pending'").ignorable(),
    db_rules.on_update(
      "promise_never_changes",
      "suggestion",
      """
        new.design_id = old.design_id and new.target_rpm = old.target_rpm
        and new.from_shaft = old.from_shaft and new.to_shaft = old.to_shaft
        and new.driver_teeth = old.driver_teeth and new.driven_teeth = old.driven_teeth
        and new.rpm = old.rpm and new.direction = old.direction
        """,
    ).ignorable(),
    db_rules.on_insert("suggestion_starts_pending", "suggestion", "new.status = 'pending'")
      .ignorable(),

    // This only checks the first stage. `gearbox_is_in_stock`, below, covers all that it does, but
    // a step that has run has to stay.
    db_rules.on_insert(
      "suggestion_is_in_stock",
      "suggestion",
      """
        exists (select 1 from bin where teeth = new.driver_teeth and count >= 1)
        and exists (select 1 from bin where teeth = new.driven_teeth
          and count >= case when new.driver_teeth = new.driven_teeth then 2 else 1 end)
        """,
    ).ignorable(),
    db_rules.on_update("design_keeps_its_owner", "design", "new.owner_id = old.owner_id")
      .ignorable(),
    db_rules.on_update("edit_raises_the_revision", "design", "new.revision > old.revision")
      .ignorable(),

    // Only ADMIN_TOKEN signs in as account 1. It isn't safe to go back past this step, since
    // earlier builds let any mentor replace another's token.
    db.step(
      "admin_has_no_stored_token",
      """
        update account set token_hash = null where id = 1;
        alter table account
          add constraint admin_has_no_stored_token check (id <> 1 or token_hash is null)
        """,
    ),

    // An earlier build would take a gearbox for its first pair, so it must not start.
    db.step(
      "add_later_stages",
      "alter table suggestion add column later_stages jsonb not null default '[]'",
    ).block_rollback(),
    db_rules.on_update(
      "later_stages_never_change",
      "suggestion",
      "new.later_stages = old.later_stages",
    ),
    db_rules.on_insert(
      "gearbox_is_in_stock",
      "suggestion",
      """
        not exists (
          select 1
          from unnest(array[
            new.driver_teeth, new.driven_teeth,
            (new.later_stages -> 0 ->> 'driver_teeth')::bigint,
            (new.later_stages -> 0 ->> 'driven_teeth')::bigint,
            (new.later_stages -> 1 ->> 'driver_teeth')::bigint,
            (new.later_stages -> 1 ->> 'driven_teeth')::bigint]) as gear (teeth)
          where gear.teeth is not null
          group by gear.teeth
          having count(*) > coalesce((select bin.count from bin where bin.teeth = gear.teeth), 0))
        """,
    ),
    db.step(
      "add_wish_options",
      """
        alter table suggestion
          add column max_stages bigint,
          add column asked_direction text,
          add column tolerance_percent text
        """,
    ),
    db_rules.on_update(
      "wish_options_never_change",
      "suggestion",
      """
        new.max_stages is not distinct from old.max_stages
        and new.asked_direction is not distinct from old.asked_direction
        and new.tolerance_percent is not distinct from old.tolerance_percent
        """,
    ),

    // An earlier build would approve and edit without keeping this table, so it must not start.
    db.step(
      "create_cupboard_gear",
      """
        create table cupboard_gear (
          design_id bigint not null references design on delete cascade,
          name text not null,
          teeth bigint not null,
          primary key (design_id, name))
        """,
    ).block_rollback(),

    // Earlier approvals left only their sizes, and names that a student could copy. So no more
    // gears of a size count than were taken. The last ones do, since an approval adds to the end.
    db.step(
      "record_earlier_cupboard_gears",
      """
        with taken as (
          select design_id, gear.teeth, count(*) as count
          from suggestion, unnest(array[
            driver_teeth, driven_teeth,
            (later_stages -> 0 ->> 'driver_teeth')::bigint,
            (later_stages -> 0 ->> 'driven_teeth')::bigint,
            (later_stages -> 1 ->> 'driver_teeth')::bigint,
            (later_stages -> 1 ->> 'driven_teeth')::bigint]) as gear (teeth)
          where status = 'approved'
          group by design_id, gear.teeth
        ), named as (
          select id as design_id, wheel ->> 'name' as name, (wheel ->> 'teeth')::bigint as teeth,
            row_number() over (partition by id, wheel ->> 'teeth' order by place desc) as from_end
          from design,
            jsonb_array_elements(design -> 'wheels') with ordinality as listed (wheel, place)
          where wheel ->> 'kind' = 'gear' and wheel ->> 'name' ~ '^cupboard gear [1-9][0-9]*$'
        )
        insert into cupboard_gear (design_id, name, teeth)
        select design_id, name, teeth from named join taken using (design_id, teeth)
        where from_end <= count
        """,
    ),

    // A trigger keeps this tally, so it has the changes of every route, and of an earlier build.
    db.step(
      "tally_changes_to_counts",
      """
        alter table bin add column changes bigint not null default 0;
        create function tally_change() returns trigger language plpgsql as $$
          begin
            new.changes := coalesce(old.changes, 0) + (new.count <> coalesce(old.count, 0))::int;
            return new;
          end $$;
        create trigger tally_change before insert or update on bin
          for each row execute function tally_change()
        """,
    ).ignorable(),
  ]
}
