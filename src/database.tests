// No route should be able to break the database's rules, so these tests send it plain statements.
import json
import keys
import sql
import server/scenarios
import server/test_db
import ./club { elbow_to_claw, enter, join, mentor, send_wish, stock_up, with_server }
import ./gearbox { Pair }
import ./gearing { Teeth }
import ./parts { arm }

with scenarios
with Keys, keys.KeyChecks = club.secrets()

// Returns why the database refused the statement, or "saved".
fn outcome(statement: sql.Statement) -> Text {
  with db.Pool = db.new_pool(), db.Db = test_db.of_scene() {
    db.transaction(tx => tx.execute(statement)) catch e { return "{e}" }
  }

  "saved"
}

// Suggestion 1 is approved, 2 is rejected and 3 is pending. Two 12s and one 36 are left.
fn with_suggestions(scene: fn()) {
  with_server(() => {
    stock_up([(12, 3), (36, 2), (60, 0)])
    ann = join("ann")
    path = enter(ann, arm())
    for _ in 0..3 {
      expect send_wish(ann, path, "10", shafts: elbow_to_claw).status() == 201
    }

    expect mentor().post("/suggestions/1/approve", "").status() == 200
    expect mentor().post("/suggestions/2/reject", "").status() == 200
    scene()
  })
}

test "a decision can't be changed or undone" {
  with_suggestions(() => {
    for (id, status) in [
      (1, "pending"),
      (1, "rejected"),
      (1, "approved"),
      (2, "pending"),
      (2, "approved"),
    ] {
      expect outcome("update suggestion set status = {status} where id = {id}")
        .contains("decision_is_final")
    }

    expect outcome("update suggestion set status = 'rejected' where id = 3") == "saved"
  })
}

test "what was asked for and promised can't be changed" {
  with_suggestions(() => {
    _ = enter(mentor(), arm())
    changes: List<sql.Fragment<Change>> = [
      "design_id = 2",
      "from_shaft = 'input'",
      "to_shaft = 'roller'",
      "target_rpm = '1'",
      "driver_teeth = 1",
      "driven_teeth = 1",
      "rpm = '1'",
      "direction = 'counterclockwise'",
    ]
    for change in changes {
      expect outcome("update suggestion set {change} where id = 3")
        .contains("promise_never_changes")
    }

    expect outcome("update suggestion set later_stages = {later([(1, 1)])} where id = 3")
      .contains("later_stages_never_change")

    options: List<sql.Fragment<Change>> = [
      "max_stages = 2",
      "asked_direction = 'clockwise'",
      "tolerance_percent = '0'",
    ]
    for change in options {
      expect outcome("update suggestion set {change} where id = 3")
        .contains("wish_options_never_change")
    }
  })
}

type Change {}

fn later(stages: [(Teeth, Teeth)]) -> json.AsText<List<Pair>> {
  json.AsText(stages.map(((driver_teeth, driven_teeth)) => Pair { driver_teeth, driven_teeth }))
}

fn added(status: Str, driver: Int, driven: Int, later_stages: [(Teeth, Teeth)] = []) -> Text {
  outcome("""
    insert into suggestion
      (design_id, status, from_shaft, to_shaft, target_rpm, driver_teeth, driven_teeth, later_stages,
        rpm, direction)
    values (1, {status}, 'elbow', 'roller', '10', {driver}, {driven}, {later(later_stages)},
      '10', 'clockwise')
    """)
}

test "a new suggestion has to be pending, and its gears in stock" {
  with_suggestions(() => {
    expect added("pending", 12, 12) == "saved" and added("pending", 36, 12) == "saved"
    expect added("approved", 12, 36).contains("suggestion_starts_pending")
    for (driver, driven) in [(36, 36), (12, 60), (60, 12), (12, 99), (99, 12)] {
      expect added("pending", driver, driven).contains("suggestion_is_in_stock")
    }
  })
}

test "all of a new gearbox's gears have to be in stock at once" {
  with_suggestions(() => {
    stock_up([(60, 3)])
    expect added("pending", 12, 36, [(12, 60), (60, 60)]) == "saved"
    for last in [(12, 60), (60, 36), (99, 60), (60, 99)] {
      expect added("pending", 12, 36, [(12, 60), last]).contains("gearbox_is_in_stock")
      expect added("pending", 12, 36, [last, (12, 60)]).contains("gearbox_is_in_stock")
    }
  })
}

test "a count can't go below zero" {
  with_suggestions(() => {
    expect outcome("update bin set count = count - 1 where teeth = 36") == "saved"
    expect outcome("update bin set count = count - 1 where teeth = 36") == "a value is invalid"
  })
}

test "each change to a count is tallied, whatever statement makes it, and nothing else is" {
  with_server(() => {
    statements: List<sql.Statement> = [
      "insert into bin values (12, 3), (36, 0), (60, 1)",
      "update bin set count = count + 1 where teeth = 12",
      "insert into bin values (12, 3), (60, 1) on conflict (teeth) do update set count = excluded.count",
      "update bin set changes = 0",
    ]
    for statement in statements { expect outcome(statement) == "saved" }
    expect test_db.rows("select changes from bin order by teeth").filter_map(row => row[0])
      == ["3", "0", "1"]
  })
}

test "a design keeps its owner, and each edit raises its revision" {
  with_suggestions(() => {
    expect outcome("update design set owner_id = 1, revision = revision + 1")
      .contains("design_keeps_its_owner")
    expect outcome("update design set design = design - 'links'")
      .contains("edit_raises_the_revision")
    expect outcome("update design set design = design - 'links', revision = revision + 1")
      == "saved"
  })
}

test "the admin's account can't have a stored token" {
  with_server(() => {
    _ = join("ann")
    expect outcome("update account set token_hash = 'a' where id = 1") == "a value is invalid"
    expect outcome("update account set token_hash = 'b' where id = 2") == "saved"
  })
}
