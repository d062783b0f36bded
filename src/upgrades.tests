// Each of these starts the server on a database that an earlier build left.
import keys
import sql
import server/db { Schema }
import server/scenarios
import server/test_db
import ./club {
  expect_conflict, look, mentor, recorded_gears, scrap, send_count, stock_up, stocked, usual_stock,
  with_token,
}
import ./database
import ./main

with scenarios
with Keys, keys.KeyChecks = club.secrets()

// The database has had the migrations before the first that mentions `new_name`, which is that of a
// table, a column or a constraint, and then `inserts`. The server runs the rest as it starts.
fn with_database_from_before(new_name: Str, inserts: [Sql], scene: fn()) {
  steps = database.Migrations.steps
  at = steps.find_where(step => step.statement().text_if_constant()?.contains(new_name) == true)
    else panic("no migration mentions it")
  test_db.run(main.main, steps[..at], inserts: inserts, scene)
}

test "an upgrade ends a token that was issued for the admin's account, and no other" {
  old_rows: [Sql; 2] = [
    "insert into account (name, role) values ('ann', 'student'), ('max', 'mentor'), ('liz', 'mentor')",
    "update account set token_hash = sha256(convert_to('an old token for ' || name, 'utf8'))",
  ]
  with_database_from_before("admin_has_no_stored_token", old_rows, () => {
    for (name, status) in [("admin", 401), ("ann", 200), ("max", 200), ("liz", 200)] {
      expect with_token(name, "an old token for {name}").get("/cupboard").status() == status
    }

    expect mentor().get("/cupboard").status() == 200
  })
}

test "suggestions from before gearboxes show one stage, and a pending one can be approved" {
  old_rows: [Sql; 3] = [
    "insert into bin values (12, 3), (36, 1), (48, 1), (60, 2)",
    """
      insert into design (owner_id, design) values (1, '\{"name": "old", "shafts": ["a", "b"],
        "motors": [\{"name": "m", "shaft": "a", "rpm": "600", "direction": "clockwise"}]}')
      """,
    """
      insert into suggestion
        (design_id, from_shaft, to_shaft, target_rpm, driver_teeth, driven_teeth, rpm, direction)
      select 1, 'a', 'b', '120', 12, 60, '120', 'counterclockwise' from generate_series(1, 2)
      """,
  ]
  rejection: Sql = "update suggestion set status = 'rejected' where id = 2"
  with_database_from_before("later_stages", old_rows + [rejection], () => {
    for id in [1, 2] {
      shown = mentor().get("/suggestions/{id}")
      expect shown.json_at("pair") == `{"driver_teeth":12,"driven_teeth":60}`
      expect shown.json_at("stages") == `[{"driver_teeth":12,"driven_teeth":60}]`
      expect shown.json_at("asked") == `{"from_shaft":"a","to_shaft":"b","target_rpm":"120"}`
    }

    expect mentor().post("/suggestions/1/approve", "").status() == 200
    expect stocked() == [(12, 2), (36, 1), (48, 1), (60, 1)]
  })
}

test "a size that was stocked before the upgrade has its changes noticed" {
  stocking: Sql = "insert into bin values (12, 3)"
  with_database_from_before("tally_change", [stocking], () => {
    as_of = look()
    expect send_count(mentor(), 12, count: 3, last_seen: 3, as_of).status() == 200
    expect send_count(mentor(), 12, count: 4, last_seen: 3, as_of).status() == 200
    stock_up([(12, 3)])
    stale = send_count(mentor(), 12, count: 9, last_seen: 3, as_of)
    expect_conflict(
      stale,
      "count_changed",
      "this size has changed since your look, and the count is now 3",
    )
  })
}

// ## Cupboard gears that weren't recorded

// On that build's tables, the admin's design 1 had 12:48, 12:60 approved from the usual stock.
const earlier_approval: List<Sql> = [
  "insert into bin values (12, 3), (36, 1), (48, 1), (60, 2)",
  """
    insert into design (owner_id, revision, design) values (1, 2, '\{"name": "bench",
      "shafts": ["a", "b", "cupboard shaft 1"],
      "wheels": [
        \{"name": "cupboard gear 1", "shaft": "a", "kind": "gear", "teeth": 12},
        \{"name": "cupboard gear 2", "shaft": "cupboard shaft 1", "kind": "gear", "teeth": 48},
        \{"name": "cupboard gear 3", "shaft": "cupboard shaft 1", "kind": "gear", "teeth": 12},
        \{"name": "cupboard gear 4", "shaft": "b", "kind": "gear", "teeth": 60}],
      "links": [
        \{"kind": "mesh", "a": "cupboard gear 1", "b": "cupboard gear 2"},
        \{"kind": "mesh", "a": "cupboard gear 3", "b": "cupboard gear 4"}],
      "motors": [\{"name": "motor", "shaft": "a", "rpm": "600", "direction": "clockwise"}]}')
    """,
  """
    insert into suggestion (design_id, from_shaft, to_shaft, target_rpm, max_stages,
      driver_teeth, driven_teeth, later_stages, rpm, direction)
    values (1, 'a', 'b', '30', 2, 12, 48, '[\{"driver_teeth": 12, "driven_teeth": 60}]',
      '30', 'clockwise')
    """,
  "update suggestion set status = 'approved'",
]

// `more` is whatever else was saved before the upgrade.
fn with_earlier_approval(more: [Sql], scene: fn()) {
  handing_out: Sql = "update bin set count = case teeth when 48 then 0 else 1 end"
  inserts = earlier_approval + more + [handing_out]
  with_database_from_before("cupboard_gear", inserts, () => {
    expect stocked() == [(12, 1), (36, 1), (60, 1)]
    scene()
  })
}

test "a design from before the upgrade puts its gears back" {
  with_earlier_approval([], () => {
    expect mentor().get("/designs/1").int_at("revision") == 2
    scrap(mentor(), "/designs/1")
    expect stocked() == usual_stock
  })
}

test "a copy from before the upgrade puts nothing back, though it has a suggestion" {
  copying: List<Sql> = [
    "insert into design (owner_id, design) select 1, design from design",
    """
      insert into suggestion
        (design_id, from_shaft, to_shaft, target_rpm, driver_teeth, driven_teeth, rpm, direction)
      select 2, 'a', 'b', '120', 12, 60, '120', 'counterclockwise' from generate_series(1, 2)
      """,
    "update suggestion set status = 'rejected' where id = 2",
  ]
  with_earlier_approval(copying, () => {
    scrap(mentor(), "/designs/2")
    expect stocked() == [(12, 1), (36, 1), (60, 1)]
  })
}

test "the upgrade finds only approved gears that are still there, and no more than were taken" {
  editing: Sql = """
    update design set revision = 3, design = design || '\{"links": [], "wheels": [
      \{"name": "cupboard gear 9", "shaft": "a", "kind": "gear", "teeth": 12},
      \{"name": "cupboard gear 1", "shaft": "a", "kind": "gear", "teeth": 12},
      \{"name": "cupboard gear 2", "shaft": "a", "kind": "sprocket", "teeth": 48},
      \{"name": "cupboard gear 3", "shaft": "a", "kind": "gear", "teeth": 12},
      \{"name": "cupboard gear 4 (bull)", "shaft": "b", "kind": "gear", "teeth": 60},
      \{"name": "cupboard gear 5", "shaft": "b", "kind": "gear", "teeth": 36},
      \{"name": "pinion", "shaft": "b", "kind": "gear", "teeth": 12}]}'
    """
  with_earlier_approval([editing], () => {
    expect recorded_gears() == ["cupboard gear 1: 12", "cupboard gear 3: 12"]
    scrap(mentor(), "/designs/1")
    expect stocked() == [(12, 3), (36, 1), (60, 1)]
  })
}
