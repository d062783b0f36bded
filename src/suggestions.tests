import keys
import server/scenarios
import ./club { ask, enter, join, mentor, stock_up, with_server }
import ./parts { arm }

with scenarios
with Keys, keys.KeyChecks = club.secrets()

test "a suggestion is the nearest pair that's in stock" {
  with_server(() => {
    ann = join("ann")
    path = enter(ann, arm())
    expect ask(ann, path, "claw", "20/3").text_at("code") == "out_of_stock"

    stock_up([(12, 1), (36, 1), (60, 0)])
    near = ask(ann, path, "claw", "20/3")
    expect near.status() == 201 and near.text_at("status") == "pending"
    expect near.json_at("pair") == `{"driver_teeth":12,"driven_teeth":36}`
    expect near.text_at("speed.rpm") == "100/9" and near.text_at("speed.direction") == "clockwise"
    expect near.json_at("exact") == "false"
    expect ann.get("/suggestions/{near.int_at("id")}").body == near.body

    stock_up([(60, 1)])
    exact = ask(ann, path, "claw", "20/3")
    expect exact.int_at("pair.driven_teeth") == 60 and exact.json_at("exact") == "true"
  })
}

test "suggestions are seen with their design, and go when it does" {
  with_server(() => {
    (ann, bo) = (join("ann"), join("bo"))
    path = enter(ann, arm())
    stock_up([(12, 2)])
    expect ask(ann, path, "claw", "10").status() == 201
      and ask(bo, path, "claw", "10").status() == 404

    expect mentor().get("/suggestions?status=pending&design_id=1").int_at("items.size") == 1
    expect mentor().get("/suggestions?status=approved").int_at("items.size") == 0
    expect mentor().get("/suggestions?design_id=2").int_at("items.size") == 0
    expect bo.get("/suggestions").int_at("items.size") == 0

    expect ann.delete(path).status() == 204
    expect mentor().get("/suggestions").int_at("items.size") == 0
  })
}

test "a design has room for 100 pending suggestions" {
  set_time_limit(120s)
  with_server(() => {
    ann = join("ann")
    path = enter(ann, arm())
    stock_up([(12, 2)])
    for _ in 0..100 { expect ask(ann, path, "claw", "10").status() == 201 }
    expect ask(ann, path, "claw", "10").text_at("code") == "too_many_suggestions"
    expect ask(ann, enter(ann, arm()), "claw", "10").status() == 201
  })
}
