// What a student is offered for a wish. suggestions.tests has what becomes of it afterward.
import keys
import server/scenarios
import ./club {
  elbow_to_claw, enter, expect_conflict, join, mentor, offer, send_edit, send_wish, stock_up,
  usual_stock, with_bench, with_server,
}
import ./design { Design, Wheel }
import ./parts { arm, bench }

with scenarios
with Keys, keys.KeyChecks = club.secrets()

test "a suggestion is the nearest pair that's in stock" {
  with_server(() => {
    ann = join("ann")
    path = enter(ann, arm())
    expect send_wish(ann, path, `"20/3"`, shafts: elbow_to_claw).text_at("code") == "out_of_stock"

    stock_up([(12, 1), (36, 1), (60, 0)])
    near = send_wish(ann, path, `"20/3"`, shafts: elbow_to_claw)
    expect near.status() == 201 and near.text_at("status") == "pending"
    expect near.json_at("pair") == `{"driver_teeth":12,"driven_teeth":36}`
    expect near.text_at("speed.rpm") == "100/9" and near.text_at("speed.direction") == "clockwise"
    expect near.json_at("exact") == "false"
    expect ann.get("/suggestions/{near.int_at("id")}").body == near.body

    stock_up([(60, 1)])
    exact = send_wish(ann, path, `"20/3"`, shafts: elbow_to_claw)
    expect exact.int_at("pair.driven_teeth") == 60 and exact.json_at("exact") == "true"
  })
}

test "more stages are suggested if they're allowed, and come nearer" {
  with_bench(usual_stock, (ann, path) => {
    expect offer(send_wish(ann, path, "30")) == "12:60 at 120 counterclockwise"
    expect offer(send_wish(ann, path, "30", `"max_stages":3`))
      == "12:48, 12:60 at 30 clockwise, exact"
    expect offer(send_wish(ann, path, "27", `"max_stages":2`)) == "12:60, 12:60 at 24 clockwise"
    expect offer(send_wish(ann, path, "120", `"max_stages":3`))
      == "12:60 at 120 counterclockwise, exact"
  })
}

test "a suggestion turns the shaft the way that was asked for" {
  with_bench(usual_stock, (ann, path) => {
    expect offer(send_wish(ann, path, "120", `"direction":"clockwise"`)) == "wrong_direction"
    expect offer(send_wish(ann, path, "120", `"direction":"clockwise","max_stages":3`))
      == "12:12, 12:60 at 120 clockwise, exact"
    expect offer(send_wish(ann, path, "30", `"direction":"counterclockwise","max_stages":3`))
      == "12:36, 12:60, 48:60 at 32 counterclockwise"

    stock_up([(12, 2), (36, 0), (48, 0), (60, 1)])
    expect offer(send_wish(ann, path, "30", `"max_stages":2`)) == "12:60 at 120 counterclockwise"
    expect offer(send_wish(ann, path, "30", `"max_stages":2,"direction":"clockwise"`))
      == "out_of_stock"
  })
}

test "with a tolerance, the fewest stages that come within it are suggested" {
  with_bench(usual_stock, (ann, path) => {
    for (rpm, percent, expected) in [
      ("160", "10", "12:48 at 150 counterclockwise"),
      ("160", "5", "12:36, 48:60 at 160 clockwise, exact"),
      ("160", "0", "12:36, 48:60 at 160 clockwise, exact"),
      ("100", "4", "12:60, 48:60 at 96 clockwise"),
    ] {
      expect offer(send_wish(ann, path, rpm, `"max_stages":3,"tolerance_percent":` + percent))
        == expected
    }

    refused = send_wish(ann, path, "100", `"max_stages":3,"tolerance_percent":3.9`)
    expect offer(refused) == "out_of_reach"
    expect refused.text_at("error") == "nothing is within the tolerance, and the nearest is 96 rpm"
    expect ann.get("/suggestions").int_at("items.size") == 4
  })
}

test "a suggestion shows each optional field that was sent, and no other" {
  (sent, shown) = each(
    ("", ""),
    (`"max_stages":null`, ""),
    (`"max_stages":1`, `,"max_stages":1`),
    (`"direction":"counterclockwise"`, `,"direction":"counterclockwise"`),
    (`"tolerance_percent":0`, `,"tolerance_percent":"0"`),
    (`"tolerance_percent":"200/6"`, `,"tolerance_percent":"100/3"`),
  )
  with_bench(usual_stock, (ann, path) => {
    reply = send_wish(ann, path, "120", sent)
    expect reply.json_at("asked")
      == `{"from_shaft":"a","to_shaft":"b","target_rpm":"120"` + shown + "}"
    expect ann.get("/suggestions/1").body == reply.body
  })
}

// ## Limits and refusals

test "a bad value in a wish gets 400, with its field" {
  with_bench(usual_stock, (ann, path) => {
    for (field, value) in [
      ("max_stages", "0"),
      ("max_stages", "4"),
      ("max_stages", "1.5"),
      ("direction", `"left"`),
      ("tolerance_percent", "-1"),
      ("tolerance_percent", "100.5"),
    ] {
      reply = send_wish(ann, path, "30", "\"{field}\":{value}")
      expect reply.status() == 400 and reply.text_at("field") == field
    }
  })
}

// The bench's motor turns clockwise, so this rules out a single pair.
const two_stages: Str = `"max_stages":2,"direction":"clockwise"`

test "a wish that the cupboard can't meet is told how many stages it lacks gears for" {
  with_bench([(12, 1)], (ann, path) => {
    for (more, message) in [
      ("", "the cupboard has no pair of gears"),
      (two_stages, "the cupboard has too few gears for 2 stages"),
    ] {
      expect_conflict(send_wish(ann, path, "120", more), "out_of_stock", message)
    }
  })
}

test "a wish for a full design is told how many stages it lacks room for" {
  with_bench([(12, 3), (60, 2)], (ann, path) => {
    wheels = List.filled_by(399, at => Wheel { name: "spare {at}", shaft: "a", teeth: 12 })
    expect send_edit(ann, path, 1, Design { ..bench(), wheels }).status() == 200
    for (more, message) in [
      ("", "the design has no room for another pair"),
      (two_stages, "the design has no room for 2 more stages"),
    ] {
      expect_conflict(send_wish(ann, path, "120", more), "design_full", message)
    }
  })
}

test "more than one stage can be suggested from 60 sizes, but not from 61" {
  set_time_limit(120s)
  with_bench(List.filled_by(60, at => (11 + at, 1)) + [(71, 0)], (ann, path) => {
    expect offer(send_wish(ann, path, "23.9", `"max_stages":3`))
      == "11:53, 22:59, 35:68 at 1270500/53159 counterclockwise"

    tolerant = `"max_stages":3,"tolerance_percent":0.1`
    near = send_wish(ann, path, "23.9", tolerant)
    expect offer(near) == "11:57, 13:63 at 28600/1197 clockwise"
    expect near.json_at("asked.tolerance_percent") == `"1/10"`
    expect send_wish(ann, path, "23.9", `"max_stages":3,"tolerance_percent":0`)
      .text_at("error")
      .ends_with(" 1270500/53159 rpm")

    stock_up([(71, 1)])
    expect offer(send_wish(ann, path, "23.9", tolerant)) == "too_many_sizes"
    expect offer(send_wish(ann, path, "23.9", `"max_stages":3`)) == "too_many_sizes"
    expect offer(send_wish(ann, path, "23.9", `"max_stages":2`)) == "too_many_sizes"
    expect offer(send_wish(ann, path, "23.9", `"max_stages":1`))
      == "11:71 at 6600/71 counterclockwise"
    expect offer(send_wish(ann, path, "23.9")) == "11:71 at 6600/71 counterclockwise"
  })
}

test "a design has room for 100 pending suggestions, which is checked before a wish's shafts" {
  set_time_limit(120s)
  with_bench([(12, 3), (60, 2)], (ann, path) => {
    for _ in 0..100 { expect send_wish(ann, path, "120").status() == 201 }
    expect offer(send_wish(ann, path, "120")) == "too_many_suggestions"
    expect offer(send_wish(ann, path, "120", shafts: ("b", "a"))) == "too_many_suggestions"
    expect send_wish(ann, enter(ann, bench()), "120").status() == 201

    expect mentor().post("/suggestions/1/reject", "").status() == 200
    expect offer(send_wish(ann, path, "120", shafts: ("b", "a"))) == "not_turning"
    expect send_wish(ann, path, "120").status() == 201
  })
}
