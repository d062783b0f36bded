import keys
import server/scenarios
import ./club { gears_left, join, mentor, send_count, stock_up, with_server }

with scenarios
with Keys, keys.KeyChecks = club.secrets()

test "the cupboard starts empty" {
  with_server(() => { expect join("ann").get("/cupboard").json_at("gears") == "[]" })
}

test "the cupboard shows the latest count of each size that's in stock" {
  with_server(() => {
    stock_up([(36, 1), (12, 5), (60, 2), (12, 3), (60, 0)])
    expect join("ann").get("/cupboard").json_at("gears")
      == `[{"teeth":12,"count":3},{"teeth":36,"count":1}]`
  })
}

test "only a mentor sets a count, and only one that makes sense" {
  with_server(() => {
    expect send_count(join("ann"), 12, count: 1, last_seen: 0).status() == 403
    expect send_count(mentor(), 12, count: -1, last_seen: 0).status() == 400
    expect send_count(mentor(), 0, count: 1, last_seen: 0).status() == 404
    expect mentor().get("/cupboard").json_at("gears") == "[]"
  })
}

test "the cupboard has up to 1,000,000 gears of a size, with up to 1,000 teeth" {
  with_server(() => {
    stock_up([(1_000, 1_000_000)])
    expect send_count(mentor(), 1_000, count: 1_000_001, last_seen: 1_000_000).status() == 400
    expect send_count(mentor(), 1_001, count: 1, last_seen: 0).status() == 404
    expect mentor().get("/cupboard").json_at("gears") == `[{"teeth":1000,"count":1000000}]`
  })
}

test "a recount has to give the count that was last seen" {
  with_server(() => {
    stock_up([(12, 4)])
    for body in [
      `{"count":9}`,
      `{"count":9,"last_seen":-1}`,
      `{"count":9,"last_seen":1000001}`,
      `{"count":9,"last_seen":4.5}`,
      `{"count":9,"last_seen":"4"}`,
      `{"count":9,"last_seen":null}`,
    ] {
      refusal = mentor().put("/cupboard/12", body)
      expect refusal.status() == 400 and refusal.text_at("field") == "last_seen"
    }

    expect send_count(join("ann"), 12, count: 9, last_seen: 4).status() == 403
    expect gears_left() == `[{"teeth":12,"count":4}]`
  })
}
