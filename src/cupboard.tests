import keys
import server/scenarios
import ./club { join, mentor, stock_up, with_server }

with scenarios
with Keys, keys.KeyChecks = club.secrets()

test "the cupboard starts empty" {
  with_server(() => { expect join("ann").get("/cupboard").json_at("gears") == "[]" })
}

test "the cupboard shows the latest count of each size that's in stock" {
  with_server(() => {
    stock_up([(36, 1), (12, 5), (60, 2), (12, 3), (60, 0)])
    expect join("ann").get("/cupboard").json_at("gears")
      == `[{"teeth":12,"count":3},{"teeth":36,"count":1}]`
  })
}

test "only a mentor sets a count, and only one that makes sense" {
  with_server(() => {
    expect join("ann").put("/cupboard/12", `{"count":1}`).status() == 403
    expect mentor().put("/cupboard/12", `{"count":-1}`).status() == 400
    expect mentor().put("/cupboard/0", `{"count":1}`).status() == 404
    expect mentor().get("/cupboard").json_at("gears") == "[]"
  })
}

test "the cupboard has up to 1,000,000 gears of a size, with up to 1,000 teeth" {
  with_server(() => {
    stock_up([(1_000, 1_000_000)])
    expect mentor().put("/cupboard/1000", `{"count":1000001}`).status() == 400
    expect mentor().put("/cupboard/1001", `{"count":1}`).status() == 404
    expect mentor().get("/cupboard").json_at("gears") == `[{"teeth":1000,"count":1000000}]`
  })
}
