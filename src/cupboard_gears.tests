import json
import keys
import server/scenarios { TestClient }
import server/test_db
import ./club { approval, gears_left, mentor, revise, usual_stock, wish, with_bench }
import ./parts { bench }

with scenarios
with Keys, keys.KeyChecks = club.secrets()

fn fit(student: TestClient, path: Str, rpm: Str, more: Str = "") {
  expect approval(mentor(), wish(student, path, rpm, more)).status() == 200
}

fn saved_design(student: TestClient, path: Str) -> Design {
  json.decode<Design>(student.get(path).json_at("design"))
}

// Every edit has to leave the cupboard as it was.
fn edit_design(student: TestClient, path: Str, change: fn(edit Design)) {
  before = gears_left()
  var plan = saved_design(student, path)
  change(edit plan)
  expect revise(student, path, student.get(path).int_at("revision"), plan).status() == 200
  expect gears_left() == before
}

fn recorded() -> List<Text> {
  test_db.rows("select name || ': ' || teeth from cupboard_gear order by name")
    .filter_map(row => row[0])
}

test "an approval records just the wheels that it adds" {
  with_bench(usual_stock, (ann, path) => {
    edit_design(ann, path, plan => {
      plan.wheels.push(Wheel { name: "cupboard gear 1", shaft: "a", teeth: 12 })
    })

    fit(ann, path, "120")
    expect recorded() == ["cupboard gear 2: 12", "cupboard gear 3: 60"]
  })
}

test "an edit forgets the gears that it takes out, and a later approval can use their names" {
  with_bench(usual_stock, (ann, path) => {
    fit(ann, path, "120")
    edit_design(ann, path, plan => plan = Design { ..bench(), wheels: [plan.wheels[0]] })
    expect recorded() == ["cupboard gear 1: 12"]

    fit(ann, path, "150")
    expect recorded() == ["cupboard gear 1: 12", "cupboard gear 2: 12", "cupboard gear 3: 48"]
  })
}
