import server/access_test { Customer }
import server/scenarios { anonymous }
import ./club { ask, enter, join, mentor, revise, stock_up, with_server }
import ./design { Design, LinkKind }
import ./parts { arm }

with scenarios
with Keys, KeyChecks = club.secrets()

test "only mentors hand out tokens, and a new token ends the last one" {
  with_server(() => {
    ann = join("ann")
    expect ann.get("/cupboard").status() == 200 and anonymous().get("/cupboard").status() == 401
    expect ann.post("/accounts", `{"name":"me","role":"mentor"}`).status() == 403
    expect ann.post("/accounts/2/token", "").status() == 403
    expect mentor().post("/accounts/2/token", "").status() == 201
    expect ann.get("/cupboard").status() == 401
  })
}

test "a mentor can look up whose an id is" {
  with_server(() => {
    expect join("ann").get("/accounts").status() == 403
    expect mentor().get("/accounts").json_at("items.1") == `{"id":2,"name":"ann","role":"student"}`
  })
}

fn set_up_student(name: Str) -> Customer {
  student = join(name)
  own = Design { ..arm(), name, shafts: arm().shafts + [name] }
  _ = enter(student, own)
  for kind in [LinkKind.chain, LinkKind.belt, LinkKind.crossed_belt] {
    var variant = copy own
    variant.links[0].kind = kind
    variant.motors[0].direction = :counterclockwise
    for edit wheel in variant.wheels {
      wheel.kind = if kind == :chain { :sprocket } else { :pulley }
    }

    _ = enter(student, variant)
  }

  path = enter(student, own)
  _ = revise(student, path, 1, own)

  stock_up([(12, 50), (36, 50)])
  for rpm in ["10", "100"] { _ = ask(student, path, name, rpm) }
  for list in ["/designs", "/suggestions"] {
    _ = student.get("{list}?after={student.get("{list}?limit=1").text_at("next")}")
  }

  Customer {
    people: [student],
    staff: [mentor()],
    staff_only: [
      "/accounts/*",
      "PUT /cupboard/:teeth",
      "POST /suggestions/:id/approve",
      "POST /suggestions/:id/reject",
    ],
  }
}

// This finds each route by itself, including any that are added later.
test "each route keeps students apart" {
  set_time_limit(5m)
  access_test.run(with_server, set_up_student, [:shared("GET /cupboard")])
}
