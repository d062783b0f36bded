import server/access_test { Customer }
import server/scenarios { anonymous }
import ./club { enter, join, mentor, revise, with_server }
import ./design { Design }
import ./parts { arm }

with scenarios
with Keys, KeyChecks = club.secrets()

test "only mentors hand out tokens, and a new token ends the last one" {
  with_server(() => {
    ann = join("ann")
    expect ann.get("/cupboard").status() == 200 and anonymous().get("/cupboard").status() == 401
    expect ann.post("/accounts", `{"name":"me","role":"mentor"}`).status() == 403
    expect ann.post("/accounts/2/token", "").status() == 403
    expect mentor().post("/accounts/2/token", "").status() == 201
    expect ann.get("/cupboard").status() == 401
  })
}

fn set_up_student(name: Str) -> Customer {
  student = join(name)
  own = Design { ..arm(), name }
  _ = enter(student, own)
  _ = revise(student, enter(student, own), 1, own)
  _ = student.get("/designs?after={student.get("/designs?limit=1").text_at("next")}")
  Customer {
    people: [student],
    staff: [mentor()],
    staff_only: ["/accounts/*", "PUT /cupboard/:teeth"],
  }
}

// This finds each route by itself, including any that are added later.
test "each route keeps students apart" {
  set_time_limit(5m)
  access_test.run(with_server, set_up_student, [:shared("GET /cupboard")])
}
