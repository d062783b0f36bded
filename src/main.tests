import server/scenarios { anonymous }
import ./club { join, mentor, with_server }

with scenarios
with Keys, KeyChecks = club.secrets()

test "only mentors hand out tokens, and a new token ends the last one" {
  with_server(() => {
    ann = join("ann")
    expect ann.get("/cupboard").status() == 200 and anonymous().get("/cupboard").status() == 401
    expect ann.post("/accounts", `{"name":"me","role":"mentor"}`).status() == 403
    expect ann.post("/accounts/2/token", "").status() == 403
    expect mentor().post("/accounts/2/token", "").status() == 201
    expect ann.get("/cupboard").status() == 401
  })
}
