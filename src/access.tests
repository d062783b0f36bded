// Each scene is played in two worlds that differ only in Ann's work, and Bo has to get the same
// replies in both, from every route.
import keys
import server/scenarios { Reply, TestClient, anonymous }
import server/two_worlds
import ./club { elbow_to_claw, enter, join, send_edit, send_wish, stock_up, with_server }
import ./design { Design }
import ./parts { arm, crowded_arm }

with scenarios
with Keys, keys.KeyChecks = club.secrets()

// Bo has work of his own, so that his lists and his writes have something to go on.
fn busy_student(name: Str) -> TestClient {
  student = join(name)
  stock_up([(12, 2), (36, 1)])
  path = enter(student, arm())
  expect send_edit(student, path, 1, arm()).status() == 200
  expect send_wish(student, path, "10", shafts: elbow_to_claw).status() == 201
  student
}

fn enter_and_ask(student: TestClient, plan: Design, rpm: Str) -> Reply {
  send_wish(student, enter(student, plan), rpm, shafts: elbow_to_claw)
}

// Ids count up across the club, so a new one shows how many were given out before it (NOTES.md).
// The next test covers the two routes that give one out.
test "Bo can't tell that Ann has a design with a suggestion, but by his next id" {
  set_time_limit(5m)
  two_worlds.run(
    with_server,
    worlds => {
      (ann, bo) = (join("ann"), busy_student("bo"))
      _ = worlds.secretly(
        owner: ann,
        outsiders: [bo, anonymous()],
        () => enter_and_ask(ann, arm(), "10"),
      )
      worlds.also_get(["/designs?limit=1", "/suggestions?limit=1", "/suggestions?design_id=2"])
    },
    except: ["POST /designs", "POST /designs/:id/suggestions"],
  )
}

test "Bo can't tell whether Ann has kept a design and its suggestion" {
  set_time_limit(5m)
  two_worlds.run(with_server, worlds => {
    (ann, bo) = (join("ann"), busy_student("bo"))
    path = enter(ann, arm())
    expect send_wish(ann, path, "10", shafts: elbow_to_claw).status() == 201
    _ = worlds.secretly(owner: ann, outsiders: [bo, anonymous()], () => ann.delete(path))

    // An edit needs an id and a revision that agree, so he tries Ann's by hand.
    for revision in [1, 2] { expect send_edit(bo, path, revision, arm()).status() == 404 }
  })
}

test "Bo can't tell what's in Ann's design, or what she asked for" {
  set_time_limit(5m)
  two_worlds.run(with_server, worlds => {
    (ann, bo) = (join("ann"), busy_student("bo"))
    _ = worlds.secretly_either(
      owner: ann,
      outsiders: [bo, anonymous()],
      () => enter_and_ask(ann, arm(), "10"),
      () => enter_and_ask(ann, Design { ..crowded_arm(3, 2), name: "secret weapon" }, "100"),
    )
  })
}
