// Helpers for the tests that run the real server beside an empty database. One whose name begins
// with `send_` sends a single request, and returns its reply for the test to judge. The others fail
// the test if they're refused.
import json
import keys { FakeKeys }
import server/db { Schema }
import server/scenarios { Reply, TestClient, as_user }
import server/test_db
import ./database
import ./design { Design }
import ./gearbox { Pair }
import ./main
import ./parts { bench }
import ./stock { Bin }

const admin_token: Str = "the admin's token for tests"

// The test database accepts any client, so its password is empty.
pub fn secrets() -> FakeKeys {
  FakeKeys.with_keys([("DATABASE_URL", "".bytes), ("ADMIN_TOKEN", admin_token.bytes)])
}

pub fn with_server(scene: fn()) { test_db.run(main.main, database.Migrations.steps, scene) }

pub fn with_token(name: Str, token: Str) -> TestClient {
  as_user(name).with_header("authorization", "Bearer {token}")
}

// This is the admin. For any other mentor, use `join`.
pub fn mentor() -> TestClient { with_token("admin", admin_token) }

pub fn join(name: Str, role: Str = "student") -> TestClient {
  body = json.object().text("name", name).text("role", role).finish()
  id = mentor().post("/accounts", body).int_at("id")
  with_token(name, mentor().post("/accounts/{id}/token", "").text_at("token"))
}

pub fn expect_conflict(reply: Reply, code: Str, message: Str) {
  expect reply.status() == 409 and reply.text_at("code") == code
  expect reply.text_at("error") == message
}

// ## The cupboard

// Returns each size that the cupboard lists, with its count.
pub fn stocked() -> List<(Int, Int)> {
  bins = json.decode_strict<List<Bin>>(mentor().get("/cupboard").json_at("gears"))
  bins.map(bin => (Int(bin.teeth), Int(bin.count)))
}

// Returns one size's count, which is 0 if it isn't listed.
pub fn count_of(teeth: Int) -> Int { stocked().first_where(bin => bin.0 == teeth)?.1 else 0 }

// Returns the mark of a mentor's look at the cupboard.
pub fn look() -> Text { mentor().get("/cupboard").text_at("as_of") }

pub fn send_count(
  client: TestClient,
  teeth: Int,
  count: Int,
  last_seen: Int,
  as_of: Str? = none,
) -> Reply {
  var body = json.object().int("count", count).int("last_seen", last_seen)
  if as_of is some(mark) { body = body.text("as_of", mark) }
  client.put("/cupboard/{teeth}", body.finish())
}

// Recounts each of these sizes, and leaves the others as they are.
pub fn stock_up(bins: [(Int, Int)]) {
  for (teeth, count) in bins {
    expect send_count(mentor(), teeth, count, last_seen: count_of(teeth)).status() == 200
  }
}

// ## Designs and suggestions

// Returns the new design's path.
pub fn enter(student: TestClient, new: Design) -> Text {
  "/designs/{student.post("/designs", json.encode(new)).int_at("id")}"
}

pub fn send_edit(student: TestClient, path: Str, revision: Int, new: Design) -> Reply {
  student.put(path, json.object().put("revision", revision).put("design", new).finish())
}

// Deletes the design.
pub fn scrap(student: TestClient, path: Str) {
  reply = student.delete(path)
  expect reply.status() == 204 and reply.body.is_empty()
}

// Returns the name and the teeth of each cupboard gear that the database has recorded.
pub fn recorded_gears() -> List<Text> {
  test_db.rows("select name || ': ' || teeth from cupboard_gear order by name")
    .filter_map(row => row[0])
}

// For a wish on the sample arm.
pub const elbow_to_claw: (Str, Str) = ("elbow", "claw")

// `rpm` is JSON, and so is `more`, which has any other fields. `shafts` has the driving shaft and
// then the driven one, and by default they're the bench's.
pub fn send_wish(
  student: TestClient,
  path: Str,
  rpm: Str,
  more: Str = "",
  shafts: (Str, Str) = ("a", "b"),
) -> Reply {
  var body = `{"from_shaft":` + json.quote(shafts.0) + `,"to_shaft":` + json.quote(shafts.1)
  body += `,"target_rpm":` + rpm
  if not more.is_empty() { body += "," + more }
  student.post("{path}/suggestions", body + "}")
}

// Returns the suggestion in a few words, or the code of a 409.
pub fn offer(reply: Reply) -> Text {
  if reply.status() == 409 { return reply.text_at("code") }

  stages = json.decode<List<Pair>>(reply.json_at("stages"))
  expect reply.contains(`"pair"`) == (stages.size == 1)
  if stages is [pair] { expect reply.json_at("pair") == json.encode(pair) }

  gears = stages.map(pair => "{pair.driver_teeth}:{pair.driven_teeth}").join(", ")
  exact = if reply.json_at("exact") == "true" { ", exact" } else { "" }
  "{gears} at {reply.text_at("speed.rpm")} {reply.text_at("speed.direction")}{exact}"
}

pub fn send_approval(client: TestClient, suggestion: Reply) -> Reply {
  client.post("/suggestions/{suggestion.int_at("id")}/approve", "")
}

// Gets a gearbox into a bench.
pub fn wish_and_approve(student: TestClient, path: Str, rpm: Str, more: Str = "") {
  expect send_approval(mentor(), send_wish(student, path, rpm, more)).status() == 200
}

pub const usual_stock: List<(Int, Int)> = [(12, 3), (36, 1), (48, 1), (60, 2)]

// The scene gets a student, and the path of their bench.
pub fn with_bench(bins: [(Int, Int)], scene: fn(TestClient, Str)) {
  with_server(() => {
    stock_up(bins)
    ann = join("ann")
    scene(ann, enter(ann, bench()))
  })
}
