// Tests of the server as a whole, and of rules that every route has to keep.
import server/access_test { Customer }
import server/request_search
import server/scenarios { TestClient, anonymous, fill_in_path, served_routes, set_peer, wait }
import server/test_db
import ./club { enter, join, mentor, send_count, send_edit, send_wish, stock_up, with_server }
import ./design { Design, LinkKind }
import ./parts { arm }

with scenarios
with Keys, KeyChecks = club.secrets()

fn with_key(client: TestClient, key: Int) -> TestClient {
  client.with_header("idempotency-key", "{key}")
}

test "an account can store 2,000 idempotency keys in an hour, and no route lets it store more" {
  set_time_limit(5m)
  with_server(() => {
    max = join("max", "mentor")
    stock_up([(12, 1)])
    statuses = List.filled_by(2_001, key => {
      send_count(with_key(max, key), 12, count: 1, last_seen: 1).status()
    })

    expect statuses.count(status => status == 200) == 2_000
    expect test_db.rows("select key from acted_once").size == 2_000

    for (method, pattern) in served_routes() {
      if method == "GET" { continue }
      for path in fill_in_path(pattern, ["1"]) {
        expect with_key(max, 2_001).call(method, path, "\{}").status() == 429
      }
    }

    // He can still read, and write with no key, and nobody else is held up.
    expect with_key(max, 2_001).get("/cupboard").status() == 200
    expect send_count(max, 12, count: 2, last_seen: 1).status() == 200
    expect with_key(join("ann"), 0).post("/designs", `{"name":"sketch"}`).status() == 201

    wait(2h, jumps: 10)
    expect send_count(with_key(max, 2_001), 12, count: 3, last_seen: 2).status() == 200
  })
}

test "however the database fails, and for however long, the health check does as the cupboard does" {
  outage = each(scenarios.PeerResponse.down, :stall, :drop)
  length = each(1s, 10m)
  with_server(() => {
    for (state, status) in [(:ok, 200), (outage, 503), (:ok, 200), (outage, 503), (:ok, 200)] {
      set_peer("sql", state)
      wait(length, jumps: 10)
      expect anonymous().get("/healthz").status() == status
      expect mentor().get("/cupboard").status() == status
    }
  })
}

fn set_up_student(name: Str) -> Customer {
  student = join(name)

  // The access test takes a single word for an id, and tries it in the other student's requests.
  // Anyone may use any name, so that would only use up the revision that an edit needs.
  wrist = "a wrist by {name}"
  own = Design { ..arm(), name: "an arm by {name}", shafts: arm().shafts + [wrist] }
  _ = enter(student, own)
  var variants = List<Design>()
  for kind in [LinkKind.chain, LinkKind.belt, LinkKind.crossed_belt] {
    var variant = copy own
    variant.links[0].kind = kind
    variant.motors[0].direction = :counterclockwise
    for edit wheel in variant.wheels {
      wheel.kind = if kind == :chain { :sprocket } else { :pulley }
    }

    _ = enter(student, variant)
    variants.push(variant)
  }

  path = enter(student, own)
  _ = send_edit(student, path, 1, own)
  for at, variant in variants { _ = send_edit(student, path, 2 + at, variant) }

  // The first and last recounts change no count, so the access test can send them again and again.
  stock_up([(60, 0), (12, 50), (36, 50)])
  _ = send_count(mentor(), 60, count: 0, last_seen: 0, club.look())
  for rpm in [`"10"`, `"100"`] { _ = send_wish(student, path, rpm, shafts: ("elbow", wrist)) }
  for direction in ["clockwise", "counterclockwise"] {
    _ = send_wish(
      student,
      path,
      `"10"`,
      "\"max_stages\":3,\"direction\":\"{direction}\"",
      shafts: ("elbow", wrist),
    )
  }

  _ = send_wish(student, path, `"10"`, `"tolerance_percent":50`, shafts: ("elbow", wrist))
  for decision in ["approve", "reject"] {
    id = send_wish(student, enter(student, own), `"10"`, shafts: ("elbow", wrist)).int_at("id")
    expect mentor().post("/suggestions/{id}/{decision}", "").status() == 200
  }

  for list in ["/designs", "/suggestions"] {
    _ = student.get("{list}?after={student.get("{list}?limit=1").text_at("next")}")
  }

  Customer {
    people: [student],
    staff: [mentor()],
    staff_only: [
      "/accounts/*",
      "PUT /cupboard/:teeth",
      "POST /suggestions/:id/approve",
      "POST /suggestions/:id/reject",
    ],
    never_changes: [
      ([student], "select id, name, role, token_hash::text from account order by id"),
      // These two hold so long as the designs that this test deletes have no decided suggestion.
      // cupboard_gears.tests deletes those that have.
      ([student], "select * from bin order by teeth"),
      ([student], "select * from suggestion where status <> 'pending' order by id"),
    ],
  }
}

// This finds each route by itself, including any that are added later.
test "each route keeps students apart" {
  set_time_limit(5m)
  access_test.run(with_server, set_up_student, [:shared("GET /cupboard")], read_rows: test_db.rows)
}

test "no request breaks one of the database's rules, or gets a 500" (seed: request_search.Seed) {
  set_time_limit(5m)
  request_search.run(with_server, seed, set_up_student, requests: 200)
}
