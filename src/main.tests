// Tests of the server as a whole, and of rules that every route has to keep.
import json
import server/access_test { Customer }
import server/request_search
import server/scenarios { TestClient, anonymous, fill_in_path, served_routes, set_peer, wait }
import server/test_db
import ./club {
  enter, join, look, mentor, send_count, send_edit, send_wish, stock_up, usual_stock,
  wish_and_approve, with_bench, with_server,
}
import ./design { Design, LinkKind }
import ./parts { arm, bench }

with scenarios
with Keys, KeyChecks = club.secrets()

fn with_key(client: TestClient, key: Int) -> TestClient {
  client.with_header("idempotency-key", "{key}")
}

test "an account can store 2,000 idempotency keys in an hour, and no route lets it store more" {
  set_time_limit(5m)
  with_server(() => {
    max = join("max", "mentor")
    stock_up([(12, 1)])
    statuses = List.filled_by(2_001, key => {
      send_count(with_key(max, key), 12, count: 1, last_seen: 1).status()
    })

    expect statuses.count(status => status == 200) == 2_000
    expect test_db.rows("select key from acted_once").size == 2_000

    for (method, pattern) in served_routes() {
      if method == "GET" { continue }
      for path in fill_in_path(pattern, ["1"]) {
        expect with_key(max, 2_001).call(method, path, "\{}").status() == 429
      }
    }

    // He can still read, and write with no key, and nobody else is held up.
    expect with_key(max, 2_001).get("/cupboard").status() == 200
    expect send_count(max, 12, count: 2, last_seen: 1).status() == 200
    expect with_key(join("ann"), 0).post("/designs", `{"name":"sketch"}`).status() == 201

    wait(2h, jumps: 10)
    expect send_count(with_key(max, 2_001), 12, count: 3, last_seen: 2).status() == 200
  })
}

test "however the database fails, and for however long, the health check does as the cupboard does" {
  outage = each(scenarios.PeerResponse.down, :stall, :drop)
  length = each(1s, 10m)
  with_server(() => {
    for (state, status) in [(:ok, 200), (outage, 503), (:ok, 200), (outage, 503), (:ok, 200)] {
      set_peer("sql", state)
      wait(length, jumps: 10)
      expect anonymous().get("/healthz").status() == status
      expect mentor().get("/cupboard").status() == status
    }
  })
}

test "no request of a student's changes a count or a decision, apart from deleting her design" {
  with_bench(usual_stock, (ann, path) => {
    _ = send_wish(ann, path, "150")
    expect mentor().post("/suggestions/1/reject", "").status() == 200
    wish_and_approve(ann, path, "120")
    before = counts_and_decisions()

    // Each route that she may use accepts one of these, and the edit takes the approved pair out.
    bodies: List<Text> = [
      "",
      json.encode(bench()),
      json.object().put("revision", 2).put("design", bench()).finish(),
      `{"from_shaft":"a","to_shaft":"b","target_rpm":120}`,
      `{"count":9,"last_seen":2}`,
    ]
    for body in bodies {
      for (method, pattern) in served_routes() {
        if method == "DELETE" and pattern == "/designs/:id" { continue }
        for target in fill_in_path(pattern, ["1", "2", "12"]) {
          _ = ann.call(method, target, body)
          expect counts_and_decisions() == before
        }
      }
    }

    expect ann.get(path).int_at("revision") == 3 and ann.get("/suggestions/3").status() == 200
  })
}

fn counts_and_decisions() -> List<List<Text?>> {
  test_db.rows("select * from bin order by teeth")
    + test_db.rows("select * from suggestion where status <> 'pending' order by id")
}

// ## Generated requests
// These tests copy and vary the requests of a set-up, so it sends each kind that the API has.

// The access test takes a single word for an id, and tries it in the other student's requests.
// Anyone may use any name, so that would only use up the revision that an edit needs.
fn wrist_by(name: Str) -> Text { "a wrist by {name}" }

fn arm_by(name: Str) -> Design {
  Design { ..arm(), name: "an arm by {name}", shafts: arm().shafts + [wrist_by(name)] }
}

// Returns the path of the design that was edited.
fn enter_and_edit_each_kind(student: TestClient, own: Design) -> Text {
  designs = [own] + [LinkKind.chain, LinkKind.belt, LinkKind.crossed_belt].map(kind => {
    var variant = copy own
    variant.links[0].kind = kind
    variant.motors[0].direction = :counterclockwise
    for edit wheel in variant.wheels {
      wheel.kind = if kind == :chain { :sprocket } else { :pulley }
    }

    variant
  })

  for plan in designs { _ = enter(student, plan) }
  path = enter(student, own)
  for at, plan in designs { _ = send_edit(student, path, 1 + at, plan) }
  path
}

// The first and last recounts change no count, so the access test can send them again and again.
fn recount_in_each_way() {
  stock_up([(60, 0), (12, 50), (36, 50), (15, 1), (50, 1)])
  _ = send_count(mentor(), 60, count: 0, last_seen: 0, look())
}

// Enters a design, and has a pair decided for it. Returns the design's id.
fn have_pair_decided(student: TestClient, name: Str, decision: Str) -> Int {
  path = enter(student, arm_by(name))
  suggestion = send_wish(student, path, `"10"`, shafts: ("elbow", wrist_by(name)))
  expect mentor().post("/suggestions/{suggestion.int_at("id")}/{decision}", "").status() == 200
  suggestion.int_at("design_id")
}

fn wish_in_each_way(student: TestClient, path: Str, to_shaft: Str) {
  for (rpm, more) in [
    (`"10"`, ""),
    (`"100"`, ""),
    (`"10"`, `"max_stages":3,"direction":"clockwise"`),
    (`"10"`, `"max_stages":3,"direction":"counterclockwise"`),
    (`"10"`, `"tolerance_percent":50`),
  ] {
    _ = send_wish(student, path, rpm, more, shafts: ("elbow", to_shaft))
  }
}

fn read_second_pages(student: TestClient) {
  for list in ["/designs", "/suggestions"] {
    _ = student.get("{list}?after={student.get("{list}?limit=1").text_at("next")}")
  }
}

fn set_up_student(name: Str) -> Customer {
  student = join(name)
  path = enter_and_edit_each_kind(student, arm_by(name))
  recount_in_each_way()

  // The approval takes the only 15 and 50, which leaves 12s and 36s for the other wishes.
  decided = ["approve", "reject"].map(decision => have_pair_decided(student, name, decision))
  wish_in_each_way(student, path, wrist_by(name))
  read_second_pages(student)

  Customer {
    people: [student],
    staff: [mentor()],
    staff_only: [
      "/accounts/*",
      "PUT /cupboard/:teeth",
      "POST /suggestions/:id/approve",
      "POST /suggestions/:id/reject",
    ],
    never_changes: [
      ([student], "select id, name, role, token_hash::text from account order by id"),
      // A student can only change the counts of the sizes that a deletion would put back.
      ([student], "select * from bin where teeth not in (15, 50) order by teeth"),
      // A student makes no decision, and can only remove those that go with their own designs.
      (
        [student],
        """
          select * from suggestion where status <> 'pending' and design_id not in ({decided})
          order by id
          """,
      ),
    ],
  }
}

// This finds each route by itself, including any that are added later.
test "each route keeps students apart" {
  set_time_limit(5m)
  access_test.run(with_server, set_up_student, [:shared("GET /cupboard")], read_rows: test_db.rows)
}

test "no request breaks one of the database's rules, or gets a 500" (seed: request_search.Seed) {
  set_time_limit(5m)
  request_search.run(with_server, seed, set_up_student, requests: 200)
}
