import keys
import random
import tasks
import server/scenarios { Reply, TestClient, kill, start }
import ./club {
  count_of, enter, expect_conflict, join, look, mentor, scrap, send_approval, send_count, send_wish,
  stock_up, stocked, wish_and_approve, with_bench, with_server,
}
import ./parts { bench }

with scenarios
with Keys, keys.KeyChecks = club.secrets()

test "the cupboard starts empty" {
  with_server(() => { expect join("ann").get("/cupboard").json_at("gears") == "[]" })
}

test "the cupboard shows the latest count of each size that's in stock" {
  with_server(() => {
    stock_up([(36, 1), (12, 5), (60, 2), (12, 3), (60, 0)])
    expect join("ann").get("/cupboard").json_at("gears")
      == `[{"teeth":12,"count":3},{"teeth":36,"count":1}]`
  })
}

test "only a mentor sets a count, and only one that makes sense" {
  with_server(() => {
    expect send_count(join("ann"), 12, count: 1, last_seen: 0).status() == 403
    expect send_count(mentor(), 12, count: -1, last_seen: 0).status() == 400
    expect send_count(mentor(), 0, count: 1, last_seen: 0).status() == 404
    expect mentor().get("/cupboard").json_at("gears") == "[]"
  })
}

test "the cupboard has up to 1,000,000 gears of a size, with up to 1,000 teeth" {
  with_server(() => {
    stock_up([(1_000, 1_000_000)])
    expect send_count(mentor(), 1_000, count: 1_000_001, last_seen: 1_000_000).status() == 400
    expect send_count(mentor(), 1_001, count: 1, last_seen: 0).status() == 404
    expect mentor().get("/cupboard").json_at("gears") == `[{"teeth":1000,"count":1000000}]`
  })
}

test "a recount has to give the count that was last seen" {
  with_server(() => {
    stock_up([(12, 4)])
    for body in [
      `{"count":9}`,
      `{"count":9,"last_seen":-1}`,
      `{"count":9,"last_seen":1000001}`,
      `{"count":9,"last_seen":4.5}`,
      `{"count":9,"last_seen":"4"}`,
      `{"count":9,"last_seen":null}`,
    ] {
      refusal = mentor().put("/cupboard/12", body)
      expect refusal.status() == 400 and refusal.text_at("field") == "last_seen"
    }

    expect send_count(join("ann"), 12, count: 9, last_seen: 4).status() == 403
    expect stocked() == [(12, 4)]
  })
}

// The cupboard has four 12s and one 40, and the scene gets a suggestion for 12 driving 40.
fn with_pending_pair(scene: fn(Reply)) {
  with_bench([(12, 4), (40, 1)], (ann, path) => {
    suggestion = send_wish(ann, path, "180")
    expect suggestion.json_at("pair") == `{"driver_teeth":12,"driven_teeth":40}`
    scene(suggestion)
  })
}

test "a recount that began before an approval doesn't put its gear back" {
  with_pending_pair(suggestion => {
    expect send_approval(join("max", "mentor"), suggestion).status() == 200
    for count in [1, 0] {
      expect_conflict(
        send_count(mentor(), 40, count, last_seen: 1),
        "count_changed",
        "the count is now 0",
      )
    }

    expect stocked() == [(12, 3)]

    bo = join("bo")
    second = send_wish(bo, enter(bo, bench()), "180")
    expect second.json_at("pair") == `{"driver_teeth":12,"driven_teeth":12}`
    expect second.text_at("speed.rpm") == "600" and second.json_at("exact") == "false"
    expect second.text_at("speed.direction") == "counterclockwise"
  })
}

test "a size that isn't listed was last seen as 0, whether or not it was ever stocked" {
  with_server(() => {
    expect_conflict(
      send_count(mentor(), 60, count: 2, last_seen: 1),
      "count_changed",
      "the count is now 0",
    )
    expect stocked() == []
    expect send_count(mentor(), 60, count: 2, last_seen: 0).status() == 200
    expect send_count(mentor(), 60, count: 0, last_seen: 2).status() == 200
    expect send_count(mentor(), 60, count: 5, last_seen: 0).status() == 200
    expect stocked() == [(60, 5)]
  })
}

test "a recount that's repeated with its key gets its first reply, and undoes no approval" {
  with_pending_pair(suggestion => {
    retrying = mentor().with_header("idempotency-key", "k")
    first = send_count(retrying, 12, count: 9, last_seen: 4)
    expect first.status() == 200 and first.int_at("count") == 9
    expect send_approval(join("max", "mentor"), suggestion).status() == 200

    again = send_count(retrying, 12, count: 9, last_seen: 4)
    expect again.status() == 200 and again.body == first.body
    expect_conflict(
      send_count(mentor(), 12, count: 9, last_seen: 4),
      "count_changed",
      "the count is now 8",
    )
    expect count_of(12) == 8
  })
}

test "when a recount races an approval, the approved gear stays out of the cupboard" {
  with_pending_pair(suggestion => {
    (max, liz) = (join("max", "mentor"), join("liz", "mentor"))
    (approved, recount) = simulate(
      only: [],
      () => tasks.all(
        () => send_approval(max, suggestion),
        () => send_count(liz, 40, count: 5, last_seen: 1),
      ),
    )
    expect approved.status() == 200
    expect (recount.status(), count_of(40)) is (200, 4) | (409, 0)
  })
}

test "when two recounts race from the same count, only one is saved" {
  last_seen = each(0, 4)
  with_server(() => {
    if last_seen > 0 { stock_up([(12, last_seen)]) }  // Otherwise there's no row to lock.
    counts = [7, 9]
    statuses = simulate(
      only: [],
      () => tasks.map_index(2, i => send_count(mentor(), 12, counts[i], last_seen).status()),
    )
    expect (statuses[0], statuses[1], count_of(12)) is (200, 409, 7) | (409, 200, 9)
  })
}

// ## Recounts that give `as_of`

fn changed_since_look(present: Int) -> Text {
  "this size has changed since your look, and the count is now {present}"
}

test "a recount is refused if the only 60 has come back and gone out again since the look" {
  with_bench([(12, 3), (60, 1)], (ann, path) => {
    wish_and_approve(ann, path, "120")
    as_of = look()
    expect stocked() == [(12, 2)]

    expect ann.delete(path).status() == 204
    bo = join("bo")
    wish_and_approve(bo, enter(bo, bench()), "120")

    stale = send_count(mentor(), 60, count: 1, last_seen: 0, as_of)
    expect_conflict(stale, "count_changed", changed_since_look(0))
    expect stocked() == [(12, 2)]
    expect send_count(mentor(), 60, count: 1, last_seen: 0, look()).status() == 200
  })
}

test "a deletion counts as a change to each size that it raises, but not to one at 1,000,000" {
  with_bench([(12, 3), (60, 2)], (ann, path) => {
    wish_and_approve(ann, path, "120")
    stock_up([(12, 1_000_000)])
    as_of = look()
    scrap(ann, path)

    max = join("max", "mentor")
    expect send_count(max, 12, count: 3, last_seen: 1_000_000, as_of).status() == 200
    stale = send_count(max, 60, count: 2, last_seen: 2, as_of)
    expect_conflict(stale, "count_changed", changed_since_look(2))
  })
}

test "one look serves for a recount of each size, even after a restart" {
  with_server(() => {
    stock_up([(12, 3), (60, 2)])
    as_of = look()
    kill()
    start([])
    for (teeth, last_seen, count) in [(12, 3, 5), (60, 2, 4), (36, 0, 1)] {
      expect send_count(mentor(), teeth, count, last_seen, as_of).status() == 200
    }

    stale = send_count(mentor(), 12, count: 6, last_seen: 5, as_of)
    expect_conflict(stale, "count_changed", changed_since_look(5))
    expect send_count(mentor(), 12, count: 6, last_seen: 5).status() == 200
    expect send_count(mentor(), 12, count: 7, last_seen: 6, as_of: "").status() == 400
  })
}

test "only a mentor is given a mark, and a malformed one gets 400" {
  with_server(() => {
    stock_up([(12, 4)])
    expect join("ann").get("/cupboard").body == `{"gears":[{"teeth":12,"count":4}]}`
    for as_of in [
      `null`,
      `1`,
      `"1"`,
      `"look(12)"`,
      `"look(12:1,)"`,
      `"look(12:-1)"`,
      `"look(1001:1)"`,
      `"look(12:2,12:1)"`,
      `"look(12:99999999999999999999)"`,
    ] {
      refusal = mentor().put("/cupboard/12", `{"count":9,"last_seen":4,"as_of":` + as_of + "}")
      expect refusal.status() == 400 and refusal.text_at("field") == "as_of"
    }

    expect_conflict(
      send_count(mentor(), 12, count: 9, last_seen: 3, look()),
      "count_changed",
      "the count is now 4",
    )
    expect count_of(12) == 4
  })
}

test "when a recount races a change and its undoing, it's saved only if it comes before both" {
  seen = each(0, 4)
  with_server(() => {
    if seen > 0 { stock_up([(12, seen)]) }  // Otherwise there's no row to lock.
    as_of = look()
    (recount, (change, undoing)) = simulate(
      only: [],
      () => tasks.all(
        () => send_count(mentor(), 12, count: 9, last_seen: seen, as_of).status(),
        () => {
          change = send_count(mentor(), 12, count: 7, last_seen: seen).status()
          (change, send_count(mentor(), 12, count: seen, last_seen: 7).status())
        },
      ),
    )

    outcome = (recount, change, undoing, count_of(12))
    expect outcome == (200, 409, 409, 9) or outcome == (409, 200, 200, seen)
  })
}

test "when a look races changes, its mark covers just those that it shows" {
  with_server(() => {
    stock_up([(12, 4), (60, 4)])
    (shown, _, _) = simulate(
      only: [],
      () => tasks.all(
        () => mentor().get("/cupboard"),
        () => send_count(mentor(), 12, count: 5, last_seen: 4),
        () => send_count(mentor(), 60, count: 5, last_seen: 4),
      ),
    )

    for at, teeth in [12, 60] {
      expect send_count(mentor(), teeth, count: 9, last_seen: 5, shown.text_at("as_of")).status()
        == if shown.int_at("gears.{at}.count") == 5 { 200 } else { 409 }
    }
  })
}

data Look { as_of: Text, counts: List<Int> }

// A mentor looks after every request, so the looks show each change, whichever route made it.
test "a recount is saved if and only if its size's count has stood since its look" (seed: u64) {
  set_time_limit(5m)
  with_server(() => {
    ann = join("ann")
    sizes = [12, 36, 60]
    stock_up([(12, 3), (60, 1)])
    var rng = random.new(seed), looks = List<Look>(), paths = List<Text>()
    for _ in 0..24 {
      looks.push(Look { as_of: look(), counts: sizes.map(teeth => count_of(teeth)) })
      at = rng.below(sizes.size)
      match rng.below(8) {
        0 => stock_up([(sizes[at], rng.below(3))])
        1 | 2 => {
          paths.push(enter(ann, bench()))
          suggestion = send_wish(ann, paths[paths.size - 1], "120")
          if suggestion.status() == 201 {
            expect send_approval(mentor(), suggestion).status() == 200
          }
        }
        3 | 4 => if paths.pop() is some(path) { expect ann.delete(path).status() == 204 }
        else => {
          since = looks[rng.below(looks.size)..]
          (seen, present, count) = (since[0].counts[at], count_of(sizes[at]), rng.below(3))
          reply = send_count(mentor(), sizes[at], count, last_seen: seen, since[0].as_of)
          has_stood = since.all(later => later.counts[at] == seen)
          if has_stood {
            expect reply.status() == 200
          } else {
            message = if present == seen {
              changed_since_look(present)
            } else {
              "the count is now {present}"
            }

            expect_conflict(reply, "count_changed", message)
          }

          expect count_of(sizes[at]) == if has_stood { count } else { present }
        }
      }
    }
  })
}
