import json
import keys
import random
import tasks
import server/scenarios { TestClient }
import ./club {
  count_of, enter, join, mentor, recorded_gears, scrap, send_approval, send_count, send_edit,
  send_wish, stock_up, stocked, usual_stock, wish_and_approve, with_bench, with_server,
}
import ./parts { bench }
import ./ratio { Ratio }
import ./report

with scenarios
with Keys, keys.KeyChecks = club.secrets()

fn saved_design(student: TestClient, path: Str) -> Design {
  json.decode<Design>(student.get(path).json_at("design"))
}

// Changes the design as it's now saved, and returns the reply's `left_for_recount`. Every edit has
// to leave the cupboard as it was.
fn edit_design(student: TestClient, path: Str, change: fn(edit Design)) -> List<Int> {
  before = stocked()
  var plan = saved_design(student, path)
  change(edit plan)
  reply = send_edit(student, path, student.get(path).int_at("revision"), plan)
  expect reply.status() == 200 and stocked() == before
  json.decode(reply.json_at("left_for_recount"))
}

test "an approval records just the wheels that it adds" {
  with_bench(usual_stock, (ann, path) => {
    _ = edit_design(ann, path, plan => {
      plan.wheels.push(Wheel { name: "cupboard gear 1", shaft: "a", teeth: 12 })
    })

    wish_and_approve(ann, path, "120")
    expect recorded_gears() == ["cupboard gear 2: 12", "cupboard gear 3: 60"]
  })
}

test "an edit forgets the gears that it takes out, and a later approval can use their names" {
  with_bench(usual_stock, (ann, path) => {
    wish_and_approve(ann, path, "120")
    _ = edit_design(ann, path, plan => plan = Design { ..bench(), wheels: [plan.wheels[0]] })
    expect recorded_gears() == ["cupboard gear 1: 12"]

    wish_and_approve(ann, path, "150")
    expect recorded_gears() == ["cupboard gear 1: 12", "cupboard gear 2: 12", "cupboard gear 3: 48"]
  })
}

// ## Deleting a design

const stock_without_pair: List<(Int, Int)> = [(12, 2), (36, 1), (48, 1), (60, 1)]

// The bench has "cupboard gear 1", with 12 teeth, driving "cupboard gear 2", with 60.
fn with_approved_pair(scene: fn(TestClient, Str)) {
  with_bench(usual_stock, (ann, path) => {
    wish_and_approve(ann, path, "120")
    expect stocked() == stock_without_pair
    scene(ann, path)
  })
}

test "a deleted design's gears go back, once" {
  with_approved_pair((ann, path) => {
    scrap(ann, path)
    expect stocked() == usual_stock
    expect ann.get(path).status() == 404 and ann.get("/suggestions/1").status() == 404
    expect ann.delete(path).status() == 404 and stocked() == usual_stock
  })
}

test "a mentor can approve gears for their own design, and those go back too" {
  with_server(() => {
    stock_up([(12, 3), (60, 2)])
    max = join("max", "mentor")
    path = enter(max, bench())
    expect send_approval(max, send_wish(max, path, "120")).status() == 200
    scrap(max, path)
    expect stocked() == [(12, 3), (60, 2)]
  })
}

test "a size that had run out can be suggested and approved as soon as it's back" {
  with_bench(usual_stock, (ann, path) => {
    wish_and_approve(ann, path, "4.8", `"max_stages":3`)
    expect stocked() == [(36, 1)]

    bo = join("bo")
    other = enter(bo, bench())
    refusal = send_wish(bo, other, "120")
    expect refusal.status() == 409 and refusal.text_at("code") == "out_of_stock"

    scrap(ann, path)
    expect stocked() == usual_stock
    suggestion = send_wish(bo, other, "120")
    expect suggestion.json_at("pair") == `{"driver_teeth":12,"driven_teeth":60}`
    expect send_approval(mentor(), suggestion).status() == 200
  })
}

test "deleting a design leaves another's gears where they are" {
  with_approved_pair((ann, first) => {
    second = enter(ann, bench())
    wish_and_approve(ann, second, "150")
    before = ann.get(second).body

    scrap(ann, first)
    expect stocked() == [(12, 2), (36, 1), (60, 2)]
    expect ann.get(second).body == before and ann.get(second).int_at("revision") == 2
    expect ann.get("{second}/report").json_at("shafts.1.speed")
      == json.encode(report.show_speed(parts.counterclockwise(150)))

    scrap(ann, second)
    expect stocked() == usual_stock
  })
}

test "nothing goes back for a student's own wheel, or a pending or rejected suggestion" {
  with_bench(usual_stock, (ann, path) => {
    _ = edit_design(ann, path, plan => plan.wheels = [
      Wheel { name: "pinion", shaft: "a", teeth: 24 },
    ])
    for rpm in ["120", "150"] { expect send_wish(ann, path, rpm).status() == 201 }
    expect mentor().post("/suggestions/1/reject", "").status() == 200

    scrap(ann, path)
    expect stocked() == usual_stock
  })
}

test "a gear that's been renamed or changed is left for a mentor to recount" {
  sixty = Wheel { name: "cupboard gear 2", shaft: "b", teeth: 60 }
  changed = each(
    Wheel { ..sixty, name: "bull" },
    Wheel { ..sixty, name: "cupboard gear 3" },
    Wheel { ..sixty, teeth: 48 },
    Wheel { ..sixty, kind: :ring_gear },
  )
  with_approved_pair((ann, path) => {
    _ = edit_design(ann, path, plan => {
      plan.motors[0].rpm = Ratio(300)
      plan.wheels[1] = changed
      plan.links[0].b = changed.name
    })

    scrap(ann, path)
    expect stocked() == [(12, 3), (36, 1), (48, 1), (60, 1)]
  })
}

test "a gear that's only been moved still goes back" {
  with_approved_pair((ann, path) => {
    _ = edit_design(ann, path, plan => {
      plan.shafts.push("c")
      plan.wheels[1].shaft = "c"
      plan.wheels.reverse()
    })

    scrap(ann, path)
    expect stocked() == usual_stock
  })
}

test "deleting a copy of a design puts nothing back" {
  with_approved_pair((ann, path) => {
    scrap(ann, enter(ann, saved_design(ann, path)))
    expect stocked() == stock_without_pair
  })
}

test "gears that were taken out and recounted don't go back again, even if the edit is undone" {
  with_approved_pair((ann, path) => {
    fitted = saved_design(ann, path)
    _ = edit_design(ann, path, plan => plan = bench())
    stock_up(usual_stock)
    _ = edit_design(ann, path, plan => plan = fitted)

    scrap(ann, path)
    expect stocked() == usual_stock
  })
}

test "a count stops at 1,000,000, and the other gears still go back" {
  (rpm, stages, twelves) = each(("120", 1, 1_000_000), ("4.8", 3, 999_998))
  with_bench(usual_stock, (ann, path) => {
    wish_and_approve(ann, path, rpm, "\"max_stages\":{stages}")
    stock_up([(12, twelves)])
    scrap(ann, path)
    expect stocked() == [(12, 1_000_000), (36, 1), (48, 1), (60, 2)]
    expect ann.get(path).status() == 404
  })
}

test "nobody but its owner can put a design's gears back" {
  with_approved_pair((ann, path) => {
    for other in [join("bo"), mentor()] { expect other.delete(path).status() == 404 }
    expect ann.get(path).status() == 200 and stocked() == stock_without_pair
  })
}

// ## Telling the student what won't go back

test "an edit that takes a design apart lists the gears that won't go back" {
  with_approved_pair((ann, path) => {
    expect send_edit(ann, path, 2, bench()).body
      == `{"id":1,"revision":3,"left_for_recount":[12,60]}`
    scrap(ann, path)
    expect stocked() == stock_without_pair
  })
}

test "a gear whose teeth are mistyped is listed once, with the teeth that were approved" {
  with_approved_pair((ann, path) => {
    expect edit_design(ann, path, plan => plan.motors[0].rpm = Ratio(300)) == []
    expect edit_design(ann, path, plan => plan.wheels[1].teeth = 6) == [60]
    expect edit_design(ann, path, plan => plan.wheels[1].teeth = 60) == []
    scrap(ann, path)
    expect (count_of(12), count_of(60)) == (3, 1)
  })
}

test "two gears of one size are both listed, and a student's own gear never is" {
  with_bench([(12, 4)], (ann, path) => {
    wish_and_approve(ann, path, "600")
    pinion = Wheel { name: "pinion", shaft: "a", teeth: 12 }
    expect edit_design(ann, path, plan => plan.wheels.push(pinion)) == []
    expect edit_design(ann, path, plan => plan.wheels.truncate(2)) == []

    renamed = edit_design(ann, path, plan => {
      plan.wheels[0].name = "left"
      plan.wheels[1].name = "right"
      plan.links[0] = design.Link { kind: :mesh, a: "left", b: "right" }
    })

    expect renamed == [12, 12]
  })
}

// Changes a wheel, or adds one that looks like a cupboard gear. With no links, any result is valid.
fn tinker(edit plan: Design, edit rng: random.Rng) {
  plan.links.clear()
  name = "cupboard gear {1 + rng.below(8)}"
  teeth = [12, 36, 60][rng.below(3)]
  is_free = plan.wheels.all(wheel => wheel.name != name)
  if plan.wheels.is_empty() { return }

  at = rng.below(plan.wheels.size)
  match rng.below(6) {
    0 => _ = plan.wheels.remove(at)
    1 => plan.wheels[at].teeth = teeth
    2 => plan.wheels[at].kind = design.WheelKind.all[rng.below(4)]
    3 if is_free => plan.wheels[at].name = name
    4 if is_free => plan.wheels.push(Wheel { name, shaft: "a", teeth })
    else => rng.shuffle(edit plan.wheels)
  }
}

test "every approved gear either goes back or is listed by one edit, and never both" (seed: u64) {
  set_time_limit(5m)
  plenty: List<(Int, Int)> = [(12, 100), (36, 100), (60, 100)]
  with_bench(plenty, (ann, path) => {
    var rng = random.new(seed), earlier: List<Design> = [bench()], listed = List<Int>()
    for _ in 0..12 {
      if saved_design(ann, path).links.is_empty() and rng.below(2) == 0 {
        wish_and_approve(ann, path, ["24", "120", "600", "1000"][rng.below(4)], `"max_stages":2`)
      }

      earlier.push(saved_design(ann, path))
      left = edit_design(ann, path, plan => {
        if rng.below(4) == 0 { plan = copy earlier[rng.below(earlier.size)] }
        tinker(edit plan, edit rng)
      })

      expect left.is_sorted()
      listed.extend(left)
    }

    scrap(ann, path)
    expect stocked().map(((teeth, count)) => (teeth, count + listed.count(gear => gear == teeth)))
      == plenty
  })
}

// ## Races and failures

test "when deletions race, each design's gears go back once" {
  with_approved_pair((ann, first) => {
    paths: List<Text> = [first, first, enter(ann, bench())]
    wish_and_approve(ann, paths[2], "150")
    statuses = simulate(only: [], () => tasks.map_index(3, i => ann.delete(paths[i]).status()))
    expect statuses.sorted() == [204, 204, 404] and stocked() == usual_stock
  })
}

test "when a deletion races the design's approval, no gear is lost" {
  with_bench(usual_stock, (ann, path) => {
    suggestion = send_wish(ann, path, "120")
    (approved, _) = simulate(
      only: [],
      () => tasks.all(() => send_approval(mentor(), suggestion), () => scrap(ann, path)),
    )
    expect approved.status() is 200 | 404 and stocked() == usual_stock
  })
}

test "when a deletion races another design's approval, both change the counts" {
  with_approved_pair((ann, path) => {
    bo = join("bo")
    other = enter(bo, bench())
    _ = simulate(
      only: [],
      () => tasks.all(() => wish_and_approve(bo, other, "150"), () => scrap(ann, path)),
    )
    expect stocked() == [(12, 2), (36, 1), (60, 2)]
  })
}

test "when a deletion races an edit, the gears go back only if they were still in the design" {
  with_approved_pair((ann, path) => {
    (edited, _) = simulate(
      only: [],
      () => tasks.all(() => send_edit(ann, path, 2, bench()), () => scrap(ann, path)),
    )
    expect (edited.status(), stocked()) == (200, stock_without_pair)
      or (edited.status(), stocked()) == (404, usual_stock)
    if edited.status() == 200 { expect edited.json_at("left_for_recount") == "[12,60]" }
  })
}

test "when a deletion races a recount, the gear that went back isn't overwritten" {
  with_approved_pair((ann, path) => {
    (recount, _) = simulate(
      only: [],
      () => tasks.all(() => send_count(mentor(), 12, 7, last_seen: 2), () => scrap(ann, path)),
    )
    expect (recount.status(), count_of(12)) is (200, 8) | (409, 3)
  })
}

test "whatever fails, a design goes with all of its gears or none, and a retry adds no more" {
  set_time_limit(5m)
  with_approved_pair((ann, path) => {
    retrying = ann.with_header("idempotency-key", "k")
    _ = simulate(() => retrying.delete(path))
    outcome = (ann.get(path).status(), stocked())
    expect outcome == (404, usual_stock) or outcome == (200, stock_without_pair)

    scrap(retrying, path)
    expect stocked() == usual_stock
  })
}

test "whatever fails, an edit that's retried with its key lists the gears that it took out" {
  set_time_limit(5m)
  with_approved_pair((ann, path) => {
    retrying = ann.with_header("idempotency-key", "k")
    _ = simulate(() => send_edit(retrying, path, 2, bench()))
    expect send_edit(retrying, path, 2, bench()).json_at("left_for_recount") == "[12,60]"

    scrap(ann, path)
    expect stocked() == stock_without_pair
  })
}
