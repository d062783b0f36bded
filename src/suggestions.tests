import keys
import random
import tasks
import server/scenarios { Reply, TestClient }
import ./club {
  elbow_to_claw, enter, join, mentor, send_approval, send_count, send_edit, send_wish, stock_up,
  stocked, usual_stock, with_bench, with_server,
}
import ./design { Design, Name }
import ./parts { arm, bench, clockwise, counterclockwise }
import ./report { Report, show_speed }

with scenarios
with Keys, keys.KeyChecks = club.secrets()

test "a suggestion is the nearest pair that's in stock" {
  with_server(() => {
    ann = join("ann")
    path = enter(ann, arm())
    expect send_wish(ann, path, `"20/3"`, shafts: elbow_to_claw).text_at("code") == "out_of_stock"

    stock_up([(12, 1), (36, 1), (60, 0)])
    near = send_wish(ann, path, `"20/3"`, shafts: elbow_to_claw)
    expect near.status() == 201 and near.text_at("status") == "pending"
    expect near.json_at("pair") == `{"driver_teeth":12,"driven_teeth":36}`
    expect near.text_at("speed.rpm") == "100/9" and near.text_at("speed.direction") == "clockwise"
    expect near.json_at("exact") == "false"
    expect ann.get("/suggestions/{near.int_at("id")}").body == near.body

    stock_up([(60, 1)])
    exact = send_wish(ann, path, `"20/3"`, shafts: elbow_to_claw)
    expect exact.int_at("pair.driven_teeth") == 60 and exact.json_at("exact") == "true"
  })
}

test "suggestions are seen with their design, and go when it does" {
  with_server(() => {
    (ann, bo) = (join("ann"), join("bo"))
    path = enter(ann, arm())
    stock_up([(12, 2)])
    expect send_wish(ann, path, "10", shafts: elbow_to_claw).status() == 201
      and send_wish(bo, path, "10", shafts: elbow_to_claw).status() == 404

    expect mentor().get("/suggestions?status=pending&design_id=1").int_at("items.size") == 1
    expect mentor().get("/suggestions?status=approved").int_at("items.size") == 0
    expect mentor().get("/suggestions?design_id=2").int_at("items.size") == 0
    expect bo.get("/suggestions").int_at("items.size") == 0

    expect ann.delete(path).status() == 204
    expect mentor().get("/suggestions").int_at("items.size") == 0
  })
}

test "a design has room for 100 pending suggestions" {
  set_time_limit(120s)
  with_server(() => {
    ann = join("ann")
    path = enter(ann, arm())
    stock_up([(12, 2)])
    for _ in 0..100 {
      expect send_wish(ann, path, "10", shafts: elbow_to_claw).status() == 201
    }

    expect send_wish(ann, path, "10", shafts: elbow_to_claw).text_at("code")
      == "too_many_suggestions"
    expect send_wish(ann, enter(ann, arm()), "10", shafts: elbow_to_claw).status() == 201

    expect mentor().post("/suggestions/1/reject", "").status() == 200
    expect send_wish(ann, path, "10", shafts: elbow_to_claw).status() == 201
  })
}

test "a mentor's approval moves the pair from the cupboard to the design, once" {
  with_server(() => {
    ann = join("ann")
    path = enter(ann, arm())
    stock_up([(12, 3), (36, 1)])
    suggestion = send_wish(ann, path, "10", shafts: elbow_to_claw)

    expect send_approval(ann, suggestion).status() == 403
    expect send_approval(join("max", "mentor"), suggestion).text_at("status") == "approved"
    expect send_approval(mentor(), suggestion).text_at("code") == "already_decided"
    expect stocked() == [(12, 2)]
    expect ann.get("{path}/report").json_at("shafts.2.speed") == suggestion.json_at("speed")

    // An edit that began before the approval can't drop the pair.
    expect send_edit(ann, path, 1, arm()).text_at("code") == "design_changed"
  })
}

test "a rejection is final, and takes nothing" {
  with_server(() => {
    ann = join("ann")
    stock_up([(12, 2)])
    suggestion = send_wish(ann, enter(ann, arm()), "10", shafts: elbow_to_claw)
    expect ann.post("/suggestions/1/reject", "").status() == 403
    expect mentor().post("/suggestions/1/reject", "").text_at("status") == "rejected"
    expect send_approval(mentor(), suggestion).text_at("code") == "already_decided"
    expect stocked() == [(12, 2)]
  })
}

test "if one gear has gone, an approval changes nothing until it's back" {
  (bins, after_loss) = each(([(12, 1), (36, 1)], (36, 0)), ([(12, 2), (36, 0)], (12, 1)))
  with_server(() => {
    ann = join("ann")
    path = enter(ann, arm())
    stock_up(bins)
    suggestion = send_wish(ann, path, "10", shafts: elbow_to_claw)

    stock_up([after_loss])
    expect send_approval(mentor(), suggestion).text_at("code") == "out_of_stock"
    expect stocked() == [(12, 1)] and ann.get(path).int_at("revision") == 1

    stock_up(bins)
    expect send_approval(mentor(), suggestion).status() == 200 and stocked() == []
  })
}

test "a pair isn't approved after an edit has changed the speed that it would give" {
  with_server(() => {
    ann = join("ann")
    path = enter(ann, arm())
    stock_up([(12, 2)])
    suggestion = send_wish(ann, path, "10", shafts: elbow_to_claw)

    var edited = arm()
    edited.wheels[0].teeth = 13
    expect send_edit(ann, path, 1, edited).status() == 200
    expect send_approval(mentor(), suggestion).text_at("code") == "design_changed"
    expect stocked() == [(12, 2)]
  })
}

test "when three approvals race for the last pair, one gets it" {
  with_server(() => {
    stock_up([(12, 1), (36, 1)])
    ann = join("ann")
    asked =
      ["10", "100", "10"].map(rpm => send_wish(ann, enter(ann, arm()), rpm, shafts: elbow_to_claw))
    expect tasks.map_index(3, i => send_approval(mentor(), asked[i]).status()).sorted()
      == [200, 409, 409]
    expect stocked() == []
    expect ann.get("/suggestions?status=approved").int_at("items.size") == 1
  })
}

test "when approvals race for one design, each shaft gets one pair" {
  with_server(() => {
    stock_up([(12, 10)])
    ann = join("ann")
    path = enter(ann, arm())
    asked =
      ["claw", "claw", "roller"].map(shaft => send_wish(ann, path, "10", shafts: ("elbow", shaft)))
    expect tasks.map_index(3, i => send_approval(mentor(), asked[i]).status()).sorted()
      == [200, 200, 409]
    expect stocked() == [(12, 6)]
    expect ann.get(path).int_at("design.wheels.size") == 6
  })
}

test "when an approval races a rejection, the gears go only if the approval wins" {
  with_server(() => {
    stock_up([(12, 2)])
    ann = join("ann")
    _ = send_wish(ann, enter(ann, arm()), "10", shafts: elbow_to_claw)
    decisions = ["approve", "reject"]
    statuses = simulate(
      only: [],
      () => tasks.map_index(2, i => mentor().post("/suggestions/1/{decisions[i]}", "").status()),
    )
    expect statuses.sorted() == [200, 409]

    expect (ann.get("/suggestions/1").text_at("status"), stocked())
      == if statuses[0] == 200 { ("approved", []) } else { ("rejected", [(12, 2)]) }
  })
}

test "when an approval races an edit, the pair is in the design or in the cupboard" {
  with_server(() => {
    stock_up([(12, 2)])
    ann = join("ann")
    path = enter(ann, arm())
    suggestion = send_wish(ann, path, "10", shafts: elbow_to_claw)
    unpowered = Design { ..arm(), motors: [] }
    statuses = simulate(only: [], () => tasks.map_index(2, i => {
      if i == 0 {
        send_approval(mentor(), suggestion).status()
      } else {
        send_edit(ann, path, 1, unpowered).status()
      }
    }))

    expect statuses.sorted() == [200, 409]

    expect (ann.get(path).int_at("design.wheels.size"), stocked())
      == if statuses[0] == 200 { (4, []) } else { (2, [(12, 2)]) }
  })
}

test "whatever fails, an approval that's retried takes one pair" {
  set_time_limit(5m)
  with_server(() => {
    stock_up([(12, 5)])
    ann = join("ann")
    path = enter(ann, arm())
    suggestion = send_wish(ann, path, "10", shafts: elbow_to_claw)

    retrying = mentor().with_header("idempotency-key", "k")
    _ = simulate(() => send_approval(retrying, suggestion))
    expect send_approval(retrying, suggestion).status() == 200
    expect stocked() == [(12, 3)] and ann.get(path).int_at("revision") == 2
  })
}

// ## Gearboxes

// Returns the suggestion in a few words, or the code of a 409.
fn offer(reply: Reply) -> Text {
  if reply.status() == 409 { return reply.text_at("code") }

  stages = json.decode<List<Pair>>(reply.json_at("stages"))
  expect reply.contains(`"pair"`) == (stages.size == 1)
  if stages is [pair] { expect reply.json_at("pair") == json.encode(pair) }

  gears = stages.map(pair => "{pair.driver_teeth}:{pair.driven_teeth}").join(", ")
  exact = if reply.json_at("exact") == "true" { ", exact" } else { "" }
  "{gears} at {reply.text_at("speed.rpm")} {reply.text_at("speed.direction")}{exact}"
}

test "more stages are suggested if they're allowed, and come nearer" {
  with_bench(usual_stock, (ann, path) => {
    expect offer(send_wish(ann, path, "30")) == "12:60 at 120 counterclockwise"
    expect offer(send_wish(ann, path, "30", `"max_stages":3`))
      == "12:48, 12:60 at 30 clockwise, exact"
    expect offer(send_wish(ann, path, "27", `"max_stages":2`)) == "12:60, 12:60 at 24 clockwise"
    expect offer(send_wish(ann, path, "120", `"max_stages":3`))
      == "12:60 at 120 counterclockwise, exact"
  })
}

test "a suggestion turns the shaft the way that was asked for" {
  with_bench(usual_stock, (ann, path) => {
    expect offer(send_wish(ann, path, "120", `"direction":"clockwise"`)) == "wrong_direction"
    expect offer(send_wish(ann, path, "120", `"direction":"clockwise","max_stages":3`))
      == "12:12, 12:60 at 120 clockwise, exact"
    expect offer(send_wish(ann, path, "30", `"direction":"counterclockwise","max_stages":3`))
      == "12:36, 12:60, 48:60 at 32 counterclockwise"

    stock_up([(12, 2), (36, 0), (48, 0), (60, 1)])
    expect offer(send_wish(ann, path, "30", `"max_stages":2`)) == "12:60 at 120 counterclockwise"
    expect offer(send_wish(ann, path, "30", `"max_stages":2,"direction":"clockwise"`))
      == "out_of_stock"
  })
}

test "with a tolerance, the fewest stages that come within it are suggested" {
  with_bench(usual_stock, (ann, path) => {
    for (rpm, percent, expected) in [
      ("160", "10", "12:48 at 150 counterclockwise"),
      ("160", "5", "12:36, 48:60 at 160 clockwise, exact"),
      ("160", "0", "12:36, 48:60 at 160 clockwise, exact"),
      ("100", "4", "12:60, 48:60 at 96 clockwise"),
    ] {
      expect offer(send_wish(ann, path, rpm, `"max_stages":3,"tolerance_percent":` + percent))
        == expected
    }

    refused = send_wish(ann, path, "100", `"max_stages":3,"tolerance_percent":3.9`)
    expect offer(refused) == "out_of_reach"
    expect refused.text_at("error") == "nothing is within the tolerance, and the nearest is 96 rpm"
    expect ann.get("/suggestions").int_at("items.size") == 4
  })
}

test "approval moves a whole gearbox from the cupboard to the design" {
  with_bench(usual_stock, (ann, path) => {
    suggestion = send_wish(ann, path, "4.8", `"max_stages":3`)
    expect offer(suggestion) == "12:48, 12:60, 12:60 at 6 counterclockwise"
    expect send_edit(ann, path, 1, bench(["cupboard shaft 1"])).int_at("revision") == 2

    expect send_approval(mentor(), suggestion).status() == 200
    expect ann.get(path).int_at("revision") == 3 and stocked() == [(36, 1)]

    shafts = json.decode<Report>(ann.get("{path}/report").body).shafts
    expect shafts.map(shaft => (shaft.name, shaft.state, shaft.speed)) == [
      ("a", :turning, show_speed(clockwise(600))),
      ("b", :turning, show_speed(counterclockwise(6))),
      ("cupboard shaft 1", :idle, none),
      ("cupboard shaft 2", :turning, show_speed(counterclockwise(150))),
      ("cupboard shaft 3", :turning, show_speed(clockwise(30))),
    ]

    wheels = json.decode<Design>(ann.get(path).json_at("design")).wheels
    expect wheels.map(wheel => wheel.teeth) == [12, 48, 12, 60, 12, 60]
    for at, wheel in wheels { expect wheel.name == "cupboard gear {at + 1}" }
  })
}

test "if a gear of any stage has gone, an approval changes nothing" {
  loss = each((12, 2), (48, 0), (60, 1))
  with_bench(usual_stock, (ann, path) => {
    suggestion = send_wish(ann, path, "6", `"max_stages":3`)
    stock_up([loss])
    before = (stocked(), ann.get(path).body)
    expect offer(send_approval(mentor(), suggestion)) == "out_of_stock"
    expect (stocked(), ann.get(path).body) == before
    expect ann.get("/suggestions/1").body == suggestion.body
  })
}

test "when approvals race for a gearbox, one takes all of it and the other none" {
  with_bench(usual_stock, (ann, first) => {
    paths: List<Text> = [first, enter(ann, bench())]
    asked = paths.map(path => send_wish(ann, path, "30", `"max_stages":2`))
    expect asked.all(reply => offer(reply) == "12:48, 12:60 at 30 clockwise, exact")
    before = paths.map(path => ann.get(path).body)

    mentors = [mentor(), join("max", "mentor")]
    replies = simulate(only: [], () => tasks.map_index(2, i => send_approval(mentors[i], asked[i])))
    loser = if replies[0].status() == 200 { 1 } else { 0 }
    expect replies[1 - loser].status() == 200 and offer(replies[loser]) == "out_of_stock"
    expect stocked() == [(12, 1), (36, 1), (60, 1)]
    expect ann.get("/suggestions/{loser + 1}").text_at("status") == "pending"
    expect ann.get(paths[loser]).body == before[loser]
  })
}

test "a gearbox needs room for its new shafts, when it's suggested and when it's approved" {
  with_bench(usual_stock, (ann, path) => {
    spares = List<Name>.filled_by(198, at => "spare {at}")
    expect send_edit(ann, path, 1, bench(spares[..197])).status() == 200
    suggestion = send_wish(ann, path, "6", `"max_stages":3`)
    expect offer(suggestion) == "12:60, 12:60 at 24 clockwise"

    expect send_edit(ann, path, 2, bench(spares)).status() == 200
    before = stocked()
    expect offer(send_approval(mentor(), suggestion)) == "design_full" and stocked() == before
    expect offer(send_wish(ann, path, "6", `"max_stages":3`)) == "12:60 at 120 counterclockwise"
    expect offer(send_wish(ann, path, "6", `"max_stages":3,"direction":"clockwise"`))
      == "design_full"
  })
}

test "more than one stage can be suggested from 60 sizes, but not from 61" {
  set_time_limit(120s)
  with_bench(List.filled_by(60, at => (11 + at, 1)) + [(71, 0)], (ann, path) => {
    expect offer(send_wish(ann, path, "23.9", `"max_stages":3`))
      == "11:53, 22:59, 35:68 at 1270500/53159 counterclockwise"

    tolerant = `"max_stages":3,"tolerance_percent":0.1`
    near = send_wish(ann, path, "23.9", tolerant)
    expect offer(near) == "11:57, 13:63 at 28600/1197 clockwise"
    expect near.json_at("asked.tolerance_percent") == `"1/10"`
    expect send_wish(ann, path, "23.9", `"max_stages":3,"tolerance_percent":0`)
      .text_at("error")
      .ends_with(" 1270500/53159 rpm")

    stock_up([(71, 1)])
    expect offer(send_wish(ann, path, "23.9", tolerant)) == "too_many_sizes"
    expect offer(send_wish(ann, path, "23.9", `"max_stages":3`)) == "too_many_sizes"
    expect offer(send_wish(ann, path, "23.9", `"max_stages":2`)) == "too_many_sizes"
    expect offer(send_wish(ann, path, "23.9", `"max_stages":1`))
      == "11:71 at 6600/71 counterclockwise"
    expect offer(send_wish(ann, path, "23.9")) == "11:71 at 6600/71 counterclockwise"
  })
}

test "a suggestion shows each optional field that was sent, and no other" {
  (sent, shown) = each(
    ("", ""),
    (`"max_stages":null`, ""),
    (`"max_stages":1`, `,"max_stages":1`),
    (`"direction":"counterclockwise"`, `,"direction":"counterclockwise"`),
    (`"tolerance_percent":0`, `,"tolerance_percent":"0"`),
    (`"tolerance_percent":"200/6"`, `,"tolerance_percent":"100/3"`),
  )
  with_bench(usual_stock, (ann, path) => {
    reply = send_wish(ann, path, "120", sent)
    expect reply.json_at("asked")
      == `{"from_shaft":"a","to_shaft":"b","target_rpm":"120"` + shown + "}"
    expect ann.get("/suggestions/1").body == reply.body
  })
}

test "a bad value in a wish gets 400, with its field" {
  with_bench(usual_stock, (ann, path) => {
    for (field, value) in [
      ("max_stages", "0"),
      ("max_stages", "4"),
      ("max_stages", "1.5"),
      ("direction", `"left"`),
      ("tolerance_percent", "-1"),
      ("tolerance_percent", "100.5"),
    ] {
      reply = send_wish(ann, path, "30", "\"{field}\":{value}")
      expect reply.status() == 400 and reply.text_at("field") == field
    }
  })
}

// ## A model of the cupboard
// It keeps a heap of single gears, and a list of the suggestions for one design.

data Asked { id: Int, shaft: Text, gears: List<Int>, status: Text }

type Model {
  heap: List<Int> = [],
  asked: List<Asked> = [],
  driven: List<Text> = [],  // The shafts that an approved pair turns.
  fitted: List<Int> = [],   // Those pairs' gears.
  revision: Int = 1,
}

// Returns what's left of the heap, or none if a gear isn't in it.
fn without_gears(heap: [Int], gears: [Int]) -> List<Int>? {
  var left = copy heap
  for teeth in gears { left.remove(try left.find(teeth)) }
  left
}

fn Model.recount(edit self, teeth: Int, count: Size, seen_heap: [Int]) {
  last_seen = seen_heap.count(gear => gear == teeth)
  is_fresh = last_seen == @heap.count(gear => gear == teeth)
  expect send_count(mentor(), teeth, count, last_seen).status() == if is_fresh { 200 } else { 409 }
  if not is_fresh { return }

  @heap.retain(gear => gear != teeth)
  @heap.grow_by(count, teeth)
}

fn Model.suggest(edit self, student: TestClient, path: Str, shaft: Str, rpm: Str) {
  reply = send_wish(student, path, rpm, shafts: ("elbow", shaft))
  expect reply.status() == if @driven.has(shaft) or @heap.size < 2 { 409 } else { 201 }
  if reply.status() != 201 { return }

  gears = [reply.int_at("pair.driver_teeth"), reply.int_at("pair.driven_teeth")]
  expect without_gears(@heap, gears) is not none
  @asked.push(Asked { id: reply.int_at("id"), shaft, gears, status: "pending" })
}

fn Model.approve(edit self, at: Size) {
  Asked { id, shaft, gears, status } = @asked[at]
  reply = mentor().post("/suggestions/{id}/approve", "")
  if status == "pending" and not @driven.has(shaft) and without_gears(@heap, gears) is some(left) {
    expect reply.status() == 200
    @heap = left
    @driven.push(shaft)
    @fitted.extend(gears)
    @revision += 1
    @asked[at].status = "approved"
  } else {
    expect reply.status() == 409
  }
}

fn Model.reject(edit self, at: Size) {
  edit asked = @asked[at]
  is_pending = asked.status == "pending"
  expect mentor().post("/suggestions/{asked.id}/reject", "").status()
    == if is_pending { 200 } else { 409 }
  if is_pending { asked.status = "rejected" }
}

// The student takes the approved pairs out of the design, which puts nothing back.
fn Model.start_again(edit self, student: TestClient, path: Str) {
  expect send_edit(student, path, @revision, arm()).status() == 200
  @revision += 1
  @driven.clear()
  @fitted.clear()
}

// The student deletes the design, whose gears go back, and enters a new one. Returns its path.
fn Model.scrap(edit self, student: TestClient, path: Str) -> Text {
  expect student.delete(path).status() == 204
  self = Model { heap: @heap + @fitted }
  enter(student, arm())
}

fn Model.expect_same(self, student: TestClient, path: Str) {
  expect stocked().flat_map(((teeth, count)) => List.filled(count, teeth)) == @heap.sorted()
  expect student.get(path).int_at("design.wheels.size") == 2 + 2 * @driven.size

  listed = student.get("/suggestions")
  expect listed.int_at("items.size") == @asked.size
  for at, asked in @asked { expect listed.text_at("items.{at}.status") == asked.status }
}

test "the cupboard and the decisions agree with a model" (seed: u64) {
  set_time_limit(5m)
  with_server(() => {
    ann = join("ann")
    var path = enter(ann, arm())
    var rng = random.new(seed), model = Model {}
    for teeth in [12, 36] { model.recount(teeth, 3, seen_heap: []) }

    var heaps: List<List<Int>> = [[]]  // A mentor may have begun counting at any of these.
    for _ in 0..24 {
      heaps.push(model.heap)
      match rng.below(11) {
        0 => model.recount([12, 36][rng.below(2)], rng.below(4), model.heap)
        1 => model.start_again(ann, path)
        2 if not model.asked.is_empty() => model.reject(rng.below(model.asked.size))
        3..=5 if not model.asked.is_empty() => model.approve(rng.below(model.asked.size))
        8 | 9 => model.recount([12, 36][rng.below(2)], rng.below(4), heaps[rng.below(heaps.size)])
        10 => path = model.scrap(ann, path)
        else => model.suggest(
          ann,
          path,
          ["claw", "roller"][rng.below(2)],
          ["10", "33", "100"][rng.below(3)],
        )
      }

      model.expect_same(ann, path)
    }

    path = model.scrap(ann, path)
    model.expect_same(ann, path)
  })
}
