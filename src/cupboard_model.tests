// Holds the server to a model of the whole cupboard, through drawn runs of recounts, wishes,
// decisions, edits and deletions. The model keeps a heap of single gears, and a list of the
// suggestions for one design.
import keys
import random
import server/scenarios { TestClient }
import ./club { enter, join, mentor, send_count, send_edit, send_wish, stocked, with_server }
import ./parts { arm }

with scenarios
with Keys, keys.KeyChecks = club.secrets()

data Asked { id: Int, shaft: Text, gears: List<Int>, status: Text }

type Model {
  heap: List<Int> = [],
  asked: List<Asked> = [],
  driven: List<Text> = [],  // The shafts that an approved pair turns.
  fitted: List<Int> = [],   // Those pairs' gears.
  revision: Int = 1,
}

// Returns what's left of the heap, or none if a gear isn't in it.
fn without_gears(heap: [Int], gears: [Int]) -> List<Int>? {
  var left = copy heap
  for teeth in gears { left.remove(try left.find(teeth)) }
  left
}

fn Model.recount(edit self, teeth: Int, count: Size, seen_heap: [Int]) {
  last_seen = seen_heap.count(gear => gear == teeth)
  is_fresh = last_seen == @heap.count(gear => gear == teeth)
  expect send_count(mentor(), teeth, count, last_seen).status() == if is_fresh { 200 } else { 409 }
  if not is_fresh { return }

  @heap.retain(gear => gear != teeth)
  @heap.grow_by(count, teeth)
}

fn Model.suggest(edit self, student: TestClient, path: Str, shaft: Str, rpm: Str) {
  reply = send_wish(student, path, rpm, shafts: ("elbow", shaft))
  expect reply.status() == if @driven.has(shaft) or @heap.size < 2 { 409 } else { 201 }
  if reply.status() != 201 { return }

  gears = [reply.int_at("pair.driver_teeth"), reply.int_at("pair.driven_teeth")]
  expect without_gears(@heap, gears) is not none
  @asked.push(Asked { id: reply.int_at("id"), shaft, gears, status: "pending" })
}

fn Model.approve(edit self, at: Size) {
  Asked { id, shaft, gears, status } = @asked[at]
  reply = mentor().post("/suggestions/{id}/approve", "")
  if status == "pending" and not @driven.has(shaft) and without_gears(@heap, gears) is some(left) {
    expect reply.status() == 200
    @heap = left
    @driven.push(shaft)
    @fitted.extend(gears)
    @revision += 1
    @asked[at].status = "approved"
  } else {
    expect reply.status() == 409
  }
}

fn Model.reject(edit self, at: Size) {
  edit asked = @asked[at]
  is_pending = asked.status == "pending"
  expect mentor().post("/suggestions/{asked.id}/reject", "").status()
    == if is_pending { 200 } else { 409 }
  if is_pending { asked.status = "rejected" }
}

// The student takes the approved pairs out of the design, which puts nothing back.
fn Model.start_again(edit self, student: TestClient, path: Str) {
  expect send_edit(student, path, @revision, arm()).status() == 200
  @revision += 1
  @driven.clear()
  @fitted.clear()
}

// The student deletes the design, whose gears go back, and enters a new one. Returns its path.
fn Model.scrap(edit self, student: TestClient, path: Str) -> Text {
  expect student.delete(path).status() == 204
  self = Model { heap: @heap + @fitted }
  enter(student, arm())
}

fn Model.expect_same(self, student: TestClient, path: Str) {
  expect stocked().flat_map(((teeth, count)) => List.filled(count, teeth)) == @heap.sorted()
  expect student.get(path).int_at("design.wheels.size") == 2 + 2 * @driven.size

  listed = student.get("/suggestions")
  expect listed.int_at("items.size") == @asked.size
  for at, asked in @asked { expect listed.text_at("items.{at}.status") == asked.status }
}

test "the cupboard and the decisions agree with a model" (seed: u64) {
  set_time_limit(5m)
  with_server(() => {
    ann = join("ann")
    var path = enter(ann, arm())
    var rng = random.new(seed), model = Model {}
    for teeth in [12, 36] { model.recount(teeth, 3, seen_heap: []) }

    var heaps: List<List<Int>> = [[]]  // A mentor may have begun counting at any of these.
    for _ in 0..24 {
      heaps.push(model.heap)
      match rng.below(11) {
        0 => model.recount([12, 36][rng.below(2)], rng.below(4), model.heap)
        1 => model.start_again(ann, path)
        2 if not model.asked.is_empty() => model.reject(rng.below(model.asked.size))
        3..=5 if not model.asked.is_empty() => model.approve(rng.below(model.asked.size))
        8 | 9 => model.recount([12, 36][rng.below(2)], rng.below(4), heaps[rng.below(heaps.size)])
        10 => path = model.scrap(ann, path)
        else => model.suggest(
          ann,
          path,
          ["claw", "roller"][rng.below(2)],
          ["10", "33", "100"][rng.below(3)],
        )
      }

      model.expect_same(ann, path)
    }

    path = model.scrap(ann, path)
    model.expect_same(ann, path)
  })
}
