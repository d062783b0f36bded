// Who sees a suggestion, and what a decision on it does. wishes.tests has how one is chosen.
import keys
import tasks
import server/scenarios
import ./club {
  elbow_to_claw, enter, join, mentor, offer, send_approval, send_edit, send_wish, stock_up, stocked,
  usual_stock, with_bench, with_server,
}
import ./design { Design, Name }
import ./parts { arm, bench, clockwise, counterclockwise }
import ./report { Report, show_speed }

with scenarios
with Keys, keys.KeyChecks = club.secrets()

test "suggestions are seen with their design, and go when it does" {
  with_server(() => {
    (ann, bo) = (join("ann"), join("bo"))
    path = enter(ann, arm())
    stock_up([(12, 2)])
    expect send_wish(ann, path, "10", shafts: elbow_to_claw).status() == 201
      and send_wish(bo, path, "10", shafts: elbow_to_claw).status() == 404

    expect mentor().get("/suggestions?status=pending&design_id=1").int_at("items.size") == 1
    expect mentor().get("/suggestions?status=approved").int_at("items.size") == 0
    expect mentor().get("/suggestions?design_id=2").int_at("items.size") == 0
    expect bo.get("/suggestions").int_at("items.size") == 0

    expect ann.delete(path).status() == 204
    expect mentor().get("/suggestions").int_at("items.size") == 0
  })
}

// ## Decisions

test "a mentor's approval moves the whole gearbox from the cupboard to the design, once" {
  (stages, offered, gears, left): (Size, Str, List<Int>, List<(Int, Int)>) = each(
    (1, "12:60 at 120 counterclockwise", [12, 60], [(12, 2), (36, 1), (48, 1), (60, 1)]),
    (3, "12:48, 12:60, 12:60 at 6 counterclockwise", [12, 48, 12, 60, 12, 60], [(36, 1)]),
  )
  with_bench(usual_stock, (ann, path) => {
    suggestion = send_wish(ann, path, "4.8", "\"max_stages\":{stages}")
    expect offer(suggestion) == offered
    expect send_edit(ann, path, 1, bench(["cupboard shaft 1"])).int_at("revision") == 2

    expect send_approval(ann, suggestion).status() == 403
    approved = send_approval(join("max", "mentor"), suggestion)
    expect approved.status() == 200 and approved.text_at("status") == "approved"
    expect send_approval(mentor(), suggestion).text_at("code") == "already_decided"
    expect ann.get(path).int_at("revision") == 3 and stocked() == left

    // A pair has only the first three of these shafts.
    expected: List<(Text, report.Movement, ShownSpeed?)> = [
      ("a", :turning, show_speed(clockwise(600))),
      ("b", :turning, json.decode<ShownSpeed>(suggestion.json_at("speed"))),
      ("cupboard shaft 1", :idle, none),
      ("cupboard shaft 2", :turning, show_speed(counterclockwise(150))),
      ("cupboard shaft 3", :turning, show_speed(clockwise(30))),
    ]
    shafts = json.decode<Report>(ann.get("{path}/report").body).shafts
    expect shafts.map(shaft => (shaft.name, shaft.state, shaft.speed)) == expected[..2 + stages]

    wheels = json.decode<Design>(ann.get(path).json_at("design")).wheels
    expect wheels.map(wheel => Int(wheel.teeth)) == gears
    for at, wheel in wheels { expect wheel.name == "cupboard gear {at + 1}" }

    // An edit that began before the approval can't drop the gearbox.
    expect send_edit(ann, path, 2, bench()).text_at("code") == "design_changed"
  })
}

test "a rejection is final, and takes nothing" {
  with_server(() => {
    ann = join("ann")
    stock_up([(12, 2)])
    suggestion = send_wish(ann, enter(ann, arm()), "10", shafts: elbow_to_claw)
    expect ann.post("/suggestions/1/reject", "").status() == 403
    expect mentor().post("/suggestions/1/reject", "").text_at("status") == "rejected"
    expect send_approval(mentor(), suggestion).text_at("code") == "already_decided"
    expect stocked() == [(12, 2)]
  })
}

test "if a gear of any stage has gone, an approval changes nothing until it's back" {
  (bins, loss, left): (List<(Int, Int)>, (Int, Int), List<(Int, Int)>) = each(
    // These have just one pair.
    ([(12, 1), (36, 1)], (36, 0), []),
    ([(12, 2)], (12, 1), []),
    // These give 12:48, 12:60, 12:60.
    (usual_stock, (12, 2), [(36, 1)]),
    (usual_stock, (48, 0), [(36, 1)]),
    (usual_stock, (60, 1), [(36, 1)]),
  )
  with_bench(bins, (ann, path) => {
    suggestion = send_wish(ann, path, "6", `"max_stages":3`)
    stock_up([loss])
    before = (stocked(), ann.get(path).body)
    expect offer(send_approval(mentor(), suggestion)) == "out_of_stock"
    expect (stocked(), ann.get(path).body) == before
    expect ann.get("/suggestions/1").body == suggestion.body

    stock_up(bins)
    expect send_approval(mentor(), suggestion).status() == 200 and stocked() == left
  })
}

test "a gearbox needs room for its new shafts, when it's suggested and when it's approved" {
  with_bench(usual_stock, (ann, path) => {
    spares = List<Name>.filled_by(198, at => "spare {at}")
    expect send_edit(ann, path, 1, bench(spares[..197])).status() == 200
    suggestion = send_wish(ann, path, "6", `"max_stages":3`)
    expect offer(suggestion) == "12:60, 12:60 at 24 clockwise"

    expect send_edit(ann, path, 2, bench(spares)).status() == 200
    before = stocked()
    expect offer(send_approval(mentor(), suggestion)) == "design_full" and stocked() == before
    expect offer(send_wish(ann, path, "6", `"max_stages":3`)) == "12:60 at 120 counterclockwise"
    expect offer(send_wish(ann, path, "6", `"max_stages":3,"direction":"clockwise"`))
      == "design_full"
  })
}

test "a pair isn't approved after an edit has changed the speed that it would give" {
  with_server(() => {
    ann = join("ann")
    path = enter(ann, arm())
    stock_up([(12, 2)])
    suggestion = send_wish(ann, path, "10", shafts: elbow_to_claw)

    var edited = arm()
    edited.wheels[0].teeth = 13
    expect send_edit(ann, path, 1, edited).status() == 200
    expect send_approval(mentor(), suggestion).text_at("code") == "design_changed"
    expect stocked() == [(12, 2)]
  })
}

// ## Races and failures

test "when approvals race for the last gears, one takes its whole gearbox and the others nothing" {
  (bins, targets, left): (List<(Int, Int)>, List<Str>, List<(Int, Int)>) = each(
    ([(12, 1), (36, 1)], ["200", "1800", "200"], []),          // 12:36 and 36:12
    (usual_stock, ["30", "30"], [(12, 1), (36, 1), (60, 1)]),  // 12:48, 12:60
  )
  with_server(() => {
    stock_up(bins)
    ann = join("ann")
    paths = targets.map(_ => enter(ann, bench()))
    asked = List.filled_by(paths.size, i => send_wish(ann, paths[i], targets[i], `"max_stages":2`))
    expect asked.all(reply => reply.json_at("exact") == "true")
    before = paths.map(path => ann.get(path).body)

    mentors = [mentor(), join("max", "mentor")]
    replies = simulate(
      only: [],
      () => tasks.map_index(asked.size, i => send_approval(mentors[i % 2], asked[i])),
    )
    expect replies.count(reply => reply.status() == 200) == 1 and stocked() == left
    expect ann.get("/suggestions?status=approved").int_at("items.size") == 1
    for i, reply in replies {
      if reply.status() == 200 { continue }
      expect offer(reply) == "out_of_stock" and ann.get(paths[i]).body == before[i]
      expect ann.get("/suggestions/{i + 1}").text_at("status") == "pending"
    }
  })
}

test "when approvals race for one design, each shaft gets one pair" {
  with_server(() => {
    stock_up([(12, 10)])
    ann = join("ann")
    path = enter(ann, arm())
    asked =
      ["claw", "claw", "roller"].map(shaft => send_wish(ann, path, "10", shafts: ("elbow", shaft)))
    expect tasks.map_index(3, i => send_approval(mentor(), asked[i]).status()).sorted()
      == [200, 200, 409]
    expect stocked() == [(12, 6)]
    expect ann.get(path).int_at("design.wheels.size") == 6
  })
}

test "when an approval races a rejection, the gears go only if the approval wins" {
  with_server(() => {
    stock_up([(12, 2)])
    ann = join("ann")
    _ = send_wish(ann, enter(ann, arm()), "10", shafts: elbow_to_claw)
    decisions = ["approve", "reject"]
    statuses = simulate(
      only: [],
      () => tasks.map_index(2, i => mentor().post("/suggestions/1/{decisions[i]}", "").status()),
    )
    expect statuses.sorted() == [200, 409]
    expect (ann.get("/suggestions/1").text_at("status"), stocked())
      == if statuses[0] == 200 { ("approved", []) } else { ("rejected", [(12, 2)]) }
  })
}

test "when an approval races an edit, the pair is in the design or in the cupboard" {
  with_server(() => {
    stock_up([(12, 2)])
    ann = join("ann")
    path = enter(ann, arm())
    suggestion = send_wish(ann, path, "10", shafts: elbow_to_claw)
    unpowered = Design { ..arm(), motors: [] }
    statuses = simulate(only: [], () => tasks.map_index(2, i => {
      if i == 0 {
        send_approval(mentor(), suggestion).status()
      } else {
        send_edit(ann, path, 1, unpowered).status()
      }
    }))

    expect statuses.sorted() == [200, 409]
    expect (ann.get(path).int_at("design.wheels.size"), stocked())
      == if statuses[0] == 200 { (4, []) } else { (2, [(12, 2)]) }
  })
}

test "whatever fails, an approval that's retried takes one pair" {
  set_time_limit(5m)
  with_server(() => {
    stock_up([(12, 5)])
    ann = join("ann")
    path = enter(ann, arm())
    suggestion = send_wish(ann, path, "10", shafts: elbow_to_claw)

    retrying = mentor().with_header("idempotency-key", "k")
    _ = simulate(() => send_approval(retrying, suggestion))
    expect send_approval(retrying, suggestion).status() == 200
    expect stocked() == [(12, 3)] and ann.get(path).int_at("revision") == 2
  })
}
