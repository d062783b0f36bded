// Who sees a suggestion, and what a decision on it does. wishes.tests has how one is chosen.
import keys
import tasks
import server/scenarios
import ./club {
  elbow_to_claw, enter, join, mentor, offer, send_approval, send_edit, send_wish, stock_up, stocked,
  usual_stock, with_bench, with_server,
}
import ./design { Design, Name }
import ./parts { arm, bench, clockwise, counterclockwise }
import ./report { Report, show_speed }

with scenarios
with Keys, keys.KeyChecks = club.secrets()

test "suggestions are seen with their design, and go when it does" {
  with_server(() => {
    (ann, bo) = (join("ann"), join("bo"))
    path = enter(ann, arm())
    stock_up([(12, 2)])
    expect send_wish(ann, path, "10", shafts: elbow_to_claw).status() == 201
      and send_wish(bo, path, "10", shafts: elbow_to_claw).status() == 404

    expect mentor().get("/suggestions?status=pending&design_id=1").int_at("items.size") == 1
    expect mentor().get("/suggestions?status=approved").int_at("items.size") == 0
    expect mentor().get("/suggestions?design_id=2").int_at("items.size") == 0
    expect bo.get("/suggestions").int_at("items.size") == 0

    expect ann.delete(path).status() == 204
    expect mentor().get("/suggestions").int_at("items.size") == 0
  })
}

test "a mentor's approval moves the pair from the cupboard to the design, once" {
  with_server(() => {
    ann = join("ann")
    path = enter(ann, arm())
    stock_up([(12, 3), (36, 1)])
    suggestion = send_wish(ann, path, "10", shafts: elbow_to_claw)

    expect send_approval(ann, suggestion).status() == 403
    expect send_approval(join("max", "mentor"), suggestion).text_at("status") == "approved"
    expect send_approval(mentor(), suggestion).text_at("code") == "already_decided"
    expect stocked() == [(12, 2)]
    expect ann.get("{path}/report").json_at("shafts.2.speed") == suggestion.json_at("speed")

    // An edit that began before the approval can't drop the pair.
    expect send_edit(ann, path, 1, arm()).text_at("code") == "design_changed"
  })
}

test "a rejection is final, and takes nothing" {
  with_server(() => {
    ann = join("ann")
    stock_up([(12, 2)])
    suggestion = send_wish(ann, enter(ann, arm()), "10", shafts: elbow_to_claw)
    expect ann.post("/suggestions/1/reject", "").status() == 403
    expect mentor().post("/suggestions/1/reject", "").text_at("status") == "rejected"
    expect send_approval(mentor(), suggestion).text_at("code") == "already_decided"
    expect stocked() == [(12, 2)]
  })
}

test "if one gear has gone, an approval changes nothing until it's back" {
  (bins, after_loss) = each(([(12, 1), (36, 1)], (36, 0)), ([(12, 2), (36, 0)], (12, 1)))
  with_server(() => {
    ann = join("ann")
    path = enter(ann, arm())
    stock_up(bins)
    suggestion = send_wish(ann, path, "10", shafts: elbow_to_claw)

    stock_up([after_loss])
    expect send_approval(mentor(), suggestion).text_at("code") == "out_of_stock"
    expect stocked() == [(12, 1)] and ann.get(path).int_at("revision") == 1

    stock_up(bins)
    expect send_approval(mentor(), suggestion).status() == 200 and stocked() == []
  })
}

test "a pair isn't approved after an edit has changed the speed that it would give" {
  with_server(() => {
    ann = join("ann")
    path = enter(ann, arm())
    stock_up([(12, 2)])
    suggestion = send_wish(ann, path, "10", shafts: elbow_to_claw)

    var edited = arm()
    edited.wheels[0].teeth = 13
    expect send_edit(ann, path, 1, edited).status() == 200
    expect send_approval(mentor(), suggestion).text_at("code") == "design_changed"
    expect stocked() == [(12, 2)]
  })
}

test "when three approvals race for the last pair, one gets it" {
  with_server(() => {
    stock_up([(12, 1), (36, 1)])
    ann = join("ann")
    asked =
      ["10", "100", "10"].map(rpm => send_wish(ann, enter(ann, arm()), rpm, shafts: elbow_to_claw))
    expect tasks.map_index(3, i => send_approval(mentor(), asked[i]).status()).sorted()
      == [200, 409, 409]
    expect stocked() == []
    expect ann.get("/suggestions?status=approved").int_at("items.size") == 1
  })
}

test "when approvals race for one design, each shaft gets one pair" {
  with_server(() => {
    stock_up([(12, 10)])
    ann = join("ann")
    path = enter(ann, arm())
    asked =
      ["claw", "claw", "roller"].map(shaft => send_wish(ann, path, "10", shafts: ("elbow", shaft)))
    expect tasks.map_index(3, i => send_approval(mentor(), asked[i]).status()).sorted()
      == [200, 200, 409]
    expect stocked() == [(12, 6)]
    expect ann.get(path).int_at("design.wheels.size") == 6
  })
}

test "when an approval races a rejection, the gears go only if the approval wins" {
  with_server(() => {
    stock_up([(12, 2)])
    ann = join("ann")
    _ = send_wish(ann, enter(ann, arm()), "10", shafts: elbow_to_claw)
    decisions = ["approve", "reject"]
    statuses = simulate(
      only: [],
      () => tasks.map_index(2, i => mentor().post("/suggestions/1/{decisions[i]}", "").status()),
    )
    expect statuses.sorted() == [200, 409]

    expect (ann.get("/suggestions/1").text_at("status"), stocked())
      == if statuses[0] == 200 { ("approved", []) } else { ("rejected", [(12, 2)]) }
  })
}

test "when an approval races an edit, the pair is in the design or in the cupboard" {
  with_server(() => {
    stock_up([(12, 2)])
    ann = join("ann")
    path = enter(ann, arm())
    suggestion = send_wish(ann, path, "10", shafts: elbow_to_claw)
    unpowered = Design { ..arm(), motors: [] }
    statuses = simulate(only: [], () => tasks.map_index(2, i => {
      if i == 0 {
        send_approval(mentor(), suggestion).status()
      } else {
        send_edit(ann, path, 1, unpowered).status()
      }
    }))

    expect statuses.sorted() == [200, 409]

    expect (ann.get(path).int_at("design.wheels.size"), stocked())
      == if statuses[0] == 200 { (4, []) } else { (2, [(12, 2)]) }
  })
}

test "whatever fails, an approval that's retried takes one pair" {
  set_time_limit(5m)
  with_server(() => {
    stock_up([(12, 5)])
    ann = join("ann")
    path = enter(ann, arm())
    suggestion = send_wish(ann, path, "10", shafts: elbow_to_claw)

    retrying = mentor().with_header("idempotency-key", "k")
    _ = simulate(() => send_approval(retrying, suggestion))
    expect send_approval(retrying, suggestion).status() == 200
    expect stocked() == [(12, 3)] and ann.get(path).int_at("revision") == 2
  })
}

test "approval moves a whole gearbox from the cupboard to the design" {
  with_bench(usual_stock, (ann, path) => {
    suggestion = send_wish(ann, path, "4.8", `"max_stages":3`)
    expect offer(suggestion) == "12:48, 12:60, 12:60 at 6 counterclockwise"
    expect send_edit(ann, path, 1, bench(["cupboard shaft 1"])).int_at("revision") == 2

    expect send_approval(mentor(), suggestion).status() == 200
    expect ann.get(path).int_at("revision") == 3 and stocked() == [(36, 1)]

    shafts = json.decode<Report>(ann.get("{path}/report").body).shafts
    expect shafts.map(shaft => (shaft.name, shaft.state, shaft.speed)) == [
      ("a", :turning, show_speed(clockwise(600))),
      ("b", :turning, show_speed(counterclockwise(6))),
      ("cupboard shaft 1", :idle, none),
      ("cupboard shaft 2", :turning, show_speed(counterclockwise(150))),
      ("cupboard shaft 3", :turning, show_speed(clockwise(30))),
    ]

    wheels = json.decode<Design>(ann.get(path).json_at("design")).wheels
    expect wheels.map(wheel => wheel.teeth) == [12, 48, 12, 60, 12, 60]
    for at, wheel in wheels { expect wheel.name == "cupboard gear {at + 1}" }
  })
}

test "if a gear of any stage has gone, an approval changes nothing" {
  loss = each((12, 2), (48, 0), (60, 1))
  with_bench(usual_stock, (ann, path) => {
    suggestion = send_wish(ann, path, "6", `"max_stages":3`)
    stock_up([loss])
    before = (stocked(), ann.get(path).body)
    expect offer(send_approval(mentor(), suggestion)) == "out_of_stock"
    expect (stocked(), ann.get(path).body) == before
    expect ann.get("/suggestions/1").body == suggestion.body
  })
}

test "when approvals race for a gearbox, one takes all of it and the other none" {
  with_bench(usual_stock, (ann, first) => {
    paths: List<Text> = [first, enter(ann, bench())]
    asked = paths.map(path => send_wish(ann, path, "30", `"max_stages":2`))
    expect asked.all(reply => offer(reply) == "12:48, 12:60 at 30 clockwise, exact")
    before = paths.map(path => ann.get(path).body)

    mentors = [mentor(), join("max", "mentor")]
    replies = simulate(only: [], () => tasks.map_index(2, i => send_approval(mentors[i], asked[i])))
    loser = if replies[0].status() == 200 { 1 } else { 0 }
    expect replies[1 - loser].status() == 200 and offer(replies[loser]) == "out_of_stock"
    expect stocked() == [(12, 1), (36, 1), (60, 1)]
    expect ann.get("/suggestions/{loser + 1}").text_at("status") == "pending"
    expect ann.get(paths[loser]).body == before[loser]
  })
}

test "a gearbox needs room for its new shafts, when it's suggested and when it's approved" {
  with_bench(usual_stock, (ann, path) => {
    spares = List<Name>.filled_by(198, at => "spare {at}")
    expect send_edit(ann, path, 1, bench(spares[..197])).status() == 200
    suggestion = send_wish(ann, path, "6", `"max_stages":3`)
    expect offer(suggestion) == "12:60, 12:60 at 24 clockwise"

    expect send_edit(ann, path, 2, bench(spares)).status() == 200
    before = stocked()
    expect offer(send_approval(mentor(), suggestion)) == "design_full" and stocked() == before
    expect offer(send_wish(ann, path, "6", `"max_stages":3`)) == "12:60 at 120 counterclockwise"
    expect offer(send_wish(ann, path, "6", `"max_stages":3,"direction":"clockwise"`))
      == "design_full"
  })
}
