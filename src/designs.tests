import keys
import tasks
import server/scenarios { kill, start }
import ./club { enter, join, mentor, send_edit, stocked, wish_and_approve, with_bench, with_server }
import ./parts { arm, bench, crowded_arm }
import ./ratio { Ratio }

with scenarios
with Keys, keys.KeyChecks = club.secrets()

test "a design is kept as it was entered, through a restart" {
  with_server(() => {
    ann = join("ann")
    path = enter(ann, arm())
    kill()
    start([])
    expect ann.get(path).json_at("design") == json.encode(arm())
    expect ann.get("/designs").text_at("items.0.name") == "arm"
    expect ann.delete(path).status() == 204 and ann.get(path).status() == 404
  })
}

test "a design that makes no sense isn't saved" {
  with_server(() => {
    ann = join("ann")
    path = enter(ann, arm())
    expect send_edit(ann, path, 1, Design { ..arm(), shafts: [] }).text_at("field")
      == "wheels[0].shaft"
    for (good, bad) in [
      (`"teeth":12`, `"teeth":0`),
      (`"100"`, "0"),
      ("claw", "elbow"),
      ("claw", `\u0000`),
    ] {
      expect ann.post("/designs", json.encode(arm()).replace(good, bad)).status() == 400
    }

    expect ann.get("/designs").int_at("items.size") == 1 and ann.get(path).int_at("revision") == 1
  })
}

test "an edit that leaves out a list is refused, though a new design may leave them all out" {
  with_bench([(12, 3), (60, 2)], (ann, path) => {
    wish_and_approve(ann, path, "120")
    before = ann.get(path)
    for (sent, field) in [
      (`{"name":"new name"}`, "design.shafts"),
      (`{"name":"new name","shafts":["a","b"],"wheels":[],"links":[]}`, "design.motors"),
    ] {
      refusal = ann.put(path, `{"revision":2,"design":` + sent + "}")
      expect refusal.status() == 400 and refusal.text_at("field") == field
    }

    expect ann.get(path).body == before.body and before.int_at("revision") == 2
    expect ann.delete(path).status() == 204 and stocked() == [(12, 3), (60, 2)]
    expect ann.post("/designs", `{"name":"new name"}`).status() == 201
  })
}

// It takes the fields from a saved design, so it also covers any that are added later.
test "whichever fields an edit leaves out or nulls, it names the first and changes nothing" {
  is_null = each(false, true)
  with_server(() => {
    ann = join("ann")
    path = enter(ann, arm())
    before = ann.get(path)
    whole = json.decode<Map<Text, json.RawJson>>(json.encode(arm()))
    fields = whole.keys()
    for subset in 1..(1 << fields.size) {
      var sent = copy whole, missing = List<Text>()
      for at, field in fields {
        if (subset >> at) & 1 == 0 { continue }
        missing.push(field)
        if is_null { sent[field] = json.decode("null") } else { _ = sent.swap_remove(field) }
      }

      refusal = ann.put(path, `{"revision":1,"design":` + json.encode(sent) + "}")
      expect refusal.status() == 400 and refusal.text_at("field") == "design.{missing[0]}"
      expect ann.get(path).body == before.body
    }

    // A list that's sent empty is emptied.
    expect send_edit(ann, path, 1, Design { name: "arm" }).status() == 200
    expect ann.get(path).json_at("design")
      == `{"name":"arm","shafts":[],"wheels":[],"links":[],"motors":[]}`
  })
}

test "an edit is refused for a bad value, a missing list, its revision or its sense, in that order" {
  with_bench([(12, 3), (60, 2)], (ann, path) => {
    toothless = `{"name":"bench","wheels":[{"name":"pinion","shaft":"a","teeth":0}]}`
    unreadable = ann.put(path, `{"revision":1,"design":` + toothless + "}")
    expect unreadable.status() == 400 and unreadable.text_at("field") == "design.wheels[0].teeth"

    partial = ann.put(path, `{"revision":7,"design":{"name":"bench"}}`)
    expect partial.status() == 400 and partial.text_at("field") == "design.shafts"

    only_a_motor = Design { ..bench(), shafts: [] }
    stale = send_edit(ann, path, 7, only_a_motor)
    expect stale.status() == 409 and stale.text_at("code") == "design_changed"

    senseless = send_edit(ann, path, 1, only_a_motor)
    expect senseless.status() == 400 and senseless.text_at("code") == "invalid_design"
    expect senseless.text_at("field") == "motors[0].shaft"
  })
}

test "a wheel has 1 to 1,000 teeth" {
  with_server(() => {
    ann = join("ann")
    for (teeth, status) in [(0, 400), (1, 201), (1_000, 201), (1_001, 400)] {
      body = json.encode(arm()).replace(`"teeth":12`, "\"teeth\":{teeth}")
      expect ann.post("/designs", body).status() == status
    }
  })
}

test "a name has 1 to 60 characters, however many bytes they take" {
  with_server(() => {
    ann = join("ann")
    for name in ["arm", "input", "pinion", "lift"] {
      for (length, status) in [(0, 400), (1, 201), (60, 201), (61, 400)] {
        body = json.encode(arm()).replace(json.quote(name), json.quote("é".repeat(length)))
        expect ann.post("/designs", body).status() == status
      }
    }
  })
}

test "a design that's too large isn't saved, whether it's new or an edit" {
  with_server(() => {
    ann = join("ann")
    path = enter(ann, crowded_arm(400, 400))
    for (field, large) in [("wheels", crowded_arm(401, 1)), ("links", crowded_arm(2, 401))] {
      expect ann.post("/designs", json.encode(large)).text_at("field") == field
      expect send_edit(ann, path, 1, large).text_at("field") == field
    }

    expect ann.get("/designs").int_at("items.size") == 1 and ann.get(path).int_at("revision") == 1
  })
}

test "a mentor can read a design, but only its owner edits it" {
  with_server(() => {
    (path, bo) = (enter(join("ann"), arm()), join("bo"))
    expect mentor().get(path).status() == 200 and bo.get(path).status() == 404
    expect mentor().get("/designs").int_at("items.size") == 1
    expect bo.get("/designs").int_at("items.size") == 0
    for other in [bo, mentor()] {
      expect send_edit(other, path, 1, arm()).status() == 404 and other.delete(path).status() == 404
    }
  })
}

test "of two edits at once, one is saved and the other is told" {
  with_server(() => {
    ann = join("ann")
    path = enter(ann, arm())
    statuses =
      tasks.map_index(2, i => send_edit(ann, path, 1, Design { ..arm(), name: "arm {i}" }).status())
    expect statuses.sorted() == [200, 409]
    expect ann.get(path).text_at("design.name")
      == if statuses[0] == 200 { "arm 0" } else { "arm 1" }
  })
}

test "a student has room for 100 designs" {
  set_time_limit(120s)
  with_server(() => {
    ann = join("ann")
    for _ in 0..100 { _ = enter(ann, Design { name: "sketch" }) }
    expect ann.post("/designs", `{"name":"sketch"}`).text_at("code") == "too_many_designs"
    expect join("bo").post("/designs", `{"name":"sketch"}`).status() == 201
  })
}

test "the report follows the design as it's edited" {
  with_server(() => {
    ann = join("ann")
    path = enter(ann, arm())
    first = ann.get("{path}/report")
    expect first.json_at("jammed") == "false"
    expect first.json_at("shafts.1.speed")
      == `{"rpm":"100/3","about_rpm":33.333333333333336,"direction":"counterclockwise"}`
    expect first.json_at("shafts.2") == `{"name":"claw","state":"idle"}`

    var plan = arm()
    plan.motors.push(design.Motor { ..plan.motors[0], name: "helper", shaft: "elbow" })
    expect send_edit(ann, path, 1, plan).status() == 200
    second = mentor().get("{path}/report")
    expect second.json_at("jammed") == "true" and second.text_at("jams.0.kind") == "motor_fight"
  })
}

test "a speed that's too large for a float is still exact, and has no about_rpm" {
  var plan = Design { name: "step-up", shafts: List.filled_by(104, at => "s{at}") }
  plan.motors.push(Motor { name: "motor", shaft: "s0", rpm: Ratio(1), direction: :clockwise })
  for at in 0..103 {
    plan.wheels.push(Wheel { name: "large {at}", shaft: "s{at}", teeth: 1_000 })
    plan.wheels.push(Wheel { name: "small {at}", shaft: "s{at + 1}", teeth: 1 })
    plan.links.push(Link { kind: :mesh, a: "large {at}", b: "small {at}" })
  }

  with_server(() => {
    ann = join("ann")
    shown = ann.get("{enter(ann, plan)}/report")
    expect shown.text_at("shafts.102.speed.rpm") == "1" + "0".repeat(306)
    expect shown.text_at("shafts.102.speed.direction") == "clockwise"
    expect shown.json_at("shafts.102.speed.about_rpm").to_float() == 1e306
    expect shown.json_at("shafts.103.speed")
      == `{"rpm":"1` + "0".repeat(309) + `","direction":"counterclockwise"}`
  })
}
