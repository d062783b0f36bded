import ./parts { arm, clockwise, crowded_arm, mesh, train_of }

fn Design.complaint(self) -> Text {
  _ = @to_train() catch e { return e.public_message() }
  "none"
}

test "a design's parts are numbered in order" {
  expect arm().to_train() == train_of(4, [mesh((0, 12), (1, 36))], [(0, clockwise(100))])
}

fn complaint_after(change: fn(edit Design)) -> Text {
  var changed = arm()
  change(edit changed)
  changed.complaint()
}

test "a name has to be unique, and has to name something" {
  expect complaint_after(draft => draft.shafts.push("claw"))
    == "shafts[4]: that name is already used"
  expect complaint_after(draft => draft.wheels[1].name = "pinion")
    == "wheels[1]: that name is already used"
  expect complaint_after(draft => draft.motors.push(draft.motors[0]))
    == "motors[1]: that name is already used"
  expect complaint_after(draft => draft.wheels[1].shaft = "knee")
    == "wheels[1].shaft: there's no such shaft"
  expect complaint_after(draft => draft.motors[0].shaft = "knee")
    == "motors[0].shaft: there's no such shaft"
  expect complaint_after(draft => draft.links[0].a = "cog") == "links[0].a: there's no such wheel"
  expect complaint_after(draft => draft.links[0].b = "cog") == "links[0].b: there's no such wheel"
}

test "a link has to be one that could be built" {
  expect complaint_after(draft => draft.wheels[1].shaft = "input")
    == "links[0]: both wheels are on one shaft"
  expect complaint_after(draft => draft.links[0].kind = :chain)
    == "links[0]: a chain can't join a gear to a gear"
  expect complaint_after(draft => draft.wheels[0].kind = :ring_gear)
    == "links[0]: a ring gear needs more teeth than the gear inside it"
  expect complaint_after(draft => draft.wheels[0] = Wheel {
    ..draft.wheels[0],
    kind: :ring_gear,
    teeth: 36,
  }) == "links[0]: a ring gear needs more teeth than the gear inside it"
}

test "each kind of link joins its own kind of wheel" {
  cases: List<(LinkKind, WheelKind, WheelKind, Coupling)> = [
    (:mesh, :gear, :ring_gear, :internal_mesh),
    (:chain, :sprocket, :sprocket, :chain),
    (:belt, :pulley, :pulley, :belt),
    (:crossed_belt, :pulley, :pulley, :crossed_belt),
  ]
  (a, b) = each(("pinion", "bull"), ("bull", "pinion"))
  for (kind, small, large, coupling) in cases {
    var changed = arm()
    changed.links = [Link { kind, a, b }]
    changed.wheels[0].kind = small
    changed.wheels[1].kind = large
    expect changed.to_train().links[0].coupling == coupling
  }
}

test "a design's size is limited" {
  expect Design { name: "long", shafts: List.filled_by(200, i => "{i}") }.complaint() == "none"
  expect Design { name: "long", shafts: List.filled_by(201, i => "{i}") }.complaint()
    == "shafts: a design can have at most 200"
}

test "a design has up to 400 wheels and 400 links" {
  expect crowded_arm(400, 400).complaint() == "none"
  expect crowded_arm(401, 400).complaint() == "wheels: a design can have at most 400"
  expect crowded_arm(400, 401).complaint() == "links: a design can have at most 400"
}

fn arm_with_motors(count: Size) -> Design {
  Design { ..arm(), motors: List.filled_by(count, at => Motor { ..arm().motors[0], name: "{at}" }) }
}

test "a design has up to 50 motors" {
  expect arm_with_motors(50).complaint() == "none"
  expect arm_with_motors(51).complaint() == "motors: a design can have at most 50"
}
