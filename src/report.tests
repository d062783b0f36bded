import ./design { Motor, Wheel }
import ./parts { arm, clockwise, counterclockwise }

test "every shaft and wheel is listed, and a wheel turns with its shaft" {
  found = report_on(arm())
  expect not found.jammed and found.jams.is_empty()
  expect found.shafts.map(shaft => shaft.state) == [:turning, :turning, :idle, :idle]
  expect found.wheels == [
    Part { name: "pinion", state: :turning, speed: show_speed(clockwise(100)) },
    Part { name: "bull", state: :turning, speed: show_speed(counterclockwise(100, 3)) },
  ]
}

test "a chain beside a gear pair is a locked loop" {
  var plan = arm()
  plan.wheels.push(Wheel { name: "front", shaft: "input", kind: :sprocket, teeth: 10 })
  plan.wheels.push(Wheel { name: "back", shaft: "elbow", kind: :sprocket, teeth: 20 })
  plan.links.push(Link { kind: :chain, a: "front", b: "back" })

  found = report_on(plan)
  expect found.jammed and found.wheels.all(wheel => wheel.state == :jammed and wheel.speed is none)
  expect found.jams == [
    :locked_loop(Loop { shaft: "elbow", links: plan.links, ratio: Ratio(3, 2), reverses: true }),
  ]
}

test "a fight names both motors, and what each demands" {
  var plan = arm()
  plan.motors.push(Motor {
    name: "helper",
    shaft: "elbow",
    rpm: Ratio(33),
    direction: :counterclockwise,
  })

  demands: List<Demand> = [
    Demand { motor: "lift", speed: show_speed(counterclockwise(100, 3)) },
    Demand { motor: "helper", speed: show_speed(counterclockwise(33)) },
  ]

  found = report_on(plan)
  expect found.jammed and found.jams == [:motor_fight(Fight { shaft: "elbow", demands })]
}
