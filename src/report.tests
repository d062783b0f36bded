import random
import ./design { Motor, Name, Wheel }
import ./gearing { Teeth }
import ./parts { arm, clockwise, counterclockwise }

test "every shaft and wheel is listed, and a wheel turns with its shaft" {
  found = report_on(arm())
  expect not found.jammed and found.jams.is_empty()
  expect found.shafts.map(shaft => shaft.state) == [:turning, :turning, :idle, :idle]
  expect found.wheels == [
    Part { name: "pinion", state: :turning, speed: show_speed(clockwise(100)) },
    Part { name: "bull", state: :turning, speed: show_speed(counterclockwise(100, 3)) },
  ]
}

test "a chain beside a gear pair is a locked loop" {
  var plan = arm()
  plan.wheels.push(Wheel { name: "front", shaft: "input", kind: :sprocket, teeth: 10 })
  plan.wheels.push(Wheel { name: "back", shaft: "elbow", kind: :sprocket, teeth: 20 })
  plan.links.push(Link { kind: :chain, a: "front", b: "back" })

  found = report_on(plan)
  expect found.jammed and found.wheels.all(wheel => wheel.state == :jammed and wheel.speed is none)
  expect found.jams == [
    :locked_loop(Loop { shaft: "elbow", links: plan.links, ratio: Ratio(3, 2), reverses: true }),
  ]
}

test "a fight names both motors, and what each demands" {
  var plan = arm()
  plan.motors.push(Motor {
    name: "helper",
    shaft: "elbow",
    rpm: Ratio(33),
    direction: :counterclockwise,
  })

  demands: List<Demand> = [
    Demand { motor: "lift", speed: show_speed(counterclockwise(100, 3)) },
    Demand { motor: "helper", speed: show_speed(counterclockwise(33)) },
  ]

  found = report_on(plan)
  expect found.jammed and found.jams == [:motor_fight(Fight { shaft: "elbow", demands })]
}

// ## A report's size

// The most that a request for a design may hold.
const two_megabytes = 2 << 20

// JSON takes six bytes for each of these characters.
fn longest_name(start: Str) -> Name { start.pad_end(60, fill: '\u{1}') }

// Puts a new gear on each of the two shafts, and meshes them.
fn Design.add_stage(edit self, shafts: (Size, Size), teeth: (Teeth, Teeth)) {
  (a, b) = (longest_name("a{@links.size}"), longest_name("b{@links.size}"))
  @wheels.push(Wheel { name: a, shaft: @shafts[shafts.0], teeth: teeth.0 })
  @wheels.push(Wheel { name: b, shaft: @shafts[shafts.1], teeth: teeth.1 })
  @links.push(Link { kind: :mesh, a, b })
}

fn bare_shafts(count: Size) -> Design {
  Design { name: "large", shafts: List.filled_by(count, at => longest_name("{at}")) }
}

test "a long train that's locked many times over has a report of under 2 MB" {
  var plan = bare_shafts(200)
  for at in 0..199 { plan.add_stage((at, at + 1), (997, 991)) }
  plan.links.grow_to(400, Link { kind: :mesh, a: plan.links[0].a, b: plan.links[198].b })
  expect json.encode(report_on(plan)).size < two_megabytes
}

// Rows of shafts, each row a separate part, with links across each row and motors on it.
fn large_design(edit rng: random.Rng) -> Design {
  var plan = bare_shafts(200)
  stages = [1, 4, 24, 99, 199][rng.below(5)]
  for at in 0..199 {
    if at % (stages + 1) == stages { continue }
    plan.add_stage((at, at + 1), (1 + rng.below(1_000), 1 + rng.below(1_000)))
  }

  rows = copy plan.links
  for _ in 0..rng.below(401 - rows.size) {
    row = rows[rng.below(rows.size / stages) * stages..][..stages]
    (i, j) = (rng.below(stages), rng.below(stages))
    plan.links.push(Link { kind: :mesh, a: row[min(i, j)].a, b: row[max(i, j)].b })
  }

  for at in 0..rng.below(51) {
    shaft = plan.shafts[rng.below(200)]
    plan.motors.push(Motor {
      name: longest_name("{at}"),
      shaft,
      rpm: Ratio(100),
      direction: :clockwise,
    })
  }

  plan
}

test "no design's report is as large as a request for a design may be" (seed: u64) {
  set_time_limit(120s)
  var rng = random.new(seed)
  expect json.encode(report_on(large_design(edit rng))).size < two_megabytes
}
