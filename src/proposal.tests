import random
import ./design { Motor }
import ./gearing { Direction }
import ./parts { arm, clockwise, crowded_arm, gearbox_of }

const bins: List<Bin> = [Bin { teeth: 12, count: 1 }, Bin { teeth: 36, count: 1 }]

fn wish_for(from_shaft: Name, to_shaft: Name) -> Wish {
  Wish { from_shaft, to_shaft, target_rpm: Ratio(10) }
}

fn refusal(attempt: fn() fails error.Error) -> Text {
  attempt() catch e { return e.client_code() }
  "none"
}

test "a fitted pair turns its shaft at the speed that was proposed" {
  proposed = propose(arm(), wish_for("elbow", "claw"), bins)
  expect proposed.gearbox == gearbox_of([(12, 36)])
  expect proposed.speed == clockwise(100, 9)

  fitted = proposed.fitted_to(arm())
  expect state_of(fitted, "claw") == :turning(clockwise(100, 9))
  expect state_of(fitted, "elbow") == state_of(arm(), "elbow")
}

test "a pair goes from a turning shaft to an idle one" {
  expect refusal(() => {
    _ = propose(arm(), wish_for(each("roller", "knee"), "claw"), bins)
  }) == "not_turning"

  expect refusal(() => {
    _ = propose(arm(), wish_for("elbow", each("elbow", "input", "knee")), bins)
  }) == "not_idle"

  expect refusal(() => { _ = propose(arm(), wish_for("elbow", "claw"), []) }) == "out_of_stock"
}

test "pairs for two shafts can both be fitted, but not two for one shaft" {
  claw = propose(arm(), wish_for("elbow", "claw"), bins)
  roller = propose(arm(), wish_for("elbow", "roller"), bins)
  expect roller.fitted_to(claw.fitted_to(arm())).wheels[5].name == "cupboard gear 4"
  expect refusal(() => { _ = claw.fitted_to(claw.fitted_to(arm())) }) == "design_changed"
}

test "a pair isn't fitted once it would give another speed, or none" {
  proposed = propose(arm(), wish_for("elbow", "claw"), bins)
  motor = arm().motors[0]
  edited = each(
    Design { ..arm(), motors: [Motor { ..motor, rpm: Ratio(101) }] },
    Design { ..arm(), motors: [Motor { ..motor, direction: :counterclockwise }] },
    Design { ..arm(), motors: [motor, Motor { ..motor, name: "rival", shaft: "elbow" }] },
    Design { ..arm(), motors: [] },
    Design { ..arm(), shafts: ["input", "elbow"] },
    Design { name: "arm", shafts: ["claw"] },
  )
  expect refusal(() => { _ = proposed.fitted_to(edited) }) == "design_changed"
}

test "a pair needs room for both of its wheels, and for its link" {
  (wheels, links) = each((399, 1), (400, 1), (2, 400))
  full = crowded_arm(wheels, links)
  expect refusal(() => { _ = propose(full, wish_for("elbow", "claw"), bins) }) == "design_full"

  // The design may also fill up after the pair was proposed.
  proposed = propose(arm(), wish_for("elbow", "claw"), bins)
  expect refusal(() => { _ = proposed.fitted_to(full) }) == "design_full"
}

test "a pair can take a design's last places" {
  plan = crowded_arm(398, 399)
  fitted = propose(plan, wish_for("elbow", "claw"), bins).fitted_to(plan)
  expect fitted.wheels.size == 400 and fitted.links.size == 400
}

// The elbow turns counterclockwise at 100/3 rpm, and these slow it 100 times.
fn three_stages() -> Proposal {
  Proposal {
    wish: wish_for("elbow", "claw"),
    gearbox: gearbox_of([(12, 48), (12, 60), (12, 60)]),
    speed: clockwise(1, 3),
  }
}

test "a gearbox's shafts and gears take the lowest free numbers, in order" {
  var plan = arm()
  plan.shafts.push("cupboard shaft 2")
  plan.wheels.push(Wheel { name: "cupboard gear 3", shaft: "roller", teeth: 9 })

  fitted = three_stages().fitted_to(plan)
  expect fitted.shafts == plan.shafts + ["cupboard shaft 1", "cupboard shaft 3"]
  expect fitted.wheels[3..].map(wheel => "{wheel.name}: {wheel.teeth} on {wheel.shaft}") == [
    "cupboard gear 1: 12 on elbow",
    "cupboard gear 2: 48 on cupboard shaft 1",
    "cupboard gear 4: 12 on cupboard shaft 1",
    "cupboard gear 5: 60 on cupboard shaft 3",
    "cupboard gear 6: 12 on cupboard shaft 3",
    "cupboard gear 7: 60 on claw",
  ]
}

test "a gearbox is fitted only if there's room for all of it" {
  (shafts, wheels, links, expected) = each(
    (198, 394, 397, "none"),
    (199, 394, 397, "design_full"),
    (198, 395, 397, "design_full"),
    (198, 394, 398, "design_full"),
  )
  var plan = crowded_arm(wheels, links)
  for at in plan.shafts.size..shafts { plan.shafts.push("spare {at}") }
  expect refusal(() => { _ = three_stages().fitted_to(plan) }) == expected
}

// It has few shafts and sizes, so that it often has idle parts, loops and jams.
fn small_design(edit rng: random.Rng) -> Design {
  var plan = Design { name: "small", shafts: ["a", "b", "c", "d", "e"] }
  for _ in 0..rng.below(5) {
    rng.shuffle(edit plan.shafts)
    a = add_gear(edit plan, plan.shafts[0], 10 + rng.below(2))
    b = add_gear(edit plan, plan.shafts[1], 10 + rng.below(2))
    plan.links.push(Link { kind: :mesh, a, b })
  }

  for at in 0..=rng.below(2) {
    plan.motors.push(Motor {
      name: "motor {at}",
      shaft: plan.shafts[rng.below(5)],
      rpm: Ratio(1 + rng.below(100)),
      direction: Direction.all[rng.below(2)],
    })
  }

  plan
}

test "a new proposal always fits, and it neither jams a shaft nor changes a speed" (seed: u64) {
  var rng = random.new(seed)
  plan = small_design(edit rng)
  max_stages = 1 + rng.below(3)
  stocked = bins.map(bin => Bin { ..bin, count: 3 })
  before = report_on(plan).shafts
  for from in before.filter(shaft => shaft.state == :turning) {
    for to in before.filter(shaft => shaft.state == :idle) {
      proposed = propose(plan, Wish { ..wish_for(from.name, to.name), max_stages }, stocked)
      for at, after in report_on(proposed.fitted_to(plan)).shafts[..before.size] {
        expect after == before[at] or (before[at].state == :idle and after.state == :turning)
      }
    }
  }
}

test "a direction is that of the driven shaft, whichever way the driving one turns" {
  (from_shaft, direction, stages) = each(
    ("input", Direction.clockwise, 2),
    ("input", Direction.counterclockwise, 1),
    ("elbow", Direction.clockwise, 1),
    ("elbow", Direction.counterclockwise, 2),
  )
  wish = Wish { ..wish_for(from_shaft, "claw"), max_stages: 3, direction }
  proposed = propose(arm(), wish, [Bin { teeth: 12, count: 6 }])
  expect proposed.speed.direction == direction and proposed.gearbox.stages.size == stages
}

test "a wish gets the first refusal that applies" {
  full = crowded_arm(400, 1)
  empty = List<Bin>()
  many = List.filled_by(61, at => Bin { teeth: at + 1, count: 1 })
  wish = Wish { ..wish_for("elbow", "claw"), max_stages: 2, direction: :counterclockwise }
  for (plan, asked, stocked, code) in [
    (full, Wish { ..wish, from_shaft: "roller", to_shaft: "input" }, many, "not_turning"),
    (full, Wish { ..wish, to_shaft: "input" }, many, "not_idle"),
    (full, wish, many, "too_many_sizes"),
    (full, Wish { ..wish, max_stages: 1 }, empty, "wrong_direction"),
    (full, wish, empty, "design_full"),
    (arm(), wish, bins, "out_of_stock"),
  ] {
    expect refusal(() => { _ = propose(plan, asked, stocked) }) == code
  }
}

// ## A model of choosing
// It tries every way to draw gears from a heap, and follows the rules word for word. The motor
// turns "a" at `motor_rpm`, and speeds are whole numbers, since every size divides 12.

const motor_rpm = 12 * 12 * 12
const model_sizes: List<Int> = [1, 2, 3, 4, 6, 12]

data Drawn { gears: List<Int>, rpm: Int }

// Adds every train that begins with `drawn`, and has at most `stages` more.
fn draw_stages(edit trains: List<Drawn>, drawn: Drawn, heap: [Int], stages: Int) {
  if stages == 0 { return }
  for driver in Set.of(heap) {
    var rest = copy heap
    _ = rest.remove(rest.find(driver) else never)
    for driven in Set.of(rest) {
      var left = copy rest
      _ = left.remove(left.find(driven) else never)
      longer = Drawn { gears: drawn.gears + [driver, driven], rpm: drawn.rpm * driver / driven }
      trains.push(longer)
      draw_stages(edit trains, longer, left, stages - 1)
    }
  }
}

// Returns the gears and their rpm, or the refusal's code, with any rpm that its message gives.
fn model_answer(heap: [Int], room: Int, wish: Wish, target: Int, percent: Int?) -> Text {
  allowed = [1, 2, 3].filter(stages => stages <= (wish.max_stages else 1)).filter(stages => {
    turns: Direction = if stages == 2 { :clockwise } else { :counterclockwise }
    wish.direction is none or wish.direction == turns
  })

  if allowed.is_empty() { return "wrong_direction" }
  if allowed.all(stages => stages > room) { return "design_full" }

  var trains = List<Drawn>()
  draw_stages(edit trains, Drawn { gears: [], rpm: motor_rpm }, heap, wish.max_stages else 1)
  trains.retain(train => allowed.has(train.gears.size / 2) and train.gears.size / 2 <= room)
  overall = nearest_of(trains, target) else return "out_of_stock"
  limit = percent else return "{overall.gears} at {overall.rpm}"

  trains.retain(train => (train.rpm - target).abs() * 100 <= limit * target)
  fewest = trains.map(train => train.gears.size).min() else return "out_of_reach at {overall.rpm}"
  best = nearest_of(trains.filter(train => train.gears.size == fewest), target) else never
  "{best.gears} at {best.rpm}"
}

fn nearest_of(trains: [Drawn], target: Int) -> Drawn? {
  trains.min_by(train => {
    ((train.rpm - target).abs(), train.gears.size, train.rpm, train.gears.sum(), train.gears[..])
  })
}

fn real_answer(heap: [Int], room: Int, wish: Wish) -> Text {
  var plan = Design { name: "model", shafts: ["a", "b"] }
  plan.motors.push(Motor { name: "m", shaft: "a", rpm: Ratio(motor_rpm), direction: :clockwise })
  plan.wheels = List.filled_by(400 - 2 * room, at => Wheel { name: "{at}", shaft: "a", teeth: 1 })

  stocked = model_sizes.map(teeth => Bin { teeth, count: heap.count(gear => gear == teeth) })
  proposed = propose(plan, wish, stocked) catch e {
    (_, some(rpm)) = e.public_message().cut_text("the nearest is ") else return e.client_code()
    return "{e.client_code()} at {rpm.trim_suffix(" rpm")}"
  }

  "{proposed.gearbox.gears()} at {proposed.speed.rpm}"
}

test "a proposal is the one that the rules pick from every possible train" (seed: u64) {
  var rng = random.new(seed)
  for _ in 0..10 {
    heap = List.filled_by(rng.below(10), _ => model_sizes[rng.below(6)])
    room = [0, 1, 2, 3, 3, 3, 3, 3][rng.below(8)]

    // Round targets give the most ties.
    target = (1 + rng.below(30)) * [1, 6, 36, 144, 864][rng.below(5)]
    percent = [0, 5, 20, 25, 50, 100].get(rng.below(12))
    wish = Wish {
      from_shaft: "a",
      to_shaft: "b",
      target_rpm: Ratio(target),
      max_stages: [none, some(1), some(2), some(3), some(3)][rng.below(5)],
      direction: Direction.all.get(rng.below(4)),
      tolerance_percent: if percent is some(n) { Tolerance.read("{n}") } else { none },
    }

    expect real_answer(heap, room, wish) == model_answer(heap, room, wish, target, percent)
  }
}
