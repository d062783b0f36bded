import random
import ./design { Motor }
import ./gearing { Direction }
import ./parts { arm, clockwise, crowded_arm, gearbox_of, one_pair, refusal, wish_for }
import ./proposal { Wish, propose }
import ./ratio { Ratio }
import ./stock { Bin }

test "a fitted pair turns its shaft at the speed that was proposed" {
  proposed = propose(arm(), wish_for("elbow", "claw"), one_pair)
  expect proposed.gearbox == gearbox_of([(12, 36)])
  expect proposed.speed == clockwise(100, 9)

  fitted = fit(proposed, arm())
  expect state_of(fitted, "claw") == :turning(clockwise(100, 9))
  expect state_of(fitted, "elbow") == state_of(arm(), "elbow")
}

test "pairs for two shafts can both be fitted, but not two for one shaft" {
  claw = propose(arm(), wish_for("elbow", "claw"), one_pair)
  roller = propose(arm(), wish_for("elbow", "roller"), one_pair)
  expect fit(roller, fit(claw, arm())).wheels[5].name == "cupboard gear 4"
  expect refusal(() => { _ = fit(claw, fit(claw, arm())) }) == "design_changed"
}

test "a pair isn't fitted once it would give another speed, or none" {
  proposed = propose(arm(), wish_for("elbow", "claw"), one_pair)
  motor = arm().motors[0]
  edited = each(
    Design { ..arm(), motors: [Motor { ..motor, rpm: Ratio(101) }] },
    Design { ..arm(), motors: [Motor { ..motor, direction: :counterclockwise }] },
    Design { ..arm(), motors: [motor, Motor { ..motor, name: "rival", shaft: "elbow" }] },
    Design { ..arm(), motors: [] },
    Design { ..arm(), shafts: ["input", "elbow"] },
    Design { name: "arm", shafts: ["claw"] },
  )
  expect refusal(() => { _ = fit(proposed, edited) }) == "design_changed"
}

test "a pair needs room for both of its wheels, and for its link" {
  (wheels, links) = each((399, 1), (400, 1), (2, 400))
  full = crowded_arm(wheels, links)
  expect refusal(() => { _ = propose(full, wish_for("elbow", "claw"), one_pair) }) == "design_full"

  // The design may also fill up after the pair was proposed.
  proposed = propose(arm(), wish_for("elbow", "claw"), one_pair)
  expect refusal(() => { _ = fit(proposed, full) }) == "design_full"
}

test "a pair can take a design's last places" {
  plan = crowded_arm(398, 399)
  fitted = fit(propose(plan, wish_for("elbow", "claw"), one_pair), plan)
  expect fitted.wheels.size == 400 and fitted.links.size == 400
}

// The elbow turns counterclockwise at 100/3 rpm, and these slow it 100 times.
fn three_stages() -> Proposal {
  Proposal {
    wish: wish_for("elbow", "claw"),
    gearbox: gearbox_of([(12, 48), (12, 60), (12, 60)]),
    speed: clockwise(1, 3),
  }
}

test "a gearbox's shafts and gears take the lowest free numbers, in order" {
  var plan = arm()
  plan.shafts.push("cupboard shaft 2")
  plan.wheels.push(Wheel { name: "cupboard gear 3", shaft: "roller", teeth: 9 })

  fitted = fit(three_stages(), plan)
  expect fitted.shafts == plan.shafts + ["cupboard shaft 1", "cupboard shaft 3"]
  expect fitted.wheels[3..].map(wheel => "{wheel.name}: {wheel.teeth} on {wheel.shaft}") == [
    "cupboard gear 1: 12 on elbow",
    "cupboard gear 2: 48 on cupboard shaft 1",
    "cupboard gear 4: 12 on cupboard shaft 1",
    "cupboard gear 5: 60 on cupboard shaft 3",
    "cupboard gear 6: 12 on cupboard shaft 3",
    "cupboard gear 7: 60 on claw",
  ]
}

test "a gearbox is fitted only if there's room for all of it" {
  (shafts, wheels, links, expected) = each(
    (198, 394, 397, "none"),
    (199, 394, 397, "design_full"),
    (198, 395, 397, "design_full"),
    (198, 394, 398, "design_full"),
  )
  var plan = crowded_arm(wheels, links)
  for at in plan.shafts.size..shafts { plan.shafts.push("spare {at}") }
  expect refusal(() => { _ = fit(three_stages(), plan) }) == expected
}

// It has few shafts and sizes, so that it often has idle parts, loops and jams.
fn small_design(edit rng: random.Rng) -> Design {
  var plan = Design { name: "small", shafts: ["a", "b", "c", "d", "e"] }
  for _ in 0..rng.below(5) {
    rng.shuffle(edit plan.shafts)
    a = add_gear(edit plan, plan.shafts[0], 10 + rng.below(2))
    b = add_gear(edit plan, plan.shafts[1], 10 + rng.below(2))
    plan.links.push(Link { kind: :mesh, a, b })
  }

  for at in 0..=rng.below(2) {
    plan.motors.push(Motor {
      name: "motor {at}",
      shaft: plan.shafts[rng.below(5)],
      rpm: Ratio(1 + rng.below(100)),
      direction: Direction.all[rng.below(2)],
    })
  }

  plan
}

test "a new proposal always fits, and it neither jams a shaft nor changes a speed" (seed: u64) {
  var rng = random.new(seed)
  plan = small_design(edit rng)
  max_stages = 1 + rng.below(3)
  stocked = one_pair.map(bin => Bin { ..bin, count: 3 })
  before = report_on(plan).shafts
  for from in before.filter(shaft => shaft.state == :turning) {
    for to in before.filter(shaft => shaft.state == :idle) {
      proposed = propose(plan, Wish { ..wish_for(from.name, to.name), max_stages }, stocked)
      for at, after in report_on(fit(proposed, plan)).shafts[..before.size] {
        expect after == before[at] or (before[at].state == :idle and after.state == :turning)
      }
    }
  }
}
