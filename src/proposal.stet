// Proposes a gear pair that drives an idle shaft from a turning one, and fits it to the design.
part proofs/proposal

import error
import json { Json }
import sql { Row }
import ./analysis { State }
import ./design { Design, Link, Name, Wheel }
import ./gearing { Coupling, Speed, Teeth }
import ./ratio { Ratio }
import ./report { report_on }
import ./stock { Bin, Pair }

// The target has no direction, since one pair of external gears always reverses it.
pub data Wish { from_shaft: Name, to_shaft: Name, target_rpm: Ratio }
pub Wish is Json, Row

// `speed` is what the pair gives the driven shaft.
pub data Proposal { wish: Wish, pair: Pair, speed: Speed }
pub Proposal is Row

spec fn gives(pair: Pair, driving: Speed, driven: Speed) -> Bool {
  Coupling.external_mesh.allows(driving, pair.driver_teeth, driven, pair.driven_teeth)
}

// Whether the pair gives the promised speed, and no pair in stock gives one nearer to the target.
spec fn Proposal.is_best(self, driving: Speed, bins: [Bin]) -> Bool {
  gives(@pair, driving, @speed) and every other: Pair {
    every other_speed: Speed {
      if other.is_in_stock(bins) and gives(other, driving, other_speed) {
        @speed.rpm.is_as_near(other_speed.rpm, @wish.target_rpm)
      }
    }
  }
}

pub fn propose(plan: Design, wish: Wish, bins: [Bin]) -> Proposal {
  claim if succeeds { result.pair.is_in_stock(bins) and result.wish == wish }
  claim if succeeds and report_on(plan) returns shown {
    shown.state_of(wish.from_shaft) is some(:turning(driving)) and result.is_best(driving, bins)
  }

  // A wish is refused only if it can't be met.
  claim if report_on(plan) returns shown {
    succeeds
      == (shown.state_of(wish.from_shaft) is some(:turning(_))
        and shown.state_of(wish.to_shaft) == :idle
        and plan.wheels.size <= 398
        and plan.links.size <= 399
        and any pair: Pair { pair.is_in_stock(bins) })
  }

  :turning(driving) = state_of(plan, wish.from_shaft)
    else fail error.conflict("from_shaft has to be a shaft that's turning", code: "not_turning")
  if state_of(plan, wish.to_shaft) != :idle {
    fail error.conflict("to_shaft has to be a shaft that's idle", code: "not_idle")
  }

  check_room(plan)
  wanted = wish.target_rpm.over(driving.rpm)
  pair = stock.nearest_pair(bins, wanted)
    else fail error.conflict("the cupboard has no pair of gears", code: "out_of_stock")
  speed = driving.through(:external_mesh, pair.driver_teeth, pair.driven_teeth)
  proof nearest_ratio_gives_nearest_speed(Proposal { wish, pair, speed }, driving, wanted, bins)
  Proposal { wish, pair, speed }
}

// Whether `fitted` is `plan` with the pair's two gears, meshing, and no other change.
spec fn Proposal.is_added(self, plan: Design, fitted: Design) -> Bool {
  if fitted.wheels.size != plan.wheels.size + 2 { return false }
  driver = fitted.wheels[plan.wheels.size]
  driven = fitted.wheels[plan.wheels.size + 1]
  driver == Wheel {
    name: driver.name,
    shaft: @wish.from_shaft,
    kind: :gear,
    teeth: @pair.driver_teeth,
  }
    and driven
      == Wheel { name: driven.name, shaft: @wish.to_shaft, kind: :gear, teeth: @pair.driven_teeth }
    and fitted.wheels == plan.wheels + [driver, driven]
    and fitted.links == plan.links + [Link { kind: :mesh, a: driver.name, b: driven.name }]
    and fitted == Design { ..plan, wheels: fitted.wheels, links: fitted.links }
}

// Returns the design with the pair in it. It may have been edited since the pair was proposed, so
// this fails with 409 unless the pair is still needed, and still gives the speed that was promised.
pub fn Proposal.fitted_to(self, plan: Design) -> Design {
  claim if succeeds { @is_added(plan, result) and result.makes_sense() }
  claim if succeeds and report_on(result) returns shown {
    shown.state_of(@wish.to_shaft) is some(:turning(speed)) and speed.is_same(@speed)
  }

  if not plan.shafts.has(@wish.from_shaft) or state_of(plan, @wish.to_shaft) != :idle {
    fail outdated()
  }

  check_room(plan)
  var fitted = plan
  a = add_gear(edit fitted, @wish.from_shaft, @pair.driver_teeth)
  b = add_gear(edit fitted, @wish.to_shaft, @pair.driven_teeth)
  fitted.links.push(Link { kind: :mesh, a, b })

  :turning(speed) = state_of(fitted, @wish.to_shaft) else fail outdated()
  if not speed.matches(@speed) { fail outdated() }
  fitted
}

fn check_room(plan: Design) {
  if not plan.has_room_for_pair() {
    fail error.conflict("the design has no room for another pair", code: "design_full")
  }
}

fn outdated() -> error.Error {
  error.conflict("the design has changed, and this pair no longer suits it", code: "design_changed")
}

// Returns none if the design has no such shaft.
fn state_of(plan: Design, shaft: Name) -> State? {
  claim if report_on(plan) returns shown { succeeds and result == shown.state_of(shaft) }

  at = try plan.shafts.find(shaft)
  analysis.analyze(plan.to_train()).states[at]
}

// Returns the new gear's name, which no other wheel has.
fn add_gear(edit plan: Design, shaft: Name, teeth: Teeth) -> Name {
  taken = Set.of(plan.wheels.map(wheel => wheel.name))
  var number = 1
  while taken.has(gear_name(number)) { number += 1 }

  name = gear_name(number)
  plan.wheels.push(Wheel { name, shaft, kind: :gear, teeth })
  name
}

fn gear_name(number: Int) -> Name { "cupboard gear {number}" }
