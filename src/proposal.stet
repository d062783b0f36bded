// Proposes a gear pair that drives an idle shaft from a turning one, and fits it to the design.
part proofs/proposal

import error
import json { Json }
import sql { Row }
import ./analysis { State }
import ./design { Design, Link, Name, Wheel }
import ./gearbox { Gearbox, StageCount }
import ./gearing { Speed, Teeth }
import ./ratio { Ratio }
import ./report { report_on }
import ./search
import ./stock { Bin }

// The target has no direction, since one pair of external gears always reverses it.
pub data Wish { from_shaft: Name, to_shaft: Name, target_rpm: Ratio }
pub Wish is Json, Row

// `speed` is what the gearbox gives the driven shaft.
pub data Proposal { wish: Wish, gearbox: Gearbox, speed: Speed }
pub Proposal is Row

// Whether the gearbox gives the promised speed, and no pair in stock gives one nearer to the
// target.
spec fn Proposal.is_best(self, driving: Speed, bins: [Bin]) -> Bool {
  @gearbox.gives(driving, @speed) and every other: Gearbox {
    every other_speed: Speed {
      if other.stages.size == 1 and other.is_in_stock(bins) and other.gives(driving, other_speed) {
        @speed.rpm.is_as_near(other_speed.rpm, @wish.target_rpm)
      }
    }
  }
}

pub fn propose(plan: Design, wish: Wish, bins: [Bin]) -> Proposal {
  claim if succeeds { result.gearbox.is_in_stock(bins) and result.wish == wish }

  claim if succeeds and report_on(plan) returns shown {
    shown.state_of(wish.from_shaft) is some(:turning(driving)) and result.is_best(driving, bins)
  }

  // A wish is refused only if it can't be met.
  claim if report_on(plan) returns shown {
    succeeds
      == (shown.state_of(wish.from_shaft) is some(:turning(_))
        and shown.state_of(wish.to_shaft) == :idle
        and plan.wheels.size <= 398
        and plan.links.size <= 399
        and any pair: Gearbox { pair.stages.size == 1 and pair.is_in_stock(bins) })
  }

  :turning(driving) = state_of(plan, wish.from_shaft)
    else fail error.conflict("from_shaft has to be a shaft that's turning", code: "not_turning")
  if state_of(plan, wish.to_shaft) != :idle {
    fail error.conflict("to_shaft has to be a shaft that's idle", code: "not_idle")
  }

  check_room(plan, 1)
  wanted = wish.target_rpm.over(driving.rpm)
  gearbox = search.nearest_gearbox(bins, 1, wanted)
    else fail error.conflict("the cupboard has no pair of gears", code: "out_of_stock")
  Proposal { wish, gearbox, speed: gearbox.output(driving) }
}

// Whether `fitted` is `plan` with the gearbox's shafts, gears and meshes, and no other change.
spec fn Proposal.is_added(self, plan: Design, fitted: Design) -> Bool {
  count = @gearbox.stages.size
  fitted.shafts.size == plan.shafts.size + count - 1
    and fitted.wheels.size == plan.wheels.size + 2 * count
    and fitted.links.size == plan.links.size + count
    and plan.shafts.is_prefix_of(fitted.shafts)
    and plan.wheels.is_prefix_of(fitted.wheels)
    and plan.links.is_prefix_of(fitted.links)
    and fitted.name == plan.name
    and fitted.motors == plan.motors
    and every at in 0..count { @has_stage(plan, fitted, at) }
}

// Whether this stage's gears mesh, and sit on the shafts before and after it.
spec fn Proposal.has_stage(self, plan: Design, fitted: Design, at: Int) -> Bool {
  pair = @gearbox.stages.get(at) else return false
  driver = fitted.wheels.get(plan.wheels.size + 2 * at) else return false
  driven = fitted.wheels.get(plan.wheels.size + 2 * at + 1) else return false
  from = fitted.shafts.get(plan.shafts.size + at - 1)
  to = fitted.shafts.get(plan.shafts.size + at)
  (if at == 0 { driver.shaft == @wish.from_shaft } else { from == driver.shaft })
    and (if at == @gearbox.stages.size - 1 {
      driven.shaft == @wish.to_shaft
    } else {
      to == driven.shaft
    })
    and driver.kind == :gear
    and driven.kind == :gear
    and driver.teeth == pair.driver_teeth
    and driven.teeth == pair.driven_teeth
    and fitted.links.get(plan.links.size + at)
      == Link { kind: :mesh, a: driver.name, b: driven.name }
}

// Returns the design with the gearbox in it. It may have been edited since that was proposed, so
// this fails with 409 unless the gearbox is still needed, and still gives the speed that was
// promised.
pub fn Proposal.fitted_to(self, plan: Design) -> Design {
  claim if succeeds { @is_added(plan, result) and result.makes_sense() }
  claim if succeeds and report_on(result) returns shown {
    shown.state_of(@wish.to_shaft) is some(:turning(speed)) and speed.is_same(@speed)
  }

  if not plan.shafts.has(@wish.from_shaft) or state_of(plan, @wish.to_shaft) != :idle {
    fail outdated()
  }

  check_room(plan, @gearbox.stages.size)
  var fitted = plan, from = @wish.from_shaft
  for at, pair in @gearbox.stages {
    to = if at == @gearbox.stages.size - 1 { @wish.to_shaft } else { add_shaft(edit fitted) }
    a = add_gear(edit fitted, from, pair.driver_teeth)
    b = add_gear(edit fitted, to, pair.driven_teeth)
    fitted.links.push(Link { kind: :mesh, a, b })
    from = to
  }

  :turning(speed) = state_of(fitted, @wish.to_shaft) else fail outdated()
  if not speed.matches(@speed) { fail outdated() }
  fitted
}

fn check_room(plan: Design, stages: StageCount) {
  if not plan.has_room_for(stages) {
    fail error.conflict("the design has no room for another pair", code: "design_full")
  }
}

fn outdated() -> error.Error {
  error.conflict("the design has changed, and this pair no longer suits it", code: "design_changed")
}

// Returns none if the design has no such shaft.
fn state_of(plan: Design, shaft: Name) -> State? {
  claim if report_on(plan) returns shown { succeeds and result == shown.state_of(shaft) }

  at = try plan.shafts.find(shaft)
  analysis.analyze(plan.to_train()).states[at]
}

// Returns the new shaft's name.
fn add_shaft(edit plan: Design) -> Name {
  name = free_name("shaft", plan.shafts)
  plan.shafts.push(name)
  name
}

// Returns the new gear's name.
fn add_gear(edit plan: Design, shaft: Name, teeth: Teeth) -> Name {
  name = free_name("gear", plan.wheels.map(wheel => wheel.name))
  plan.wheels.push(Wheel { name, shaft, kind: :gear, teeth })
  name
}

// Returns a name such as "cupboard gear 1", with the lowest number that isn't taken.
fn free_name(kind: Str, names: [Name]) -> Name {
  taken = Set.of(names)
  var number = 1
  while taken.has(numbered(kind, number)) { number += 1 }
  numbered(kind, number)
}

fn numbered(kind: Str, number: Int) -> Name { "cupboard {kind} {number}" }
