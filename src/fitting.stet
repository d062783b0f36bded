// Fits a proposed gearbox to a design, by adding its shafts, gears and meshes.
part fitting_rules, proofs/fitting

import error
import ./analysis { State }
import ./design { Design, Link, Name, Wheel, no_room }
import ./gearing { Teeth }
import ./proposal { Proposal }
import ./report { report_on, state_of }
import ./train { Train }

// Returns the design with the gearbox in it. It may have been edited since that was proposed, so
// this fails with 409 unless the gearbox is still needed, and still gives the speed that was
// promised.
pub fn fit(proposed: Proposal, plan: Design) -> Design {
  claim if succeeds { is_added(proposed, plan, result) and result.makes_sense() }
  claim if succeeds and report_on(result) returns shown {
    shown.state_of(proposed.wish.to_shaft) is some(:turning(speed))
      and speed.is_same(proposed.speed)
  }

  // Every shaft that was turning turns as before.
  claim if succeeds and report_on(plan) returns before and report_on(result) returns after {
    every at, shaft in before.shafts {
      if shaft.read() is some(:turning(speed)) {
        after.shafts[at].read() is some(:turning(now)) and now.is_same(speed)
      }
    }
  } by {
    spec old_train = plan.to_train()
    spec new_train = result.to_train()
    fitting_keeps_speeds(
      proposed,
      plan,
      result,
      old_train,
      new_train,
      analysis.analyze(old_train).states,
      analysis.analyze(new_train).states,
    )
  }

  Proposal { wish, gearbox, speed: promised } = proposed
  if not plan.shafts.has(wish.from_shaft) or state_of(plan, wish.to_shaft) != :idle {
    fail outdated()
  }

  if not plan.has_room_for(gearbox.stages.size) { fail no_room(gearbox.stages.size) }

  var fitted = plan, from = wish.from_shaft
  for at, pair in gearbox.stages {
    to = if at == gearbox.stages.size - 1 { wish.to_shaft } else { add_shaft(edit fitted) }
    a = add_gear(edit fitted, from, pair.driver_teeth)
    b = add_gear(edit fitted, to, pair.driven_teeth)
    fitted.links.push(Link { kind: :mesh, a, b })
    from = to
  }

  :turning(speed) = state_of(fitted, wish.to_shaft) else fail outdated()
  if not speed.matches(promised) { fail outdated() }
  fitted
}

fn outdated() -> error.Error {
  error.conflict("the design has changed, and this pair no longer suits it", code: "design_changed")
}

// Returns the new shaft's name.
fn add_shaft(edit plan: Design) -> Name {
  name = free_name("shaft", plan.shafts)
  plan.shafts.push(name)
  name
}

// Returns the new gear's name.
fn add_gear(edit plan: Design, shaft: Name, teeth: Teeth) -> Name {
  name = free_name("gear", plan.wheels.map(wheel => wheel.name))
  plan.wheels.push(Wheel { name, shaft, kind: :gear, teeth })
  name
}

// Returns a name such as "cupboard gear 1", with the lowest number that isn't taken.
fn free_name(kind: Str, names: [Name]) -> Name {
  taken = Set.of(names)
  var number = 1
  while taken.has(cupboard_name(kind, number)) { number += 1 }
  cupboard_name(kind, number)
}

fn cupboard_name(kind: Str, number: Int) -> Name { "cupboard {kind} {number}" }
