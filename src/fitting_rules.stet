// What fitting a gearbox does to a design. The claims judge the code by these, so they share none
// of its functions.
part of fitting

// Whether `fitted` is `plan` with the gearbox's shafts, gears and meshes, and no other change.
spec fn is_added(proposed: Proposal, plan: Design, fitted: Design) -> Bool {
  count = proposed.gearbox.stages.size
  fitted.shafts.size == plan.shafts.size + count - 1
    and fitted.wheels.size == plan.wheels.size + 2 * count
    and fitted.links.size == plan.links.size + count
    and plan.shafts.is_prefix_of(fitted.shafts)
    and plan.wheels.is_prefix_of(fitted.wheels)
    and plan.links.is_prefix_of(fitted.links)
    and fitted.name == plan.name
    and fitted.motors == plan.motors
    and every at in 0..count { has_stage(proposed, plan, fitted, at) }
}

// Whether this stage's gears mesh, and sit on the shafts before and after it.
spec fn has_stage(proposed: Proposal, plan: Design, fitted: Design, at: Int) -> Bool {
  pair = proposed.gearbox.stages.get(at) else return false
  driver = fitted.wheels.get(plan.wheels.size + 2 * at) else return false
  driven = fitted.wheels.get(plan.wheels.size + 2 * at + 1) else return false
  from = fitted.shafts.get(plan.shafts.size + at - 1)
  to = fitted.shafts.get(plan.shafts.size + at)
  (if at == 0 { driver.shaft == proposed.wish.from_shaft } else { from == driver.shaft })
    and (if at == proposed.gearbox.stages.size - 1 {
      driven.shaft == proposed.wish.to_shaft
    } else {
      to == driven.shaft
    })
    and driver.kind == :gear
    and driven.kind == :gear
    and driver.teeth == pair.driver_teeth
    and driven.teeth == pair.driven_teeth
    and fitted.links.get(plan.links.size + at)
      == Link { kind: :mesh, a: driver.name, b: driven.name }
}
