// Why the wheels in a report agree with the links between them.
part of report

proof fn turning_gears_are_opposed(plan: Design, shown: Report) {
  require shown.lists_parts_of(plan), plan.can_turn_at(shown.speeds())
  claim every link in plan.links { shown.keeps_gears_opposed(plan, link) }

  prove every at, wheel in plan.wheels {
    shown.wheels[at].exact_speed() == plan.speed_of(wheel.shaft, shown.speeds())
  }
}
