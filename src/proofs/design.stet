// Why a design and its numbered train can turn at the same speeds.
part of design

spec fn is_index(places: Map<Text, Size>, names: [Name]) -> Bool {
  every at, name in names { places.get(name) == at }
    and every name, at in places { at < names.size and names[at] == name }
}

spec fn Design.is_end(self, wheel: Wheel, end: End) -> Bool {
  @shafts.find_where(name => name == wheel.shaft) == end.shaft and end.teeth == wheel.teeth
}

spec fn is_coupling(kind: LinkKind, a: Wheel, b: Wheel, coupling: Coupling) -> Bool {
  (coupling == :external_mesh) == (kind == :mesh and a.kind == :gear and b.kind == :gear)
    and (coupling == :crossed_belt) == (kind == :crossed_belt)
}

spec fn Design.is_link(self, link: Link, numbered: train.Link) -> Bool {
  @wheel_named(link.a) is some(a)
    and @wheel_named(link.b) is some(b)
    and @is_end(a, numbered.a)
    and @is_end(b, numbered.b)
    and is_coupling(link.kind, a, b, numbered.coupling)
}

spec fn Design.is_motor(self, motor: Motor, numbered: train.Motor) -> Bool {
  @shafts.find_where(name => name == motor.shaft) == numbered.shaft
    and numbered.speed.rpm == motor.rpm
    and numbered.speed.direction == motor.direction
}

pub spec fn Design.is_numbered_as(self, numbered: Train) -> Bool {
  numbered.shaft_count == @shafts.size
    and numbered.links.size == @links.size
    and numbered.motors.size == @motors.size
    and every at in 0..@links.size { @is_link(@links[at], numbered.links[at]) }
    and every at in 0..@motors.size { @is_motor(@motors[at], numbered.motors[at]) }
}

proof fn numbering_keeps_motion(plan: Design, numbered: Train) {
  require plan.is_numbered_as(numbered)
  claim every speeds: List<Speed?> { plan.can_turn_at(speeds) == numbered.can_turn_at(speeds) }
}

pub proof fn numbering_keeps_motors(plan: Design, numbered: Train) {
  require plan.is_numbered_as(numbered)
  claim every speeds: List<Speed?> {
    if speeds.size == plan.shafts.size
        and every motor in plan.motors { plan.speed_of(motor.shaft, speeds) is none } {
      every motor in numbered.motors { speeds[motor.shaft] is none }
    }
  }
}

// Adding parts at the ends of a design's lists doesn't renumber the others.
pub proof fn numbering_keeps_old_parts(
  plan: Design,
  grown: Design,
  numbered: Train,
  renumbered: Train,
) {
  require plan.is_numbered_as(numbered), grown.is_numbered_as(renumbered)
  require plan.shafts.is_prefix_of(grown.shafts), plan.wheels.is_prefix_of(grown.wheels)
  require plan.links.is_prefix_of(grown.links), plan.motors == grown.motors
  claim numbered.links.size <= renumbered.links.size
  claim every at, link in numbered.links { link.is_like(renumbered.links[at]) }
  claim numbered.motors == renumbered.motors
}

// A link's ends are numbered by the shafts of the wheels that it names.
pub proof fn numbering_finds_ends(plan: Design, numbered: Train, link: Size, a: Size, b: Size) {
  require plan.is_numbered_as(numbered), plan.makes_sense()
  require link < plan.links.size, a < plan.wheels.size, b < plan.wheels.size
  require plan.links[link].a == plan.wheels[a].name, plan.links[link].b == plan.wheels[b].name
  claim plan.shafts.find(plan.wheels[a].shaft) == numbered.links[link].a.shaft
  claim plan.shafts.find(plan.wheels[b].shaft) == numbered.links[link].b.shaft
}
