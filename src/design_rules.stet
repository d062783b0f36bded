// What a design means, in its own names and kinds. The claims judge the code by these, so they
// share none of its functions, tables or limits.
part of design

pub spec fn Design.wheel_named(self, name: Str) -> Wheel? {
  @wheels.first_where(wheel => wheel.name == name)
}

// ## How a design can turn

// `speeds` has an entry for each shaft, in the design's order.
pub spec fn Design.speed_of(self, shaft: Str, speeds: [Speed?]) -> Speed? {
  try speeds.get(try @shafts.find_where(name => name == shaft))
}

// Whether this kind of link lets the two wheels turn at these speeds. As many teeth pass on one as
// on the other, and only meshing external gears and a crossed belt's pulleys turn opposite ways.
pub spec fn LinkKind.allows(self, a: Wheel, a_speed: Speed, b: Wheel, b_speed: Speed) -> Bool {
  reverses = self == :crossed_belt or (self == :mesh and a.kind == :gear and b.kind == :gear)
  (a_speed.direction != b_speed.direction) == reverses
    and a_speed.rpm.top() * a.teeth * b_speed.rpm.bottom()
      == b_speed.rpm.top() * b.teeth * a_speed.rpm.bottom()
}

pub spec fn Design.suits_link(self, link: Link, speeds: [Speed?]) -> Bool {
  a = @wheel_named(link.a) else return false
  b = @wheel_named(link.b) else return false
  match (@speed_of(a.shaft, speeds), @speed_of(b.shaft, speeds)) {
    (some(a_speed), some(b_speed)) => link.kind.allows(a, a_speed, b, b_speed)
    (none, none) => true
    else => false
  }
}

pub spec fn Design.suits_motor(self, motor: Motor, speeds: [Speed?]) -> Bool {
  speed = @speed_of(motor.shaft, speeds) else return true
  speed.direction == motor.direction and speed.rpm.is_fraction(motor.rpm.top(), motor.rpm.bottom())
}

// Whether the shafts that have a speed here can all turn at it. The others are left out, with their
// motors, and no link may lead to one.
pub spec fn Design.can_turn_at(self, speeds: [Speed?]) -> Bool {
  speeds.size == @shafts.size
    and every link in @links { @suits_link(link, speeds) }
    and every motor in @motors { @suits_motor(motor, speeds) }
}

// ## Which designs are accepted

spec fn are_distinct(names: [Name]) -> Bool {
  every i in 0..names.size {
    every j in 0..i { names[i] != names[j] }
  }
}

spec fn LinkKind.can_join(self, a: Wheel, b: Wheel) -> Bool {
  match self {
    :mesh => (a.kind == :gear and b.kind == :gear) or fits_inside(a, b) or fits_inside(b, a)
    :chain => a.kind == :sprocket and b.kind == :sprocket
    :belt | :crossed_belt => a.kind == :pulley and b.kind == :pulley
  }
}

spec fn fits_inside(gear: Wheel, ring: Wheel) -> Bool {
  gear.kind == :gear and ring.kind == :ring_gear and gear.teeth < ring.teeth
}

spec fn Design.can_build(self, link: Link) -> Bool {
  @wheel_named(link.a) is some(a)
    and @wheel_named(link.b) is some(b)
    and a.shaft != b.shaft
    and link.kind.can_join(a, b)
}

pub spec fn Design.makes_sense(self) -> Bool {
  @shafts.size <= 200
    and @wheels.size <= 400
    and @links.size <= 400
    and @motors.size <= 50
    and are_distinct(@shafts)
    and are_distinct(@wheels.map(wheel => wheel.name))
    and are_distinct(@motors.map(motor => motor.name))
    and every wheel in @wheels { @shafts.has(wheel.shaft) }
    and every motor in @motors { @shafts.has(motor.shaft) }
    and every link in @links { @can_build(link) }
}
