// A design's moving parts, numbered from 0, and how motion spreads through them.
part proofs/train

import ./gearing { Coupling, Speed, Teeth }
import ./ratio { Ratio, equal_fractions }

// A wheel at one end of a link.
pub data End { shaft: Size, teeth: Teeth }

// A link passes motion either way.
pub data Link { coupling: Coupling, a: End, b: End }

pub spec fn Link.allows(self, a: Speed, b: Speed) -> Bool {
  @coupling.allows(a, @a.teeth, b, @b.teeth)
}

// Whether the two links make the same demands of the same shafts.
pub spec fn Link.is_like(self, other: Link) -> Bool {
  @a == other.a
    and @b == other.b
    and (@coupling is :external_mesh | :crossed_belt)
      == (other.coupling is :external_mesh | :crossed_belt)
}

// Either both ends turn, at speeds that it allows, or neither is meant to.
pub spec fn Link.can_turn_at(self, a: Speed?, b: Speed?) -> Bool {
  match (a, b) {
    (some(a_speed), some(b_speed)) => @allows(a_speed, b_speed)
    (none, none) => true
    else => false
  }
}

pub data Motor { shaft: Size, speed: Speed }

pub data Train { shaft_count: Size, links: List<Link>, motors: List<Motor> }
  where every link in links { link.a.shaft < shaft_count and link.b.shaft < shaft_count }
    and every motor in motors { motor.shaft < shaft_count }

// Whether the shafts that have a speed here can all turn at it. The others are left out, with their
// motors, and no link may lead to one. So this asks about the whole train, or a separate part of
// it.
pub spec fn Train.can_turn_at(self, speeds: [Speed?]) -> Bool {
  speeds.size == @shaft_count
    and every link in @links { link.can_turn_at(speeds[link.a.shaft], speeds[link.b.shaft]) }
    and every motor in @motors {
      if speeds[motor.shaft] is some(speed) { speed.is_same(motor.speed) }
    }
}

// What the first path to reach a shaft demands of it.
pub data Motion {
  speed: Speed,
  origin: Size,      // The shaft where the path starts. Shafts that are joined share one.
  motor: Size?,      // The motor that turns the origin, or none if it was turned by hand.
  path: List<Size>,  // The links that lead here from the origin.
}

pub spec fn Motion.source(self) -> (Size, Size?) { (@origin, @motor) }

// Whether this is the shaft's speed in `speeds`, or else both it and its origin are left out.
// Motion by hand is only right in proportion.
pub spec fn Motion.predicts(self, speeds: [Speed?], shaft: Size) -> Bool {
  if shaft >= speeds.size or @origin >= speeds.size { return false }
  actual = speeds[shaft] else return speeds[@origin] is none
  start = speeds[@origin] else return false
  if @motor is not none { return actual.is_same(@speed) }
  is_multiple(actual, @speed, start.rpm.top(), start.rpm.bottom(), start.direction != :clockwise)
}

// Whether the motor that this names, if any, is on its origin.
pub spec fn Motion.starts_at_its_motor(self, motors: [Motor]) -> Bool {
  if @motor is some(at) { at < motors.size and motors[at].shaft == @origin }
}

spec fn is_multiple(speed: Speed, of: Speed, top: Int, bottom: Int, reverses: Bool) -> Bool {
  speed.rpm.is_fraction(of.rpm.top() * top, of.rpm.bottom() * bottom)
    and (speed.direction != of.direction) == reverses
}

// Follows the motion outward from the motors, and returns it for each shaft. Shafts that no motor
// reaches are turned by hand, at 1 rpm, so that their loops get checked too.
pub fn Train.follow(self) -> List<Motion> {
  claim result.size == @shaft_count
  claim every link in @links {
    result[link.a.shaft].source() == result[link.b.shaft].source()
  }

  claim every motor in @motors { result[motor.shaft].motor is not none }
  claim every motion in result { motion.starts_at_its_motor(@motors) }
  claim every speeds: List<Speed?> {
    if @can_turn_at(speeds) {
      every shaft, motion in result { motion.predicts(speeds, shaft) }
    }
  }

  var reached = List<Motion?>.filled(@shaft_count, none)
  spec var source: (Size, Size?) = (0, 0)
  while @next_shaft(reached) is some((shaft, motion)) {
    invariant every link in @links {
      spreads_from(source, reached[link.a.shaft], reached[link.b.shaft])
    }

    // Nothing is turned by hand until every motor has been reached.
    invariant every motor in @motors {
      if reached[motor.shaft] is some(found) {
        found.motor is not none
      } else {
        source.1 is not none
      }
    }

    invariant every found in reached {
      if found is some(known) { known.starts_at_its_motor(@motors) }
    }

    invariant every speeds: List<Speed?> {
      if @can_turn_at(speeds) { all_predict(reached, speeds) }
    }

    spec source = motion.source()
    reached[shaft] = motion
  }

  reached.map(motion => motion else panic("every shaft has been reached"))
}

// A new origin is only taken once no link leads any further from the last.
fn Train.next_shaft(self, reached: [Motion?]) -> (Size, Motion)? {
  require reached.size == @shaft_count
  claim every speeds: List<Speed?> {
    if @can_turn_at(speeds) and all_predict(reached, speeds) and result is some((shaft, motion)) {
      motion.predicts(speeds, shaft)
    }
  }

  for at, link in @links {
    if reached[link.a.shaft] is some(motion) and reached[link.b.shaft] is none {
      return (link.b.shaft, motion.across(at, link.coupling, link.a, link.b))
    }

    if reached[link.b.shaft] is some(motion) and reached[link.a.shaft] is none {
      return (link.a.shaft, motion.across(at, link.coupling, link.b, link.a))
    }
  }

  if @motors.find_where(motor => reached[motor.shaft] is none) is some(at) {
    Motor { shaft, speed } = @motors[at]
    return (shaft, Motion { speed, origin: shaft, motor: at, path: [] })
  }

  shaft = try reached.find_where(motion => motion is none)
  by_hand = Speed { rpm: Ratio(1), direction: :clockwise }
  (shaft, Motion { speed: by_hand, origin: shaft, motor: none, path: [] })
}

fn Motion.across(self, link: Size, coupling: Coupling, from: End, to: End) -> Motion {
  claim every speeds: List<Speed?> {
    if @predicts(speeds, from.shaft)
        and to.shaft < speeds.size
        and Link { coupling, a: from, b: to }.can_turn_at(speeds[from.shaft], speeds[to.shaft]) {
      result.predicts(speeds, to.shaft)
    }
  } by {
    prediction_crosses(coupling, from, to, self, result, speeds)
  }

  Motion { ..self, speed: @speed.through(coupling, from.teeth, to.teeth), path: @path + [link] }
}
