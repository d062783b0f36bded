// A design's moving parts, numbered from 0, and how motion spreads through them.
import ./gearing { Coupling, Speed, Teeth }
import ./ratio { Ratio }

// A wheel at one end of a link.
pub data End { shaft: Size, teeth: Teeth }

// A link passes motion either way.
pub data Link { coupling: Coupling, a: End, b: End }

pub spec fn Link.allows(self, a: Speed, b: Speed) -> Bool {
  @coupling.allows(a, @a.teeth, b, @b.teeth)
}

pub data Motor { shaft: Size, speed: Speed }

pub data Train { shaft_count: Size, links: List<Link>, motors: List<Motor> }
  where every link in links { link.a.shaft < shaft_count and link.b.shaft < shaft_count }
    and every motor in motors { motor.shaft < shaft_count }

// What the first path to reach a shaft demands of it.
pub data Motion {
  speed: Speed,
  origin: Size,      // The shaft where the path starts. Shafts that are joined share one.
  motor: Size?,      // The motor that turns the origin, or none if it was turned by hand.
  path: List<Size>,  // The links that lead here from the origin.
}

pub spec fn Motion.source(self) -> (Size, Size?) { (@origin, @motor) }

// Follows the motion outward from the motors, and returns it for each shaft. Shafts that no motor
// reaches are turned by hand, at 1 rpm, so that their loops get checked too.
pub fn Train.follow(self) -> List<Motion> {
  claim result.size == @shaft_count
  claim every link in @links {
    result[link.a.shaft].source() == result[link.b.shaft].source()
  }

  claim every motor in @motors { result[motor.shaft].motor is not none }

  var reached = List<Motion?>.filled(@shaft_count, none)
  spec var source: (Size, Size?) = (0, 0)
  while @next_shaft(reached) is some((shaft, motion)) {
    invariant reached.size == @shaft_count
    invariant every link in @links {
      spreads_from(source, reached[link.a.shaft], reached[link.b.shaft])
    }

    // Nothing is turned by hand until every motor has been reached.
    invariant every motor in @motors {
      if reached[motor.shaft] is some(found) {
        found.motor is not none
      } else {
        source.1 is not none
      }
    }

    spec source = motion.source()
    reached[shaft] = motion
  }

  reached.map(motion => motion else panic("every shaft has been reached"))
}

// A link's ends share a source. If just one end has been reached, that's the latest source.
spec fn spreads_from(latest: (Size, Size?), a: Motion?, b: Motion?) -> Bool {
  match (a, b) {
    (some(one), some(other)) => one.source() == other.source()
    (some(one), none) | (none, some(one)) => one.source() == latest
    (none, none) => true
  }
}

// A new origin is only taken once no link leads any further from the last.
fn Train.next_shaft(self, reached: [Motion?]) -> (Size, Motion)? {
  for at, link in @links {
    if reached[link.a.shaft] is some(motion) and reached[link.b.shaft] is none {
      return (link.b.shaft, motion.across(at, link.coupling, link.a, link.b))
    }

    if reached[link.b.shaft] is some(motion) and reached[link.a.shaft] is none {
      return (link.a.shaft, motion.across(at, link.coupling, link.b, link.a))
    }
  }

  if @motors.find_where(motor => reached[motor.shaft] is none) is some(at) {
    Motor { shaft, speed } = @motors[at]
    return (shaft, Motion { speed, origin: shaft, motor: at, path: [] })
  }

  shaft = try reached.find_where(motion => motion is none)
  by_hand = Speed { rpm: Ratio(1), direction: :clockwise }
  (shaft, Motion { speed: by_hand, origin: shaft, motor: none, path: [] })
}

fn Motion.across(self, link: Size, coupling: Coupling, from: End, to: End) -> Motion {
  Motion { ..self, speed: @speed.through(coupling, from.teeth, to.teeth), path: @path + [link] }
}
