// Finds what jams in a train, and so what each shaft really does.
part proofs/analysis

import ./gearing { Speed }
import ./ratio { Ratio, equal_fractions }
import ./train { Link, Motion, Motor, Train, prediction_crosses }

pub type State = turning(Speed) | idle | jammed

// Going once round these links, in order, one turn of `shaft` comes back to it as `ratio` turns.
pub data LockedLoop { shaft: Size, links: List<Size>, ratio: Ratio, reverses: Bool }

// `rival` demands a speed of `shaft` that isn't that of `motor`, which is on it.
pub data MotorFight { shaft: Size, motor: Size, rival: Size, rival_demands: Speed }

pub type Jam = locked_loop(LockedLoop) | motor_fight(MotorFight)

pub data Analysis { states: List<State>, jams: List<Jam> }

// A jam stops every shaft that's joined to it, and no others.
pub fn analyze(train: Train) -> Analysis {
  claim result.states.size == train.shaft_count
  claim result.jams.is_empty() == not result.states.has(:jammed)

  // Unless it's jammed, a shaft meets the demand of every motor and link, and so of every path.
  claim every motor in train.motors { obeys_motor(motor, result.states[motor.shaft]) }
  claim every link in train.links {
    obeys_link(link, result.states[link.a.shaft], result.states[link.b.shaft])
  }

  // Two meshing external gears are never said to turn the same way.
  claim every link in train.links {
    if link.coupling == :external_mesh
        and result.states[link.a.shaft] is :turning(a)
        and result.states[link.b.shaft] is :turning(b) {
      a.direction != b.direction
    }
  }

  // A part that can turn is never said to jam, whatever the rest of the train does.
  claim every speeds: List<Speed?> {
    if train.can_turn_at(speeds) {
      every shaft, state in result.states { state.admits(speeds[shaft]) }
    }
  }

  // A part that has no motor is never said to turn.
  claim every speeds: List<Speed?> {
    if train.can_turn_at(speeds) and every motor in train.motors { speeds[motor.shaft] is none } {
      every shaft, state in result.states { speeds[shaft] is none or state is :idle }
    }
  }

  // Whatever isn't said to jam can turn, even if it's idle.
  claim any speeds: List<Speed?> {
    train.can_turn_at(speeds)
      and every shaft, state in result.states { (speeds[shaft] is none) == (state is :jammed) }
  }

  // This has those claims together, for lemmas.
  claim describes(result.states, train)

  motions = train.follow()
  loops = locked_loops(train, motions)
  fights = motor_fights(train, motions)
  jams = loops + fights
  states = motions.map(motion => state_of(motion, motions, jams))
  prove every speeds: List<Speed?> {
    if train.can_turn_at(speeds) {
      every jam in jams { speeds[jam.shaft()] is none }
    }
  } by {
    right_motion_meets_every_demand(train, motions, speeds)
  }

  proof unjammed_shafts_can_turn(train, motions, states)
  Analysis { states, jams: first_of_each_part(loops, motions) + fights }
}

// Whether this is fair to say of a shaft that can turn at this speed, if there's one.
pub spec fn State.admits(self, possible: Speed?) -> Bool {
  actual = possible else return true
  match self {
    :turning(speed) => actual.is_same(speed)
    :idle => true
    :jammed => false
  }
}

spec fn obeys_motor(motor: Motor, state: State) -> Bool {
  state is :jammed or (state is :turning(speed) and speed.is_same(motor.speed))
}

spec fn obeys_link(link: Link, a: State, b: State) -> Bool {
  match (a, b) {
    (:turning(a_speed), :turning(b_speed)) => link.allows(a_speed, b_speed)
    (:idle, :idle) | (:jammed, :jammed) => true
    else => false
  }
}

fn state_of(motion: Motion, motions: [Motion], jams: [Jam]) -> State {
  if jams.any(jam => motions[jam.shaft()].origin == motion.origin) { return :jammed }
  if motion.motor is none { :idle } else { :turning(motion.speed) }
}

fn Jam.shaft(self) -> Size {
  match self {
    :locked_loop(locked) => locked.shaft
    :motor_fight(fight) => fight.shaft
  }
}

fn locked_loops(train: Train, motions: [Motion]) -> List<Jam> {
  require motions.size == train.shaft_count
  claim every jam in result { jam.shaft() < train.shaft_count }
  claim every jam in result { not meets_demands_on(jam.shaft(), train, motions) }
  claim every link in train.links { suits(link, motions) or has_jam(result, link.b.shaft) }

  var jams = List<Jam>()
  for at, link in train.links {
    invariant every done in train.links[..at] {
      suits(done, motions) or has_jam(jams, done.b.shaft)
    }

    a = motions[link.a.shaft]
    b = motions[link.b.shaft]
    demanded = a.speed.through(link.coupling, link.a.teeth, link.b.teeth)
    proof link_allows_one_speed(link, a.speed, demanded, b.speed)
    if demanded.matches(b.speed) { continue }

    jams.push(:locked_loop(LockedLoop {
      shaft: link.b.shaft,
      links: route_between(b.path, a.path) + [at],
      ratio: demanded.rpm.over(b.speed.rpm),
      reverses: demanded.direction != b.speed.direction,
    }))
  }

  jams
}

// A loop can run through every shaft of its part, so listing them all could take tens of megabytes.
const max_loops_per_part = 10

fn first_of_each_part(loops: [Jam], motions: [Motion]) -> List<Jam> {
  claim result.is_empty() == loops.is_empty()

  var listed = List<Jam>(), counts = Map<Size, Int>()
  for jam in loops {
    origin = motions[jam.shaft()].origin
    counts.increment(origin)
    if counts[origin] <= max_loops_per_part { listed.push(jam) }
  }

  listed
}

// Given two paths from one origin, returns the links from the end of one to the end of the other.
fn route_between(from: [Size], to: [Size]) -> List<Size> {
  var fork = 0
  while fork < from.size and fork < to.size and from[fork] == to[fork] { fork += 1 }

  from[fork..].reversed() + to[fork..]
}

fn motor_fights(train: Train, motions: [Motion]) -> List<Jam> {
  require motions.size == train.shaft_count
  claim every jam in result { jam.shaft() < train.shaft_count }
  claim every motor in train.motors {
    motions[motor.shaft].speed.is_same(motor.speed) or has_jam(result, motor.shaft)
  }

  claim every jam in result { not meets_demands_on(jam.shaft(), train, motions) }

  var jams = List<Jam>()
  for at, motor in train.motors {
    motion = motions[motor.shaft]
    if motion.speed.matches(motor.speed) { continue }

    jams.push(:motor_fight(MotorFight {
      shaft: motor.shaft,
      motor: at,
      rival: motion.motor else panic("a shaft with a motor isn't turned by hand"),
      rival_demands: motion.speed,
    }))
  }

  jams
}
