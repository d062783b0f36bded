// Finds what jams in a train, and so what each shaft really does.
import ./gearing { Speed }
import ./ratio { Ratio }
import ./train { Motion, Train }

pub type State = turning(Speed) | idle | jammed

// Going once round these links, in order, one turn of `shaft` comes back to it as `ratio` turns.
pub data LockedLoop { shaft: Size, links: List<Size>, ratio: Ratio, reverses: Bool }

// `rival` demands a speed of `shaft` that isn't that of `motor`, which is on it.
pub data MotorFight { shaft: Size, motor: Size, rival: Size, rival_demands: Speed }

pub type Jam = locked_loop(LockedLoop) | motor_fight(MotorFight)

pub data Analysis { states: List<State>, jams: List<Jam> }

// A jam stops every shaft that's joined to it, and no others.
pub fn analyze(train: Train) -> Analysis {
  motions = train.follow()
  jams = locked_loops(train, motions) + motor_fights(train, motions)
  Analysis { states: motions.map(motion => state_of(motion, motions, jams)), jams }
}

fn state_of(motion: Motion, motions: [Motion], jams: [Jam]) -> State {
  if jams.any(jam => motions[jam.shaft()].origin == motion.origin) { return :jammed }
  if motion.motor is none { :idle } else { :turning(motion.speed) }
}

fn Jam.shaft(self) -> Size {
  match self {
    :locked_loop(locked) => locked.shaft
    :motor_fight(fight) => fight.shaft
  }
}

fn locked_loops(train: Train, motions: [Motion]) -> List<Jam> {
  var jams = List<Jam>()
  for at, link in train.links {
    a = motions[link.a.shaft]
    b = motions[link.b.shaft]
    demanded = a.speed.through(link.coupling, link.a.teeth, link.b.teeth)
    if demanded.matches(b.speed) { continue }

    jams.push(:locked_loop(LockedLoop {
      shaft: link.b.shaft,
      links: route_between(b.path, a.path) + [at],
      ratio: demanded.rpm.over(b.speed.rpm),
      reverses: demanded.direction != b.speed.direction,
    }))
  }

  jams
}

// Given two paths from one origin, returns the links from the end of one to the end of the other.
fn route_between(from: [Size], to: [Size]) -> List<Size> {
  var fork = 0
  while fork < from.size and fork < to.size and from[fork] == to[fork] { fork += 1 }

  from[fork..].reversed() + to[fork..]
}

fn motor_fights(train: Train, motions: [Motion]) -> List<Jam> {
  var jams = List<Jam>()
  for at, motor in train.motors {
    motion = motions[motor.shaft]
    if motion.speed.matches(motor.speed) { continue }

    jams.push(:motor_fight(MotorFight {
      shaft: motor.shaft,
      motor: at,
      rival: motion.motor else panic("a shaft with a motor isn't turned by hand"),
      rival_demands: motion.speed,
    }))
  }

  jams
}
