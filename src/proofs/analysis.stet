// Why a shaft is jammed just if its part of the train can't turn.
part of analysis

spec fn has_jam(jams: [Jam], shaft: Size) -> Bool {
  any jam in jams { jam.shaft() == shaft }
}

spec fn suits(link: Link, motions: [Motion]) -> Bool {
  motions.get(link.a.shaft) is some(a)
    and motions.get(link.b.shaft) is some(b)
    and link.allows(a.speed, b.speed)
}

spec fn meets_demands_on(shaft: Size, train: Train, motions: [Motion]) -> Bool {
  motions.get(shaft) is some(motion)
    and every link in train.links { link.b.shaft != shaft or suits(link, motions) }
    and every motor in train.motors { motor.shaft != shaft or motion.speed.is_same(motor.speed) }
}

proof fn right_motion_meets_every_demand(train: Train, motions: [Motion], speeds: [Speed?]) {
  require train.can_turn_at(speeds), motions.size == train.shaft_count
  require every shaft, motion in motions { motion.predicts(speeds, shaft) }
  require every link in train.links {
    motions[link.a.shaft].source() == motions[link.b.shaft].source()
  }

  require every motor in train.motors { motions[motor.shaft].motor is not none }
  claim every shaft in 0..train.shaft_count {
    speeds[shaft] is none or meets_demands_on(shaft, train, motions)
  }

  prove every link in train.links { speeds[link.b.shaft] is none or suits(link, motions) } by {
    prediction_crosses(
      link.coupling,
      link.a,
      link.b,
      motions[link.a.shaft],
      motions[link.b.shaft],
      speeds,
    )
  }
}

proof fn link_allows_one_speed(link: Link, a: Speed, b: Speed, other: Speed) {
  require link.allows(a, b)
  claim link.allows(a, other) == b.is_same(other)

  spec top = a.rpm.top() * link.a.teeth
  spec bottom = a.rpm.bottom() * link.b.teeth
  equal_fractions(b.rpm.top(), b.rpm.bottom(), top, bottom, other.rpm.top(), other.rpm.bottom())
}

// The speeds that were found by following the motion show that it can be done.
proof fn unjammed_shafts_can_turn(train: Train, motions: [Motion], states: List<State>) {
  require motions.size == train.shaft_count, states.size == train.shaft_count
  require every link in train.links {
    (states[link.a.shaft] is :jammed) == (states[link.b.shaft] is :jammed)
      and (states[link.b.shaft] is :jammed or suits(link, motions))
  }

  require every motor in train.motors {
    states[motor.shaft] is :jammed or motions[motor.shaft].speed.is_same(motor.speed)
  }

  claim any speeds: List<Speed?> {
    train.can_turn_at(speeds)
      and every shaft, state in states { (speeds[shaft] is none) == (state is :jammed) }
  }

  spec found = range_list(0, states.size)
    .map(shaft => if states[shaft] is :jammed { none } else { some(motions[shaft].speed) })
  prove train.can_turn_at(found)
}

// ## Adding to a train

// What `analyze` claims of its states.
pub spec fn describes(states: List<State>, train: Train) -> Bool {
  states.size == train.shaft_count
    and every motor in train.motors { obeys_motor(motor, states[motor.shaft]) }
    and every link in train.links { obeys_link(link, states[link.a.shaft], states[link.b.shaft]) }
    and every speeds: List<Speed?> {
      if train.can_turn_at(speeds) {
        every shaft, state in states { state.admits(speeds[shaft]) }
      }
    }
    and every speeds: List<Speed?> {
      if train.can_turn_at(speeds) and every motor in train.motors { speeds[motor.shaft] is none } {
        every shaft, state in states { speeds[shaft] is none or state is :idle }
      }
    }
    and any speeds: List<Speed?> {
      train.can_turn_at(speeds)
        and every shaft, state in states { (speeds[shaft] is none) == (state is :jammed) }
    }
}

pub spec fn grows_into(train: Train, grown: Train) -> Bool {
  train.shaft_count <= grown.shaft_count
    and train.links.size <= grown.links.size
    and every at, link in train.links { link.is_like(grown.links[at]) }
    and train.motors == grown.motors
}

spec fn State.speed(self) -> Speed? {
  if self is :turning(speed) { speed } else { none }
}

// If the new links aren't jammed, whatever was turning still turns at the same speed.
pub proof fn new_links_keep_speeds(
  train: Train,
  grown: Train,
  before: List<State>,
  after: List<State>,
) {
  require grows_into(train, grown), describes(before, train), describes(after, grown)
  require every at in train.links.size..grown.links.size {
    after[grown.links[at].b.shaft] is not :jammed
  }

  claim every shaft, state in before {
    if state is :turning(speed) { after[shaft] is :turning(now) and now.is_same(speed) }
  }

  // A part that's now jammed has no new link, so it can turn as it did.
  spec jammed = range_list(0, after.size)
    .map(shaft => if shaft < before.size and after[shaft] is :jammed {
      before[shaft].speed()
    } else {
      none
    })

  prove grown.can_turn_at(jammed)

  // A part that's now turning could have turned so before.
  spec turning = range_list(0, before.size).map(shaft => after[shaft].speed())
  prove train.can_turn_at(turning)

  // A part that's now idle had no motor before.
  prove every speeds: List<Speed?> {
    if grown.can_turn_at(speeds)
        and every shaft, state in after { (speeds[shaft] is none) == (state is :jammed) } {
      every shaft, state in before {
        if after[shaft] is :idle { state is :idle }
      }
    }
  } by {
    spec idle = range_list(0, before.size)
      .map(shaft => if after[shaft] is :idle { speeds[shaft] } else { none })
    prove train.can_turn_at(idle)
    prove every motor in train.motors { idle[motor.shaft] is none }
  }
}
