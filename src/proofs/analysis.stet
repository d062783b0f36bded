// Why a shaft is jammed just if its part of the train can't turn.
part of analysis

spec fn has_jam(jams: [Jam], shaft: Size) -> Bool {
  any jam in jams { jam.shaft() == shaft }
}

spec fn suits(link: Link, motions: [Motion]) -> Bool {
  motions.get(link.a.shaft) is some(a)
    and motions.get(link.b.shaft) is some(b)
    and link.allows(a.speed, b.speed)
}

spec fn meets_demands_on(shaft: Size, train: Train, motions: [Motion]) -> Bool {
  motions.get(shaft) is some(motion)
    and every link in train.links { link.b.shaft != shaft or suits(link, motions) }
    and every motor in train.motors { motor.shaft != shaft or motion.speed.is_same(motor.speed) }
}

proof fn right_motion_meets_every_demand(train: Train, motions: [Motion], speeds: [Speed?]) {
  require train.can_turn_at(speeds), motions.size == train.shaft_count
  require every shaft, motion in motions { motion.predicts(speeds, shaft) }
  require every link in train.links {
    motions[link.a.shaft].source() == motions[link.b.shaft].source()
  }

  require every motor in train.motors { motions[motor.shaft].motor is not none }
  claim every shaft in 0..train.shaft_count {
    speeds[shaft] is none or meets_demands_on(shaft, train, motions)
  }

  prove every link in train.links { speeds[link.b.shaft] is none or suits(link, motions) } by {
    prediction_crosses(
      link.coupling,
      link.a,
      link.b,
      motions[link.a.shaft],
      motions[link.b.shaft],
      speeds,
    )
  }
}

proof fn link_allows_one_speed(link: Link, a: Speed, b: Speed, other: Speed) {
  require link.allows(a, b)
  claim link.allows(a, other) == b.is_same(other)

  spec top = a.rpm.top() * link.a.teeth
  spec bottom = a.rpm.bottom() * link.b.teeth
  equal_fractions(b.rpm.top(), b.rpm.bottom(), top, bottom, other.rpm.top(), other.rpm.bottom())
}

// The speeds that were found by following the motion show that it can be done.
proof fn unjammed_shafts_can_turn(train: Train, motions: [Motion], states: List<State>) {
  require motions.size == train.shaft_count, states.size == train.shaft_count
  require every link in train.links {
    (states[link.a.shaft] is :jammed) == (states[link.b.shaft] is :jammed)
      and (states[link.b.shaft] is :jammed or suits(link, motions))
  }

  require every motor in train.motors {
    states[motor.shaft] is :jammed or motions[motor.shaft].speed.is_same(motor.speed)
  }

  claim any speeds: List<Speed?> {
    train.can_turn_at(speeds)
      and every shaft, state in states { (speeds[shaft] is none) == (state is :jammed) }
  }

  spec found = range_list(0, states.size)
    .map(shaft => if states[shaft] is :jammed { none } else { some(motions[shaft].speed) })
  prove train.can_turn_at(found)
}
