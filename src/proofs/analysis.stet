// Why a train that can turn has no jams.
part of analysis

spec fn has_jam(jams: [Jam], shaft: Size) -> Bool {
  any jam in jams { jam.shaft() == shaft }
}

spec fn suits(link: Link, motions: [Motion]) -> Bool {
  motions.get(link.a.shaft) is some(a)
    and motions.get(link.b.shaft) is some(b)
    and link.allows(a.speed, b.speed)
}

spec fn meets_every_demand(train: Train, motions: [Motion]) -> Bool {
  motions.size == train.shaft_count
    and every link in train.links { suits(link, motions) }
    and every motor in train.motors { motions[motor.shaft].speed.is_same(motor.speed) }
}

proof fn right_motion_meets_every_demand(train: Train, motions: [Motion], speeds: [Speed]) {
  require train.can_turn_at(speeds), motions.size == train.shaft_count
  require every shaft, motion in motions { motion.predicts(speeds, shaft) }
  require every link in train.links {
    motions[link.a.shaft].source() == motions[link.b.shaft].source()
  }

  require every motor in train.motors { motions[motor.shaft].motor is not none }
  claim meets_every_demand(train, motions)

  prove every link in train.links { suits(link, motions) } by {
    prediction_crosses(
      link.coupling,
      link.a,
      link.b,
      motions[link.a.shaft],
      motions[link.b.shaft],
      speeds,
    )
  }
}

proof fn link_allows_one_speed(link: Link, a: Speed, b: Speed, other: Speed) {
  require link.allows(a, b)
  claim link.allows(a, other) == b.is_same(other)

  spec top = a.rpm.top() * link.a.teeth
  spec bottom = a.rpm.bottom() * link.b.teeth
  equal_fractions(b.rpm.top(), b.rpm.bottom(), top, bottom, other.rpm.top(), other.rpm.bottom())
}
