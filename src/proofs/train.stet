// Why following the motion gives the real speeds, in any part of the train that can turn.
part of train

// A link's ends share a source. If just one end has been reached, that's the latest source.
spec fn spreads_from(latest: (Size, Size?), a: Motion?, b: Motion?) -> Bool {
  match (a, b) {
    (some(one), some(other)) => one.source() == other.source()
    (some(one), none) | (none, some(one)) => one.source() == latest
    (none, none) => true
  }
}

spec fn all_predict(reached: [Motion?], speeds: [Speed?]) -> Bool {
  every shaft, found in reached {
    if found is some(motion) { motion.predicts(speeds, shaft) }
  }
}

// If the motion at one end of a link is right, that at the other is right just if the link allows
// it.
pub proof fn prediction_crosses(
  coupling: Coupling,
  from: End,
  to: End,
  near: Motion,
  far: Motion,
  speeds: [Speed?],
) {
  require near.source() == far.source(), near.predicts(speeds, from.shaft), to.shaft < speeds.size
  require Link { coupling, a: from, b: to }.can_turn_at(speeds[from.shaft], speeds[to.shaft])
  claim far.predicts(speeds, to.shaft)
    == (speeds[to.shaft] is none or coupling.allows(near.speed, from.teeth, far.speed, to.teeth))

  real_near = speeds[from.shaft] else return
  real_far = speeds[to.shaft] else return
  start = speeds[near.origin] else return
  spec top = if near.motor is none { start.rpm.top() } else { 1 }
  spec bottom = if near.motor is none { start.rpm.bottom() } else { 1 }
  gearing_scales(
    near.speed.rpm, far.speed.rpm, real_near.rpm, real_far.rpm, from.teeth, to.teeth, top, bottom,
  )
}

proof fn gearing_scales(
  a: Ratio,
  b: Ratio,
  real_a: Ratio,
  real_b: Ratio,
  a_teeth: Teeth,
  b_teeth: Teeth,
  top: Int,
  bottom: Int,
) {
  require top > 0, bottom > 0, real_a.is_fraction(a.top() * top, a.bottom() * bottom)
  require real_b.is_fraction(real_a.top() * a_teeth, real_a.bottom() * b_teeth)
  claim real_b.is_fraction(b.top() * top, b.bottom() * bottom)
    == b.is_fraction(a.top() * a_teeth, a.bottom() * b_teeth)

  spec geared_top = a.top() * top * a_teeth
  spec geared_bottom = a.bottom() * bottom * b_teeth
  equal_fractions(
    real_b.top(),
    real_b.bottom(),
    real_a.top() * a_teeth,
    real_a.bottom() * b_teeth,
    geared_top,
    geared_bottom,
  )
  equal_fractions(
    real_b.top(),
    real_b.bottom(),
    geared_top,
    geared_bottom,
    b.top() * top,
    b.bottom() * bottom,
  )
}
