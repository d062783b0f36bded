// Why the gearbox with the best ratio suits a wish best.
part of proposal

proof fn best_ratio_suits_best(found: Proposal, other: Proposal, driving: Speed, wanted: Ratio) {
  spec target = found.wish.target_rpm

  require wanted.is_fraction(
    target.top() * driving.rpm.bottom(),
    target.bottom() * driving.rpm.top(),
  )
  require other.wish == found.wish, other.gearbox.stages.size == found.gearbox.stages.size
  require found.gearbox.gives(driving, found.speed), other.gearbox.gives(driving, other.speed)
  require not other.gearbox.beats(found.gearbox, wanted)

  claim found.speed.rpm.is_as_near(other.speed.rpm, target) and not other.suits_better(found)

  ratio.scaling_keeps_preference(
    other.gearbox.top(),
    other.gearbox.bottom(),
    found.gearbox.top(),
    found.gearbox.bottom(),
    wanted,
    driving.rpm.top(),
    driving.rpm.bottom(),
    other.speed.rpm,
    found.speed.rpm,
    target,
  )
}

spec fn Wish.can_get(self, proposed: Proposal, driving: Speed, bins: [Bin]) -> Bool {
  proposed.wish == self
    and proposed.gearbox.gives(driving, proposed.speed)
    and proposed.gearbox.is_in_stock(bins)
}

// Whether `other` is no nearer to the target, and doesn't suit the wish better.
spec fn Proposal.covers(self, other: Proposal) -> Bool {
  @speed.rpm.is_as_near(other.speed.rpm, @wish.target_rpm) and not other.suits_better(self)
}

// Whether `nearest` is the best that has one of the `tried` numbers of stages, and any tolerance is
// still unmet.
spec fn Wish.is_nearest_so_far(
  self,
  nearest: Proposal?,
  tried: [StageCount],
  driving: Speed,
  bins: [Bin],
) -> Bool {
  (if nearest is some(best) {
    @can_get(best, driving, bins) and tried.has(best.gearbox.stages.size)
  })
    and every other: Proposal {
      if @can_get(other, driving, bins) and tried.has(other.gearbox.stages.size) {
        nearest is some(best)
          and best.covers(other)
          and (@tolerance_percent is none or not other.is_within())
      }
    }
}

proof fn nearer_is_within(near: Proposal) {
  claim every far: Proposal {
    if far.wish == near.wish and near.covers(far) and far.is_within() { near.is_within() }
  }
}

// Whichever of the two is nearer is also nearer than all that the other covers.
proof fn the_nearer_covers_both(shorter: Proposal, longer: Proposal) {
  spec target = shorter.wish.target_rpm
  spec short_rpm = shorter.speed.rpm
  spec long_rpm = longer.speed.rpm

  require shorter.wish == longer.wish

  claim every other: Proposal {
    if short_rpm.is_as_near(long_rpm, target) {
      if longer.covers(other) { short_rpm.is_as_near(other.speed.rpm, target) }
    } else {
      if shorter.covers(other) { not other.speed.rpm.is_as_near(long_rpm, target) }
    }
  }
}
