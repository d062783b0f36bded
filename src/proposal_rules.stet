// Which gearbox suits a wish best. The claims judge the code by these, so they share none of its
// functions or limits.
part of proposal

spec fn Wish.allows(self, stages: Int, plan: Design) -> Bool {
  stages <= (@max_stages else 1)
    and plan.shafts.size + stages - 1 <= 200
    and plan.wheels.size + 2 * stages <= 400
    and plan.links.size + stages <= 400
}

spec fn Proposal.is_candidate(self, plan: Design, driving: Speed, bins: [Bin]) -> Bool {
  @gearbox.gives(driving, @speed)
    and @gearbox.is_in_stock(bins)
    and @wish.allows(@gearbox.stages.size, plan)
    and (@wish.direction is none or @wish.direction == @speed.direction)
}

// Whether it meets the tolerance, if there's one.
spec fn Proposal.is_within(self) -> Bool {
  tolerance = @wish.tolerance_percent else return true
  @speed.rpm.gap(@wish.target_rpm) * 100 * tolerance.bottom()
    <= tolerance.top() * @wish.target_rpm.top() * @speed.rpm.bottom()
}

spec fn Wish.can_be_met(self, plan: Design, driving: Speed, bins: [Bin]) -> Bool {
  any other: Proposal {
    other.wish == self and other.is_candidate(plan, driving, bins) and other.is_within()
  }
}

spec fn Proposal.is_best(self, plan: Design, driving: Speed, bins: [Bin]) -> Bool {
  every other: Proposal {
    if other.wish == @wish and other.is_candidate(plan, driving, bins) {
      not other.suits_better(self)
    }
  }
}

spec fn Proposal.suits_better(self, other: Proposal) -> Bool {
  if not @is_within() { return false }
  if @wish.tolerance_percent is not none and @gearbox.stages.size != other.gearbox.stages.size {
    return @gearbox.stages.size < other.gearbox.stages.size
  }

  (own, others) = (@speed.rpm, other.speed.rpm)
  if not own.is_as_near(others, @wish.target_rpm) { return false }
  if not others.is_as_near(own, @wish.target_rpm) { return true }
  if @gearbox.stages.size != other.gearbox.stages.size {
    return @gearbox.stages.size < other.gearbox.stages.size
  }

  if not own.is_fraction(others.top(), others.bottom()) {
    return own.top() * others.bottom() < others.top() * own.bottom()
  }

  @gearbox.is_smaller(other.gearbox)
}
