// Why the nearer side of the bracket is the best gearbox of all.
part of search

// ## Gearboxes as choices

spec fn padded(gearbox: Gearbox) -> Choice {
  one = Pair { driver_teeth: 1, driven_teeth: 1 }
  a = gearbox.stages.get(gearbox.stages.size - 3) else one
  b = gearbox.stages.get(gearbox.stages.size - 2) else one
  c = gearbox.stages[gearbox.stages.size - 1]
  Choice {
    drivers: Side { small: a.driver_teeth, middle: b.driver_teeth, large: c.driver_teeth },
    driven: Side { small: a.driven_teeth, middle: b.driven_teeth, large: c.driven_teeth },
  }
}

spec fn Side.is_padded(self, stages: Int) -> Bool {
  (stages >= 3 or @small == 1) and (stages >= 2 or @middle == 1)
}

spec fn Side.in_order(self) -> Side {
  (a, b, c) = (@small, @middle, @large)
  (low, high) = if a <= b { (a, b) } else { (b, a) }
  if high <= c { return Side { small: low, middle: high, large: c } }
  if low <= c { return Side { small: low, middle: c, large: high } }
  Side { small: c, middle: low, large: high }
}

spec fn Choice.in_order(self) -> Choice {
  Choice { drivers: @drivers.in_order(), driven: @driven.in_order() }
}

spec fn Supply.is_from(self, bins: [Bin]) -> Bool {
  every teeth: Teeth {
    @counts[teeth] == stock.gears_in(bins, teeth) and @counts[teeth] >= 0
  }
}

spec fn Supply.offers(self, side: Side) -> Bool {
  side.small <= side.middle <= side.large
    and side.is_padded(@stages)
    and (@stages < 3 or @counts[side.small] > 0)
    and (@stages < 2 or @counts[side.middle] > 0)
    and @counts[side.large] > 0
}

spec fn Supply.can_make(self, choice: Choice) -> Bool {
  @offers(choice.drivers) and @offers(choice.driven) and @holds(choice)
}

spec fn is_rising(sides: [Side]) -> Bool {
  every j in 0..sides.size {
    every i in 0..j { sides[i].product() <= sides[j].product() }
  }
}

spec fn Choice.top(self) -> Int { @drivers.product() }
spec fn Choice.bottom(self) -> Int { @driven.product() }

spec fn Choice.beats(self, other: Choice, wanted: Ratio) -> Bool {
  wanted.prefers(@top(), @bottom(), other.top(), other.bottom())
    or (@top() * other.bottom() == other.top() * @bottom() and @rank() < other.rank())
}

proof fn padding_keeps_ratio(gearbox: Gearbox) {
  claim padded(gearbox).top() == gearbox.top() and padded(gearbox).bottom() == gearbox.bottom()
}

proof fn padding_keeps_ties(a: Gearbox, b: Gearbox) {
  require a.stages.size == b.stages.size
  claim a.is_smaller(b) == (padded(a).rank() < padded(b).rank())
}

proof fn padding_keeps_stock(gearbox: Gearbox, supply: Supply, bins: [Bin]) {
  require supply.is_from(bins), gearbox.stages.size == supply.stages
  claim supply.holds(padded(gearbox)) == gearbox.is_in_stock(bins)

  prove every teeth: Teeth {
    supply.has_enough(padded(gearbox), teeth)
      == (gearbox.uses(teeth) <= stock.gears_in(bins, teeth))
  }
}

proof fn order_keeps_product(side: Side) { claim side.in_order().product() == side.product() }

proof fn order_wins_ties(choice: Choice) { claim choice.in_order().rank() <= choice.rank() }

proof fn order_keeps_stock(choice: Choice, supply: Supply) {
  require supply.holds(choice)
  require choice.drivers.is_padded(supply.stages), choice.driven.is_padded(supply.stages)
  claim supply.can_make(choice.in_order())
}

// A gearbox that's in stock is no better than one of the choices that are searched.
proof fn a_choice_stands_for(other: Gearbox, supply: Supply, bins: [Bin], wanted: Ratio) {
  require supply.is_from(bins), other.stages.size == supply.stages, other.is_in_stock(bins)
  claim supply.can_make(padded(other).in_order())
  claim every found: Gearbox {
    if found.stages.size == supply.stages and other.beats(found, wanted) {
      padded(other).in_order().beats(padded(found), wanted)
    }
  } by {
    padding_keeps_ratio(other)
    padding_keeps_ratio(found)
    padding_keeps_ties(other, found)
    order_keeps_product(padded(other).drivers)
    order_wins_ties(padded(other))
  }

  order_keeps_stock(padded(other), supply)
}

// ## The bracket

spec fn Choice.is_above(self, wanted: Ratio) -> Bool {
  wanted.top() * @bottom() < @top() * wanted.bottom()
}

spec fn Bracket.is_sound(self, supply: Supply, wanted: Ratio) -> Bool {
  (if @below is some(below) { supply.can_make(below) and not below.is_above(wanted) })
    and (if @above is some(above) { supply.can_make(above) and above.is_above(wanted) })
}

proof fn slower_is_ordered(a: Choice, b: Choice, c: Choice) {
  claim if not b.is_slower(a) and not c.is_slower(b) { not c.is_slower(a) }
  claim if a.is_slower(b) and not c.is_slower(b) { a.is_slower(c) }
  claim if not b.is_slower(a) and b.is_slower(c) { a.is_slower(c) }

  fractions_are_ordered(a.top(), a.bottom(), b.top(), b.bottom(), c.top(), c.bottom())
}

proof fn a_side_is_best(bracket: Bracket, wanted: Ratio) {
  require if bracket.below is some(below) { not below.is_above(wanted) }
  require if bracket.above is some(above) { above.is_above(wanted) }
  claim every other: Choice {
    if bracket.rules_out(other) {
      (bracket.below is some(below) and not other.beats(below, wanted))
        or (bracket.above is some(above) and not other.beats(above, wanted))
    }
  } by {
    if bracket.below is some(below) {
      further_out_is_worse(other.top(), other.bottom(), below.top(), below.bottom(), wanted)
    }

    if bracket.above is some(above) {
      further_out_is_worse(other.top(), other.bottom(), above.top(), above.bottom(), wanted)
    }
  }
}

proof fn further_out_is_worse(a: Int, x: Int, b: Int, y: Int, wanted: Ratio) {
  require x > 0, y > 0
  claim if a * y <= b * x and b * wanted.bottom() <= wanted.top() * y {
    not wanted.prefers(a, x, b, y)
  }

  claim if b * x <= a * y and wanted.top() * y < b * wanted.bottom() {
    not wanted.prefers(a, x, b, y)
  }
}

proof fn nearer_side_is_best(below: Choice, above: Choice, low: Ratio, high: Ratio, wanted: Ratio) {
  spec nearer = if low.is_as_near(high, wanted) { below } else { above }
  spec further = if low.is_as_near(high, wanted) { above } else { below }

  require not below.is_above(wanted), above.is_above(wanted)
  require low.is_fraction(below.top(), below.bottom()),
    high.is_fraction(above.top(), above.bottom())

  claim every other: Choice {
    if other.beats(nearer, wanted) { other.beats(further, wanted) }
  } by {
    preference_is_ordered(
      other.top(),
      other.bottom(),
      nearer.top(),
      nearer.bottom(),
      further.top(),
      further.bottom(),
      wanted,
    )
  }

  ratio.scaling_keeps_preference(
    below.top(),
    below.bottom(),
    above.top(),
    above.bottom(),
    wanted,
    1,
    1,
    low,
    high,
    wanted,
  )
}

proof fn preference_is_ordered(a: Int, x: Int, b: Int, y: Int, c: Int, z: Int, wanted: Ratio) {
  require x > 0, y > 0, z > 0, wanted.prefers(b, y, c, z)
  claim if wanted.prefers(a, x, b, y) or a * y == b * x { wanted.prefers(a, x, c, z) }
}
