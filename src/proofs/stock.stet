// Why the nearer side of the bracket is the nearest pair of all.
part of stock

spec fn Bracket.surrounds(self, wanted: Ratio) -> Bool {
  (if @below is some(below) { below.excess(wanted) <= 0 })
    and (if @above is some(above) { above.excess(wanted) > 0 })
}

spec fn Bracket.is_in_stock(self, bins: [Bin]) -> Bool {
  (if @below is some(below) { below.is_in_stock(bins) })
    and (if @above is some(above) { above.is_in_stock(bins) })
}

// Whether the pair is on a side of the bracket, or beyond one.
spec fn Bracket.rules_out(self, pair: Pair) -> Bool {
  (@below is some(below) and not below.is_slower(pair))
    or (@above is some(above) and not pair.is_slower(above))
}

spec fn Pair.comes_from(self, drivers: [Bin], driven: [Bin]) -> Bool {
  needed = if @driver_teeth == @driven_teeth { 2 } else { 1 }
  has_gears(drivers, @driver_teeth, needed) and has_gears(driven, @driven_teeth, needed)
}

proof fn a_side_is_nearest(bracket: Bracket, wanted: Ratio) {
  require bracket.surrounds(wanted)
  claim every other: Pair {
    if bracket.rules_out(other) {
      (bracket.below is some(below) and below.is_as_near(other, wanted))
        or (bracket.above is some(above) and above.is_as_near(other, wanted))
    }
  }
}

// If a/x <= b/y <= c/z, then a/x <= c/z.
proof fn fractions_are_ordered(a: Int, x: Int, b: Int, y: Int, c: Int, z: Int) {
  require x > 0, y > 0, z > 0
  claim if a * y <= b * x and b * z <= c * y { a * z <= c * x }
}

proof fn halfway_decides(below: Pair, above: Pair, halfway: Ratio, wanted: Ratio) {
  spec top = below.driver_teeth * above.driven_teeth + above.driver_teeth * below.driven_teeth
  spec bottom = 2 * below.driven_teeth * above.driven_teeth
  spec is_past_halfway = halfway.top() * wanted.bottom() < wanted.top() * halfway.bottom()
  spec nearer = if is_past_halfway { above } else { below }
  spec further = if is_past_halfway { below } else { above }

  require below.excess(wanted) <= 0, above.excess(wanted) > 0, halfway.is_fraction(top, bottom)

  claim every other: Pair {
    if further.is_as_near(other, wanted) { nearer.is_as_near(other, wanted) }
  }

  fractions_are_ordered(wanted.top(), wanted.bottom(), top, bottom, halfway.top(), halfway.bottom())
  prove nearer.is_as_near(further, wanted)
}
