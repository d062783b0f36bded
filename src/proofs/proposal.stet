// Why the pair with the nearest ratio gives the nearest speed.
part of proposal

proof fn nearest_ratio_gives_nearest_speed(
  proposed: Proposal,
  driving: Speed,
  wanted: Ratio,
  bins: [Bin],
) {
  require proposed.gearbox.stages.size == 1

  spec pair = proposed.gearbox.stages[0]
  spec target = proposed.wish.target_rpm

  require wanted.is_fraction(
    target.top() * driving.rpm.bottom(),
    target.bottom() * driving.rpm.top(),
  )
  require gives(pair, driving, proposed.speed)
  require every other: Pair {
    if other.is_in_stock(bins) { pair.is_as_near(other, wanted) }
  }

  claim proposed.is_best(driving, bins)

  prove every other: Pair {
    every other_speed: Speed {
      if other.is_in_stock(bins) and gives(other, driving, other_speed) {
        proposed.speed.rpm.is_as_near(other_speed.rpm, target)
      }
    }
  } by {
    gap_scales(pair, driving.rpm, proposed.speed.rpm, wanted, target)
    gap_scales(other, driving.rpm, other_speed.rpm, wanted, target)
    scaling_keeps_order(
      pair.excess(wanted).abs(),
      pair.driven_teeth,
      other.excess(wanted).abs(),
      other.driven_teeth,
      proposed.speed.rpm.gap(target),
      proposed.speed.rpm.bottom(),
      other_speed.rpm.gap(target),
      other_speed.rpm.bottom(),
      driving.rpm.top() * target.bottom(),
      driving.rpm.bottom() * wanted.bottom(),
    )
  }
}

// A speed misses the target by as much as its pair misses the ratio, times the driving speed.
proof fn gap_scales(pair: Pair, driving: Ratio, driven: Ratio, wanted: Ratio, target: Ratio) {
  require wanted.is_fraction(target.top() * driving.bottom(), target.bottom() * driving.top())
  require driven.is_fraction(
    driving.top() * pair.driver_teeth,
    driving.bottom() * pair.driven_teeth,
  )

  spec top = driving.top() * target.bottom()
  spec bottom = driving.bottom() * wanted.bottom()
  claim driven.gap(target) * pair.driven_teeth * bottom
    == pair.excess(wanted).abs() * driven.bottom() * top

  prove (driven.top() * target.bottom() - target.top() * driven.bottom()) * pair.driven_teeth
      * bottom
    == pair.excess(wanted) * driven.bottom() * top
}

// If a/w <= b/x, then that's still so once both are multiplied by top/bottom, to give c/y and d/z.
proof fn scaling_keeps_order(
  a: Int,
  w: Int,
  b: Int,
  x: Int,
  c: Int,
  y: Int,
  d: Int,
  z: Int,
  top: Int,
  bottom: Int,
) {
  require w > 0, x > 0, y > 0, z > 0, top > 0, bottom > 0, a * x <= b * w
  require c * w * bottom == a * y * top, d * x * bottom == b * z * top
  claim c * z <= d * y

  // Multiply both sides of what's known, and then put c and d in place of a and b.
  prove (a * x) * (y * z * top) <= (b * w) * (y * z * top)
  prove (c * z) * (w * x * bottom) <= (d * y) * (w * x * bottom)
}
