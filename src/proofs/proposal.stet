// Why the pair with the nearest ratio gives the nearest speed.
part of proposal

// A speed misses the target by as much as its gearbox misses the ratio, times the driving speed.
proof fn gap_scales(gearbox: Gearbox, driving: Ratio, driven: Ratio, wanted: Ratio, target: Ratio) {
  require wanted.is_fraction(target.top() * driving.bottom(), target.bottom() * driving.top())
  require driven.is_fraction(driving.top() * gearbox.top(), driving.bottom() * gearbox.bottom())

  spec excess = gearbox.top() * wanted.bottom() - wanted.top() * gearbox.bottom()
  spec top = driving.top() * target.bottom()
  spec bottom = driving.bottom() * wanted.bottom()
  claim driven.gap(target) * gearbox.bottom() * bottom == excess.abs() * driven.bottom() * top

  prove (driven.top() * target.bottom() - target.top() * driven.bottom()) * gearbox.bottom()
      * bottom
    == excess * driven.bottom() * top
}

// If a/w <= b/x, then that's still so once both are multiplied by top/bottom, to give c/y and d/z.
proof fn scaling_keeps_order(
  a: Int,
  w: Int,
  b: Int,
  x: Int,
  c: Int,
  y: Int,
  d: Int,
  z: Int,
  top: Int,
  bottom: Int,
) {
  require w > 0, x > 0, y > 0, z > 0, top > 0, bottom > 0, a * x <= b * w
  require c * w * bottom == a * y * top, d * x * bottom == b * z * top
  claim c * z <= d * y

  // Multiply both sides of what's known, and then put c and d in place of a and b.
  prove (a * x) * (y * z * top) <= (b * w) * (y * z * top)
  prove (c * z) * (w * x * bottom) <= (d * y) * (w * x * bottom)
}
