// Why a fraction's text has its exact value, and how fractions compare.
part of ratio

proof fn one_and_zeros(count: Size) {
  claim value_of_digits("1" + "0".repeat(count), 10) == Int(10).power(count)

  if count > 0 { one_and_zeros(count - 1) }
}

proof fn equal_fractions_are_spelled_alike(text: [u8], top: Int, bottom: Int, ratio: Ratio) {
  require bottom > 0, spells(text, top, bottom), ratio.is_fraction(top, bottom)
  claim ratio.is_written_as(text)
}

// If a/x is b/y, then c/z is both or neither.
pub proof fn equal_fractions(a: Int, x: Int, b: Int, y: Int, c: Int, z: Int) {
  require x > 0, y > 0, a * y == b * x
  claim (a * z == c * x) == (b * z == c * y)
}

// If a/x <= b/y <= c/z, then a/x <= c/z, and they're only equal if all three are.
pub proof fn fractions_are_ordered(a: Int, x: Int, b: Int, y: Int, c: Int, z: Int) {
  require x > 0, y > 0, z > 0
  claim if a * y <= b * x and b * z <= c * y { a * z <= c * x }
  claim if a * y < b * x and b * z <= c * y { a * z < c * x }
  claim if a * y <= b * x and b * z < c * y { a * z < c * x }
}

// Multiplying a/x, b/y and `wanted` by top/bottom gives `first`, `second` and `target`, which
// compare in the same ways.
pub proof fn scaling_keeps_preference(
  a: Int,
  x: Int,
  b: Int,
  y: Int,
  wanted: Ratio,
  top: Int,
  bottom: Int,
  first: Ratio,
  second: Ratio,
  target: Ratio,
) {
  spec a_gap = (a * wanted.bottom() - wanted.top() * x).abs()
  spec b_gap = (b * wanted.bottom() - wanted.top() * y).abs()

  require x > 0, y > 0, top > 0, bottom > 0
  require wanted.is_fraction(target.top() * bottom, target.bottom() * top)
  require first.is_fraction(top * a, bottom * x), second.is_fraction(top * b, bottom * y)

  claim first.is_as_near(second, target) == (a_gap * y <= b_gap * x)
  claim second.is_as_near(first, target) == (b_gap * x <= a_gap * y)
  claim (first.top() * second.bottom() <= second.top() * first.bottom()) == (a * y <= b * x)
  claim (second.top() * first.bottom() <= first.top() * second.bottom()) == (b * x <= a * y)

  gap_scales(a, x, wanted, top, bottom, first, target)
  gap_scales(b, y, wanted, top, bottom, second, target)
  scaling_keeps_order(
    a_gap,
    x,
    b_gap,
    y,
    first.gap(target),
    first.bottom(),
    second.gap(target),
    second.bottom(),
    top * target.bottom(),
    bottom * wanted.bottom(),
  )
  scaling_keeps_order(
    a,
    x,
    b,
    y,
    first.top(),
    first.bottom(),
    second.top(),
    second.bottom(),
    top,
    bottom,
  )
}

// A scaled fraction misses the target by as much as it missed `wanted`, times the scale.
proof fn gap_scales(
  a: Int,
  x: Int,
  wanted: Ratio,
  top: Int,
  bottom: Int,
  scaled: Ratio,
  target: Ratio,
) {
  spec excess = a * wanted.bottom() - wanted.top() * x

  require x > 0, top > 0, bottom > 0
  require wanted.is_fraction(target.top() * bottom, target.bottom() * top)
  require scaled.is_fraction(top * a, bottom * x)

  claim scaled.gap(target) * x * (bottom * wanted.bottom())
    == excess.abs() * scaled.bottom() * (top * target.bottom())
}

// Multiplying a/w and b/x by top/bottom gives c/y and d/z, which are in the same order.
proof fn scaling_keeps_order(
  a: Int,
  w: Int,
  b: Int,
  x: Int,
  c: Int,
  y: Int,
  d: Int,
  z: Int,
  top: Int,
  bottom: Int,
) {
  require w > 0, x > 0, y > 0, z > 0, top > 0, bottom > 0
  require c * w * bottom == a * y * top, d * x * bottom == b * z * top
  claim (c * z <= d * y) == (a * x <= b * w) and (d * y <= c * z) == (b * w <= a * x)

  // The two differences are positive multiples of each other.
  prove (c * z - d * y) * (w * x * bottom) == (a * x - b * w) * (y * z * top)

  signs_agree(c * z - d * y, w * x * bottom, a * x - b * w, y * z * top)
}

proof fn signs_agree(a: Int, x: Int, b: Int, y: Int) {
  require x > 0, y > 0, a * x == b * y
  claim (a <= 0) == (b <= 0) and (a >= 0) == (b >= 0)
}
