// Exact fractions above zero. A dozen stages of gears can outgrow 64 bits, so they have no limit.
part proofs/ratio

import big { Nat }

pub type Positive = Int where it > 0

// It's kept in lowest terms.
pub type Ratio { numerator: Nat, denominator: Nat }
  where not numerator.is_zero() and not denominator.is_zero()

pub Ratio is Equal

pub spec fn Ratio.top(self) -> Int {
  claim result > 0

  @numerator.value()
}

pub spec fn Ratio.bottom(self) -> Int {
  claim result > 0

  @denominator.value()
}

// Whether this is the number top / bottom.
pub spec fn Ratio.is_fraction(self, top: Int, bottom: Int) -> Bool {
  @top() * bottom == top * @bottom()
}

// The distance from `target`, times both of their denominators.
pub spec fn Ratio.gap(self, target: Ratio) -> Int {
  (@top() * target.bottom() - target.top() * @bottom()).abs()
}

pub spec fn Ratio.is_as_near(self, other: Ratio, target: Ratio) -> Bool {
  @gap(target) * other.bottom() <= other.gap(target) * @bottom()
}

// Whether a/x is nearer to this than b/y is, or else as near and lower.
pub spec fn Ratio.prefers(self, a: Int, x: Int, b: Int, y: Int) -> Bool {
  a_gap = (a * @bottom() - @top() * x).abs() * y
  b_gap = (b * @bottom() - @top() * y).abs() * x
  a_gap < b_gap or (a_gap == b_gap and a * y < b * x)
}

fn lowest_terms(numerator: Nat, denominator: Nat) -> Ratio {
  require not numerator.is_zero() and not denominator.is_zero()
  claim result.is_fraction(numerator.value(), denominator.value())

  factor = numerator.gcd(denominator)
  Ratio {
    numerator: without_factor(numerator, factor),
    denominator: without_factor(denominator, factor),
  }
}

fn without_factor(number: Nat, factor: Nat) -> Nat {
  claim result.value() * factor.value() == number.value()

  division = number.div_rem(factor) else panic("a factor isn't zero")
  if not division.remainder.is_zero() { panic("a factor leaves no remainder") }
  division.quotient
}

pub fn Ratio.new(top: Positive, bottom: Positive = 1) -> Ratio {
  claim result.is_fraction(top, bottom)

  lowest_terms(Nat.from_u64(u64(top)), Nat.from_u64(u64(bottom)))
}

pub fn Ratio.scaled(self, times: Positive, over: Positive) -> Ratio {
  claim result.is_fraction(@top() * times, @bottom() * over)

  lowest_terms(@numerator.mul(Nat.from_u64(u64(times))), @denominator.mul(Nat.from_u64(u64(over))))
}

pub fn Ratio.over(self, other: Ratio) -> Ratio {
  claim result.is_fraction(@top() * other.bottom(), @bottom() * other.top())

  lowest_terms(@numerator.mul(other.denominator), @denominator.mul(other.numerator))
}

// Returns -1, 0 or 1, as this is less than, equal to or more than `other`.
pub fn Ratio.compare(self, other: Ratio) -> Int {
  claim (result == 0) == @is_fraction(other.top(), other.bottom())
  claim (result < 0) == (@top() * other.bottom() < other.top() * @bottom())

  @numerator.mul(other.denominator).compare(other.numerator.mul(@denominator))
}

// Whether this is nearer to `target` than `other` is.
pub fn Ratio.is_nearer(self, other: Ratio, target: Ratio) -> Bool {
  claim result == not other.is_as_near(self, target)

  @gap_to(target).mul(other.denominator).compare(other.gap_to(target).mul(@denominator)) < 0
}

fn Ratio.gap_to(self, target: Ratio) -> Nat {
  claim result.value() == @gap(target)

  (a, b) = (@numerator.mul(target.denominator), target.numerator.mul(@denominator))
  a.checked_sub(b) else b.checked_sub(a) else panic("one of two numbers is at least the other")
}

// Returns the nearest float, or none if this is too large for one.
pub fn Ratio.to_float(self) -> F64? {
  @numerator.to_integer().divide_to_float(@denominator.to_integer())
}

// ## As text

// The limit for each side of a fraction that comes from outside. Results may be longer.
const max_digits = 30

// Whether the text is the number top / bottom exactly, as in "100/3", "12.5" or "100".
spec fn spells(text: [u8], top: Int, bottom: Int) -> Bool {
  if text.cut('/') is (above, some(below)) {
    return is_number(above)
      and is_number(below)
      and top * value_of_digits(below, 10) == value_of_digits(above, 10) * bottom
  }

  (whole, after_point) = text.cut('.')
  places = after_point else return is_number(text) and top == value_of_digits(text, 10) * bottom
  is_number(whole + places)
    and top * Int(10).power(places.size) == value_of_digits(whole + places, 10) * bottom
}

spec fn Ratio.is_written_as(self, text: [u8]) -> Bool { spells(text, @top(), @bottom()) }

spec fn is_number(text: [u8]) -> Bool {
  text.size > 0 and every c in text { '0' <= c <= '9' }
}

pub Ratio is Shown {
  fn text(self) -> Text {
    claim @is_written_as(result)

    if @denominator.to_u64() == 1 { "{@numerator}" } else { "{@numerator}/{@denominator}" }
  }
}

pub Ratio is FromText {
  is_number = true
  misfit = "must be above 0, with at most 30 digits, as in 100, 12.5 or 100/3"

  fn read(text: Str) -> Ratio? {
    claim if result is some(ratio) { ratio.is_written_as(text) }

    parse(text, max_digits)
  }

  fn read_saved(text: Str) -> Ratio? {
    claim if result is some(ratio) { ratio.is_written_as(text) }

    parse(text, text.size)
  }
}

fn parse(text: Str, digits: Size) -> Ratio? {
  claim if result is some(ratio) { ratio.is_written_as(text) }

  (numerator, denominator) = try parse_sides(text, digits)
  if numerator.is_zero() { return none }
  lowest_terms(numerator, denominator)
}

// Returns the numerator, which may be zero, and the denominator.
fn parse_sides(text: Str, digits: Size) -> (Nat, Nat)? {
  claim if result is some((top, bottom)) {
    bottom.value() > 0 and spells(text, top.value(), bottom.value())
  }

  (top, bottom) = try fraction_digits(text)
  numerator = try Nat.parse_decimal(top, digits)
  denominator = try Nat.parse_decimal(bottom, digits)
  if denominator.is_zero() { return none }
  (numerator, denominator)
}

// Splits "100/3" into 100 and 3, and "12.5" into 125 and 10.
fn fraction_digits(text: Str) -> (Text, Text)? {
  if text.cut('/') is (top, some(bottom)) { return (top, bottom) }
  (whole, some(places)) = text.cut('.') else return (text, "1")
  if whole.is_empty() or places.is_empty() { return none }
  proof one_and_zeros(places.size)
  (whole + places, "1" + "0".repeat(places.size))
}

// ## Tolerances

// A percentage from 0 to 100. Since a Ratio can't be zero, that's none.
pub type Tolerance { percent: Ratio? }

pub Tolerance is Equal

pub spec fn Tolerance.top(self) -> Int { @percent?.top() else 0 }
pub spec fn Tolerance.bottom(self) -> Int { @percent?.bottom() else 1 }

// Whether the value is within this percentage of the target, on either side. The boundary is
// within.
pub fn Tolerance.admits(self, value: Ratio, target: Ratio) -> Bool {
  claim result == (value.gap(target) * 100 * @bottom() <= @top() * target.top() * value.bottom())

  gap = value.gap_to(target)
  percent = @percent else return gap.is_zero()
  allowed = percent.numerator.mul(target.numerator).mul(value.denominator)
  gap.mul(Nat.from_u64(100)).mul(percent.denominator).compare(allowed) <= 0
}

pub Tolerance is Shown {
  fn text(self) -> Text {
    claim spells(result, @top(), @bottom())

    if @percent is some(percent) { percent.text() } else { "0" }
  }
}

pub Tolerance is FromText {
  is_number = true
  misfit = "must be 0 to 100, with at most 30 digits, as in 5, 0.5 or 1/3"

  fn read(text: Str) -> Tolerance? {
    claim if result is some(read) {
      spells(text, read.top(), read.bottom()) and read.top() <= 100 * read.bottom()
    }

    (numerator, denominator) = try parse_sides(text, max_digits)
    if numerator.is_zero() { return Tolerance { percent: none } }

    percent = lowest_terms(numerator, denominator)
    proof equal_fractions_are_spelled_alike(text, numerator.value(), denominator.value(), percent)
    if percent.compare(Ratio(100)) > 0 { return none }
    Tolerance { percent }
  }
}
