// The gears in the club's cupboard, and the choice of a pair from them.
part proofs/stock

import json { Json }
import sql { Row }
import ./gearing { Teeth }
import ./ratio { Ratio }

pub type GearCount = Int where 0 <= it <= 1_000_000

// All of the cupboard's gears of one size.
pub data Bin { teeth: Teeth, count: GearCount }
pub Bin is Json
pub Bin is Row { keyed_by = ["teeth"] }

// Two external gears. The driven one turns at driver_teeth / driven_teeth of the driver's speed.
pub data Pair { driver_teeth: Teeth, driven_teeth: Teeth }
pub Pair is Json, Row

fn Pair.ratio(self) -> Ratio { Ratio(@driver_teeth, @driven_teeth) }

fn Pair.is_slower(self, other: Pair) -> Bool {
  @driver_teeth * other.driven_teeth < other.driver_teeth * @driven_teeth
}

// Returns none if these bins can't supply a gear each.
fn pair_from(driver: Bin, driven: Bin) -> Pair? {
  needed = if driver.teeth == driven.teeth { 2 } else { 1 }
  if driver.count < needed or driven.count < needed { return none }
  Pair { driver_teeth: driver.teeth, driven_teeth: driven.teeth }
}

spec fn has_gears(bins: [Bin], teeth: Int, count: Int) -> Bool {
  any bin in bins { bin.teeth == teeth and bin.count >= count }
}

pub spec fn Pair.is_in_stock(self, bins: [Bin]) -> Bool {
  if @driver_teeth == @driven_teeth { return has_gears(bins, @driver_teeth, 2) }
  has_gears(bins, @driver_teeth, 1) and has_gears(bins, @driven_teeth, 1)
}

// The pair's ratio less `wanted`, times both of their denominators.
pub spec fn Pair.excess(self, wanted: Ratio) -> Int {
  @driver_teeth * wanted.bottom() - wanted.top() * @driven_teeth
}

pub spec fn Pair.is_as_near(self, other: Pair, wanted: Ratio) -> Bool {
  @excess(wanted).abs() * other.driven_teeth <= other.excess(wanted).abs() * @driven_teeth
}

// Returns the pair in stock whose ratio is nearest to `wanted`. Of two ratios that are as near it
// takes the slower, and of pairs with one ratio, that whose driver comes first in `bins`.
pub fn nearest_pair(bins: [Bin], wanted: Ratio) -> Pair? {
  claim if result is some(pair) { pair.is_in_stock(bins) }
  claim every other: Pair {
    if other.is_in_stock(bins) { result is some(pair) and pair.is_as_near(other, wanted) }
  }

  var bracket = Bracket {}
  for row, driver in bins {
    invariant bracket.surrounds(wanted) and bracket.is_in_stock(bins)

    for column, driven in bins {
      invariant every other: Pair {
        if other.comes_from(bins[..row], bins) or other.comes_from([driver], bins[..column]) {
          bracket.rules_out(other)
        }
      }

      if pair_from(driver, driven) is some(pair) { bracket.narrow(pair, wanted) }
    }
  }

  bracket.nearer_side(wanted)
}

// The nearest pairs so far on each side of the wanted ratio. An exact one counts as below.
type Bracket { below: Pair? = none, above: Pair? = none }

fn Bracket.narrow(edit self, pair: Pair, wanted: Ratio) {
  proved require @surrounds(wanted)
  claim @surrounds(wanted)
  claim (@below == old @below or @below == pair) and (@above == old @above or @above == pair)
  claim every other: Pair {
    if other == pair or (old self).rules_out(other) { @rules_out(other) }
  }

  // There may be a million pairs. These two tests spare nearly all of them the long arithmetic.
  if @below is some(below) and not below.is_slower(pair) { return }
  if @above is some(above) and not pair.is_slower(above) { return }

  if wanted.compare(pair.ratio()) < 0 { @above = pair } else { @below = pair }
}

fn Bracket.nearer_side(self, wanted: Ratio) -> Pair? {
  proved require @surrounds(wanted)
  claim result == @below or result == @above
  claim every other: Pair {
    if @rules_out(other) { result is some(pair) and pair.is_as_near(other, wanted) }
  }

  proof a_side_is_nearest(self, wanted)
  below = @below else return @above
  above = @above else return below
  halfway = Ratio(
    below.driver_teeth * above.driven_teeth + above.driver_teeth * below.driven_teeth,
    2 * below.driven_teeth * above.driven_teeth,
  )
  proof halfway_decides(below, above, halfway, wanted)
  if halfway.compare(wanted) < 0 { above } else { below }
}
