// Finds the gearbox in stock whose ratio is nearest to the one that's wanted.
//
// Sixty sizes make 47 billion gearboxes of three stages. But the order of the drivers doesn't
// change the ratio, and nor does that of the driven gears, so there are only 37,820 ways to pick
// either side. With those in order, each set of drivers only has to be tried with a few sets of
// driven gears.
part proofs/search

import ./gearbox { Gearbox, Pair, StageCount }
import ./gearing { Teeth }
import ./ratio { Ratio, fractions_are_ordered }
import ./stock { Bin }

// The first pass tries one set of drivers in this many. It only affects the speed, since the second
// pass tries them all.
const sample_step = 64

// Returns the nearest gearbox that has just this many stages. Of two that are as near it takes the
// slower, then that with fewer teeth, and then that with the smaller gear at the first difference.
pub fn nearest_gearbox(bins: [Bin], stages: StageCount, wanted: Ratio) -> Gearbox? {
  claim if result is some(found) { found.stages.size == stages and found.is_in_stock(bins) }
  claim every other: Gearbox {
    if other.stages.size == stages and other.is_in_stock(bins) {
      result is some(found) and not other.beats(found, wanted)
    }
  }

  supply = Supply(bins, stages)
  sides = supply.sides()
  var bracket = Bracket {}

  // A sample of the drivers narrows the bracket first. While it's wide, drivers that have a scarce
  // gear are tried with every side that has it too, and those can be millions of choices.
  for at in 0..sides.size by sample_step { bracket.try_drivers(sides[at], sides, supply, wanted) }

  for at, drivers in sides {
    invariant bracket.is_sound(supply, wanted)
    invariant every other: Choice {
      if supply.can_make(other) and sides[..at].has(other.drivers) { bracket.rules_out(other) }
    }

    bracket.try_drivers(drivers, sides, supply, wanted)
  }

  prove every other: Gearbox {
    if other.stages.size == stages and other.is_in_stock(bins) {
      bracket.rules_out(padded(other).in_order()) and every found: Gearbox {
        if found.stages.size == stages and other.beats(found, wanted) {
          padded(other).in_order().beats(padded(found), wanted)
        }
      }
    }
  } by {
    a_choice_stands_for(other, supply, bins, wanted)
  }

  found = (try bracket.nearer_side(wanted)).gearbox(stages)
  proof padding_keeps_stock(found, supply, bins)
  found
}

// ## Choices
// There may be millions to look at, so they have a fixed size. One with fewer than three stages
// begins with stages of 1:1, which change nothing.

// The drivers, or the driven gears. Their order is the one that wins a tie.
type Side { small: Teeth, middle: Teeth, large: Teeth }

fn Side.product(self) -> Int { @small * @middle * @large }

fn Side.uses(self, teeth: Teeth) -> Int {
  Int(@small == teeth) + Int(@middle == teeth) + Int(@large == teeth)
}

type Choice { drivers: Side, driven: Side }

fn Choice.ratio(self) -> Ratio { Ratio(@drivers.product(), @driven.product()) }

fn Choice.is_slower(self, other: Choice) -> Bool {
  @drivers.product() * other.driven.product() < other.drivers.product() * @driven.product()
}

// Of two choices with one ratio, that with the lower rank wins.
fn Choice.rank(self) -> (Int, Int, Int, Int, Int, Int, Int) {
  (a, b) = (@drivers, @driven)
  total = a.small + b.small + a.middle + b.middle + a.large + b.large
  (total, a.small, b.small, a.middle, b.middle, a.large, b.large)
}

fn Choice.gearbox(self, stages: StageCount) -> Gearbox {
  claim result.stages.size == stages
  claim if @drivers.is_padded(stages) and @driven.is_padded(stages) { padded(result) == self }

  pairs = [
    Pair { driver_teeth: @drivers.small, driven_teeth: @driven.small },
    Pair { driver_teeth: @drivers.middle, driven_teeth: @driven.middle },
    Pair { driver_teeth: @drivers.large, driven_teeth: @driven.large },
  ]
  Gearbox { stages: copy pairs[3 - stages..] }
}

// The most that `Teeth` allows.
const max_teeth: Teeth = 1_000

// `counts[teeth]` is the number of gears in stock that have that many teeth.
type Supply { counts: List<Int>, stages: StageCount } where counts.size == max_teeth + 1

fn Supply.new(bins: [Bin], stages: StageCount) -> Supply {
  claim result.is_from(bins) and result.stages == stages

  var counts = List.filled(max_teeth + 1, 0)
  for bin in bins { counts[bin.teeth] += bin.count }

  Supply { counts, stages }
}

fn Supply.has_enough(self, choice: Choice, teeth: Teeth) -> Bool {
  padding = if teeth == 1 { 2 * (3 - @stages) } else { 0 }
  choice.drivers.uses(teeth) + choice.driven.uses(teeth) - padding <= @counts[teeth]
}

fn Supply.holds(self, choice: Choice) -> Bool {
  (a, b) = (choice.drivers, choice.driven)
  gears = [a.small, a.middle, a.large, b.small, b.middle, b.large]
  gears.all(teeth => @has_enough(choice, teeth))
}

// Returns every side that's made of sizes in stock, from the lowest product to the highest.
fn Supply.sides(self) -> List<Side> {
  claim every side: Side { result.has(side) == @offers(side) }
  claim is_rising(result)

  var sizes = List<Teeth>()
  for teeth in 1..=max_teeth {
    invariant every size: Teeth { sizes.has(size) == (size < teeth and @counts[size] > 0) }

    if @counts[teeth] > 0 { sizes.push(teeth) }
  }

  padding: List<Teeth> = [1]
  smalls = if @stages >= 3 { sizes[..] } else { padding[..] }
  middles = if @stages >= 2 { sizes[..] } else { padding[..] }
  var sides = List<Side>()
  for i, small in smalls {
    invariant every side in sides { @offers(side) }

    for j, middle in middles {
      for k, large in sizes {
        invariant every side: Side {
          if @offers(side)
              and (smalls[..i].has(side.small)
                or (side.small == small
                  and (middles[..j].has(side.middle)
                    or (side.middle == middle and sizes[..k].has(side.large))))) {
            sides.has(side)
          }
        }

        if small <= middle <= large { sides.push(Side { small, middle, large }) }
      }
    }
  }

  sides.sort_by_int(side => side.product())
  sides
}

// ## The search

// The best choices so far on each side of the wanted ratio. An exact one counts as below.
type Bracket { below: Choice? = none, above: Choice? = none }

fn Bracket.is_too_slow(self, choice: Choice) -> Bool {
  @below is some(below) and choice.is_slower(below)
}

fn Bracket.is_too_fast(self, choice: Choice) -> Bool {
  @above is some(above) and above.is_slower(choice)
}

// Whether the choice is beyond a side of the bracket, or is level with one and doesn't win the tie.
fn Bracket.rules_out(self, choice: Choice) -> Bool {
  @is_too_slow(choice)
    or @is_too_fast(choice)
    or (@below is some(below) and not below.is_slower(choice) and below.rank() <= choice.rank())
    or (@above is some(above) and not choice.is_slower(above) and above.rank() <= choice.rank())
}

// Each of `sides` gives these drivers a lower ratio than the last, so those that could narrow the
// bracket are all together.
fn Bracket.try_drivers(edit self, drivers: Side, sides: [Side], supply: Supply, wanted: Ratio) {
  proved require @is_sound(supply, wanted) and is_rising(sides) and supply.offers(drivers)
  proved require every side in sides { supply.offers(side) }
  claim @is_sound(supply, wanted)
  claim every other: Choice {
    if (old self).rules_out(other) { @rules_out(other) }
  }

  claim every driven in sides {
    if supply.holds(Choice { drivers, driven }) { @rules_out(Choice { drivers, driven }) }
  }

  first = sides.partition_point(driven => @is_too_fast(Choice { drivers, driven }))
  prove every i in 0..first { @is_too_fast(Choice { drivers, driven: sides[i] }) }

  for at in first..sides.size {
    invariant every driven in sides[..at] {
      if supply.holds(Choice { drivers, driven }) { @rules_out(Choice { drivers, driven }) }
    }

    choice = Choice { drivers, driven: sides[at] }
    if @is_too_slow(choice) {
      prove every i in at..sides.size { @is_too_slow(Choice { drivers, driven: sides[i] }) }

      break
    }

    if not @rules_out(choice) and supply.holds(choice) { @narrow(choice, wanted) }
  }
}

// `wanted` may have hundreds of digits, so this is only called for a choice that's sure to be kept.
fn Bracket.narrow(edit self, choice: Choice, wanted: Ratio) {
  proved require not @rules_out(choice)
  claim self
    == if choice.is_above(wanted) {
      Bracket { ..old self, above: choice }
    } else {
      Bracket { ..old self, below: choice }
    }

  claim @rules_out(choice)
  claim every other: Choice {
    if (old self).rules_out(other) { @rules_out(other) }
  } by {
    if (old @below) is some(below) { slower_is_ordered(other, below, choice) }
    if (old @above) is some(above) { slower_is_ordered(choice, above, other) }
  }

  if wanted.compare(choice.ratio()) < 0 { @above = choice } else { @below = choice }
}

fn Bracket.nearer_side(self, wanted: Ratio) -> Choice? {
  proved require (if @below is some(below) { not below.is_above(wanted) })
    and (if @above is some(above) { above.is_above(wanted) })
  claim result == @below or result == @above
  claim every other: Choice {
    if @rules_out(other) { result is some(choice) and not other.beats(choice, wanted) }
  }

  proof a_side_is_best(self, wanted)
  below = @below else return @above
  above = @above else return below
  (low, high) = (below.ratio(), above.ratio())
  proof nearer_side_is_best(below, above, low, high, wanted)
  if high.is_nearer(low, wanted) { above } else { below }
}
