import random
import ./parts { gearbox_of }
import ./stock { GearCount }

fn nearest(counts: [(Teeth, GearCount)], stages: StageCount, wanted: Ratio) -> Gearbox? {
  nearest_gearbox(counts.map(((teeth, count)) => Bin { teeth, count }), stages, wanted)
}

fn choice(counts: [(Teeth, GearCount)], wanted: Ratio) -> (Int, Int)? {
  pair = (try nearest(counts, 1, wanted)).stages[0]
  (pair.driver_teeth, pair.driven_teeth)
}

test "an exact pair is found, and otherwise the nearest" {
  expect choice([(12, 1), (36, 1), (60, 1)], Ratio(1, 5)) == (12, 60)
  expect choice([(12, 1), (36, 1), (60, 1)], Ratio(2)) == (60, 36)
  expect choice([(12, 1), (36, 1), (60, 1)], Ratio(1_000_000)) == (60, 12)
}

test "an empty bin gives no gear, and one gear doesn't make a pair" {
  expect choice([], Ratio(1)) is none
  expect choice([(12, 1), (24, 0)], Ratio(1)) is none
  expect choice([(12, 1), (24, 1)], Ratio(1)) == (12, 24)
  expect choice([(12, 1), (24, 2)], Ratio(1)) == (24, 24)
}

test "a tie goes to the slower pair, and then to the smaller gears" {
  expect choice([(12, 1), (24, 1)], Ratio(5, 4)) == (12, 24)
  expect choice([(12, 1), (24, 1), (48, 1)], each(Ratio(1, 2), Ratio(49, 100))) == (12, 24)
}

test "no two gears from the cupboard come nearer than the pair that's chosen" (seed: u64) {
  var rng = random.new(seed)
  gears = List.filled_by(rng.below(9), _ => 1 + rng.below(12))
  (top, bottom) = (1 + rng.below(30), 1 + rng.below(30))

  var pairs = List<(Int, Int)>()
  for i, driver in gears {
    for j, driven in gears {
      if i != j { pairs.push((driver, driven)) }
    }
  }

  var counts = List<(Teeth, GearCount)>()
  for teeth in 1..=12 { counts.push((teeth, gears.count(gear => gear == teeth))) }
  chosen = choice(counts, Ratio(top, bottom))
  expect (chosen is none) == pairs.is_empty()

  if chosen is some(pair) {
    expect pairs.has(pair)
    expect pairs.all(other => distance(pair, top, bottom) <= distance(other, top, bottom))
  }
}

// How far a pair is from top / bottom, scaled up to a whole number. 1 to 12 all divide 27,720.
fn distance(pair: (Int, Int), top: Int, bottom: Int) -> Int {
  (27_720 * bottom * pair.0 / pair.1 - 27_720 * top).abs()
}

test "a gearbox needs all of its gears at once" {
  expect nearest([(12, 3), (48, 1), (60, 2)], 3, Ratio(1, 125))
    == gearbox_of([(12, 48), (12, 60), (12, 60)])
  expect nearest([(12, 2), (60, 1)], 2, Ratio(1)) is none
}

test "a gear with one tooth isn't confused with a stage that's left out" {
  expect nearest([(1, 1), (2, 3)], 2, Ratio(1, 4)) == gearbox_of([(1, 2), (2, 2)])
  expect nearest([(1, 3)], 2, Ratio(1)) is none
}

test "of gearboxes with one ratio, fewer teeth come before a smaller first gear" {
  // 2:3, 30:40 has the same ratio.
  expect nearest([(2, 1), (3, 1), (30, 1), (40, 1), (11, 3), (22, 1)], 2, Ratio(1, 2))
    == gearbox_of([(11, 11), (11, 22)])
}

test "the order of the bins doesn't matter" {
  expect nearest([(60, 2), (48, 1), (12, 3)], 2, Ratio(1, 20)) == gearbox_of([(12, 48), (12, 60)])
}
