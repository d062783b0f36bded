import random
import ./design { Motor, Wheel }
import ./gearing { Direction }
import ./parts { arm, crowded_arm, one_pair, refusal, wish_for }

test "a pair goes from a turning shaft to an idle one" {
  expect refusal(() => {
    _ = propose(arm(), wish_for(each("roller", "knee"), "claw"), one_pair)
  }) == "not_turning"

  expect refusal(() => {
    _ = propose(arm(), wish_for("elbow", each("elbow", "input", "knee")), one_pair)
  }) == "not_idle"

  expect refusal(() => { _ = propose(arm(), wish_for("elbow", "claw"), []) }) == "out_of_stock"
}

test "a direction is that of the driven shaft, whichever way the driving one turns" {
  (from_shaft, direction, stages) = each(
    ("input", Direction.clockwise, 2),
    ("input", Direction.counterclockwise, 1),
    ("elbow", Direction.clockwise, 1),
    ("elbow", Direction.counterclockwise, 2),
  )
  wish = Wish { ..wish_for(from_shaft, "claw"), max_stages: 3, direction }
  proposed = propose(arm(), wish, [Bin { teeth: 12, count: 6 }])
  expect proposed.speed.direction == direction and proposed.gearbox.stages.size == stages
}

test "a wish gets the first refusal that applies" {
  full = crowded_arm(400, 1)
  empty = List<Bin>()
  many = List.filled_by(61, at => Bin { teeth: at + 1, count: 1 })
  wish = Wish { ..wish_for("elbow", "claw"), max_stages: 2, direction: :counterclockwise }
  for (plan, asked, stocked, code) in [
    (full, Wish { ..wish, from_shaft: "roller", to_shaft: "input" }, many, "not_turning"),
    (full, Wish { ..wish, to_shaft: "input" }, many, "not_idle"),
    (full, wish, many, "too_many_sizes"),
    (full, Wish { ..wish, max_stages: 1 }, empty, "wrong_direction"),
    (full, wish, empty, "design_full"),
    (arm(), wish, one_pair, "out_of_stock"),
  ] {
    expect refusal(() => { _ = propose(plan, asked, stocked) }) == code
  }
}

// ## A model of choosing
// It tries every way to draw gears from a heap, and follows the rules word for word. The motor
// turns "a" at `motor_rpm`, and speeds are whole numbers, since every size divides 12.

const motor_rpm = 12 * 12 * 12
const model_sizes: List<Int> = [1, 2, 3, 4, 6, 12]

data Drawn { gears: List<Int>, rpm: Int }

// Adds every train that begins with `drawn`, and has at most `stages` more.
fn draw_stages(edit trains: List<Drawn>, drawn: Drawn, heap: [Int], stages: Int) {
  if stages == 0 { return }
  for driver in Set.of(heap) {
    var rest = copy heap
    _ = rest.remove(rest.find(driver) else never)
    for driven in Set.of(rest) {
      var left = copy rest
      _ = left.remove(left.find(driven) else never)
      longer = Drawn { gears: drawn.gears + [driver, driven], rpm: drawn.rpm * driver / driven }
      trains.push(longer)
      draw_stages(edit trains, longer, left, stages - 1)
    }
  }
}

// Returns the gears and their rpm, or the refusal's code, with any rpm that its message gives.
fn model_answer(heap: [Int], room: Int, wish: Wish, target: Int, percent: Int?) -> Text {
  allowed = [1, 2, 3].filter(stages => stages <= (wish.max_stages else 1)).filter(stages => {
    turns: Direction = if stages == 2 { :clockwise } else { :counterclockwise }
    wish.direction is none or wish.direction == turns
  })

  if allowed.is_empty() { return "wrong_direction" }
  if allowed.all(stages => stages > room) { return "design_full" }

  var trains = List<Drawn>()
  draw_stages(edit trains, Drawn { gears: [], rpm: motor_rpm }, heap, wish.max_stages else 1)
  trains.retain(train => allowed.has(train.gears.size / 2) and train.gears.size / 2 <= room)
  overall = nearest_of(trains, target) else return "out_of_stock"
  limit = percent else return "{overall.gears} at {overall.rpm}"

  trains.retain(train => (train.rpm - target).abs() * 100 <= limit * target)
  fewest = trains.map(train => train.gears.size).min() else return "out_of_reach at {overall.rpm}"
  best = nearest_of(trains.filter(train => train.gears.size == fewest), target) else never
  "{best.gears} at {best.rpm}"
}

fn nearest_of(trains: [Drawn], target: Int) -> Drawn? {
  trains.min_by(train => {
    ((train.rpm - target).abs(), train.gears.size, train.rpm, train.gears.sum(), train.gears[..])
  })
}

fn real_answer(heap: [Int], room: Int, wish: Wish) -> Text {
  var plan = Design { name: "model", shafts: ["a", "b"] }
  plan.motors.push(Motor { name: "m", shaft: "a", rpm: Ratio(motor_rpm), direction: :clockwise })
  plan.wheels = List.filled_by(400 - 2 * room, at => Wheel { name: "{at}", shaft: "a", teeth: 1 })

  stocked = model_sizes.map(teeth => Bin { teeth, count: heap.count(gear => gear == teeth) })
  proposed = propose(plan, wish, stocked) catch e {
    (_, some(rpm)) = e.public_message().cut_text("the nearest is ") else return e.client_code()
    return "{e.client_code()} at {rpm.trim_suffix(" rpm")}"
  }

  "{proposed.gearbox.gears()} at {proposed.speed.rpm}"
}

test "a proposal is the one that the rules pick from every possible train" (seed: u64) {
  var rng = random.new(seed)
  for _ in 0..10 {
    heap = List.filled_by(rng.below(10), _ => model_sizes[rng.below(6)])
    room = [0, 1, 2, 3, 3, 3, 3, 3][rng.below(8)]

    // Round targets give the most ties.
    target = (1 + rng.below(30)) * [1, 6, 36, 144, 864][rng.below(5)]
    percent = [0, 5, 20, 25, 50, 100].get(rng.below(12))
    wish = Wish {
      from_shaft: "a",
      to_shaft: "b",
      target_rpm: Ratio(target),
      max_stages: [none, some(1), some(2), some(3), some(3)][rng.below(5)],
      direction: Direction.all.get(rng.below(4)),
      tolerance_percent: if percent is some(n) { Tolerance.read("{n}") } else { none },
    }

    expect real_answer(heap, room, wish) == model_answer(heap, room, wish, target, percent)
  }
}
