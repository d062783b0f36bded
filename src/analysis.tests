import random
import ./gearing { Coupling }
import ./parts { clockwise, counterclockwise, link, mesh, train_of }

test "three gears in a triangle lock, with or without a motor" {
  links = [mesh((0, 12), (1, 24)), mesh((1, 24), (2, 36)), mesh((2, 36), (0, 12))]
  motors: List<(Size, Speed)> = if each(true, false) { [(0, clockwise(100))] } else { [] }
  expect analyze(train_of(3, links, motors)) == Analysis {
    states: [:jammed, :jammed, :jammed],
    jams: [
      :locked_loop(LockedLoop { shaft: 0, links: [0, 1, 2], ratio: Ratio(1), reverses: true }),
    ],
  }
}

test "four gears in a ring turn" {
  links = [
    mesh((0, 12), (1, 24)),
    mesh((1, 24), (2, 36)),
    mesh((2, 36), (3, 7)),
    mesh((3, 7), (0, 12)),
  ]
  found = analyze(train_of(4, links, [(0, clockwise(100))]))
  expect found.jams.is_empty() and found.states[3] == :turning(counterclockwise(1200, 7))
}

test "the smallest disagreement jams, and only the loop's own links are blamed" {
  links = [
    mesh((0, 12), (1, 24)),
    link(:chain, (1, 999), (2, 1000)),
    link(:chain, (1, 998), (2, 999)),
  ]
  locked = LockedLoop { shaft: 2, links: [1, 2], ratio: Ratio(998_000, 998_001), reverses: false }
  expect analyze(train_of(3, links, [(0, clockwise(100))])).jams == [:locked_loop(locked)]
}

test "motors share a load only if they agree" {
  second = each(counterclockwise(50), clockwise(50), counterclockwise(51))
  found = analyze(train_of(2, [mesh((0, 12), (1, 24))], [(0, clockwise(100)), (1, second)]))
  fight = MotorFight { shaft: 1, motor: 1, rival: 0, rival_demands: counterclockwise(50) }
  expected: List<Jam> = if second == counterclockwise(50) { [] } else { [:motor_fight(fight)] }
  expect found.jams == expected
}

test "a jam leaves shafts that aren't joined to it alone" {
  motors: List<(Size, Speed)> = [(0, clockwise(1)), (0, clockwise(2)), (2, clockwise(3))]
  expect analyze(train_of(4, [mesh((0, 12), (1, 24))], motors)).states
    == [:jammed, :jammed, :turning(clockwise(3)), :idle]
}

test "each separate part lists its first ten loops, and all of its fights" {
  loops = each(9, 10, 11, 30)
  var links = List<Link>()
  for extra in 0..=loops {
    links.extend([mesh((0, 12), (1, 12 + extra)), mesh((2, 12), (3, 12 + extra))])
  }

  found = analyze(train_of(4, links, [(0, clockwise(1)), (0, clockwise(2))]))
  listed = min(loops, 10)
  expect found.states.all(state => state == :jammed)
  expect found.jams.map(jam => jam.shaft())
    == List.filled(listed, [1, 3]).flat_map(pair => pair) + [0]
  expect found.jams[0] is :locked_loop(first) and first.links == [0, 2]
}

// ## A slow model
// It walks every path, as the spec puts it. A speed is a whole number, which is negative if it's
// counterclockwise. Wheels have 1 to 3 teeth and a path has at most 5 links, so a multiple of this
// always divides exactly.
const unit = 7_776

fn signed(speed: Speed) -> Int {
  rpm = "{speed.rpm}".to_int() else panic("the model's speeds are whole")
  if speed.direction == :clockwise { rpm } else { -rpm }
}

fn walk(train: Train, shaft: Size, speed: Int, behind: [Size], edit demands: List<List<Int>>) {
  demands[shaft].push_unique(speed)
  if behind.has(shaft) { return }
  for joint in train.links {
    sign = if joint.coupling is :external_mesh | :crossed_belt { -1 } else { 1 }
    for (near, far) in [(joint.a, joint.b), (joint.b, joint.a)] {
      if near.shaft != shaft { continue }
      walk(train, far.shaft, sign * speed * near.teeth / far.teeth, behind + [shaft], edit demands)
    }
  }
}

// Returns the different speeds that are demanded of each shaft.
fn demands_from(train: Train, starts: [(Size, Int)]) -> List<List<Int>> {
  var demands = List.filled(train.shaft_count, List<Int>())
  for (shaft, speed) in starts { walk(train, shaft, speed, [], edit demands) }
  demands
}

fn small_train(edit rng: random.Rng) -> Train {
  shafts = 1 + rng.below(5)
  sizes = 1 + rng.below(3)  // With few sizes, loops and motors often agree.
  links = List.filled_by(
    rng.below(7),
    _ => link(
      Coupling.all[rng.below(Coupling.all.size)],
      (rng.below(shafts), 1 + rng.below(sizes)),
      (rng.below(shafts), 1 + rng.below(sizes)),
    ),
  )
  speeds = [clockwise(unit), counterclockwise(unit), clockwise(2 * unit)]
  var motors = List<(Size, Speed)>()
  for _ in 0..rng.below(4) { motors.push((rng.below(shafts), speeds[rng.below(3)])) }
  train_of(shafts, links, motors)
}

test "the analysis agrees with walking every path" (seed: u64) {
  var rng = random.new(seed)
  for _ in 0..20 {
    train = small_train(edit rng)
    found = analyze(train)
    driven = demands_from(train, train.motors.map(motor => (motor.shaft, signed(motor.speed))))
    expect found.jams.is_empty() == not found.states.has(:jammed)

    for shaft, state in found.states {
      is_locked = demands_from(train, [(shaft, unit)]).any(speeds => speeds.size > 1)
      match state {
        :turning(speed) => expect not is_locked and driven[shaft] == [signed(speed)]
        :idle => expect not is_locked and driven[shaft].is_empty()
        :jammed => expect is_locked or driven[shaft].size > 1
      }
    }
  }
}

test "a shaft is jammed just if it's joined to one that a jam names" (seed: u64) {
  var rng = random.new(seed)
  train = small_train(edit rng)
  found = analyze(train)
  reached = demands_from(train, found.jams.map(jam => (jam.shaft(), unit)))
  for shaft, state in found.states { expect (state == :jammed) == not reached[shaft].is_empty() }
}

test "each loop that's reported leads back to its shaft, with the ratio that it gives" (seed: u64) {
  var rng = random.new(seed)
  train = small_train(edit rng)
  for jam in analyze(train).jams {
    :locked_loop(locked) = jam else continue
    var shaft = locked.shaft, speed = clockwise(1)
    for at in locked.links {
      joint = train.links[at]
      (near, far) = if joint.a.shaft == shaft { (joint.a, joint.b) } else { (joint.b, joint.a) }
      expect near.shaft == shaft
      shaft = far.shaft
      speed = speed.through(joint.coupling, near.teeth, far.teeth)
    }

    expect shaft == locked.shaft and speed != clockwise(1)
    expect speed.rpm == locked.ratio and (speed.direction != :clockwise) == locked.reverses
  }
}
