// Short ways to write speeds, trains, designs and wishes in tests.
import error
import ./design { Design, Name }
import ./gearbox { Gearbox, Pair }
import ./gearing { Coupling, Speed, Teeth }
import ./proposal { Wish }
import ./ratio { Positive, Ratio }
import ./stock { Bin }
import ./train { End, Link, Motor, Train }

pub fn clockwise(top: Positive, bottom: Positive = 1) -> Speed {
  Speed { rpm: Ratio(top, bottom), direction: :clockwise }
}

pub fn counterclockwise(top: Positive, bottom: Positive = 1) -> Speed {
  Speed { rpm: Ratio(top, bottom), direction: :counterclockwise }
}

// Each end is a shaft and a tooth count.
pub fn link(coupling: Coupling, a: (Size, Teeth), b: (Size, Teeth)) -> Link {
  Link { coupling, a: End { shaft: a.0, teeth: a.1 }, b: End { shaft: b.0, teeth: b.1 } }
}

pub fn mesh(a: (Size, Teeth), b: (Size, Teeth)) -> Link { link(:external_mesh, a, b) }

pub fn train_of(shaft_count: Size, links: [Link], motors: [(Size, Speed)]) -> Train {
  Train { shaft_count, links, motors: motors.map(((shaft, speed)) => Motor { shaft, speed }) }
}

// Each stage is a driver's teeth and a driven gear's.
pub fn gearbox_of(stages: [(Teeth, Teeth)]) -> Gearbox {
  Gearbox {
    stages: stages.map(((driver_teeth, driven_teeth)) => Pair { driver_teeth, driven_teeth }),
  }
}

// The motor turns "input" clockwise at 100 rpm, which turns "elbow" the other way at 100/3. Nothing
// turns "claw" or "roller".
pub fn arm() -> Design {
  Design {
    name: "arm",
    shafts: ["input", "elbow", "claw", "roller"],
    wheels: [
      design.Wheel { name: "pinion", shaft: "input", teeth: 12 },
      design.Wheel { name: "bull", shaft: "elbow", teeth: 36 },
    ],
    links: [design.Link { kind: :mesh, a: "pinion", b: "bull" }],
    motors: [design.Motor { name: "lift", shaft: "input", rpm: Ratio(100), direction: :clockwise }],
  }
}

// The arm, with spare gears and copies of its link added until it has this many of each.
pub fn crowded_arm(wheels: Size, links: Size) -> Design {
  var plan = arm()
  for at in plan.wheels.size..wheels {
    plan.wheels.push(design.Wheel { name: "spare {at}", shaft: "input", teeth: 12 })
  }

  plan.links = List.filled(links, plan.links[0])
  plan
}

// The motor turns "a" clockwise at 600 rpm. "b" is idle, and so are any spare shafts.
pub fn bench(spare_shafts: [Name] = []) -> Design {
  Design {
    name: "bench",
    shafts: ["a", "b"] + spare_shafts,
    motors: [design.Motor { name: "motor", shaft: "a", rpm: Ratio(600), direction: :clockwise }],
  }
}

// A cupboard that has just one 12 and one 36.
pub const one_pair: List<Bin> = [Bin { teeth: 12, count: 1 }, Bin { teeth: 36, count: 1 }]

pub fn wish_for(from_shaft: Name, to_shaft: Name) -> Wish {
  Wish { from_shaft, to_shaft, target_rpm: Ratio(10) }
}

// Returns the code that the attempt fails with, or "none".
pub fn refusal(attempt: fn() fails error.Error) -> Text {
  attempt() catch e { return e.client_code() }
  "none"
}
