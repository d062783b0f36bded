// A design as a student enters it, with its parts named, and the checks that it makes sense.
part design_rules, proofs/design

import error
import json { Json }
import ./gearbox { StageCount }
import ./gearing { Coupling, Direction, Speed, Teeth }
import ./ratio { Ratio }
import ./train { End, Train }

pub type Name = Text where 1 <= it.char_count() <= 60, "must be 1 to 60 characters"

// A gear has its teeth on the outside, and a ring gear on the inside.
pub type WheelKind = gear | ring_gear | sprocket | pulley
pub type LinkKind = mesh | chain | belt | crossed_belt

pub data Wheel { name: Name, shaft: Name, kind: WheelKind = :gear, teeth: Teeth }
pub data Link { kind: LinkKind, a: Name, b: Name }
pub data Motor { name: Name, shaft: Name, rpm: Ratio, direction: Direction }

pub data Design {
  name: Name,
  shafts: List<Name> = [],
  wheels: List<Wheel> = [],
  links: List<Link> = [],
  motors: List<Motor> = [],
}

pub Design is Json

const max_shafts = 200
const max_wheels = 400
const max_links = 400
const max_motors = 50

// Each stage of a gearbox takes two wheels and a link, and there's a new shaft between each two.
pub fn Design.has_room_for(self, stages: StageCount) -> Bool {
  @shafts.size + stages - 1 <= max_shafts
    and @wheels.size + 2 * stages <= max_wheels
    and @links.size + stages <= max_links
}

// The refusal of a gearbox that a design has no room for.
pub fn no_room(stages: StageCount) -> error.Error {
  parts: error.Sentence = if stages == 1 { "another pair" } else { "{stages} more stages" }
  error.conflict("the design has no room for {parts}", code: "design_full")
}

pub fn Motor.speed(self) -> Speed { Speed { rpm: @rpm, direction: @direction } }

// Fails with 400, and names the field at fault, unless the design makes sense.
pub fn Design.check_makes_sense(self) {
  claim succeeds == @makes_sense()

  _ = @to_train()  // Numbering the parts makes every check.
}

// Numbers the parts by their places in the design's lists. If the design makes no sense, it fails
// with 400, and names the field at fault.
pub fn Design.to_train(self) -> Train {
  claim succeeds == @makes_sense()
  claim if succeeds { @is_numbered_as(result) }
  claim every speeds: List<Speed?> {
    if succeeds { result.can_turn_at(speeds) == @can_turn_at(speeds) }
  } by {
    if succeeds { numbering_keeps_motion(self, result) }
  }

  check_size("shafts", @shafts.size, max_shafts)
  check_size("wheels", @wheels.size, max_wheels)
  check_size("links", @links.size, max_links)
  check_size("motors", @motors.size, max_motors)

  shafts = places_of("shafts", @shafts)
  wheels = places_of("wheels", @wheels.map(wheel => wheel.name))
  _ = places_of("motors", @motors.map(motor => motor.name))

  var ends = List<End>()
  for at, wheel in @wheels {
    invariant ends.size == at and every i in 0..at { @is_end(@wheels[i], ends[i]) }

    shaft = shafts.get(wheel.shaft) else fail mistake("wheels[{at}].shaft", "there's no such shaft")
    ends.push(End { shaft, teeth: wheel.teeth })
  }

  var links = List<train.Link>()
  for at, link in @links {
    invariant links.size == at
      and every i in 0..at { @can_build(@links[i]) and @is_link(@links[i], links[i]) }

    field = "links[{at}]"
    a = wheels.get(link.a) else fail mistake("{field}.a", "there's no such wheel")
    b = wheels.get(link.b) else fail mistake("{field}.b", "there's no such wheel")
    if ends[a].shaft == ends[b].shaft { fail mistake(field, "both wheels are on one shaft") }
    coupling = couple(field, link.kind, @wheels[a], @wheels[b])
    links.push(train.Link { coupling, a: ends[a], b: ends[b] })
  }

  var motors = List<train.Motor>()
  for at, motor in @motors {
    invariant motors.size == at and every i in 0..at { @is_motor(@motors[i], motors[i]) }

    shaft = shafts.get(motor.shaft) else fail mistake("motors[{at}].shaft", "there's no such shaft")
    motors.push(train.Motor { shaft, speed: motor.speed() })
  }

  Train { shaft_count: @shafts.size, links, motors }
}

fn mistake(field: Str, reason: error.Sentence) -> error.Error {
  error.with_field(error.bad_request(reason, code: "invalid_design"), field)
}

fn check_size(field: Str, size: Size, limit: Size) {
  if size > limit { fail mistake(field, "a design can have at most {limit}") }
}

// Returns each name's place in the list, and fails if one is there twice.
fn places_of(field: Str, names: [Name]) -> Map<Text, Size> {
  claim succeeds == are_distinct(names)
  claim if succeeds { is_index(result, names) }

  var places = Map<Text, Size>()
  for at, name in names {
    invariant is_index(places, names[..at])

    if places.has(name) { fail mistake("{field}[{at}]", "that name is already used") }
    places[name] = at
  }

  places
}

fn couple(field: Str, kind: LinkKind, a: Wheel, b: Wheel) -> Coupling {
  claim succeeds == kind.can_join(a, b)
  claim if succeeds { is_coupling(kind, a, b, result) }

  coupling = coupling_of(kind, a.kind, b.kind)
    else fail mistake(field, "a {kind} can't join a {a.kind} to a {b.kind}")

  if coupling == :internal_mesh {
    (ring, gear) = if a.kind == :ring_gear { (a.teeth, b.teeth) } else { (b.teeth, a.teeth) }
    if ring <= gear {
      fail mistake(field, "a ring gear needs more teeth than the gear inside it")
    }
  }

  coupling
}

table coupling_of(kind: LinkKind, a: WheelKind, b: WheelKind) -> Coupling? {
  :mesh         | :gear      | :gear      => :external_mesh
  :mesh         | :gear      | :ring_gear => :internal_mesh
  :mesh         | :ring_gear | :gear      => :internal_mesh
  :chain        | :sprocket  | :sprocket  => :chain
  :belt         | :pulley    | :pulley    => :belt
  :crossed_belt | :pulley    | :pulley    => :crossed_belt
  _             | _          | _          => none
}
