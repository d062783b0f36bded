// One to three pairs of external gears in a row. Each pair's driven gear shares a shaft with the
// next one's driver.
import json { Json }
import sql { Row }
import ./gearing { Direction, Speed, Teeth }
import ./ratio { Ratio }
import ./stock { Bin }

// One stage, of two external gears. The driven one turns at driver_teeth / driven_teeth of the
// driver's speed.
pub data Pair { driver_teeth: Teeth, driven_teeth: Teeth }
pub Pair is Json, Row

pub type StageCount = Int where 1 <= it <= 3

pub data Gearbox { stages: List<Pair> } where 1 <= stages.size <= 3

// The first stage has columns of its own, which is how a pair was saved before there were others.
pub data SavedGearbox { first: Pair, later_stages: json.AsText<List<Pair>> }
pub SavedGearbox is Row

pub Gearbox is StandIn {
  fn stand_in(self) -> SavedGearbox {
    SavedGearbox { first: @stages[0], later_stages: json.AsText(copy @stages[1..]) }
  }

  fn from_stand_in(take saved: SavedGearbox) -> Gearbox? {
    if saved.later_stages.value.size > 2 { return none }
    Gearbox { stages: [saved.first] + saved.later_stages.value }
  }
}

// Returns the driver and then the driven gear, stage by stage.
pub fn Gearbox.gears(self) -> List<Teeth> {
  claim every teeth: Teeth { result.count(gear => gear == teeth) == @uses(teeth) }

  var gears = List<Teeth>()
  for pair in @stages { gears.extend([pair.driver_teeth, pair.driven_teeth]) }
  gears
}

pub fn Gearbox.can_be_taken_from(self, bins: [Bin]) -> Bool {
  claim result == @is_in_stock(bins)

  gears = @gears()
  gears.all(teeth => {
    gears.count(gear => gear == teeth)
      <= bins.sum(bin => if bin.teeth == teeth { bin.count } else { 0 })
  })
}

// Returns the speed of the last driven gear, when the first driver turns at this speed.
pub fn Gearbox.output(self, driving: Speed) -> Speed {
  claim @gives(driving, result)

  var top = 1, bottom = 1
  for pair in @stages {
    top *= pair.driver_teeth
    bottom *= pair.driven_teeth
  }

  direction = if @stages.size % 2 == 0 { driving.direction } else { driving.direction.opposite() }
  Speed { rpm: driving.rpm.scaled(top, bottom), direction }
}

// Whether a gearbox with this many stages turns its last gear `to`, when its first turns `from`.
pub fn can_turn(stages: StageCount, from: Direction, to: Direction) -> Bool {
  (stages % 2 == 0) == (from == to)
}

// ## For claims

spec fn Gearbox.driver(self, stage: Int) -> Int { @stages.get(stage)?.driver_teeth else 1 }
spec fn Gearbox.driven(self, stage: Int) -> Int { @stages.get(stage)?.driven_teeth else 1 }

// Its ratio is top / bottom.
pub spec fn Gearbox.top(self) -> Int { @driver(0) * @driver(1) * @driver(2) }
pub spec fn Gearbox.bottom(self) -> Int { @driven(0) * @driven(1) * @driven(2) }

// Each stage scales the speed by its teeth, and reverses it.
pub spec fn Gearbox.gives(self, driving: Speed, driven: Speed) -> Bool {
  driven.rpm.is_fraction(driving.rpm.top() * @top(), driving.rpm.bottom() * @bottom())
    and (driven.direction == driving.direction) == (@stages.size == 2)
}

pub spec fn Gearbox.uses(self, teeth: Int) -> Int {
  @stages.sum(pair => Int(pair.driver_teeth == teeth) + Int(pair.driven_teeth == teeth))
}

// Whether the bins hold all of its gears at once.
pub spec fn Gearbox.is_in_stock(self, bins: [Bin]) -> Bool {
  every teeth: Teeth { @uses(teeth) <= stock.gears_in(bins, teeth) }
}

// Of two gearboxes with as many stages, whether this has fewer teeth in all, or else the smaller
// gear at the first difference.
pub spec fn Gearbox.is_smaller(self, other: Gearbox) -> Bool {
  if @all_teeth() != other.all_teeth() { return @all_teeth() < other.all_teeth() }
  (@driver(0), @driven(0), @driver(1), @driven(1), @driver(2), @driven(2))
    < (
      other.driver(0),
      other.driven(0),
      other.driver(1),
      other.driven(1),
      other.driver(2),
      other.driven(2),
    )
}

spec fn Gearbox.all_teeth(self) -> Int {
  @stages.sum(pair => pair.driver_teeth + pair.driven_teeth)
}

// Of two gearboxes with as many stages, whether this is nearer to the wanted ratio, or wins the
// tie.
pub spec fn Gearbox.beats(self, other: Gearbox, wanted: Ratio) -> Bool {
  wanted.prefers(@top(), @bottom(), other.top(), other.bottom())
    or (@top() * other.bottom() == other.top() * @bottom() and @is_smaller(other))
}
