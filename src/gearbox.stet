// One to three pairs of external gears in a row. Each pair's driven gear shares a shaft with the
// next one's driver.
import json
import sql { Row }
import ./gearing { Teeth }
import ./stock { Pair }

pub type StageCount = Int where 1 <= it <= 3

pub data Gearbox { stages: List<Pair> } where 1 <= stages.size <= 3

// The first stage has columns of its own, which is how a pair was saved before there were others.
pub data SavedGearbox { first: Pair, later_stages: json.AsText<List<Pair>> }
pub SavedGearbox is Row

pub Gearbox is StandIn {
  fn stand_in(self) -> SavedGearbox {
    SavedGearbox { first: @stages[0], later_stages: json.AsText(copy @stages[1..]) }
  }

  fn from_stand_in(take saved: SavedGearbox) -> Gearbox? {
    if saved.later_stages.value.size > 2 { return none }
    Gearbox { stages: [saved.first] + saved.later_stages.value }
  }
}

// Returns the driver and then the driven gear, stage by stage.
pub fn Gearbox.gears(self) -> List<Teeth> {
  var gears = List<Teeth>()
  for pair in @stages { gears.extend([pair.driver_teeth, pair.driven_teeth]) }
  gears
}
