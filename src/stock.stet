// The gears in the club's cupboard.
import json { Json }
import sql { Row }
import ./gearing { Teeth }

pub const max_count = 1_000_000

pub type GearCount = Int where 0 <= it <= max_count

// All of the cupboard's gears of one size.
pub data Bin { teeth: Teeth, count: GearCount }
pub Bin is Json
pub Bin is Row { keyed_by = ["teeth"] }

// Two external gears. The driven one turns at driver_teeth / driven_teeth of the driver's speed.
pub data Pair { driver_teeth: Teeth, driven_teeth: Teeth }
pub Pair is Json, Row

pub spec fn gears_in(bins: [Bin], teeth: Int) -> Int {
  bins.sum(bin => if bin.teeth == teeth { bin.count } else { 0 })
}
