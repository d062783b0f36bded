// The gears in the club's cupboard.
import json { Json }
import sql { Row }
import ./gearing { Teeth }

pub const max_count = 1_000_000

pub type GearCount = Int where 0 <= it <= max_count

// All of the cupboard's gears of one size.
pub data Bin { teeth: Teeth, count: GearCount }
pub Bin is Json
pub Bin is Row { keyed_by = ["teeth"] }

// A bin, with the number of times that the database has seen its count change.
pub data Tally { teeth: Teeth, count: GearCount, changes: Int }
pub Tally is Row { keyed_by = ["teeth"] }

pub spec fn gears_in(bins: [Bin], teeth: Int) -> Int {
  bins.sum(bin => if bin.teeth == teeth { bin.count } else { 0 })
}
