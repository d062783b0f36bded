// The gears in the club's cupboard.
import json { Json }
import sql { Row }
import ./gearing { Teeth }

pub type GearCount = Int where 0 <= it <= 1_000_000

// All of the cupboard's gears of one size.
pub data Bin { teeth: Teeth, count: GearCount }
pub Bin is Json, Row
