// The routes for the cupboard, which everyone can look in and mentors keep stocked.
import json { Json }
import server/db { Tx }
import server/http { SignedIn, Staff }
import server/verbs { Verbs }
import ./access
import ./gearing { Teeth }
import ./stock { Bin, GearCount }

pub fn add_routes(edit router: http.Router<Text>) {
  router.query("GET /cupboard", show_cupboard)
  router.change("PUT /cupboard/:teeth", set_count)
}

// Returns the bins that aren't empty, from the smallest gear to the largest.
pub fn load(edit tx: Tx) -> List<Bin> {
  tx.all<Bin>("select * from {access.bins()} where count > 0 order by teeth")
}

data Contents is Json { gears: List<Bin> }

fn show_cupboard(_: SignedIn<Text>, edit tx: Tx) -> Contents { Contents { gears: load(edit tx) } }

data Recount is Json { count: GearCount }

fn set_count(mentor: Staff<Text>, edit tx: Tx, teeth: Teeth, recount: Recount) -> Bin {
  tx.execute("""
    insert into {access.bins_for_mentor(mentor)} (teeth, count) values ({teeth}, {recount.count})
    on conflict (teeth) do update set count = excluded.count
    """)
  Bin { teeth, count: recount.count }
}
