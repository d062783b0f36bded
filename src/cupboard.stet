// The routes for the cupboard, which everyone can look in and mentors keep stocked.
import error
import json { Json }
import server/db { Tx }
import server/http
import server/verbs { Verbs }
import ./access { Login, Member, Mentor }
import ./gearing { Teeth }
import ./stock { Bin, GearCount, Pair }

pub fn add_routes(edit router: http.Router<Login>) {
  router.query("GET /cupboard", show_cupboard)
  router.change("PUT /cupboard/:teeth", set_count)
}

// Returns the bins that aren't empty, from the smallest gear to the largest.
pub fn load(edit tx: Tx) -> List<Bin> {
  tx.all<Bin>("select * from {access.bins()} where count > 0 order by teeth")
}

// If either gear is missing, this fails with 409, and the transaction's rollback keeps the other.
pub fn hand_out(edit tx: Tx, mentor: Mentor, pair: Pair) {
  bins = access.bins_for_mentor(mentor)
  for teeth in [pair.driver_teeth, pair.driven_teeth].sorted() {  // in order, to avoid deadlocks
    _ = tx.execute_one<Bin>(
      "update {bins} set count = count - 1 where teeth = {teeth} and count > 0 returning *"
    ) else fail error.conflict("too few {teeth}-tooth gears are left", code: "out_of_stock")
  }
}

data Contents is Json { gears: List<Bin> }

fn show_cupboard(_: Member, edit tx: Tx) -> Contents { Contents { gears: load(edit tx) } }

// `last_seen` is the count that was shown when the mentor began counting.
data Recount is Json { count: GearCount, last_seen: GearCount }

fn set_count(mentor: Mentor, edit tx: Tx, teeth: Teeth, recount: Recount) -> Bin {
  tx.execute("""
    insert into {access.bins_for_mentor(mentor)} (teeth, count) values ({teeth}, {recount.count})
    on conflict (teeth) do update set count = excluded.count
    """)
  Bin { teeth, count: recount.count }
}
