// The routes for the cupboard, which everyone can look in and mentors keep stocked.
import error
import json { Json }
import sql
import server/db { Tx }
import server/http
import server/row
import server/verbs { Verbs }
import ./access { Bins, Login, Member, Mentor }
import ./gearbox { Gearbox }
import ./gearing { Teeth }
import ./stock { Bin, GearCount }

pub fn add_routes(edit router: http.Router<Login>) {
  router.query("GET /cupboard", show_cupboard)
  router.change("PUT /cupboard/:teeth", set_count)
}

// Returns the bins that aren't empty, from the smallest gear to the largest.
pub fn load(edit tx: Tx) -> List<Bin> {
  tx.all<Bin>("select * from {access.bins()} where count > 0 order by teeth")
}

// If any gear is missing, this fails with 409, and the transaction's rollback keeps the others.
pub fn hand_out(edit tx: Tx, mentor: Mentor, gearbox: Gearbox) {
  bins = access.bins_for_mentor(mentor)
  for teeth in gearbox.gears().sorted() {  // in order, to avoid deadlocks
    _ = tx.execute_one<Bin>(
      "update {bins} set count = count - 1 where teeth = {teeth} and count > 0 returning *"
    ) else fail error.conflict("too few {teeth}-tooth gears are left", code: "out_of_stock")
  }
}

// The gear was handed out from its size's bin, and a bin is kept even when it's empty.
pub fn put_back(edit tx: Tx, teeth: Teeth) {
  // It saves that size's count once, one higher than it was read, unless that's at the limit.
  claim Tx.save<Bins, sql.Everyone, Bin>.calls.size <= 1
  claim if succeeds {
    any Tx.find_for_update<Bin, Bins, sql.Everyone, Teeth>(_, _, found_teeth) returned some(found) {
      found_teeth == teeth
        and any Tx.save<Bins, sql.Everyone, Bin>(_, _, before, after) returned _ {
          before == found
            and after.teeth == found.teeth
            and after.count == if found.count == 1_000_000 { found.count } else { found.count + 1 }
        }
    }
  }

  // No count is ever lowered.
  claim before Tx.save<Bins, sql.Everyone, Bin>(_, _, before, after) { after.count >= before.count }

  bins = access.bins_for_returns()
  bin = row.required(tx.find_for_update<Bin>(bins, teeth))
  tx.save(bins, bin, Bin { ..bin, count: min(bin.count + 1, stock.max_count) })
}

data Contents is Json { gears: List<Bin> }

fn show_cupboard(_: Member, edit tx: Tx) -> Contents { Contents { gears: load(edit tx) } }

// `last_seen` is the count that was shown when the mentor began counting.
data Recount is Json { count: GearCount, last_seen: GearCount }

fn set_count(mentor: Mentor, edit tx: Tx, teeth: Teeth, recount: Recount) -> Bin {
  // It only overwrites a count that the mentor has seen, and only with the one that they sent.
  claim before overwrite(_, _, bin) {
    bin == Bin { teeth, count: recount.count }
      and any Tx.find<Bin, sql.Rows<Bin>, Teeth>(_, _, found_teeth) returned found {
        found_teeth == teeth and (found?.count else 0) == recount.last_seen
      }
  }

  // It isn't refused if they have seen it.
  claim every Tx.find<Bin, sql.Rows<Bin>, Teeth>(_, _, _) returned found {
    if (found?.count else 0) == recount.last_seen { succeeds }
  }

  claim if succeeds { overwrite(bin: result) called }

  present = tx.find<Bin>(access.bins(), teeth)?.count else 0
  if present != recount.last_seen {
    fail error.conflict("the count is now {present}", code: "count_changed")
  }

  counted = Bin { teeth, count: recount.count }
  overwrite(edit tx, mentor, counted)
  counted
}

fn overwrite(edit tx: Tx, mentor: Mentor, bin: Bin) {
  tx.execute("""
    insert into {access.bins_for_mentor(mentor)} (teeth, count) values ({bin.teeth}, {bin.count})
    on conflict (teeth) do update set count = excluded.count
    """)
}
