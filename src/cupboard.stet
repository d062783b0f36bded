// The routes for the cupboard, which everyone can look in and mentors keep stocked.
import error
import json { Json }
import sql
import server/db { Tx }
import server/http
import server/row
import server/verbs { Verbs }
import ./access { Bins, Login, Member, Mentor }
import ./gearbox { Gearbox }
import ./gearing { Teeth }
import ./mark { Mark }
import ./stock { Bin, GearCount, Tally }

pub fn add_routes(edit router: http.Router<Login>) {
  router.query("GET /cupboard", show_cupboard)
  router.change("PUT /cupboard/:teeth", set_count)
}

// Returns the bins that aren't empty, from the smallest gear to the largest.
pub fn load(edit tx: Tx) -> List<Bin> {
  tx.all<Bin>("select * from {access.bins()} where count > 0 order by teeth")
}

// If any gear is missing, this fails with 409, and the transaction's rollback keeps the others.
pub fn hand_out(edit tx: Tx, mentor: Mentor, gearbox: Gearbox) {
  bins = access.bins_for_mentor(mentor)
  for teeth in gearbox.gears().sorted() {  // in order, to avoid deadlocks
    _ = tx.execute_one<Bin>(
      "update {bins} set count = count - 1 where teeth = {teeth} and count > 0 returning *"
    ) else fail error.conflict("too few {teeth}-tooth gears are left", code: "out_of_stock")
  }
}

// The gear was handed out from its size's bin, and a bin is kept even when it's empty.
pub fn put_back(edit tx: Tx, teeth: Teeth) {
  // It saves that size's count once, one higher than it was read, unless that's at the limit.
  claim Tx.save<Bins, sql.Everyone, Bin>.calls.size <= 1
  claim if succeeds {
    any Tx.find_for_update<Bin, Bins, sql.Everyone, Teeth>(_, _, found_teeth) returned some(found) {
      found_teeth == teeth
        and any Tx.save<Bins, sql.Everyone, Bin>(_, _, before, after) returned _ {
          before == found
            and after.teeth == found.teeth
            and after.count == if found.count == 1_000_000 { found.count } else { found.count + 1 }
        }
    }
  }

  // No count is ever lowered.
  claim before Tx.save<Bins, sql.Everyone, Bin>(_, _, before, after) { after.count >= before.count }

  bins = access.bins_for_returns()
  bin = row.required(tx.find_for_update<Bin>(bins, teeth))
  tx.save(bins, bin, Bin { ..bin, count: min(bin.count + 1, stock.max_count) })
}

data Contents is Json { gears: List<Bin>, as_of: Mark? }

// The counts and the mark are read from one snapshot.
fn show_cupboard(member: Member, edit tx: Tx) -> Contents {
  gears = load(edit tx)
  mentor = member.as_mentor() else return Contents { gears, as_of: none }
  tallies = tx.all<Tally>("select * from {access.bins_for_mentor(mentor)} order by teeth")
  Contents { gears, as_of: Mark(tallies) }
}

// `last_seen` and `as_of` are what was shown when the mentor began counting.
data Recount { count: GearCount, last_seen: GearCount, as_of: Mark? = none }
Recount is Json { null_is_none = false }  // A mark that was lost mustn't turn its check off.

// Whether the size's bin is as the mentor saw it. A size that was never stocked has none.
spec fn Recount.has_seen(self, teeth: Teeth, bin: Tally?) -> Bool {
  (bin?.count else 0) == @last_seen
    and (if @as_of is some(look) { (bin?.changes else 0) == look.changes_to(teeth) })
}

fn set_count(mentor: Mentor, edit tx: Tx, teeth: Teeth, recount: Recount) -> Bin {
  // It only overwrites a count that the mentor has seen, and only with the one that they sent.
  claim before overwrite(_, _, bin) {
    bin == Bin { teeth, count: recount.count }
      and any Tx.find<Tally, sql.Rows<Bins>, Teeth>(_, _, found_teeth) returned found {
        found_teeth == teeth and recount.has_seen(teeth, found)
      }
  }

  // It isn't refused if they have seen it.
  claim every Tx.find<Tally, sql.Rows<Bins>, Teeth>(_, _, _) returned found {
    if recount.has_seen(teeth, found) { succeeds }
  }

  claim if succeeds { overwrite(bin: result) called }

  present = tx.find<Tally>(access.bins_for_mentor(mentor).read_only(), teeth)
    else Tally { teeth, count: 0, changes: 0 }
  if present.count != recount.last_seen {
    fail error.conflict("the count is now {present.count}", code: "count_changed")
  }

  if recount.as_of is some(look) and look.changes_to(teeth) != present.changes {
    fail error.conflict(
      "this size has changed since your look, and the count is now {present.count}",
      code: "count_changed",
    )
  }

  counted = Bin { teeth, count: recount.count }
  overwrite(edit tx, mentor, counted)
  counted
}

fn overwrite(edit tx: Tx, mentor: Mentor, bin: Bin) {
  tx.execute("""
    insert into {access.bins_for_mentor(mentor)} (teeth, count) values ({bin.teeth}, {bin.count})
    on conflict (teeth) do update set count = excluded.count
    """)
}
