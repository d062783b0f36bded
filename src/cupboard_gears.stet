// Keeps track of which of a design's wheels an approval added. Their names can't show that, since a
// student may give any name to a wheel of their own.
import sql { Row }
import server/db { Tx }
import ./access { Member, Mentor }
import ./design { Design, Wheel }
import ./gearing { Teeth }

pub data CupboardGear { name: Text, teeth: Teeth }
pub CupboardGear is Row

pub fn record(edit tx: Tx, mentor: Mentor, design_id: Int, added: [Wheel]) {
  gears = added.map(wheel => CupboardGear { name: wheel.name, teeth: wheel.teeth })
  _ = tx.insert_all(access.cupboard_gears_for_mentor(mentor, design_id), gears)
}

// Returns them from the smallest to the largest.
pub fn load(edit tx: Tx, owner: Member, design_id: Int) -> List<CupboardGear> {
  rows = access.own_cupboard_gears(owner, design_id)
  tx.all<CupboardGear>("select name, teeth from {rows} order by teeth")
}

// A gear that an edit has removed or changed is left for a mentor to recount. It's forgotten, so
// that a wheel that later looks like it can't put it in the cupboard a second time. Returns
// the teeth of each, from the smallest.
pub fn forget_missing(edit tx: Tx, owner: Member, design_id: Int, edited: Design) -> List<Teeth> {
  missing = load(edit tx, owner, design_id).filter(gear => not gear.is_in(edited))
  if missing.is_empty() { return [] }

  names = missing.map(gear => gear.name)
  tx.execute("delete from {access.own_cupboard_gears(owner, design_id)} where name = any({names})")
  missing.map(gear => gear.teeth)
}

fn CupboardGear.is_in(self, plan: Design) -> Bool {
  plan.wheels.any(wheel => wheel.name == @name and wheel.kind == :gear and wheel.teeth == @teeth)
}
