// The routes for saving, reading and checking designs.
import error
import json { Json }
import sql { Row }
import server/db { Page, Tx }
import server/http { Created }
import server/owned
import server/row
import server/verbs { Verbs }
import ./access { Designs, Login, Member }
import ./cupboard
import ./cupboard_gears
import ./design { Design, Link, Motor, Name, Wheel }
import ./gearing { Teeth }
import ./report { Report }

pub fn add_routes(edit router: http.Router<Login>) {
  router.query("GET /designs", list_designs)
  router.query("GET /designs/:id", show_design)
  router.query("GET /designs/:id/report", show_report)
  router.change("DELETE /designs/:id", delete_design)
  router.with(http.Options { max_body: 2 << 20 }, group => {
    group.change("POST /designs", add_design)
    group.change("PUT /designs/:id", replace_design)
  })
}

const max_designs_each = 100

pub data Saved { id: Int, owner_id: Int, revision: Int, design: json.AsText<Design> }
pub Saved is Json, Row

// Fails with 404 if the design isn't one of `rows`.
pub fn find(edit tx: Tx, rows: sql.Rows<Designs>, id: Int) -> Saved {
  claim if succeeds {
    any Tx.find<Saved, sql.Rows<Designs>, Int>(_, _, found_id) returned some(found) {
      found_id == id and identical(found, result)
    }
  }

  error.found(tx.find<Saved>(rows, id))
}

data Summary is Json, Row { id: Int, owner_id: Int, revision: Int, name: Text }

fn list_designs(member: Member, edit tx: Tx, paging: owned.Wanted<100>) -> Page<Summary> {
  tx.page<Summary>(access.visible_designs(member), "id", paging.page())
}

fn show_design(member: Member, edit tx: Tx, id: Int) -> Saved {
  find(edit tx, access.visible_designs(member), id)
}

fn show_report(member: Member, edit tx: Tx, id: Int) -> Report {
  // The reply is the report on the design that was asked for, and has nothing else in it.
  claim if succeeds {
    any find(_, _, found_id) returned found {
      found_id == id and any report.report_on(plan) returned shown {
        identical(plan, found.design.value) and identical(shown, result)
      }
    }
  }

  report.report_on(find(edit tx, access.visible_designs(member), id).design.value)
}

data Receipt is Json, Row { id: Int, revision: Int }

fn add_design(owner: Member, edit tx: Tx, new: Design) -> Created<Receipt> {
  claim if succeeds { new.makes_sense() }

  new.check_makes_sense()
  rows = access.own_designs(owner)
  if row.required(tx.one<Int>("select count(*) from {rows}")) >= max_designs_each {
    fail error.conflict("you already have {max_designs_each} designs", code: "too_many_designs")
  }

  Created(
    row.required(
      tx.execute_one<Receipt>(
        "insert into {rows} (design) values ({json.AsText(new)}) returning id, revision"
      )
    )
  )
}

// An edit replaces all of a design, so unlike a new one, it has to send every list.
data WholeDesign {
  name: Name,
  shafts: List<Name>,
  wheels: List<Wheel>,
  links: List<Link>,
  motors: List<Motor>,
}

fn WholeDesign.to_design(self) -> Design {
  Design { name: @name, shafts: @shafts, wheels: @wheels, links: @links, motors: @motors }
}

// `revision` is the one that the edit began from, so that it can't undo a change made since.
data Edit is Json { revision: Int, design: WholeDesign }

data EditReceipt is Json { id: Int, revision: Int, left_for_recount: List<Teeth> }

fn replace_design(owner: Member, edit tx: Tx, id: Int, change: Edit) -> EditReceipt {
  claim if succeeds { change.design.to_design().makes_sense() }

  // The student is told of each gear that's forgotten.
  claim cupboard_gears.forget_missing.calls.size <= 1
  claim if succeeds {
    any cupboard_gears.forget_missing(_, _, design_id, plan) returned forgotten {
      design_id == id and plan == change.design.to_design() and forgotten == result.left_for_recount
    }
  }

  rows = access.own_designs(owner)
  saved = find(edit tx, rows.read_only(), id)
  if saved.revision != change.revision {
    fail error.conflict("the design is now at revision {saved.revision}", code: "design_changed")
  }

  edited = change.design.to_design()
  edited.check_makes_sense()
  revised = saved.revised(edited)
  tx.save(rows, saved, revised)
  left_for_recount = cupboard_gears.forget_missing(edit tx, owner, id, edited)
  EditReceipt { id, revision: revised.revision, left_for_recount }
}

pub fn Saved.revised(self, new: Design) -> Saved {
  Saved { ..self, revision: @revision + 1, design: json.AsText(new) }
}

// The design goes and its gears come back in one transaction, or not at all.
fn delete_design(owner: Member, edit tx: Tx, id: Int) {
  // Each gear that's recorded for this design goes back once, and no other does.
  claim before cupboard.put_back(_, teeth) {
    last cupboard_gears.load(_, _, id) returned recorded
      and recorded.get(cupboard.put_back.calls.size)?.teeth == teeth
  }

  claim if succeeds {
    last cupboard_gears.load(_, _, id) returned recorded
      and cupboard.put_back.calls.size == recorded.size
  }

  gears = cupboard_gears.load(edit tx, owner, id)
  tx.must_change("delete from {access.own_designs(owner)} where id = {id}")
  for gear in gears { cupboard.put_back(edit tx, gear.teeth) }  // in order, to avoid deadlocks
}
