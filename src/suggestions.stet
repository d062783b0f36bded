// The routes by which a student asks for a gearbox, and a mentor decides on it.
import error
import json { Json }
import sql { Row }
import server/db { Page, Tx }
import server/http { Created }
import server/owned
import server/row
import server/row_ids { Id }
import server/verbs { Verbs }
import ./access { Login, Member, Mentor, Suggestions }
import ./cupboard
import ./cupboard_gears
import ./designs
import ./fitting
import ./gearbox { Pair, SavedGearbox }
import ./gearing { Speed }
import ./proposal { Proposal, Wish }
import ./report { ShownSpeed }
import ./wish_route { SearchResult, reuse_or_request_search }

pub fn add_routes(edit router: http.Router<Login>) {
  // A hard search can pass the usual limit on a slow machine, and a wish may need several.
  router.with(http.Options { cpu: 2s }, group => {
    wish_route.add(edit group, "POST /designs/:id/suggestions", suggest)
  })

  router.query("GET /suggestions", list_suggestions)
  router.query("GET /suggestions/:id", show_suggestion)
  router.change("POST /suggestions/:id/approve", approve)
  router.change("POST /suggestions/:id/reject", reject)
}

const max_pending_per_design = 100

type Status = pending | approved | rejected
Status is Json, Row

data Suggestion is Row { id: Id<Suggestions>, design_id: Int, status: Status, proposal: Proposal }

data View is Json {
  id: Id<Suggestions>,
  design_id: Int,
  status: Status,
  asked: Wish,
  pair: Pair?,  // It's left out unless there's just one stage.
  stages: List<Pair>,
  speed: ShownSpeed,
  exact: Bool,
}

// These are part of the suggestion's own row.
View is row_ids.Searchable {
  skip asked
  skip speed
}

fn Suggestion.view(self) -> View {
  claim Speed { rpm: result.speed.rpm, direction: result.speed.direction } == @proposal.speed
  claim result.id == @id and result.design_id == @design_id and result.status == @status
  claim result.stages == @proposal.gearbox.stages and result.asked == @proposal.wish
  claim if result.stages.size == 1 { result.pair == result.stages[0] } else { result.pair is none }
  claim result.exact
    == result.speed.rpm.is_fraction(result.asked.target_rpm.top(), result.asked.target_rpm.bottom())

  Proposal { wish, gearbox, speed } = @proposal
  exact = speed.rpm.compare(wish.target_rpm) == 0
  View {
    id: @id,
    design_id: @design_id,
    status: @status,
    asked: wish,
    pair: if gearbox.stages is [pair] { pair } else { none },
    stages: gearbox.stages,
    speed: report.show_speed(speed),
    exact,
  }
}

fn suggest(
  owner: Member,
  edit tx: Tx,
  searched: SearchResult?,
  id: Int,
  wish: Wish,
) -> Created<View> {
  // The gearbox is chosen for this wish and this design, from all of the stock that was read.
  claim if succeeds { reuse_or_request_search returned _ }
  claim before reuse_or_request_search(_, plan, asked, bins) {
    asked == wish
      and any cupboard.load(_) returned stocked { stocked == bins }
      and any designs.find(_, _, found_id) returned found {
        found_id == id and found.design.value == plan
      }
  }

  saved = designs.find(edit tx, access.own_designs(owner).read_only(), id)
  rows = access.own_pending_suggestions(owner, id)
  pending = row.required(tx.one<Int>("select count(*) from {rows}"))
  if pending >= max_pending_per_design {
    fail error.conflict("this design already has {pending} pending", code: "too_many_suggestions")
  }

  bins = cupboard.load(edit tx)
  Proposal { gearbox, speed, .. } =
    reuse_or_request_search(searched, saved.design.value, wish, bins)
  SavedGearbox { first, later_stages } = gearbox.stand_in()
  added = row.required(tx.execute_one<Suggestion>("""
    insert into {rows}
      (from_shaft, to_shaft, target_rpm, max_stages, asked_direction, tolerance_percent,
        driver_teeth, driven_teeth, later_stages, rpm, direction)
    values ({wish.from_shaft}, {wish.to_shaft}, {wish.target_rpm}, {wish.max_stages},
      {wish.direction}, {wish.tolerance_percent},
      {first.driver_teeth}, {first.driven_teeth}, {later_stages}, {speed.rpm}, {speed.direction})
    returning *
    """))
  Created(added.view())
}

data Filter is http.Query { design_id: Int? = none, status: Status? = none }

fn list_suggestions(
  member: Member,
  edit tx: Tx,
  filter: Filter,
  paging: owned.Wanted<100>,
) -> Page<View> {
  var rows = access.visible_suggestions(member)
  if filter.design_id is some(design_id) { rows = rows.where("design_id = {design_id}") }
  if filter.status is some(status) { rows = rows.where("status = {status}") }
  page = tx.page<Suggestion>(rows, "id", paging.page())
  Page { items: page.items.map(suggestion => suggestion.view()), next: page.next }
}

fn show_suggestion(member: Member, edit tx: Tx, id: Id<Suggestions>) -> View {
  error.found(tx.find<Suggestion>(access.visible_suggestions(member), id)).view()
}

// The decision, the cupboard and the design change in one transaction, or not at all.
fn approve(mentor: Mentor, edit tx: Tx, id: Id<Suggestions>) -> View {
  // Gears are taken once, and only those of the suggestion that this call has approved.
  claim cupboard.hand_out.calls.size <= 1
  claim before cupboard.hand_out(_, _, gearbox) {
    any decide(_, _, decided_id, _) returned decided {
      decided_id == id and decided.status == :approved and decided.proposal.gearbox == gearbox
    }
  }

  claim if succeeds {
    result.status == :approved
      and any cupboard.hand_out(_, _, gearbox) returned _ { gearbox.stages == result.stages }
  }

  // The design that's saved is the suggestion's own, with its gearbox fitted, and it's saved once.
  claim Tx.save<access.Designs, sql.Everyone, designs.Saved>.calls.size <= 1
  claim if succeeds {
    any decide(_, _, _, _) returned decided {
      any designs.find(_, _, design_id) returned found {
        design_id == decided.design_id
          and any Tx.save<access.Designs, sql.Everyone, designs.Saved>(
            _, _, before, after,
          ) returned _ {
            before == found
              and after.design.value == fitting.fit(decided.proposal, found.design.value)
          }
      }
    }
  }

  // The wheels that are recorded as that design's cupboard gears are the gearbox's.
  claim if succeeds { cupboard_gears.record returned _ }
  claim before cupboard_gears.record(_, _, design_id, added) {
    any decide(_, _, _, _) returned decided {
      stages = decided.proposal.gearbox.stages
      any designs.find(_, _, found_id) returned found {
        found_id == decided.design_id and design_id == found.id and added.size == 2 * stages.size
      }
        and every at, pair in stages {
          added[2 * at].teeth == pair.driver_teeth and added[2 * at + 1].teeth == pair.driven_teeth
        }
    }
  }

  approved = decide(edit tx, mentor, id, :approved)

  rows = access.designs_for_mentor(mentor)
  saved = designs.find(edit tx, rows.read_only(), approved.design_id)
  fitted = fitting.fit(approved.proposal, saved.design.value)
  tx.save(rows, saved, saved.revised(fitted))

  // `fit` is proved to keep the design's wheels as they were, and put the gearbox's after them.
  added_gears = fitted.wheels[saved.design.value.wheels.size..]
  cupboard_gears.record(edit tx, mentor, saved.id, added_gears)

  cupboard.hand_out(edit tx, mentor, approved.proposal.gearbox)
  approved.view()
}

fn reject(mentor: Mentor, edit tx: Tx, id: Id<Suggestions>) -> View {
  claim before decide(_, _, _, status) { status == :rejected }

  decide(edit tx, mentor, id, :rejected).view()
}

fn decide(edit tx: Tx, mentor: Mentor, id: Id<Suggestions>, status: Status) -> Suggestion {
  // Only a suggestion that was pending gets a decision, and nothing else of it changes.
  claim before Tx.save<Suggestions, sql.Children, Suggestion>(_, _, before, after) {
    before.status == :pending
      and after == Suggestion { ..before, status }
      and last Tx.find_for_update<Suggestion> returned stored
      and stored == before
  }

  claim before Tx.find_for_update<Suggestion, Suggestions, sql.Children, Id<Suggestions>>(
    _, _, found_id,
  ) { found_id == id }

  claim if succeeds {
    Tx.save<Suggestions, sql.Children, Suggestion>(after: result) returned _
  }

  rows = access.suggestions_for_mentor(mentor)
  found = error.found(tx.find_for_update<Suggestion>(rows, id))
  if found.status != :pending {
    fail error.conflict("it's already {found.status}", code: "already_decided")
  }

  decided = Suggestion { ..found, status }
  tx.save(rows, found, decided)
  decided
}
