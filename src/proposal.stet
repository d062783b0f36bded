// Proposes a gearbox that drives an idle shaft from a turning one. Once it's approved,
// fitting.stet puts it in the design.
part proposal_rules, proofs/proposal

import error
import json { Json }
import sql { Row }
import ./design { Design, Name, no_room }
import ./gearbox { Gearbox, StageCount, can_turn }
import ./gearing { Direction, Speed }
import ./ratio { Ratio, Tolerance }
import ./report { report_on, state_of }
import ./search
import ./stock { Bin }

pub data Wish {
  from_shaft: Name,
  to_shaft: Name,
  target_rpm: Ratio,
  max_stages: StageCount? = none,  // This is kept as it was sent. None means 1.
  direction: Direction? = none,    // The way that `to_shaft` must turn.
  tolerance_percent: Tolerance? = none,
}

pub Wish is Json
pub Wish is Row { direction as "asked_direction" }

// `speed` is what the gearbox gives the driven shaft.
pub data Proposal { wish: Wish, gearbox: Gearbox, speed: Speed }
pub Proposal is Row

// The limit on sizes in stock, for a wish that allows more than one stage.
const max_sizes = 60

pub fn propose(plan: Design, wish: Wish, bins: [Bin]) -> Proposal {
  claim if succeeds { result.gearbox.is_in_stock(bins) and result.wish == wish }
  claim if succeeds and wish.direction is some(direction) { result.speed.direction == direction }

  // The gearbox is a candidate, it gives the promised speed, and no candidate suits the wish
  // better.
  claim if succeeds and report_on(plan) returns shown {
    shown.state_of(wish.from_shaft) is some(:turning(driving))
      and result.is_candidate(plan, driving, bins)
      and result.is_within()
      and result.is_best(plan, driving, bins)
  }

  // A wish is refused only if it can't be met, or there are too many sizes to search.
  claim if report_on(plan) returns shown {
    succeeds
      == (shown.state_of(wish.from_shaft) is some(:turning(driving))
        and shown.state_of(wish.to_shaft) == :idle
        and ((wish.max_stages else 1) == 1 or bins.count(bin => bin.count > 0) <= 60)
        and wish.can_be_met(plan, driving, bins))
  }

  :turning(driving) = state_of(plan, wish.from_shaft)
    else fail error.conflict("from_shaft has to be a shaft that's turning", code: "not_turning")
  if state_of(plan, wish.to_shaft) != :idle {
    fail error.conflict("to_shaft has to be a shaft that's idle", code: "not_idle")
  }

  if (wish.max_stages else 1) > 1 and bins.count(bin => bin.count > 0) > max_sizes {
    fail error.conflict(
      "with over {max_sizes} sizes in stock, only one stage can be suggested",
      code: "too_many_sizes",
    )
  }

  wish.choose(plan, driving, bins)
}

// Tries the fewest stages first, so that they win a tie, or are the first to meet the tolerance.
fn Wish.choose(self, plan: Design, driving: Speed, bins: [Bin]) -> Proposal {
  claim succeeds == @can_be_met(plan, driving, bins)
  claim if succeeds {
    result.wish == self
      and result.is_candidate(plan, driving, bins)
      and result.is_within()
      and result.is_best(plan, driving, bins)
  }

  counts = @stage_counts(plan, driving.direction)
  var nearest: Proposal? = none
  for at, stages in counts {
    invariant @is_nearest_so_far(nearest, counts[..at], driving, bins)

    next = @best_with(stages, driving, bins) else continue
    if @tolerance_percent is some(tolerance) and tolerance.admits(next.speed.rpm, @target_rpm) {
      return next
    }

    proof nearer_is_within(next)
    if nearest is some(shorter) {
      proof the_nearer_covers_both(shorter, next)
      if not next.speed.rpm.is_nearer(shorter.speed.rpm, @target_rpm) { continue }
    }

    nearest = next
  }

  best = nearest else fail out_of_stock(counts[0])
  if @tolerance_percent is not none { fail out_of_reach(best.speed.rpm) }
  best
}

// Returns the best proposal that has just this many stages.
fn Wish.best_with(self, stages: StageCount, driving: Speed, bins: [Bin]) -> Proposal? {
  claim if result is some(best) {
    @can_get(best, driving, bins) and best.gearbox.stages.size == stages
  }

  claim every other: Proposal {
    if @can_get(other, driving, bins) and other.gearbox.stages.size == stages {
      result is some(best) and best.covers(other)
    }
  } by {
    if result is some(best) {
      best_ratio_suits_best(best, other, driving, @target_rpm.over(driving.rpm))
    }
  }

  gearbox = try search.nearest_gearbox(bins, stages, @target_rpm.over(driving.rpm))
  Proposal { wish: self, gearbox, speed: gearbox.output(driving) }
}

// Returns the numbers of stages that a gearbox may have, from the fewest, or fails if there's none.
fn Wish.stage_counts(self, plan: Design, driving: Direction) -> List<StageCount> {
  claim every stages: StageCount {
    (succeeds and result.has(stages))
      == (@allows(stages, plan)
        and (if @direction is some(direction) { (direction == driving) == (stages == 2) }))
  }

  claim if succeeds {
    every j in 0..result.size {
      every i in 0..j { result[i] < result[j] }
    }
  }

  var counts: List<StageCount> = [1, 2, 3]
  counts.retain(stages => stages <= (@max_stages else 1))
  if @direction is some(direction) {
    counts.retain(stages => can_turn(stages, driving, direction))
  }

  if counts.is_empty() {
    fail error.conflict("no allowed number of stages gives that direction", code: "wrong_direction")
  }

  fitting = counts.filter(stages => plan.has_room_for(stages))
  if fitting.is_empty() { fail no_room(counts[0]) }
  fitting
}

fn out_of_stock(stages: StageCount) -> error.Error {
  lack: error.Sentence = if stages == 1 {
    "no pair of gears"
  } else {
    "too few gears for {stages} stages"
  }

  error.conflict("the cupboard has {lack}", code: "out_of_stock")
}

fn out_of_reach(nearest: Ratio) -> error.Error {
  // An error's message can hold numbers but not text, and an rpm may be too long for one number.
  var rpm: error.Sentence = ""
  for c in nearest.text().bytes {
    rpm = if c.to_digit(10) is some(digit) { "{rpm}{digit}" } else { "{rpm}/" }
  }

  error.conflict(
    "nothing is within the tolerance, and the nearest is {rpm} rpm",
    code: "out_of_reach",
  )
}
