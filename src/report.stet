// An analysis as a student reads it, with the parts called by their names.
part proofs/report

import json { Json }
import ./analysis { Jam, State }
import ./design { Design, Link, Name }
import ./gearing { Direction, Speed }
import ./ratio { Ratio }

// `about_rpm` is rounded, for people to read. It's left out if it's too large for a float.
pub data ShownSpeed { rpm: Ratio, about_rpm: F64?, direction: Direction }
pub ShownSpeed is Json

pub fn show_speed(speed: Speed) -> ShownSpeed {
  ShownSpeed { rpm: speed.rpm, about_rpm: speed.rpm.to_float(), direction: speed.direction }
}

pub type Movement = turning | idle | jammed

// A shaft or a wheel. It only has a speed if it's turning.
pub data Part { name: Text, state: Movement, speed: ShownSpeed? = none }

pub data Loop { shaft: Text, links: List<Link>, ratio: Ratio, reverses: Bool }
pub data Demand { motor: Text, speed: ShownSpeed }
pub data Fight { shaft: Text, demands: List<Demand> }

pub type Finding = locked_loop(Loop) | motor_fight(Fight)
pub Finding is Json { tag = :member("kind") }

pub data Report { jammed: Bool, jams: List<Finding>, shafts: List<Part>, wheels: List<Part> }
pub Report is Json

// What a reader takes a part to be doing, or none if its state and its speed don't go together.
pub spec fn Part.read(self) -> State? {
  match (@state, @speed) {
    (:turning, some(shown)) => :turning(Speed { rpm: shown.rpm, direction: shown.direction })
    (:idle, none) => :idle
    (:jammed, none) => :jammed
    else => none
  }
}

spec fn Part.exact_speed(self) -> Speed? {
  if @read() is some(:turning(speed)) { speed } else { none }
}

spec fn Report.speeds(self) -> [Speed?] { @shafts.map(shaft => shaft.exact_speed()) }

pub spec fn Report.state_of(self, shaft: Str) -> State? {
  (try @shafts.first_where(shown => shown.name == shaft)).read()
}

// Every shaft and wheel is listed by its name, and a wheel does what its shaft does.
spec fn Report.lists_parts_of(self, plan: Design) -> Bool {
  @shafts.size == plan.shafts.size
    and @wheels.size == plan.wheels.size
    and every at, shaft in @shafts { shaft.name == plan.shafts[at] and shaft.read() is not none }
    and every at, wheel in @wheels {
      wheel.name == plan.wheels[at].name
        and wheel.read() is not none
        and wheel.read() == @state_of(plan.wheels[at].shaft)
    }
}

spec fn Report.keeps_gears_opposed(self, plan: Design, link: Link) -> Bool {
  i = plan.wheels.find_where(wheel => wheel.name == link.a) else return false
  j = plan.wheels.find_where(wheel => wheel.name == link.b) else return false
  if link.kind != :mesh or plan.wheels[i].kind != :gear or plan.wheels[j].kind != :gear {
    return true
  }

  if @wheels.get(i)?.speed is some(a) and @wheels.get(j)?.speed is some(b) {
    a.direction != b.direction
  }
}

pub fn report_on(plan: Design) -> Report {
  claim succeeds == plan.makes_sense()
  claim if succeeds { result.lists_parts_of(plan) }
  claim if succeeds {
    result.jammed == result.shafts.any(shaft => shaft.state == :jammed)
      and result.jammed == not result.jams.is_empty()
  }

  // The speeds that are shown meet the demand of every motor and link, and no motor is left idle.
  claim if succeeds { plan.can_turn_at(result.speeds()) }

  claim if succeeds {
    every motor in plan.motors { result.state_of(motor.shaft) != :idle }
  }

  // Two meshing external gears are never shown turning the same way.
  claim if succeeds {
    every link in plan.links { result.keeps_gears_opposed(plan, link) }
  } by {
    turning_gears_are_opposed(plan, result)
  }

  // Whatever isn't shown as jammed can turn, so two paths that disagree always give a jam.
  claim if succeeds {
    any speeds: List<Speed?> {
      plan.can_turn_at(speeds)
        and every at, shaft in result.shafts { (speeds[at] is none) == (shaft.state == :jammed) }
    }
  }

  // A part that can turn is never shown as jammed, or at a speed that it doesn't have to take.
  claim every speeds: List<Speed?> {
    if succeeds and plan.can_turn_at(speeds) {
      every at, shaft in result.shafts { shaft.read() is some(state) and state.admits(speeds[at]) }
    }
  }

  // A part that can turn, and has no motor, is shown as idle.
  claim every speeds: List<Speed?> {
    if succeeds
        and plan.can_turn_at(speeds)
        and every motor in plan.motors { plan.speed_of(motor.shaft, speeds) is none } {
      every at, shaft in result.shafts { speeds[at] is none or shaft.state == :idle }
    }
  }

  // A proposal starts from the analysis, and this says that a report shows the same.
  claim if succeeds {
    every at, shaft in result.shafts {
      shaft.read() == analysis.analyze(plan.to_train()).states[at]
    }
  }

  train = plan.to_train()
  proof design.numbering_keeps_motors(plan, train)
  found = analysis.analyze(train)
  Report {
    jammed: not found.jams.is_empty(),
    jams: found.jams.map(jam => finding_for(plan, jam)),
    shafts: List.filled_by(plan.shafts.size, at => part_for(plan.shafts[at], found.states[at])),
    wheels: plan.wheels.map(wheel => {
      shaft = plan.shafts.find(wheel.shaft) else panic("to_train has found each wheel's shaft")
      part_for(wheel.name, found.states[shaft])
    }),
  }
}

// Returns what a report would show of one shaft, or none if the design has no such shaft.
pub fn state_of(plan: Design, shaft: Name) -> State? {
  claim if report_on(plan) returns shown { succeeds and result == shown.state_of(shaft) }

  at = try plan.shafts.find(shaft)
  analysis.analyze(plan.to_train()).states[at]
}

fn part_for(name: Str, state: State) -> Part {
  claim result.name == name and result.read() == state

  match state {
    :turning(speed) => Part { name, state: :turning, speed: show_speed(speed) }
    :idle => Part { name, state: :idle }
    :jammed => Part { name, state: :jammed }
  }
}

fn finding_for(plan: Design, jam: Jam) -> Finding {
  match jam {
    :locked_loop(locked) => :locked_loop(Loop {
      shaft: plan.shafts[locked.shaft],
      links: locked.links.map(at => plan.links[at]),
      ratio: locked.ratio,
      reverses: locked.reverses,
    })
    :motor_fight(fight) => {
      motor = plan.motors[fight.motor]
      rival = Demand {
        motor: plan.motors[fight.rival].name,
        speed: show_speed(fight.rival_demands),
      }

      own = Demand { motor: motor.name, speed: show_speed(motor.speed()) }
      :motor_fight(Fight { shaft: motor.shaft, demands: [rival, own] })
    }
  }
}
