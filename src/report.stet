// An analysis as a student reads it, with the parts called by their names.
import json { Json }
import ./analysis { Jam, State }
import ./design { Design, Link }
import ./gearing { Direction, Speed }
import ./ratio { Ratio }

// `about_rpm` is rounded, for people to read. It's left out if it's too large for a float.
pub data ShownSpeed { rpm: Ratio, about_rpm: F64?, direction: Direction }
pub ShownSpeed is Json

pub fn show_speed(speed: Speed) -> ShownSpeed {
  ShownSpeed { rpm: speed.rpm, about_rpm: speed.rpm.to_float(), direction: speed.direction }
}

pub type Movement = turning | idle | jammed

// A shaft or a wheel. It only has a speed if it's turning.
pub data Part { name: Text, state: Movement, speed: ShownSpeed? = none }

pub data Loop { shaft: Text, links: List<Link>, ratio: Ratio, reverses: Bool }
pub data Demand { motor: Text, speed: ShownSpeed }
pub data Fight { shaft: Text, demands: List<Demand> }

pub type Finding = locked_loop(Loop) | motor_fight(Fight)
pub Finding is Json { tag = :member("kind") }

pub data Report { jammed: Bool, jams: List<Finding>, shafts: List<Part>, wheels: List<Part> }
pub Report is Json

pub fn report_on(plan: Design) -> Report {
  found = analysis.analyze(plan.to_train())
  Report {
    jammed: not found.jams.is_empty(),
    jams: found.jams.map(jam => finding_for(plan, jam)),
    shafts: List.filled_by(plan.shafts.size, at => part_for(plan.shafts[at], found.states[at])),
    wheels: plan.wheels.map(wheel => {
      shaft = plan.shafts.find(wheel.shaft) else panic("to_train has found each wheel's shaft")
      part_for(wheel.name, found.states[shaft])
    }),
  }
}

fn part_for(name: Str, state: State) -> Part {
  match state {
    :turning(speed) => Part { name, state: :turning, speed: show_speed(speed) }
    :idle => Part { name, state: :idle }
    :jammed => Part { name, state: :jammed }
  }
}

fn finding_for(plan: Design, jam: Jam) -> Finding {
  match jam {
    :locked_loop(locked) => :locked_loop(Loop {
      shaft: plan.shafts[locked.shaft],
      links: locked.links.map(at => plan.links[at]),
      ratio: locked.ratio,
      reverses: locked.reverses,
    })
    :motor_fight(fight) => {
      motor = plan.motors[fight.motor]
      rival = Demand {
        motor: plan.motors[fight.rival].name,
        speed: show_speed(fight.rival_demands),
      }

      own = Demand { motor: motor.name, speed: show_speed(motor.speed()) }
      :motor_fight(Fight { shaft: motor.shaft, demands: [rival, own] })
    }
  }
}
