// Speeds, and how one wheel turns another.
import json { Json }
import sql { Row }
import ./ratio { Ratio }

pub type Teeth = Int where 1 <= it <= 1_000

// Every shaft is seen from the same side of the robot.
pub type Direction = clockwise | counterclockwise
pub Direction is Json, Row

pub fn Direction.opposite(self) -> Direction {
  match self {
    :clockwise => :counterclockwise
    :counterclockwise => :clockwise
  }
}

pub data Speed { rpm: Ratio, direction: Direction }
pub Speed is Row

pub spec fn Speed.is_same(self, other: Speed) -> Bool {
  @direction == other.direction and @rpm.is_fraction(other.rpm.top(), other.rpm.bottom())
}

pub fn Speed.matches(self, other: Speed) -> Bool {
  claim result == @is_same(other)

  @direction == other.direction and @rpm.compare(other.rpm) == 0
}

pub table Coupling | reverses: Bool {
  external_mesh    | true
  internal_mesh    | false
  chain            | false
  belt             | false
  crossed_belt     | true
}

// Whether two coupled wheels can turn at these speeds: as many teeth pass on one as on the other,
// and only external gears and crossed belts turn opposite ways.
pub spec fn Coupling.allows(self, a: Speed, a_teeth: Int, b: Speed, b_teeth: Int) -> Bool {
  a.rpm.top() * a_teeth * b.rpm.bottom() == b.rpm.top() * b_teeth * a.rpm.bottom()
    and (a.direction != b.direction) == (self is :external_mesh | :crossed_belt)
}

// Returns the speed of the driven wheel, when the driver turns at this speed.
pub fn Speed.through(self, coupling: Coupling, driver: Teeth, driven: Teeth) -> Speed {
  claim coupling.allows(self, driver, result, driven)

  Speed {
    rpm: @rpm.scaled(driver, driven),
    direction: if coupling.reverses { @direction.opposite() } else { @direction },
  }
}
