// Short ways to write speeds and trains in tests.
import ./gearing { Coupling, Speed, Teeth }
import ./ratio { Positive, Ratio }
import ./train { End, Link, Motor, Train }

pub fn clockwise(top: Positive, bottom: Positive = 1) -> Speed {
  Speed { rpm: Ratio(top, bottom), direction: :clockwise }
}

pub fn counterclockwise(top: Positive, bottom: Positive = 1) -> Speed {
  Speed { rpm: Ratio(top, bottom), direction: :counterclockwise }
}

// Each end is a shaft and a tooth count.
pub fn link(coupling: Coupling, a: (Size, Teeth), b: (Size, Teeth)) -> Link {
  Link { coupling, a: End { shaft: a.0, teeth: a.1 }, b: End { shaft: b.0, teeth: b.1 } }
}

pub fn mesh(a: (Size, Teeth), b: (Size, Teeth)) -> Link { link(:external_mesh, a, b) }

pub fn train_of(shaft_count: Size, links: [Link], motors: [(Size, Speed)]) -> Train {
  Train { shaft_count, links, motors: motors.map(((shaft, speed)) => Motor { shaft, speed }) }
}
