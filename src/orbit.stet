// Where a satellite is, by the model that suits its description.
import vectors { Vec3 }
import ./elements { Elements }
import ./ellipse { Ellipse }
import ./geometry { is_within }

type Model = ellipse(Ellipse)

pub type Orbit { model: Model }

// Returns none if the satellite would hit the Earth or leave it.
pub fn Orbit.of(elements: Elements) -> Orbit? {
  Orbit { model: :ellipse(try Ellipse.of(elements)) }
}

// Returns the satellite's position in the Earth's frame. It depends only on the time, and not on
// any earlier result, so a resumed search sees just what the first one would have.
pub fn Orbit.position(self, unix_time: F64) -> Vec3<F64> {
  match @model {
    :ellipse(model) => model.position(unix_time)
  }
}

// Returns a speed in km/s that the satellite never exceeds in the Earth's frame.
pub fn Orbit.speed_limit(self) -> F64 {
  match @model {
    :ellipse(model) => model.speed_limit()
  }
}

// Between these two times the satellite keeps to its speed limit, give or take 100 m of rounding,
// and the numbers are of the sizes that the proofs allow for.
pub spec fn Orbit.keeps_to_limits(self, start: F64, end: F64) -> Bool {
  1.0 <= @speed_limit() <= 200.0
    and is_within(@position(start), 2e6)
    and is_within(@position(end), 2e6)
    and (@position(end) - @position(start)).length() <= @speed_limit() * (end - start).abs() + 0.1
}
