// Where a satellite is, by the model that suits its description.
import vectors { Vec3 }
import ./elements { ElementSet, Elements }
import ./ellipse { Ellipse }
import ./geometry { is_within }
import ./sgp4 { Sgp4 }
import ./utc { Boundary, Span, last_second }

const max_slow_revs = 6.4  // a day. A set this slow would need SGP4's deep-space half.
const max_age = 30 * 86_400
const min_lifetime = 3600

// A span stops this many seconds short of a breakdown, since searching and pointing look a little
// way to each side of the second that they're asked about.
const margin = 120

// Frozen keeps an Orbit small, since each call copies one.
type Model = ellipse(Ellipse) | sgp4(model: Frozen<Sgp4>, speed_limit: F64)

// Only a set has a span, which is the time that it may be used for.
pub type Orbit { model: Model, pub readonly span: Span? = none }

// Returns none if the satellite would hit the Earth or leave it.
pub fn Orbit.of(elements: Elements) -> Orbit? {
  Orbit { model: :ellipse(try Ellipse.of(elements)) }
}

pub type Impossible = out_of_orbit | breaks_down

pub fn Orbit.of_set(set: ElementSet) -> Orbit {
  // Every set has a span, which has its epoch in it and goes at most 30 days to each side.
  claim if succeeds {
    result.span is some(span)
      and 0 < set.elements.epoch.seconds() - span.from <= 30 * 86_400
      and 0 < span.until - set.elements.epoch.seconds() <= 30 * 86_400
  }

  plain = Orbit.of(set.elements) else fail Impossible.out_of_orbit
  epoch = set.elements.epoch.seconds()
  if set.elements.revs_per_day <= max_slow_revs {
    return Orbit { ..plain, span: Span { from: epoch - max_age, until: epoch + max_age } }
  }

  model = Sgp4(set.elements, set.drag)
  back = model.lifetime(:back, max_age + margin)
  forward = model.lifetime(:forward, max_age + margin)
  if min(back, forward) < min_lifetime { fail Impossible.breaks_down }
  Orbit {
    model: :sgp4(Frozen.of(model), model.speed_limit(max(back, forward))),
    span: Span { from: epoch - back + margin, until: epoch + forward - margin },
  }
}

// It may be used from `start` to just before `end`. Without a span, that's the whole calendar.
pub fn Orbit.start(self) -> Boundary { @span?.from else 0 }

pub fn Orbit.end(self) -> Boundary { @span?.until else last_second + 1 }

// Returns the satellite's position in the Earth's frame. It depends only on the time, and not on
// any earlier result, so a resumed search sees just what the first one would have.
pub fn Orbit.position(self, unix_time: F64) -> Vec3<F64> {
  match @model {
    :ellipse(model) => model.position(unix_time)
    :sgp4(model, _) => model.position(unix_time)
  }
}

// Returns a speed in km/s that the satellite never exceeds in the Earth's frame, in or near its
// span.
pub fn Orbit.speed_limit(self) -> F64 {
  match @model {
    :ellipse(model) => model.speed_limit()
    :sgp4(_, limit) => limit
  }
}

// Between these two times the satellite keeps to its speed limit, give or take 100 m of rounding,
// and the numbers are of the sizes that the proofs allow for.
pub spec fn Orbit.keeps_to_limits(self, start: F64, end: F64) -> Bool {
  1.0 <= @speed_limit()
    and is_within(@position(start), 2e6)
    and is_within(@position(end), 2e6)
    and (@position(end) - @position(start)).length() <= @speed_limit() * (end - start).abs() + 0.1
}
