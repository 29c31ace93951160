import ./samples { Dragged, elements_of, epoch }

fn set_of(eccentricity: F64, revs_per_day: F64, drag: F64) -> ElementSet {
  ElementSet { elements: elements_of(51.64, eccentricity, revs_per_day), drag }
}

const whole_span = Span { from: epoch - 30 * 86_400, until: epoch + 30 * 86_400 }

test "a span is 30 days on each side of the epoch, rounded down" {
  set = set_of(0.0005, each(1.0027, 15.5), 0.0003)
  elements = Elements { ..set.elements, epoch: set.elements.epoch + each(0s, 999_999us) }
  expect Orbit.of_set(ElementSet { ..set, elements }).span == whole_span
}

test "a set follows SGP4 only above 6.4 revolutions a day" {
  (revs_per_day, is_slow) = each((6.4, true), (6.40000001, false))
  set = set_of(0.1, revs_per_day, each(0.0, 1.0))
  expect (Orbit.of_set(set).model == Orbit.of(set.elements)?.model) == is_slow
}

test "a perigee under 100 km is a breakdown only for SGP4, and one underground is refused for both" {
  expect Orbit.of_set(set_of(0.758, 2.0, 1.0)).span == whole_span
  expect Orbit.of_set(set_of(0.0, 16.8, 0.0)) fails :breaks_down
  expect Orbit.of_set(set_of(0.8, each(2.0, 15.0), 0.0)) fails :out_of_orbit
}

// With no finer terms, the lifetime is in inverse proportion to the drag.
test "a breakdown within an hour of the epoch is refused, on either side, and a later one isn't" {
  (way, sign) = each((sgp4.Way.forward, 1.0), (sgp4.Way.back, -1.0))
  set = set_of(0.0005, 16.4, sign * 0.001)
  product = set.drag * F64(Sgp4(set.elements, set.drag).lifetime(way, max_age))
  expect Orbit.of_set(ElementSet { ..set, drag: product / 3599.5 }) fails :breaks_down

  span = Orbit.of_set(ElementSet { ..set, drag: product / 3600.5 }).span else panic("no span")
  expect (if way is :forward { span.until - epoch } else { epoch - span.from }) == 3480
}

// Returns pairs of nearby times all through the span, and closely around its ends.
fn moves_in(span: Span) -> List<(F64, F64)> {
  (from, until) = (F64(span.from), F64(span.until))
  seconds = List.filled_by(60, i => from + (until - from) * F64(i) / 60.0)
    + List.filled_by(40, i => from - 1.0 + 150.0 * F64(i))
    + List.filled_by(40, i => until - 150.0 * F64(i))
  seconds.flat_map(end => [-100.0, -32.0, 0.25, 100.0].map(apart => (end + apart, end)))
}

// The next three tests are for sets what ellipse.tests has for other orbits.
test "any set keeps to its speed limit throughout its span" (set: Dragged) {
  orbit = set.orbit() else return
  moves = moves_in(orbit.span else panic("no span"))
  claim every move in moves { orbit.keeps_to_limits(move.0, move.1) }
}

// Returns the greatest speed that any of them was seen to reach.
fn check_speeds(sets: [Dragged]) -> F64 {
  var fastest = 0.0
  for orbit in sets.filter_map(set => set.orbit()) {
    for (start, end) in moves_in(orbit.span else panic("no span")) {
      speed = (orbit.position(end) - orbit.position(start)).length() / (end - start).abs()
      expect speed < orbit.speed_limit()
      fastest = max(fastest, speed)
    }

    // A search that comes back from its turn is compared with its stream's, which a NaN would fail.
    expect orbit == copy orbit
  }

  fastest
}

test "assorted sets keep to their speed limits" {
  expect check_speeds(samples.assorted(600)) > 10.0
}

test "so do the wildest, though they go far faster than a real orbit" {
  expect check_speeds(samples.wildest(100)) > 200.0
}

test "an ordinary set's speed limit isn't much over its speed" {
  expect Orbit.of_set(set_of(0.0005, 15.5, 0.0003)).speed_limit() < 9.5
}
