import time
import ./orbit { Orbit }
import ./samples { Inclination, Shape, Start }

fn moment(text: Str) -> Moment { time.parse(text) else panic("not a time") }

// Returns how far the model is from a published position, which is in a frame that doesn't turn.
fn miss(elements: Elements, minutes: F64, published: Vec3<F64>) -> F64 {
  orbit = Ellipse.of(elements) else panic("refused")
  at = orbit.epoch + 60.0 * minutes
  (x, y) = rotate(published.x, published.y, -earth.angle_at(at))
  (orbit.position(at) - vec3(x, y, published.z)).length()
}

test "sidereal time matches example 3-5 in Vallado's Fundamentals of Astrodynamics" {
  angle = earth.angle_at(F64(moment("1992-08-20T12:14:00Z").seconds()))
  expect angle.to_degrees().is_near(152.578788, 1e-5)
}

// A satellite covers 25 km in about three seconds.
test "Vanguard 1 stays within 25 km of SGP4's positions for three days" {
  vanguard = Elements {
    epoch: moment("2000-06-27T18:50:19.733568Z"),
    inclination: 34.2682,
    node: 348.7242,
    eccentricity: 0.1859667,
    perigee: 331.7664,
    anomaly: 19.3264,
    revs_per_day: 10.82419157,
  }

  // These are from the test cases of "Revisiting Spacetrack Report #3".
  expect miss(vanguard, 0.0, vec3(7022.465, -1400.083, 0.040)) < 25.0
  expect miss(vanguard, 360.0, vec3(-7154.031, -3783.177, -3536.194)) < 25.0
  expect miss(vanguard, 720.0, vec3(-7134.593, 6531.686, 3260.272)) < 25.0
  expect miss(vanguard, 1440.0, vec3(-938.559, -6268.187, -4294.029)) < 25.0
  expect miss(vanguard, 4320.0, vec3(-9060.474, 4658.710, 813.687)) < 25.0
}

test "a low orbit starts within 25 km of Spacetrack Report No. 3's test case" {
  low = Elements {
    epoch: moment("1980-10-01T23:41:24.11376Z"),
    inclination: 72.8435,
    node: 115.9689,
    eccentricity: 0.0086731,
    perigee: 52.6988,
    anomaly: 110.5714,
    revs_per_day: 16.05824518,
  }

  expect miss(low, 0.0, vec3(2328.970, -5995.221, 1719.971)) < 25.0
  expect miss(low, 360.0, vec3(2456.107, -6071.939, 1222.897)) < 25.0
}

// The bulge pulls an orbit over the equator about 3 km nearer than Kepler's law says.
test "an orbit that's accepted never goes underground" {
  elements = Elements {
    epoch: Moment.epoch(),
    inclination: each(0.0, 20.0, 90.0, 180.0),
    node: 0.0,
    eccentricity: 0.0,
    perigee: 0.0,
    anomaly: 0.0,
    revs_per_day: each(17.028, 17.035, 17.04, 17.05),
  }

  match Ellipse.of(elements) {
    some(orbit) => expect orbit.position(0.0).length() > earth.radius
    none => expect elements.revs_per_day > 17.028
  }
}

test "Kepler's equation is solved for every eccentricity that an orbit may have" {
  e = each(0.0, 1e-9, 0.01, 0.5, 0.9, 0.99, 0.9916)
  for mean in List.filled_by(2001, i => tau * F64(i) / 2000.0) + [1e-300, 1e-9, 1e-4, tau - 1e-9] {
    eccentric = solve_kepler(mean, e)
    expect (eccentric - e * eccentric.sin() - mean).abs() < 1e-13
  }
}

// Returns pairs of nearby times all around one revolution, and closely around its perigee.
fn spans_after(elements: Elements, after: F64) -> List<(F64, F64)> {
  orbit = Ellipse.of(elements) else panic("refused")
  to_perigee = (-orbit.anomaly.after(after - orbit.epoch)).floor_mod(tau) / orbit.anomaly.rate
  period = tau / orbit.anomaly.rate
  offsets =
    List.filled_by(48, i => period * F64(i) / 48.0) + List.filled_by(17, i => 50.0 * F64(i - 8))
  offsets.flat_map(offset => {
    start = after + to_perigee + offset
    [-100.0, -32.0, -1.0, 0.0, 0.25, 31.0, 100.0].map(seconds => (start, start + seconds))
  })
}

// The next two tests and one in station.tests cover what view.shortcut_overlooks_nothing requires.
// An orbit that runs westward over the equator comes nearest to its limit.
test "the extreme orbits keep to their speed limits, at both ends of the calendar" {
  shape = each(Shape.all)
  inclination = each(0.0, 63.4, 90.0, 180.0)
  elements = samples.elements_of(inclination, shape.eccentricity, shape.revs_per_day)
  orbit = Orbit.of(elements) else panic("refused")
  spans = spans_after(elements, each(0.0, F64(samples.epoch), 253_380_000_000.0))
  expect orbit.speed_limit() <= 200.0
  claim every span in spans { orbit.keeps_to_limits(span.0, span.1) }
}

test "any orbit keeps to its speed limit" (
  heights: [u8; 2],
  inclination: Inclination,
  angles: [u8; 3],
  epoch: Start,
  after: Start,
) {
  // These go from the ground to the greatest distance, in equal ratios.
  radii = heights.map(
    height => earth.radius * (max_radius / earth.radius).pow((F64(height) + 0.5) / 256.0)
  )
  major = (radii[0] + radii[1]) / 2.0
  elements = Elements {
    epoch: Moment.from_seconds(epoch),
    inclination: F64(inclination),
    node: F64(angles[0]) * 360.0 / 255.0,
    eccentricity: (radii[0] - radii[1]).abs() / (2.0 * major),
    perigee: F64(angles[1]) * 360.0 / 255.0,
    anomaly: F64(angles[2]) * 360.0 / 255.0,
    revs_per_day: (earth.gravity / major.powi(3)).sqrt() * 86_400.0 / tau,
  }

  orbit = Orbit.of(elements) else panic("refused")
  spans = spans_after(elements, F64(after))
  expect orbit.speed_limit() <= 200.0
  claim every span in spans { orbit.keeps_to_limits(span.0, span.1) }
}
