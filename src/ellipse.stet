// The model without drag. A satellite follows Kepler's ellipse, which turns slowly because of the
// Earth's bulge. Lengths are in kilometers, times in seconds and angles in radians.
import math { pi, tau }
import vectors { Vec3, vec3 }
import ./earth
import ./elements { Elements }

pub const max_radius = 1_500_000.0  // Beyond this, the Sun pulls a satellite away from the Earth.

// An angle that changes steadily.
data Angle { at_epoch: F64, rate: F64 }

fn Angle.after(self, seconds: F64) -> F64 { @at_epoch + @rate * seconds }

pub type Ellipse {
  epoch: F64,  // in Unix time
  major: F64,  // half of the ellipse's length
  minor: F64,  // half of its width
  eccentricity: F64,
  cos_inclination: F64,
  sin_inclination: F64,
  anomaly: Angle,
  perigee: Angle,
  node: Angle,  // in the Earth's frame, so it's a longitude
}
  // The ellipse that the satellite follows clears the Earth, and doesn't leave it.
  claim @major * (1.0 - @eccentricity) > earth.radius
  claim @major * (1.0 + @eccentricity) <= max_radius

// Returns none if the satellite would hit the Earth or leave it.
pub fn Ellipse.of(elements: Elements) -> Ellipse? {
  e = elements.eccentricity
  motion = elements.revs_per_day * tau / 86_400.0
  kepler_major = (earth.gravity / (motion * motion)).cbrt()
  if not stays_in_orbit(kepler_major, e) { return none }

  // These are the bulge's first-order effects, as in the SGP model of Spacetrack Report No. 3.
  cos = elements.inclination.to_radians().cos()
  roundness = (1.0 - e * e).sqrt()
  bulge = earth.j2 * (earth.radius / (kepler_major * (1.0 - e * e))).powi(2)
  major = kepler_major * (1.0 - 0.25 * bulge * roundness * (3.0 * cos * cos - 1.0))
  if not stays_in_orbit(major, e) { return none }
  perigee_rate = 0.75 * bulge * motion * (5.0 * cos * cos - 1.0)
  node_rate = -1.5 * bulge * motion * cos

  epoch = F64(elements.epoch.micros()) / 1e6
  Ellipse {
    epoch,
    major,
    minor: major * roundness,
    eccentricity: e,
    cos_inclination: cos,
    sin_inclination: elements.inclination.to_radians().sin(),
    anomaly: Angle { at_epoch: elements.anomaly.to_radians(), rate: motion },
    perigee: Angle { at_epoch: elements.perigee.to_radians(), rate: perigee_rate },
    node: Angle {
      at_epoch: elements.node.to_radians() - earth.angle_at(epoch),
      rate: node_rate - earth.spin,
    },
  }
}

fn stays_in_orbit(major: F64, eccentricity: F64) -> Bool {
  major * (1.0 - eccentricity) > earth.radius and major * (1.0 + eccentricity) <= max_radius
}

// Returns the satellite's position in the Earth's frame.
pub fn Ellipse.position(self, unix_time: F64) -> Vec3<F64> {
  elapsed = unix_time - @epoch
  eccentric = solve_kepler(@anomaly.after(elapsed).floor_mod(tau), @eccentricity)
  (x, y) = rotate(
    @major * (eccentric.cos() - @eccentricity),
    @minor * eccentric.sin(),
    @perigee.after(elapsed),
  )
  (fixed_x, fixed_y) = rotate(x, y * @cos_inclination, @node.after(elapsed))
  vec3(fixed_x, fixed_y, y * @sin_inclination)
}

// Returns a speed in km/s that the satellite never exceeds in the Earth's frame. It adds the speed
// at perigee to the speed at which the turning ellipse sweeps its apogee along.
pub fn Ellipse.speed_limit(self) -> F64 {
  at_perigee = @anomaly.rate * @minor / (1.0 - @eccentricity)
  sweep = (@perigee.rate.abs() + @node.rate.abs()) * @major * (1.0 + @eccentricity)
  at_perigee + sweep
}

pub fn rotate(x: F64, y: F64, angle: F64) -> (F64, F64) {
  (cos, sin) = (angle.cos(), angle.sin())
  (x * cos - y * sin, x * sin + y * cos)
}

// Returns the eccentric anomaly for a mean anomaly from 0 to tau, by Newton's method. The first
// guess is on the side of the answer from which each step gets nearer without passing it.
pub fn solve_kepler(mean: F64, e: F64) -> F64 {
  var guess = if mean < pi { min(mean + e, pi) } else { max(mean - e, pi) }
  for _ in 0..50 {
    step = (guess - e * guess.sin() - mean) / (1.0 - e * guess.cos())
    guess -= step
    if step.abs() < 1e-9 { return guess }
  }

  panic("Kepler's equation didn't converge")
}
