// The Earth's shape, gravity and rotation. Lengths are in kilometers, times in seconds and angles
// in radians.
//
// "The Earth's frame" turns with the Earth. Its x axis is at longitude 0 on the equator, and its z
// axis is at the North Pole.
import math { tau }
import vectors { Vec3, vec3 }

pub const radius = 6378.137  // at the equator
const polar_radius = 6356.752314245
pub const gravity = 398_600.4418  // the gravitational constant times the Earth's mass
pub const j2 = 0.00108263         // how much the bulge at the equator adds to that
pub const spin = tau * 1.00273790935 / 86_400.0

const j2000 = 946_728_000.0  // noon on 1 January 2000, in Unix time
const angle_at_j2000 = 4.894961212823

// Returns how far longitude 0 is east of the equinox, which is Greenwich mean sidereal time. It
// takes UTC for UT1, which is always within a second of it.
pub fn angle_at(unix_time: F64) -> F64 {
  (angle_at_j2000 + spin * (unix_time - j2000)).floor_mod(tau)
}

// Returns the point of the ellipsoid at which the unit vector `up` is vertical.
pub fn surface_point(up: Vec3<F64>) -> Vec3<F64> {
  radii = vec3(radius, radius, polar_radius)
  stretched = up.times(radii)
  stretched.times(radii).scale(1.0 / stretched.length())
}
