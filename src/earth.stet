// The Earth's shape, from WGS 84. Lengths are in kilometers.
//
// "The Earth's frame" turns with the Earth. Its x axis is at longitude 0 on the equator, and its z
// axis is at the North Pole.
import vectors { Vec3, vec3 }

pub const radius = 6378.137  // at the equator
const polar_radius = 6356.752314245

// Returns the point of the ellipsoid at which the unit vector `up` is vertical.
pub fn surface_point(up: Vec3<F64>) -> Vec3<F64> {
  radii = vec3(radius, radius, polar_radius)
  stretched = up.times(radii)
  stretched.times(radii).scale(1.0 / stretched.length())
}
