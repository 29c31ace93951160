// A volunteer's station: where it is on the Earth, and what blocks its view.
import vectors { Vec3, vec3 }
import ./earth
import ./skyline { Skyline }

// `position` is in the Earth's frame, and the other three are the local directions in that frame.
pub type Station {
  position: Vec3<F64>,
  east: Vec3<F64>,
  north: Vec3<F64>,
  up: Vec3<F64>,
  skyline: Skyline,
}

// Takes what a GPS receiver shows: degrees north, degrees east and meters above the ellipsoid.
pub fn Station.new(latitude: F64, longitude: F64, meters: F64, take skyline: Skyline) -> Station {
  phi = latitude.to_radians()
  lambda = longitude.to_radians()
  up = vec3(phi.cos() * lambda.cos(), phi.cos() * lambda.sin(), phi.sin())
  east = vec3(-lambda.sin(), lambda.cos(), 0.0)
  position = earth.surface_point(up) + up.scale(meters / 1000.0)
  Station { position, east, north: up.cross(east), up, skyline }
}
