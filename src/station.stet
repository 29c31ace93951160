// A volunteer's station: where it is on the Earth, and what blocks its view.
import vectors { Vec3, vec3 }
import ./earth
import ./skyline { Skyline }

// `position` is in the Earth's frame, and the other three are the local directions in that frame.
pub type Station {
  position: Vec3<F64>,
  east: Vec3<F64>,
  north: Vec3<F64>,
  up: Vec3<F64>,
  skyline: Skyline,
}

// Takes what a GPS receiver shows: degrees north, degrees east and meters above the ellipsoid.
pub fn Station.new(latitude: F64, longitude: F64, meters: F64, take skyline: Skyline) -> Station {
  phi = latitude.to_radians()
  lambda = longitude.to_radians()
  up = vec3(phi.cos() * lambda.cos(), phi.cos() * lambda.sin(), phi.sin())
  east = vec3(-lambda.sin(), lambda.cos(), 0.0)
  position = earth.surface_point(up) + up.scale(meters / 1000.0)
  Station { position, east, north: up.cross(east), up, skyline }
}

// In degrees. The azimuth is clockwise from true north.
pub data Direction { azimuth: F64, elevation: F64 }

pub fn Station.direction_to(self, target: Vec3<F64>) -> Direction {
  offset = target - @position
  (east, north, up) = (offset.dot(@east), offset.dot(@north), offset.dot(@up))
  Direction {
    azimuth: east.atan2(north).to_degrees().floor_mod(360.0),
    elevation: up.atan2((east * east + north * north).sqrt()).to_degrees(),
  }
}

pub fn Station.distance_to(self, target: Vec3<F64>) -> F64 { (target - @position).length() }

pub fn Station.is_above_skyline(self, direction: Direction) -> Bool {
  direction.elevation > @skyline.elevation_at(direction.azimuth)
}
