// A volunteer's station: where it is on the Earth, and what blocks its view.
import vectors { Vec3, vec3 }
import ./earth
import ./geometry { is_direction, is_within }
import ./skyline { Skyline }

// `position` is in the Earth's frame, and the other three are the local directions in that frame.
pub type Station {
  position: Vec3<F64>,
  east: Vec3<F64>,
  north: Vec3<F64>,
  up: Vec3<F64>,
  skyline: Skyline,
  lowest_sine: F64,  // of the skyline's lowest elevation
}

// Takes what a GPS receiver shows: degrees north, degrees east and meters above the ellipsoid.
pub fn Station.new(latitude: F64, longitude: F64, meters: F64, take skyline: Skyline) -> Station {
  phi = latitude.to_radians()
  lambda = longitude.to_radians()
  up = vec3(phi.cos() * lambda.cos(), phi.cos() * lambda.sin(), phi.sin())
  east = vec3(-lambda.sin(), lambda.cos(), 0.0)
  position = earth.surface_point(up) + up.scale(meters / 1000.0)
  lowest_sine = skyline.lowest().to_radians().sin()
  Station { position, east, north: up.cross(east), up, skyline, lowest_sine }
}

// In degrees. The azimuth is clockwise from true north.
pub data Direction { azimuth: F64, elevation: F64 }

pub fn Station.direction_to(self, target: Vec3<F64>) -> Direction {
  offset = target - @position
  (east, north, up) = (offset.dot(@east), offset.dot(@north), offset.dot(@up))
  Direction {
    azimuth: east.atan2(north).to_degrees().floor_mod(360.0),
    elevation: up.atan2((east * east + north * north).sqrt()).to_degrees(),
  }
}

pub fn Station.distance_to(self, target: Vec3<F64>) -> F64 { (target - @position).length() }

pub fn Station.is_above_skyline(self, direction: Direction) -> Bool {
  // A satellite that's exactly on the skyline is hidden.
  claim if direction.elevation == @skyline.elevation_at(direction.azimuth) { not result }

  direction.elevation > @skyline.elevation_at(direction.azimuth)
}

// Returns true only if everything within `reach` km of `target` is below the lowest part of the
// skyline. `depth` is positive for what's below that, and each kilometer that the target moves
// changes its height and its distance by at most a kilometer each.
pub fn Station.is_far_below_skyline(self, target: Vec3<F64>, reach: F64) -> Bool {
  offset = target - @position
  depth = @lowest_sine * offset.length() - offset.dot(@up)
  depth > reach * (1.0 + @lowest_sine.abs())
}

// The target is at least 100 m below the cone that the skyline's lowest elevation sweeps out.
pub spec fn Station.is_below_cone(self, target: Vec3<F64>) -> Bool {
  (target - @position).dot(@up) < @lowest_sine * (target - @position).length() - 0.1
}

pub spec fn Station.is_in_range(self) -> Bool {
  is_within(@position, 1e6) and is_direction(@up) and @lowest_sine.abs() <= 1.0
}

pub proof fn far_below_stays_below(
  station: Station,
  start: Vec3<F64>,
  end: Vec3<F64>,
  travel: F64,
  reach: F64,
) {
  require station.is_in_range(), is_within(start, 2e6), is_within(end, 2e6)
  require 1.0 <= travel <= 9000.0, (end - start).length() <= travel, travel + 0.6 <= reach <= 1e5
  claim if station.is_far_below_skyline(start, reach) { station.is_below_cone(end) }

  if station.is_far_below_skyline(start, reach) {
    geometry.stays_below_cone(station.position, station.up, station.lowest_sine, start, end, travel)
  }
}
