// Satellites and stations that several modules' tests use.
import ./orbit { Elements, Orbit }
import ./skyline { Point, Skyline }
import ./station { Station }

pub const epoch = 1_799_452_800  // 2027-01-09T00:00:00Z

pub fn orbit_of(inclination: F64, eccentricity: F64, revs_per_day: F64) -> Orbit {
  elements = Elements {
    epoch: Moment.from_seconds(epoch),
    inclination,
    node: 200.0,
    eccentricity,
    perigee: 90.0,
    anomaly: 270.0,
    revs_per_day,
  }

  Orbit.of(elements) else panic("an impossible orbit")
}

pub fn iss() -> Orbit { orbit_of(51.64, 0.0005, 15.5) }

pub fn station_at(latitude: F64, longitude: F64, outline: [(F64, F64)] = [(0.0, 0.0)]) -> Station {
  points = outline.map(((azimuth, elevation)) => Point { azimuth, elevation })
  Station(latitude, longitude, 100.0, Skyline.through(points) else panic("a bad skyline"))
}
