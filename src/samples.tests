// Satellites and stations that several modules' tests use.
import ./elements { Elements }
import ./orbit { Orbit }
import ./skyline { Point, Skyline }
import ./station { Station }
import ./view { View }

pub const epoch = 1_799_452_800  // 2027-01-09T00:00:00Z

pub fn elements_of(inclination: F64, eccentricity: F64, revs_per_day: F64) -> Elements {
  Elements {
    epoch: Moment.from_seconds(epoch),
    inclination,
    node: 200.0,
    eccentricity,
    perigee: 90.0,
    anomaly: 270.0,
    revs_per_day,
  }
}

pub fn orbit_of(inclination: F64, eccentricity: F64, revs_per_day: F64) -> Orbit {
  Orbit.of(elements_of(inclination, eccentricity, revs_per_day)) else panic("an impossible orbit")
}

pub fn iss() -> Orbit { orbit_of(51.64, 0.0005, 15.5) }

pub fn station_at(latitude: F64, longitude: F64, outline: [(F64, F64)] = [(0.0, 0.0)]) -> Station {
  points = outline.map(((azimuth, elevation)) => Point { azimuth, elevation })
  Station(latitude, longitude, 100.0, Skyline.through(points) else panic("a bad skyline"))
}

// The fastest, slowest and longest orbits that are accepted are among these.
pub table Shape | eccentricity: F64 | revs_per_day: F64 {
  low           | 0.0005            | 15.5
  skimming      | 0.0               | 17.028
  oval          | 0.186             | 10.8
  molniya       | 0.74              | 2.006
  synchronous   | 0.01              | 1.0027
  longest       | 0.991             | 0.0135
  farthest      | 0.0               | 0.0048
}

pub type Inclination = Int where 0 <= it <= 180
pub type Latitude = Int where -90 <= it <= 90
pub type Longitude = Int where -180 <= it <= 180
pub type Height = Int where -90 <= it <= 90
pub type Start = Int where 0 <= it <= 253_402_000_000

// A satellite, a station and a time, for tests to generate.
pub data Setting {
  shape: Shape,
  inclination: Inclination,
  latitude: Latitude,
  longitude: Longitude,
  heights: [Height; 3],
  start: Start,
}

pub fn Setting.view(self) -> View {
  outline = List.filled_by(3, i => (F64(i) * 120.0 + 7.0, F64(@heights[i])))
  View {
    orbit: orbit_of(F64(@inclination), @shape.eccentricity, @shape.revs_per_day),
    station: station_at(F64(@latitude), F64(@longitude), outline),
  }
}
