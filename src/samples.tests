// Satellites, stations and sessions that several modules' tests use.
import math { tau }
import random
import ./earth
import ./elements { ElementSet, Elements }
import ./orbit { Orbit }
import ./request { Command, StreamCall, Stations }
import ./session { Session }
import ./skyline { Point, Skyline }
import ./station { Station }
import ./view { View }

pub const epoch = 1_799_452_800  // 2027-01-09T00:00:00Z

pub fn elements_of(inclination: F64, eccentricity: F64, revs_per_day: F64) -> Elements {
  Elements {
    epoch: Moment.from_seconds(epoch),
    inclination,
    node: 200.0,
    eccentricity,
    perigee: 90.0,
    anomaly: 270.0,
    revs_per_day,
  }
}

pub fn orbit_of(inclination: F64, eccentricity: F64, revs_per_day: F64) -> Orbit {
  Orbit.of(elements_of(inclination, eccentricity, revs_per_day)) else panic("an impossible orbit")
}

pub fn iss() -> Orbit { Satellite.iss.orbit() }

pub fn station_at(latitude: F64, longitude: F64, outline: [(F64, F64)] = [(0.0, 0.0)]) -> Station {
  points = outline.map(((azimuth, elevation)) => Point { azimuth, elevation })
  Station(latitude, longitude, 100.0, Skyline.through(points) else panic("a bad skyline"))
}

pub table Satellite | inclination: F64 {
  iss               | 51.64
  polar             | 98.0
}

pub fn Satellite.orbit(self) -> Orbit { orbit_of(@inclination, 0.0005, 15.5) }

// The ISS never rises at the pole.
pub table Site | latitude: F64 | longitude: F64 {
  home         | 52.0          | -1.0
  club         | 41.9          | 12.5
  pole         | 90.0          | 0.0
}

pub fn Site.station(self) -> Station { station_at(@latitude, @longitude) }

// Returns a session that has every Satellite and Site, each under its own name.
pub fn described() -> Session {
  var session = Session()
  for satellite in Satellite.all {
    _ = session.handle(:command(satellite.name, :satellite(satellite.orbit())))
  }

  for site in Site.all {
    _ = session.handle(:command(site.name, :station(site.station())))
  }

  session
}

pub fn stream_call(
  satellite: Str,
  stations: Stations,
  from: Int,
  credit: Int,
  ongoing: Bool = false,
) -> Command {
  :open(StreamCall { satellite, stations, from, credit, ongoing })
}

// Opens a stream of the ISS's passes.
pub fn open(edit session: Session, name: Str, site: Site, credit: Int, from: Int = epoch) {
  _ = session.handle(:command(name, stream_call("iss", :one(site.name), from, credit)))
}

// The fastest, slowest and longest orbits that are accepted are among these.
pub table Shape | eccentricity: F64 | revs_per_day: F64 {
  low           | 0.0005            | 15.5
  skimming      | 0.0               | 17.028
  oval          | 0.186             | 10.8
  molniya       | 0.74              | 2.006
  synchronous   | 0.01              | 1.0027
  longest       | 0.991             | 0.0135
  farthest      | 0.0               | 0.0048
}

pub type Inclination = Int where 0 <= it <= 180
pub type Latitude = Int where -90 <= it <= 90
pub type Longitude = Int where -180 <= it <= 180
pub type Height = Int where -90 <= it <= 90
pub type Start = Int where 0 <= it <= 253_402_000_000

pub type Grade = Int where 0 <= it <= 20

// A set that follows SGP4, for tests to generate. Most have far more drag than any real one.
pub data Dragged {
  height: Grade,
  oval: Grade,
  tilt: Grade,
  strength: Grade,
  is_pushed: Bool,
  angles: [u8; 3],
}

pub fn Dragged.elements(self) -> Elements {
  // The perigee is 105 to 2,600 km up. The model's wildest terms are largest for an eccentricity
  // just over 0.0001, and an inclination just under 180 degrees.
  perigee = earth.radius + 105.0 * 25.0.pow(F64(@height) / 20.0)
  eccentricity = if @oval == 0 { 0.0 } else { 0.000101 * 3000.0.pow(F64(@oval - 1) / 19.0) }
  inclination = if @tilt <= 15 { 12.0 * F64(@tilt) } else { 180.0 - 0.1.powi(@tilt - 16) }
  major = min(perigee / (1.0 - eccentricity), 12_250.0)
  Elements {
    epoch: Moment.from_seconds(epoch),
    inclination,
    node: F64(@angles[0]) * 360.0 / 255.0,
    eccentricity,
    perigee: F64(@angles[1]) * 360.0 / 255.0,
    anomaly: F64(@angles[2]) * 360.0 / 255.0,
    revs_per_day: (earth.gravity / major.powi(3)).sqrt() * 86_400.0 / tau,
  }
}

pub fn Dragged.drag(self) -> F64 {
  (if @is_pushed { -1.0 } else { 1.0 }) * 10.0.pow(-F64(@strength) / 4.0)
}

// Returns none if it's refused.
pub fn Dragged.orbit(self) -> Orbit? {
  Orbit.of_set(ElementSet { elements: @elements(), drag: @drag() }) catch _ { none }
}

// Returns sets from all over the range, where generated ones would lean toward its ends.
pub fn assorted(count: Size) -> List<Dragged> {
  var rng = random.new(1)
  List.filled_by(count, _ => Dragged {
    height: rng.below(21),
    oval: rng.below(21),
    tilt: rng.below(21),
    strength: rng.below(21),
    is_pushed: rng.below(2) == 0,
    angles: [u8(rng.below(256)), u8(rng.below(256)), u8(rng.below(256))],
  })
}

// Returns low, round sets with strong drag, which go almost due west.
pub fn wildest(count: Size) -> List<Dragged> {
  assorted(count).map(set => Dragged {
    ..set,
    height: 5 + set.height % 4,
    oval: 1 + set.oval % 3,
    tilt: 17 + set.tilt % 4,
    strength: set.strength % 5,
  })
}

// A satellite, a station and a time, for tests to generate.
pub data Setting {
  shape: Shape,
  inclination: Inclination,
  latitude: Latitude,
  longitude: Longitude,
  heights: [Height; 3],
  start: Start,
}

pub fn Setting.view(self) -> View {
  outline = List.filled_by(3, i => (F64(i) * 120.0 + 7.0, F64(@heights[i])))
  View {
    orbit: orbit_of(F64(@inclination), @shape.eccentricity, @shape.revs_per_day),
    station: station_at(F64(@latitude), F64(@longitude), outline),
  }
}
