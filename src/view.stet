// One satellite as one station sees it.
import ./orbit { Orbit }
import ./station { Direction, Station }
import ./utc { Second }

const speed_of_light = 299_792.458  // in km/s

// Time is divided into blocks of this many seconds, and a search skips most of them in one step.
pub const block_size = 64

// The proof of that shortcut covers speeds up to this many km/s. SGP4 can go faster, with strong
// drag and an inclination a hair under 180 degrees, and then no block is skipped.
const max_skipping_speed = 200.0

pub data View { orbit: Orbit, station: Station }

// What it means for the station to see the satellite, in every claim. The shortcut over blank
// blocks has no part in it.
pub spec fn View.sees(self, second: Int) -> Bool { @clear_elevation(second) is not none }

// The shortcut is wrong about this second. No claim takes for granted that this never happens, so
// each one that depends on it says so.
pub spec fn View.overlooks(self, second: Int) -> Bool {
  @sees(second) and @is_blank(second.floor_div(block_size))
}

// Returns the satellite's elevation if it's above the skyline.
pub fn View.clear_elevation(self, second: Int) -> F64? {
  direction = @station.direction_to(@orbit.position(F64(second)))
  if @station.is_above_skyline(direction) { direction.elevation } else { none }
}

// Returns true if the satellite is too far below the skyline to reach it during this block. The
// blocks begin at fixed times, so it makes no difference where a search started.
pub fn View.is_blank(self, block: Int) -> Bool {
  half = F64(block_size) / 2.0
  middle = F64(block) * F64(block_size) + half

  // The spare second's travel is far more than any rounding error.
  speed = @orbit.speed_limit()
  speed <= max_skipping_speed
    and @station.is_far_below_skyline(@orbit.position(middle), speed * (half + 1.0))
}

// The shortcut is right if two things are, neither of which has to do with blocks. They depend on
// sines and arctangents, which the prover can't follow, so they're tested, in ellipse.tests,
// orbit.tests and station.tests.
pub proof fn shortcut_overlooks_nothing(view: View, second: Int) {
  require -1 <= second <= utc.last_second + 1

  // The satellite keeps to its speed limit.
  require every start: F64 {
    if (F64(second) - start).abs() <= 100.0 { view.orbit.keeps_to_limits(start, F64(second)) }
  }

  // What's below the skyline's lowest elevation is hidden.
  require view.station.is_in_range()
  require if view.station.is_below_cone(view.orbit.position(F64(second))) { not view.sees(second) }
  claim not view.overlooks(second)

  spec middle = F64(second.floor_div(block_size)) * F64(block_size) + F64(block_size) / 2.0
  spec speed = view.orbit.speed_limit()
  spec start = view.orbit.position(middle)
  spec end = view.orbit.position(F64(second))
  spec reach = speed * (F64(block_size) / 2.0 + 1.0)
  prove (F64(second) - middle).abs() <= 32.001
  prove view.orbit.keeps_to_limits(middle, F64(second))
  if speed <= max_skipping_speed {
    half_block_is_in_reach((end - start).length(), speed, (F64(second) - middle).abs())
    station.far_below_stays_below(view.station, start, end, speed * 32.002 + 0.2, reach)
  }
}

proof fn half_block_is_in_reach(distance: F64, speed: F64, seconds: F64) {
  require 1.0 <= speed <= 200.0, 0.0 <= seconds <= 32.001, distance <= speed * seconds + 0.1

  spec travel = speed * 32.002 + 0.2
  claim distance <= travel and 1.0 <= travel <= 9000.0
  claim travel + 0.6 <= speed * (F64(block_size) / 2.0 + 1.0) <= 1e5
}

pub data Pointing {
  at: Second,
  direction: Direction,
  range: F64,  // in km
  shift: F64,  // what the station hears minus what the satellite sends, in Hz
  is_visible: Bool,
}

pub fn View.pointing(self, at: Second, hertz: F64) -> Pointing {
  // Pointing and searching agree on whether the satellite is above the skyline, and how high it is.
  claim result.at == at and result.is_visible == (@clear_elevation(at) is not none)
  claim if result.is_visible {
    identical(@clear_elevation(at), some(result.direction.elevation))
  }

  direction = @station.direction_to(@orbit.position(F64(at)))
  range_rate = @range(F64(at) + 0.5) - @range(F64(at) - 0.5)
  Pointing {
    at,
    direction,
    range: @range(F64(at)),
    shift: -hertz * range_rate / speed_of_light,
    is_visible: @station.is_above_skyline(direction),
  }
}

fn View.range(self, unix_time: F64) -> F64 { @station.distance_to(@orbit.position(unix_time)) }
