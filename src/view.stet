// One satellite as one station sees it.
import ./orbit { Orbit }
import ./station { Direction, Station }
import ./utc { Second }

const speed_of_light = 299_792.458  // in km/s

pub data View { orbit: Orbit, station: Station }

pub data Pointing {
  at: Second,
  direction: Direction,
  range: F64,  // in km
  shift: F64,  // what the station hears minus what the satellite sends, in Hz
  is_visible: Bool,
}

pub fn View.pointing(self, at: Second, hertz: F64) -> Pointing {
  direction = @station.direction_to(@orbit.position(F64(at)))
  range_rate = @range(F64(at) + 0.5) - @range(F64(at) - 0.5)
  Pointing {
    at,
    direction,
    range: @range(F64(at)),
    shift: -hertz * range_rate / speed_of_light,
    is_visible: @station.is_above_skyline(direction),
  }
}

fn View.range(self, unix_time: F64) -> F64 { @station.distance_to(@orbit.position(unix_time)) }
