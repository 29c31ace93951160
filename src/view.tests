import ./samples { Setting, epoch, orbit_of, station_at }

// At the epoch, this circular orbit over the equator is 200 degrees east of the equinox, and
// Greenwich is 108.3086 degrees east of it.
const below_satellite = 91.6914

fn pointing_from(latitude: F64, longitude: F64, revs_per_day: F64) -> Pointing {
  View {
    orbit: orbit_of(0.0, 0.0, revs_per_day),
    station: station_at(latitude, longitude),
  }.pointing(epoch, 435e6)
}

test "a geostationary satellite is overhead at 35,786 km, with no shift" {
  pointing = pointing_from(0.0, below_satellite, 1.0027)
  expect pointing.direction.elevation.is_near(90.0, 0.01)
  expect pointing.range.is_near(35_786.0, 2.0)
  expect pointing.shift.abs() < 0.01
}

test "the antenna points toward the satellite" {
  (latitude, east_of_satellite, azimuth) =
    each((45.0, 0.0, 180.0), (0.0, -45.0, 90.0), (0.0, 45.0, 270.0), (-45.0, -45.0, 54.8))
  pointing = pointing_from(latitude, below_satellite + east_of_satellite, 1.0027)
  expect pointing.direction.azimuth.is_near(azimuth, 0.1)
  if latitude == 45.0 { expect pointing.direction.elevation.is_near(38.2, 0.05) }
}

// On the horizon, the range changes by the Earth's radius times the angular speed over the ground,
// which is 6.51 km/s at 15 revolutions a day.
test "the pitch is higher as a satellite rises, and lower as it sets" {
  rising = pointing_from(0.0, below_satellite + 23.2, 15.0)
  expect rising.direction.elevation.is_near(0.0, 0.1)
  expect rising.shift.is_near(9440.0, 20.0)
  expect pointing_from(0.0, below_satellite - 23.2, 15.0).shift.is_near(-9440.0, 20.0)
}

test "a satellite is visible only above the skyline in its own direction" {
  (south, is_visible) = each((38.0, true), (38.4, false))
  station = station_at(45.0, below_satellite, [(0.0, 60.0), (180.0, south)])
  view = View { orbit: orbit_of(0.0, 0.0, 1.0027), station }
  expect view.pointing(epoch, 435e6).is_visible == is_visible
}

test "a satellite that's exactly on the skyline is hidden from searches and from pointing" {
  elevation = pointing_from(45.0, below_satellite, 1.0027).direction.elevation
  (height, is_visible) = each((elevation, false), (elevation - 1e-12, true))
  station = station_at(45.0, below_satellite, [(0.0, height)])
  view = View { orbit: orbit_of(0.0, 0.0, 1.0027), station }
  expect view.pointing(epoch, 435e6).is_visible == is_visible
  expect (view.clear_elevation(epoch) is not none) == is_visible
}

test "a satellite never goes faster than its speed limit" (setting: Setting) {
  orbit = setting.view().orbit
  for second in setting.start..setting.start + 100_000 by 500 {
    moved = orbit.position(F64(second + 32)) - orbit.position(F64(second))
    expect moved.length() < 32.1 * orbit.speed_limit()
  }
}

test "a satellite is never above the skyline in a block that's skipped" (setting: Setting) {
  view = setting.view()
  for block in setting.start / block_size..setting.start / block_size + 300 {
    if not view.is_blank(block) { continue }
    for second in block * block_size..(block + 1) * block_size {
      expect view.clear_elevation(second) is none
    }
  }
}

test "most of a low satellite's blocks are skipped" {
  view = View { orbit: samples.iss(), station: station_at(52.0, -1.0) }
  expect List.filled_by(1000, i => epoch / block_size + i).count(block => view.is_blank(block))
    > 900
}
