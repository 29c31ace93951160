import ./samples { Setting }

test "a station is placed on the ellipsoid" {
  // This is example 3-3 in Vallado's Fundamentals of Astrodynamics, run backward.
  station = Station(34.352496, 46.4464, 5_085_220.0, Skyline.flat(0.0))
  expect (station.position - vec3(6524.834, 6862.875, 6448.296)).length() < 0.2

  pole = Station(90.0, 0.0, 1000.0, Skyline.flat(0.0))
  expect (pole.position - vec3(0.0, 0.0, 6357.7523)).length() < 0.001
}

test "a satellite that's exactly on the skyline is hidden" {
  points = [(0.0, 10.0), (90.0, 30.0), (180.0, -5.0)].map(((azimuth, elevation)) => {
    skyline.Point { azimuth, elevation }
  })

  station = Station(52.0, -1.0, 0.0, Skyline.through(points) else panic("refused"))
  (azimuth, height) = each((0.0, 10.0), (45.0, 20.0), (90.0, 30.0), (180.0, -5.0), (270.0, 2.5))
  (above_by, is_visible) = each((-1e-12, false), (0.0, false), (1e-12, true))
  expect station.is_above_skyline(Direction { azimuth, elevation: height + above_by }) == is_visible
}

// This and the speed limits' tests cover what view.shortcut_overlooks_nothing requires.
test "whatever is below the cone of the skyline's lowest elevation is hidden" (setting: Setting) {
  station = setting.view().station
  claim station.is_in_range()

  lowest = F64(setting.heights.min() else panic("no heights"))
  for azimuth in [0.0, 7.0, 60.0, 127.0, 247.0, 359.999] {
    level = station.north.scale(azimuth.to_radians().cos())
      + station.east.scale(azimuth.to_radians().sin())
    for range in [1.0, 400.0, 40_000.0, 1_500_000.0] {
      for above_by in [-60.0, -1.0, -0.01, -1e-5, 0.0, 1e-5, 0.01, 1.0, 60.0] {
        elevation = (lowest + above_by).clamp(-90.0, 90.0).to_radians()
        offset = level.scale(elevation.cos()) + station.up.scale(elevation.sin())
        target = station.position + offset.scale(range)
        claim if station.is_below_cone(target) {
          not station.is_above_skyline(station.direction_to(target))
        }

        // The cone is no lower than it has to be, so that was a close test.
        depth = range * (lowest.to_radians().sin() - elevation.sin())
        claim if depth > 0.101 { station.is_below_cone(target) }
      }
    }
  }
}
