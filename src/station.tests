test "a station is placed on the ellipsoid" {
  // This is example 3-3 in Vallado's Fundamentals of Astrodynamics, run backward.
  station = Station(34.352496, 46.4464, 5_085_220.0, Skyline.flat(0.0))
  expect (station.position - vec3(6524.834, 6862.875, 6448.296)).length() < 0.2

  pole = Station(90.0, 0.0, 1000.0, Skyline.flat(0.0))
  expect (pole.position - vec3(0.0, 0.0, 6357.7523)).length() < 0.001
}

test "a satellite that's exactly on the skyline is hidden" {
  points = [(0.0, 10.0), (90.0, 30.0), (180.0, -5.0)].map(((azimuth, elevation)) => {
    skyline.Point { azimuth, elevation }
  })

  station = Station(52.0, -1.0, 0.0, Skyline.through(points) else panic("refused"))
  (azimuth, height) = each((0.0, 10.0), (45.0, 20.0), (90.0, 30.0), (180.0, -5.0), (270.0, 2.5))
  (above_by, is_visible) = each((-1e-12, false), (0.0, false), (1e-12, true))
  expect station.is_above_skyline(Direction { azimuth, elevation: height + above_by }) == is_visible
}
