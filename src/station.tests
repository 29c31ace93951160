test "a station is placed on the ellipsoid" {
  // This is example 3-3 in Vallado's Fundamentals of Astrodynamics, run backward.
  station = Station(34.352496, 46.4464, 5_085_220.0, Skyline.flat(0.0))
  expect (station.position - vec3(6524.834, 6862.875, 6448.296)).length() < 0.2

  pole = Station(90.0, 0.0, 1000.0, Skyline.flat(0.0))
  expect (pole.position - vec3(0.0, 0.0, 6357.7523)).length() < 0.001
}
