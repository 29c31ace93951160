fn point(azimuth: Azimuth, elevation: Elevation) -> Point { Point { azimuth, elevation } }

test "a flat skyline is the same all the way around" {
  expect Skyline.flat(7.5).elevation_at(each(0.0, 0.1, 180.0, 359.9, 360.0)) == 7.5
}

test "straight lines join the points, in any order and across north" {
  skyline = Skyline.through([point(330.0, 40.0), point(30.0, 10.0), point(130.0, 20.0)])
    else panic("refused")
  (azimuth, elevation) = each(
    (30.0, 10.0),
    (80.0, 15.0),
    (130.0, 20.0),
    (230.0, 30.0),
    (330.0, 40.0),
    (345.0, 32.5),
    (360.0, 25.0),
    (0.0, 25.0),
    (15.0, 17.5),
  )
  expect skyline.elevation_at(azimuth) == elevation
}

test "a skyline needs from 1 to 360 points, with different azimuths" {
  expect Skyline.through([]) is none
  expect Skyline.through([point(5.0, 1.0), point(9.0, 1.0), point(5.0, 2.0)]) is none
  expect Skyline.through(List.filled_by(360, i => point(F64(i) / 2.0, 1.0))) is not none
  expect Skyline.through(List.filled_by(361, i => point(F64(i) / 2.0, 1.0))) is none
}
