import ./station { Direction }

test "rounding never gives an azimuth of 360, or a negative zero" {
  direction = Direction { azimuth: 359.996, elevation: -0.001 }
  pointing = Pointing { at: 0, direction, range: 2000.06, shift: -0.4, is_visible: false }
  expect pointing_fields(pointing)
    == "at=1970-01-01T00:00:00Z azimuth=0.00 elevation=0.00 range_km=2000.1 shift_hz=0 visible=no"
}
