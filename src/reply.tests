import ./station { Direction }

test "rounding never gives an azimuth of 360, or a negative zero" {
  direction = Direction { azimuth: 359.996, elevation: -0.001 }
  pointing = Pointing { at: 0, direction, range: 2000.06, shift: -0.4, is_visible: false }
  expect pointing_fields(pointing)
    == "at=1970-01-01T00:00:00Z azimuth=0.00 elevation=0.00 range_km=2000.1 shift_hz=0 visible=no"
}

// No two of the times in a line are the same, so none can stand in for another.
test "each of a stream's lines is spelled as README.md says" {
  pass = Pass { rise: 60, peak: 125, set: 190, elevation: 12.346 }
  (reply, line) = each(
    (Reply.opened("s", 7), "open s resume=1970-01-01T00:00:07Z"),
    (
      Reply.pass("s", pass),
      "pass s rise=1970-01-01T00:01:00Z peak=1970-01-01T00:02:05Z set=1970-01-01T00:03:10Z "
        + "elevation=12.35 resume=1970-01-01T00:03:11Z",
    ),
    (
      Reply.window("s", pass),
      "window s start=1970-01-01T00:01:00Z peak=1970-01-01T00:02:05Z end=1970-01-01T00:03:10Z "
        + "elevation=12.35 resume=1970-01-01T00:03:11Z",
    ),
    (
      Reply.progress("s", Progress { searched: 125, is_visible: true, resume: 60 }),
      "progress s searched=1970-01-01T00:02:05Z visible=yes resume=1970-01-01T00:01:00Z",
    ),
  )
  expect reply.line() == line + "\n"
}
