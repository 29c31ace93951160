// Loading two-line element sets, and following them with their drag.
import tasks
import server/scenarios
import ../main { field, is_one_printable_line, lines_of, send, with_server }
import ./fixtures {
  dragged_iss, home, iss, iss_line_1, iss_line_2, iss_span, low_line_2, passes, point, pointing,
  pole, tle_iss, unknown_command,
}

with scenarios

const week_later = "2027-01-16T08:00:00Z"

const dragged_pointing = "pointing aim at=2027-01-16T08:43:00Z azimuth=260.08 elevation=20.89 "
  + "range_km=995.8 shift_hz=3134 visible=yes\n"

test "a set is answered with its span, and is followed with its drag" {
  with_server(() => {
    expect send("a", each(tle_iss.bytes, dragged_iss.bytes) + home)
      == "ok iss {iss_span}\nok home\n"
    expect lines_of("pass", send("a", passes("p", 1, week_later))) == [
      "pass p rise=2027-01-16T08:40:20Z peak=2027-01-16T08:45:07Z set=2027-01-16T08:47:19Z "
        + "elevation=82.71 resume=2027-01-16T08:47:20Z",
    ]
    expect send("a", point("2027-01-16T08:43:00Z")) == dragged_pointing
  })
}

test "a satellite without drag has no span, even if it replaces a set" {
  with_server(() => {
    _ = send("a", dragged_iss + home)
    expect send("a", iss) == "ok iss\n"
    expect send("a", passes("p", 1, week_later)).contains(
      "rise=2027-01-16T08:41:10Z peak=2027-01-16T08:46:00Z set=2027-01-16T08:48:15Z elevation=83.35"
    )
    expect send("a", point("2040-01-01T00:00:00Z")).starts_with("pointing aim ")
    expect send("a", dragged_iss.replace("0.0003", "1.5"))
      == "error iss bad_field drag must be a number from -1 to 1\n"
  })
}

test "drag makes an orbit impossible if it comes down within the hour" {
  with_server(() => {
    line = "satellite x epoch=2027-01-09T00:00:00Z inclination=97.4 node=40 eccentricity=0.001 "
      + "perigee=120 anomaly=240 revs_per_day=16.7"
    expect send("a", "{line} drag=0.001\n{line}\n")
      == "error x impossible_orbit it breaks down in SGP4 within an hour of its epoch\nok x\n"
  })
}

test "a damaged set is refused, and leaves the one before it" {
  with_server(() => {
    _ = send("a", tle_iss + home)
    day_366 = "1 25544U 98067A   27366.00000000  .00000000  00000-0  30000-3 0  9990"
    in_1970 = "1 25544U 98067A   70200.00000000  .00000000  00000-0  30000-3 0  9995"
    for (line, refusal) in [
      (tle_iss.replace("51.6400", "51.6500"), "bad_tle line 2 has the wrong check digit"),
      ("tle iss {iss_line_2} {iss_line_1}\n", "bad_tle line 1 must begin with 1"),
      ("tle iss {iss_line_1}\n", "bad_tle line 2 is missing"),
      (tle_iss.trim() + " x=1\n", "bad_tle line 2 must have nothing after it"),
      (tle_iss.words().list().join(" ") + "\n", "bad_tle line 1 must have 69 characters"),
      (tle_iss.replace(iss_line_2, low_line_2), "bad_tle line 2 must have line 1's catalog number"),
      (tle_iss.replace(iss_line_1, day_366), "bad_tle line 1 must have a year and one of its days"),
      (tle_iss.replace(iss_line_1, in_1970), "bad_tle line 1 must have an epoch in 1971 or later"),
      ("tle iss {iss_line_1}\u{a0}{iss_line_2}\n", "bad_field fields must be printable ASCII"),
    ] {
      answer = send("a", line)
      expect answer.starts_with("error iss {refusal}") and is_one_printable_line(answer)
      expect send("a", point("2027-01-16T08:43:00Z")) == dragged_pointing
    }

    expect send("a", iss_line_2 + "\n") == unknown_command("25544")
  })
}

test "what follows a set's name is never read as fields, but a strange byte is reported first" {
  with_server(() => {
    _ = send("a", iss + home)
    expect send("a", "tle iss\n") == "error iss bad_tle line 1 is missing\n"
    expect send("a", "tle iss a=1 a=1\n") == "error iss bad_tle line 1 must begin with 1\n"
    expect send("a", "tle iss a=1 é\n") == "error iss bad_field fields must be printable ASCII\n"
  })
}

fn tle_iss_ending(columns: Str) -> Text { tle_iss.replace("30000-3 0  9994", columns) }

test "a set that's marked for another model is refused, and one with no mark isn't" {
  with_server(() => {
    _ = send("a", iss + home + pole)
    marked = tle_iss_ending(each("30000-3 4  9998", "30000-3 2  9996", "30000-3 X  9994"))
    expect send("a", marked + point())
      == "error iss bad_tle line 1 must have 0 or a space in column 63, which names its model\n"
        + pointing

    expect send("a", tle_iss_ending("30000-3    9994") + point())
      == "ok iss {iss_span}\npointing aim at=2027-01-09T09:31:48Z azimuth=212.85 elevation=10.40 "
        + "range_km=1460.8 shift_hz=2932 visible=yes\n"
  })
}

test "clients that load sets, search and point at once each get their own answers" {
  with_server(() => {
    answers = simulate(only: [], () => tasks.map_index(3, i => {
      others = dragged_iss.replace("node=200", "node={i}").repeat(3)
      calls = passes("p", 1, week_later) + point("2027-01-16T08:43:00Z")
      send("client-{i}", home + others + tle_iss + calls + others)
    }))

    for answer in answers {
      expect lines_of("ok", answer).size == 8 and answer.contains(dragged_pointing)
      expect lines_of("pass", answer).map(line => field(line, "rise")) == ["2027-01-16T08:40:20Z"]
    }
  })
}
