import ./samples { stream_call }

// Returns the code and the first word of the detail, or "accepted".
fn verdict(line: [u8]) -> Text {
  match parse(line, Moment.epoch()) {
    :command(_, _) => "accepted"
    :refused(_, refusal) => "{refusal.code.name} {refusal.detail.cut(' ').0}"
  }
}

test "a verb is a whole word, in lower case" (verb: Verb) {
  expect begins_with_verb(each("", " \t") + verb.name + each("", " é", "\ta"))

  line = each("{verb.name}s", verb.name.upper_ascii(), "\x0c{verb.name}", "{verb.name}\r") + " a"
  expect not begins_with_verb(line) and verdict(line) == "unknown_command the"
}

test "an unknown command has the second word for a name, if that's a good one" {
  long = "n".repeat(64)
  (rest, expected) = each(
    ("/ HTTP/1.1", "/"),
    ("a é", "a"),
    (long, long),
    (long + "n", "-"),
    ("a,b", "-"),
    ("a\x7f", "-"),
  )
  expect parse("GET {rest}", Moment.epoch()) is :refused(name, refusal)
    and name == expected
    and refusal.code == :unknown_command
}

expect verdict(each("station a\x1b", "station é")) == "bad_name the"

test "each byte is a separator, part of a word, or strange" {
  for number in 0..256 {
    byte = u8(number)
    (in_name, in_field) = match byte {
      ' ' | '\t' => ("accepted", "unknown_field x")
      '=' | ',' => ("bad_name the", "unknown_field x")
      0x21..=0x7e => ("accepted", "unknown_field x")
      else => ("bad_name the", "bad_field fields")
    }

    expect verdict(concat(["cancel p", [byte]])) == in_name
    expect verdict(concat(["cancel p x=", [byte]])) == in_field
  }
}

// A bad name comes first, and then a strange byte, wherever that is among the fields.
expect verdict("station a=b é") == "bad_name the"

expect verdict(each("station a high é", "station a latitude=91 é=1", "cancel a \r"))
  == "bad_field fields"

expect verdict(" \tstation\ta \t latitude=1  longitude=2\t") == "accepted"

expect verdict(each("station", "station latitude=1", "station a,b")) == "bad_name the"
expect verdict("station {"n".repeat(64)} latitude=-90 longitude=180") == "accepted"
expect verdict("station {"n".repeat(65)} latitude=-90 longitude=180") == "bad_name the"

expect verdict("station a latitude=1") == "missing_field longitude"
expect verdict("station a latitude=1 longitude=2 skylin=5") == "unknown_field skylin"
expect verdict("station a latitude=1 longitude=2 latitude=1") == "bad_field latitude"
expect verdict("station a latitude=1 longitude=2 high") == "bad_field high"

test "a station's numbers are checked" {
  latitude = each("90.1", "-91", "nan", "inf", "1e999", "", "5N")
  expect verdict("station a latitude={latitude} longitude=0") == "bad_field latitude"
}

test "a skyline is one elevation or a list of points" {
  start = "station a latitude=0 longitude=0 skyline="
  expect verdict(start + each("-2", "90", "10:5", "359.5:1,0:30")) == "accepted"
  expect verdict(start + each("", "91", "360:5", "0:91", "0:5,", "0:5,0:6", "5,6"))
    == "bad_field skyline"
}

type Degrees = Int where -400 <= it <= 400

test "a skyline's refusal gives the range of the first number that's outside its own" (
  points: List<(Degrees, Degrees)>,
) {
  outline = points.map(((azimuth, elevation)) => "{azimuth}:{elevation}").join(",")
  told = match parse("station a latitude=0 longitude=0 skyline={outline}", Moment.epoch()) {
    :command(_, _) => ""
    :refused(_, refusal) => refusal.detail
  }

  wrong =
    points.first_where(((azimuth, elevation)) => azimuth is not 0..=359 or elevation.abs() > 90)
  expect told.contains("from 0 to under 360")
    == (wrong is some((azimuth, _)) and azimuth is not 0..=359)
  expect told.contains("from -90 to 90") == (wrong is some((azimuth, _)) and azimuth is 0..=359)
}

test "a satellite has to stay in orbit" {
  start = "satellite a epoch=2027-01-09T03:04:05.678Z inclination=0 node=0 perigee=0 anomaly=0"
  expect verdict("{start} eccentricity=0.7 revs_per_day=2") == "accepted"

  (eccentricity, revs) = each(("0.7", "15"), ("0", "17.5"), ("1", "1"), ("0", "0"), ("0", "0.001"))
  expect verdict("{start} eccentricity={eccentricity} revs_per_day={revs}") == "impossible_orbit it"
}

test "a call's time is a whole second" {
  start = "point a satellite=s station=h hz=145.8e6 at="
  expect verdict(start + each("1970-01-01T00:00:00Z", "2027-01-09T02:00:00.000+01:00"))
    == "accepted"
  expect verdict(start + each("1969-12-31T23:59:59Z", "2027-01-09T02:00:00.5Z", "2027-01-09", "5"))
    == "bad_field at"
}

test "a window needs two stations, and a stream a whole number of credits" {
  start = "windows w satellite=s stations="
  expect verdict("{start}a,b credit={each(0, 1_000_000_000)}") == "accepted"
  expect verdict("{start}{each("a", "a,b,c")} credit=1") == "bad_field stations"
  expect verdict("{start}a,b credit={each("-1", "1.5", "1000000001", "9".repeat(30))}")
    == "bad_field credit"
}

test "ongoing is yes or no, and only a stream has it" {
  start = each("passes p satellite=s station=a", "windows w satellite=s stations=a,b") + " credit=1"
  expect verdict("{start} ongoing=yes") == "accepted"
  expect parse("{start} ongoing=no", Moment.epoch()) == parse(start, Moment.epoch())
  for value in ["true", "YES", "No", "1", "", "y", "yes,no", "yes ongoing=yes"] {
    expect verdict("{start} ongoing={value}") == "bad_field ongoing"
  }

  for other in [
    "satellite a epoch=2027-01-09T00:00:00Z inclination=0 node=0 perigee=0 anomaly=0 "
      + "eccentricity=0 revs_per_day=2",
    "station a latitude=0 longitude=0",
    "point a satellite=s station=h hz=1",
    "credit p add=1",
    "cancel p",
  ] {
    expect verdict("{other} ongoing=yes") == "unknown_field ongoing"
  }
}

test "no line makes the parser panic" (verb: Verb, rest: List<u8>) {
  _ = parse(concat(["{verb.name} a ", rest]), Moment.epoch())
}

// Each number may be at either end of its range, and no further.
test "the limits on numbers are exact" {
  orbit = "satellite a epoch=2027-01-09T00:00:00Z eccentricity=0 revs_per_day=2"
  (start, key, low, high) = each(
    ("station a longitude=0", "latitude", -90.0, 90.0),
    ("station a latitude=0", "longitude", -180.0, 180.0),
    ("station a latitude=0 longitude=0", "height", -1000.0, 100_000.0),
    ("station a latitude=0 longitude=0", "skyline", -90.0, 90.0),
    ("point a satellite=s station=h", "hz", 0.0, 3e12),
    (orbit + " node=0 perigee=0 anomaly=0", "inclination", 0.0, 180.0),
    (orbit + " inclination=0 perigee=0 anomaly=0", "node", 0.0, 360.0),
    (orbit + " inclination=0 node=0 anomaly=0", "perigee", 0.0, 360.0),
    (orbit + " inclination=0 node=0 perigee=0", "anomaly", 0.0, 360.0),
    (orbit + " inclination=0 node=0 perigee=0 anomaly=0", "drag", -1.0, 1.0),
  )
  for inside in [low, high] { expect verdict("{start} {key}={inside}") == "accepted" }
  for outside in [low - 0.01, high + 0.01] {
    expect verdict("{start} {key}={outside}") == "bad_field {key}"
  }
}

// By Kepler's third law, these circles have radii of 1,499,800 and 1,500,200 km.
test "an orbit may go out to 1.5 million km" {
  start = "satellite a epoch=2027-01-09T00:00:00Z inclination=0 node=0 perigee=0 anomaly=0"
  expect verdict("{start} eccentricity=0 revs_per_day=0.0047266") == "accepted"
  expect verdict("{start} eccentricity=0 revs_per_day=0.0047247") == "impossible_orbit it"
}

test "an error about a bad name has a dash in its place" {
  expect parse(each("station", "cancel a=b"), Moment.epoch()) is :refused(name, _) and name == "-"
}

test "height and skyline default to 0, and a skyline may be below the horizon" {
  (given, height, elevation) =
    each(("", 0.0, 0.0), ("height=-20", -20.0, 0.0), ("skyline=-2", 0.0, -2.0))
  expect parse("station a latitude=52 longitude=-1 {given}", Moment.epoch())
    == :command("a", :station(Station(52.0, -1.0, height, Skyline.flat(elevation))))
}

test "a stream without a start begins in the current second" {
  now = Moment.from_ms(1_799_452_800_900)
  expect parse("passes p satellite=s station=a credit=2", now)
    == :command("p", stream_call("s", :one("a"), 1_799_452_800, 2))
  expect parse("windows w satellite=s stations=a,b credit=2", now)
    == :command("w", stream_call("s", :both("a", "b"), 1_799_452_800, 2))
}

test "an epoch has to be in 1971 to 9998 only when there's a drag" {
  (epoch, with_drag) = each(
    ("1970-12-31T23:59:59.999999Z", "bad_field epoch"),
    ("1971-01-01T00:30:00+01:00", "bad_field epoch"),
    ("1971-01-01T00:00:00Z", "accepted"),
    ("9998-12-31T23:59:59.999999Z", "accepted"),
    ("9999-01-01T00:00:00Z", "bad_field epoch"),
  )
  line = "satellite a epoch={epoch} inclination=0 node=0 eccentricity=0 perigee=0 anomaly=0 "
    + "revs_per_day={each(1, 15)}"
  expect verdict(line) == "accepted"
  expect verdict("{line} drag=0") == with_drag
}

test "a set is the same from its lines as from its fields, whatever its name" {
  name = each("iss", "1", "tle", "e")
  lines = "1 25544U 98067A   27009.00000000  .00000000  00000-0  30000-3 0  9994 "
    + "2 25544  51.6400 200.0000 0005000  90.0000 270.0000 15.50000000  1005"
  named = "epoch=2027-01-09T00:00:00Z inclination=51.64 node=200 eccentricity=0.0005 perigee=90 "
    + "anomaly=270 revs_per_day=15.5 drag=0.0003"
  expect verdict("tle {name} {lines}") == "accepted"
  expect parse(" \ttle\t {name} \t{lines} ", Moment.epoch())
    == parse("satellite {name} {named}", Moment.epoch())
}
