// Parses a client's line, which is a verb, a name of the client's choosing, and then fields or an
// element set.
import ./elements { ElementSet, Elements, is_set_epoch, max_drag, max_revs_per_day }
import ./ellipse
import ./fields { Fields, bad }
import ./orbit { Impossible, Orbit }
import ./reply { Refusal }
import ./skyline { Azimuth, Elevation, Point, Skyline }
import ./station { Station }
import ./stream { Credit, max_credit }
import ./tle
import ./utc { Second }
import ./words { cut_first, printable }

const max_name_size = 64
const max_hertz = 3e12  // where radio ends
const not_in_names = ascii_set("=,")

type Verb = satellite | station | point | passes | windows | credit | cancel | tle

pub type Command =
  | satellite(Orbit)
  | station(Station)
  | point(satellite: Text, station: Text, at: Second, hertz: F64)
  | open(StreamCall)
  | credit(Credit)
  | cancel

// `passes` and `windows` differ only in how many stations they name.
pub type Stations = one(Text) | both(Text, Text)

pub data StreamCall {
  satellite: Text,
  stations: Stations,
  from: Second,
  credit: Credit,
  ongoing: Bool,
}

pub type Request = command(name: Text, command: Command) | refused(name: Text, refusal: Refusal)

// Returns whether parsing may have looked for a set's span, which is the slow part of loading it.
// That's also how a breakdown is found, so `impossible_orbit` counts. The other refusals that a
// downloaded file can get, such as `bad_tle`, come before that work.
pub fn Request.may_have_loaded_set(self) -> Bool {
  match self {
    :command(_, command) => command is :satellite(orbit) and orbit.span is not none
    :refused(_, refusal) => refusal.code is :impossible_orbit
  }
}

pub fn begins_with_verb(line: [u8]) -> Bool { verb_of(cut_first(line).0) is not none }

pub fn parse(line: [u8], now: Moment) -> Request {
  // Whatever the line holds, the name that replies will repeat is one word of printable ASCII.
  claim match result {
    :command(name, _) | :refused(name, _) => name.size > 0
      and every byte in name.bytes { '!' <= byte <= '~' }
  }

  // A line with a strange byte is never carried out.
  claim if result is :command(_, _) { has_no_strange_byte(line) }

  claim never panics

  (first, after_verb) = cut_first(line)
  (second, rest) = cut_first(after_verb)
  verb = verb_of(first) else {
    detail = "the first word must be one of {Verb.all.map(known => known.name).join(", ")}"
    return :refused(name_of(second) else "-", Refusal { code: :unknown_command, detail })
  }

  name = name_of(second) else {
    detail = "the second word must be a name of up to {max_name_size} ASCII characters, "
      + "without = or ,"
    return :refused("-", Refusal { code: :bad_name, detail })
  }

  command = parse_command(verb, rest, now) catch refusal { return :refused(name, refusal) }

  :command(name, command)
}

spec fn has_no_strange_byte(line: [u8]) -> Bool {
  every byte in line { ' ' <= byte <= '~' or byte == '\t' }
}

fn verb_of(word: [u8]) -> Verb? { Verb.from_name(try printable(word)) }

fn name_of(word: [u8]) -> Text? {
  name = try printable(word)
  if 1 <= name.size <= max_name_size and name.find_in(not_in_names) is none { name } else { none }
}

// `rest` is what follows the name.
fn parse_command(verb: Verb, rest: [u8], now: Moment) -> Command {
  text = printable(rest) else fail bad("fields", "printable ASCII")
  match verb {
    :satellite => :satellite(fields.read(text, read_orbit))
    :tle => :satellite(orbit_of_set(tle.parse(text)))
    :station => :station(fields.read(text, read_station))
    :point => fields.read(text, given => read_point(edit given, now))
    :passes => :open(fields.read(text, given => read_call(edit given, read_one_station, now)))
    :windows => :open(fields.read(text, given => read_call(edit given, read_two_stations, now)))
    :credit => :credit(fields.read(text, given => given.count("add", max_credit)))
    :cancel => fields.read(text, _ => Command.cancel)
  }
}

fn read_point(edit given: Fields, now: Moment) -> Command {
  :point(
    given.word("satellite"),
    given.word("station"),
    given.second("at", now),
    given.number("hz", 0.0, max_hertz),
  )
}

// The order in which fields are read decides which of several faults is reported.
fn read_call(
  edit given: Fields,
  read_stations: fn(edit Fields) -> Stations fails Refusal,
  now: Moment,
) -> StreamCall {
  StreamCall {
    satellite: given.word("satellite"),
    stations: read_stations(edit given),
    from: given.second("from", now),
    credit: given.count("credit", max_credit),
    ongoing: given.is_yes("ongoing"),
  }
}

fn read_one_station(edit given: Fields) -> Stations { :one(given.word("station")) }

fn read_two_stations(edit given: Fields) -> Stations {
  text = given.word("stations")
  names = text.split(',').list()
  [first, other] = names else {
    hint = if names.has("") { ", but a name is empty" } else { "" }
    fail bad("stations", "two names, as in home,club{hint}")
  }

  :both(first, other)
}

fn read_orbit(edit given: Fields) -> Orbit {
  elements = Elements {
    epoch: given.moment("epoch"),
    inclination: given.number("inclination", 0.0, 180.0),
    node: given.number("node", 0.0, 360.0),
    eccentricity: given.number("eccentricity", 0.0, 1.0),
    perigee: given.number("perigee", 0.0, 360.0),
    anomaly: given.number("anomaly", 0.0, 360.0),
    revs_per_day: given.number("revs_per_day", 0.0, max_revs_per_day),
  }

  if not given.has("drag") {
    return Orbit.of(elements) else fail impossible(:out_of_orbit)
  }

  drag = given.number("drag", -max_drag, max_drag)
  if not is_set_epoch(elements.epoch) { fail bad("epoch", "in 1971 to 9998, when there's a drag") }
  orbit_of_set(ElementSet { elements, drag })
}

fn orbit_of_set(set: ElementSet) -> Orbit {
  Orbit.of_set(set) catch reason { fail impossible(reason) }
}

fn impossible(reason: Impossible) -> Refusal {
  detail = match reason {
    :out_of_orbit => "it would hit the Earth, or go over {ellipse.max_radius} km from it"
    :breaks_down => "it breaks down in SGP4 within an hour of its epoch"
  }

  Refusal { code: :impossible_orbit, detail }
}

fn read_station(edit given: Fields) -> Station {
  latitude = given.number("latitude", -90.0, 90.0)
  longitude = given.number("longitude", -180.0, 180.0)
  height = if given.has("height") { given.number("height", -1000.0, 100_000.0) } else { 0.0 }
  outline = if given.has("skyline") {
    parse_skyline(given.word("skyline"))
  } else {
    Skyline.flat(0.0)
  }

  Station(latitude, longitude, height, outline)
}

// Reads one elevation, as in "10", or points, as in "0:5,90:20,180:8".
fn parse_skyline(text: Str) -> Skyline {
  if text.to_float() is some(elevation) { return Skyline.flat(checked_elevation(elevation)) }
  var points = List<Point>()
  for pair in text.split(',') {
    (azimuth, elevation) = parse_pair(pair) else fail bad_skyline()
    points.push(Point {
      azimuth: checked_azimuth(azimuth),
      elevation: checked_elevation(elevation),
    })
  }

  Skyline.through(points) else fail bad_skyline()
}

fn parse_pair(text: Str) -> (F64, F64)? {
  (first, other) = text.cut(':')
  (try first.to_float(), try (try other).to_float())
}

fn checked_azimuth(degrees: F64) -> Azimuth {
  Azimuth.of(degrees) else fail Refusal {
    code: :bad_field,
    detail: "skyline must have azimuths from 0 to under 360, with north written as 0",
  }
}

fn checked_elevation(degrees: F64) -> Elevation {
  Elevation.of(degrees)
    else fail Refusal { code: :bad_field, detail: "skyline must have elevations from -90 to 90" }
}

fn bad_skyline() -> Refusal {
  bad(
    "skyline",
    "an elevation, or up to {skyline.max_points} pairs such as 0:5,90:20 with different azimuths",
  )
}
