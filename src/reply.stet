// Everything that the server says, and how each line is spelled.
import ./search { Pass, Progress }
import ./utc { Second, Span }
import ./view { Pointing }

pub type Code =
  | unknown_command
  | bad_name
  | bad_field
  | bad_tle
  | missing_field
  | unknown_field
  | impossible_orbit
  | too_many
  | unknown_satellite
  | unknown_station
  | unknown_stream
  | name_in_use
  | out_of_span

// Why a command was refused. The code is for programs, and the detail is for people.
pub data Refusal { code: Code, detail: Text }

// Why a stream ended. It's `out_of_time` only at the end of the calendar.
pub type Ending = canceled | out_of_time | out_of_span

// One line about one of the client's names.
pub type Reply =
  | defined(name: Text, span: Span?)
  | pointing(name: Text, pointing: Pointing)
  | opened(name: Text, from: Second)
  | pass(name: Text, pass: Pass)
  | window(name: Text, window: Pass)
  | progress(name: Text, progress: Progress)
  | ended(name: Text, ending: Ending)
  | refused(name: Text, refusal: Refusal)

pub fn Reply.line(self) -> Text {
  // Each time in a stream's line is under its own key, and `resume` is where its search goes on.
  claim match self {
    :opened(name, from) => result == "open {name} resume={utc.format(from)}\n"
    :pass(name, pass) => result
      == "pass {name} rise={utc.format(pass.rise)} "
        + "peak={utc.format(pass.peak)} set={utc.format(pass.set)} "
        + "elevation={decimal(pass.elevation, 2)} resume={utc.format(pass.set + 1)}\n"
    :window(name, window) => result
      == "window {name} start={utc.format(window.rise)} "
        + "peak={utc.format(window.peak)} end={utc.format(window.set)} "
        + "elevation={decimal(window.elevation, 2)} resume={utc.format(window.set + 1)}\n"
    :progress(name, progress) => result
      == "progress {name} searched={utc.format(progress.searched)} "
        + "visible={if progress.is_visible { "yes" } else { "no" }} "
        + "resume={utc.format(progress.resume)}\n"
    :ended(name, :out_of_span) => result == "end {name} out_of_span\n"
    else => true
  }

  match self {
    :defined(name, none) => "ok {name}\n"
    :defined(name, some(span)) => "ok {name} {span_fields(span)}\n"
    :pointing(name, pointing) => "pointing {name} {pointing_fields(pointing)}\n"
    :opened(name, from) => "open {name} resume={utc.format(from)}\n"
    :pass(name, pass) => "pass {name} {pass_fields(pass, "rise", "set")}\n"
    :window(name, window) => "window {name} {pass_fields(window, "start", "end")}\n"
    :progress(name, progress) => "progress {name} {progress_fields(progress)}\n"
    :ended(name, ending) => "end {name} {ending.name}\n"
    :refused(name, refusal) => "error {name} {refusal.code.name} {refusal.detail}\n"
  }
}

// Why the server is closing a connection.
pub type Goodbye = not_a_command | line_too_long | idle | full | shutting_down

pub fn Goodbye.line(self) -> Text { "bye {@name}\n" }

pub fn span_fields(span: Span) -> Text {
  "from={utc.format(span.from)} until={utc.format(span.until)}"
}

fn pointing_fields(pointing: Pointing) -> Text {
  // Rounding may make an azimuth 360, which a rotator would take as a whole turn from 0.
  azimuth = pointing.direction.azimuth.round_to(2).floor_mod(360.0)
  [
    "at={utc.format(pointing.at)}",
    "azimuth={decimal(azimuth, 2)}",
    "elevation={decimal(pointing.direction.elevation, 2)}",
    "range_km={decimal(pointing.range, 1)}",
    "shift_hz={decimal(pointing.shift, 0)}",
    "visible={yes_or_no(pointing.is_visible)}",
  ].join(" ")
}

fn pass_fields(pass: Pass, rise_key: Str, set_key: Str) -> Text {
  [
    "{rise_key}={utc.format(pass.rise)}",
    "peak={utc.format(pass.peak)}",
    "{set_key}={utc.format(pass.set)}",
    "elevation={decimal(pass.elevation, 2)}",
    "resume={utc.format(pass.set + 1)}",
  ].join(" ")
}

fn progress_fields(progress: Progress) -> Text {
  [
    "searched={utc.format(progress.searched)}",
    "visible={yes_or_no(progress.is_visible)}",
    "resume={utc.format(progress.resume)}",
  ].join(" ")
}

// Adding zero takes the sign off a negative zero.
fn decimal(number: F64, places: Int) -> Text { (number.round_to(places) + 0.0).to_fixed(places) }

fn yes_or_no(is_so: Bool) -> Str {
  if is_so { "yes" } else { "no" }
}
