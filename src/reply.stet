// Everything that the server says, and how each line is spelled.
import ./utc
import ./view { Pointing }

pub type Code =
  | bad_name
  | bad_field
  | missing_field
  | unknown_field
  | impossible_orbit
  | too_many
  | unknown_satellite
  | unknown_station

// Why a command was refused. The code is for programs, and the detail is for people.
pub data Refusal { code: Code, detail: Text }

pub type Reply =
  | defined(name: Text)
  | pointing(name: Text, pointing: Pointing)
  | refused(name: Text, refusal: Refusal)

pub fn Reply.line(self) -> Text {
  match self {
    :defined(name) => "ok {name}\n"
    :pointing(name, pointing) => "pointing {name} {pointing_fields(pointing)}\n"
    :refused(name, refusal) => "error {name} {refusal.code.name} {refusal.detail}\n"
  }
}

fn pointing_fields(pointing: Pointing) -> Text {
  // Rounding may make an azimuth 360, which a rotator would take as a whole turn from 0.
  azimuth = pointing.direction.azimuth.round_to(2).floor_mod(360.0)
  [
    "at={utc.format(pointing.at)}",
    "azimuth={decimal(azimuth, 2)}",
    "elevation={decimal(pointing.direction.elevation, 2)}",
    "range_km={decimal(pointing.range, 1)}",
    "shift_hz={decimal(pointing.shift, 0)}",
    "visible={yes_or_no(pointing.is_visible)}",
  ].join(" ")
}

// Adding zero takes the sign off a negative zero.
fn decimal(number: F64, places: Int) -> Text { (number.round_to(places) + 0.0).to_fixed(places) }

fn yes_or_no(is_so: Bool) -> Str {
  if is_so { "yes" } else { "no" }
}
