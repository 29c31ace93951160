// The lines that several scenes send, and the answers that they expect.
//
// The scenes' expected angles and times came from separate programs. The one for satellites without
// drag worked in a frame that doesn't turn and tried every second, and the one for sets had an SGP4
// of its own.

pub const iss = "satellite iss epoch=2027-01-09T00:00:00Z inclination=51.64 node=200 "
  + "eccentricity=0.0005 perigee=90 anomaly=270 revs_per_day=15.5\n"

// These two are the same set.
pub const dragged_iss = iss.trim() + " drag=0.0003\n"
pub const tle_iss = "tle iss {iss_line_1} {iss_line_2}\n"
pub const iss_line_1 = "1 25544U 98067A   27009.00000000  .00000000  00000-0  30000-3 0  9994"
pub const iss_line_2 = "2 25544  51.6400 200.0000 0005000  90.0000 270.0000 15.50000000  1005"
pub const iss_span = "from=2026-12-10T00:00:00Z until=2027-02-08T00:00:00Z"

// A set that comes down three weeks after its epoch.
pub const low_line_1 = "1 99001U 24001A   27009.00000000  .00000000  00000-0  10000-2 0  9997"
pub const low_line_2 = "2 99001  97.4000  40.0000 0010000 120.0000 240.0000 16.00000000  1003"

// It never sets at home or at the club.
pub const fixed = equatorial("fixed", 108, 1.0027)

// Its first pass at `clear_home` lasts from 22:12:53 on the 9th until the 14th.
pub const slow = equatorial("slow", 0, 1.1)

fn equatorial(name: Str, node: Int, revs_per_day: F64) -> Text {
  "satellite {name} epoch=2027-01-09T00:00:00Z inclination=0 node={node} eccentricity=0 perigee=0 "
    + "anomaly=0 revs_per_day={revs_per_day}\n"
}

pub const home = "station home latitude=52 longitude=-1 height=100 skyline=0:5,90:20,180:8,270:2\n"
pub const club = "station club latitude=41.9 longitude=12.5 skyline=10\n"

// These have no skylines.
pub const clear_home = "station home latitude=52 longitude=-1\n"
pub const clear_club = "station club latitude=41.9 longitude=12.5\n"

// The ISS never rises here.
pub const pole = "station pole latitude=90 longitude=0\n"

// Its name has a strange byte.
pub const zurich = "station Zürich latitude=47.37 longitude=8.54\n"

pub fn point(at: Str = "2027-01-09T09:31:48Z") -> Text {
  "point aim satellite=iss station=home at={at} hz=145800000\n"
}

pub fn passes(
  name: Str,
  credit: Int,
  from: Str = "2027-01-09T00:00:00Z",
  satellite: Str = "iss",
  station: Str = "home",
) -> Text {
  "passes {name} satellite={satellite} station={station} from={from} credit={credit}\n"
}

pub const hopeless = passes("h", 1, station: "pole")

pub fn ongoing(call: Str, value: Str = "yes") -> Text { "{call.trim()} ongoing={value}\n" }

// The answer to `point()`, for `iss` at `home`.
pub const pointing = "pointing aim at=2027-01-09T09:31:48Z azimuth=212.82 elevation=10.68 "
  + "range_km=1457.9 shift_hz=2923 visible=yes\n"

// The passes of `iss` at `home`, in a stream called p.
pub const first_pass = "pass p rise=2027-01-09T09:30:48Z peak=2027-01-09T09:34:41Z "
  + "set=2027-01-09T09:36:28Z elevation=30.18 resume=2027-01-09T09:36:29Z"

pub const second_pass = "pass p rise=2027-01-09T11:06:27Z peak=2027-01-09T11:11:11Z "
  + "set=2027-01-09T11:13:27Z elevation=77.36 resume=2027-01-09T11:13:28Z"

pub const bad_name =
  "error - bad_name the second word must be a name of up to 64 ASCII characters, without = or ,\n"

pub fn unknown_command(name: Str) -> Text {
  "error {name} unknown_command the first word must be one of "
    + "satellite, station, point, passes, windows, credit, cancel, tle\n"
}
