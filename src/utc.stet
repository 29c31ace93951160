// The protocol's times, which are whole seconds of UTC.
import time

pub const last_second = 253_402_300_799  // 9999-12-31T23:59:59Z, the last that RFC 3339 can write

pub type Second = Int where 0 <= it <= last_second  // in Unix time

pub type Boundary = Int where 0 <= it <= last_second + 1  // a second, or the end of the last

pub data Span { from: Second, until: Second }

pub fn Span.has(self, second: Int) -> Bool { @from <= second < @until }

// Returns none for a time that's out of range, or isn't a whole second.
pub fn from_moment(moment: Moment) -> Second? {
  if moment == moment.round_down(1s) { Second.of(moment.seconds()) } else { none }
}

pub fn format(second: Second) -> Text { time.Timestamp.of(Moment.from_seconds(second)).text() }

expect format(0) == "1970-01-01T00:00:00Z"
expect format(last_second) == "9999-12-31T23:59:59Z"

test "a time reads back as it was written" (second: Second) {
  expect from_moment(time.parse(format(second)) else panic("unreadable")) == second
}
