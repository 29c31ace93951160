// Reads a two-line element set. Columns are counted from 1, as in the format's own description.
import time
import ./elements { ElementSet, Elements, is_set_epoch, max_drag, max_revs_per_day }
import ./reply { Refusal }
import ./words { separators }

const line_size = 69
const in_decimals = ascii_set("0123456789.+-")

data Line { number: Int, text: [u8] } where text.size == line_size

// `text` is both lines, with spaces or tabs around each.
pub fn parse(text: [u8]) -> ElementSet {
  claim if succeeds { has_right_check_digits(text) }

  // A set that's marked for another model is never used.
  claim if succeeds { column_of_line_1(text, 63) is some('0' | ' ') }

  first_start = text.skip(0, separators)
  first = read_line(1, text[first_start..])
  second_start = text.skip(first_start + line_size, separators)
  second = read_line(2, text[second_start..])
  if first.column(63) is not '0' | ' ' {
    fail bad(1, "must have 0 or a space in column 63, which names its model")
  }

  if text.skip(second_start + line_size, separators) < text.size {
    fail bad(2, "must have nothing after it")
  }

  if first.columns(3, 7) != second.columns(3, 7) {
    fail bad(2, "must have line 1's catalog number")
  }

  elements = Elements {
    epoch: first.epoch(),
    inclination: second.element("an inclination", 9, 16, 180.0),
    node: second.element("a node", 18, 25, 360.0),
    eccentricity: second.eccentricity(),
    perigee: second.element("a perigee", 35, 42, 360.0),
    anomaly: second.element("an anomaly", 44, 51, 360.0),
    revs_per_day: second.element("a mean motion", 53, 63, max_revs_per_day),
  }

  if not is_set_epoch(elements.epoch) { fail bad(1, "must have an epoch in 1971 or later") }
  ElementSet { elements, drag: first.drag() }
}

fn bad(number: Int, problem: Str) -> Refusal {
  Refusal { code: :bad_tle, detail: "line {number} {problem}" }
}

// Reads the line that `text` begins with.
fn read_line(number: Int, text: [u8]) -> Line {
  leading = text.first() else fail bad(number, "is missing")
  if leading.to_digit(10) != number { fail bad(number, "must begin with {number}") }
  if text.size < line_size or text[line_size - 1..].find_in_or_end(separators) != 1 {
    fail bad(number, "must have {line_size} characters")
  }

  line = Line { number, text: text[..line_size] }
  if line.column(line_size).to_digit(10) != line.columns(1, line_size - 1).sum(weight) % 10 {
    fail bad(number, "has the wrong check digit")
  }

  line
}

table weight(byte: u8) -> Int {
  '0'..='9' => byte - '0'
  '-'       => 1
  else      => 0
}

fn Line.column(self, column: Int) -> u8 {
  proved require 1 <= column <= line_size

  @text[column - 1]
}

fn Line.columns(self, first: Int, last: Int) -> [u8] {
  proved require 1 <= first <= last <= line_size

  @text[first - 1..last]
}

// Reads a number with its own point, so it may be padded on either side.
fn decimal(padded: [u8]) -> F64? {
  text = padded.trim_chars(" ")
  if text.all(byte => in_decimals.has(byte)) { text.to_float() } else { none }
}

fn Line.element(self, what: Str, first: Int, last: Int, high: F64) -> F64 {
  proved require 1 <= first <= last <= line_size

  if decimal(@columns(first, last)) is some(value) and 0.0 <= value <= high { return value }
  fail bad(@number, "must have {what} from 0 to {high} in columns {first} to {last}")
}

// Reads digits whose place gives their value, so they may be padded only on the left.
fn whole(text: [u8]) -> Int? { Int.of(try text[text.skip(0, " ")..].to_u64()) }

// Its digits follow a decimal point that isn't written.
fn Line.eccentricity(self) -> F64 {
  digits = whole(@columns(27, 33))
    else fail bad(@number, "must have the digits of an eccentricity in columns 27 to 33")
  F64.from_decimal(digits, -7)
}

fn Line.epoch(self) -> Moment {
  parse_epoch(@columns(19, 20), @columns(21, 32))
    else fail bad(@number, "must have a year and one of its days in columns 19 to 32")
}

// A year begins at day 1.0. The day's eight decimals always make a whole number of microseconds.
fn parse_epoch(year_text: [u8], day_text: [u8]) -> Moment? {
  short_year = try u8.of(try whole(year_text))
  year = Int(short_year) + if short_year < 57 { 2000 } else { 1900 }
  day = try decimal(day_text)
  if not (1.0 <= day < F64((try time.Date.of(year, 12, 31)).day_of_year() + 1)) { return none }
  micros = try ((day - 1.0) * 86_400e6).round().to_int()
  (try time.Date.of(year, 1, 1)).start_of_day() + (try Duration.checked_from_micros(micros))
}

fn Line.drag(self) -> F64 {
  if @parse_drag() is some(drag) and drag.abs() <= max_drag { return drag }
  fail bad(@number, "must have a B* from -1 to 1, such as 30000-3, in columns 54 to 61")
}

// "-11606-4" is -0.11606e-4.
fn Line.parse_drag(self) -> F64? {
  exponent = (try sign(@column(60))) * (try @column(61).to_digit(10))
  F64(try sign(@column(54))) * F64.from_decimal(try whole(@columns(55, 59)), exponent - 5)
}

table sign(byte: u8) -> Int? {
  ' ' or '+' => 1
  '-'        => -1
  else       => none
}

spec fn column_of_line_1(text: [u8], column: Int) -> u8? {
  text.get(text.skip(0, separators) + column - 1)
}

spec fn has_right_check_digit(line: [u8]) -> Bool {
  line.size == line_size and line[line_size - 1] - '0' == line[..line_size - 1].sum(weight) % 10
}

// The text is two such lines, and the rest of it is separators.
spec fn has_right_check_digits(text: [u8]) -> Bool {
  first = text.skip(0, separators)
  if first + line_size > text.size { return false }
  second = text.skip(first + line_size, separators)
  second + line_size <= text.size
    and has_right_check_digit(text[first..first + line_size])
    and has_right_check_digit(text[second..second + line_size])
    and text.skip(second + line_size, separators) == text.size
}

spec fn differ_in_one_digit(one: [u8], other: [u8], at: Int) -> Bool {
  0 <= at < one.size
    and one.size == other.size
    and one[at].is_digit()
    and other[at].is_digit()
    and every i in 0..one.size { (one[i] == other[i]) == (i != at) }
}

// A good set with any one digit changed to another is refused.
pub proof fn a_wrong_digit_is_refused(good: [u8], changed: [u8], at: Int) {
  require has_right_check_digits(good), differ_in_one_digit(good, changed, at)
  claim not has_right_check_digits(changed)

  spec first = good.skip(0, separators)
  spec second = good.skip(first + line_size, separators)
  prove changed.skip(0, separators) == first
  prove changed.skip(first + line_size, separators) == second
  spec start = if at < second { first } else { second }
  line_catches_a_wrong_digit(
    good[start..start + line_size],
    changed[start..start + line_size],
    at - start,
  )
}

proof fn line_catches_a_wrong_digit(good: [u8], changed: [u8], at: Int) {
  require has_right_check_digit(good), differ_in_one_digit(good, changed, at)
  claim not has_right_check_digit(changed)

  if at < line_size - 1 {
    prove changed[..line_size - 1] == good[..line_size - 1].with_item_at(at, changed[at])
  }
}
