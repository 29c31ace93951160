const first = "1 25544U 98067A   08264.51782528 -.00002182  00000-0 -11606-4 0  2927"
const second = "2 25544  51.6416 247.4627 0006703 130.5360 325.0288 15.72125391563537"

// Returns the explanation, or "accepted".
fn verdict(text: [u8]) -> Text {
  _ = parse(text) catch refusal { return refusal.detail }
  "accepted"
}

// Writes `text` over the set, beginning at a column of one line, and mends that line's check digit.
fn edited(number: Int, column: Int, text: Str) -> Text {
  line = if number == 1 { first } else { second }
  body = line[..column - 1] + text + line[column - 1 + text.size..68]
  total = body.count("-") + body.bytes.sum(byte => byte.to_digit(10) else 0)
  if number == 1 { "{body}{total % 10} {second}" } else { "{first} {body}{total % 10}" }
}

test "each number is read from its own columns, just as it would be from a field" {
  elements = Elements {
    epoch: time.parse("2008-09-20T12:25:40.104192Z") else panic("not a time"),
    inclination: 51.6416,
    node: 247.4627,
    eccentricity: 0.0006703,
    perigee: 130.536,
    anomaly: 325.0288,
    revs_per_day: 15.72125391,
  }

  text = each("", " \t") + first + each(" ", "\t", " \t ") + second + each("", "\t ")
  expect parse(text) == ElementSet { elements, drag: -0.11606e-4 }
}

test "a good set with any one digit changed to another is refused" {
  good = "{first} {second}"
  for at, byte in good.bytes {
    for digit in "0123456789".bytes {
      if byte.is_digit() and digit != byte {
        expect verdict(concat([good[..at], [digit], good[at + 1..]])) != "accepted"
      }
    }
  }
}

test verdict {
  ""                        => "line 1 is missing"
  "{first} \t"              => "line 2 is missing"
  "{second} {first}"        => "line 1 must begin with 1"
  "{first} {first}"         => "line 2 must begin with 2"
  "{first}{second}"         => "line 1 must have 69 characters"
  "{first[..68]} {second}"  => "line 1 must have 69 characters"
  "{first} {second[..68]}"  => "line 2 must have 69 characters"
  "{first} {second}7"       => "line 2 must have 69 characters"
  "{first} {second} x=1"    => "line 2 must have nothing after it"
  "{first[..68]}x {second}" => "line 1 has the wrong check digit"
  "{first.replace("-11606", " 11606")} {second}" => "line 1 has the wrong check digit"
  "{first} {second[..68]}8" => "line 2 has the wrong check digit"
}

expect verdict(edited(each(1, 2), each(3, 7), each("A", " ")))
  == "line 2 must have line 1's catalog number"

const other_model = "line 1 must have 0 or a space in column 63, which names its model"

test "column 63 has to be 0 or a space, for a fast orbit or a slow one" {
  line_2 = edited(2, 53, each("15.72125391", " 1.00273000"))[line_size..]
  for mark in "\t".char_list() + List.filled_by(95, i => Char(u8(32 + i))) {
    expect verdict(edited(1, 63, "{mark}")[..line_size] + line_2)
      == if mark is '0' | ' ' { "accepted" } else { other_model }
  }
}

test "only a wrong length, leading digit or check digit is reported ahead of the model" {
  marked = edited(1, 63, "4")[..line_size]
  (text, expected) = each(
    ("{marked}7 {second}", "line 1 must have 69 characters"),
    ("{marked[..68]}x {second}", "line 1 has the wrong check digit"),
    (marked, "line 2 is missing"),
    ("{marked} {marked}", "line 2 must begin with 2"),
    ("{marked} {second[..68]}", "line 2 must have 69 characters"),
    ("{marked} {second[..68]}8", "line 2 has the wrong check digit"),
    ("{marked} {second} x=1", other_model),
    (marked + edited(2, 3, "A")[line_size..], other_model),
    (edited(1, 54, " 20000+1 4"), other_model),
  )
  expect verdict(text) == expected
}

test "the other columns are ignored" {
  (number, columns) = each(
    (1, [2, 33, 53] + List.filled_by(11, i => 8 + i) + List.filled_by(19, i => 34 + i)),
    (1, [62] + List.filled_by(5, i => 64 + i)),
    (2, [2, 8, 17, 26, 34, 43, 52] + List.filled_by(5, i => 64 + i)),
  )
  for column in columns {
    for text in ["x", " ", "\t", "-", "7", "="] {
      expect parse(edited(number, column, text)) == parse("{first} {second}")
    }
  }
}

test "an epoch is a day that its year has, from 1971 to 2056" {
  (text, expected) = each(
    ("71001.00000000", "1971-01-01T00:00:00Z"),
    ("99365.99999999", "1999-12-31T23:59:59.999136Z"),
    ("00366.50000000", "2000-12-31T12:00:00Z"),
    ("56366.00000001", "2056-12-31T00:00:00.000864Z"),
    ("27  9.25000000", "2027-01-09T06:00:00Z"),
  )
  expect parse(edited(1, 19, text)).elements.epoch == time.parse(expected)
}

expect verdict(edited(1, 19, each("57001.00000000", "70365.99999999")))
  == "line 1 must have an epoch in 1971 or later"

expect verdict(edited(1, 19, each("27366.00", "28367.00", "27000.99", "27-09", "2x", "2 ", "  ")))
  == "line 1 must have a year and one of its days in columns 19 to 32"

test "B* has a sign, five digits after a point, and a power of ten" {
  (text, drag) = each(
    (" 30000-3", 0.0003),
    ("+12345+0", 0.12345),
    (" 00000 0", 0.0),
    ("  2345-1", 0.002345),
    (" 10000+1", 1.0),
    ("-00001+5", -1.0),
  )
  expect parse(edited(1, 54, text)).drag == drag
}

expect verdict(
  edited(
    1,
    54,
    each(
      " 10001+1",
      "-10001+1",
      "        ",
      " 3000 -3",
      " 30000e3",
      "130000-3",
      " -3000-3",
      " 30000-x",
    ),
  )
).starts_with("line 1 must have a B* ")

test "an element has to be a plain number in its range" {
  (column, what, highest, too_high) = each(
    (9, "an inclination", "180.0000", "180.0001"),
    (18, "a node", "360.0000", "360.0001"),
    (35, "a perigee", "360.0000", "360.0001"),
    (44, "an anomaly", "360.0000", "360.0001"),
    (53, "a mean motion", "18.00000000", "18.00000001"),
  )
  for text in [highest, "0.0"] {
    expect verdict(edited(2, column, text.pad_start(highest.size))) == "accepted"
  }

  for text in [too_high, "-0.0001", "", "nan", "1e1", "1 .5", "1.2.3", "."] {
    expect verdict(edited(2, column, text.pad_start(highest.size)))
      .starts_with("line 2 must have {what} from 0 to ")
  }
}

expect parse(edited(2, 27, each("0006703", "   6703"))).elements.eccentricity == 0.0006703

expect verdict(
  edited(2, 27, each(".006703", "-006703", "+006703", "6703   ", "       ", "00067e3"))
) == "line 2 must have the digits of an eccentricity in columns 27 to 33"
