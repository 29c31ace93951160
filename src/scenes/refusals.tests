// What a refused line is told, and that it changes nothing.
import server/scenarios
import ../main { is_one_printable_line, send, with_server }
import ./fixtures {
  bad_name, first_pass, home, iss, passes, point, pointing, pole, tle_iss, unknown_command, zurich,
}

with scenarios

test "a refused command leaves the connection open" {
  with_server(() => {
    expect send("a", "station home latitude=91 longitude=0\n")
      == "error home bad_field latitude must be a number from -90 to 90\n"
    expect send("a", "\r\n" + home + iss) == "ok home\nok iss\n"
  })
}

test "a call with several faults gets one refusal, whatever the order of its fields" {
  with_server(() => {
    _ = send("a", iss + home)
    for (call, fields, refusal) in [
      ("passes p", "credit=-1 from=soon satellite=iss", "p missing_field station is required"),
      (
        "passes p",
        "credit=-1 from=soon satellite=iss station=home",
        "p bad_field from must be a time such as 2027-01-09T18:30:00Z",
      ),
      (
        "windows w",
        "ongoing=maybe credit=-1 satellite=iss stations=home,home",
        "w bad_field credit must be a whole number from 0 to 1000000000",
      ),
      (
        "windows w",
        "x=1 credit=1 satellite=no stations=a,b",
        "w unknown_field x isn't a field of this command",
      ),
      (
        "windows w",
        "credit=1 satellite=no stations=a,b",
        "w unknown_satellite no hasn't been described on this connection",
      ),
      (
        "windows w",
        "credit=1 satellite=iss stations=a,b",
        "w unknown_station a hasn't been described on this connection",
      ),
    ] {
      backward = fields.words().list().reversed().join(" ")
      expect send("a", "{call} {fields}\n{call} {backward}\n") == "error {refusal}\n".repeat(2)
    }
  })
}

test "a refusal gives a skyline's ranges, and says when a name or key is empty" {
  with_server(() => {
    _ = send("a", iss + home + pole)
    station = "station x latitude=52 longitude=-1 skyline="
    azimuths = "skyline must have azimuths from 0 to under 360, with north written as 0"
    elevations = "skyline must have elevations from -90 to 90"
    (line, refusal) = each(
      (station + "0:5,180:8,360:5", "x bad_field {azimuths}"),
      (station + "0:5,180:91", "x bad_field {elevations}"),
      (station + "91", "x bad_field {elevations}"),
      (
        "windows w satellite=iss stations=home, credit=1",
        "w unknown_station a station's name is empty",
      ),
      (
        "passes p satellite= station=home credit=1",
        "p unknown_satellite a satellite's name is empty",
      ),
      (point().trim() + " =1", "aim unknown_field a field's key is empty"),
    )
    expect send("a", line + "\n") == "error {refusal}\n"
  })
}

test "a repeated azimuth is reported only if every pair is readable and in range" {
  with_server(() => {
    _ = send("a", iss + home)
    expect send("a", "station x latitude=52 longitude=-1 skyline=0:5,0:6,360:5\n")
      == "error x bad_field skyline must have azimuths from 0 to under 360, "
        + "with north written as 0\n"
    expect send("a", "station x latitude=52 longitude=-1 skyline=0:5,0:6\n")
      == "error x bad_field skyline must be an elevation, or up to 360 pairs such as 0:5,90:20 "
        + "with different azimuths\n"
  })
}

fn says_it_is_empty(answer: Str) -> Bool {
  answer.starts_with("error ") and answer.ends_with(" is empty\n") and not answer.contains("  ")
}

test "wherever a name is empty, the refusal says so" {
  with_server(() => {
    _ = send("a", iss + home + pole)
    (satellite, station) = (each("iss", ""), each("home", ""))
    for call in [
      "point aim hz=1 station={station}",
      "passes p credit=0 station={station}",
      "windows v credit=0 stations={station},pole",
      "windows w credit=0 stations=pole,{station}",
    ] {
      answer = send("a", "{call} satellite={satellite}\n")
      expect says_it_is_empty(answer) == (satellite == "" or station == "")
    }

    for names in ["", ",", ",,", "home,pole,", "home,,pole"] {
      expect says_it_is_empty(send("a", "windows x satellite=iss stations={names} credit=0\n"))
    }
  })
}

test "wherever a key is empty, the refusal says so" {
  with_server(() => {
    windows = "windows w satellite=iss stations=home,pole credit=0"
    (fields, code) = each(("=", "unknown_field"), ("==1", "unknown_field"), ("=1 =2", "bad_field"))
    for command in [iss, home, point(), passes("p", 0), windows, "credit p add=0", "cancel p"] {
      answer = send("a", "{command.trim()} {fields}\n")
      expect says_it_is_empty(answer) and answer.words().get(2) == code
    }
  })
}

test "a mistyped line is refused, and costs no satellite, station or stream" {
  with_server(() => {
    _ = send("a", iss + home + passes("p", 0))
    expect send("a", zurich) == bad_name
    expect send("a", zurich.bytes.replace("ü", [0xfc])) == bad_name
    expect send("a", "cancel p\x1b[D\n") == bad_name
    expect send("a", "cancel p\rok forged\n") == bad_name

    expect send("a", "station home latitude=40° longitude=-1\n")
      == "error home bad_field fields must be printable ASCII\n"
    expect send("a", "cancel p x=\x00\n") == "error p bad_field fields must be printable ASCII\n"

    expect send("a", "pases q satellite=iss station=home credit=1\n") == unknown_command("q")
    expect send("a", "Cancel p\n") == unknown_command("p")
    for line in ["help\n", "pases a=b\n", "pases é\n", "\x1b[A\n"] {
      expect send("a", line) == unknown_command("-")
    }

    expect send("a", "credit p add=1\n") == first_pass + "\n"
    expect send("a", point()) == pointing
  })
}

type Strange = u8 where it is not ' '..='~' | '\t' | '\n'
type NotNewline = u8 where it != '\n'

// A command, which would change the session if it were carried out, and a byte to put into it.
data Slip { command: u8, at: u8, byte: Strange }

fn Slip.line(self) -> List<u8> {
  commands: List<Text> = [
    iss.replace("node=200", "node=20"),
    home.replace("latitude=52", "latitude=5"),
    passes("q", 1),
    "credit p add=5\n",
    "cancel p\n",
    tle_iss,
  ]

  // It ends in CR LF, so that a CR at the end isn't taken for part of the line's ending.
  command = commands[@command % commands.size].trim().bytes
  at = @at % (command.size + 1)
  concat([command[..at], [@byte], command[at..], "\r\n"])
}

test "a strange byte anywhere in a command gets one error, and changes nothing" (
  slips: List<Slip>,
) {
  with_server(() => {
    _ = send("a", iss + home + passes("p", 0))
    for slip in slips {
      answer = send("a", slip.line())
      expect answer.starts_with("error ") and is_one_printable_line(answer)
    }

    expect send("a", point() + "cancel q\n") == pointing + "error q unknown_stream q isn't open\n"
    expect send("a", "credit p add=1\n").lines() == [first_pass]
  })
}

// Each of these ends where an answer would repeat what comes next.
test "no bytes are repeated unless they're printable, or close the connection" (
  rest: List<NotNewline>,
) {
  with_server(() => {
    _ = send("a", iss + home)
    for start in [
      "x",
      "x ",
      "cancel ",
      "cancel p ",
      "cancel p x=1 x",
      "tle p ",
      "point aim hz=1 station=home satellite=x",
      "windows w credit=0 satellite=iss stations=home,x",
    ] {
      expect is_one_printable_line(send("a", concat([start, rest.map(byte => u8(byte)), "\n"])))
    }

    expect send("a", point()) == pointing
  })
}

test "the longest line of any one byte leaves the connection open" {
  with_server(() => {
    _ = send("a", iss + home)
    start = each("x", "cancel ", "cancel p ")
    for byte in [u8(0), '\t', '\r', ' ', '=', 'x', 0x7f, 0xff] {
      line = concat([start, List.filled(8192 - start.size, byte), "\r\n"])
      answer = send("a", line)
      expect answer.starts_with("error ") and is_one_printable_line(answer)
    }

    expect send("a", point()) == pointing
  })
}
