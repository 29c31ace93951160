// These tests run the real main on a simulated network and clock, so a wait takes no time and a
// race can be repeated.
import time
import server/scenarios { checkpoint, send_sigterm, wait, write_bytes }

with scenarios

const iss = "satellite iss epoch=2027-01-09T00:00:00Z inclination=51.64 node=200 "
  + "eccentricity=0.0005 perigee=90 anomaly=270 revs_per_day=15.5\n"

const home = "station home latitude=52 longitude=-1 height=100 skyline=0:5,90:20,180:8,270:2\n"

fn with_server(scenario: fn()) {
  scenarios.run(main, settings: ["--listen", "127.0.0.1:8090"], scenario)
}

// Sends text on the named connection, which stays open, and returns what arrives within a second,
// up to the first pause of 100 ms.
fn send(connection: Str, text: Str) -> Text {
  write_bytes(connection, text, 1s).bytes().utf8_lossy()
}

fn receive(connection: Str) -> Text { send(connection, "") }

fn field(line: Str, key: Str) -> Text {
  line.words().filter_map(word => word.strip_prefix("{key}=")).first()
    else panic("no {key}: {line}")
}

fn second_in(line: Str, key: Str) -> Int {
  time.parse(field(line, key))?.seconds() else panic("not a time")
}

// The expected angles and times in this file came from a separate program, which worked in a frame
// that doesn't turn and tried every second.
const point = "point aim satellite=iss station=home at=2027-01-09T09:31:48Z hz=145800000\n"

const pointing = "pointing aim at=2027-01-09T09:31:48Z azimuth=212.82 elevation=10.68 "
  + "range_km=1457.9 shift_hz=2923 visible=yes\n"

test "a pointing call gives the direction and the shift" {
  with_server(() => {
    expect send("a", iss + home + point) == "ok iss\nok home\n" + pointing
  })
}

test "a pointing call without a time is about the current second" {
  with_server(() => {
    _ = send("a", iss + home)
    before = Clock.now().seconds()
    answer = send("a", "point aim satellite=iss station=home hz=145800000\n")
    expect before <= second_in(answer, "at") <= Clock.now().seconds()
  })
}

test "one client's satellites and stations aren't another's" {
  with_server(() => {
    _ = send("a", iss + home)
    expect send("b", point)
      == "error aim unknown_satellite iss hasn't been described on this connection\n"
    expect send("b", iss + point).starts_with("ok iss\nerror aim unknown_station home ")
  })
}

test "a refused command leaves the connection open" {
  with_server(() => {
    expect send("a", "station home latitude=91 longitude=0\n")
      == "error home bad_field latitude must be a number from -90 to 90\n"
    expect send("a", "\r\n" + home + iss) == "ok home\nok iss\n"
  })
}

test "a line may arrive in pieces" {
  with_server(() => {
    expect send("a", home[..20]) == ""
    expect send("a", home[20..]) == "ok home\n"
  })
}

test "a line that isn't a command, or is too long, ends the connection" {
  with_server(() => {
    (line, goodbye) = each(
      ("hello\n" + home, "bye not_a_command\n"),
      ("station ".repeat(1100), "bye line_too_long\n"),
      ("station ".repeat(1100) + "\n", "bye line_too_long\n"),
      ("POST / HTTP/1.1\r\n\r\n" + home, ""),
    )
    reply = write_bytes("a", line, 5s)
    expect reply.bytes().utf8_lossy() == goodbye
    expect reply.is_closed()
  })
}

test "a connection may have 256 stations, and can still replace one" {
  with_server(() => {
    lines = List.filled_by(256, i => "station s{i} latitude=0 longitude=0\n")
    expect send("a", lines.join("")).count("ok ") == 256
    expect send("a", home) == "error home too_many a connection may have 256 stations\n"
    expect send("a", lines[7]) == "ok s7\n"
    expect send("b", home) == "ok home\n"
  })
}

test "a silent client is disconnected after a minute" {
  with_server(() => {
    expect send("a", home) == "ok home\n"
    wait(61s)
    expect receive("a") == "bye idle\n"
  })
}

test "a shutdown doesn't wait for an idle client" {
  with_server(() => {
    expect send("a", home) == "ok home\n"
    since = checkpoint()
    send_sigterm()
    expect since.exit_codes() == [0]
    expect checkpoint().at - since.at < 1000
    expect receive("a") == "bye shutting_down\n"
  })
}
