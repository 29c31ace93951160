// These tests run the real main on a simulated network and clock, so a wait takes no time and a
// race can be repeated.
import tasks
import time
import server/scenarios { wait, write_bytes, write_bytes_until }
import ./scenes/fixtures {
  clear_home, club, dragged_iss, first_pass, fixed, home, iss, iss_line_1, iss_line_2, iss_span,
  low_line_1, low_line_2, ongoing, passes, point, pointing, pole, second_pass, slow, tle_iss,
  unknown_command,
}

with scenarios

pub fn with_server(scenario: fn()) {
  scenarios.run(main, settings: ["--listen", "127.0.0.1:8090"], scenario)
}

// Sends text on the named connection, which stays open, and returns what arrives within a second,
// up to the first pause of 100 ms.
pub fn send(connection: Str, text: [u8]) -> Text {
  write_bytes(connection, text, 1s).bytes().utf8_lossy()
}

// Like `send`, but reads on through pauses.
pub fn send_and_listen(connection: Str, text: Str, duration: Duration) -> Text {
  write_bytes_until(connection, text, duration, _ => false).bytes().utf8_lossy()
}

pub fn receive(connection: Str) -> Text { send(connection, "") }

pub fn lines_of(kind: Str, text: Str) -> List<Text> {
  text.lines().filter(line => line.starts_with("{kind} ")).map(line => copy line)
}

pub fn field(line: Str, key: Str) -> Text {
  line.words().filter_map(word => word.strip_prefix("{key}=")).first()
    else panic("no {key}: {line}")
}

pub fn second_in(line: Str, key: Str) -> Int {
  time.parse(field(line, key))?.seconds() else panic("not a time")
}

pub fn is_one_printable_line(answer: Str) -> Bool {
  answer.strip_suffix("\n") is some(line) and line.bytes.all(byte => byte is ' '..='~')
}

const week_later = "2027-01-16T08:00:00Z"

const dragged_pointing = "pointing aim at=2027-01-16T08:43:00Z azimuth=260.08 elevation=20.89 "
  + "range_km=995.8 shift_hz=3134 visible=yes\n"

test "a set is answered with its span, and is followed with its drag" {
  with_server(() => {
    expect send("a", each(tle_iss.bytes, dragged_iss.bytes) + home)
      == "ok iss {iss_span}\nok home\n"
    expect lines_of("pass", send("a", passes("p", 1, week_later))) == [
      "pass p rise=2027-01-16T08:40:20Z peak=2027-01-16T08:45:07Z set=2027-01-16T08:47:19Z "
        + "elevation=82.71 resume=2027-01-16T08:47:20Z",
    ]
    expect send("a", point("2027-01-16T08:43:00Z")) == dragged_pointing
  })
}

test "a satellite without drag has no span, even if it replaces a set" {
  with_server(() => {
    _ = send("a", dragged_iss + home)
    expect send("a", iss) == "ok iss\n"
    expect send("a", passes("p", 1, week_later)).contains(
      "rise=2027-01-16T08:41:10Z peak=2027-01-16T08:46:00Z set=2027-01-16T08:48:15Z elevation=83.35"
    )
    expect send("a", point("2040-01-01T00:00:00Z")).starts_with("pointing aim ")
    expect send("a", dragged_iss.replace("0.0003", "1.5"))
      == "error iss bad_field drag must be a number from -1 to 1\n"
  })
}

test "a span includes its first second, and not its until" {
  with_server(() => {
    _ = send("a", tle_iss + home)
    for at in ["2026-12-10T00:00:00Z", "2027-02-07T23:59:59Z"] {
      expect send("a", point(at)).starts_with("pointing aim at={at} ")
    }

    for at in ["2026-12-09T23:59:59Z", "2027-02-08T00:00:00Z"] {
      refusal = "out_of_span the satellite's span is {iss_span}\n"
      expect send("a", point(at) + passes("p", 1, at)) == "error aim {refusal}error p {refusal}"
    }
  })
}

// The set is up at both of these when its span ends.
const chennai = "station chennai latitude=13 longitude=80.3\n"
const colombo = "station colombo latitude=6.9 longitude=79.9 skyline=10\n"

fn ending(name: Str, visible: Str, resume: Str) -> Text {
  "progress {name} searched=2027-02-08T00:00:00Z visible={visible} resume={resume}\n"
    + "end {name} out_of_span\n"
}

test "a stream with credit ends at its set's until, whatever its name has come to mean" {
  with_server(() => {
    _ = send("a", tle_iss + home)
    expect send("a", passes("e", 1, "2027-02-07T23:00:00Z")).lines()[1..] == [
      "pass e rise=2027-02-07T23:33:53Z peak=2027-02-07T23:38:38Z set=2027-02-07T23:40:52Z "
        + "elevation=80.32 resume=2027-02-07T23:40:53Z",
    ]

    _ = send("a", each("", iss, dragged_iss.replace("01-09", "02-07")))
    wait(5m)
    expect receive("a") == ""
    expect send("a", "credit e add=1\n") == ending("e", "no", "2027-02-08T00:00:00Z")
    expect send("a", "cancel e\n") == "error e unknown_stream e isn't open\n"
  })
}

test "a pass or window that's unfinished at the end of the span is left to be resumed" {
  with_server(() => {
    _ = send("a", tle_iss + chennai + colombo)
    (call, from, resume) = each(
      ("passes s station=chennai", "2027-02-07T23:00:00Z", "2027-02-07T23:53:18Z"),
      ("windows s stations=chennai,colombo", "2027-02-07T23:00:00Z", "2027-02-07T23:57:01Z"),
      ("passes s station=chennai", "2027-02-07T23:55:00Z", "2027-02-08T00:00:00Z"),
    )
    expect send("a", "{call} satellite=iss from={from} credit=1\n")
      == "open s resume={from}\n" + ending("s", "yes", resume)
  })
}

test "drag makes an orbit impossible if it comes down within the hour" {
  with_server(() => {
    line = "satellite x epoch=2027-01-09T00:00:00Z inclination=97.4 node=40 eccentricity=0.001 "
      + "perigee=120 anomaly=240 revs_per_day=16.7"
    expect send("a", "{line} drag=0.001\n{line}\n")
      == "error x impossible_orbit it breaks down in SGP4 within an hour of its epoch\nok x\n"
  })
}

test "an old set can be used in its own time, but not now" {
  with_server(() => {
    old_set = "tle old 1 25544U 98067A   08264.51782528 -.00002182  00000-0 -11606-4 0  2927\t"
      + "2 25544  51.6416 247.4627 0006703 130.5360 325.0288 15.72125391563537\n"
    expect send("a", old_set + club)
      == "ok old from=2008-08-21T12:25:40Z until=2008-10-20T12:25:40Z\nok club\n"

    call = "satellite=old station=club"
    expect send("a", "passes p {call} from=2008-09-27T16:00:00Z credit=1\n").contains(
      "rise=2008-09-27T16:39:18Z peak=2008-09-27T16:41:56Z set=2008-09-27T16:44:34Z elevation=28.92"
    )
    expect send("a", "passes q {call} credit=1\n").starts_with("error q out_of_span ")
    expect send("a", "point aim {call} hz=145800000\n").starts_with("error aim out_of_span ")
    expect send("a", "point aim satellite=old station=nowhere hz=145800000\n")
      .starts_with("error aim unknown_station ")
  })
}

// Its mean perigee goes below 100 km at 22:55:20.
test "the span of a satellite that's coming down stops short, and so does its stream" {
  with_server(() => {
    until = "2027-01-29T22:53:19Z"
    expect send("a", "tle low {low_line_1} {low_line_2}\n" + home)
      == "ok low from=2026-12-10T00:00:00Z until={until}\nok home\n"

    answer = send("a", passes("p", 1000, satellite: "low"))
    expect lines_of("pass", answer).size > 40
    expect answer.ends_with(
      "progress p searched={until} visible=no resume={until}\nend p out_of_span\n"
    )
  })
}

test "a geostationary set has a span too, which ends a stream that finds nothing" {
  with_server(() => {
    geo = "tle geo 1 A3700U          27009.50000000  .00000000  00000-0  10000-3 0  9997 "
      + "2 A3700   0.0200  90.0000 0002000   0.0000 224.6000  1.00273000  1003\n"
    until = "2027-02-08T12:00:00Z"
    expect send("a", geo + home) == "ok geo from=2026-12-10T12:00:00Z until={until}\nok home\n"
    expect send(
      "a",
      "point aim satellite=geo station=home at=2027-01-20T00:00:00Z hz=10489750000\n",
    )
      == "pointing aim at=2027-01-20T00:00:00Z azimuth=147.17 elevation=25.48 range_km=39012.3 "
        + "shift_hz=-16 visible=yes\n"

    _ = send("a", "station hawaii latitude=21.3 longitude=-157.9\n")
    call = "passes p satellite=geo station=hawaii from=2027-01-09T12:00:00Z credit=1\n"
    expect send("a", call).lines()[1..]
      == ["progress p searched={until} visible=no resume={until}", "end p out_of_span"]
  })
}

test "a damaged set is refused, and leaves the one before it" {
  with_server(() => {
    _ = send("a", tle_iss + home)
    day_366 = "1 25544U 98067A   27366.00000000  .00000000  00000-0  30000-3 0  9990"
    in_1970 = "1 25544U 98067A   70200.00000000  .00000000  00000-0  30000-3 0  9995"
    for (line, refusal) in [
      (tle_iss.replace("51.6400", "51.6500"), "bad_tle line 2 has the wrong check digit"),
      ("tle iss {iss_line_2} {iss_line_1}\n", "bad_tle line 1 must begin with 1"),
      ("tle iss {iss_line_1}\n", "bad_tle line 2 is missing"),
      (tle_iss.trim() + " x=1\n", "bad_tle line 2 must have nothing after it"),
      (tle_iss.words().list().join(" ") + "\n", "bad_tle line 1 must have 69 characters"),
      (tle_iss.replace(iss_line_2, low_line_2), "bad_tle line 2 must have line 1's catalog number"),
      (tle_iss.replace(iss_line_1, day_366), "bad_tle line 1 must have a year and one of its days"),
      (tle_iss.replace(iss_line_1, in_1970), "bad_tle line 1 must have an epoch in 1971 or later"),
      ("tle iss {iss_line_1}\u{a0}{iss_line_2}\n", "bad_field fields must be printable ASCII"),
    ] {
      answer = send("a", line)
      expect answer.starts_with("error iss {refusal}") and is_one_printable_line(answer)
      expect send("a", point("2027-01-16T08:43:00Z")) == dragged_pointing
    }

    expect send("a", iss_line_2 + "\n") == unknown_command("25544")
  })
}

fn tle_iss_ending(columns: Str) -> Text { tle_iss.replace("30000-3 0  9994", columns) }

test "a set that's marked for another model is refused, and one with no mark isn't" {
  with_server(() => {
    _ = send("a", iss + home + pole)
    marked = tle_iss_ending(each("30000-3 4  9998", "30000-3 2  9996", "30000-3 X  9994"))
    expect send("a", marked + point())
      == "error iss bad_tle line 1 must have 0 or a space in column 63, which names its model\n"
        + pointing

    expect send("a", tle_iss_ending("30000-3    9994") + point())
      == "ok iss {iss_span}\npointing aim at=2027-01-09T09:31:48Z azimuth=212.85 elevation=10.40 "
        + "range_km=1460.8 shift_hz=2932 visible=yes\n"
  })
}

test "clients that load sets, search and point at once each get their own answers" {
  with_server(() => {
    answers = simulate(only: [], () => tasks.map_index(3, i => {
      others = dragged_iss.replace("node=200", "node={i}").repeat(3)
      calls = passes("p", 1, week_later) + point("2027-01-16T08:43:00Z")
      send("client-{i}", home + others + tle_iss + calls + others)
    }))

    for answer in answers {
      expect lines_of("ok", answer).size == 8 and answer.contains(dragged_pointing)
      expect lines_of("pass", answer).map(line => field(line, "rise")) == ["2027-01-16T08:40:20Z"]
    }
  })
}

const mid_pass = "2027-01-09T09:35:00Z"

test "with ongoing=yes, a stream begins with the pass that's under way, for one credit" {
  with_server(() => {
    _ = send("a", iss + home)
    expect send("a", ongoing(passes("p", 1, mid_pass))).lines()
      == ["open p resume={mid_pass}", first_pass]
    expect receive("a") == ""
    expect send("a", "credit p add=1\n").lines() == [second_pass]
  })
}

test "a pass is under way from its rise to its set, and is given once" {
  with_server(() => {
    from = "2027-01-09T{each("09:30:47", "09:30:48", "09:30:49", "09:36:28")}Z"
    expect lines_of("pass", send("a", iss + home + ongoing(passes("p", 2, from))))
      == [first_pass, second_pass]
  })
}

test "a pass that has set is left out, as is one that's under way without ongoing=yes" {
  with_server(() => {
    call = each(
      ongoing(passes("p", 1, "2027-01-09T09:36:29Z")),
      ongoing(passes("p", 1, mid_pass), "no"),
      passes("p", 1, mid_pass),
    )
    expect lines_of("pass", send("a", iss + home + call)) == [second_pass]
  })
}

test "the pass that's under way waits for credit" {
  with_server(() => {
    _ = send("a", iss + home)
    expect send("a", ongoing(passes("p", 0, mid_pass))) == "open p resume={mid_pass}\n"
    wait(10m)
    expect send("a", "credit p add=2\n").lines() == [first_pass, second_pass]
  })
}

test "a window is under way only while both stations see the satellite" {
  with_server(() => {
    (from, window) = each(
      (
        "09:36:00",
        "window w start=2027-01-09T09:33:05Z peak=2027-01-09T09:35:51Z end=2027-01-09T09:36:28Z "
          + "elevation=23.37 resume=2027-01-09T09:36:29Z",
      ),
      (
        "09:37:00",
        "window w start=2027-01-09T11:11:22Z peak=2027-01-09T11:13:27Z end=2027-01-09T11:13:27Z "
          + "elevation=15.55 resume=2027-01-09T11:13:28Z",
      ),
    )
    call = "windows w satellite=iss stations=home,club from=2027-01-09T{from}Z credit=1"
    expect lines_of("window", send("a", iss + home + club + ongoing(call))) == [window]
  })
}

test "no pass is under way while the satellite is behind a tree" {
  with_server(() => {
    garden = "station garden latitude=52 longitude=-1 height=100 "
      + "skyline=0:5,160:5,165:45,185:45,190:5\n"
    before = "rise=2027-01-09T09:30:43Z peak=2027-01-09T09:33:32Z set=2027-01-09T09:33:32Z "
      + "elevation=23.80"
    after = "rise=2027-01-09T09:34:22Z peak=2027-01-09T09:34:41Z set=2027-01-09T09:38:41Z "
      + "elevation=30.18"
    (from, pass) = each(("09:32:00", before), ("09:34:00", after), ("09:38:00", after))
    call = passes("p", 1, "2027-01-09T{from}Z", station: "garden")
    expect send("a", iss + garden + ongoing(call)).contains("pass p {pass} ")
  })
}

test "a pass that has been under way for hours is given whole" {
  with_server(() => {
    high = "satellite high epoch=2027-01-09T00:00:00Z inclination=63.4 node=30 eccentricity=0.72 "
      + "perigee=270 anomaly=0 revs_per_day=2.006\n"
    call = passes("p", 1, "2027-01-09T11:00:00Z", satellite: "high")
    expect send("a", high + home + ongoing(call)).contains(
      "rise=2027-01-09T00:52:55Z peak=2027-01-09T06:19:01Z set=2027-01-09T11:08:48Z elevation=44.23"
    )
  })
}

test "a set's pass that's under way is given whole" {
  with_server(() => {
    expect send("a", tle_iss + home + ongoing(passes("p", 1, "2027-01-16T08:46:00Z"))).contains(
      "rise=2027-01-16T08:40:20Z peak=2027-01-16T08:45:07Z set=2027-01-16T08:47:19Z elevation=82.71"
    )
  })
}

test "a bad ongoing opens no stream, and pointing has no such field" {
  with_server(() => {
    _ = send("a", iss + home)
    expect send("a", ongoing(passes("p", 1, mid_pass), each("true", "YES", "1")) + "cancel p\n")
      == "error p bad_field ongoing must be yes or no\nerror p unknown_stream p isn't open\n"
    expect send("a", ongoing(point(mid_pass)))
      == "error aim unknown_field ongoing isn't a field of this command\n"
  })
}

test "resuming with ongoing=yes neither loses nor repeats a long pass that was under way" {
  with_server(() => {
    earlier = send_and_listen("a", slow + clear_home + passes("p", 1, satellite: "slow"), 2s)
    [whole] = lines_of("pass", earlier) else panic("none")
    from = each("2027-01-09T22:12:54Z", "2027-01-12T00:00:00Z", field(whole, "set"))
    call = ongoing(passes("p", 1, from, satellite: "slow"))
    answer = send_and_listen("b", slow + clear_home + call, 2s)
    notices = lines_of("progress", answer)
    expect lines_of("pass", answer) == [whole] and notices.size >= 3
    expect notices.map(line => second_in(line, "searched")).is_sorted()
    for notice in notices {
      expect field(notice, "visible") == "yes"
      expect [from, field(whole, "rise")].has(field(notice, "resume"))
    }

    for resume in Set.of(answer.lines()[2..].map(line => field(line, "resume"))) {
      again = ongoing(passes("p", 1, resume, satellite: "slow"))
      resumed = send_and_listen("b", "cancel p\n" + again, 2s)
      expect lines_of("pass", resumed).has(whole) == (resume != field(whole, "resume"))
    }
  })
}

test "with ongoing=yes, a satellite that never sets gives notices, until it's canceled" {
  with_server(() => {
    _ = send("a", fixed + home + club)
    call = each("passes p station=home", "windows p stations=home,club")
    answer = send_and_listen("a", ongoing("{call} satellite=fixed from={mid_pass} credit=1"), 900ms)
    notices = answer.lines()[1..]
    expect notices.size == 4
    expect notices.all(line => line.ends_with(" visible=yes resume={mid_pass}"))
    for i in 1..4 {
      expect second_in(notices[i - 1], "searched") < second_in(notices[i], "searched")
    }

    expect send_and_listen("a", "cancel p\n", 5s) == "end p canceled\n"
  })
}

test "a set that's up for the whole of its span ends as it does without ongoing" {
  with_server(() => {
    _ = send("a", fixed.trim() + " drag=0\n" + home)
    call = ongoing(passes("p", 1, "2027-02-07T23:00:00Z", satellite: "fixed"))
    answer = send_and_listen("a", call, 20s)
    expect answer.ends_with(ending("p", "yes", "2027-02-08T00:00:00Z"))
    expect lines_of("pass", answer).is_empty()
  })
}

test "a pass or window that's under way until the end of the span is left to be resumed" {
  with_server(() => {
    _ = send("a", tle_iss + chennai + colombo)
    (call, resume) = each(
      ("passes s station=chennai", "2027-02-07T23:53:18Z"),
      ("windows s stations=chennai,colombo", "2027-02-07T23:57:01Z"),
    )
    from = each("2027-02-07T23:58:00Z", "2027-02-07T23:59:59Z")
    expect send("a", ongoing("{call} satellite=iss from={from} credit=1"))
      == "open s resume={from}\n" + ending("s", "yes", resume)
  })
}

test "without from, ongoing=yes is about when the stream opened, however late its credit comes" {
  with_server(() => {
    // Whatever the date, this satellite is over the pole at its epoch.
    now = time.format(Clock.now().round_down(1s))
    polar = "satellite iss epoch={now} inclination=90 node=0 eccentricity=0 perigee=0 anomaly=90 "
      + "revs_per_day=15\n"
    opened = send("a", polar + pole + ongoing("passes p satellite=iss station=pole credit=0"))
    start = second_in(opened, "resume")
    wait(20m)
    pass = send("a", "credit p add=1\n")
    expect second_in(pass, "rise") < start < second_in(pass, "set") < Clock.now().seconds()
  })
}

test "clients that ask with and without ongoing at once each get their own answers" {
  with_server(() => {
    answers = simulate(only: [], () => tasks.map_index(3, i => {
      call = ongoing(passes("p", 1, mid_pass), if i == 1 { "no" } else { "yes" })
      send("client-{i}", iss + home + call + point())
    }))

    expect answers.all(answer => answer.contains(pointing))
    expect answers.map(answer => lines_of("pass", answer))
      == [[first_pass], [second_pass], [first_pass]]
  })
}
