// A set's span, and the calls that go outside it or reach its end.
import server/scenarios { wait }
import ../main { lines_of, receive, send, send_and_listen, with_server }
import ./fixtures {
  club, dragged_iss, fixed, home, iss, iss_span, low_line_1, low_line_2, ongoing, passes, point,
  tle_iss,
}

with scenarios

test "a span includes its first second, and not its until" {
  with_server(() => {
    _ = send("a", tle_iss + home)
    for at in ["2026-12-10T00:00:00Z", "2027-02-07T23:59:59Z"] {
      expect send("a", point(at)).starts_with("pointing aim at={at} ")
    }

    for at in ["2026-12-09T23:59:59Z", "2027-02-08T00:00:00Z"] {
      refusal = "out_of_span the satellite's span is {iss_span}\n"
      expect send("a", point(at) + passes("p", 1, at)) == "error aim {refusal}error p {refusal}"
    }
  })
}

test "an old set can be used in its own time, but not now" {
  with_server(() => {
    old_set = "tle old 1 25544U 98067A   08264.51782528 -.00002182  00000-0 -11606-4 0  2927\t"
      + "2 25544  51.6416 247.4627 0006703 130.5360 325.0288 15.72125391563537\n"
    expect send("a", old_set + club)
      == "ok old from=2008-08-21T12:25:40Z until=2008-10-20T12:25:40Z\nok club\n"

    call = "satellite=old station=club"
    expect send("a", "passes p {call} from=2008-09-27T16:00:00Z credit=1\n").contains(
      "rise=2008-09-27T16:39:18Z peak=2008-09-27T16:41:56Z set=2008-09-27T16:44:34Z elevation=28.92"
    )
    expect send("a", "passes q {call} credit=1\n").starts_with("error q out_of_span ")
    expect send("a", "point aim {call} hz=145800000\n").starts_with("error aim out_of_span ")
    expect send("a", "point aim satellite=old station=nowhere hz=145800000\n")
      .starts_with("error aim unknown_station ")
  })
}

fn ending(name: Str, visible: Str, resume: Str) -> Text {
  "progress {name} searched=2027-02-08T00:00:00Z visible={visible} resume={resume}\n"
    + "end {name} out_of_span\n"
}

test "a stream with credit ends at its set's until, whatever its name has come to mean" {
  with_server(() => {
    _ = send("a", tle_iss + home)
    expect send("a", passes("e", 1, "2027-02-07T23:00:00Z")).lines()[1..] == [
      "pass e rise=2027-02-07T23:33:53Z peak=2027-02-07T23:38:38Z set=2027-02-07T23:40:52Z "
        + "elevation=80.32 resume=2027-02-07T23:40:53Z",
    ]

    _ = send("a", each("", iss, dragged_iss.replace("01-09", "02-07")))
    wait(5m)
    expect receive("a") == ""
    expect send("a", "credit e add=1\n") == ending("e", "no", "2027-02-08T00:00:00Z")
    expect send("a", "cancel e\n") == "error e unknown_stream e isn't open\n"
  })
}

// Its mean perigee goes below 100 km at 22:55:20.
test "the span of a satellite that's coming down stops short, and so does its stream" {
  with_server(() => {
    until = "2027-01-29T22:53:19Z"
    expect send("a", "tle low {low_line_1} {low_line_2}\n" + home)
      == "ok low from=2026-12-10T00:00:00Z until={until}\nok home\n"

    answer = send("a", passes("p", 1000, satellite: "low"))
    expect lines_of("pass", answer).size > 40
    expect answer.ends_with(
      "progress p searched={until} visible=no resume={until}\nend p out_of_span\n"
    )
  })
}

test "a geostationary set has a span too, which ends a stream that finds nothing" {
  with_server(() => {
    geo = "tle geo 1 A3700U          27009.50000000  .00000000  00000-0  10000-3 0  9997 "
      + "2 A3700   0.0200  90.0000 0002000   0.0000 224.6000  1.00273000  1003\n"
    until = "2027-02-08T12:00:00Z"
    expect send("a", geo + home) == "ok geo from=2026-12-10T12:00:00Z until={until}\nok home\n"
    expect send(
      "a",
      "point aim satellite=geo station=home at=2027-01-20T00:00:00Z hz=10489750000\n",
    )
      == "pointing aim at=2027-01-20T00:00:00Z azimuth=147.17 elevation=25.48 range_km=39012.3 "
        + "shift_hz=-16 visible=yes\n"

    _ = send("a", "station hawaii latitude=21.3 longitude=-157.9\n")
    call = "passes p satellite=geo station=hawaii from=2027-01-09T12:00:00Z credit=1\n"
    expect send("a", call).lines()[1..]
      == ["progress p searched={until} visible=no resume={until}", "end p out_of_span"]
  })
}

// The set is up at both of these when its span ends.
const chennai = "station chennai latitude=13 longitude=80.3\n"
const colombo = "station colombo latitude=6.9 longitude=79.9 skyline=10\n"

test "a pass or window that's unfinished at the end of the span is left to be resumed" {
  with_server(() => {
    _ = send("a", tle_iss + chennai + colombo)
    (call, from, resume) = each(
      ("passes s station=chennai", "2027-02-07T23:00:00Z", "2027-02-07T23:53:18Z"),
      ("windows s stations=chennai,colombo", "2027-02-07T23:00:00Z", "2027-02-07T23:57:01Z"),
      ("passes s station=chennai", "2027-02-07T23:55:00Z", "2027-02-08T00:00:00Z"),
    )
    expect send("a", "{call} satellite=iss from={from} credit=1\n")
      == "open s resume={from}\n" + ending("s", "yes", resume)
  })
}

test "a pass or window that's under way until the end of the span is left to be resumed" {
  with_server(() => {
    _ = send("a", tle_iss + chennai + colombo)
    (call, resume) = each(
      ("passes s station=chennai", "2027-02-07T23:53:18Z"),
      ("windows s stations=chennai,colombo", "2027-02-07T23:57:01Z"),
    )
    from = each("2027-02-07T23:58:00Z", "2027-02-07T23:59:59Z")
    expect send("a", ongoing("{call} satellite=iss from={from} credit=1"))
      == "open s resume={from}\n" + ending("s", "yes", resume)
  })
}

test "a set that's up for the whole of its span ends as it does without ongoing" {
  with_server(() => {
    _ = send("a", fixed.trim() + " drag=0\n" + home)
    call = ongoing(passes("p", 1, "2027-02-07T23:00:00Z", satellite: "fixed"))
    answer = send_and_listen("a", call, 20s)
    expect answer.ends_with(ending("p", "yes", "2027-02-08T00:00:00Z"))
    expect lines_of("pass", answer).is_empty()
  })
}
