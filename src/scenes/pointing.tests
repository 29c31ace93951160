// Pointing calls, and how they go ahead of searches.
import tasks
import server/scenarios
import ../main { field, lines_of, second_in, send, with_server }
import ./fixtures { home, hopeless, iss, passes, point, pointing, pole }

with scenarios

test "a pointing call gives the direction and the shift" {
  with_server(() => {
    expect send("a", iss + home + point()) == "ok iss\nok home\n" + pointing
  })
}

test "a time with an offset is answered in UTC" {
  with_server(() => {
    _ = send("a", iss + home)
    call = "point aim satellite=iss station=home hz=145.8e6 at=2027-01-09T10:31:48+01:00\n"
    expect send("a", call) == pointing
  })
}

test "a satellite that's far below the horizon still gets a direction" {
  with_server(() => {
    _ = send("a", iss + home)
    expect send("a", "point aim satellite=iss station=home hz=435000000 at=2027-01-09T12:00:00Z\n")
      == "pointing aim at=2027-01-09T12:00:00Z azimuth=287.91 elevation=-89.09 range_km=13161.6 "
        + "shift_hz=151 visible=no\n"
  })
}

test "pointing says that the satellite is visible from its rise to its set" {
  with_server(() => {
    // It's above the horizon in all four of these seconds, so it's the trees that hide it.
    (at, visible) =
      each(("09:30:47", "no"), ("09:30:48", "yes"), ("09:36:28", "yes"), ("09:36:29", "no"))
    answer = send("a", iss + home + point("2027-01-09T{at}Z"))
    expect field(answer, "visible") == visible
  })
}

test "a pointing call without a time is about the current second" {
  with_server(() => {
    _ = send("a", iss + home)
    before = Clock.now().seconds()
    answer = send("a", "point aim satellite=iss station=home hz=145800000\n")
    expect before <= second_in(answer, "at") <= Clock.now().seconds()
  })
}

test "a pointing call goes ahead of the searches that were asked for before it" {
  with_server(() => {
    _ = send("a", iss + home)
    answer = simulate(only: [], () => send("a", passes("p", 2) + passes("q", 2) + point()))
    expect answer.lines()[2] + "\n" == pointing
    expect lines_of("pass", answer).map(line => line[..6])
      == ["pass p", "pass q", "pass p", "pass q"]
  })
}

test "a hopeless stream holds up neither another stream nor a pointing call" {
  with_server(() => {
    expect lines_of("progress", send("a", iss + home + pole + hopeless)).size == 1
    answer = send("a", passes("p", 30) + point())
    expect answer.lines()[1] + "\n" == pointing
    expect lines_of("pass", answer).size == 30
  })
}

test "clients that search, point and cancel at once each get their own answers" {
  with_server(() => {
    answers = simulate(only: [], () => tasks.map_index(3, i => {
      send("client-{i}", iss + home + passes("p", 9) + "cancel p\n" + passes("p", i + 1) + point())
    }))

    for i, answer in answers {
      expect answer.contains(pointing)
      expect lines_of("pass", answer) == lines_of("pass", answers[2])[..i + 1]
    }
  })
}
