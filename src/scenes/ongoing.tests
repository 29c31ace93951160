// Streams that begin with the pass that's under way. spans.tests has those that reach a span's end.
import tasks
import time
import server/scenarios { wait }
import ../main { field, lines_of, receive, second_in, send, send_and_listen, with_server }
import ./fixtures {
  clear_home, club, first_pass, fixed, home, iss, ongoing, passes, point, pointing, pole,
  second_pass, slow, tle_iss,
}

with scenarios

const mid_pass = "2027-01-09T09:35:00Z"

test "with ongoing=yes, a stream begins with the pass that's under way, for one credit" {
  with_server(() => {
    _ = send("a", iss + home)
    expect send("a", ongoing(passes("p", 1, mid_pass))).lines()
      == ["open p resume={mid_pass}", first_pass]
    expect receive("a") == ""
    expect send("a", "credit p add=1\n").lines() == [second_pass]
  })
}

test "a pass is under way from its rise to its set, and is given once" {
  with_server(() => {
    from = "2027-01-09T{each("09:30:47", "09:30:48", "09:30:49", "09:36:28")}Z"
    expect lines_of("pass", send("a", iss + home + ongoing(passes("p", 2, from))))
      == [first_pass, second_pass]
  })
}

test "a pass that has set is left out, as is one that's under way without ongoing=yes" {
  with_server(() => {
    call = each(
      ongoing(passes("p", 1, "2027-01-09T09:36:29Z")),
      ongoing(passes("p", 1, mid_pass), "no"),
      passes("p", 1, mid_pass),
    )
    expect lines_of("pass", send("a", iss + home + call)) == [second_pass]
  })
}

test "the pass that's under way waits for credit" {
  with_server(() => {
    _ = send("a", iss + home)
    expect send("a", ongoing(passes("p", 0, mid_pass))) == "open p resume={mid_pass}\n"
    wait(10m)
    expect send("a", "credit p add=2\n").lines() == [first_pass, second_pass]
  })
}

test "a window is under way only while both stations see the satellite" {
  with_server(() => {
    (from, window) = each(
      (
        "09:36:00",
        "window w start=2027-01-09T09:33:05Z peak=2027-01-09T09:35:51Z end=2027-01-09T09:36:28Z "
          + "elevation=23.37 resume=2027-01-09T09:36:29Z",
      ),
      (
        "09:37:00",
        "window w start=2027-01-09T11:11:22Z peak=2027-01-09T11:13:27Z end=2027-01-09T11:13:27Z "
          + "elevation=15.55 resume=2027-01-09T11:13:28Z",
      ),
    )
    call = "windows w satellite=iss stations=home,club from=2027-01-09T{from}Z credit=1"
    expect lines_of("window", send("a", iss + home + club + ongoing(call))) == [window]
  })
}

test "no pass is under way while the satellite is behind a tree" {
  with_server(() => {
    garden = "station garden latitude=52 longitude=-1 height=100 "
      + "skyline=0:5,160:5,165:45,185:45,190:5\n"
    before = "rise=2027-01-09T09:30:43Z peak=2027-01-09T09:33:32Z set=2027-01-09T09:33:32Z "
      + "elevation=23.80"
    after = "rise=2027-01-09T09:34:22Z peak=2027-01-09T09:34:41Z set=2027-01-09T09:38:41Z "
      + "elevation=30.18"
    (from, pass) = each(("09:32:00", before), ("09:34:00", after), ("09:38:00", after))
    call = passes("p", 1, "2027-01-09T{from}Z", station: "garden")
    expect send("a", iss + garden + ongoing(call)).contains("pass p {pass} ")
  })
}

test "a pass that has been under way for hours is given whole" {
  with_server(() => {
    high = "satellite high epoch=2027-01-09T00:00:00Z inclination=63.4 node=30 eccentricity=0.72 "
      + "perigee=270 anomaly=0 revs_per_day=2.006\n"
    call = passes("p", 1, "2027-01-09T11:00:00Z", satellite: "high")
    expect send("a", high + home + ongoing(call)).contains(
      "rise=2027-01-09T00:52:55Z peak=2027-01-09T06:19:01Z set=2027-01-09T11:08:48Z elevation=44.23"
    )
  })
}

test "a set's pass that's under way is given whole" {
  with_server(() => {
    expect send("a", tle_iss + home + ongoing(passes("p", 1, "2027-01-16T08:46:00Z"))).contains(
      "rise=2027-01-16T08:40:20Z peak=2027-01-16T08:45:07Z set=2027-01-16T08:47:19Z elevation=82.71"
    )
  })
}

test "a bad ongoing opens no stream, and pointing has no such field" {
  with_server(() => {
    _ = send("a", iss + home)
    expect send("a", ongoing(passes("p", 1, mid_pass), each("true", "YES", "1")) + "cancel p\n")
      == "error p bad_field ongoing must be yes or no\nerror p unknown_stream p isn't open\n"
    expect send("a", ongoing(point(mid_pass)))
      == "error aim unknown_field ongoing isn't a field of this command\n"
  })
}

test "resuming with ongoing=yes neither loses nor repeats a long pass that was under way" {
  with_server(() => {
    earlier = send_and_listen("a", slow + clear_home + passes("p", 1, satellite: "slow"), 2s)
    [whole] = lines_of("pass", earlier) else panic("none")
    from = each("2027-01-09T22:12:54Z", "2027-01-12T00:00:00Z", field(whole, "set"))
    call = ongoing(passes("p", 1, from, satellite: "slow"))
    answer = send_and_listen("b", slow + clear_home + call, 2s)
    notices = lines_of("progress", answer)
    expect lines_of("pass", answer) == [whole] and notices.size >= 3
    expect notices.map(line => second_in(line, "searched")).is_sorted()
    for notice in notices {
      expect field(notice, "visible") == "yes"
      expect [from, field(whole, "rise")].has(field(notice, "resume"))
    }

    for resume in Set.of(answer.lines()[2..].map(line => field(line, "resume"))) {
      again = ongoing(passes("p", 1, resume, satellite: "slow"))
      resumed = send_and_listen("b", "cancel p\n" + again, 2s)
      expect lines_of("pass", resumed).has(whole) == (resume != field(whole, "resume"))
    }
  })
}

test "with ongoing=yes, a satellite that never sets gives notices, until it's canceled" {
  with_server(() => {
    _ = send("a", fixed + home + club)
    call = each("passes p station=home", "windows p stations=home,club")
    answer = send_and_listen("a", ongoing("{call} satellite=fixed from={mid_pass} credit=1"), 900ms)
    notices = answer.lines()[1..]
    expect notices.size == 4
    expect notices.all(line => line.ends_with(" visible=yes resume={mid_pass}"))
    for i in 1..4 {
      expect second_in(notices[i - 1], "searched") < second_in(notices[i], "searched")
    }

    expect send_and_listen("a", "cancel p\n", 5s) == "end p canceled\n"
  })
}

test "without from, ongoing=yes is about when the stream opened, however late its credit comes" {
  with_server(() => {
    // Whatever the date, this satellite is over the pole at its epoch.
    now = time.format(Clock.now().round_down(1s))
    polar = "satellite iss epoch={now} inclination=90 node=0 eccentricity=0 perigee=0 anomaly=90 "
      + "revs_per_day=15\n"
    opened = send("a", polar + pole + ongoing("passes p satellite=iss station=pole credit=0"))
    start = second_in(opened, "resume")
    wait(20m)
    pass = send("a", "credit p add=1\n")
    expect second_in(pass, "rise") < start < second_in(pass, "set") < Clock.now().seconds()
  })
}

test "clients that ask with and without ongoing at once each get their own answers" {
  with_server(() => {
    answers = simulate(only: [], () => tasks.map_index(3, i => {
      call = ongoing(passes("p", 1, mid_pass), if i == 1 { "no" } else { "yes" })
      send("client-{i}", iss + home + call + point())
    }))

    expect answers.all(answer => answer.contains(pointing))
    expect answers.map(answer => lines_of("pass", answer))
      == [[first_pass], [second_pass], [first_pass]]
  })
}
