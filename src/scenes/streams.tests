// Streams of passes and windows: their credit, resuming them, and how they end.
import server/scenarios { wait }
import ../main { field, lines_of, receive, send, with_server }
import ./fixtures {
  clear_club, clear_home, club, first_pass, home, hopeless, iss, passes, pole, second_pass,
}

with scenarios

test "passes arrive as credit is granted" {
  with_server(() => {
    _ = send("a", iss + home)
    expect send("a", passes("p", 0)) == "open p resume=2027-01-09T00:00:00Z\n"
    expect send("a", "credit p add=2\n").lines() == [first_pass, second_pass]

    wait(9m)
    expect receive("a") == ""
    expect send("a", "credit p add=1\n").lines().map(line => field(line, "rise"))
      == ["2027-01-09T12:43:01Z"]
    expect send("a", "cancel p\n") == "end p canceled\n"
    expect send("a", "credit p add=1\ncancel p\n")
      == "error p unknown_stream p isn't open\n".repeat(2)
  })
}

test "a stream may have a billion unspent credits" {
  with_server(() => {
    _ = send("a", iss + pole)
    answer = send("a", hopeless + "credit h add=999999999\ncredit h add=1\ncancel h\n")
    expect answer.lines()[1..]
      == ["error h too_many a stream may have 1000000000 credits", "end h canceled"]
  })
}

test "a stream that's resumed on a new connection carries on where it stopped" {
  with_server(() => {
    whole = lines_of("pass", send("a", iss + home + passes("p", 6)))
    var pieces = List<Text>(), resume = "2027-01-09T00:00:00Z"
    for count in [1, 3, 2] {
      pieces += lines_of("pass", send("b", iss + home + passes("p", count, resume)))
      resume = field(pieces[pieces.size - 1], "resume")
      scenarios.close("b")
    }

    expect whole.size == 6 and pieces == whole
  })
}

test "streams with the same start each get their own satellite's passes at their own station" {
  with_server(() => {
    _ = send("a", iss + iss.replace("iss", "twin").replace("node=200", "node=20"))
    _ = send("a", clear_home + clear_club)
    calls = [passes("p", 1), passes("q", 1, station: "club"), passes("r", 1, satellite: "twin")]
    together = lines_of("pass", simulate(only: [], () => send("a", calls.join(""))))
    _ = send("a", "cancel p\ncancel q\ncancel r\n")
    alone = calls.flat_map(call => lines_of("pass", send("a", call)))

    expect alone.size == 3 and together.sorted() == alone
    expect field(alone[0], "rise") == "2027-01-09T07:55:02Z"
    expect field(alone[1], "rise") == "2027-01-09T06:18:36Z"
  })
}

test "a shared window is where two stations' passes overlap, and can be resumed" {
  with_server(() => {
    at_home = send("a", iss + home + passes("p", 1)).lines()[3]
    at_club = send("a", club + passes("q", 1, "2027-01-09T09:00:00Z", station: "club")).lines()[2]

    call = "windows w satellite=iss stations=home,club"
    windows = lines_of("window", send("a", "{call} from=2027-01-09T00:00:00Z credit=3\n"))
    expect field(windows[0], "start") == field(at_club, "rise")
    expect field(windows[0], "end") == field(at_home, "set")

    resumed = send("a", "cancel w\n{call} from={field(windows[0], "resume")} credit=2\n")
    expect windows.size == 3 and lines_of("window", resumed) == windows[1..]
  })
}

test "a window peaks when the lower of the two elevations is highest" {
  with_server(() => {
    call = "windows w satellite=iss stations={each("home,club", "club,home")}"
    answer =
      send("a", iss + clear_home + clear_club + "{call} from=2027-01-09T00:00:00Z credit=1\n")
    [window] = lines_of("window", answer) else panic("{answer}")
    expect field(window, "start") == "2027-01-09T07:55:02Z"
    expect field(window, "peak") == "2027-01-09T07:58:48Z"
  })
}

test "a station shares its own passes with itself" {
  with_server(() => {
    _ = send("a", iss + home)
    call = "windows w satellite=iss stations=home,home from=2027-01-09T00:00:00Z credit=1\n"
    expect send("a", call).lines() == [
      "open w resume=2027-01-09T00:00:00Z",
      "window w start=2027-01-09T09:30:48Z peak=2027-01-09T09:34:41Z end=2027-01-09T09:36:28Z "
        + "elevation=30.18 resume=2027-01-09T09:36:29Z",
    ]
  })
}

test "a stream ends when the calendar does" {
  with_server(() => {
    answer = send("a", iss + home + passes("p", 99, "9999-12-31T00:00:00Z"))
    expect lines_of("pass", answer).size > 0 and answer.ends_with("end p out_of_time\n")
  })
}
