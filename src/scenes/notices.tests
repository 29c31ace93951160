// The progress notices of a stream that has found nothing yet.
import server/scenarios
import ../main { field, lines_of, second_in, send, send_and_listen, with_server }
import ./fixtures { clear_home, fixed, home, hopeless, iss, passes, pole, slow }

with scenarios

test "a satellite that never rises gives a few notices a second, until it's canceled" {
  with_server(() => {
    _ = send("a", iss + pole)
    notices = send_and_listen("a", hopeless, 900ms).lines()[1..]
    expect notices.size == 4
    expect notices[0]
      == "progress h searched=2027-03-24T01:46:40Z visible=no resume=2027-03-24T01:46:40Z"
    for i in 1..4 {
      expect second_in(notices[i - 1], "resume") < second_in(notices[i], "resume")
    }

    expect send_and_listen("a", "cancel h\n", 5s) == "end h canceled\n"
  })
}

test "a search for windows that finds none gives notices too, until it's canceled" {
  with_server(() => {
    _ = send("a", iss + clear_home + "station far latitude=-35 longitude=150\n")
    call = "windows w satellite=iss stations=home,far from=2027-01-09T00:00:00Z credit=1\n"
    notices = send_and_listen("a", call, 900ms).lines()[1..]
    expect notices.size == 4 and notices.all(line => line.starts_with("progress w "))
    for i in 1..4 {
      expect second_in(notices[i - 1], "resume") < second_in(notices[i], "resume")
    }

    expect send_and_listen("a", "cancel w\n", 5s) == "end w canceled\n"
  })
}

test "a satellite that never sets gives notices that say so" {
  with_server(() => {
    answer = send("a", fixed + home + passes("p", 1, satellite: "fixed"))
    expect lines_of("progress", answer).map(line => field(line, "visible")) == ["yes"]
  })
}

test "resuming from a notice in the middle of a long pass doesn't lose the pass" {
  with_server(() => {
    whole = send_and_listen("a", slow + clear_home + passes("p", 1, satellite: "slow"), 2s)
    notice = lines_of("progress", whole)[0]
    expect notice
      == "progress p searched=2027-01-11T00:55:28Z visible=yes resume=2027-01-09T22:12:53Z"

    call = passes("p", 1, field(notice, "resume"), satellite: "slow")
    resumed = send_and_listen("b", slow + clear_home + call, 2s)
    expect lines_of("pass", resumed).map(line => field(line, "rise")) == ["2027-01-09T22:12:53Z"]
    expect lines_of("pass", resumed) == lines_of("pass", whole)
  })
}
