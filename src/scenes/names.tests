// Whose a name is, what it means once it has been described again, and how many there may be.
import server/scenarios
import ../main { send, with_server }
import ./fixtures { first_pass, home, iss, iss_span, passes, point, pointing, tle_iss }

with scenarios

test "one client's satellites and stations aren't another's" {
  with_server(() => {
    _ = send("a", iss + home)
    expect send("b", point())
      == "error aim unknown_satellite iss hasn't been described on this connection\n"
    expect send("b", iss + point()).starts_with("ok iss\nerror aim unknown_station home ")
  })
}

test "describing a name again changes later calls, and each kind has its own names" {
  with_server(() => {
    _ = send("a", iss.replace("node=200", "node=20") + home.replace("latitude=52", "latitude=5"))
    expect send("a", iss + home + point()) == "ok iss\nok home\n" + pointing

    answer = send("a", "station iss latitude=0 longitude=0\n" + passes("home", 0) + point())
    expect answer == "ok iss\nopen home resume=2027-01-09T00:00:00Z\n" + pointing
  })
}

test "a stream keeps the satellite that it was opened with, and its name" {
  with_server(() => {
    _ = send("a", iss + home + passes("p", 0) + iss.replace("node=200", "node=20"))
    expect send("a", passes("p", 5)) == "error p name_in_use p is already open\n"
    expect send("a", "credit p add=1\n").lines() == [first_pass]
  })
}

test "a stream keeps the station that it was opened with, and a skyline of one point is flat" {
  with_server(() => {
    _ = send("a", iss + home)
    from = "2027-01-09T09:00:00Z"
    expect send("a", passes("p", 0, from)) == "open p resume={from}\n"
    expect send("a", "station home latitude=41.9 longitude=12.5 skyline=123:10\n") == "ok home\n"
    expect send("a", "credit p add=1\n").lines() == [first_pass]
    expect send("a", passes("q", 1, from)).lines() == [
      "open q resume={from}",
      "pass q rise=2027-01-09T09:33:05Z peak=2027-01-09T09:35:51Z set=2027-01-09T09:38:39Z "
        + "elevation=23.37 resume=2027-01-09T09:38:40Z",
    ]
  })
}

test "a connection may have 256 stations, and can still replace one" {
  with_server(() => {
    lines = List.filled_by(256, i => "station s{i} latitude=0 longitude=0\n")
    expect send("a", lines.join("")).count("ok ") == 256
    expect send("a", home) == "error home too_many a connection may have 256 stations\n"
    expect send("a", lines[7]) == "ok s7\n"
    expect send("b", home) == "ok home\n"
  })
}

test "sets and other satellites share their names and their limit" {
  with_server(() => {
    lines =
      List.filled_by(256, i => (if i % 2 == 0 { iss } else { tle_iss }).replace("iss", "s{i}"))
    expect send("a", lines.join("")).count("ok ") == 256
    expect send("a", tle_iss) == "error iss too_many a connection may have 256 satellites\n"
    expect send("a", tle_iss.replace("iss", "s0")) == "ok s0 {iss_span}\n"
  })
}
