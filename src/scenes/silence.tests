// How long a client may go without sending, or without reading.
import server/scenarios { wait, write_bytes }
import ../main { receive, send, with_server }
import ./fixtures { home, iss, iss_line_1, passes, point, pointing, pole, tle_iss }

with scenarios

type Deed = satellite | set | station | bad_station | bad_set | open | cancel | blank

fn Deed.line(self) -> Text {
  match self {
    :satellite => iss
    :set => tle_iss
    :station => home
    :bad_station => "station x latitude=91 longitude=0\n"
    :bad_set => "tle iss {iss_line_1}\n"
    :open => passes("p", 0)
    :cancel => "cancel p\n"
    :blank => "\n"
  }
}

// Before each line, the client is silent for nearly as long as it may be.
fn check_silences(deeds: [Deed]) {
  with_server(() => {
    var allowed = 1m, has_stream = false
    expect receive("a") == ""
    for deed in deeds {
      wait(if has_stream { 3h } else { allowed - 2s })
      answer = send("a", deed.line())
      expect not answer.contains("bye")
      if answer.starts_with("ok ") { allowed = 1h }
      if answer.starts_with("open ") { has_stream = true }
      if answer.starts_with("end ") { has_stream = false }
    }

    wait(allowed - 3s)
    expect receive("a") == ""
    wait(3s)
    expect receive("a") == if has_stream { "" } else { "bye idle\n" }
  })
}

test "a client may be silent for a minute, an hour with a description, and always with a stream" (
  deeds: List<Deed>,
) {
  check_silences(deeds)
}

test "any one description earns the hour, and a refused one doesn't" {
  check_silences(each([], [each(Deed.all)], [:station, :set, :open, :blank, :cancel, :blank]))
}

test "a client that has sent no command is disconnected after a minute of silence" {
  with_server(() => {
    expect send("a", "\n") == ""
    wait(58s)
    expect send("a", each("\n", point()[..20])) == ""
    wait(57s)  // Listening for an answer that doesn't come takes a second too.
    expect receive("a") == ""
    wait(2s)
    expect receive("a") == "bye idle\n"
  })
}

test "a silent client with a station is disconnected after an hour" {
  with_server(() => {
    expect send("a", home + each("", point()[..20])) == "ok home\n"
    wait(59m + 58s)
    expect receive("a") == ""
    wait(2s)
    expect receive("a") == "bye idle\n"
  })
}

test "a pause of 59 minutes doesn't lose a file of sets" {
  with_server(() => {
    sets = List.filled_by(120, i => tle_iss.replace("iss", "s{i}"))
    expect send("a", sets.join("") + iss + home + pole).count("ok ") == 123
    wait(59m)
    expect send("a", point()) == pointing
    wait(59m + 58s)
    expect receive("a") == ""
    wait(2s)
    expect receive("a") == "bye idle\n"
  })
}

test "a blank line keeps a connection open" {
  with_server(() => {
    _ = send("a", iss + home)
    for _ in 0..3 {
      wait(59m + 58s)
      expect send("a", "\n") == ""
    }

    expect send("a", point()) == pointing
  })
}

test "the hour of silence starts again when the last stream is canceled" {
  with_server(() => {
    _ = send("a", iss + home + passes("p", 0))
    wait(5h)
    expect send("a", "cancel p\n") == "end p canceled\n"
    wait(59m + 58s)
    expect receive("a") == ""
    wait(3s)
    expect receive("a") == "bye idle\n"
  })
}

test "a client with a stream may be silent in the middle of a command" {
  with_server(() => {
    _ = send("a", iss + home + passes("p", 0) + point()[..20])
    wait(5h)
    expect send("a", point()[20..]) == pointing
  })
}

test "a client that leaves its output unread for a minute is disconnected" {
  with_server(() => {
    _ = send("a", iss + home + passes("p", 0))
    (pause, is_closed) = each((58s, false), (62s, true))
    _ = write_bytes("a", "credit p add=2000\n", 0s)
    wait(pause)
    expect write_bytes("a", "", 1s).is_closed() == is_closed
  })
}
