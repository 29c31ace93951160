// How long a client may go without sending, or without reading.
import server/scenarios { wait, write_bytes }
import ../main { lines_of, receive, send, with_server }
import ./fixtures { home, iss, iss_line_1, passes, point, pointing, pole, tle_iss }

with scenarios

// Sends each text after nearly as long a silence as is allowed, and then checks that the connection
// ends within half a second of when it should. Returns the answers to the texts.
fn check_silences(texts: [Text]) -> Text {
  var answers = ""
  with_server(() => {
    var allowed = 1m, has_stream = false, spoke_at = Clock.monotonic()
    expect receive("a") == ""
    for text in texts {
      wait_until(spoke_at + if has_stream { 5h } else { allowed - 500ms })
      spoke_at = Clock.monotonic()
      answer = send("a", text)
      expect not answer.contains("bye")
      if not lines_of("ok", answer).is_empty() { allowed = 1h }
      if not lines_of("open", answer).is_empty() { has_stream = true }
      if not lines_of("end", answer).is_empty() { has_stream = false }
      answers += answer
    }

    // Each of these listens for a second.
    wait_until(spoke_at + allowed - 1500ms)
    expect receive("a") == ""
    expect receive("a") == if has_stream { "" } else { "bye idle\n" }
  })

  answers
}

fn wait_until(end: MonotonicTime) { wait(end - Clock.monotonic()) }

type Deed = satellite | set | station | bad_station | bad_set | open | cancel | blank

fn Deed.line(self) -> Text {
  match self {
    :satellite => iss
    :set => tle_iss
    :station => home
    :bad_station => "station x latitude=91 longitude=0\n"
    :bad_set => "tle iss {iss_line_1}\n"
    :open => passes("p", 0)
    :cancel => "cancel p\n"
    :blank => "\n"
  }
}

test "a client may be silent for a minute, an hour with a description, and always with a stream" (
  deeds: List<Deed>,
) {
  _ = check_silences(deeds.map(deed => deed.line()))
}

test "any one description earns the hour, and a refused one doesn't" {
  deeds: List<Deed> = each([], [each(Deed.all)], [:station, :set, :open, :blank, :cancel, :blank])
  _ = check_silences(deeds.map(deed => deed.line()))
}

test "a blank line starts the wait again, and gets no answer" {
  expect check_silences(["\n", "\n"]) == ""
  expect check_silences([iss + home, "\n", "\n", "\n", point()]) == "ok iss\nok home\n" + pointing
}

test "a client may be silent for just as long in the middle of a command" {
  (half, rest) = (point()[..20], point()[20..])
  expect check_silences(["\n", half]) == ""
  expect check_silences([home + half]) == "ok home\n"
  expect check_silences([iss + home + passes("p", 0) + half, rest]).ends_with(pointing)
}

test "a pause of nearly an hour doesn't lose a file of sets" {
  sets = List.filled_by(120, i => tle_iss.replace("iss", "s{i}"))
  answers = check_silences([sets.join("") + iss + home + pole, point()])
  expect answers.count("ok ") == 123 and answers.ends_with(pointing)
}

test "the hour of silence starts again when the last stream is canceled" {
  expect check_silences([iss + home + passes("p", 0), "cancel p\n"]).ends_with("end p canceled\n")
}

test "a client that leaves its output unread for a minute is disconnected" {
  with_server(() => {
    _ = send("a", iss + home + passes("p", 0))
    (pause, is_closed) = each((58s, false), (62s, true))
    _ = write_bytes("a", "credit p add=2000\n", 0s)
    wait(pause)
    expect write_bytes("a", "", 1s).is_closed() == is_closed
  })
}
