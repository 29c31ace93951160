import sim
import tasks
import ./samples { epoch, iss, station_at }
import ./view { View }

fn iss_stream(credit: Credit) -> Stream {
  Stream(Search(:one(View { orbit: iss(), station: station_at(52.0, -1.0) }), epoch), credit)
}

// Works for as long as the stream wants, and returns how many passes it reported.
fn drain(edit stream: Stream) -> Int {
  now = Clock.monotonic()
  var count = 0
  while stream.is_ready(now) {
    var advanced = stream.search
    advanced.advance(500)
    if stream.report(advanced, now) is some(:found(_)) { count += 1 }
  }

  count
}

test "a stream reports one pass for each credit" {
  var stream = iss_stream(2)
  expect drain(edit stream) == 2
  expect stream.grant(0) and drain(edit stream) == 0
  expect stream.grant(1) and stream.grant(2) and drain(edit stream) == 3
}

test "credit over the limit is refused" {
  var stream = iss_stream(max_credit - 1)
  expect not stream.grant(2)
  expect stream.grant(1)
}

test "a notice in the middle of a pass resumes from its rise" {
  // The first pass rises at 09:29, and a turn this short covers about a minute.
  var stream = Stream(Search(iss_stream(0).search.target, epoch + 9 * 3600 + 15 * 60), 1)
  var reports = List<Report>()
  while stream.credit > 0 {
    var advanced = stream.search
    advanced.advance(1)
    if stream.report(advanced, Clock.monotonic()) is some(report) { reports.push(report) }
  }

  [:progress(progress), :found(pass)] = reports else panic("{reports}")
  expect progress.is_visible and progress.resume == pass.rise < progress.searched
}

test "a stream refuses to take back another stream's search" {
  at_club = Search(:one(View { orbit: iss(), station: station_at(41.9, 12.5) }), epoch)
  own = iss_stream(1).search
  (returned, is_taken) = each(
    (own, true),
    (at_club, false),
    (Search(own.target, epoch + 1), false),
    (Search(own.target, epoch, ongoing: true), false),
  )
  if not is_taken { sim.allow_panics(1) }
  now = Clock.monotonic()
  was_taken = tasks.isolated(() => {
    var stream = iss_stream(1)
    _ = stream.report(returned, now)
    true
  }) catch _ {
    false
  }

  expect was_taken == is_taken
}
