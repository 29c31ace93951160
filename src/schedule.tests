import ./job
import ./samples { described, epoch, open, station_at, stream_call }

const mid_pass = epoch + 9 * 3600 + 35 * 60  // The ISS is up at home.

test "streams take turns in order, past one without credit and one that's canceled" {
  now = Clock.monotonic()
  var session = described(), order = ""
  for name in ["a", "b", "c", "d", "e"] {
    open(edit session, name, :home, if name == "c" { 0 } else { 3 }, mid_pass)
  }

  _ = session.handle(:command("a", :cancel))
  while session.schedule.start_turn(now) is some(search) {
    if session.schedule.turn is :taken(name) { order += name }
    _ = session.schedule.finish_turn(job.after_turn(search), now)
  }

  expect order == "bdebdebde"
}

test "a notice can be had at any time, for a stream that has credit and somewhere to go" {
  var session = described()
  _ = session.handle(:command("all", :station(station_at(52.0, -1.0, [(0.0, -90.0)]))))
  open(edit session, "a", :home, 0, mid_pass)
  _ = session.handle(:command("b", stream_call("iss", :one("all"), utc.last_second, 1, true)))
  expect session.schedule.notice() is none

  _ = session.handle(:command("c", stream_call("iss", :one("home"), mid_pass, 1, true)))
  expect session.schedule.notice()?.line()
    == "progress c searched=2027-01-09T09:35:01Z visible=yes resume=2027-01-09T09:35:00Z\n"
}

test "a notice that comes straight after a pass says that the satellite has set" {
  now = Clock.monotonic()
  var session = described()
  _ = session.handle(:command("a", stream_call("iss", :one("home"), mid_pass, 2, true)))
  search = session.schedule.start_turn(now) else panic("no turn")
  [:pass(_, pass)] = session.schedule.finish_turn(job.after_turn(search), now) else panic("no pass")
  expect session.schedule.notice() is some(:progress(_, notice))
    and not notice.is_visible
    and notice.resume > pass.set
}
