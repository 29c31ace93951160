import ./samples { epoch, iss, station_at }
import ./session { Session }

with Turns = new_turns(), Deliveries = new_deliveries(), Inbox = mailbox.new()

fn job_on(day: Int) -> Job {
  var session = Session()
  _ = session.handle(:command("iss", :satellite(iss())))
  _ = session.handle(:command("home", :station(station_at(52.0, -1.0))))
  _ = session.handle(:command("p", :passes("iss", "home", epoch + day * 86_400, 2, false)))
  job.start(edit session, Clock.monotonic()) else panic("no turn")
}

test "helpers leave a core free for commands" {
  (count, helpers) = each((1, 0), (2, 1), (4, 3))
  cores.at_most(count)
  expect helper_count() == helpers and has_one_core() == (helpers == 0)
}

test "jobs that are sent at once each get their own outcomes, on any number of cores" {
  cores.at_most(each(1, 2, 4))
  with_helpers(() => {
    outcomes = simulate(only: [], () => tasks.map_index(5, day => get_done(job_on(day), 1s)))
    expect outcomes == List.filled_by(5, day => job_on(day).run(1s))
  })
}
