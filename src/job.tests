import cores
import sim
import tasks
import server/mailbox
import ./samples { Site, described, open }
import ./searcher { HelperInbox }
import ./session { Session }

type Name = a | b | c
type Few = Int where 0 <= it <= 3
type Order = open(Name, Site, Few) | grant(Name, Few) | cancel(Name)

fn obey(edit session: Session, orders: [Order]) {
  for order in orders {
    match order {
      :open(name, site, credit) => open(edit session, name.name, site, credit)
      :grant(name, more) => { _ = session.handle(:command(name.name, :credit(more))) }
      :cancel(name) => { _ = session.handle(:command(name.name, :cancel)) }
    }
  }
}

// Takes turns one by one, until every stream is resting or out of credit.
fn single_turns(edit session: Session) -> List<Reply> {
  now = Clock.monotonic()
  var replies = List<Reply>()
  while session.schedule.start_turn(now) is some(search) {
    replies.append(session.schedule.finish_turn(after_turn(search), now))
  }

  replies
}

fn check_job(earlier: [Order], meanwhile: [Order]) {
  now = Clock.monotonic()
  var session = described()
  obey(edit session, earlier)
  job = start(edit session.schedule, now) else return
  obey(edit session, meanwhile)

  var plain = copy session
  first = plain.schedule.finish_turn(after_turn(job.search), now)
  expected = first + single_turns(edit plain)

  outcomes = job.run(forever)
  replies = apply(edit session.schedule, outcomes, now)
  if meanwhile.is_empty() { expect replies.size >= outcomes.size - 1 }
  expect replies + single_turns(edit session) == expected
}

test "a job does what single turns would, whatever commands come while it's away" (
  earlier: List<Order>,
  meanwhile: List<Order>,
) {
  check_job(earlier, meanwhile)
}

test "a job's later turns don't go to a stream that was canceled, replaced or overtaken" {
  meanwhile: List<Order> = each(
    [],
    [:cancel(:a)],
    [:cancel(:c)],
    [:cancel(:a), :open(:a, :club, 3)],
    [:cancel(:c), :open(:c, :club, 0)],
    [:grant(:b, 1)],
  )
  check_job([:open(:a, :home, 3), :open(:b, :club, 0), :open(:c, :club, 2)], meanwhile)
}

test "a job goes on while it finds passes, within its credit, its time and its size" {
  (streams, site, credit, time, count) = each(
    (1, Site.home, 5, forever, 5),
    (3, Site.home, 2, forever, 6),
    (1, Site.home, 5, 0s, 1),
    (2, Site.pole, 5, forever, 0),
    (1, Site.home, 99, forever, 32),
    (256, Site.home, 99, forever, 32),
  )
  now = Clock.monotonic()
  var session = described()
  for i in 0..streams { open(edit session, "{i}", site, credit) }
  outcomes = (start(edit session.schedule, now) else panic("no turn")).run(time)
  expect outcomes.size == max(count, 1)
    and apply(edit session.schedule, outcomes, now).size == count
}

test "a panic on a helper ends only the task that sent the job" with HelperInbox = mailbox.new() {
  var sessions = [described(), described()]
  open(edit sessions[0], "a", :home, 2)
  open(edit sessions[1], "a", :club, 2)
  jobs = sessions.map(session => {
    var started = session
    start(edit started.schedule, Clock.monotonic()) else panic("no turn")
  })

  // A stream panics if it's given another's search.
  broken = Job { ..jobs[0], search: jobs[1].search }
  sim.allow_panics(2)
  cores.at_most(2)
  searcher.with_helpers(() => {
    expect [broken, jobs[0]].map(
      job => tasks.isolated(() => searcher.run_job(job, forever).size) catch _ { 0 }
    ) == [0, 2]
  })
}
