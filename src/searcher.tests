import ./samples { described, epoch, open }

with JobPermits = new_job_permits(), ReturnPermit = new_return_permit(), HelperInbox = mailbox.new()

fn job_on(day: Int) -> Job {
  var session = described()
  open(edit session, "p", :home, 2, from: epoch + day * 86_400)
  job.start(edit session.schedule, Clock.monotonic()) else panic("no turn")
}

test "helpers leave a core free for commands" {
  (count, helpers) = each((1, 0), (2, 1), (4, 3))
  cores.at_most(count)
  expect helper_count() == helpers and has_one_core() == (helpers == 0)
}

test "a job gets the longer time only if it has the helpers to itself" {
  (count, alone) = each((1, time_among_others), (2, time_when_alone))
  cores.at_most(count)
  expect time_for_job() == alone
  expect semaphore.with_permit(JobPermits, () => time_for_job()) == time_among_others
}

test "jobs that are sent at once each get their own outcomes, on any number of cores" {
  cores.at_most(each(1, 2, 4))
  with_helpers(() => {
    outcomes = simulate(only: [], () => tasks.map_index(5, day => run_job(job_on(day), 1s)))
    expect outcomes == List.filled_by(5, day => job_on(day).run(1s))
  })
}
