// Does every connection's searching on helper threads, a little at a time. The thread that reads
// and answers commands doesn't search, which is how pointing calls get ahead of every search.
// `cores.compute` can't be used for this, since it runs short work on the calling thread.
//
// A connection has two tasks on the main thread: one that talks to the client (talk.stet), and a
// courier. It has at most one job away at a time, and this is that job's trip:
// 1. The talking task has `job.start` copy the next stream's search out of its Schedule, and puts
//    the job on the connection's `CourierTray`. Then it goes back to answering commands.
// 2. The courier takes the job, and waits for one of the `JobPermits`.
// 3. It sends the job to the `HelperInbox`. A helper calls `Job.run`, and replies with the outcome
//    of each turn that it took. With only one core there are no helpers, so the courier runs it.
// 4. The courier waits for the `ReturnPermit`, and puts the outcomes on the tray.
// 5. The talking task takes them, has `job.apply` hand each search back to its stream, and sends
//    the client whatever the streams report.
import cores
import semaphore { Semaphore }
import tasks
import server/mailbox { Mailbox }
import ./job { Job, Outcome }

// How long a job may go on starting turns. Long jobs lose less time on their way between the
// threads, but they would keep other connections waiting.
const time_when_alone = 2ms
const time_among_others = 100us

// This keeps the helpers supplied with work while the main thread is busy with something else.
const permits_per_helper = 8

// All the couriers wait in one queue for these. A job keeps its permit until it's back on its tray.
pub shared port JobPermits = Semaphore

pub fn new_job_permits() -> Semaphore { Semaphore.new(max(permits_per_helper * helper_count(), 1)) }

// Outcomes go back to their connections one at a time, however many helpers there are.
pub shared port ReturnPermit = Semaphore

pub fn new_return_permit() -> Semaphore { Semaphore.new(1) }

// A request is a job and its time. The reply is none if the job panicked.
pub locked port HelperInbox = Mailbox<(Job, Duration), List<Outcome>?>

locked port Helpers = cores.Crew<Int>

// Leaves a core free for answering commands.
fn helper_count() -> Int { cores.count() - 1 }

pub fn has_one_core() -> Bool { cores.count() == 1 }

// Has the helpers do what's sent to `HelperInbox`, for as long as `body` runs.
pub fn with_helpers(body: concurrent fn()) {
  with Helpers = cores.Crew<Int>.new() {
    cores.with_threads(
      Helpers,
      () => {
        for number in 0..helper_count() {
          if not Helpers.start(number) { panic("the system refused a thread for searching") }
        }

        body()
        HelperInbox.close()
      },
      _ => help(),
    )
  }
}

fn help() {
  while mailbox.receive(HelperInbox) is some((ticket, (work, time))) {
    HelperInbox.reply(ticket, tasks.isolated(() => work.run(time)) catch _ { none })
  }
}

// Each connection has its own. A job goes out through it, and its outcomes come back.
pub shared port CourierTray = Tray {
  signal,
  put_job,
  take_job,
  put_outcomes,
  has_outcomes,
  take_outcomes,
}

pub type Tray { changed: tasks.Notify, outgoing: Job? = none, returned: List<Outcome>? = none }

pub fn Tray.new() -> Tray { Tray { changed: tasks.Notify.new() } }

// Returns what to wait on for a job or its outcomes.
pub fn Tray.signal(self) -> tasks.Notify { @changed }

pub fn Tray.put_job(edit self, take work: Job) {
  @outgoing = work
  @changed.wake_all()
}

pub fn Tray.take_job(edit self) -> Job? { @outgoing.take() }

pub fn Tray.put_outcomes(edit self, take outcomes: List<Outcome>) {
  @returned = outcomes
  @changed.wake_all()
}

pub fn Tray.has_outcomes(self) -> Bool { @returned is not none }

pub fn Tray.take_outcomes(edit self) -> List<Outcome>? { @returned.take() }

// Takes each job on its trip, until the connection ends.
pub fn run_courier() {
  while CourierTray.signal().wait_for_item(() => CourierTray.take_job()) is :ok(work) {
    time = time_for_job()
    semaphore.with_permit(JobPermits, () => bring_back(run_job(work, time))) catch _ {
      return  // It fails only if this task is canceled, or the helpers have stopped.
    }
  }
}

// On one core, a job keeps commands waiting even when it's the only one.
fn time_for_job() -> Duration {
  if JobPermits.is_idle() and not has_one_core() { time_when_alone } else { time_among_others }
}

pub fn run_job(work: Job, time: Duration) -> List<Outcome> {
  // A helper would have to share that core, and the system would let it run for longer than this.
  if has_one_core() { return work.run(time) }
  mailbox.call(HelperInbox, (work, time), is_read_only: true) else panic("a search panicked")
}

fn bring_back(outcomes: List<Outcome>) {
  semaphore.with_permit(ReturnPermit, () => {
    CourierTray.put_outcomes(outcomes)

    // Commands are read during this wait. Without it, one result could follow another while they
    // sat unread. A sleep of 0s isn't enough, as it lets only a few connections go first.
    _ = tasks.sleep(1us)
  })
}
