// Does every connection's searching on helper threads, a little at a time. The thread that reads
// and answers commands doesn't search, which is how pointing calls get ahead of every search.
// `cores.compute` can't be used for this, since it runs short work on the calling thread.
import cores
import semaphore { Semaphore }
import tasks
import server/mailbox { Mailbox }
import ./job { Job, Outcome }

// How long a job may go on starting turns. Long jobs lose less time on their way between the
// threads, but they would keep other connections waiting.
const time_when_alone = 2ms
const time_among_others = 100us

// This keeps the helpers supplied with work while the main thread is busy with something else.
const permits_per_helper = 8

// All connections wait in one line for the right to send work to the helpers.
pub shared port Turns = Semaphore

pub fn new_turns() -> Semaphore { Semaphore.new(max(permits_per_helper * helper_count(), 1)) }

// Results go back to their connections one at a time, however many helpers there are.
pub shared port Deliveries = Semaphore

pub fn new_deliveries() -> Semaphore { Semaphore.new(1) }

// A request is a job and its time. The reply is none if the job panicked.
pub locked port Inbox = Mailbox<(Job, Duration), List<Outcome>?>

locked port Helpers = cores.Crew<Int>

// Leaves a core free for answering commands.
fn helper_count() -> Int { cores.count() - 1 }

pub fn has_one_core() -> Bool { cores.count() == 1 }

// Has the helpers do what's sent to `Inbox`, for as long as `body` runs.
pub fn with_helpers(body: concurrent fn()) {
  with Helpers = cores.Crew<Int>.new() {
    cores.with_threads(
      Helpers,
      () => {
        for number in 0..helper_count() {
          if not Helpers.start(number) { panic("the system refused a thread for searching") }
        }

        body()
        Inbox.close()
      },
      _ => help(),
    )
  }
}

fn help() {
  while mailbox.receive(Inbox) is some((ticket, (work, time))) {
    Inbox.reply(ticket, tasks.isolated(() => work.run(time)) catch _ { none })
  }
}

// Each connection has its own, through which its two tasks pass one job back and forth.
pub shared port Handoff = Desk { submit, take_submitted, finish, is_finished, take_finished }

// `changed` is woken when a job is submitted or finished.
pub type Desk { changed: tasks.Notify, submitted: Job? = none, finished: List<Outcome>? = none }

pub fn Desk.new(changed: tasks.Notify) -> Desk { Desk { changed } }

pub fn Desk.submit(edit self, take work: Job) {
  @submitted = work
  @changed.wake_all()
}

pub fn Desk.take_submitted(edit self) -> Job? { @submitted.take() }

pub fn Desk.finish(edit self, take outcomes: List<Outcome>) {
  @finished = outcomes
  @changed.wake_all()
}

pub fn Desk.is_finished(self) -> Bool { @finished is not none }

pub fn Desk.take_finished(edit self) -> List<Outcome>? { @finished.take() }

// Has each submitted job done, until the connection ends.
pub fn run(changed: tasks.Notify) {
  while changed.wait_for_item(() => Handoff.take_submitted()) is :ok(work) {
    time = if Turns.is_idle() { time_when_alone } else { time_among_others }
    semaphore.with_permit(Turns, () => deliver(get_done(work, time))) catch _ {
      return  // It fails only if this task is canceled, or the helpers have stopped.
    }
  }
}

pub fn get_done(work: Job, time: Duration) -> List<Outcome> {
  // A helper would have to share that core, and the system would let it run for longer than this.
  if has_one_core() { return work.run(time_among_others) }
  mailbox.call(Inbox, (work, time), is_read_only: true) else panic("a search panicked")
}

fn deliver(outcomes: List<Outcome>) {
  semaphore.with_permit(Deliveries, () => {
    Handoff.finish(outcomes)

    // Commands are read during this wait. Without it, one result could follow another while they
    // sat unread. A sleep of 0s isn't enough, as it lets only a few connections go first.
    _ = tasks.sleep(1us)
  })
}
