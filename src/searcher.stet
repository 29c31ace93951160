// Does every connection's searching on helper threads, a little at a time. The thread that reads
// and answers commands doesn't search, which is how pointing calls get ahead of every search.
// `cores.compute` can't be used for this, since it runs short work on the calling thread.
import cores
import semaphore { Semaphore }
import tasks
import server/mailbox { Mailbox }
import ./search { Search }

// A turn takes about a millisecond, so searches share the threads finely, and little work is
// wasted by a cancel.
const effort_per_turn = 5000

// This keeps the helpers supplied with work while the main thread is busy with something else.
const permits_per_helper = 8

// All connections wait in one line for the right to send work to the helpers.
pub shared port Turns = Semaphore

pub fn new_turns() -> Semaphore { Semaphore.new(max(permits_per_helper * helper_count(), 1)) }

// Results go back to their connections one at a time, however many helpers there are.
pub shared port Deliveries = Semaphore

pub fn new_deliveries() -> Semaphore { Semaphore.new(1) }

// The reply is none if the search panicked.
pub locked port Inbox = Mailbox<Search, Search?>

locked port Helpers = cores.Crew<Int>

// Leaves a core free for answering commands.
fn helper_count() -> Int { cores.count() - 1 }

pub fn has_one_core() -> Bool { cores.count() == 1 }

// Has the helpers do what's sent to `Inbox`, for as long as `body` runs.
pub fn with_helpers(body: concurrent fn()) {
  with Helpers = cores.Crew<Int>.new() {
    cores.with_threads(
      Helpers,
      () => {
        for number in 0..helper_count() {
          if not Helpers.start(number) { panic("the system refused a thread for searching") }
        }

        body()
        Inbox.close()
      },
      _ => help(),
    )
  }
}

fn help() {
  while mailbox.receive(Inbox) is some((ticket, search)) {
    Inbox.reply(ticket, tasks.isolated(() => after_turn(search)) catch _ { none })
  }
}

// Each connection has its own, through which its two tasks pass one search back and forth.
pub shared port Handoff = Desk { submit, take_submitted, finish, is_finished, take_finished }

// `changed` is woken when a search is submitted or finished.
pub type Desk { changed: tasks.Notify, submitted: Search? = none, finished: Search? = none }

pub fn Desk.new(changed: tasks.Notify) -> Desk { Desk { changed } }

pub fn Desk.submit(edit self, take search: Search) {
  @submitted = search
  @changed.wake_all()
}

pub fn Desk.take_submitted(edit self) -> Search? { @submitted.take() }

pub fn Desk.finish(edit self, take search: Search) {
  @finished = search
  @changed.wake_all()
}

pub fn Desk.is_finished(self) -> Bool { @finished is not none }

pub fn Desk.take_finished(edit self) -> Search? { @finished.take() }

// Gives each submitted search a turn, until the connection ends.
pub fn run(changed: tasks.Notify) {
  while changed.wait_for_item(() => Handoff.take_submitted()) is :ok(search) {
    semaphore.with_permit(Turns, () => deliver(take_turn(search))) catch _ {
      return  // It fails only if this task is canceled, or the helpers have stopped.
    }
  }
}

fn take_turn(search: Search) -> Search {
  // A helper would have to share that core, and the system would let it run for longer than this.
  if has_one_core() { return after_turn(search) }
  mailbox.call(Inbox, search, is_read_only: true) else panic("a search panicked")
}

fn deliver(advanced: Search) {
  semaphore.with_permit(Deliveries, () => {
    Handoff.finish(advanced)

    // Commands are read during this wait. Without it, one result could follow another while they
    // sat unread. A sleep of 0s isn't enough, as it lets only a few connections go first.
    _ = tasks.sleep(1us)
  })
}

pub fn after_turn(search: Search) -> Search {
  claim result.has_goal_of(search)

  var advanced = search
  advanced.advance(effort_per_turn)
  advanced
}
