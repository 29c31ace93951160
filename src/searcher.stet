// Does a connection's searching on helper threads, one short turn at a time. The task that reads
// and answers commands never searches, which is how pointing calls get ahead of every search.
import cores
import semaphore { Semaphore }
import tasks
import ./search { Search }

// A turn takes about a millisecond, so searches share the threads finely, and little work is
// wasted by a cancel.
const effort_per_turn = 5000

// All connections wait in one line for the right to run a turn.
pub shared port Turns = Semaphore

// Leaves a core free for answering commands. If there's only one core, the turns have to run on it,
// one at a time, with commands answered in between.
pub fn new_turns() -> Semaphore { Semaphore.new(max(cores.count() - 1, 1)) }

pub fn has_one_core() -> Bool { cores.count() == 1 }

// Each connection has its own, through which its two tasks pass one search back and forth.
pub shared port Handoff = Desk { submit, take_submitted, finish, is_finished, take_finished }

// `changed` is woken when a search is submitted or finished.
pub type Desk { changed: tasks.Notify, submitted: Search? = none, finished: Search? = none }

pub fn Desk.new(changed: tasks.Notify) -> Desk { Desk { changed } }

pub fn Desk.submit(edit self, take search: Search) {
  @submitted = search
  @changed.wake_all()
}

pub fn Desk.take_submitted(edit self) -> Search? { @submitted.take() }

pub fn Desk.finish(edit self, take search: Search) {
  @finished = search
  @changed.wake_all()
}

pub fn Desk.is_finished(self) -> Bool { @finished is not none }

pub fn Desk.take_finished(edit self) -> Search? { @finished.take() }

// Gives each submitted search a turn, until the connection ends.
pub fn run(changed: tasks.Notify) {
  while changed.wait_for_item(() => Handoff.take_submitted()) is :ok(search) {
    advanced = semaphore.with_permit(Turns, () => take_turn(search)) catch _ {
      return  // It fails, or returns none, only if this task is canceled.
    }

    Handoff.finish(advanced else return)
  }
}

fn take_turn(search: Search) -> Search? {
  // With one processor, `compute` runs on this thread and a turn is too short to be paused. So
  // without this wait, one turn would follow another while commands sat unread. A sleep of 0s isn't
  // enough, as it lets only a few connections go first.
  if has_one_core() and tasks.sleep(1us) is not :woke { return none }
  cores.compute(() => after_turn(search))
}

pub fn after_turn(search: Search) -> Search {
  claim result.has_goal_of(search)

  var advanced = search
  advanced.advance(effort_per_turn)
  advanced
}
