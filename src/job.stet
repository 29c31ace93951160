// Some of a connection's turns, which are taken together. A pass can take less time to find than a
// search takes to reach another thread, so sending turns there one by one would slow a stream down.
// The top of searcher.stet follows a job there and back.
import ./reply { Reply }
import ./schedule { Schedule }
import ./search { Search }

// A turn takes about a millisecond at most, so searches share the threads finely, and little work
// is wasted by a cancel.
const effort_per_turn = 5000

// This bounds a job's memory, and how long the main thread spends on its results.
const max_turns = 32

// `search` is that of the turn which has been started. The turns after it are only a forecast.
pub type Job { search: Search, forecast: Schedule }

// What one turn made of a search.
pub type Outcome { before: Search, after: Search }

// Starts the schedule's next turn, if one is due. Hand the job's outcomes to `apply`.
pub fn start(edit schedule: Schedule, now: MonotonicTime) -> Job? {
  search = try schedule.start_turn(now)
  Job { search, forecast: schedule.forecast(max_turns - 1, now) }
}

// Takes the first turn, and then more for as long as each finds a pass and `time` isn't up.
pub fn Job.run(self, time: Duration) -> List<Outcome> {
  began = Clock.monotonic()
  var outcomes = List<Outcome>(), forecast = @forecast, before = @search
  loop {
    after = after_turn(before)
    outcomes.push(Outcome { before, after })
    if outcomes.size == max_turns or Clock.monotonic() - began >= time { return outcomes }
    if forecast.finish_turn(after, began) is not [:pass(_, _) | :window(_, _)] { return outcomes }

    before = forecast.start_turn(began) else return outcomes
  }
}

pub fn after_turn(search: Search) -> Search {
  claim result.has_goal_of(search)

  var advanced = search
  advanced.advance(effort_per_turn)
  advanced
}

// Takes the job's turns again in the real schedule, with their searching already done. Commands may
// have changed the streams since the job began. So an outcome after the first is used only if its
// search is the very one that's next in the queue, and the rest are dropped if it isn't.
pub fn apply(
  edit schedule: Schedule,
  take outcomes: List<Outcome>,
  now: MonotonicTime,
) -> List<Reply> {
  var replies = List<Reply>()
  for i, outcome in take outcomes {
    if i > 0 and not schedule.start_turn_of(outcome.before, now) { break }
    replies.append(schedule.finish_turn(outcome.after, now))
  }

  replies
}
