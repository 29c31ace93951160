// A connection's open streams, and whose turn it is to search. Nothing here waits.
part schedule_terms

import ./reply { Reply }
import ./search { Search }
import ./stream { Credit, Stream }
import ./target { Target }
import ./utc { Second }

pub const max_streams = 256

// Whose search is being advanced. A turn is abandoned if its stream is canceled meanwhile, so that
// its result can't go to a new stream of the same name.
type Turn = free | taken(name: Text) | abandoned

pub type Schedule {
  pub readonly streams: Map<Text, Stream> = Map(),
  queue: Deque<Text> = Deque(),  // the streams' names, in the order of their next turns
  turn: Turn = :free,
}
  claim @streams.size <= max_streams
  claim if @turn is :taken(name) { @streams.has(name) and @streams[name].credit > 0 }

  // Every open stream is in the queue, and nothing else is.
  claim every name: Text { @queue.items().has(name) == @streams.has(name) }

pub fn Schedule.new() -> Schedule { Schedule {} }

pub fn Schedule.has_streams(self) -> Bool { not @streams.is_empty() }

pub fn Schedule.has_credit(self) -> Bool { @streams.any((_, opened) => opened.credit > 0) }

pub fn Schedule.open(edit self, name: Str, take opened: Stream) {
  proved require not @streams.has(name) and @streams.size < max_streams

  @streams[name] = opened
  @queue.push_back(name)
}

// Returns false, and grants nothing, if the stream would have too much credit.
pub fn Schedule.grant(edit self, name: Str, more: Credit) -> Bool {
  proved require @streams.has(name)

  @streams[name].grant(more)
}

pub fn Schedule.close(edit self, name: Str) {
  @streams.swap_remove(name)
  @queue.retain(other => other != name)
  if @turn is :taken(holder) and holder == name { @turn = :abandoned }
}

// Returns a copy of the search that should be advanced next, or none if one already is or no
// stream wants work. Hand it back to `finish_turn`.
pub fn Schedule.start_turn(edit self, now: MonotonicTime) -> Search? {
  claim identical(@streams, old @streams)

  // The search is that of the stream which will be given its result.
  claim match result {
    some(search) =>
      old @turn is :free and @turn is :taken(name) and identical(search, @streams[name].search)
    none => @turn == old @turn
  }

  // The turn goes to the first stream in the queue that wants one, which then goes to the back.
  claim if old @turn is :free {
    match @turn {
      :taken(name) => any at in 0..old @queue.size {
        (old @queue).items()[at] == name
          and (every earlier in 0..at { not @wants_turn((old @queue).items()[earlier], now) })
          and @queue.items() == (old @queue).items()[at + 1..] + (old @queue).items()[..at + 1]
      }
      else => every name: Text { not @wants_turn(name, now) }
    }
  }

  at = try @find_next(now)
  search = @streams[@queue[at]].search
  @give_turn(at)
  search
}

// Starts the next turn only if it would be given exactly this search. Returns whether it did.
pub fn Schedule.start_turn_of(edit self, search: Search, now: MonotonicTime) -> Bool {
  claim identical(@streams, old @streams)
  claim if result { @turn is :taken(name) and @streams[name].search == search }

  at = @find_next(now) else return false
  if @streams[@queue[at]].search != search { return false }
  @give_turn(at)
  true
}

// Returns the place in the queue of the stream that gets the next turn, if one can start now.
fn Schedule.find_next(self, now: MonotonicTime) -> Size? {
  if @turn is not :free { return none }
  for at, name in @queue {
    if @streams[name].is_ready(now) { return at }
  }

  none
}

// The stream goes to the back of the queue, behind those that were passed over.
fn Schedule.give_turn(edit self, at: Size) {
  proved require at < @queue.size and @streams[@queue[at]].credit > 0

  @turn = :taken(@queue[at])
  spec before = @queue.items()
  for moved in 0..at + 1 {
    invariant @queue.items() == before[moved..] + before[..moved]

    @queue.push_back(@queue.pop_front() else panic("the queue keeps its size"))
  }
}

// A job takes several turns on another thread, where it can't ask this schedule whose turn is next.
// So it takes this small copy along, which has only the stream whose turn it is and the next
// `count` that are ready. If no turn has been started, it's empty.
pub fn Schedule.forecast(self, count: Size, now: MonotonicTime) -> Schedule {
  proved require count < max_streams

  :taken(holder) = @turn else return Schedule()
  var streams = Map<Text, Stream>(), queue = Deque<Text>()
  for name in @queue {
    invariant streams.size <= queue.size <= count

    if queue.size == count { break }
    if name != holder and @streams[name].is_ready(now) {
      streams[name] = @streams[name]
      queue.push_back(name)
    }
  }

  streams[holder] = @streams[holder]
  queue.push_back(holder)
  Schedule { streams, queue, turn: @turn }
}

// Returns how long it is until `start_turn` has something to do, if nothing else happens.
pub fn Schedule.time_to_turn(self, now: MonotonicTime) -> Duration {
  // A connection never sleeps past a stream's turn.
  claim if @turn is :free {
    every _, waiting in @streams { result <= waiting.time_to_turn(now) }
  }

  if @turn is not :free { return forever }
  @streams.map((_, waiting) => waiting.time_to_turn(now)).min() else forever
}

// Returns the lines for the client, of which there are two at the end of a span.
pub fn Schedule.finish_turn(edit self, take advanced: Search, now: MonotonicTime) -> List<Reply> {
  claim @turn is :free

  // Only the stream whose turn it was is spoken of or changed, and it's open.
  claim if old @turn is :taken(name) {
    (old @streams).has(name)
      and old advanced.target == (old @streams)[name].search.target
      and is_told_truly(name, old advanced.target, (old @streams)[name], @streams.get(name), result)
      and differ_only_at(name, @streams, old @streams)
  } else {
    result.is_empty() and identical(@streams, old @streams)
  }

  :taken(name) = replace(edit @turn, :free) else return []
  edit holder = @streams.get(name) else panic("closing a stream abandons its turn")

  // allow(slow-guard): comparing two skylines costs far less than the turn did
  report = holder.report(advanced, now) else return []
  match report {
    :found(pass) => match holder.search.target {
      :one(_) => [:pass(name, pass)]
      :both(_, _) => [:window(name, pass)]
    }
    :progress(progress) => [:progress(name, progress)]
    :out_of_time => {
      @close(name)
      [:ended(name, :out_of_time)]
    }
    :out_of_span(last) => {
      @close(name)
      [:progress(name, last), :ended(name, :out_of_span)]
    }
  }
}

// Returns a progress notice for a stream with credit, without waiting for it to search any further.
// There's none for a stream whose next turn will end it.
pub fn Schedule.notice(self) -> Reply? {
  claim match result {
    some(:progress(name, progress)) => @streams.get(name) is some(opened)
      and opened.credit > 0
      and search.is_resume_point(
        opened.search.target, opened.search.from, opened.search.ongoing, progress.resume,
      )
    some(_) => false
    none => every _, opened in @streams { opened.credit == 0 or opened.search.is_at_end() }
  }

  for name, opened in @streams {
    if opened.credit > 0 and not opened.search.is_at_end() {
      return :progress(name, opened.search.progress())
    }
  }

  none
}
