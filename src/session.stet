// What the server knows about one connection, and the rules for changing it. Nothing here waits.
import ./orbit { Orbit }
import ./reply { Refusal, Reply }
import ./request { Command, Request }
import ./search { Search }
import ./station { Station }
import ./stream { Stream }
import ./target { Target }
import ./view { View }

const max_names = 256  // of each kind

// Whose search is being advanced. A turn is abandoned if its stream is canceled meanwhile, so that
// its result can't go to a new stream of the same name.
type Turn = free | taken(name: Text) | abandoned

pub type Session {
  satellites: Map<Text, Orbit> = Map(),
  stations: Map<Text, Station> = Map(),
  streams: Map<Text, Stream> = Map(),
  line: Deque<Text> = Deque(),  // the streams' names, in the order of their next turns
  turn: Turn = :free,
}
  claim if @turn is :taken(name) { @streams.has(name) and @streams[name].credit > 0 }

pub fn Session.new() -> Session { Session {} }

pub fn Session.has_streams(self) -> Bool { not @streams.is_empty() }

pub fn Session.has_credit(self) -> Bool { @streams.any((_, opened) => opened.credit > 0) }

// Carries out a request at once, and returns its reply. A grant of credit has none.
pub fn Session.handle(edit self, take request: Request) -> Reply? {
  claim Search.advance never called

  // Whatever a stream is doing, a cancel closes it there and then.
  claim if old request is :command(name, :cancel) and (old @streams).has(name) {
    result is some(:ended(ended, :canceled)) and ended == name and not @streams.has(name)
  }

  match take request {
    :command(name, command) => @run(name, command) catch refusal { :refused(name, refusal) }
    :refused(name, refusal) => :refused(name, refusal)
  }
}

fn Session.run(edit self, name: Str, take command: Command) -> Reply? {
  match take command {
    :satellite(orbit) => {
      put_within_quota(edit @satellites, name, orbit, "satellites")
      :defined(name)
    }
    :station(station) => {
      put_within_quota(edit @stations, name, station, "stations")
      :defined(name)
    }
    :point(satellite, station, at, hertz) => {
      :pointing(name, @view_of(satellite, station).pointing(at, hertz))
    }
    :passes(satellite, station, from, credit) => {
      @open(name, Stream(Search(:one(@view_of(satellite, station)), from), credit))
      :opened(name, from)
    }
    :windows(satellite, (first, other), from, credit) => {
      both = Target.both(@view_of(satellite, first), @view_of(satellite, other))
      @open(name, Stream(Search(both, from), credit))
      :opened(name, from)
    }
    :credit(more) => {
      edit opened = @streams.get(name) else fail not_open(name)
      if not opened.grant(more) {
        fail Refusal { code: :too_many, detail: "a stream may have {stream.max_credit} credits" }
      }

      none
    }
    :cancel => {
      if not @streams.has(name) { fail not_open(name) }
      @close(name)
      :ended(name, :canceled)
    }
  }
}

fn Session.open(edit self, name: Str, take opened: Stream) {
  if @streams.has(name) {
    fail Refusal { code: :name_in_use, detail: "{name} is already open" }
  }

  put_within_quota(edit @streams, name, opened, "streams")
  @line.push_back(name)
}

fn Session.close(edit self, name: Str) {
  @streams.swap_remove(name)
  @line.retain(other => other != name)
  if @turn is :taken(holder) and holder == name { @turn = :abandoned }
}

// Returns a copy of the search that should be advanced next, or none if one already is or no
// stream wants work. Hand it back to `finish_turn`.
pub fn Session.start_turn(edit self, now: MonotonicTime) -> Search? {
  claim identical(@streams, old @streams)

  // The search is that of the stream which will be given its result.
  claim match result {
    some(search) =>
      old @turn is :free and @turn is :taken(name) and identical(search, @streams[name].search)
    none => @turn == old @turn
  }

  if @turn is not :free { return none }
  for _ in 0..@line.size {
    name = @line.pop_front() else panic("the line keeps its size")
    @line.push_back(name)
    waiting = @streams.get(name) else panic("only open streams are in line")
    if waiting.time_to_turn(now) == 0s {
      @turn = :taken(name)
      return waiting.search
    }
  }

  none
}

// Returns how long it is until `start_turn` has something to do, if nothing else happens.
pub fn Session.time_to_turn(self, now: MonotonicTime) -> Duration {
  if @turn is not :free { return forever }
  @streams.map((_, waiting) => waiting.time_to_turn(now)).min() else forever
}

pub fn Session.finish_turn(edit self, take advanced: Search, now: MonotonicTime) -> Reply? {
  claim @turn is :free

  // Only the stream whose turn it was is spoken of or changed, and it's open.
  claim if old @turn is :taken(name) {
    (old @streams).has(name)
      and is_told_truly(name, (old @streams)[name], @streams.get(name), result)
      and differ_only_at(name, @streams, old @streams)
  } else {
    result is none and identical(@streams, old @streams)
  }

  :taken(name) = replace(edit @turn, :free) else return none
  edit holder = @streams.get(name) else panic("closing a stream abandons its turn")
  match try holder.report(advanced, now) {
    :found(pass) => match holder.search.target {
      :one(_) => :pass(name, pass)
      :both(_, _) => :window(name, pass)
    }
    :progress(progress) => :progress(name, progress)
    :out_of_time => {
      @close(name)
      :ended(name, :out_of_time)
    }
  }
}

// What a client may be told when a turn takes its stream from `before` to `after`.
spec fn is_told_truly(name: Text, before: Stream, after: Stream?, answer: Reply?) -> Bool {
  kept = after else return answer is some(:ended(named, :out_of_time)) and named == name
  (target, from) = (kept.search.target, before.search.from)
  target == before.search.target and match answer {
    // It's the stream's next pass, and it costs one credit.
    some(:pass(named, pass) | :window(named, pass)) => named == name
      and (answer is some(:window(_, _))) == (target is :both(_, _))
      and search.is_first_pass(target, from, pass)
      and kept.search.from == pass.set + 1
      and kept.credit == before.credit - 1

    // Resuming from a notice neither repeats a pass nor skips one.
    some(:progress(named, progress)) => named == name
      and from <= progress.resume
      and (every second in from..progress.resume { not search.rises_at(target, second) })
      and kept.search.from == from
      and kept.credit == before.credit

    // A turn that sends nothing counts toward the stream's limit on silence.
    none => kept.silent_turns == before.silent_turns + 1
      and kept.search.from == from
      and kept.credit == before.credit

    else => false
  }
}

spec fn differ_only_at<T>(name: Text, one: Map<Text, T>, other: Map<Text, T>) -> Bool {
  every key: Text { key == name or identical(one.get(key), other.get(key)) }
}

fn not_open(name: Str) -> Refusal {
  Refusal { code: :unknown_stream, detail: "{name} isn't open" }
}

fn Session.view_of(self, satellite_name: Str, station_name: Str) -> View {
  orbit = @satellites.get(satellite_name) else fail undefined(:unknown_satellite, satellite_name)
  station = @stations.get(station_name) else fail undefined(:unknown_station, station_name)
  View { orbit, station }
}

fn undefined(code: reply.Code, name: Str) -> Refusal {
  Refusal { code, detail: "{name} hasn't been described on this connection" }
}

fn put_within_quota<T>(edit named: Map<Text, T>, name: Str, take value: T, kind: Str) {
  if named.size >= max_names and not named.has(name) {
    fail Refusal { code: :too_many, detail: "a connection may have {max_names} {kind}" }
  }

  named[name] = value
}
