// What the server knows about one connection, and the rules for changing it. Nothing here waits.
part session_terms

import ./orbit { Orbit }
import ./reply { Refusal, Reply }
import ./request { Command, Request, StreamCall }
import ./search { Search }
import ./station { Station }
import ./stream { Credit, Stream }
import ./target { Target }
import ./utc { Second }
import ./view { View }

const max_names = 256  // of each kind

// Whose search is being advanced. A turn is abandoned if its stream is canceled meanwhile, so that
// its result can't go to a new stream of the same name.
type Turn = free | taken(name: Text) | abandoned

pub type Session {
  satellites: Map<Text, Orbit> = Map(),
  stations: Map<Text, Station> = Map(),
  streams: Map<Text, Stream> = Map(),
  line: Deque<Text> = Deque(),  // the streams' names, in the order of their next turns
  turn: Turn = :free,
}
  claim @satellites.size <= max_names and @stations.size <= max_names and @streams.size <= max_names
  claim if @turn is :taken(name) { @streams.has(name) and @streams[name].credit > 0 }

  // Every open stream is in line, and nothing else is.
  claim every name: Text { @line.items().has(name) == @streams.has(name) }

pub fn Session.new() -> Session { Session {} }

pub fn Session.has_descriptions(self) -> Bool {
  not (@satellites.is_empty() and @stations.is_empty())
}

pub fn Session.has_streams(self) -> Bool { not @streams.is_empty() }

pub fn Session.has_credit(self) -> Bool { @streams.any((_, opened) => opened.credit > 0) }

// Carries out a request at once, and returns its reply. A grant of credit has none.
pub fn Session.handle(edit self, take request: Request) -> Reply? {
  claim Search.advance never called

  // Whatever a stream is doing, a cancel closes it there and then.
  claim if old request is :command(name, :cancel) and (old @streams).has(name) {
    result is some(:ended(ended, :canceled)) and ended == name and not @streams.has(name)
  }

  // A refused command changes nothing.
  claim if result is some(:refused(_, _)) { identical(self, old self) }

  // A line that the parser refused is answered with that refusal.
  claim if old request is :refused(name, refusal) {
    result is some(:refused(named, told)) and named == name and told == refusal
  }

  // No command touches a stream of another name, or answers with a pass.
  claim if old request is :command(name, _) { differ_only_at(name, @streams, old @streams) }
  claim result is not some(:pass(_, _) | :window(_, _) | :progress(_, _) | :ended(_, :out_of_span))

  // No pointing is outside its satellite's span.
  claim if result is some(:pointing(_, pointing)) {
    old request is :command(_, :point(satellite, _, _, _)) and @covers(satellite, pointing.at)
  }

  // A description stays until its name is described again.
  claim if old request is :command(name, :satellite(_)) {
    differ_only_at(name, @satellites, old @satellites)
  } else {
    identical(@satellites, old @satellites)
  }

  claim if old request is :command(name, :station(_)) {
    differ_only_at(name, @stations, old @stations)
  } else {
    identical(@stations, old @stations)
  }

  // A command is refused only for cause, and otherwise does what it says.
  claim if old request is :command(name, command) {
    if (old self).can_run(name, command) {
      is_carried_out(name, command, old self, self, result)
    } else {
      result is some(:refused(refused, _)) and refused == name
    }
  }

  match take request {
    :command(name, command) => @run(name, command) catch refusal { :refused(name, refusal) }
    :refused(name, refusal) => :refused(name, refusal)
  }
}

fn Session.run(edit self, name: Str, take command: Command) -> Reply? {
  match take command {
    :satellite(orbit) => {
      check_quota(@satellites, name, "satellites")
      @satellites[name] = orbit
      :defined(name, orbit.span)
    }
    :station(station) => {
      check_quota(@stations, name, "stations")
      @stations[name] = station
      :defined(name, none)
    }
    :point(satellite, station, at, hertz) => {
      seen = @view_of(satellite, station)
      check_span(seen.orbit, at)
      :pointing(name, seen.pointing(at, hertz))
    }
    :open(call) => {
      @open(name, call)
      :opened(name, call.from)
    }
    :credit(more) => {
      edit opened = @streams.get(name) else fail not_open(name)
      if not opened.grant(more) {
        fail Refusal { code: :too_many, detail: "a stream may have {stream.max_credit} credits" }
      }

      none
    }
    :cancel => {
      if not @streams.has(name) { fail not_open(name) }
      @close(name)
      :ended(name, :canceled)
    }
  }
}

fn Session.open(edit self, name: Str, call: StreamCall) {
  target: Target = match call.stations {
    :one(station) => :one(@view_of(call.satellite, station))
    :both(first, other) => :both(@view_of(call.satellite, first), @view_of(call.satellite, other))
  }

  if @streams.has(name) {
    fail Refusal { code: :name_in_use, detail: "{name} is already open" }
  }

  check_quota(@streams, name, "streams")
  check_span(target.orbit(), call.from)
  @streams[name] = Stream(Search(target, call.from, call.ongoing), call.credit)
  @line.push_back(name)
}

fn Session.close(edit self, name: Str) {
  @streams.swap_remove(name)
  @line.retain(other => other != name)
  if @turn is :taken(holder) and holder == name { @turn = :abandoned }
}

// Returns a copy of the search that should be advanced next, or none if one already is or no
// stream wants work. Hand it back to `finish_turn`.
pub fn Session.start_turn(edit self, now: MonotonicTime) -> Search? {
  claim identical(@streams, old @streams)

  // The search is that of the stream which will be given its result.
  claim match result {
    some(search) =>
      old @turn is :free and @turn is :taken(name) and identical(search, @streams[name].search)
    none => @turn == old @turn
  }

  // The turn goes to the first stream in line that wants one, and that stream goes to the back.
  claim if old @turn is :free {
    match @turn {
      :taken(name) => any at in 0..old @line.size {
        (old @line).items()[at] == name
          and (every earlier in 0..at { not @wants_turn((old @line).items()[earlier], now) })
          and @line.items() == (old @line).items()[at + 1..] + (old @line).items()[..at + 1]
      }
      else => every name: Text { not @wants_turn(name, now) }
    }
  }

  if @turn is not :free { return none }
  spec before = @line.items()
  for passed in 0..@line.size {
    invariant @line.items() == before[passed..] + before[..passed]
    invariant every earlier in 0..passed { not @wants_turn(before[earlier], now) }

    name = @line.pop_front() else panic("the line keeps its size")
    @line.push_back(name)
    waiting = @streams.get(name) else panic("only open streams are in line")
    if waiting.time_to_turn(now) == 0s {
      @turn = :taken(name)
      return waiting.search
    }
  }

  none
}

// Starts the next turn only if it would be given exactly this search. Returns whether it did.
pub fn Session.start_turn_of(edit self, search: Search, now: MonotonicTime) -> Bool {
  claim identical(@streams, old @streams)
  claim if result { @turn is :taken(name) and @streams[name].search == search }

  for passed, name in @line {
    invariant every earlier in 0..passed { not @wants_turn(@line.items()[earlier], now) }

    if @streams[name].time_to_turn(now) == 0s {
      return @streams[name].search == search and @start_turn(now) is not none
    }
  }

  false
}

// Returns a copy with no descriptions, and with only the stream whose turn it is and the next
// `count` that are ready for one. If no turn has been started, it's empty.
pub fn Session.with_next_streams(self, count: Size, now: MonotonicTime) -> Session {
  proved require count < max_names

  :taken(holder) = @turn else return Session()
  var streams = Map<Text, Stream>(), line = Deque<Text>()
  for name in @line {
    invariant streams.size <= line.size <= count

    if line.size == count { break }
    if name != holder and @streams[name].time_to_turn(now) == 0s {
      streams[name] = @streams[name]
      line.push_back(name)
    }
  }

  streams[holder] = @streams[holder]
  line.push_back(holder)
  Session { streams, line, turn: @turn }
}

// Returns how long it is until `start_turn` has something to do, if nothing else happens.
pub fn Session.time_to_turn(self, now: MonotonicTime) -> Duration {
  // A connection never sleeps past a stream's turn.
  claim if @turn is :free {
    every _, waiting in @streams { result <= waiting.time_to_turn(now) }
  }

  if @turn is not :free { return forever }
  @streams.map((_, waiting) => waiting.time_to_turn(now)).min() else forever
}

// Returns the lines for the client, of which there are two at the end of a span.
pub fn Session.finish_turn(edit self, take advanced: Search, now: MonotonicTime) -> List<Reply> {
  claim @turn is :free

  // Only the stream whose turn it was is spoken of or changed, and it's open.
  claim if old @turn is :taken(name) {
    (old @streams).has(name)
      and old advanced.target == (old @streams)[name].search.target
      and is_told_truly(name, old advanced.target, (old @streams)[name], @streams.get(name), result)
      and differ_only_at(name, @streams, old @streams)
  } else {
    result.is_empty() and identical(@streams, old @streams)
  }

  :taken(name) = replace(edit @turn, :free) else return []
  edit holder = @streams.get(name) else panic("closing a stream abandons its turn")

  // allow(slow-guard): comparing two skylines costs far less than the turn did
  report = holder.report(advanced, now) else return []
  match report {
    :found(pass) => match holder.search.target {
      :one(_) => [:pass(name, pass)]
      :both(_, _) => [:window(name, pass)]
    }
    :progress(progress) => [:progress(name, progress)]
    :out_of_time => {
      @close(name)
      [:ended(name, :out_of_time)]
    }
    :out_of_span(last) => {
      @close(name)
      [:progress(name, last), :ended(name, :out_of_span)]
    }
  }
}

// Returns a progress notice for a stream with credit, without waiting for it to search any further.
// There's none for a stream whose next turn will end it.
pub fn Session.notice(self) -> Reply? {
  claim match result {
    some(:progress(name, progress)) => @streams.get(name) is some(opened)
      and opened.credit > 0
      and search.is_resume_point(
        opened.search.target, opened.search.from, opened.search.ongoing, progress.resume,
      )
    some(_) => false
    none => every _, opened in @streams { opened.credit == 0 or opened.search.is_at_end() }
  }

  for name, opened in @streams {
    if opened.credit > 0 and not opened.search.is_at_end() {
      return :progress(name, opened.search.progress())
    }
  }

  none
}

fn not_open(name: Str) -> Refusal {
  Refusal { code: :unknown_stream, detail: "{name} isn't open" }
}

fn Session.view_of(self, satellite_name: Str, station_name: Str) -> View {
  orbit = @satellites.get(satellite_name)
    else fail undefined(:unknown_satellite, "satellite", satellite_name)
  station =
    @stations.get(station_name) else fail undefined(:unknown_station, "station", station_name)
  View { orbit, station }
}

fn undefined(code: reply.Code, kind: Str, name: Str) -> Refusal {
  if name.is_empty() { return Refusal { code, detail: "a {kind}'s name is empty" } }
  Refusal { code, detail: "{name} hasn't been described on this connection" }
}

fn check_quota<T>(named: Map<Text, T>, name: Str, kind: Str) {
  if named.size >= max_names and not named.has(name) {
    fail Refusal { code: :too_many, detail: "a connection may have {max_names} {kind}" }
  }
}

fn check_span(orbit: Orbit, second: Second) {
  if orbit.span is some(span) and not span.has(second) {
    fail Refusal { code: :out_of_span, detail: "the satellite's span is {reply.span_fields(span)}" }
  }
}
