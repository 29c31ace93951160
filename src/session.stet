// What the server knows about one connection, and how its commands change that. Nothing here waits.
part session_terms

import ./orbit { Orbit }
import ./reply { Refusal, Reply }
import ./request { Command, Request, StreamCall }
import ./schedule { Schedule, differ_only_at, max_streams }
import ./search { Search }
import ./station { Station }
import ./stream { Stream }
import ./target { Target }
import ./utc { Second }
import ./view { View }

const max_names = 256  // of satellites, and of stations

pub type Session {
  satellites: Map<Text, Orbit> = Map(),
  stations: Map<Text, Station> = Map(),
  pub schedule: Schedule = Schedule(),
}
  claim @satellites.size <= max_names and @stations.size <= max_names

pub fn Session.new() -> Session { Session {} }

pub fn Session.has_descriptions(self) -> Bool {
  not (@satellites.is_empty() and @stations.is_empty())
}

// Carries out a request at once, and returns its reply. A grant of credit has none.
pub fn Session.handle(edit self, take request: Request) -> Reply? {
  claim Search.advance never called

  // Whatever a stream is doing, a cancel closes it there and then.
  claim if old request is :command(name, :cancel) and (old @schedule.streams).has(name) {
    result is some(:ended(ended, :canceled)) and ended == name and not @schedule.streams.has(name)
  }

  // A refused command changes nothing.
  claim if result is some(:refused(_, _)) { identical(self, old self) }

  // A line that the parser refused is answered with that refusal.
  claim if old request is :refused(name, refusal) {
    result is some(:refused(named, told)) and named == name and told == refusal
  }

  // No command touches a stream of another name, or answers with a pass.
  claim if old request is :command(name, _) {
    differ_only_at(name, @schedule.streams, old @schedule.streams)
  }

  claim result is not some(:pass(_, _) | :window(_, _) | :progress(_, _) | :ended(_, :out_of_span))

  // No pointing is outside its satellite's span.
  claim if result is some(:pointing(_, pointing)) {
    old request is :command(_, :point(satellite, _, _, _)) and @covers(satellite, pointing.at)
  }

  // A description stays until its name is described again.
  claim if old request is :command(name, :satellite(_)) {
    differ_only_at(name, @satellites, old @satellites)
  } else {
    identical(@satellites, old @satellites)
  }

  claim if old request is :command(name, :station(_)) {
    differ_only_at(name, @stations, old @stations)
  } else {
    identical(@stations, old @stations)
  }

  // A command is refused only for cause, and otherwise does what it says.
  claim if old request is :command(name, command) {
    if (old self).can_run(name, command) {
      is_carried_out(name, command, old self, self, result)
    } else {
      result is some(:refused(refused, _)) and refused == name
    }
  }

  match take request {
    :command(name, command) => @run(name, command) catch refusal { :refused(name, refusal) }
    :refused(name, refusal) => :refused(name, refusal)
  }
}

fn Session.run(edit self, name: Str, take command: Command) -> Reply? {
  match take command {
    :satellite(orbit) => {
      check_quota(@satellites, name, max_names, "satellites")
      @satellites[name] = orbit
      :defined(name, orbit.span)
    }
    :station(station) => {
      check_quota(@stations, name, max_names, "stations")
      @stations[name] = station
      :defined(name, none)
    }
    :point(satellite, station, at, hertz) => {
      seen = @view_of(satellite, station)
      check_span(seen.orbit, at)
      :pointing(name, seen.pointing(at, hertz))
    }
    :open(call) => {
      @open(name, call)
      :opened(name, call.from)
    }
    :credit(more) => {
      @check_open(name)
      if not @schedule.grant(name, more) {
        fail Refusal { code: :too_many, detail: "a stream may have {stream.max_credit} credits" }
      }

      none
    }
    :cancel => {
      @check_open(name)
      @schedule.close(name)
      :ended(name, :canceled)
    }
  }
}

fn Session.open(edit self, name: Str, call: StreamCall) {
  target: Target = match call.stations {
    :one(station) => :one(@view_of(call.satellite, station))
    :both(first, other) => :both(@view_of(call.satellite, first), @view_of(call.satellite, other))
  }

  if @schedule.streams.has(name) {
    fail Refusal { code: :name_in_use, detail: "{name} is already open" }
  }

  check_quota(@schedule.streams, name, max_streams, "streams")
  check_span(target.orbit(), call.from)
  @schedule.open(name, Stream(Search(target, call.from, call.ongoing), call.credit))
}

fn Session.check_open(self, name: Str) {
  if not @schedule.streams.has(name) {
    fail Refusal { code: :unknown_stream, detail: "{name} isn't open" }
  }
}

fn Session.view_of(self, satellite_name: Str, station_name: Str) -> View {
  orbit = @satellites.get(satellite_name)
    else fail undefined(:unknown_satellite, "satellite", satellite_name)
  station =
    @stations.get(station_name) else fail undefined(:unknown_station, "station", station_name)
  View { orbit, station }
}

fn undefined(code: reply.Code, kind: Str, name: Str) -> Refusal {
  if name.is_empty() { return Refusal { code, detail: "a {kind}'s name is empty" } }
  Refusal { code, detail: "{name} hasn't been described on this connection" }
}

fn check_quota<T>(named: Map<Text, T>, name: Str, limit: Int, kind: Str) {
  if named.size >= limit and not named.has(name) {
    fail Refusal { code: :too_many, detail: "a connection may have {limit} {kind}" }
  }
}

fn check_span(orbit: Orbit, second: Second) {
  if orbit.span is some(span) and not span.has(second) {
    fail Refusal { code: :out_of_span, detail: "the satellite's span is {reply.span_fields(span)}" }
  }
}
