// The terms of session.stet's claims. None of this runs.
part of session

spec fn Session.can_run(self, name: Text, command: Command) -> Bool {
  can_open = not @schedule.streams.has(name) and @schedule.streams.size < max_streams
  match command {
    :satellite(_) => @satellites.has(name) or @satellites.size < max_names
    :station(_) => @stations.has(name) or @stations.size < max_names
    :point(satellite, station, at, _) => @covers(satellite, at) and @stations.has(station)
    :open(call) => can_open and @covers(call.satellite, call.from) and match call.stations {
      :one(station) => @stations.has(station)
      :both(first, other) => @stations.has(first) and @stations.has(other)
    }
    :credit(more) =>
      @schedule.streams.get(name) is some(opened) and opened.credit + more <= stream.max_credit
    :cancel => @schedule.streams.has(name)
  }
}

spec fn Session.covers(self, satellite: Text, second: Int) -> Bool {
  @satellites.get(satellite) is some(orbit) and is_in_span(orbit, second)
}

// A satellite without a span may be used at any time.
spec fn is_in_span(orbit: Orbit, second: Int) -> Bool {
  if orbit.span is some(span) { span.from <= second and second < span.until } else { true }
}

// What a command that isn't refused does with its own name, and what it answers.
spec fn is_carried_out(
  name: Text,
  command: Command,
  before: Session,
  after: Session,
  answer: Reply?,
) -> Bool {
  match command {
    // An open stream keeps what it was opened with.
    :satellite(orbit) => identical(after.satellites.get(name), some(orbit))
      and identical(after.schedule.streams, before.schedule.streams)
      and answer is some(:defined(named, span))
      and named == name
      and span == orbit.span
    :station(station) => identical(after.stations.get(name), some(station))
      and identical(after.schedule.streams, before.schedule.streams)
    :point(satellite, station, at, hertz) => answer is some(:pointing(named, pointing))
      and named == name
      and before.satellites.get(satellite) is some(orbit)
      and before.stations.get(station) is some(site)
      and identical(pointing, View { orbit, station: site }.pointing(at, hertz))
      and identical(after, before)
    :open(call) => after.has_opened(name, call, answer) and match call.stations {
      :one(station) => after.schedule.streams[name].search.target is :one(view)
        and before.describes(call.satellite, station, view)
      :both(first, other) => after.schedule.streams[name].search.target
          is :both(first_view, other_view)
        and before.describes(call.satellite, first, first_view)
        and before.describes(call.satellite, other, other_view)
    }
    :credit(more) => answer is none
      and before.schedule.streams.get(name) is some(was)
      and after.schedule.streams.get(name) is some(granted)
      and granted.credit == was.credit + more
      and identical(granted.search, was.search)
    :cancel => answer is some(:ended(named, :canceled))
      and named == name
      and not after.schedule.streams.has(name)
  }
}

spec fn Session.has_opened(self, name: Text, call: StreamCall, answer: Reply?) -> Bool {
  answer is some(:opened(named, resume))
    and named == name
    and resume == call.from
    and @schedule.streams.get(name) is some(opened)
    and opened.search.from == call.from
    and opened.search.ongoing == call.ongoing
    and opened.credit == call.credit
}

spec fn Session.describes(self, satellite: Text, station: Text, view: View) -> Bool {
  identical(@satellites.get(satellite), some(view.orbit))
    and identical(@stations.get(station), some(view.station))
}
