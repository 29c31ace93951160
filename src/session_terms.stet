// The terms of session.stet's claims. None of this runs.
part of session

spec fn Session.can_run(self, name: Text, command: Command) -> Bool {
  can_open = not @streams.has(name) and @streams.size < max_names
  match command {
    :satellite(_) => @satellites.has(name) or @satellites.size < max_names
    :station(_) => @stations.has(name) or @stations.size < max_names
    :point(satellite, station, at, _) => @covers(satellite, at) and @stations.has(station)
    :open(call) => can_open and @covers(call.satellite, call.from) and match call.stations {
      :one(station) => @stations.has(station)
      :both(first, other) => @stations.has(first) and @stations.has(other)
    }
    :credit(more) =>
      @streams.get(name) is some(opened) and opened.credit + more <= stream.max_credit
    :cancel => @streams.has(name)
  }
}

spec fn Session.covers(self, satellite: Text, second: Int) -> Bool {
  @satellites.get(satellite) is some(orbit) and is_in_span(orbit, second)
}

// A satellite without a span may be used at any time.
spec fn is_in_span(orbit: Orbit, second: Int) -> Bool {
  if orbit.span is some(span) { span.from <= second and second < span.until } else { true }
}

// What a command that isn't refused does with its own name, and what it answers.
spec fn is_carried_out(
  name: Text,
  command: Command,
  before: Session,
  after: Session,
  answer: Reply?,
) -> Bool {
  match command {
    // An open stream keeps what it was opened with.
    :satellite(orbit) => identical(after.satellites.get(name), some(orbit))
      and identical(after.streams, before.streams)
      and answer is some(:defined(named, span))
      and named == name
      and span == orbit.span
    :station(station) => identical(after.stations.get(name), some(station))
      and identical(after.streams, before.streams)
    :point(satellite, station, at, hertz) => answer is some(:pointing(named, pointing))
      and named == name
      and before.satellites.get(satellite) is some(orbit)
      and before.stations.get(station) is some(site)
      and identical(pointing, View { orbit, station: site }.pointing(at, hertz))
      and identical(after, before)
    :open(call) => after.has_opened(name, call, answer) and match call.stations {
      :one(station) => after.streams[name].search.target is :one(view)
        and before.describes(call.satellite, station, view)
      :both(first, other) => after.streams[name].search.target is :both(first_view, other_view)
        and before.describes(call.satellite, first, first_view)
        and before.describes(call.satellite, other, other_view)
    }
    :credit(more) => answer is none
      and before.streams.get(name) is some(was)
      and after.streams.get(name) is some(granted)
      and granted.credit == was.credit + more
      and identical(granted.search, was.search)
    :cancel =>
      answer is some(:ended(named, :canceled)) and named == name and not after.streams.has(name)
  }
}

spec fn Session.has_opened(self, name: Text, call: StreamCall, answer: Reply?) -> Bool {
  answer is some(:opened(named, resume))
    and named == name
    and resume == call.from
    and @streams.get(name) is some(opened)
    and opened.search.from == call.from
    and opened.search.ongoing == call.ongoing
    and opened.credit == call.credit
}

spec fn Session.describes(self, satellite: Text, station: Text, view: View) -> Bool {
  identical(@satellites.get(satellite), some(view.orbit))
    and identical(@stations.get(station), some(view.station))
}

spec fn Session.wants_turn(self, name: Text, now: MonotonicTime) -> Bool {
  @streams.get(name) is some(waiting) and waiting.time_to_turn(now) == 0s
}

// What a client may be told when a turn that searched `target` takes its stream from `before` to
// `after`.
spec fn is_told_truly(
  name: Text,
  target: Target,
  before: Stream,
  after: Stream?,
  replies: [Reply],
) -> Bool {
  (from, ongoing) = (before.search.from, before.search.ongoing)
  kept = after else return has_ended_truly(name, target, from, ongoing, replies)
  identical(kept.search.target, target) and match replies {
    // It's the stream's next pass, and it costs one credit.
    [:pass(named, pass) | :window(named, pass)] => named == name
      and (replies is [:window(_, _)]) == (target is :both(_, _))
      and search.is_next_pass(target, from, ongoing, pass)
      and search.is_inside_span(target, pass)
      and kept.search.from == pass.set + 1
      and not kept.search.ongoing
      and kept.credit == before.credit - 1

    // Resuming from a notice neither repeats a pass nor skips one.
    [:progress(named, progress)] => named == name
      and search.is_resume_point(target, from, ongoing, progress.resume)
      and kept.search.from == from
      and kept.search.ongoing == ongoing
      and kept.credit == before.credit

    // A turn that sends nothing counts toward the stream's limit on silence.
    [] => kept.silent_turns == before.silent_turns + 1
      and kept.search.from == from
      and kept.search.ongoing == ongoing
      and kept.credit == before.credit

    else => false
  }
}

spec fn has_ended_truly(
  name: Text,
  target: Target,
  from: Second,
  ongoing: Bool,
  replies: [Reply],
) -> Bool {
  search.has_no_pass_left(target, from, ongoing) and match replies {
    [:ended(named, :out_of_time)] => named == name and target.orbit().span is none
    [:progress(named, last), :ended(ended, :out_of_span)] =>
      named == name and ended == name and search.is_last_notice(target, from, ongoing, last)
    else => false
  }
}

spec fn differ_only_at<T>(name: Text, one: Map<Text, T>, other: Map<Text, T>) -> Bool {
  every key: Text { key == name or identical(one.get(key), other.get(key)) }
}
