// The terms of schedule.stet's claims. None of this runs.
part of schedule

spec fn Schedule.wants_turn(self, name: Text, now: MonotonicTime) -> Bool {
  @streams.get(name) is some(waiting) and waiting.time_to_turn(now) == 0s
}

// What a client may be told when a turn that searched `target` takes its stream from `before` to
// `after`.
spec fn is_told_truly(
  name: Text,
  target: Target,
  before: Stream,
  after: Stream?,
  replies: [Reply],
) -> Bool {
  (from, ongoing) = (before.search.from, before.search.ongoing)
  kept = after else return has_ended_truly(name, target, from, ongoing, replies)
  identical(kept.search.target, target) and match replies {
    // It's the stream's next pass, and it costs one credit.
    [:pass(named, pass) | :window(named, pass)] => named == name
      and (replies is [:window(_, _)]) == (target is :both(_, _))
      and search.is_next_pass(target, from, ongoing, pass)
      and search.is_inside_span(target, pass)
      and kept.search.from == pass.set + 1
      and not kept.search.ongoing
      and kept.credit == before.credit - 1

    // Resuming from a notice neither repeats a pass nor skips one.
    [:progress(named, progress)] => named == name
      and search.is_resume_point(target, from, ongoing, progress.resume)
      and kept.search.from == from
      and kept.search.ongoing == ongoing
      and kept.credit == before.credit

    // A turn that sends nothing counts toward the stream's limit on silence.
    [] => kept.silent_turns == before.silent_turns + 1
      and kept.search.from == from
      and kept.search.ongoing == ongoing
      and kept.credit == before.credit

    else => false
  }
}

spec fn has_ended_truly(
  name: Text,
  target: Target,
  from: Second,
  ongoing: Bool,
  replies: [Reply],
) -> Bool {
  search.has_no_pass_left(target, from, ongoing) and match replies {
    [:ended(named, :out_of_time)] => named == name and target.orbit().span is none
    [:progress(named, last), :ended(ended, :out_of_span)] =>
      named == name and ended == name and search.is_last_notice(target, from, ongoing, last)
    else => false
  }
}

pub spec fn differ_only_at<T>(name: Text, one: Map<Text, T>, other: Map<Text, T>) -> Bool {
  every key: Text { key == name or identical(one.get(key), other.get(key)) }
}
