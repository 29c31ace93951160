// Finds passes, a little at a time. A pass is a run of whole seconds in which the satellite is
// visible, with a second on each side in which it isn't.
import ./target { Target }
import ./utc { Boundary, Second, last_second }
import ./view { View, block_size }

// `rise` and `set` are the first and last visible seconds, and `elevation` is that of the peak.
pub data Pass { rise: Second, peak: Second, set: Second, elevation: F64 }

// These two add a second at one end. If it ties for the peak, the earlier of the two wins.
fn Pass.with_next(self, elevation: F64) -> Pass {
  set = @set + 1
  if elevation > @elevation {
    Pass { ..self, peak: set, set, elevation }
  } else {
    Pass { ..self, set }
  }
}

fn Pass.with_previous(self, elevation: F64) -> Pass {
  rise = @rise - 1
  if elevation >= @elevation {
    Pass { ..self, rise, peak: rise, elevation }
  } else {
    Pass { ..self, rise }
  }
}

pub spec fn rises_at(target: Target, second: Int) -> Bool {
  target.sees(second) and not target.sees(second - 1)
}

// No pass rises from `start` to just before `end`, unless the shortcut is wrong about its rise.
pub spec fn none_rises(target: Target, start: Int, end: Int) -> Bool {
  every second in start..end { not rises_at(target, second) or target.overlooks(second) }
}

pub spec fn stays_up(target: Target, start: Int, end: Int) -> Bool {
  every second in start..end { target.sees(second) }
}

// The pass is right as far as it goes, though it may go further at either end.
spec fn is_part_of_pass(target: Target, pass: Pass) -> Bool {
  pass.rise <= pass.peak <= pass.set
    and identical(target.clear_elevation(pass.peak), some(pass.elevation))
    and every second in pass.rise..pass.set + 1 {
      // If two seconds tie for the peak, it's the earlier.
      target.clear_elevation(second) is some(other)
        and target.sees(second)
        and not (other > pass.elevation or (second < pass.peak and other == pass.elevation))
    }
}

spec fn is_pass_so_far(target: Target, pass: Pass) -> Bool {
  is_part_of_pass(target, pass) and not target.sees(pass.rise - 1)
}

pub spec fn is_pass(target: Target, pass: Pass) -> Bool {
  is_pass_so_far(target, pass) and not target.sees(pass.set + 1)
}

pub spec fn is_first_pass(target: Target, from: Second, pass: Pass) -> Bool {
  is_pass(target, pass)
    and from <= pass.rise
    and none_rises(target, from, pass.rise)
    and not target.overlooks(pass.rise)
}

// A pass that rose before `from` is still up then, and it didn't rise before the satellite's span,
// or the calendar.
pub spec fn can_join(target: Target, from: Int) -> Bool {
  target.sees(from - 1)
    and target.sees(from)
    and not stays_up(target, target.orbit().start() - 1, from)
}

// The pass that a stream at `from` has to give next.
pub spec fn is_next_pass(target: Target, from: Second, ongoing: Bool, pass: Pass) -> Bool {
  if ongoing and can_join(target, from) {
    is_pass(target, pass) and pass.rise < from <= pass.set
  } else {
    is_first_pass(target, from, pass)
  }
}

// A stream that starts at `resume` instead of `from` misses nothing.
pub spec fn is_resume_point(target: Target, from: Second, ongoing: Bool, resume: Int) -> Bool {
  if ongoing and can_join(target, from) {
    resume == from
      or (resume < from and rises_at(target, resume) and stays_up(target, resume, from))
  } else {
    from <= resume and none_rises(target, from, resume)
  }
}

// The next pass from here on, if there is one, hasn't set by the end of the satellite's span, or
// of the calendar.
pub spec fn has_no_pass_left(target: Target, from: Second, ongoing: Bool) -> Bool {
  every pass: Pass {
    not is_next_pass(target, from, ongoing, pass) or pass.set + 1 >= target.orbit().end()
  }
}

// The whole pass is in the satellite's span, and so is the second after it.
pub spec fn is_inside_span(target: Target, pass: Pass) -> Bool {
  if target.orbit().span is some(span) { span.from <= pass.rise and pass.set + 1 < span.until }
}

// The notice is about the span's last second. It resumes from the rise of the pass that's left
// unfinished, or from the span's end if there's none.
pub spec fn is_last_notice(target: Target, from: Second, ongoing: Bool, notice: Progress) -> Bool {
  target.orbit().span is some(span)
    and notice.searched == span.until
    and (notice.is_visible == target.sees(span.until - 1) or target.overlooks(span.until - 1))
    and span.from <= notice.resume <= span.until
    and is_resume_point(target, from, ongoing, notice.resume)
    and if notice.resume < span.until {
      rises_at(target, notice.resume) and stays_up(target, notice.resume, span.until)
    }
}

type Phase =
  | hidden
  | skipping      // a pass that rose before the search began
  | joined(Pass)  // what's known of such a pass, if it's wanted, until its rise is found
  | following(Pass)
  | found(Pass)

// A search for the first pass that rises at or after `from`, or with `ongoing`, for the one that's
// under way then. It has looked at the seconds before `next`.
pub type Search {
  pub readonly target: Frozen<Target>,  // shared, since a search is copied for every turn
  pub readonly from: Second,
  pub readonly ongoing: Bool,
  next: Boundary,
  phase: Phase,
}
  claim @target.orbit().start() <= @from <= @next <= @target.orbit().end()
  claim @target.orbit().start() <= @resume_point() <= @next
  claim is_resume_point(@target, @from, @ongoing, @resume_point())
  claim if @phase is :following(pass) | :found(pass) {
    if pass.rise < @from { @from <= pass.set } else { not @target.overlooks(pass.rise) }
  }

  // A pass that's wanted isn't skipped.
  claim if @ongoing and can_join(@target, @from) { @phase is :joined(_) or @resume_point() < @from }

  claim match @phase {
    :hidden => not @target.sees(@next - 1) or @target.overlooks(@next - 1)
    :skipping => stays_up(@target, @from - 1, @next)
    :joined(pass) => @ongoing
      and is_part_of_pass(@target, pass)
      and @target.sees(@from - 1)
      and @target.orbit().start() <= pass.rise <= @from <= pass.set
      and pass.set == @next - 1
    :following(pass) => is_pass_so_far(@target, pass) and pass.set == @next - 1
    :found(pass) =>
      is_pass(@target, pass) and pass.set == @next - 1 and @next < @target.orbit().end()
  }

pub fn Search.new(take target: Target, from: Second, ongoing: Bool = false) -> Search {
  proved require target.orbit().start() <= from <= target.orbit().end()
  proved require if ongoing { from < target.orbit().end() }
  claim identical(result.target, old target) and result.from == from and result.ongoing == ongoing

  is_up = target.clear_elevation(from - 1) is not none
  if ongoing and is_up and target.clear_elevation(from) is some(elevation) {
    pass = Pass { rise: from, peak: from, set: from, elevation }
    return Search { target: Frozen.of(target), from, ongoing, next: from + 1, phase: :joined(pass) }
  }

  Search {
    target: Frozen.of(target),
    from,
    ongoing,
    next: from,
    phase: if is_up { :skipping } else { :hidden },
  }
}

// Returns where a new search should start to carry on from this one.
pub fn Search.resume_point(self) -> Boundary {
  match @phase {
    :hidden | :skipping => @next
    :joined(_) => @from
    :following(pass) | :found(pass) => pass.rise
  }
}

// Every second before `searched` has been looked at, and `is_visible` is about the last of them.
pub data Progress { searched: Second, is_visible: Bool, resume: Second }

pub fn Search.progress(self) -> Progress {
  require @next <= last_second
  claim result.resume == @resume_point() and result.searched == @next
  claim result.is_visible == @target.sees(@next - 1) or @target.overlooks(@next - 1)
  claim if @target.orbit().span is not none and @is_at_end() {
    is_last_notice(@target, @from, @ongoing, result)
  }

  Progress { searched: @next, is_visible: @phase is not :hidden, resume: @resume_point() }
}

// Returns whether it has got to the end of the span, or without one, of the calendar.
pub fn Search.is_at_end(self) -> Bool {
  claim if result { has_no_pass_left(@target, @from, @ongoing) }

  // A span's last notice gives the rise of the pass that's left unfinished.
  needs_rise = @phase is :joined(_) and @target.orbit().span is not none
  @next >= @target.orbit().end() and not needs_rise
}

pub spec fn Search.has_goal_of(self, other: Search) -> Bool {
  identical(@target, other.target) and @from == other.from and @ongoing == other.ongoing
}

// The most seconds that there may still be to look back at.
spec fn Search.left_behind(self) -> Int {
  if @phase is :joined(pass) { pass.rise - @target.orbit().start() + 1 } else { 0 }
}

spec fn Search.has_gone_beyond(self, other: Search) -> Bool {
  @next > other.next or @left_behind() < other.left_behind()
}

fn Search.is_done(self) -> Bool { @phase is :found(_) or @is_at_end() }

// Searches until it finds the pass, or has worked out about `effort` positions of the satellite.
pub fn Search.advance(edit self, effort: Size) {
  claim @has_goal_of(old self)
  claim if effort > 0 { @is_done() or @has_gone_beyond(old self) }

  // A joined pass is followed both ways at once, since either end may be years away, or never come.
  var spent = 0
  while spent < effort / 2 and @look_ahead() { spent += 1 }

  while spent < effort and @look_back() {
    invariant @next >= old @next and @left_behind() <= (old self).left_behind()
    invariant spent == 0 or @has_gone_beyond(old self)

    spent += 1
  }

  while spent < effort and not @is_done() {
    invariant @next >= old @next and (spent == 0 or @is_done() or @has_gone_beyond(old self))
    invariant spent >= effort or @phase is not :joined(_)

    block = @next / block_size
    block_end = min((block + 1) * block_size, @target.orbit().end())
    spent += 1
    if @target.is_blank(block) {
      @pass_over_hidden(block_end)
      continue
    }

    while @next < block_end and not @is_done() {
      // The loop stays inside a block that isn't blank, so it overlooks nothing.
      invariant block * block_size <= @next <= block_end and identical(@target, old @target)

      // This is the block that `overlooks` asks about.
      prove @next.floor_div(block_size) == block
      spent += 1
      match @target.clear_elevation(@next) {
        some(elevation) => @pass_over_visible(elevation)
        none => @pass_over_hidden(@next + 1)
      }
    }
  }
}

// Adds the next second to a joined pass. Returns false if there's none to add.
fn Search.look_ahead(edit self) -> Bool {
  claim @has_goal_of(old self) and @left_behind() == (old self).left_behind()
  claim if result { @next == old @next + 1 } else { identical(self, old self) }

  :joined(pass) = @phase else return false
  if @next == @target.orbit().end() { return false }
  elevation = @target.clear_elevation(@next) else return false
  @phase = :joined(pass.with_next(elevation))
  @next += 1
  true
}

// Looks at the second before what's known of a joined pass. Returns false if there's no such pass.
fn Search.look_back(edit self) -> Bool {
  claim @has_goal_of(old self) and @next == old @next
  claim result == (old @phase is :joined(_))
  claim if result { @left_behind() < (old self).left_behind() } else { identical(self, old self) }

  :joined(pass) = @phase else return false
  @phase = match @target.clear_elevation(pass.rise - 1) {
    none => :following(pass)
    some(_) if pass.rise == @target.orbit().start() => :skipping  // It rose too early to be given.
    some(elevation) => :joined(pass.with_previous(elevation))
  }

  true
}

// Moves on to `end`, unless that ends a pass.
fn Search.pass_over_hidden(edit self, end: Boundary) {
  proved require @phase is not :joined(_)
  proved require not @is_done() and @next < end <= @target.orbit().end()
  proved require every second in @next..end {
    not @target.sees(second) or @target.overlooks(second)
  }

  claim @has_goal_of(old self) and @phase is not :joined(_)
  claim @next == if @phase is :found(_) { old @next } else { end }

  if @phase is :following(pass) {
    confirm_hidden(@target, @next)
    @phase = :found(pass)
  } else {
    @phase = :hidden
    @next = end
  }
}

// Moves on by one second.
fn Search.pass_over_visible(edit self, elevation: F64) {
  proved require @phase is not :joined(_)
  proved require not @is_done() and @target.sees(@next) and not @target.overlooks(@next)
  proved require identical(@target.clear_elevation(@next), some(elevation))
  claim @has_goal_of(old self) and @phase is not :joined(_) and @next == old @next + 1

  if @phase is :hidden { confirm_hidden(@target, @next - 1) }
  @phase = match @phase {
    :hidden => :following(Pass { rise: @next, peak: @next, set: @next, elevation })
    :following(pass) => :following(pass.with_next(elevation))
    :skipping | :joined(_) | :found(_) => @phase
  }

  @next += 1
}

// The second on each side of a pass may be in a blank block. Looking at it anyway costs next to
// nothing, and then no fault in the shortcut can make a rise late or a set early.
fn confirm_hidden(target: Target, second: Int) {
  claim not target.sees(second)

  if target.clear_elevation(second) is not none { panic("a blank block has a visible second") }
}

// If the pass has been found, returns it and begins the search for the next.
pub fn Search.take_pass(edit self) -> Pass? {
  claim (result is not none) == (old @phase is :found(_))
  claim identical(@target, old @target)
  claim match result {
    some(pass) => is_next_pass(@target, old @from, old @ongoing, pass)
      and @from == pass.set + 1
      and not @ongoing
    none => identical(self, old self)
  }

  claim if result is some(pass) { is_inside_span(@target, pass) }

  :found(pass) = @phase else return none
  @from = @next
  @next += 1  // It's that hidden second which showed that the pass had set.
  @phase = :hidden
  @ongoing = false
  pass
}

// A new search from the resume point is looking for the very pass that this one is.
pub proof fn resuming_changes_nothing(search: Search, resume: Second, pass: Pass) {
  require resume == search.resume_point()
  claim if not search.ongoing {
    is_first_pass(search.target, resume, pass) == is_first_pass(search.target, search.from, pass)
  }

  // So is one with `ongoing`, unless this search was told to skip a pass. That covers every search
  // after a stream's first, since those start in the hidden second after a pass.
  claim if (search.ongoing or not search.target.sees(search.from))
      and not (search.target.overlooks(resume - 1) or search.target.overlooks(resume)) {
    is_next_pass(search.target, resume, true, pass)
      == is_next_pass(search.target, search.from, search.ongoing, pass)
  }
}

// So however the work was divided, the two find the same rise and set.
pub proof fn only_one_pass_is_first(target: Target, from: Second, one: Pass, other: Pass) {
  require is_first_pass(target, from, one), is_first_pass(target, from, other)
  claim one.rise == other.rise and one.set == other.set
}

// With `ongoing`, every second of a pass gives that pass, with the same peak and elevation.
pub proof fn any_second_gives_the_same_pass(target: Target, pass: Pass, from: Second, given: Pass) {
  require is_pass(target, pass), target.orbit().start() <= pass.rise <= from <= pass.set
  require is_next_pass(target, from, true, given)
  claim given == pass or (from == pass.rise and target.overlooks(from))
}

// The first pass with `ongoing` is the first without it, or else it's one that's under way, and the
// first without it comes next.
pub proof fn ongoing_adds_at_most_one(
  target: Target,
  from: Second,
  given: Pass,
  after: Second,
  other: Pass,
) {
  require is_next_pass(target, from, true, given), after == given.set + 1
  claim is_first_pass(target, from, given)
    or (given.rise < from <= given.set
      and is_first_pass(target, after, other) == is_first_pass(target, from, other))
}

pub proof fn ongoing_changes_nothing_while_hidden(target: Target, from: Second, pass: Pass) {
  require not target.sees(from)
  claim is_next_pass(target, from, true, pass) == is_first_pass(target, from, pass)
}

// The only way to lose a pass is for the shortcut to call the block that it rises in blank.
pub proof fn no_pass_is_left_out(target: Target, from: Second, reported: Pass, other: Pass) {
  require is_first_pass(target, from, reported), is_pass(target, other)
  claim if from <= other.rise <= reported.set {
    (other.rise == reported.rise and other.set == reported.set) or target.overlooks(other.rise)
  }
}

// Both stations see the satellite throughout a shared window. So if a pass at either station has
// any second in common with the window, it has the whole window.
pub proof fn window_is_inside_passes(first: View, other: View, window: Pass, pass: Pass) {
  require is_pass(:both(first, other), window)
  claim every second in window.rise..window.set + 1 { first.sees(second) and other.sees(second) }
  claim if (is_pass(:one(first), pass) or is_pass(:one(other), pass))
      and pass.rise <= window.set
      and window.rise <= pass.set {
    pass.rise <= window.rise and window.set <= pass.set
  }
}
