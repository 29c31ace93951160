// Finds passes, a little at a time. A pass is a run of whole seconds in which the satellite is
// visible, with a second on each side in which it isn't.
import ./utc { Second, last_second }
import ./view { View, block_size }

// `rise` and `set` are the first and last visible seconds, and `elevation` is that of the peak.
pub data Pass { rise: Second, peak: Second, set: Second, elevation: F64 }

pub spec fn rises_at(view: View, second: Int) -> Bool {
  view.sees(second) and not view.sees(second - 1)
}

// The pass is right as far as it goes, though the satellite may not have set yet.
spec fn is_pass_so_far(view: View, pass: Pass) -> Bool {
  pass.rise <= pass.peak <= pass.set
    and not view.sees(pass.rise - 1)
    and identical(view.clear_elevation(pass.peak), some(pass.elevation))
    and every second in pass.rise..pass.set + 1 {
      view.sees(second)
        and not (view.clear_elevation(second) is some(other) and other > pass.elevation)
    }
}

pub spec fn is_pass(view: View, pass: Pass) -> Bool {
  is_pass_so_far(view, pass) and not view.sees(pass.set + 1)
}

pub spec fn is_first_pass(view: View, from: Second, pass: Pass) -> Bool {
  is_pass(view, pass)
    and from <= pass.rise
    and every second in from..pass.rise { not rises_at(view, second) }
}

type Phase =
  | hidden
  | skipping  // a pass that rose before the search began
  | following(Pass)
  | found(Pass)

type Position = Int where 0 <= it <= last_second + 1

// A search for the first pass that rises at or after `from`. It has looked at the seconds before
// `next`.
pub type Search { pub readonly view: View, pub readonly from: Second, next: Position, phase: Phase }
  claim @from <= @resume_point() <= @next
  claim every second in @from..@resume_point() { not rises_at(@view, second) }
  claim match @phase {
    :hidden => not @view.sees(@next - 1)
    :skipping => @view.sees(@next - 1)
    :following(pass) => is_pass_so_far(@view, pass) and pass.set == @next - 1
    :found(pass) => is_pass(@view, pass) and pass.set == @next - 1 and @next <= last_second
  }

pub fn Search.new(take view: View, from: Second) -> Search {
  claim identical(result.view, old view) and result.from == from

  is_up = not view.is_blank((from - 1).floor_div(block_size))
    and view.clear_elevation(from - 1) is not none
  Search { view, from, next: from, phase: if is_up { :skipping } else { :hidden } }
}

// Returns where a new search should start to carry on from this one.
pub fn Search.resume_point(self) -> Position {
  match @phase {
    :hidden | :skipping => @next
    :following(pass) | :found(pass) => pass.rise
  }
}

// Every second before `searched` has been looked at, and `is_visible` is about the last of them.
pub data Progress { searched: Second, is_visible: Bool, resume: Second }

pub fn Search.progress(self) -> Progress {
  require not @is_out_of_time()
  claim result.resume == @resume_point() and result.is_visible == @view.sees(result.searched - 1)

  Progress { searched: @next, is_visible: @phase is not :hidden, resume: @resume_point() }
}

pub fn Search.is_out_of_time(self) -> Bool { @next > last_second }

fn Search.is_done(self) -> Bool { @phase is :found(_) or @is_out_of_time() }

// Searches until it finds the pass, or has worked out about `effort` positions of the satellite.
pub fn Search.advance(edit self, effort: Size) {
  claim identical(@view, old @view) and @from == old @from
  claim if effort > 0 { @is_done() or @next > old @next }

  var spent = 0
  while spent < effort and not @is_done() {
    block = @next / block_size
    block_end = min((block + 1) * block_size, last_second + 1)
    spent += 1
    if @view.is_blank(block) {
      @pass_over_hidden(block_end)
      continue
    }

    while @next < block_end and not @is_done() {
      spent += 1
      match @view.clear_elevation(@next) {
        some(elevation) => @pass_over_visible(elevation)
        none => @pass_over_hidden(@next + 1)
      }
    }
  }
}

// Moves on to `end`, unless that ends a pass.
fn Search.pass_over_hidden(edit self, end: Position) {
  proved require not @is_done() and @next < end
  proved require every second in @next..end { not @view.sees(second) }

  if @phase is :following(pass) {
    @phase = :found(pass)
  } else {
    @phase = :hidden
    @next = end
  }
}

// Moves on by one second.
fn Search.pass_over_visible(edit self, elevation: F64) {
  proved require not @is_done() and @view.sees(@next)
  proved require identical(@view.clear_elevation(@next), some(elevation))

  @phase = match @phase {
    :hidden => :following(Pass { rise: @next, peak: @next, set: @next, elevation })
    :following(pass) if elevation > pass.elevation => {
      :following(Pass { ..pass, peak: @next, set: @next, elevation })
    }
    :following(pass) => :following(Pass { ..pass, set: @next })
    :skipping | :found(_) => @phase
  }

  @next += 1
}

// If the pass has been found, returns it and begins the search for the next.
pub fn Search.take_pass(edit self) -> Pass? {
  claim (result is not none) == (old @phase is :found(_))
  claim identical(@view, old @view)
  claim match result {
    some(pass) => is_first_pass(@view, old @from, pass) and @from == pass.set + 1
    none => identical(self, old self)
  }

  :found(pass) = @phase else return none
  @phase = :skipping
  @from = @next
  pass
}

// A new search from the resume point is looking for the very pass that this one is.
pub proof fn resuming_changes_nothing(search: Search, resume: Second, pass: Pass) {
  require resume == search.resume_point()
  claim is_first_pass(search.view, resume, pass) == is_first_pass(search.view, search.from, pass)
}

// So however the work was divided, the two find the same rise and set.
pub proof fn only_one_pass_is_first(view: View, from: Second, one: Pass, other: Pass) {
  require is_first_pass(view, from, one), is_first_pass(view, from, other)
  claim one.rise == other.rise and one.set == other.set
}
