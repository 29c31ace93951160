// One open-ended call: how far its search has got, and how much more the client wants.
import ./search { Pass, Progress, Search }

pub const max_credit = 1_000_000_000

// After this many turns without a pass, a stream sends a progress notice and rests. The rest keeps
// a hopeless search from flooding its client or occupying a core.
const turns_per_notice = 20
const rest_after_notice = 250ms

pub type Credit = Int where 0 <= it <= max_credit

// What a stream has to tell its client. The last two are the `reply.Ending`s of the same names.
pub type Report = found(Pass) | progress(Progress) | out_of_time | out_of_span(last: Progress)

spec data History { granted: Int, sent: List<Pass> }

pub type Stream {
  pub readonly search: Search,
  pub readonly credit: Credit,
  pub readonly silent_turns: Size = 0,
  rests_until: MonotonicTime? = none,
  history: ProofOnly<History>,
}
  claim @silent_turns < turns_per_notice

  // The client is never sent more than it has asked for, and none of its credit is lost.
  claim @history.sent.size + @credit == @history.granted

  // Each pass is over before any later one rises, so they're in order and none is sent twice.
  claim every later in 0..@history.sent.size {
    every earlier in 0..later { @history.sent[earlier].set < @history.sent[later].rise }
  }

  // A stream that's resumed from here can't repeat one either.
  claim every pass in @history.sent { pass.set < @search.from and not @search.ongoing }

pub fn Stream.new(take search: Search, credit: Credit) -> Stream {
  claim identical(result.search, old search) and result.credit == credit
  claim result.history.granted == credit and result.history.sent.is_empty()

  Stream { search, credit, history: proof_only(History { granted: credit, sent: [] }) }
}

// Returns false, and grants nothing, if the stream would have too much credit.
pub fn Stream.grant(edit self, more: Credit) -> Bool {
  claim result == (old @credit + more <= max_credit)
  claim @history.granted == old @history.granted + if result { more } else { 0 }

  if @credit + more > max_credit { return false }
  @credit += more
  @history = proof_only(History { ..@history, granted: @history.granted + more })
  true
}

// Returns how long it is until the stream wants a turn. One without credit costs no work.
pub fn Stream.time_to_turn(self, now: MonotonicTime) -> Duration {
  if @credit == 0 { return forever }
  if @rests_until is some(end) and now < end { end - now } else { 0s }
}

pub fn Stream.is_ready(self, now: MonotonicTime) -> Bool { @time_to_turn(now) == 0s }

// Takes back a copy of this stream's search, which has been advanced. The copy comes from another
// task, where no proof can follow it, so every call checks that it's the right one.
pub fn Stream.report(edit self, take advanced: Search, now: MonotonicTime) -> Report? {
  require @credit > 0, advanced.from == @search.from, advanced.target == @search.target
  require advanced.ongoing == @search.ongoing

  spec target = old advanced.target
  spec from = old @search.from
  spec ongoing = old @search.ongoing
  claim @search.target == old @search.target and identical(@search.target, old advanced.target)
  claim @history.granted == old @history.granted
  claim @credit == old @credit - if result is some(:found(_)) { 1 } else { 0 }
  claim if result is some(:found(pass)) {
    search.is_next_pass(target, from, ongoing, pass)
      and search.is_inside_span(target, pass)
      and @search.from == pass.set + 1
      and not @search.ongoing
      and identical(@history.sent, old @history.sent + [pass])
  } else {
    @search.from == from
      and @search.ongoing == ongoing
      and identical(@history.sent, old @history.sent)
  }

  // A stream can't stay silent, since the count of silent turns has a limit.
  claim if result is none { @silent_turns == old @silent_turns + 1 }

  // Resuming from a notice neither repeats a pass nor skips one.
  claim if result is some(:progress(progress)) {
    search.is_resume_point(target, from, ongoing, progress.resume)
  }

  claim if result is some(:out_of_time | :out_of_span(_)) {
    search.has_no_pass_left(target, from, ongoing)
  }

  claim if result is some(:out_of_time) { @search.target.orbit().span is none }
  claim if result is some(:out_of_span(last)) { search.is_last_notice(target, from, ongoing, last) }

  @search = advanced
  if @search.take_pass() is some(pass) {
    @credit -= 1
    @silent_turns = 0
    @history = proof_only(History { ..@history, sent: @history.sent + [pass] })
    return :found(pass)
  }

  if @search.is_at_end() {
    if @search.target.orbit().span is none { return :out_of_time }
    return :out_of_span(@search.progress())
  }

  if @silent_turns + 1 < turns_per_notice {
    @silent_turns += 1
    return none
  }

  @silent_turns = 0
  @rests_until = now + rest_after_notice
  :progress(@search.progress())
}
