// One open-ended call: how far its search has got, and how much more the client wants.
import ./search { Pass, Search }

pub const max_credit = 1_000_000_000

pub type Credit = Int where 0 <= it <= max_credit

// What a stream has to tell its client.
pub type Report = found(Pass) | out_of_time

spec data History { granted: Int, sent: List<Pass> }

pub type Stream { pub readonly search: Search, credit: Credit, history: ProofOnly<History> }
  // The client is never sent more than it has asked for, and none of its credit is lost.
  claim @history.sent.size + @credit == @history.granted

  // Each pass is over before any later one rises, so they're in order and none is sent twice.
  claim every later in 0..@history.sent.size {
    every earlier in 0..later { @history.sent[earlier].set < @history.sent[later].rise }
  }

  // A stream that's resumed from here can't repeat one either.
  claim every pass in @history.sent { pass.set < @search.from }

pub fn Stream.new(take search: Search, credit: Credit) -> Stream {
  claim result.history.granted == credit and result.history.sent.is_empty()

  Stream { search, credit, history: proof_only(History { granted: credit, sent: [] }) }
}

// Returns false, and grants nothing, if the stream would have too much credit.
pub fn Stream.grant(edit self, more: Credit) -> Bool {
  claim result == (old @credit + more <= max_credit)
  claim @history.granted == old @history.granted + if result { more } else { 0 }

  if @credit + more > max_credit { return false }
  @credit += more
  @history = proof_only(History { ..@history, granted: @history.granted + more })
  true
}

// A stream without credit costs no work.
pub fn Stream.wants_work(self) -> Bool { @credit > 0 }

// Takes back a copy of this stream's search, which has been advanced.
pub fn Stream.report(edit self, take advanced: Search) -> Report? {
  require @wants_work(), advanced.from == @search.from
  claim @history.granted == old @history.granted
  claim if result is some(:found(pass)) {
    search.is_first_pass(@search.view, old @search.from, pass)
      and @search.from == pass.set + 1
      and identical(@history.sent, old @history.sent + [pass])
  } else {
    @search.from == old @search.from and identical(@history.sent, old @history.sent)
  }

  @search = advanced
  if @search.take_pass() is some(pass) {
    @credit -= 1
    @history = proof_only(History { ..@history, sent: @history.sent + [pass] })
    return :found(pass)
  }

  if @search.is_out_of_time() { :out_of_time } else { none }
}
