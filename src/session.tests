import ./elements { ElementSet }
import ./job
import ./samples { Satellite, Site, described, epoch, stream_call }
import ./utc { Second }

type Name = a | b | c
type Day = Int where 0 <= it <= 1
type Few = Int where 0 <= it <= 3

// Both satellites pass over these.
type BusySite = Site where it is not :pole

// What a stream asks for. With a second site, that's windows.
data Call {
  satellite: Satellite = :iss,
  site: BusySite = :home,
  other: BusySite? = none,
  day: Day = 0,
  ongoing: Bool = false,
}

// A turn is started and finished in separate steps, so that commands can come in between.
type Step = open(Name, Call, Few) | grant(Name, Few) | cancel(Name) | start | finish

// What the client may still be sent on a stream.
data Expected { call: Call, from: Second, credit: Int }

// At 09:35 on the first day, the ISS is up at both sites.
fn Call.from(self) -> Second { epoch + @day * 86_400 + 9 * 3600 + 35 * 60 }

fn Call.command(self, credit: Few) -> Command {
  match @other {
    some(other) =>
      stream_call(@satellite.name, :both(@site.name, other.name), @from(), credit, @ongoing)
    none => stream_call(@satellite.name, :one(@site.name), @from(), credit, @ongoing)
  }
}

fn Call.target(self) -> Target {
  view = View { orbit: @satellite.orbit(), station: @site.station() }
  other = @other else return :one(view)
  :both(view, View { ..view, station: other.station() })
}

fn command(edit session: Session, name: Name, take given: Command) -> Reply? {
  session.handle(:command(name.name, given))
}

// Checks a reply against what the client asked for.
fn check(edit model: Map<Text, Expected>, reply: Reply) {
  (name, pass, is_window) = match reply {
    :pass(named, found) => (named, found, false)
    :window(named, found) => (named, found, true)
    else => panic("not a pass")
  }

  edit expected = model.get(name) else panic("{name} isn't open")
  var fresh = Search(expected.call.target(), expected.from, expected.call.ongoing)
  fresh.advance(1_000_000)
  if expected.credit == 0 or fresh.take_pass() != pass { panic("{name} wasn't owed {pass}") }
  if is_window != (expected.call.other is not none) { panic("{name} got the wrong kind of line") }
  expected = Expected { ..expected, from: pass.set + 1, credit: expected.credit - 1 }
}

fn play(steps: [Step]) {
  now = Clock.monotonic()
  var session = described(), model = Map<Text, Expected>(), running: Search? = none

  // At the end, there are enough turns for all the credit that's left.
  for step in steps
      + List.filled(20 * steps.size, [Step.start, Step.finish]).flat_map(pair => pair) {
    match step {
      :open(name, call, credit) => {
        answer = command(edit session, name, call.command(credit))
        expect (answer == :opened(name.name, call.from())) == not model.has(name.name)
        _ = model.get_or_insert(name.name, Expected { call, from: call.from(), credit })
      }
      :grant(name, more) => {
        expect (command(edit session, name, :credit(more)) is none) == model.has(name.name)
        if edit model.get(name.name) is some(expected) { expected.credit += more }
      }
      :cancel(name) => {
        was_open = model.swap_remove(name.name) is not none
        expect (command(edit session, name, :cancel) == :ended(name.name, :canceled)) == was_open
      }
      :start => if session.schedule.start_turn(now) is some(search) {
        expect running is none
        running = search
      }
      :finish => if running.take() is some(search) {
        for reply in session.schedule.finish_turn(job.after_turn(search), now) {
          check(edit model, reply)
        }
      }
    }
  }

  expect model.all((_, expected) => expected.credit == 0)
}

test "each stream gets its own next passes, as many as it has credit for" (steps: List<Step>) {
  play(steps)
}

// Returns a call that differs from the default one in at most one way.
fn each_call() -> Call {
  each(
    Call {},
    Call { day: 1 },
    Call { satellite: :polar },
    Call { site: :club },
    Call { other: :club },
    Call { ongoing: true },
  )
}

test "two streams that are nearly alike don't get each other's passes" {
  play([:open(:a, Call {}, 2), :open(:b, each_call(), 2)])
}

test "a canceled stream's turn doesn't go to a new stream of the same name" {
  play([
    :open(:a, Call {}, 1),
    :start,
    :cancel(:a),
    :open(:a, each_call(), each(0, 1)),
    :start,
    :finish,
  ])
}

const until = epoch + 30 * 86_400

fn with_set() -> Session {
  var session = described()
  set = ElementSet { elements: samples.elements_of(51.64, 0.0005, 15.5), drag: 0.0003 }
  session.satellites["set"] = Orbit.of_set(set) catch _ { panic("refused") }
  session
}

fn code_of(answer: Reply?) -> reply.Code? {
  if answer is some(:refused(_, refusal)) { refusal.code } else { none }
}

test "a call is refused outside its satellite's span, and opens no stream" {
  from = epoch - 30 * 86_400
  at: Second = each(0, from - 1, from, until - 1, until, utc.last_second)
  call: Command = each(
    Command.point("set", "home", at, 1.0),
    stream_call("set", :one("home"), at, 1, each(false, true)),
    stream_call("set", :both("home", "club"), at, 1, each(false, true)),
  )

  var session = with_set()
  is_inside = at == from or at == until - 1
  expect code_of(command(edit session, :a, call)) == if is_inside { none } else { :out_of_span }
  expect is_inside or not session.schedule.has_streams()
}

test "every other refusal goes ahead of one for the span" {
  var session = with_set()
  for i in 0..max_streams { _ = session.handle(:command("{i}", Call {}.command(0))) }
  (name, station, code) = each(
    ("new", "nowhere", reply.Code.unknown_station),
    ("0", "home", reply.Code.name_in_use),
    ("new", "home", reply.Code.too_many),
  )
  call = stream_call("set", :one(station), until, 1)
  expect code_of(session.handle(:command(name, call))) == code
}

test "a stream that reaches the end of its span is closed" {
  now = Clock.monotonic()
  var session = with_set()
  _ = command(edit session, :a, stream_call("set", :one("home"), until - 1, 1))
  search = session.schedule.start_turn(now) else panic("no turn")
  expect session.schedule.finish_turn(job.after_turn(search), now).map(reply => reply.line()) == [
    "progress a searched=2027-02-08T00:00:00Z visible=no resume=2027-02-08T00:00:00Z\n",
    "end a out_of_span\n",
  ]
  expect not session.schedule.has_streams()
}
