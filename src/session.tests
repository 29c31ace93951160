import ./samples { epoch, iss, station_at }
import ./searcher
import ./utc { Second }

type Name = a | b
type Day = Int where 0 <= it <= 2
type Few = Int where 0 <= it <= 3

// A turn is started and finished in separate steps, so that commands can come in between.
type Step = open(Name, Day, Few) | grant(Name, Few) | cancel(Name) | start | finish

// What the client may still be sent on a stream.
data Expected { from: Second, credit: Int }

fn command(edit session: Session, name: Name, take given: Command) -> Reply? {
  session.handle(:command(name.name, given))
}

// Checks a turn's reply against what the client asked for.
fn check(edit model: Map<Text, Expected>, answer: Reply?) {
  reply = answer else return
  :pass(name, pass) = reply else panic("not a pass")
  edit expected = model.get(name) else panic("{name} isn't open")
  var fresh = Search(:one(View { orbit: iss(), station: station_at(52.0, -1.0) }), expected.from)
  fresh.advance(1_000_000)
  if expected.credit == 0 or fresh.take_pass() != pass { panic("{name} wasn't owed {pass}") }
  expected = Expected { from: pass.set + 1, credit: expected.credit - 1 }
}

fn play(steps: [Step]) {
  now = Clock.monotonic()
  var session = Session(), model = Map<Text, Expected>(), running: Search? = none
  session.satellites["iss"] = iss()
  session.stations["home"] = station_at(52.0, -1.0)

  // At the end, there are enough turns for all the credit that's left.
  for step in steps
      + List.filled(20 * steps.size, [Step.start, Step.finish]).flat_map(pair => pair) {
    match step {
      :open(name, day, credit) => {
        from = epoch + day * 86_400
        answer = command(edit session, name, :passes("iss", "home", from, credit))
        expect (answer == :opened(name.name, from)) == not model.has(name.name)
        _ = model.get_or_insert(name.name, Expected { from, credit })
      }
      :grant(name, more) => {
        expect (command(edit session, name, :credit(more)) is none) == model.has(name.name)
        if edit model.get(name.name) is some(expected) { expected.credit += more }
      }
      :cancel(name) => {
        was_open = model.swap_remove(name.name) is not none
        expect (command(edit session, name, :cancel) == :ended(name.name, :canceled)) == was_open
      }
      :start => if session.start_turn(now) is some(search) {
        expect running is none
        running = search
      }
      :finish => if running.take() is some(search) {
        check(edit model, session.finish_turn(searcher.after_turn(search), now))
      }
    }
  }

  expect model.all((_, expected) => expected.credit == 0)
}

test "each stream gets its own next passes, as many as it has credit for" (steps: List<Step>) {
  play(steps)
}

test "a canceled stream's turn doesn't go to a new stream of the same name" {
  play([:open(:a, 0, 1), :start, :cancel(:a), :open(:a, each(0, 1), each(0, 1)), :start, :finish])
}
