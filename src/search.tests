import ./elements { ElementSet }
import ./orbit { Orbit }
import ./samples { Dragged, Setting, epoch, iss, orbit_of, station_at }

// The plain version, which asks where to point in every second.
fn passes_by_pointing(view: View, from: Second, until: Second) -> List<Pass> {
  pointings = List.filled_by(until - from + 1, i => view.pointing(from - 1 + i, 1.0))
  runs = pointings.chunks_by(pointing => pointing.is_visible).list()
  var passes = List<Pass>()
  for i, run in runs {
    // The first and last runs may go on outside the range.
    if i == 0 or i == runs.size - 1 or not run[0].is_visible { continue }
    peak = run.min_by(pointing => -pointing.direction.elevation) else panic("an empty run")
    passes.push(Pass {
      rise: run[0].at,
      peak: peak.at,
      set: run[run.size - 1].at,
      elevation: peak.direction.elevation,
    })
  }

  passes
}

// With `restarts`, each piece of the work that ends outside a pass is followed by a new search.
fn passes_by_search(
  target: Target,
  from: Second,
  until: Second,
  effort: Size,
  restarts: Bool,
  ongoing: Bool = false,
) -> List<Pass> {
  var search = Search(target, from, ongoing), passes = List<Pass>()
  while search.next < until {
    search.advance(effort)
    if search.take_pass() is some(pass) and pass.set + 1 < until { passes.push(pass) }
    if restarts and search.resume_point() == search.next {
      search = Search(target, search.next, ongoing)
    }
  }

  passes
}

fn first_pass(view: View, from: Second, ongoing: Bool = false) -> Pass {
  var search = Search(:one(view), from, ongoing)
  search.advance(1_000_000)
  search.take_pass() else panic("no pass")
}

fn iss_from_home() -> View { View { orbit: iss(), station: station_at(52.0, -1.0) } }

test "a search finds what trying every second finds" (
  setting: Setting,
  effort: u8,
  restarts: Bool,
) {
  (view, from, until) = (setting.view(), setting.start + 1, setting.start + 15_000)
  expect passes_by_search(:one(view), from, until, Int(effort) + 1, restarts)
    == passes_by_pointing(view, from, until)
}

// These are the passes that the shortcut comes nearest to hiding.
test "a pass that barely clears the skyline is found" (setting: Setting) {
  (view, from, until) = (setting.view(), setting.start + 1, setting.start + 7000)
  (latitude, longitude) = (F64(setting.latitude), F64(setting.longitude))
  open_sky = View { ..view, station: station_at(latitude, longitude, [(0.0, -90.0)]) }
  elevations = List.filled_by(until - from, i => open_sky.clear_elevation(from + i) else -90.0)
  highest = elevations.max() else panic("no seconds")
  outline = [(0.0, max(highest - 1e-9, -90.0))]
  grazed = View { ..view, station: station_at(latitude, longitude, outline) }
  expect passes_by_search(:one(grazed), from, until, 1000, false)
    == passes_by_pointing(grazed, from, until)
}

test "a pass of one second is found, wherever it falls in its block" {
  // This is the fastest satellite over the ground. Each degree to the west delays it by some 13 s.
  orbit = orbit_of(180.0, 0.0, 17.0)
  var places = Set<Int>()
  for step in 0..2 * block_size {
    longitude = -F64(step) / 20.0
    whole = first_pass(View { orbit, station: station_at(2.0, longitude) }, epoch)
    view = View { orbit, station: station_at(2.0, longitude, [(0.0, whole.elevation - 1e-9)]) }
    expect first_pass(view, epoch) == Pass { ..whole, rise: whole.peak, set: whole.peak }
    places.add(whole.peak % block_size)
  }

  expect places.size == block_size
}

test "a mast splits a pass, and a gap in the trees makes a short one" {
  mast = [(0.0, 0.0), (179.0, 0.0), (180.0, 90.0), (181.0, 0.0)]
  gap = [(0.0, 90.0), (179.0, 90.0), (180.0, 0.0), (181.0, 90.0)]
  view = View { orbit: iss(), station: station_at(52.0, -1.0, each(mast, gap)) }
  passes = passes_by_search(:one(view), epoch, epoch + 300_000, 1000, false)
  expect passes == passes_by_pointing(view, epoch, epoch + 300_000)
  expect passes.any(pass => pass.set - pass.rise < 3)
    or (passes.size > 20 and passes.any(one => passes.any(other => 1 < other.rise - one.set < 10)))
}

test "a pass counts if it rises in the first second, and not if it's under way" {
  view = iss_from_home()
  pass = first_pass(view, epoch)
  expect first_pass(view, pass.rise) == pass
  expect first_pass(view, each(pass.rise + 1, pass.peak, pass.set))
    == first_pass(view, pass.set + 1)
  expect first_pass(view, pass.set + 1).rise > pass.set + 1
}

test "a pass that hasn't set by the end of 9999 isn't reported" {
  // The satellite passes over each longitude in turn, so one of these stations has it overhead.
  views = List.filled_by(36, i => View {
    orbit: orbit_of(0.0, 0.0, 15.0),
    station: station_at(0.0, F64(i - 18) * 10.0),
  })

  view = views.first_where(one => one.clear_elevation(last_second) is not none) else panic("hidden")
  var search = Search(:one(view), last_second - 2000)
  search.advance(100_000)
  expect search.resume_point() < last_second
  expect search.is_at_end() and search.take_pass() is none
}

test "a search may start in the first second of 1970" {
  expect first_pass(iss_from_home(), 0).rise < 86_400
}

test "a search stops at the end of the year 9999" {
  view = View { orbit: orbit_of(0.0, 0.0, 15.0), station: station_at(each(0.0, 80.0), 0.0) }
  var search = Search(:one(view), each(last_second - 20_000, last_second))
  for _ in 0..5 {
    search.advance(100_000)
    _ = search.take_pass()
  }

  expect search.is_at_end()
}

// The overlaps of two stations' passes, as pairs of a first and a last second.
fn overlaps(passes: [Pass], others: [Pass]) -> List<(Int, Int)> {
  passes
    .flat_map(pass => others.map(other => (max(pass.rise, other.rise), min(pass.set, other.set))))
    .filter(((start, end)) => start <= end)
}

test "the shared windows are the overlaps of the two stations' passes" {
  trees = [(10.0, 30.0), (60.0, 2.0), (170.0, 15.0), (175.0, 50.0), (180.0, 0.0)]
  (latitude, longitude, is_in_reach) =
    each((52.0, -1.0, true), (41.0, 12.0, true), (-35.0, 150.0, false))
  first = iss_from_home()
  other = View { orbit: iss(), station: station_at(latitude, longitude, trees) }
  until = epoch + 3 * 86_400
  windows = passes_by_search(:both(first, other), epoch, until, 1000, each(false, true))

  expect windows.map(window => (Int(window.rise), Int(window.set)))
    == overlaps(passes_by_pointing(first, epoch, until), passes_by_pointing(other, epoch, until))
  expect (windows.size > 5) == is_in_reach
  for window in windows {
    elevations = [first, other].map(view => view.pointing(window.peak, 1.0).direction.elevation)
    expect elevations.min() == window.elevation
  }
}

// Compares the two from the start of the span, and up to its end. Returns how many passes it saw.
fn check_span(orbit: Orbit, latitude: F64, longitude: F64) -> Int {
  span = orbit.span else panic("no span")
  view = View { orbit, station: station_at(latitude, longitude) }
  var count = 0
  for from in [span.from, span.until - 6000] {
    passes = passes_by_search(:one(view), from, from + 6000, 1000, false)
    expect passes == passes_by_pointing(view, from, from + 6000)
    count += passes.size
  }

  count
}

test "a search finds what trying every second finds, however strong the drag" (
  set: Dragged,
  setting: Setting,
) {
  orbit = set.orbit() else return
  _ = check_span(orbit, F64(setting.latitude) * 0.3, F64(setting.longitude))
}

test "no pass of the wildest sets is left out" {
  orbits = samples.wildest(40).filter_map(set => set.orbit())
  expect orbits.sum(orbit => check_span(orbit, 1.0, 30.0)) > 40
}

type Crossing = rise | set

// Returns a view over the equator in which the satellite is first or last seen in this second.
fn view_with(crossing: Crossing, orbit: Orbit, second: Int) -> View {
  overhead = orbit.position(F64(if crossing is :rise { second + 60 } else { second - 60 }))
  longitude = overhead.y.atan2(overhead.x).to_degrees()
  open_sky = View { orbit, station: station_at(0.0, longitude) }
  elevation = open_sky.clear_elevation(second) else panic("hidden")
  View { orbit, station: station_at(0.0, longitude, [(0.0, elevation - 1e-9)]) }
}

fn equatorial_set() -> Orbit {
  Orbit.of_set(ElementSet { elements: samples.elements_of(0.0, 0.0, 15.0), drag: 0.0003 })
}

test "a pass is reported only if the second after it is in the span" {
  orbit = equatorial_set()
  until = orbit.end()
  set = until - each(0, 1, 2)
  view = view_with(:set, orbit, set)
  var search = Search(:one(view), until - 1000)
  search.advance(1_000_000)
  expect search.take_pass()?.set == if set == until - 2 { set } else { none }

  search.advance(1_000_000)
  last = search.progress()
  expect search.is_at_end() and last.searched == until
  if set == until - 2 {
    expect not last.is_visible and last.resume == until
  } else {
    expect last.is_visible
    expect view.clear_elevation(last.resume) is not none
    expect view.clear_elevation(last.resume - 1) is none
  }
}

test "with ongoing, a search finds the passes that haven't set by its start" (
  setting: Setting,
  choice: u8,
  effort: u8,
  restarts: Bool,
) {
  (view, until) = (setting.view(), setting.start + 15_000)
  passes = passes_by_pointing(view, setting.start + 1, until)
  if passes.is_empty() { return }
  chosen = passes[choice % passes.size]
  for from in [
    chosen.rise - 1,
    chosen.rise,
    chosen.rise + 1,
    chosen.peak,
    chosen.set,
    chosen.set + 1,
  ] {
    expect passes_by_search(:one(view), from, until, Int(effort) + 1, restarts, ongoing: true)
      == passes.filter(pass => pass.set >= from)
  }
}

test "with ongoing, each second of a flyover behind a fence gives the right passes and windows" {
  fence = List.filled_by(180, i => (F64(i) * 2.0, F64(i % 2) * 90.0))
  fenced = View { orbit: iss(), station: station_at(41.9, 12.5, fence) }
  target: Target = each(Target.one(fenced), Target.both(iss_from_home(), fenced))
  (start, until) = (epoch + 9 * 3600 + 25 * 60, epoch + 9 * 3600 + 45 * 60)
  passes = passes_by_search(target, start, until, 1000, false)
  expect passes.size > 10 and passes.any(pass => pass.rise == pass.set)
  for from in start..until {
    expect passes_by_search(target, from, until, 1000, false, ongoing: true)
      == passes.filter(pass => pass.set >= from)
  }
}

test "a tie for the peak goes to the earlier second, whichever was looked at first" {
  pass = Pass { rise: 5, peak: 5, set: 5, elevation: 30.0 }
  expect pass.with_next(30.0) == Pass { ..pass, set: 6 }
  expect pass.with_previous(30.0) == Pass { ..pass, rise: 4, peak: 4 }
}

test "a pass that's under way is left out if it rose before its span, or before 1970" {
  orbit = each(equatorial_set(), orbit_of(0.0, 0.0, 15.0))
  rise = orbit.start() + each(-20, -1, 0, 1)
  view = view_with(:rise, orbit, rise)
  pass = first_pass(view, orbit.start() + each(0, 1, 2, 60), ongoing: true)
  expect pass == first_pass(view, orbit.start())
  expect if rise >= orbit.start() { pass.rise == rise } else { pass.rise > rise + 3600 }
}

test "a pass that's under way at the end of the span ends as it does for an earlier search" {
  orbit = equatorial_set()
  until = orbit.end()
  view = view_with(:set, orbit, until - each(0, 1, 2))
  effort = each(1, 2, 5000)
  endings = [until - 1000, until - each(2, 3, 60)].map(from => {
    var search = Search(:one(view), from, ongoing: true), passes = List<Pass>()
    while not search.is_at_end() {
      search.advance(effort)
      if search.take_pass() is some(pass) { passes.push(pass) }
    }

    (passes, search.progress())
  })

  expect endings[0] == endings[1]
}

test "a search that runs out of calendar doesn't wait for the rise of a pass that's under way" {
  always_up = View { orbit: iss(), station: station_at(0.0, 0.0, [(0.0, -90.0)]) }
  var search = Search(:one(always_up), last_second - each(0, 1, 1000), ongoing: true)
  search.advance(5000)
  expect search.is_at_end() and search.take_pass() is none
}
