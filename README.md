# Satellite Pass Streams
A TCP server that tells amateur radio volunteers when a satellite will be above their trees, when
two stations can both see it, and where to point the antenna. It saves nothing and has no sign-in.

    stet build
    tmp/main --listen 127.0.0.1:7373

Connect with any program that sends lines, such as `nc 127.0.0.1 7373`. Here `>` marks what you
send, and `<` what comes back.

    > satellite iss epoch=2027-01-09T00:00:00Z inclination=51.64 node=200 eccentricity=0.0005 perigee=90 anomaly=270 revs_per_day=15.5
    < ok iss
    > station home latitude=52 longitude=-1 height=100 skyline=0:5,90:20,180:8,270:2
    < ok home
    > passes p satellite=iss station=home from=2027-01-09T00:00:00Z credit=1
    < open p resume=2027-01-09T00:00:00Z
    < pass p rise=2027-01-09T09:30:48Z peak=2027-01-09T09:34:41Z set=2027-01-09T09:36:28Z elevation=30.18 resume=2027-01-09T09:36:29Z
    > point aim satellite=iss station=home at=2027-01-09T09:31:48Z hz=145800000
    < pointing aim at=2027-01-09T09:31:48Z azimuth=212.82 elevation=10.68 range_km=1457.9 shift_hz=2923 visible=yes
    > credit p add=1
    < pass p rise=2027-01-09T11:06:27Z peak=2027-01-09T11:11:11Z set=2027-01-09T11:13:27Z elevation=77.36 resume=2027-01-09T11:13:28Z
    > station club latitude=41.9 longitude=12.5 skyline=10
    < ok club
    > windows w satellite=iss stations=home,club from=2027-01-09T00:00:00Z credit=1
    < open w resume=2027-01-09T00:00:00Z
    < window w start=2027-01-09T09:33:05Z peak=2027-01-09T09:35:51Z end=2027-01-09T09:36:28Z elevation=23.37 resume=2027-01-09T09:36:29Z
    > cancel p
    < end p canceled

## Commands
A command is a line of ASCII with a verb, a name that you choose, and `key=value` fields in any
order, except that `tle` has a set's two lines in their place. Every answer repeats the name, so
many calls can share a connection. Angles are in degrees, and times are RFC 3339. Fields in brackets
are optional, and `from` and `at` default to now.

| Command | Fields | Answer |
|-|-|-|
| `satellite NAME` | `epoch inclination node eccentricity perigee anomaly revs_per_day [drag]` | `ok`, with a span if there's a `drag` |
| `tle NAME` | `LINE1 LINE2` | `ok NAME from=TIME until=TIME` |
| `station NAME` | `latitude longitude [height] [skyline]` | `ok` |
| `point NAME` | `satellite station hz [at]` | `pointing` |
| `passes NAME` | `satellite station credit [from] [ongoing]` | `open`, then `pass` and `progress` lines |
| `windows NAME` | `satellite stations credit [from] [ongoing]` | `open`, then `window` and `progress` lines |
| `credit NAME` | `add` | none |
| `cancel NAME` | | `end NAME canceled` |

- **A satellite** has the mean elements of a two-line element set: `node` is the right ascension of
  the ascending node, `perigee` the argument of perigee, and `anomaly` the mean anomaly. `drag` is
  B*, from -1 to 1. With it, even as 0, the satellite is a set, just as if `tle` had given it.
  Without it there's no drag and no span, so use recent elements.
- **A station's** latitude is north, its longitude east, and its height in meters. Its skyline is
  one elevation, or `azimuth:elevation` points that straight lines join. Write north as 0, and not
  360. Height and skyline default to 0.
- **Pointing** gives the azimuth from true north. Listen on `hz + shift_hz`. For an uplink, ask with
  its frequency and transmit on `hz - shift_hz`.
- **A pass** runs from the first to the last second in which the satellite is above the skyline, and
  `elevation` is that of its peak. **A window** is the same for two stations at once, and its peak
  is when the lower of the two elevations is highest. Each uses one credit.
- **Progress** is free, and comes up to four times a second while a stream has credit and finds
  nothing, as in `progress p searched=TIME visible=no resume=TIME`. With `visible=yes`, the
  satellite is up and hasn't set yet, as a geostationary one never does. If you close your sending
  side, you may get one more notice a second, which is how the server learns whether you've gone.
- **To resume a stream,** describe the satellite and stations as before, and open it with `from` set
  to the last `resume` that you received, and the same `ongoing`. That's exact only with the same
  set. A newer one moves each pass a little, so one near the resume point may be repeated or missed.
- **Pointing goes ahead of all searches,** but not of lines that were already sent. So grant only as
  much credit as you're ready to read.

A refused line changes nothing, and gets `error NAME CODE explanation`, with `-` for a name that's
missing or bad. The codes are `unknown_command`, `bad_name`, `bad_field`, `bad_tle`,
`missing_field`, `unknown_field`, `impossible_orbit`, `unknown_satellite`, `unknown_station`,
`unknown_stream`, `name_in_use`, `too_many` and `out_of_span`. So a typo such as `pases`, `Zürich`
or `40°` doesn't cost you your connection. But your first line that isn't blank has to begin with a
verb, in lower case, or you're taken to be speaking another protocol.

Before the server closes a connection it sends `bye` and one of `not_a_command` (for that first
line), `line_too_long`, `idle`, `full` or `shutting_down`. There's no `bye` for a client that begins
with HTTP, TLS or STUN, that has stopped reading, or that has closed its sending side and had all
that it asked for. NOTES.md has the limits.

## The pass that's up right now
`ongoing` is `yes` or `no`, and defaults to `no`. With `ongoing=yes`, a stream begins with the pass
or window that's under way at `from`, as it is in every second from its rise to its set. You get the
whole pass, with its real rise and peak, for one credit. Leave out `from` to ask about now.

    > passes up satellite=iss station=home from=2027-01-09T09:35:00Z credit=2 ongoing=yes
    < open up resume=2027-01-09T09:35:00Z
    < pass up rise=2027-01-09T09:30:48Z peak=2027-01-09T09:34:41Z set=2027-01-09T09:36:28Z elevation=30.18 resume=2027-01-09T09:36:29Z
    < pass up rise=2027-01-09T11:06:27Z peak=2027-01-09T11:11:11Z set=2027-01-09T11:13:27Z elevation=77.36 resume=2027-01-09T11:13:28Z

- If nothing is under way, the field makes no difference. That includes a moment when the satellite
  is behind a tree, or when only one of a window's stations sees it.
- A pass that rose before its set's span, or before 1970, is still left out.
- A long pass takes about a second for each four days of its length, with notices meanwhile. A
  satellite that never sets gives only notices.

## Two-line element sets
Send both lines as they're published, 69 characters each, with spaces or tabs around them.

    > tle iss 1 25544U 98067A   27009.00000000  .00000000  00000-0  30000-3 0  9994 2 25544  51.6400 200.0000 0005000  90.0000 270.0000 15.50000000  1005
    < ok iss from=2026-12-10T00:00:00Z until=2027-02-08T00:00:00Z

This sends a whole downloaded file, with or without title lines, and names each satellite by its
catalog number. Then it passes on what you type, since satellites last only as long as their
connection. A connection may have 256 of them, and you may then pause for up to an hour.

    { tr -d '\r' < amateur.txt | awk '/^1 / { one = $0 } /^2 / { print "tle", $2, one, $0 }'; cat; } |
      nc 127.0.0.1 7373

- **Column 63 of line 1 must be `0` or a space,** whatever the orbit. It names the model that the
  set was fitted to, so anything else, such as 4 for SGP4-XP, gets `bad_tle`.
- **Only a set of over 6.4 revolutions a day gets drag.** It follows near-Earth SGP4 (the 2006
  revision, with WGS-72). A slower one, such as a geostationary or Molniya orbit, follows the same
  model as a satellite without `drag`, which has no Sun or Moon either.
- **A set's span** includes `from` and excludes `until`, which are 30 days before and after its
  epoch. It stops sooner if SGP4 breaks down, as it does when the satellite comes down. An `at` or
  `from` outside the span gets `out_of_span`.
- **A stream ends at `until`,** with a last notice and then `end NAME out_of_span`. It reports a
  pass or window only if the second after it is in the span. If one that it would have reported is
  left unfinished, the notice's `resume` is its rise.

## What's proved
The proofs show that what a stream sends is right. They don't show that it will be sent, or how
soon, and they don't rule out a panic, which would end that connection. Three things are left to
tests, in all of the rules below:
- **The astronomy.** The proofs take as given where the satellite is in each whole second, and
  whether that's above a station's skyline, which is what "visible" means.
- **The text.** That a command's fields are read as you meant them, and that times and numbers are
  spelled rightly in the answer.
- **The shortcut,** by which a search skips time when the satellite is far below the skyline. If it
  were wrong, a pass could be missed, a resumed stream could differ from the first, and a notice's
  `visible` could be wrong. The end of this section says what it rests on.

**Passes and windows.** What's said of a pass goes for a window too.
- The satellite is visible in every second of a pass. No second of it is higher than its peak, and
  no earlier one is as high.
- A satellite that's exactly on the skyline isn't visible. Pointing and searching agree on when it's
  visible.
- No pass that rises at or after a stream's start is left out. A stream ends with `out_of_span` or
  `out_of_time` only if no pass is left that's over before the span or the calendar ends.
- A stream's passes are in time order and never overlap. Each costs one credit, and there are never
  more of them than the credit that was granted.
- A stream that's resumed with the same descriptions and the same `ongoing` begins with the very
  pass that the first would have given next.
- With `ongoing=yes`, a stream that starts in any second of a pass begins with that pass, with the
  same rise, peak, set and elevation. But the pass isn't given if it rose before its span or before
  1970, or if it lasts to the end of the span or the calendar.
- `ongoing=yes` adds at most that one pass, and none if the satellite is hidden at the start. The
  rest are those that would have come without it.
- Both stations see the satellite throughout a window, and any pass at either station that overlaps
  the window contains it. Its elevation is the lower of the two.

**Sets**
- Every set has a span, which has its epoch in it and goes at most 30 days to each side. That it's
  no shorter than it should be, and stops before a breakdown, is only tested.
- No pointing, pass or window is outside its satellite's span, and nor is the second after a pass or
  window.
- A stream that ends with `out_of_span` has a last notice. Its `searched` is `until`, and its
  `visible` is about the span's last second. Its `resume` skips no pass, and is either `until` or
  the rise of a pass that lasts to the end of the span.
- If two lines are accepted as a set, then changing any one of their digits gets them refused.
- Two lines are accepted only if the first has `0` or a space in column 63.

**Commands**
- Parsing a line never panics, whatever its bytes, and the name in the answer is one word of
  printable ASCII. A line with a byte that's neither printable ASCII nor a tab is never carried out.
- A refused line changes nothing.
- If a command is well formed and its orbit is possible, it's refused only for a name that's unknown
  or in use, for a limit, or for a time outside the span. That good commands and real orbits get
  that far is only tested.
- An orbit that's followed without drag has its perigee above the ground, and its apogee within the
  limit.
- A stream opens with the satellite, stations, start, credit and `ongoing` that were asked for. No
  later description, and no command for another stream, changes it. A cancel closes it at once.
- In an `open`, `pass`, `window` or `progress` line, each time is under its own key.

**Taking turns.** A search is done in turns of about a millisecond at most.
- A connection's streams wait in line. A turn goes to the first that's ready for one, which then
  goes to the back.
- A turn works on that stream's own search. What it finds is reported under that stream's name, as a
  pass or a window as was asked, and only while the stream is open.
- A stream has a result or a notice at least once in 20 of its own turns. That's no limit on time,
  since it waits for the turns of other streams and connections.
- The task that answers commands never searches, or waits in line for a turn. Nor does any other
  task of a connection search, unless there's only one processor. That pointing is therefore quick
  is only tested.

**The shortcut.** A search skips a block of 64 seconds if the satellite is too far below the skyline
to reach it. That's proved never to skip a visible second, rounding included, given two facts that
are only tested: the satellite keeps to the speed limit that's worked out for its orbit, and
whatever is over 100 m below the skyline's lowest elevation is hidden. The proof also needs
positions, speeds and directions to be of ordinary sizes, which the same tests check. No block is
skipped for a set whose limit is over 200 km/s.

## What's checked as it runs
If one of these checks failed, the connection would end, and no wrong line would be sent.
- The satellite is hidden in the second before a pass and the second after. The search looks at both
  for every pass, even where the shortcut skipped them.
- A search goes to another task for its turn, where no proof follows it. So each one that comes back
  is checked to have its stream's satellite, stations, starting point and `ongoing`.

## What's only tested
- The astronomy: positions without drag against published SGP4 values (within 25 km for the two
  orbits tried), directions and shifts against worked examples, the skyline between its points, and
  that what's above it counts as visible.
- SGP4: within a meter of the published values for five orbits, and of a separate, plain version for
  five with strong drag. That version also checks the spans, refusals and ranges of 400 sets.
- The two facts that the shortcut rests on, for orbits of every size and dates up to 9999, and for
  sets with any drag. Whole searches are also compared with trying every second, including passes
  that last one second.
- That a stream with `ongoing=yes` gets through a long pass (36 days is the longest tried), and
  keeps giving notices if the satellite never sets.
- Reading commands, with each field's limits and defaults, and each column of a set. Which refusal
  goes first. Spelling a time or a number, and the other kinds of line.
- Which error a mistyped line gets, that it's sent once, and that the connection stays open. That
  the rest of each answer is printable ASCII too. Which first lines end a connection.
- That a stream with credit keeps getting turns, that each turn takes its search further, and that
  each answer is sent. Also that opening and canceling streams leaves the others' turns in order.
- That turns which go to another thread together give the same lines, in the same order, as they
  would one by one, whatever commands come meanwhile.
- That pointing stays quick while others search, whether they find many passes or none. On a single
  processor, it may wait for a few turns of one or two milliseconds each. slow/pointing.py times it
  with up to 800 connections searching, on four, two and one processors. On a quiet machine, a call
  usually took under 0.4 ms.
- That pointing stays quick while others load sets. By hand, with 100 connections each sending 256,
  a call took 1 to 4 ms. A set takes about 2 µs to load, and the slowest that was found took 100.
- Silent clients, slow readers and shutdown. That a client which closes its socket loses its place
  and its searches within five seconds, and one which closes only its sending side loses nothing.
- That a full server says `bye full` and drops nobody, and that the largest session fits in the 8 MB
  allowed for it. It takes under 6 MB.

That connections get equal turns has no test, and was only tried by hand.
