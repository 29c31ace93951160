# Satellite Pass Streams
This is a TCP server for amateur radio volunteers. It tells you when a satellite will be above your
trees, when two stations can both see it, and where to point the antenna. It saves nothing and has
no sign-in.

## Finding passes
Build the server and start it.

    stet build
    tmp/main --listen 127.0.0.1:7373

Most people describe their satellites with a downloaded file of two-line element sets, with or
without title lines. To get the answers below, save this made-up one as amateur.txt.

    ISS (ZARYA)
    1 25544U 98067A   27009.00000000  .00000000  00000-0  30000-3 0  9994
    2 25544  51.6400 200.0000 0005000  90.0000 270.0000 15.50000000  1005

In another terminal, this command sends the file, and names each satellite by its catalog number.
Then it passes on what you type, since satellites last only as long as their connection. A
connection may have 256 of them, and you may then pause for up to an hour.

    { tr -d '\r' < amateur.txt | awk '/^1 / { one = $0 } /^2 / { print "tle", $2, one, $0 }'; cat; } |
      nc 127.0.0.1 7373

Now describe your station, and ask for passes. You get one for each credit that you grant. Here `>`
marks what you type, and `<` what comes back. With a file of your own, leave out `from` and `at` to
ask about now. The first answer gives the set's span, which is the time that it may be used for.

    < ok 25544 from=2026-12-10T00:00:00Z until=2027-02-08T00:00:00Z
    > station home latitude=52 longitude=-1 height=100 skyline=0:5,90:20,180:8,270:2
    < ok home
    > passes p satellite=25544 station=home from=2027-01-09T00:00:00Z credit=1
    < open p resume=2027-01-09T00:00:00Z
    < pass p rise=2027-01-09T09:30:51Z peak=2027-01-09T09:34:42Z set=2027-01-09T09:36:26Z elevation=29.72 resume=2027-01-09T09:36:27Z
    > credit p add=1
    < pass p rise=2027-01-09T11:06:30Z peak=2027-01-09T11:11:11Z set=2027-01-09T11:13:24Z elevation=76.87 resume=2027-01-09T11:13:25Z
    > cancel p
    < end p canceled

You can also ask where to point, and when you and another station can both see the satellite.

    > point aim satellite=25544 station=home at=2027-01-09T09:31:48Z hz=145800000
    < pointing aim at=2027-01-09T09:31:48Z azimuth=212.85 elevation=10.40 range_km=1460.8 shift_hz=2932 visible=yes
    > station club latitude=41.9 longitude=12.5 skyline=10
    < ok club
    > windows w satellite=25544 stations=home,club from=2027-01-09T00:00:00Z credit=1
    < open w resume=2027-01-09T00:00:00Z
    < window w start=2027-01-09T09:33:07Z peak=2027-01-09T09:35:52Z end=2027-01-09T09:36:26Z elevation=23.10 resume=2027-01-09T09:36:27Z

## Commands
A command is a line of ASCII with a verb, a name that you choose, and `key=value` fields in any
order, except that `tle` has a set's two lines in their place. Every answer repeats the name, so
many calls can share a connection. Angles are in degrees, and times are RFC 3339. Fields in brackets
are optional, and `from` and `at` default to now.

| Command | Fields | Answer |
|-|-|-|
| `tle NAME` | `LINE1 LINE2` | `ok NAME from=TIME until=TIME` |
| `satellite NAME` | `epoch inclination node eccentricity perigee anomaly revs_per_day [drag]` | `ok`, with a span if there's a `drag` |
| `station NAME` | `latitude longitude [height] [skyline]` | `ok` |
| `point NAME` | `satellite station hz [at]` | `pointing` |
| `passes NAME` | `satellite station credit [from] [ongoing]` | `open`, then `pass` and `progress` lines |
| `windows NAME` | `satellite stations credit [from] [ongoing]` | `open`, then `window` and `progress` lines |
| `credit NAME` | `add` | none |
| `cancel NAME` | | `end NAME canceled` |

- **A station's** latitude is north, its longitude east, and its height in meters. Its skyline is
  one elevation, or `azimuth:elevation` points that straight lines join. Write north as 0, and not
  360. Height and skyline default to 0.
- **Pointing** gives the azimuth from true north. Listen on `hz + shift_hz`. For an uplink, ask with
  its frequency and transmit on `hz - shift_hz`.
- **A pass** runs from the first to the last second in which the satellite is above the skyline, and
  `elevation` is that of its peak. **A window** is the same for two stations at once, and its peak
  is when the lower of the two elevations is highest. Each uses one credit.
- **Progress** is free, and comes up to four times a second while a stream has credit and finds
  nothing, as in `progress p searched=TIME visible=no resume=TIME`. With `visible=yes`, the
  satellite is up and hasn't set yet, as a geostationary one never does. If you close your sending
  side, you may get one more notice a second, which is how the server learns whether you've gone.
- **To resume a stream,** describe the satellite and stations as before, and open it with `from` set
  to the last `resume` that you received, and the same `ongoing`. That's exact only with the same
  set. A newer one moves each pass a little, so one near the resume point may be repeated or missed.
- **Pointing goes ahead of all searches,** but not of lines that were already sent. So grant only as
  much credit as you're ready to read.

A refused line changes nothing, and gets `error NAME CODE explanation`, with `-` for a name that's
missing or bad. The codes are `unknown_command`, `bad_name`, `bad_field`, `bad_tle`,
`missing_field`, `unknown_field`, `impossible_orbit`, `unknown_satellite`, `unknown_station`,
`unknown_stream`, `name_in_use`, `too_many` and `out_of_span`. So a typo such as `pases`, `Zürich`
or `40°` doesn't cost you your connection. But your first line that isn't blank has to begin with a
verb, in lower case, or you're taken to be speaking another protocol.

Before the server closes a connection it sends `bye` and one of `not_a_command` (for that first
line), `line_too_long`, `idle`, `full` or `shutting_down`. There's no `bye` for a client that begins
with HTTP, TLS or STUN, that has stopped reading, or that has closed its sending side and had all
that it asked for. NOTES.md has the limits.

## The pass that's up right now
`ongoing` is `yes` or `no`, and defaults to `no`. With `ongoing=yes`, a stream begins with the pass
or window that's under way at `from`, as it is in every second from its rise to its set. You get the
whole pass, with its real rise and peak, for one credit. Leave out `from` to ask about now.

    > passes up satellite=25544 station=home from=2027-01-09T09:35:00Z credit=1 ongoing=yes
    < open up resume=2027-01-09T09:35:00Z
    < pass up rise=2027-01-09T09:30:51Z peak=2027-01-09T09:34:42Z set=2027-01-09T09:36:26Z elevation=29.72 resume=2027-01-09T09:36:27Z

- If nothing is under way, the field makes no difference. That includes a moment when the satellite
  is behind a tree, or when only one of a window's stations sees it.
- A pass that rose before its set's span, or before 1970, is still left out.
- A long pass takes about a second for each four days of its length, with notices meanwhile. A
  satellite that never sets gives only notices.

## Two-line element sets
To send one set yourself, give it any name, and then both lines as they're published, 69 characters
each, with spaces or tabs around them.

    > tle iss 1 25544U 98067A   27009.00000000  .00000000  00000-0  30000-3 0  9994 2 25544  51.6400 200.0000 0005000  90.0000 270.0000 15.50000000  1005
    < ok iss from=2026-12-10T00:00:00Z until=2027-02-08T00:00:00Z

- **Column 63 of line 1 must be `0` or a space,** whatever the orbit. It names the model that the
  set was fitted to, so anything else, such as 4 for SGP4-XP, gets `bad_tle`.
- **Only a set of over 6.4 revolutions a day gets drag.** It follows near-Earth SGP4 (the 2006
  revision, with WGS-72). A slower one, such as a geostationary or Molniya orbit, follows the same
  model as a satellite without `drag`, which has no Sun or Moon either.
- **A set's span** includes `from` and excludes `until`, which are 30 days before and after its
  epoch. It stops sooner if SGP4 breaks down, as it does when the satellite comes down. An `at` or
  `from` outside the span gets `out_of_span`.
- **A stream ends at `until`,** with a last notice and then `end NAME out_of_span`. It reports a
  pass or window only if the second after it is in the span. If one that it would have reported is
  left unfinished, the notice's `resume` is its rise.

## Describing an orbit by its elements
If you don't have a set's two lines, `satellite` takes the same mean elements as fields. `node` is
the right ascension of the ascending node, `perigee` the argument of perigee, and `anomaly` the mean
anomaly.

    > satellite iss epoch=2027-01-09T00:00:00Z inclination=51.64 node=200 eccentricity=0.0005 perigee=90 anomaly=270 revs_per_day=15.5
    < ok iss

`drag` is B*, from -1 to 1. With it, even as 0, the satellite is a set, just as if `tle` had given
it. Without it there's no drag and no span, and nothing warns you of old elements, so use recent
ones.

## What's proved
The proofs show that what a stream sends is right, but not that it will be sent, or how soon. They
take as given where the satellite is and whether that's above your skyline, which is what "visible"
means here. They also assume that a search is right to skip ahead while the satellite is far below
the skyline. What's said of a pass goes for a window too.

- The satellite is visible in every second of a pass, and not when it's exactly on the skyline. The
  peak is the first of the highest seconds. Pointing agrees on when it's visible.
- No pass that rises at or after a stream's start is skipped. A stream ends by itself only when no
  pass is left that's over before the span or the calendar ends.
- Passes come in time order, never overlap, and never outnumber the credit that was granted.
- A stream that's resumed with the same descriptions and the same `ongoing` begins with the very
  pass that the first would have given next.
- `ongoing=yes` adds at most one pass, which is the same whichever of its seconds you ask in.
- A window lies inside a pass at both stations, and its elevation is the lower of the two.
- No pointing, pass or window is outside its satellite's span, which goes at most 30 days to each
  side of the epoch.
- A set is refused if it's marked for another model, or if it's a good one with one digit changed.
- No line can crash the parser, whatever its bytes, and a refused line changes nothing.
- An open stream keeps the satellite and stations that it was opened with. No command for another
  stream changes it, and a cancel closes it at once.
- The code that answers commands never searches.

Two more things are checked on every call: that the satellite is hidden just before a pass and just
after it, and that a search's result is for its stream's own satellite, stations and start. The
proofs don't rule out a failed check, or a crash outside the parser. A failed check would end your
connection, and no wrong line would be sent.

## What's only tested
- **The astronomy is only tested.** SGP4 is within a meter of the published values for five orbits,
  and is compared with a separate, plain version for 400 more, spans included. The model without
  drag is within 25 km of the published values for two orbits. Directions and shifts are compared
  with worked examples.
- **Skipping ahead rests on tests.** It's proved safe if a satellite keeps to the top speed that's
  worked out for its orbit, if what's well below the skyline counts as hidden, and if the numbers
  are of ordinary sizes. Those are tested, and whole searches are compared with trying every second.
  A fault there could lose a pass.
- **The text is mostly tested, and not proved.** That covers how your fields and a set's columns are
  read, which refusal you get, and how times and numbers are spelled.
- **Speed is only tested.** The tests check that pointing stays quick while hundreds of clients
  search or a hundred load sets, and that a stream with credit keeps going.
- **Connections are only tested.** That covers silence, slow readers, clients that leave, a full
  server, memory and shutdown. That connections get equal turns at searching has no test.

To check all of this, run `stet prove` and `stet test --scripts`. `stet prove --list-claims` gives
the exact claims, including some that aren't listed here.
