# Reviews

## 2027-01-09, of b9d9f0a
**No bug found.** All of this was tried on the built server.

- Passes and windows against pointing at every second, for 5,660 random orbits, 3,583 of them sets.
  They had any drag, odd skylines, and starts at each end of a span and of the calendar. All 37,983
  agreed, as did 31,693 streams with `ongoing=yes` from a rise, a peak, a set or a second between.
- 3,000 pointings against separate arithmetic on test/plain_sgp4.py's positions. Each azimuth,
  elevation and shift agreed to its rounding.
- 300,000 damaged lines, odd times and numbers, lines at the length limit, and README.md's pipeline
  on a file with titles, padded and lettered catalog numbers, a repeat and a set cut short.
- 20,000 cancels that raced a search, the largest session through 384,000 windows, minutes of
  silence, slow readers, and a shutdown while busy.
- Pointing while 200 connections each had 256 streams with `ongoing=yes`: under 5 ms, on four
  processors or on one. Busy connections got about equal turns, whether they had 4 streams or 16.

### For the owner to decide
README.md or NOTES.md allows each of these, but each could hurt a user. `iss` and `home` are
README.md's.

1. **Clients that have left can keep the server busy, and full.** Thirty clients each opened 256
   streams of `iss` at `latitude=90 longitude=0`, read the `open` lines and closed their sockets.
   They kept their places, and nearly three processors, for 48 s more. On one processor, a burst of
   3,000 clients with one such stream each still had a newcomer told `bye full` over 25 s after the
   last had left. Should a client that has closed its sending side get less searching?
2. **With `ongoing=yes`, a long pass holds up the next ones for minutes.** Take `satellite g
   epoch=2027-01-09T00:00:00Z inclination=3 node=0 eccentricity=0 perigee=0 anomaly=177
   revs_per_day=1.0038`, at `latitude=52 longitude=-1`, from 2027-01-15T03:55:06Z. It has been up
   for a year, and sets in nine minutes. The first pass came after 89 s, and after 0.04 s without
   the field. Should there be a limit on looking back?
3. **A geostationary satellite that's up is never given as a pass.** With `ongoing=yes`, such a set
   gave 14 s of `visible=yes` notices, and then `out_of_span`. Someone who asks what's up right now
   has to read the notices, or point, to learn of it.
4. **Resuming with a newer set repeats a pass far more easily with `ongoing=yes`.** It's enough for
   the pass to set one second later. Give `iss` `anomaly=269.9`, and resume at `home` from
   2027-01-09T09:36:29Z. The pass of 09:30 comes again, and without the field it doesn't.
5. **A steady but slow reader is cut off, with no `bye`.** With `credit=1000000`, a client that read
   one line a second had its connection reset, and one that read five didn't. A client that read
   quickly and then paused found 31,150 lines ahead of its pointing, where NOTES.md says some 3,000.
6. **A minute's pause loses a whole file of sets.** With no stream open, the connection ends with
   `bye idle`. That can easily happen to someone who types after README.md's pipeline.
7. **Old elements are used without a warning.** A satellite without `drag` was given passes in 9999.
   If a file has a satellite twice, the later lines win, even when their epoch is older.

The lack of a Sun and Moon for slow sets wasn't measured, since there was nothing to compare with.

## 2027-01-09, of 14e062a
**One bug, of delay.** No wrong or lost answer was found. All of this was tried on the built server.

### Bug: with four processors, pointing waits for other clients' searches that find passes quickly
**Input.** Start a new server on four processors. Connect 800 clients, and have each describe
README.md's `iss`, without drag, and `home`. Then have each send this line for N from 0 to 255, and
read all that comes back:

    passes pN satellite=iss station=home from=2027-01-09T09:30:00Z credit=100

One more client has the same descriptions, and no stream. A second later, it starts to send this
ten times a second, for three seconds:

    point aim satellite=iss station=home hz=145800000 at=2027-01-09T09:31:48Z

Then it sends README.md's `tle iss` line 120 times, as a file of sets, and points once more.

**The right answer** is a pointing in about a millisecond, however many are searching. SPEC.md gives
pointing priority over searches. NOTES.md's rule 5 says that it doesn't wait for anyone's, and allows
a few milliseconds only on a single processor.

**What it did.** The wait grew with the number of clients that were searching. The first two rows
are of five runs each, and the others of two.

| Searching clients | Processors | Median wait to point | 120 sets, then a pointing |
|-|-|-|-|
| 800 | 4 | **30 to 44 ms** | **3.7 to 4.4 s** |
| 100 | 4 | **9 to 11 ms** | **0.9 to 1.0 s** |
| 800 | 1 | 0.3 ms | 1 ms |
| 800, at `latitude=90 longitude=0`, where they find nothing | 4 | 0.3 to 0.4 ms | 1 ms |

In the slow runs, the server kept only one of its processors busy. The worst that was seen was a
median of 121 ms, with 1,300 clients on three processors. It also happened in some runs with one
stream for each client, of an equatorial satellite at a station on the equator. It didn't happen with
`from=2027-01-09T00:00:00Z`, nor with 200 clients that each followed 120 different sets.

### What else was tried
- 12,000 sessions cut into random pieces, with padded lines, both line endings, an unfinished last
  line and a closed sending side. Each got every answer, and exactly the passes that it had credit for.
- Streams of passes and windows, with and without `ongoing`, resumed across some 250 restarts by
  SIGKILL, SIGTERM and SIGINT. None repeated or lost a line. A server stopped for 66 s dropped nobody.
- 40,000 connections reset or closed while searching left no memory, socket or work behind. A session
  whose streams kept 512 replaced skylines took under 6.5 MB.
- 20,000 sets, with every kind of padding and epochs in 1971 to 2056, each gave the same answer and
  pointing as the same numbers given to `satellite`.

### For the owner to decide
README.md or NOTES.md allows each of these.

1. **Other clients' commands can delay pointing.** While 100 clients sent stations, damaged sets or
   pointing calls without a pause, a call took 6 to 8 ms. With good sets it took 1 ms.
2. **Slow sets drift for want of a Sun and Moon.** Two orbits of about 12 hours, with eccentricities
   of 0.6 and 0.72, were integrated with and without them, apart from the server. Seen from `home`,
   the difference was about 0.2 degrees after a week, and 0.9 at the end of a span.
3. **A set that's marked as fitted to another model is used as SGP4, with no warning.** README.md's
   `tle iss` line is accepted with a 4 (SGP4-XP) in column 63, once its check digit is put right.
