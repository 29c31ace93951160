# Notes

## Open questions about the spec
- **Is a pass that's already under way "upcoming"?** We say no. A stream has the passes that rise at
  or after its start, so that no rise time is made up and a resumed stream repeats nothing. The same
  goes for shared windows. To get the current pass, start earlier. So two stations that always see
  a geostationary satellite get no window, only notices with `visible=yes`.
- **How simple is a "simple orbit description"?** We take the six mean elements that amateurs know
  as "keps", with their epoch. The model has the drift caused by the Earth's bulge, but no drag, Sun
  or Moon, so it needs fresh elements every few days. Nothing warns of old ones, and a stream goes
  on for decades past their epoch.
- **Is a satellite that goes behind a tree and comes out again on one pass or two?** We say two,
  since a pass promises that the satellite is in sight throughout.
- **Do progress notices use up credit?** We say no, or a client that asked for one pass might get
  only a notice.
- **Does pointing have to overtake passes that were already sent?** We say no. So a client that
  grants a lot of credit and reads slowly may find some 3,000 lines ahead of its answer. To prevent
  that, we'd need a small limit on credit, or a second connection for pointing.
- **May a stranger keep a place for ever?** We say yes, since there's no sign-in and a stream may
  wait for hours. A full server turns newcomers away, and doesn't drop anyone for being silent.
- **Should a name such as `Zürich` end the connection?** It does, with all its streams, since a
  line that isn't ASCII may be some other protocol. It could get `bad_name` instead.

## Rules that must always hold
1. When I'm told of a pass, the satellite is above my skyline for every second from rise to set, and
   not in the second before or after. No pass is left out.
2. My passes arrive in time order, in whole seconds. When I resume a stream, none is repeated and
   none is lost.
3. A shared window lies inside a pass at both stations.
4. I'm never sent more passes or windows than I've granted credit for.
5. My pointing call doesn't wait for a search, whether mine or anyone else's. On a single processor
   it may wait a few milliseconds, however many are searching.
6. A satellite that never rises gives me progress notices, and I can cancel any stream. Once it's
   canceled, I hear no more of it.

## Other rules
- Satellites, stations and streams belong to their connection, and end with it. Each of the three
  kinds has its own names.
- Describing a name again replaces it for later calls. An open stream keeps what it was opened with.
- A connection may have 256 satellites, 256 stations and 256 streams, and a stream a billion unspent
  credits. A line may have 8,192 bytes, and a skyline 360 points. A name has up to 64 characters,
  and no `=` or `,`. An error about a bad name has `-` in its place.
- An orbit has to clear the Earth and stay within 1.5 million km of it. A station's height is from
  -1,000 to 100,000 m, and a frequency is at most 3 THz.
- `from` and `at` are whole seconds from 1970 to 9999. A stream that gets to the end of 9999 ends
  with `end NAME out_of_time`, and doesn't report a pass that hasn't set by then.
- A satellite that's exactly on the skyline is hidden. Elevations are geometric, with no refraction.
  If two seconds tie for the peak, it's the earlier.
- A stream without credit doesn't search, so it sends no progress notices.
- Connections take equal turns at searching, and a connection's streams share its turns.
- A connection with no open stream is closed after a minute of silence, and a blank line keeps it
  open. One with a stream may be silent for any time, but is closed if its unread output fills
  the network's buffers for a minute.
- A client that closes its sending side still gets what it has credit for. A last line without a
  line ending is ignored.
- A shutdown answers the commands that have arrived, and doesn't wait for streams. It waits about
  three seconds for a client that's slow to read, has sent half a command, or keeps sending.
- The server allows 8 MB for each connection when it works out how many fit in memory.
