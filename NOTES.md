# Notes

## Open questions about the spec
None.

## Rules that must always hold
These hold for every satellite, however strong its drag.

1. When I'm told of a pass, the satellite is above my skyline for every second from rise to set, and
   not in the second before or after. No pass is left out, if it and the second after it are in the
   satellite's span.
2. My passes arrive in time order, in whole seconds. When I resume a stream with the same
   descriptions and the same `ongoing`, none is repeated and none is lost.
3. A stream with `ongoing=yes` gives all that it would give without it, in the same order, and at
   most one more. The line for a pass or window is the same, whichever of its seconds I ask in.
4. A shared window lies inside a pass at both stations.
5. I'm never sent more passes or windows than I've granted credit for.
6. I'm never given a pointing, pass or window outside its satellite's span.
7. My pointing call doesn't wait for anyone's search, whether it finds many passes or none, or for
   other clients' sets to load. It usually takes a millisecond or less, however many are searching.
   On a single processor it may sometimes wait a few.
8. A satellite that never rises gives me progress notices, and I can cancel any stream. Once it's
   canceled, I hear no more of it.
9. A refused line gets exactly one answer, and changes none of my satellites, stations or streams.
   Once I've sent a line that begins with a verb, no line within the length limit closes my
   connection, whatever its bytes.
10. Every line that the server sends is printable ASCII, whatever I send it.
11. A two-line element set is refused if it's marked for another model, or if it's a good one with
    any one digit changed to another.
12. Within five seconds of closing my socket, I cost the server nothing. If I've closed only my
    sending side and still read, I lose nothing.

## Other rules
SPEC.md and README.md give the rest.

### Lines and refusals
- Words are separated by spaces and tabs. A strange byte is any other byte in a line that isn't
  printable ASCII. A line of only spaces, tabs, carriage returns and form feeds is blank. A last
  line without a line ending is ignored.
- The first of these that fits gives a line's answer, ahead of any other refusal:
  1. The first word isn't a verb: `error NAME unknown_command`, which lists the verbs. NAME is the
     second word if that's a good name, and otherwise `-`.
  2. The name is missing or bad: `error - bad_name`, which says that names are ASCII.
  3. A later word has a strange byte: `error NAME bad_field`, which says that fields are ASCII.
- `out_of_span` comes after every other refusal, including `name_in_use` and `too_many`.
- A refusal for a name or key that's empty says so, and has the code that any other unknown or
  repeated one would.
- A skyline's refusal is about its first pair that's unreadable or out of range, and gives the range
  of an azimuth or elevation that's outside it. A repeated azimuth, or too many points, is reported
  only if there's no such pair.

### Names and limits
- Satellites, stations and streams belong to their connection, and each kind has its own names.
- Describing a name again replaces it for later calls. An open stream keeps what it was opened with,
  including its span.
- A connection may have 256 satellites, 256 stations and 256 streams, and a stream a billion unspent
  credits. A line may have 8,192 bytes, and a skyline 360 points. A name has up to 64 characters,
  and no `=`, `,` or strange byte.
- An orbit has to clear the Earth and stay within 1.5 million km of it. A station's height is from
  -1,000 to 100,000 m, and a frequency is at most 3 THz.
- `from` and `at` are whole seconds from 1970 to 9999. A stream that gets to the end of 9999 ends
  with `end NAME out_of_time`, and doesn't report a pass that hasn't set by then.

### Sets
- A set's epoch is in 1971 to 9998, in UTC. In a line, the years 57 to 99 are 19xx, and the first
  day of a year is day 1.
- `bad_tle` is first for a wrong length, leading digit or check digit in either line, and then for
  the model in column 63. After those, it's for anything after the second line, catalog numbers that
  differ as text, and an epoch, element or B* that's unreadable or out of range. The other columns
  are ignored.
- A number in a line may have spaces for its leading zeros or its plus signs, but can't be blank.
- SGP4 breaks down when it fails, takes the mean perigee below 100 km, or makes the mean semi-major
  axis a tenth greater than at the epoch, however briefly. A span stops two minutes short of that,
  in each direction. A breakdown within an hour of the epoch gets `impossible_orbit`. A set whose
  revolutions a day, as given, are 6.4 or fewer never breaks down.
- A stream's last notice and its `end NAME out_of_span` come together. They cost no credit, but only
  a stream with credit gets that far.

### Passes
- Elevations are geometric, with no refraction.
- A satellite that goes behind a tree and comes out again makes two passes.
- A pass is reported only once its set is found. So two stations that always see a geostationary
  satellite get no window, only notices with `visible=yes`.
- There's no limit on how far back `ongoing=yes` looks for a rise, and later passes wait for it.
  Looking back is searching, so it needs credit, takes turns and sends notices. Their `searched`
  never goes back, and stands still if the set has been found first.
- The `resume` of an `open` line is the stream's start. While a pass that was under way is still to
  be sent, so is that of a notice, until the rise is found, and after that it's the rise.
- If that pass lasts to the end of the span, the last notice waits for its rise, and is the one that
  an earlier stream would have ended with. `out_of_time` doesn't wait.

### Connections
- A client that grants a lot of credit and reads slowly finds as many lines ahead of its pointing as
  the network's buffers hold, which can be tens of thousands. A pointing call also waits for its own
  connection's earlier commands, including a file of sets.
- Connections take turns at searching, and a connection's streams share its turns. Turns that find
  passes in under 0.1 ms are run together, so a connection may get several for another's one. A
  stream without credit doesn't search.
- A connection with no open stream is closed after an hour of silence if it has a satellite or a
  station, and otherwise after a minute. A blank line starts the wait again. One with a stream may
  be silent for any time. Any is closed if its unread output fills the network's buffers for a
  minute.
- The extra notice for a client that has closed its sending side comes whenever it has been sent
  nothing for a second. It's for one of its streams with credit, and its `searched` may not have
  moved.
- A full server says `bye full` to a newcomer, and drops nobody, so a silent client keeps its place
  for as long as it may be silent. The server allows 8 MB for each connection when it works out how
  many fit in memory, and the largest session fits in that.
- A shutdown answers the commands that have arrived, and doesn't wait for streams. It waits about
  three seconds for a client that's slow to read, has sent half a command, or keeps sending.
