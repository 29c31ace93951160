# Notes

## Open questions about the spec
None.

## Rules that must always hold
1. When I'm told of a pass, the satellite is above my skyline for every second from rise to set, and
   not in the second before or after. No pass is left out.
2. My passes arrive in time order, in whole seconds. When I resume a stream with the same
   descriptions and the same `ongoing`, none is repeated and none is lost.
3. A shared window lies inside a pass at both stations.
4. I'm never sent more passes or windows than I've granted credit for.
5. My pointing call doesn't wait for a search, whether mine or anyone else's, and whether it finds
   many passes or none. It usually takes a millisecond or less, however many are searching. On a
   single processor it may sometimes wait a few.
6. A satellite that never rises gives me progress notices, and I can cancel any stream. Once it's
   canceled, I hear no more of it.
7. Once I've sent a line that begins with a verb, no line within the length limit closes my
   connection, whatever its bytes.
8. A refused line gets exactly one answer, and changes none of my satellites, stations or streams.
9. Every line that the server sends is printable ASCII, whatever I send it.
10. I'm never given a pointing, pass or window outside its satellite's span.
11. Inside the span, all of these rules hold, however strong the drag. No pass is left out, unless
    the second after it is outside the span.
12. A good two-line element set with any one digit changed to another is refused.
13. Loading sets doesn't hold up anyone's pointing.
14. The line for a pass or window is the same, whichever of its seconds I ask in.
15. A stream with `ongoing=yes` gives all that it would give without it, in the same order, and at
    most one more.
16. A set that's marked for another model is never used.
17. Within five seconds of closing my socket, I cost the server nothing. If I've closed only my
    sending side and still read, I lose nothing.

## Other rules
- Words are separated by spaces and tabs. A strange byte is any other byte in a line that isn't
  printable ASCII. A line of only spaces, tabs, carriage returns and form feeds is blank.
- A connection's first line that isn't blank must begin with one of the eight verbs, in lower case.
  Otherwise the caller may be speaking another protocol, and the connection ends with
  `bye not_a_command`, or without a word if it began as HTTP, TLS or STUN does.
- For that line, if it has a verb, and for every later one, the first of these that fits gives the
  answer, ahead of any other refusal:
  1. The first word isn't a verb: `error NAME unknown_command`, which lists the verbs. NAME is the
     second word if that's a good name, and otherwise `-`.
  2. The name is missing or bad: `error - bad_name`, which says that names are ASCII.
  3. A later word has a strange byte: `error NAME bad_field`, which says that fields are ASCII.
- A refusal for a name or key that's empty says so, and has the code that any other unknown or
  repeated one would. A skyline's refusal is about its first fault, and gives the range of an
  azimuth or elevation that's outside it.
- Satellites, stations and streams belong to their connection, and end with it. Each of the three
  kinds has its own names.
- Describing a name again replaces it for later calls. An open stream keeps what it was opened with,
  including its span.
- A connection may have 256 satellites, 256 stations and 256 streams, and a stream a billion unspent
  credits. A line may have 8,192 bytes, and a skyline 360 points. A name has up to 64 characters,
  and no `=`, `,` or strange byte.
- A set is a satellite that's given by `tle`, or by `satellite` with `drag`. Any other has no span.
  Nothing warns of its age, and a stream goes on for decades past its epoch.
- A set's B* is from -1 to 1, and its epoch is in 1971 to 9998, in UTC. In a line, the years 57 to
  99 are 19xx, and the first day of a year is day 1.
- `bad_tle` comes after the three answers to mistyped lines. It's for a wrong length, leading digit
  or check digit in either line, and then for the model in column 63. After those, it's for anything
  after the second line, catalog numbers that differ as text, and an epoch, element or B* that's
  unreadable or out of range. The other columns are ignored.
- A number in a line may have spaces for its leading zeros or its plus signs, but can't be blank.
- A set follows SGP4 if its revolutions a day, as given, are over 6.4. A slower one never breaks
  down, so its span is always 30 days on each side of its epoch.
- SGP4 breaks down when it fails, takes the mean perigee below 100 km, or makes the mean semi-major
  axis a tenth greater than at the epoch, however briefly. A span stops two minutes short of that,
  in each direction. A breakdown within an hour of the epoch gets `impossible_orbit`.
- `out_of_span` comes after every other refusal, including `name_in_use` and `too_many`.
- A stream's last notice and its `end NAME out_of_span` come together. They cost no credit, but only
  a stream with credit gets that far. A pass that rises in the span's first second is reported.
- An orbit has to clear the Earth and stay within 1.5 million km of it. A station's height is from
  -1,000 to 100,000 m, and a frequency is at most 3 THz.
- `from` and `at` are whole seconds from 1970 to 9999. A stream that gets to the end of 9999 ends
  with `end NAME out_of_time`, and doesn't report a pass that hasn't set by then.
- A satellite that's exactly on the skyline is hidden. Elevations are geometric, with no refraction.
  If two seconds tie for the peak, it's the earlier.
- A pass or window that rose before a stream's start is reported only with `ongoing=yes`, and only
  if its last second isn't before that start. Even then, it's left out if it rose before its
  satellite's span or before 1970, as rule 10 requires and as any earlier stream would have done.
- A pass is reported only once its set is found. So two stations that always see a geostationary
  satellite get no window, only notices with `visible=yes`, whatever `ongoing` is.
- There's no limit on how far back `ongoing=yes` looks for a rise, and later passes wait for it.
  Looking back is searching, so it needs credit, takes turns and sends notices. Their `searched`
  never goes back, and stands still if the set has been found first.
- The `resume` of an `open` line is the stream's start. While a pass that was under way is still to
  be sent, so is that of a notice, until the rise is found, and after that it's the rise.
- If that pass lasts to the end of the span, the last notice waits for its rise, and is the one that
  an earlier stream would have ended with. `out_of_time` doesn't wait.
- A satellite that goes behind a tree and comes out again makes two passes.
- Progress notices cost no credit. But a stream without credit doesn't search, so it sends none.
- Pointing doesn't overtake lines that were already sent. A client that grants a lot of credit and
  reads slowly may find some 3,000 lines ahead of its answer.
- A pointing call waits for its own connection's earlier lines, including a file of sets.
- Connections take turns at searching, and a connection's streams share its turns. Turns that find
  passes in under 0.1 ms are run together, so a connection may get several for another's one.
- A connection with no open stream is closed after an hour of silence if it has a satellite or a
  station, and otherwise after a minute. A blank line starts the wait again. One with a stream may
  be silent for any time. Any is closed if its unread output fills the network's buffers for a
  minute.
- A full server says `bye full` to a newcomer, and drops nobody. So a silent client keeps its
  place for as long as it may be silent.
- A client that closes its sending side still gets what it has credit for. Whenever it has been sent
  nothing for a second, it gets an extra notice for one of its streams with credit, whose `searched`
  may not have moved. A last line without a line ending is ignored.
- A shutdown answers the commands that have arrived, and doesn't wait for streams. It waits about
  three seconds for a client that's slow to read, has sent half a command, or keeps sending.
- The server allows 8 MB for each connection when it works out how many fit in memory, and the
  largest session fits in that.
