# Notes

## Open questions about the spec
- **Is a pass that's already under way "upcoming"?** We say no. A stream has the passes that rise at
  or after its start, so that no rise time is made up and a resumed stream repeats nothing. The same
  goes for shared windows. To get the current pass, start earlier.
- **How simple is a "simple orbit description"?** We take the six mean elements that amateurs know
  as "keps", with their epoch. The model has the drift caused by the Earth's bulge, but no drag, Sun
  or Moon, so it needs fresh elements every few days.
- **Is a satellite that goes behind a tree and comes out again on one pass or two?** We say two,
  since a pass promises that the satellite is in sight throughout.
- **Do progress notices use up credit?** We say no, or a client that asked for one pass might get
  only a notice.

## Rules that must always hold
1. When I'm told of a pass, the satellite is above my skyline for every second from rise to set, and
   not in the second before or after. No pass is left out.
2. My passes arrive in time order, in whole seconds. When I resume a stream, none is repeated and
   none is lost.
3. A shared window lies inside a pass at both stations.
4. I'm never sent more passes or windows than I've granted credit for.
5. My pointing call doesn't wait for a search, whether mine or anyone else's.
6. A satellite that never rises gives me progress notices, and I can cancel any stream. Once it's
   canceled, I hear no more of it.
