# Notes

## Open questions about the spec
- **How much damage do the leftover half cycles do?** The spec doesn't say. The usual answer, half
  a cycle each, breaks its rule about gauges that ran longer: `0 100 -100 0` recorded twice would
  show 30% more damage per hour than recorded once, on a curve of slope 3. So the histograms show
  the half cycles as they are, but for damage they're closed into whole cycles, as if the record
  began again where it ends. A short record that only drifts is then charged for the way back too.
- **Does "ran longer" cover a record that caught something more?** Taken as no: only whole repeats
  are sure to tie. A steady vibration scores 33% more over 1.5 periods than over 1, and 0.05% more
  over 1,000.5 than over 1,000, which is enough to rank it higher. A drift of 45 MPa an hour scores
  43 times more over four hours than over one, since it looks like a real swing. The alternatives
  are to rank only records of one length, or to let close figures share a rank.
- **Can a location have several gauges or records?** Taken as no. One file is one gauge at one
  location, and the file's name names both, so even a file that can't be opened has a location.
- **Is a location ranked when the counters disagree about it?** Taken as no: it's unassessed.
- **Is a record whose stress never changes healthy?** Taken as no, since a dead gauge writes the
  same thing: it's unassessed.

## Rules that must always hold
1. The old and new counters agree in every bin, in full cycles and in half cycles.
2. If they ever differ, I'm shown every bin that differs, and the gauge that it came from.
3. No swing in the stress is lost or counted twice.
4. A location never ranks higher just because its gauge ran longer.
5. A location with an unreadable record or a nonsensical damage value is unassessed. It never
   passes for a healthy one.
6. Every name that I give is in the report as exactly one location, and more damage per hour always
   ranks higher.
7. A location whose record has a still stretch is never ranked, and no other is refused for one.
8. A crash in the old module costs only the location that it happened on.

## Other rules
- Stresses are rounded to the nearest 0.001 MPa before either counter sees them.
- Cycles are counted as in ASTM E1049. The first and last samples count as peaks or valleys, and
  equal swings at the start of a record are half cycles.
- A bin includes its lower edge. Bins that are empty in both histograms aren't printed.
- Damage is looked up for each cycle's own range, so the width of the bins never changes it.
- A damage value is nonsensical if it isn't a number from 0 to 1, or is less than a smaller range's
  in the same record. The C module gives -1 for a range past the end of its curve.
- A total above 1 isn't nonsense: that location is ranked, so that it comes out near the top.
- A location is also unassessed if its curve doesn't exist, or the old counter reports an error.
- If several reasons apply, the first of these is given: the record is unreadable, the old counter
  fails or crashes, the counters disagree, the stress never changes, a stretch is still, the curve
  doesn't exist or crashes, the damage is nonsense.
- A location keeps its histograms after a crash in its curve, and has none after one in counting.
- If the old module's process ends during a call, for any cause, that's a crash. It isn't retried.
- A record lasts its number of samples divided by its sample rate.
- Locations with exactly equal damage per hour share a rank, and stay in the order first given.
