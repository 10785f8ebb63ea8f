# Notes

## Open questions about the spec
- Is `may read anything` in package.stet a fair price for a large survey's speed? The program opens
  only the files that the command line or the survey names, but nothing checks that as it runs.
  `may read args, config` would, in time that grows with the square of the number of records.
- Should a `"` inside a quoted name be escaped? It isn't, since quoted names were to keep their
  form. So the one name `a, b", "c, d` still reads as two after `Lower priority:`.

## Rules that must always hold
1. The old and new counters agree in every bin, in full cycles and in half cycles.
2. If they ever differ, I'm shown every bin that differs, and the gauge or records that it came from.
   That holds in the short report too.
3. No swing within a piece is lost or counted twice, and no cycle joins two pieces. A record without
   skips is one piece.
4. A location never ranks higher just because its gauge ran longer, which means the same traffic
   several times over. A longer record that caught something more, even a drift or part of a repeat,
   may rank higher.
5. A location with an unreadable record or a nonsensical damage value is unassessed. It never
   passes for a healthy one.
6. Every location that I name, on the command line or in a survey, is in the report exactly once,
   and more damage per hour always ranks higher.
7. A location with a still stretch in any piece is never ranked, and no other is refused for one.
8. A crash in the old module costs only the location that it happened on.
9. What a skipped sample holds never changes the report.
10. A location with a failing record is never ranked.
11. The same traffic scores exactly the same in one record as repeated in several.
12. A location in the short table has the same rank and figures as in the full report.
13. Locations that share a rank are all in the short table, or none of them is.
14. Asking for the short report never changes the exit code of a run.
15. A commented-out record or location never hands its skips or records to another.
16. A record gives the same report with one of README.md's spreadsheet errors as with `NaN` for that
    sample.
17. Adding the same whole number of thousandths to every stress in a record, within the limits,
    never changes the report.

## Other rules
- On the command line, each file is one location, even a file that can't be opened.
- Stresses are rounded before either counter sees them.
- Cycles are counted as in ASTM E1049. The first and last samples count as peaks or valleys, and
  equal swings at the start of a record are half cycles.
- A bin includes its lower edge. Bins that are empty in both histograms aren't printed.
- The histograms show the leftover half cycles as they are. For damage they're closed into whole
  cycles, as if the record repeated, since charging half a cycle each would break rule 4. A short
  record that only drifts is then charged for the way back too.
- Damage is looked up for each cycle's own range, so the width of the bins never changes it.
- A damage value is nonsensical if it isn't a number from 0 to 1, or is less than a smaller range's
  in the same piece. The C module gives -1 for a range past the end of its curve.
- A total above 1 isn't nonsense: that location is ranked, so that it comes out near the top.
- A location is also unassessed if the counters disagree about it, its stress never changes, its
  curve doesn't exist, or the old counter reports an error.
- If several reasons apply, the first of these is given: the record is unreadable, the old counter
  fails or crashes, the counters disagree, the stress never changes, a stretch is still, the curve
  doesn't exist or crashes, the damage is nonsense.
- A location keeps its histograms after a crash in its curve, and has none after one in counting.
- If the old module's process ends during a call, for any cause, that's a crash. It isn't retried.
- A piece lasts its number of samples divided by its sample rate.
- Locations with exactly equal damage per hour share a rank, and stay in the order first given.
- With a survey, no option may be given twice, since ignoring a survey would break rule 6.
  Without one, only an option's last value is read.
- A survey's `#` only begins a comment at the start of a line, so a name may have one.
- The spaces around a line, or among a comment's leading `#`s, may be tabs too, but are only ASCII.
- A record's path may lead anywhere, by `..` or a link. If it can't be read, the reason gives the
  path that was tried, with the survey's folder in front.
- A skip's numbers are plain digits, of any size. They're printed without leading zeros.
- A skipped sample's line may be over a million bytes, for rule 9. Its first million have to show
  that it's a sample, so they can't all be spaces, or stop partway through a spreadsheet's error.
- Skipped samples count toward the two that a record needs.
- A location's curve is that of its first record that doesn't fail.
- The short report lists the unassessed locations above its table, as the full one does, for rules
  5 and 6. They don't count toward N, and are never called lower priority.
- The path after a reason's `can't read` has its spaces and format characters escaped as a name's
  are. A curve's name doesn't, and nor do the messages on standard error.
