# Notes

## Rules that must always hold
1. The old and new counters agree in every bin, in full cycles and in half cycles. If they ever
   differ, both reports show every bin that differs, and the gauge or records that it came from.
2. No swing within a piece is lost or counted twice, and no cycle joins two pieces.
3. A location never ranks higher just because its gauge ran longer. The same traffic scores exactly
   the same however many times it's repeated, in one record or in several. A longer record that
   caught something more, even a drift or part of a repeat, may rank higher or lower.
4. A location with a failing record, such as one that's unreadable or has a nonsensical damage
   value, is unassessed. It's never ranked, and never passes for a healthy one.
5. Every location that's named, on the command line or in a survey, is in the report exactly once,
   and more damage per hour always ranks higher.
6. A location with a still stretch in any piece is never ranked, and no other is refused for one.
7. A crash in the old module costs only the location that it happened on.
8. What a skipped sample holds never changes the report.
9. Asking for the short report never changes a location's rank or figures, or the exit code.
   Locations that share a rank are all in its table, or none of them is.
10. A commented-out record or location never hands its skips or records to another.
11. A record gives the same report with one of README.md's spreadsheet errors as with `NaN` for that
    sample.
12. Adding the same whole number of thousandths to every stress in a record, within the limits,
    never changes the report.
13. The program only reads files that the command line or the survey names.

## Other rules
### Counting and damage
- Stresses are rounded before either counter sees them.
- The first and last samples count as peaks or valleys, and equal swings at the start of a record
  are half cycles.
- A bin includes its lower edge.
- Damage is looked up for each cycle's own range, so the width of the bins never changes it.
- A short record that only drifts is charged for the way back too.
- A total damage above 1 isn't nonsense: that location is ranked, so that it comes out near the top.
- Locations that share a rank stay in the order first given.

### Unassessed locations
- If several reasons apply, the first of these is given: the record is unreadable, the old counter
  fails or crashes, the counters disagree, the stress never changes, a stretch is still, the curve
  doesn't exist or crashes, the damage is nonsense.
- In a record with skips, a piece whose stress never changes is reported as a still stretch.
- A location keeps its histograms after a crash in its curve, and has none after one in counting.
- If the old module's process ends during a call, for any cause, that's a crash. It isn't retried.
- In the short report, unassessed locations don't count toward N, and are never called lower
  priority.

### Surveys
- With a survey, no option may be given twice, since ignoring a survey would break rule 5. Without
  one, only an option's last value is read.
- A survey's `#` only begins a comment at the start of a line, so a name may have one.
- The spaces around a line, or among a comment's leading `#`s, may be tabs too, but are only ASCII.
- If a record can't be read, the reason gives the path that was tried, with the survey's folder in
  front.
- A skip's numbers are plain digits, of any size. They're printed without leading zeros.
- A skipped sample's line may be over a million bytes, for rule 8. Its first million have to show
  that it's a sample, so they can't all be spaces, or stop partway through a spreadsheet's error.
- Skipped samples count toward the two that a record needs.

### Names
- The path after a reason's `can't read` has its spaces and format characters escaped as a name's
  are. A curve's name doesn't, and nor do the messages on standard error.
- If a name that's quoted begins with `{"`, that brace is printed as `\x7b`.
