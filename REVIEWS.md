# Reviews

## 2027-01-06, of b8d0587
I found two bugs. Neither changes a count, a figure or a rank.

### What I tried
- 1,500 generated surveys (19,720 locations) against a separate model in Python, with and without
  `--worst`. They had ties, mixed rates and curves, overlapping skips, bad samples, still stretches
  and Windows text. The reports' words and figures, and the exit codes, all matched.
- Records cut short at each byte, pasted twice, piped in, and replaced or cut while being read.
  Skipped lines on each side of the length limit, 100,000 skips, and odd numbers and options.
- Links, loops, `..`, folders, devices, names that aren't UTF-8, and the report fed back in.
- Killing the old module between records. Three months at 100 Hz in one record, which took 75 s and
  tied with the hour that it repeats. Surveys of up to 210,240 records.

### Bug 1: a large survey's time grows with the square of its number of records
**Input.** A year of hourly files from 24 gauges, which is 210,240 records:

    for g in $(seq 24); do
      mkdir g$g; echo "location: g$g"
      for h in $(seq 8760); do
        printf 'curve: bolted\nhertz: 1\n0\n100\nend: 2\n' > g$g/$h.txt; echo "record: g$g/$h.txt"
      done
    done > survey.txt
    tmp/main --survey survey.txt --worst 2

**Right answer.** The report, in seconds. A location may have any number of records, and these hold
only 420,480 samples. The same files take 11 s in all as 24 surveys, and 76,800 files like them take
1.4 s on the command line.

**What it did.** It took 152 s. With 3, 6 and 12 of the gauges it took 3.4, 12 and 42 s. Adding the
line `oops` at the survey's end made it take 149 s just to report that mistake. With a full hour at
1 Hz in each file, it took 242 s as one survey and 115 s as 24. A month's files take about a second.

### Bug 2: a name with an invisible character isn't quoted, so two locations look the same
**Input.** The second name ends in a no-break space (U+00A0), as text pasted from a mail can:

    printf 'curve: bolted\nhertz: 1\n0\n100\nend: 2\n' > a
    printf 'curve: bolted\nhertz: 1\n0\n200\nend: 2\n' > b
    printf 'location: deck\nrecord: a\nlocation: deck\302\240\nrecord: b\n' > survey.txt
    tmp/main --survey survey.txt --worst 1

**Right answer.** The second name in quotes, with an escape. README.md promises that for a name that
"wouldn't show as it is", and says that different names look different. A file name that ends in a
plain space is quoted.

**What it did.** It exited with 0, and seemed to call `deck` both the worst and lower priority:

    Rank  Location  Curve       Hours     Damage   Per hour
       1  deck      bolted  0.0005556  4.000e-06  7.200e-03

    Lower priority: deck

U+200B, U+FEFF, U+00AD and U+3000 aren't quoted either, and a name of just U+00A0 prints as a blank.

### For the owner to decide
These follow the rules as they're written, but could hurt. The first six give no warning.
1. **A dead gauge can hide across two files.** One that froze for the last 29 minutes of an hour and
   the first 29 of the next was ranked at 4.650e-04, below a location at 6.561e-04. Its traffic
   scores 9.000e-04. The same samples in one file are unassessed.
2. **So can one that's a little noisy.** An hour of that traffic, and then 23 hours of flicker by
   0.06 MPa, was ranked at 3.750e-05. A sound gauge that's quiet for 30 minutes is refused.
3. **Slow swings depend on where the files end.** A rise of 200 MPa over two hours scores 1.999e-06
   as one file, and 4.996e-07 as two. In one record, 1.5 periods of a vibration score 33% more than
   1 period, or 29% less, depending on where it starts.
4. **A survey can count a file twice,** as `a.txt` and `./a.txt`. That moved a location with one
   other record from 7.781e-04 to 7.374e-04.
5. **Some damaged input passes.** A survey has no `end:`, so one that's cut short between lines
   loses its later locations, and exits with 0. A sample of 100 that became 400 scored 32 times more.
6. **A name with `, ` in it** reads as two after `Lower priority:`.
7. **A spreadsheet's `#N/A`, or an empty cell, can't be skipped,** though README.md says that a
   skipped sample may be any text. With `0 100 #N/A 200 0 90`, `end: 6` and `skip: 3 to 3`, the
   record is refused for its `end:`. Changing that to `end: 5`, as the reason suggests, skips the 200
   instead, and scores 7.781e-04. With `NaN` for `#N/A`, the first record scores 3.240e-03.

## 2027-01-06, second review, of 50e02fc
I looked where the first review didn't, and found one bug. It's narrow, but can change a verdict, a
bin or a rank. The code hasn't changed, so the two bugs above are still open.

### What I tried
- 10,000 generated records on the command line against a separate model in Python, with bins from
  0.1 to 1000 MPa, exponents, and ranges at the edges of bins and at each curve's cutoff, knee and
  end. All matched. They had no stress halfway between two thousandths, so I tried those apart.
- 32,000 pieces in one record, 8,760 sample rates in one location, 200,000 bins, and a skip of a
  million digits. Each took under 4 s.
- Surveys that are piped in, joined, partly commented out, or name themselves, and odd folder names.
- The program moved or linked, with closed streams, few file descriptors or little memory, paused,
  interrupted, and run 40 times at once.
- A scratch copy whose C module hangs, prints, or gives wild counts, NaN or infinity.

### Bug 3: a stress halfway between two thousandths rounds either way, so a dead gauge can be ranked
**Input.** An hour of traffic, and then seven hours of flicker by exactly 0.05 MPa:

    { printf 'curve: bolted\nhertz: 1\n'
      for i in $(seq 1800); do printf '0\n100\n'; done
      for i in $(seq 12600); do printf '0.5005\n0.5505\n'; done
      echo 'end: 28800'; } > dead
    tmp/main --worst 1 dead

**Right answer.** Unassessed, with `samples 3601 to 28800 stay within 0.05 MPa`, and exit code 1.
Nothing says which way a half rounds, but the two differ by 0.05 as written, and also if halves go
up, down or to even. The program does give that answer for 0.500 and 0.550, for 0.501 and 0.551,
and for 0.4005 and 0.4505.

**What it did.** It ranked the location at 1.125e-04, an eighth of what its traffic scores, and
exited with 0. Of the 10,000 such pairs that begin between 0 and 10 MPa, 88 are ranked.

Likewise, a swing from 28.0005 to 128.0005 goes in the bin below 100 MPa, and one from 27.0005 to
127.0005 in the bin from 100. The two should tie, but `--worst 1` calls the first lower priority.

### For the owner to decide
I don't count these as bugs, but they could hurt. The first four exit with 0.
1. **Commenting out a survey's `record:` gives its skips to the record above.** A `skip: 4 to 4`
   that was left behind took the peak out of `0 50 0 300 0 50 0`. That location fell from first, at
   6.972e-03, to last, at 3.454e-05. The full report lists the skip, and the short one doesn't.
   Likewise, a `location:` that ends up in a comment gives its records to the location above.
2. **A linked survey reads the records beside the link.** With `latest.txt` linked to
   `2027/survey.txt`, and a `g.txt` in both folders, the link scored 9.000e-04 and the survey itself
   7.200e-03. Neither report says which file was read.
3. **Skipping one sample can hide most of a swing's damage.** `0 100 0 -100 0` scores 2.880e-03.
   With its third sample a `NaN`, and skipped, it scores 9.000e-04.
4. **Locations with no damage can all be listed as the worst.** Bolted swings of 1, 29 and 40 MPa
   all score 0, so `--worst 1` puts all three in its table, at rank 1.
5. **A logger's `-9999` for a missing sample is read as a stress.** The location is unassessed, but
   the reason blames the curve, for a range of 10049 MPa, and doesn't say which sample to skip.
6. **Two faults in the C module would still cost the whole report.** I saw these only in the scratch
   copy. If it hangs, so does the run, which I ended after 30 s. If it counts 2^56 - 1 cycles in a
   bin for two of a location's records, the run panics with code 101.
