# Reviews

## 2027-01-07, at 8a9eab6
One small bug, and no wrong total, booking or rounding. Runs use `--week 2027-01-04 --minimum 120`
unless they say otherwise, and passes are given as `satellite,rise,set`.

### What was tried
- 6,000 random weeks against a model written for this review, with and without `--book` and
  `--minutes`. They had ties, midnights, the week's edges, the years 1, 1969 and 9999, and the largest
  priorities and turnarounds. Every title and cell agreed.
- Odd files and options: empty, doubled, cut short, not UTF-8, a byte-order mark, lone CRs, odd names
  and numbers, a link, a pipe, a folder, the program's own output, and a full or closed output.
- Eighteen large inputs, such as a million passes, a million outages, and long passes behind 300,000
  bookings. The slowest, a million satellites that all tie, took 5 seconds and 1.5 GB.
- A caller of the library, with extreme times, odd names and a negative minimum, run both before and
  after `--minutes` was added.

### Bugs
1. **A tab in place of a name's space gets the same seconds counted twice.**
   - Input: the passes `NOAA 19,1799056800,1799057400` and `NOAA<tab>19,1799056800,1799057400`, where
     `<tab>` is U+0009.
   - Right answer: exit 2 and no tables. NOTES.md refuses a file whose names differ only "by the kind
     or number of spaces between words". It's refused with a thin space there, two spaces, or a space
     and a tab.
   - What it did: exit 0, with 600 seconds for `NOAA 19` and another 600 for `NOAA�19`. The odd mark
     does show in the table, so a careful reader could notice.

### For the owner to decide
Each of these was seen, and README.md or NOTES.md allows it, but it could hurt.
1. **In minutes, the bookings needn't add up to their title.** Twelve satellites with one booking of
   630 seconds each show 11 each, which is 132, under "Bookings (126 minutes in all)". It's an open
   question in NOTES.md, whose example is only one minute out. It can be half a minute per satellite.
2. **In minutes, a day needn't agree with its own passes.** With `A,1799056800,1799056960`,
   `A,1799143200,1799143365` and `A,1799150000,1799150165`, Monday shows 3 and its only pass shows 2.
   Tuesday shows 5, and its passes 3 and 3. A customer could dispute either day.
3. **In minutes, one pass can have two lengths.** With `A,1799056800,1799056960`,
   `A,1799060000,1799060045` and `A,1799070000,1799070045`, the first pass shows 2, though it's nearest
   to 3. With `--book` it shows 3, and isn't CUT. That follows from NOTES.md's other open question.
4. **A priority file that's cut short can give the antenna to the wrong customer.** With `B,2` and
   `A,12`, B gets a pass that both want. Cut the file after `A,1`, and A gets it, with exit 0. The
   owner accepted files that are cut short, but that was before there were priorities.
5. **No turnaround is kept between weeks.** With `A,1799625000,1799625600`, `B,1799625600,1799626200`
   and `--turnaround 60`, A is booked up to 2027-01-11T00:00:00Z, and next week B from that second.
6. **Times that aren't Unix seconds can lose an outage without a word.** The outage
   `202701041000,202701041005`, meant as 10:00 to 10:05 on Monday, is accepted and falls outside the
   week. So `A,1799056800,1799057400` gets all 600 seconds.
7. **Some names that look the same are two satellites.** Besides look-alike letters, which the owner
   has accepted, that goes for `A` with and without U+2800, the blank Braille cell, after it.

Two more are for those who call the library:
- **`render` doesn't check its week as it runs.** Given the week after the one that was tallied, it
  prints the old numbers under the new dates. The caller's `stet prove` and `stet release` refuse that,
  but `stet run` and `stet build` don't.
- **One kind of old caller no longer compiles,** though the ticket asks that all work unchanged. It has
  `f = report.render` and then `f(week, coverages, 60)`, or the same with `render_schedule`. It ran
  before `--minutes`, though it didn't pass `stet prove` then. Direct calls print what they did.

## 2027-01-07, a second review, at dd430e4
No new bug. The code is as it was for the review above, and runs are written in the same way.

### What was tried
- 60,000 randomly damaged pass, outage and priority files, against a reader written for this review.
  Each was read alike, or refused with the right file and line.
- Every Unicode character at a name's start, middle and end, alone, in place of a space, and decomposed.
  Bug 1 above is still there, and U+000B, U+000C, U+0085, U+2028 and U+2029 get through as the tab does.
- Options in other orders and spellings, odd file names, the year 0, three pipes at once, a slow pipe,
  and an output that reaches its size limit.
- A pass file that was replaced or rewritten during 300 runs. Each printed the old answer or the new
  one, or refused the file.
- Twenty-one large inputs of other shapes, such as a file of 4.4 GB, two million columns, a name with
  600,000 accents, and bookings in awkward orders. The slowest took 4 seconds.
- `stet release` in a fresh clone. A caller with `must be proved`, before and after `--minutes` was
  added. A caller with no passes, the extreme minimums, and two weeks in one booking.

### For the owner to decide
These are new. Each was seen, with exit 0, and README.md or NOTES.md allows it, but it could hurt.
1. **An outage that's added to a bare header can vanish.** Take a file that's just `start,end,note`,
   with no line break, and run `echo 1799056900,1799057200,repair >> FILE`. That makes one header of
   five columns and no outages, so `A,1799056800,1799057400` gets 600 seconds and not 300.
2. **One wrong digit in a time can count days.** `A,1799056800,17990574000`, with a 0 too many, gets
   568,800 seconds and not 600. That's the total for which the owner had milliseconds refused. With a
   rise that lost a digit, or is 0 for "unknown", it gets 36,600. No pass is flagged for being long.
3. **In minutes, a day can have more booked than visible, and a CUT booking can outlast its pass.** Take
   `A,1799056800,1799056960`, `A,1799143200,1799143245`, `A,1799229600,1799229645` and
   `B,1799057015,1799057615`. A's Monday and its first pass show 2. With `--turnaround 60` and the
   priorities `A,2` and `B,1`, that pass loses 5 seconds, and both show 3. This is a worse case of 3 above.
4. **In minutes, a finished day can change as the week goes on.** `A,1799056800,1799056950` shows 3 for
   Monday and for the pass. Log Tuesday's `A,1799143200,1799143360`, and both become 2. That matters if
   customers see the tables before the week ends.
5. **A pass that's commented out still counts.** `#A,1799056800,1799057400` gives 600 seconds to a
   satellite called `#A`. Its row does show.
6. **A repeated heading can hide behind a character that doesn't show.** Under `start,end,end` with a
   no-break space or U+200B after it, `1799056900,1799057000,1799057200` is read by its first `end`, so
   the pass of 1 gets 500 seconds. With a plain space there, the file is refused.
7. **A few characters of no width don't count as invisible,** such as U+FFF9 to U+FFFB. `A` with and
   without U+FFF9 after it gets the same seconds twice, and U+FFF9 alone is a name. This adds to 7 above.
