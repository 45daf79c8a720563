# Notes

## Open questions
- **Should an unfinished outage that has joined the header be refused too?** Append `1799056900,,repair`
  to a bare `start,end,note`, and no heading is a whole number, so the file is accepted with no outages.
  On a line of its own, that row would be refused. To catch it, an honest heading such as `note2` would
  have to be refused as well, which the ticket doesn't ask for.

## Rules that must always hold
1. A satellite's pass durations add up exactly to its weekly total, and so do its daily totals,
   in seconds and in minutes.
2. No second of a satellite is counted twice, however its passes overlap.
3. No counted second falls inside an outage or outside the week.
4. No second is lost: every other second that a satellite was in view is counted for it, and no
   second that it wasn't.
5. Each second counts on the day that it falls in, so a pass that crosses midnight is split between
   the two days.
6. A pass is flagged if it's shorter than the minimum, and only then.
7. A week begins at its date's midnight, and ends at the second that the next week begins.
8. Every line below the header that isn't empty becomes exactly one pass, outage or priority, or else
   the whole file is refused.
9. The printed tables say what the library counted, under the right satellite and the right date.
10. No two satellites in a file have names that differ only by invisible characters, and no name in
    a file holds a tab, U+000B, U+000C, U+0085, U+2028 or U+2029.
11. No file is accepted with a time after the year 9999.
12. The antenna never serves two satellites at once, and always has its whole turnaround between two
    different ones.
13. Every booked second counts as visible for its satellite, and no booking is empty or shorter than
    the minimum.
14. A satellite's bookings add up exactly to `booked`, and so do its days. `booked`, `unusable` and
    `displaced` add up to `visible`. That's so in seconds and in minutes.
15. No usable time goes unsold: no further booking would fit.
16. A satellite's bookings never depend on the passes of one with a larger priority number.
17. No amount in minutes is a whole minute or more away from the seconds that it stands for.
18. `--minutes` changes only how amounts are shown. The same passes and bookings are listed, in the
    same order, with the same times and the same SHORT and CUT marks.
19. In minutes, each group of a satellite's days adds up exactly to its passes or bookings. Days that
    one of those joins across midnight are a group, and any other day is a group alone.
20. No pass or outage is lost in a header: no file is accepted with a heading that's a whole number.
21. No column is picked from two whose headings look the same.

## Other rules
- Passes that touch, where one sets at the second that the next rises, merge into one.
- An outage in the middle of a pass leaves two passes, and each is judged by its own length. Midnight
  splits only the daily totals, and the pass stays whole.
- A pass is judged by what's left of it in this week, even if only the week's edge makes it short.
- Short passes count in the totals.
- Satellites that are in view at once each count their visible seconds. So only the bookings have a
  total over all satellites. One of visible seconds would look like antenna time and not be.
- A pass or an outage of no length is accepted and changes no total. One that ends before it starts is
  refused, as is a blank satellite name. The first bad line stops the run, and no table is printed.
- A time may be any 64-bit number up to the end of the year 9999, however far from the week. So a
  wrong `--week` isn't an error: the passes and outages just fall outside the week.
- The message for a later time names its column, and says that it may be milliseconds, even if it's
  too large for 64 bits. That comes before any complaint that its row ends before it starts.
- A satellite whose passes all come to nothing is listed with zeros.
- Names are compared exactly, apart from white space at their ends, so `ISS` and `iss` are two
  satellites, as are names that differ by a look-alike letter or dash. The tables list them in the
  order of their bytes.
- A file is refused if two of its names differ only by invisible or control characters, by the kind or
  number of spaces between words, or by how an accent is encoded. A name of only invisible or control
  characters and spaces is blank. `tally` itself takes any names.
- The blank Braille cell is a space only when looks are compared. It isn't dropped from a name's ends.
- A file needs its header even if it has no rows. Columns may be in any order and any case, and others
  are ignored, even if they share a name. Two with the name of a column that's read are refused, as
  are two that would look the same as satellites' names. Case means that of the letters A to Z.
- A heading that's a whole number is refused however large it is, but only after every column that's
  read has been found, and found once.
- A line break in a quoted cell is reported by the line where its row begins, even if that row has
  wrong times, too many or too few cells, or a wrong quote on a later line. A quote that's never
  closed, or a lone CR outside quotes, is refused with a message of its own.
- A time or a priority may be written with a sign, or with a point and zeros, as in `+50.0`. Nothing
  is rounded, so `50.5` and `1.79931E+09` are refused.
- `--minimum` has no default, since only the station knows what it can use. 0 flags nothing.
- An option that's given twice is refused.
- The last week that can be asked for starts on 9999-12-24.
- A priority or a turnaround may be as large as 9223372036854775807, the largest 64-bit number.
- Every row of the priority file is checked, even one for a satellite that has no pass. A satellite
  that's listed twice is refused at its second line, even if the two priorities agree.
- A name in the priority file has to be exactly the pass file's. One that only looks the same doesn't
  list that satellite.
- The files are checked in the order passes, outages, priorities, and a missing satellite comes last.
- In minutes, `total`, `booked`, `visible` and the title of the bookings are always the nearest minute,
  with half a minute going up. So are the parts of a total, unless they then wouldn't add up to it.
- Where they wouldn't, as few parts as possible are rounded the other way. Those with the most seconds
  over a whole minute go up, and among equals the earlier, or `unusable` before `displaced`.
- That goes for each sum by itself: the groups of days in the week, the days in a group, and the
  passes or bookings in a group.
