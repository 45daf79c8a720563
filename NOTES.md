# Notes

## Rules that must always hold
1. A second counts for a satellite if, and only if, it's in one of that satellite's passes, in the
   week, and in no outage. It counts once, however the passes overlap, and on the day that it falls in.
2. A week begins at its date's midnight, and ends at the second that the next week begins.
3. A satellite's amounts add up exactly, in seconds and in minutes:
   - Its passes add up to its weekly total, and so do its days.
   - Its bookings add up to `booked`, and so do its booked days. `booked`, `unusable` and `displaced`
     add up to `visible`.
   - Each group of its days adds up to that group's passes or bookings. Days that one of those joins
     across midnight are a group, and any other day is a group alone.
4. A pass is flagged if it's shorter than the minimum, and only then.
5. The antenna never serves two satellites at once, and always has its whole turnaround between two
   different ones.
6. Every booked second counts as visible for its satellite, and no booking is empty or shorter than
   the minimum.
7. No usable time goes unsold: no further booking would fit.
8. A satellite's bookings never depend on the passes of one with a larger priority number.
9. The printed tables say what the library counted, under the right satellite and the right date. In
   minutes they have the same rows, order, times and marks as in seconds, and no amount is a whole
   minute or more from the seconds that it stands for.
10. Every line below the header that isn't empty becomes exactly one pass, outage or priority, or else
    the whole file is refused.
11. No file is accepted with a heading that's a whole number, and no column is picked from two whose
    headings look the same.
12. No file is accepted with a time after the year 9999.
13. No two satellites in a file have names that differ only by invisible characters, and no name in
    a file holds a tab, U+000B, U+000C, U+0085, U+2028 or U+2029.

## Other rules

### Passes and outages
- A pass is judged by what's left of it in this week, even if only the week's edge makes it short.
- Satellites that are in view at once each count their visible seconds. So only the bookings have a
  total over all satellites. One of visible seconds would look like antenna time and not be.
- A pass or an outage of no length is accepted and changes no total. One that ends before it starts is
  refused.
- A satellite whose passes all come to nothing is listed with zeros.

### Names
- The tables of totals list satellites in the order of their names' bytes, and so do the merged passes.
- Control characters count as invisible, and a name of only invisible characters and spaces is blank.
- The blank Braille cell is a space only when looks are compared. It isn't dropped from a name's ends.
- A name in the priority file has to be exactly the pass file's. One that only looks the same doesn't
  list that satellite.

### Headers and numbers
- A file needs its header even if it has no rows. Columns may be in any order and any case, and others
  are ignored, even if they share a name. Case means that of the letters A to Z.
- A time or a priority may be written with a sign, or with a point and zeros, as in `+50.0`. Nothing
  is rounded, so `50.5` and `1.79931E+09` are refused.
- A time may be any 64-bit number up to the end of the year 9999, however far from the week. So a
  wrong `--week` isn't an error: the passes and outages just fall outside the week.
- A priority or a turnaround may be as large as 9223372036854775807, the largest 64-bit number.

### Which fault is reported
- The files are checked in the order passes, outages, priorities, and a missing satellite comes last.
  The first bad line stops the run, and no table is printed.
- A heading that's a whole number is refused however large it is, but only after every column that's
  read has been found, and found once.
- A line break in a quoted cell is reported by the line where its row begins, even if that row has
  wrong times, too many or too few cells, or a wrong quote on a later line. A quote that's never
  closed, or a lone CR outside quotes, is refused with a message of its own.
- The message for a time after the year 9999 names its column, and says that it may be milliseconds,
  even if it's too large for 64 bits. That comes before any complaint that its row ends before it starts.
- Every row of the priority file is checked, even one for a satellite that has no pass. A satellite
  that's listed twice is refused at its second line, even if the two priorities agree.

### Options
- `--minimum` has no default, since only the station knows what it can use. 0 flags nothing.
- An option that's given twice is refused.

### Minutes
- Where the nearest minutes wouldn't add up, the parts with the most seconds over a whole minute go up.
  Among equals the earlier goes up, or `unusable` before `displaced`.
