# Station Coverage Tally
This program tells the operator of a ground station how long each satellite was in view during a
week, so that antenna time can be sold by it. It cuts each pass to the week, removes the station's
outages, merges each satellite's overlapping passes, and flags what's then too short to use. It can
also book those passes on one antenna. It's a library, with a small command that drives it.

## Tallying a week
The command reads a file of passes and a file of outages. Both are CSV with a header, which is
`satellite,rise,set` for passes and `start,end` for outages. example/ has one of each. Times are whole
Unix seconds, and a pass or an outage includes its start but not its end, so one from 100 to 160 lasts
60 seconds.

Build the command with `stet release`, and run it from this folder:

    $ out/tally example/passes.csv --outages example/outages.csv --week 2027-01-04 --minimum 120
    Visible seconds, 2027-01-04 to 2027-01-10 (UTC)
    satellite  Mon 04  Tue 05  Wed 06  Thu 07  Fri 08  Sat 09  Sun 10  total  passes  short
    ISS           340     240     330       0       0     600       0   1510       3      0
    NOAA 19       900       0       0     245       0       0       0   1145       3      1

    Merged passes (SHORT is under 120 seconds)
    satellite  from                  to                    seconds
    ISS        2027-01-04T00:00:00Z  2027-01-04T00:05:40Z      340
    ISS        2027-01-05T23:56:00Z  2027-01-06T00:05:30Z      570
    ISS        2027-01-09T14:00:00Z  2027-01-09T14:10:00Z      600
    NOAA 19    2027-01-04T10:00:00Z  2027-01-04T10:15:00Z      900
    NOAA 19    2027-01-07T08:59:15Z  2027-01-07T09:00:00Z       45  SHORT
    NOAA 19    2027-01-07T09:10:00Z  2027-01-07T09:13:20Z      200

The week starts at midnight UTC on the date that you give to `--week`. `--minimum` is the length in
seconds of the shortest pass that you can use. Leave out `--outages` if there were none.

The first table has a row for each satellite. It gives the seconds in view on each day, their `total`,
the number of merged `passes`, and how many of those are `short`. The second table lists the merged
passes, and marks one SHORT if it's under the minimum. A satellite's days add up to its total, and so
do its passes, including the short ones. In the example:
- The first pass of ISS rose 200 seconds before the week began, so only its last 340 count.
- Its second crosses midnight. It stays one pass of 570 seconds, of which Tuesday gets 240 and
  Wednesday 330.
- NOAA 19 has two passes on Monday that overlap, and they merge into one of 900 seconds. Passes that
  only touch merge too.
- An outage from 09:00 to 09:10 splits its Thursday pass in two. Each part is judged by its own length,
  so the first is SHORT.

The command refuses a file that it might misread, and then prints no tables. It can't notice every
fault, so read [Odd files](#odd-files) before you bill from its numbers.

It exits with 0 when it has printed the tables, with 2 for a wrong option or file, and with 3 if the
output couldn't be written. A closed pipe, as with `| head`, ends it quietly with 141.

## Booking one antenna
With `--book FILE` and `--turnaround SECONDS`, which only come together, the command prints what one
antenna can serve. The turnaround is how long the antenna takes to change satellites, from 0 up.

    $ out/tally example/clash.csv --week 2027-01-04 --minimum 120 --book example/priorities.csv --turnaround 60
    Booked seconds, 2027-01-04 to 2027-01-10 (UTC)
    satellite  Mon 04  Tue 05  Wed 06  Thu 07  Fri 08  Sat 09  Sun 10  booked  unusable  displaced  visible
    Aqua            0       0       0       0       0       0       0       0       100          0      100
    ISS           240       0       0       0       0       0       0     240         0        360      600
    NOAA 19       900       0       0       0       0       0       0     900         0          0      900

    Bookings (1140 seconds in all)
    satellite  from                  to                    seconds
    ISS        2027-01-04T10:00:00Z  2027-01-04T10:04:00Z      240  CUT
    NOAA 19    2027-01-04T10:05:00Z  2027-01-04T10:20:00Z      900

The first table gives each satellite's booked seconds on each day and in the week, and then what
became of the rest of its `visible` seconds. `unusable` is the seconds of its SHORT passes, and
`displaced` is the rest of its seconds that aren't booked. The second table lists the bookings in order
of time, and marks one CUT if it's less than its whole merged pass. Above, NOAA 19 goes before ISS, so
ISS has to leave the antenna 60 seconds before NOAA 19 rises. Aqua's only pass is too short to book.

The file that you give to `--book` is CSV with the columns `satellite,priority`, under the same rules
as the others. A priority is a whole number from 1 up, and 1 goes first. Every satellite in the pass
file has to be listed once, even if none of its seconds count. Any others are ignored.

The merged passes are taken one at a time: by priority, then by start, then by name. Each loses the
bookings that other satellites have so far, and the turnaround before and after each of those. Every
stretch that's left is booked if it's at least `--minimum` long, and is never moved or shortened. A
satellite needs no turnaround between its own bookings, and the turnaround runs during outages too.

Booking has two limits:
- **Each week is booked alone.** No turnaround is kept at its edges, so check its last booking
  against the next week's first.
- **This order needn't sell the most seconds.** A short pass that goes first can displace a long one.

## Showing minutes
With `--minutes`, with or without `--book`, both tables give each amount of time in whole minutes:

    $ out/tally example/passes.csv --outages example/outages.csv --week 2027-01-04 --minimum 120 --minutes
    Visible minutes, 2027-01-04 to 2027-01-10 (UTC)
    satellite  Mon 04  Tue 05  Wed 06  Thu 07  Fri 08  Sat 09  Sun 10  total  passes  short
    ISS             6       4       5       0       0      10       0     25       3      0
    NOAA 19        15       0       0       4       0       0       0     19       3      1

    Merged passes (SHORT is under 120 seconds)
    satellite  from                  to                    minutes
    ISS        2027-01-04T00:00:00Z  2027-01-04T00:05:40Z        6
    ISS        2027-01-05T23:56:00Z  2027-01-06T00:05:30Z        9
    ISS        2027-01-09T14:00:00Z  2027-01-09T14:10:00Z       10
    NOAA 19    2027-01-04T10:00:00Z  2027-01-04T10:15:00Z       15
    NOAA 19    2027-01-07T08:59:15Z  2027-01-07T09:00:00Z        1  SHORT
    NOAA 19    2027-01-07T09:10:00Z  2027-01-07T09:13:20Z        3

Nothing else changes. The files, `--minimum` and `--turnaround` stay in seconds, SHORT and CUT are
still judged by seconds, and a pass or a booking that comes to 0 minutes is still listed.

Amounts are rounded to the nearest minute, and half a minute up. But **a satellite's amounts always add
up to its totals, and its days agree with its passes**. Days that a pass joins across midnight form a
group, and any other day is a group alone. A pass that only starts or ends at midnight joins nothing.
The groups are rounded to add up to `total`. Then each group's days are rounded to add up to that
group, and so are its passes. With `--book`, the same goes for bookings and `booked`.

At each step, where the nearest minutes wouldn't add up, as few as possible are rounded the other way.
Above, ISS has 25 minutes in all, so the 9½ of its Tuesday and Wednesday come to 9. Those days show 4
and 5, and the pass that joins them shows 9. `total`, `booked` and `visible` are always the nearest
minute, and no amount is a whole minute off.

**A booking can show a minute more than its pass,** since the minutes with and without `--book` are
rounded apart.

**A finished day's minutes can change by one** as later passes are logged, since the days have to add
up to the week.

**The title of the bookings may differ from the sum of the rows below it.** It's the nearest minute to
all the booked seconds, while each satellite's rows add up to its own `booked`. Two satellites with 90
seconds each show 2 and 2, under "3 minutes in all".

## Odd files
The files of passes, outages and priorities are all read under the same rules.

### Times
A file is refused if any of its times is later than 253402300799, the last second of the year 9999,
since that time may be in milliseconds. Use 253402300799 for "no end yet". Milliseconds from before
1978-01-12 are small enough that they may pass for seconds.

### Line breaks in cells
Each cell has to be on one line. A file is refused if any cell holds a line break (LF or CR), even in
the header or in a column that isn't read, since two stray quotes could hide an outage there. So an
honest note of several lines is refused too. Quoted cells on one line are fine.

### Headings
A file is refused if any heading is a whole number, written in any way that a time may be, since a row
that's appended to a header with no line break would vanish into it. So **an honest heading such as
`2027` is refused too**. One such as `note 2` or `note2` is fine, which means that **a row that lacks a
time can still vanish**. If `1799056900,,repair` is appended to a bare `start,end,note`, no heading is
a number, and the file is accepted with no outages.

A file is also refused if a second heading looks like that of a column that's read, case aside, as
`end` does with a no-break space after it. Such a heading alone doesn't supply the column.

### Names
White space at a name's ends is dropped. A file is refused if a name then holds a tab, U+000B, U+000C,
U+0085, U+2028 or U+2029, even if no other name resembles it. It's also refused if a name is blank, or
if two names differ only by invisible characters, by the kind or number of spaces between words, or by
how an accent is encoded. U+FFF9 to U+FFFB count as invisible, and the blank Braille cell, U+2800, as a
space. **Fonts may hide other characters too**, and names that differ by one of those are two satellites.

### Files that were cut short
A file needn't end with a line break, so **one that was cut short may be accepted**. Its last rows
are then missing, and its last cell may be wrong, as when `NOAA 19` becomes `NOAA 1`.

## The library
Add it to your project with `stet add DIR station/tally`, where DIR is this folder, and start from
`tally` in tally.stet. This program prints `[100, 150, 0, 0, 0, 0, 0] 250 1`:

```stet
import time
import station/tally { Pass, tally }
import station/tally/spans { Span }
import station/tally/weeks { Week }

fn main() {
  week = Week.starting(time.Date { year: 2027, month: 1, day: 4 }) else panic("it ends in 2027")
  midnight = week.span().start + 86_400
  passes = [Pass { satellite: "ISS", span: Span { start: midnight - 100, end: midnight + 200 } }]
  outages = [Span { start: midnight + 120, end: midnight + 170 }]

  for _, visible in tally(week, passes, outages) {
    Console.print("{visible.daily.values()} {visible.total} {visible.short_passes(60).size}")
  }
}
```

To book what `tally` returned, import station/tally/booking and call
`booking.book(coverages, priorities, minimum, turnaround)`. Its schedule has the `bookings` in order
of time, and each satellite's totals in `shares`. It fails if a satellite has no priority.

For the tables, import station/tally/report and call `report.render(week, coverages, minimum)` or
`report.render_schedule(week, schedule)`. Add `:minutes` as a last argument to have them in minutes.
Give them the week that you tallied, or the numbers come out under the wrong dates. `stet prove`
checks that, but nothing does while your program runs.

The readers in station/tally/input refuse the same files as the command, apart from one that leaves a
satellite out, but `tally` itself takes any times.

## The modules
| File | What it does |
|-|-|
| tally.stet | It totals each satellite's visible seconds. |
| spans.stet | It has the arithmetic on stretches of seconds. |
| weeks.stet | It has the calendar. |
| booking.stet | It books the merged passes in order of priority. |
| antenna.stet | It searches for the antenna's free time. |
| input.stet | It reads the three kinds of CSV file. Its parts in input/ handle rows and headers, names, and numbers, and define the terms of its claims. |
| units.stet | It rounds parts so that they add up to a total. |
| amounts.stet | It works out every amount of time in the tables, by groups of days. Callers can't import it. |
| report.stet | It lays out the tables. |
| src/tally/main.stet | It's the command. |

proofs/ has the lemmas that the proofs use.

## What's proved
The proofs go by a satellite's exact name. `ISS` and `iss` are two satellites, as are `NOAA 19` and
`NOAA19`, or names that differ by a look-alike letter. A second that both have counts for each.

For any passes and outages, in any order, the library's answer keeps these rules:
- A second counts for a satellite if, and only if, it's in one of that satellite's passes, in the
  week, and in no outage. Every satellite that has a pass is in the answer.
- The merged passes are in order, and none overlaps or touches another. Their durations add up to the
  weekly total, and so do the seven daily totals.
- The weekly total is the number of different seconds that count, so none is counted twice.
- A day's total is the number of those seconds that fall on that day, so midnight loses none.
- The short passes are exactly the merged ones that are under the minimum.

For any priorities, minimum and turnaround, the library books that answer if, and only if, every
satellite has a priority. Then, within that week:
- The antenna never serves two satellites at once, and has its whole turnaround between two different
  ones. The bookings are in order of time.
- Each booking is part of one of its satellite's merged passes, and isn't empty or under the minimum.
- A pass only gives way to one that goes first. Any long enough part of it is booked, unless it would
  clash with such a pass's booking or the turnaround around it. So no further booking would fit.
- A satellite's bookings never depend on the passes of one with a larger priority number.
- A satellite's bookings add up to `booked`, and so do its days. `unusable` is the seconds of its short
  passes, and `visible` its weekly total. `displaced` is the rest, and is never negative.

The code around those answers keeps these rules:
- **The week.** It begins at its date's midnight UTC, lasts seven days, and ends at the second that
  the next week begins. Only a date after 9999-12-24 has no week.
- **The files.** If a file is accepted:
  - Each row below its header becomes exactly one pass, outage or priority, with that row's name and
    numbers. No column that's read has a heading that's the same as another, or looks the same.
  - No cell holds a line break, so no row hides another line.
  - No heading is a whole number.
  - No time is after the year 9999, and no satellite has two priorities.
  - No two different names in it look the same. What counts as looking the same is only tested.
  - No name holds a tab, U+000B, U+000C, U+0085, U+2028 or U+2029.
- **The tables' cells.** Printing them, with the titles and the headings, is only tested. That includes
  the number in the title of the bookings.
  - Each satellite has one row, with its seconds on each day and in the week, and its counts of passes
    and short passes. With `--book`, the row has its booked days and its four totals.
  - Each merged pass has one row, with its satellite, its times and its length. It's marked SHORT
    exactly if it's under the minimum.
  - With `--book`, each booking has such a row instead. It's marked CUT exactly if it's less than its
    merged pass.
- **The cells in minutes.** The rows, counts, times and marks are the same as in seconds.
  - No amount in a cell is a whole minute or more from its seconds.
  - A satellite's days add up to its `total` or `booked`, and so do its passes or bookings. `booked`,
    `unusable` and `displaced` add up to `visible`.
  - Each group of days adds up exactly to its own passes or bookings.
  - `total`, `booked` and `visible` are the nearest minute. So are the groups and the other amounts,
    apart from as few as each of those sums needs.
- **The command.** It tallies the week and the files that its options name, so a file of outages that
  can't be read is never taken for none. With `--book`, it books that tally by the file, the minimum
  and the turnaround that were given. It asks for the tables in minutes exactly if `--minutes` was
  given. Once it has accepted its options, it exits with 0 only if it has printed the whole report.

No sum in this project's code can overflow, and no index can be out of range.

The proofs rely on Stet's libraries for the calendar, for what a CSV row is, and for how a number or
a time is written. They can't know that a file is complete, or that its times are in seconds.

## What's only tested
- Tests check that a good file is accepted, and what a bad one is refused with, including which fault
  comes first and which satellite is named for having no priority. Generated files of many rows are
  read back, in any order of columns, quoting and line endings, and with any other columns.
- Tests check that the rows which the proofs speak of are the file's lines, less the empty ones. Files
  of good, empty and stray-quoted lines are compared with reading each line alone.
- Tests check that a pass or an outage which has joined the header with both its times gets its file
  refused, in any order of columns.
- Tests check which names or headings look the same: those that differ only by invisible characters, by
  the kind or number of spaces between words, or by how an accent is encoded. Names are checked as a
  file is read, so `tally` itself takes any two names as two.
- Tests check that the options are read from the command line, and that a wrong one exits with 2.
- The step from the cells to the printed text, in `render`, is only tested. That covers handing each
  table the satellites, the minimum and the unit, the headings and their dates, the order of the
  satellites, and the columns. The command's output is compared with a model that has its own calendar,
  on generated weeks, and with the end of a month, a leap day or a new year on each day of the week.
  The same step in `render_schedule`, with the amounts that it hands each table and the sum in its
  title, is compared with the model on generated passes. Both are compared in seconds and in minutes.
- Tests check which parts are rounded the other way, where the nearest minutes wouldn't add up.
- test/large.py runs the built command on a week of 710,000 passes, checks that all of its printed
  numbers add up, and compares 100 satellites with a model that marks each second of the week.
- test/large_booking.py checks that booking is fast enough. It books two weeks of a million passes each,
  and checks every row. In one, 880,000 long passes wait behind 120,000 bookings.
- test/minutes.py runs those three large weeks in minutes, and compares each row with the one in seconds.
- test/readme.py runs the examples on this page as they're written, the library's in a project of its
  own.
