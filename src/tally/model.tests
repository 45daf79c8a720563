// A slow, plain version of the command, for main.tests to compare its tables with. It shares no
// code with the program, and has its own calendar in place of std's.

const day = 86_400

pub data Day { year: Int, month: Int, day: Int }

// A row of either file. An outage's satellite is ignored.
pub data Row { satellite: Text, start: Int, end: Int }

pub fn month_length(year: Int, month: Int) -> Int {
  is_leap = year % 4 == 0 and (year % 100 != 0 or year % 400 == 0)
  [31, if is_leap { 29 } else { 28 }, 31, 30, 31, 30, 31, 31, 30, 31, 30, 31][month - 1]
}

fn year_length(year: Int) -> Int { 337 + month_length(year, 2) }

pub fn Day.text(self) -> Text {
  "{@year.zero_pad(4)}-{@month.zero_pad(2)}-{@day.zero_pad(2)}"
}

pub fn Day.midnight(self) -> Int {
  var days = @day - 1
  for month in 1..@month { days += month_length(@year, month) }
  for year in 1970..@year { days += year_length(year) }
  for year in @year..1970 { days -= year_length(year) }
  days * day
}

fn Day.plus(self, days: Int) -> Day {
  var date = Day { ..self, day: @day + days }
  length = month_length(@year, @month)
  if date.day > length {
    date = Day { ..date, month: date.month + 1, day: date.day - length }
  }

  if date.month > 12 { date = Day { ..date, year: date.year + 1, month: 1 } }
  date
}

// 1970-01-01 was a Thursday.
fn Day.heading(self) -> Text {
  weekday = ["Thu", "Fri", "Sat", "Sun", "Mon", "Tue", "Wed"][(@midnight() / day).floor_mod(7)]
  "{weekday} {@day.zero_pad(2)}"
}

fn timestamp(first: Day, second_of_week: Int) -> Text {
  second = second_of_week % day
  clock = [second / 3600, second / 60 % 60, second % 60].map(part => part.zero_pad(2))
  "{first.plus(second_of_week / day).text()}T{clock.join(":")}Z"
}

// Whether the row has a time after the year 9999. Its times are seconds from the start of the week.
pub fn Row.is_too_late(self, first: Day) -> Bool {
  first.midnight() + max(@start, @end) >= Day { year: 10_000, month: 1, day: 1 }.midnight()
}

// Returns a satellite's seconds on each day, and its merged passes.
fn view_of(name: Str, passes: [Row], outages: [Row]) -> (List<Int>, List<(Int, Int)>) {
  // Nothing changes between two of these times, so each stretch is judged by its first second.
  var times = List.filled_by(8, days => days * day)
  for row in passes + outages { times.extend([row.start, row.end]) }
  cuts = Set.of(times).keys().filter(time => 0 <= time <= 7 * day).sorted()

  var daily = List.filled(7, 0), merged = List<(Int, Int)>()
  for at in 1..cuts.size {
    (from, to) = (cuts[at - 1], cuts[at])
    is_up = passes.any(pass => pass.satellite == name and pass.start <= from < pass.end)
    if not is_up or outages.any(outage => outage.start <= from < outage.end) { continue }
    daily[from / day] += to - from
    if merged.last()?.1 == from { merged[merged.size - 1].1 = to } else { merged.push((from, to)) }
  }

  (daily, merged)
}

fn names_in(passes: [Row]) -> List<Text> {
  Set.of(passes.map(pass => pass.satellite)).keys().sorted()
}

// What the amounts are shown in.
pub table Scale | word: Str | seconds: Int {
  second        | "second"  | 1
  minute        | "minute"  | 60
}

fn Scale.nearest(self, seconds: Int) -> Int { (2 * seconds + @seconds) / (2 * @seconds) }

// Starts from the nearest amounts. Until they add up to `total`, moves the one that's furthest off.
fn Scale.parts(self, seconds: [Int], total: Int) -> List<Int> {
  var amounts = seconds.map(part => @nearest(part))
  while amounts.sum() != total {
    owed = List.filled_by(seconds.size, at => (seconds[at] - amounts[at] * @seconds, -at)).sorted()
    if amounts.sum() < total {
      amounts[-owed[owed.size - 1].1] += 1
    } else {
      amounts[-owed[0].1] -= 1
    }
  }

  amounts
}

// Returns the amounts of a satellite's days, and of its passes or bookings. Days that one of those
// joins are a group. The groups share out the total, and then each shares out its own amount twice.
fn Scale.week(self, daily: [Int], spans: [(Int, Int)]) -> (List<Int>, List<Int>) {
  var groups = List<List<Int>>()
  for date in 0..7 {
    is_joined = spans.any(((from, to)) => from < date * day < to)
    if is_joined { groups[groups.size - 1].push(date) } else { groups.push([date]) }
  }

  amounts = @parts(groups.map(group => group.sum(date => daily[date])), @nearest(daily.sum()))
  var days = List<Int>(), lengths = List<Int>()
  for at, group in groups {
    own = spans.filter(((from, _)) => group.has(from / day))
    days.append(@parts(group.map(date => daily[date]), amounts[at]))
    lengths.append(@parts(own.map(((from, to)) => to - from), amounts[at]))
  }

  (days, lengths)
}

fn cells(amounts: [Int]) -> Text { amounts.map(n => "{n}").join(" ") }

// Returns the lines of the tables, with one space between cells. The rows' times are seconds from
// the start of the week.
pub fn tables(first: Day, passes: [Row], outages: [Row], minimum: Int, scale: Scale) -> List<Text> {
  var totals = List<Text>(), listed = List<Text>()
  for name in names_in(passes) {
    (daily, merged) = view_of(name, passes, outages)
    total = scale.nearest(daily.sum())
    (days, lengths) = scale.week(daily, merged)
    var short = 0
    for at, (from, to) in merged {
      var line = "{name} {timestamp(first, from)} {timestamp(first, to)} {lengths[at]}"
      if to - from < minimum {
        line.add(" SHORT")
        short += 1
      }

      listed.push(line)
    }

    totals.push("{name} {cells(days)} {total} {merged.size} {short}")
  }

  headings = List.filled_by(7, days => first.plus(days).heading())
  var lines: List<Text> = [
    "Visible {scale.word}s, {first.text()} to {first.plus(6).text()} (UTC)",
    "satellite {headings.join(" ")} total passes short",
  ]

  lines.append(totals)
  lines.append([
    "",
    "Merged passes (SHORT is under {minimum.with_commas()} second{if minimum == 1 { "" } else { "s" }})",
    "satellite from to {scale.word}s",
  ])

  lines.append(listed)
  lines
}

// What --book and --turnaround give.
pub data Terms { priorities: Map<Text, Int>, turnaround: Int }

// Returns the bookings in order of time, each with whether it's cut.
fn bookings_of(passes: [Row], outages: [Row], minimum: Int, terms: Terms) -> List<(Row, Bool)> {
  var queue = List<(Int, Int, Text, Int)>()
  for name in names_in(passes) {
    for (from, to) in view_of(name, passes, outages).1 {
      queue.push((terms.priorities[name], from, name, to))
    }
  }

  var booked = List<(Row, Bool)>()
  for (_, rise, satellite, set) in queue.sorted() {
    var left: List<(i128, i128)> = [(rise, set)]
    for (other, _) in booked.filter(((row, _)) => row.satellite != satellite) {
      var pieces = List<(i128, i128)>()
      for (from, to) in left {
        pieces.push((from, min(to, i128(other.start) - terms.turnaround)))
        pieces.push((max(from, i128(other.end) + terms.turnaround), to))
      }

      left = pieces.filter(((from, to)) => from < to)
    }

    for (from, to) in left.filter(((from, to)) => to - from >= minimum) {
      booked.push((Row { satellite, start: Int(from), end: Int(to) }, to - from < set - rise))
    }
  }

  booked.sorted_by(((row, _)) => row.start)
}

// Returns the lines that --book prints, in the same form as `tables`.
pub fn booked_tables(
  first: Day,
  passes: [Row],
  outages: [Row],
  minimum: Int,
  terms: Terms,
  scale: Scale,
) -> List<Text> {
  booked = bookings_of(passes, outages, minimum, terms)
  headings = List.filled_by(7, days => first.plus(days).heading())
  var lines: List<Text> = [
    "Booked {scale.word}s, {first.text()} to {first.plus(6).text()} (UTC)",
    "satellite {headings.join(" ")} booked unusable displaced visible",
  ]

  var length_by_start = Map<Int, Int>()
  for name in names_in(passes) {
    lengths = view_of(name, passes, outages).1.map(((from, to)) => to - from)
    daily = view_of(name, booked.map(((row, _)) => row), []).0
    unusable = lengths.filter(length => length < minimum).sum()
    displaced = lengths.filter(length => length >= minimum).sum() - daily.sum()
    (sold, visible) = (scale.nearest(daily.sum()), scale.nearest(lengths.sum()))
    unsold = scale.parts([unusable, displaced], visible - sold)
    own = booked.map(((row, _)) => row).filter(row => row.satellite == name)
    (days, own_lengths) = scale.week(daily, own.map(row => (row.start, row.end)))
    lines.push("{name} {cells(days)} {sold} {cells(unsold)} {visible}")
    for at, length in own_lengths { length_by_start[own[at].start] = length }
  }

  total = scale.nearest(booked.sum(((row, _)) => row.end - row.start))
  lines.append([
    "",
    "Bookings ({total} {scale.word}{if total == 1 { "" } else { "s" }} in all)",
    "satellite from to {scale.word}s",
  ])

  for (Row { satellite, start, end }, is_cut) in booked {
    mark = if is_cut { " CUT" } else { "" }
    length = length_by_start[start]
    lines.push("{satellite} {timestamp(first, start)} {timestamp(first, end)} {length}{mark}")
  }

  lines
}
