// Lays out a week's coverage as two tables: each satellite's totals, and then its merged passes.
// A schedule has two of its own: each satellite's share, and then the bookings. Nothing is rounded
// here. The amounts of time, in seconds or in minutes, come from amounts.stet.

pub module

must only panic explicitly

import time { Date, Timestamp }
import unicode { Align }
import ./amounts { Amounts, ScheduleAmounts, ShareAmounts, days_add_up_to_passes, lengths_for }
import ./antenna { Booking }
import ./booking { Schedule, Share }
import ./tally { Coverage, is_short }
import ./spans { Span, Timeline }
import ./units { Unit }
import ./weeks { Week, day_span }

const weekday_names: [Str; 7] = ["Mon", "Tue", "Wed", "Thu", "Fri", "Sat", "Sun"]

type Named<T> { name: Str, value: read T }

// A satellite's coverage, with the amounts that both of its tables show.
type Satellite { name: Str, coverage: read Coverage, amounts: Amounts }

// Satellites are listed by name, and passes of under `minimum` seconds are flagged.
pub fn render(
  week: Week,
  coverages: Map<Text, Coverage>,
  minimum: Int,
  unit: Unit = :seconds,
) -> Text {
  // The days are headed by `week`, and filled by each coverage's own.
  proved require every _, coverage in coverages { coverage.week == week }

  satellites = by_name(coverages).map(named => Satellite.of(named.name, named.value, unit))
  """
    Visible {unit.name}, {dates_of(week)} (UTC)
    {format_totals(totals_table(week, satellites, minimum, unit))}
    Merged passes (SHORT is under {minimum.with_noun("second", "seconds")})
    {format_spans(passes_table(satellites, minimum, unit))}
    """
}

// Satellites are listed by name, and bookings of less than a whole merged pass are marked.
pub fn render_schedule(week: Week, schedule: Schedule, unit: Unit = :seconds) -> Text {
  // The days are headed by `week`, and filled by each share's own.
  proved require every _, share in schedule.shares { share.booked.week == week }

  amounts = ScheduleAmounts.of(schedule, unit)
  total = amounts.total
  """
    Booked {unit.name}, {dates_of(week)} (UTC)
    {format_totals(shares_table(week, amounts.shares))}
    Bookings ({total} {if total == 1 { unit.singular } else { unit.name }} in all)
    {format_spans(bookings_table(schedule, amounts, unit))}
    """
}

// **No day can be disputed by adding up its passes,** as the two tables print them.
pub proof fn days_agree_with_passes(name: Str, coverage: Coverage, minimum: Int, unit: Unit) {
  spec satellite = Satellite.of(name, coverage, unit)
  claim days_add_up_to_passes(
    days_in(totals_row(satellite, minimum, unit)),
    pass_rows(satellite, minimum).map(row => number_in(row[3])),
    coverage,
  )
}

// **Nor by adding up its bookings.**
pub proof fn days_agree_with_bookings(schedule: Schedule, name: Text, unit: Unit) {
  require schedule.shares.has(name)

  spec amounts = ScheduleAmounts.of(schedule, unit)
  claim days_add_up_to_passes(
    days_in(share_row(name, amounts.shares[name])),
    lengths_for(name, schedule.bookings, amounts.lengths),
    schedule.shares[name].booked,
  )
}

// **A share's row shows its seconds, and adds up as it's printed.**
pub proof fn share_rows_add_up(schedule: Schedule, name: Text, unit: Unit) {
  require schedule.shares.has(name)

  spec share = schedule.shares[name]
  spec amounts = ScheduleAmounts.of(schedule, unit).shares[name]
  spec row = share_row(name, amounts)
  claim row.size == 12 and shows_days(row, share.booked.week, name, share.booked.passes, unit)
  claim shows_amount(row[9], share.unusable, unit) and shows_amount(row[10], share.displaced, unit)
  claim shows(row[11], unit.nearest(share.visible))
  claim unit.are_parts(
    [number_in(row[9]), number_in(row[10])],
    [share.unusable, share.displaced],
    unit.nearest(share.visible) - unit.nearest(share.booked.total),
  )

  claim number_in(row[8]) + number_in(row[9]) + number_in(row[10]) == number_in(row[11])

  prove amounts.booked.stand_for(share.booked, unit)
  prove every day, amount in amounts.booked.days {
    unit.is_near(amount, share.booked.passes.count_in(day_span(share.booked.week.first_day + day)))
  }
}

fn dates_of(week: Week) -> Text {
  "{Date.from_day_number(week.first_day)} to {Date.from_day_number(week.last_day())}"
}

fn format_totals(rows: [List<Text>]) -> Text {
  require rows.size > 0, rows[0].size > 0

  var alignments = List.filled(rows[0].size, Align.right)
  alignments[0] = :left
  unicode.format_table(rows, alignments)
}

fn format_spans(rows: [List<Text>]) -> Text {
  unicode.format_table(rows, [:left, :left, :left, :right])
}

// Puts the satellites in the order that the tables list them in.
fn by_name<T>(satellites: Map<Text, T>) -> List<Named<T>> {
  // **Each satellite is listed once, with what's its own.**
  claim result.size == satellites.size
  claim every name, _ in satellites {
    any named in result { named.name == name }
  }

  claim every named in result {
    satellites.has(named.name) and identical(satellites[named.name], named.value)
  }

  var listed = List<Named<T>>()
  for name, value in satellites { listed.push(Named { name, value }) }
  listed.sort_by(named => named.name)
  listed
}

fn Satellite.of(name: Str, coverage: Coverage, unit: Unit) -> Satellite {
  claim result.name == name
    and identical(result.coverage, coverage)
    and result.amounts.stand_for(coverage, unit)

  Satellite { name, coverage, amounts: Amounts.of(coverage, unit) }
}

fn totals_table(week: Week, satellites: [Satellite], minimum: Int, unit: Unit) -> List<List<Text>> {
  proved require every satellite in satellites {
    satellite.coverage.week == week and satellite.amounts.stand_for(satellite.coverage, unit)
  }

  // **The numbers that an operator bills from are the seconds that count.**
  claim result.size == 1 + satellites.size and result[0] == totals_header(week)
  claim every at, satellite in satellites {
    is_totals_row(result[1 + at], week, satellite, minimum, unit)
      and result[1 + at] == totals_row(satellite, minimum, unit)
  }

  var rows: List<List<Text>> = [totals_header(week)]
  for at, satellite in satellites {
    invariant rows.size == 1 + at and rows[0] == totals_header(week)

    // The rows so far are those of the satellites so far.
    invariant every done in 0..at {
      is_totals_row(rows[1 + done], week, satellites[done], minimum, unit)
        and rows[1 + done] == totals_row(satellites[done], minimum, unit)
    }

    rows.push(totals_row(satellite, minimum, unit))
  }

  rows
}

fn totals_header(week: Week) -> List<Text> { days_header(week, ["total", "passes", "short"]) }

fn days_header(week: Week, last_headings: List<Text>) -> List<Text> {
  var header: List<Text> = ["satellite"]
  for day in week.first_day..=week.last_day() {
    date = Date.from_day_number(day)
    header.push("{weekday_names[date.weekday() - 1]} {date.day.zero_pad(2)}")
  }

  header.extend(last_headings)
  header
}

fn totals_row(satellite: Satellite, minimum: Int, unit: Unit) -> List<Text> {
  proved require satellite.amounts.stand_for(satellite.coverage, unit)
  claim is_totals_row(result, satellite.coverage.week, satellite, minimum, unit)
  claim days_in(result) == satellite.amounts.days

  coverage = satellite.coverage
  var row = days_row(satellite.name, satellite.amounts)
  row.push("{coverage.passes.spans.size}")
  row.push("{coverage.short_passes(minimum).size}")
  row
}

// Returns the cells that both kinds of totals begin with: the name, each day, and the week.
fn days_row(name: Str, amounts: Amounts) -> List<Text> {
  claim result.size == 9 and begins_with(result, name, amounts)

  // A row of totals has up to 12 cells, and to grow to that would leave it with room for 16.
  var row = List<Text>()
  row.reserve_exact(12)
  row.push(name)
  for amount in amounts.days { row.push("{amount}") }

  row.push("{amounts.total}")
  row
}

fn passes_table(satellites: [Satellite], minimum: Int, unit: Unit) -> List<List<Text>> {
  proved require every satellite in satellites {
    satellite.amounts.stand_for(satellite.coverage, unit)
  }

  // **Each merged pass has one row, under its own satellite's name.**
  claim result.size > 0
    and result[1..] == satellites.flat_map(satellite => pass_rows(satellite, minimum))

  var rows: List<List<Text>> = [["satellite", "from", "to", unit.name]]
  for satellite in satellites { rows.append(pass_rows(satellite, minimum)) }
  rows
}

fn pass_rows(satellite: Satellite, minimum: Int) -> List<List<Text>> {
  require satellite.amounts.lengths.size == satellite.coverage.passes.spans.size
  claim result.size == satellite.coverage.passes.spans.size
  claim every at, pass in satellite.coverage.passes.spans {
    result[at] == pass_row(satellite.name, pass, satellite.amounts.lengths[at], minimum)
  }

  passes = satellite.coverage.passes.spans
  lengths = satellite.amounts.lengths
  List.filled_by(passes.size, at => pass_row(satellite.name, passes[at], lengths[at], minimum))
}

fn pass_row(name: Str, pass: Span, length: Int, minimum: Int) -> List<Text> {
  require is_in_calendar(pass.start), is_in_calendar(pass.end)
  claim result.size == if pass.end - pass.start < minimum { 5 } else { 4 }
  claim result[0] == name and shows(result[3], length)
  claim shows_time(result[1], pass.start) and shows_time(result[2], pass.end)
  claim result.size == 4 or result[4] == "SHORT"

  var row = span_row(name, pass, length)
  if is_short(pass, minimum) { row.push("SHORT") }
  row
}

fn shares_table(week: Week, shares: Map<Text, ShareAmounts>) -> List<List<Text>> {
  // **Each satellite has one row, with its own share.**
  claim result.size == 1 + shares.size
  claim every name, share in shares { result[1..].has(share_row(name, share)) }

  var rows: List<List<Text>> = [days_header(week, ["booked", "unusable", "displaced", "visible"])]
  rows.append(by_name(shares).map(named => share_row(named.name, named.value)))
  rows
}

fn share_row(name: Str, share: ShareAmounts) -> List<Text> {
  claim result.size == 12 and begins_with(result, name, share.booked)
  claim shows(result[9], share.unusable)
    and shows(result[10], share.displaced)
    and shows(result[11], share.visible)

  var row = days_row(name, share.booked)
  row.push("{share.unusable}")
  row.push("{share.displaced}")
  row.push("{share.visible}")
  row
}

fn bookings_table(schedule: Schedule, amounts: ScheduleAmounts, unit: Unit) -> List<List<Text>> {
  proved require amounts.stand_for(schedule, unit)

  // **Each booking has one row.**
  claim result.size == 1 + schedule.bookings.size
  claim every at, booking in schedule.bookings {
    result[1 + at] == booking_row(booking, amounts.lengths[at])
  }

  var rows: List<List<Text>> = [["satellite", "from", "to", unit.name]]
  for at, booking in schedule.bookings { rows.push(booking_row(booking, amounts.lengths[at])) }
  rows
}

fn booking_row(booking: Booking, length: Int) -> List<Text> {
  require is_in_calendar(booking.span.start), is_in_calendar(booking.span.end)
  claim result.size == if booking.span == booking.pass { 4 } else { 5 }
  claim result[0] == booking.satellite and shows(result[3], length)
  claim shows_time(result[1], booking.span.start) and shows_time(result[2], booking.span.end)
  claim result.size == 4 or result[4] == "CUT"

  var row = span_row(booking.satellite, booking.span, length)
  if booking.is_cut() { row.push("CUT") }
  row
}

fn span_row(name: Str, span: Span, length: Int) -> List<Text> {
  require is_in_calendar(span.start), is_in_calendar(span.end)

  [name, timestamp(span.start), timestamp(span.end), "{length}"]
}

fn is_in_calendar(second: Int) -> Bool {
  time.min_millis / 1000 <= second <= time.max_millis / 1000
}

fn timestamp(second: Int) -> Text {
  // A time outside the calendar would be printed as the nearest one in it.
  require is_in_calendar(second)
  claim shows_time(result, second)

  stamp = Timestamp.of(Moment.from_seconds(second))
  text = "{stamp}"
  prove Timestamp.parse(text) == stamp
  text
}

// ## What the cells say, for the claims

// Whether the cell reads as this number.
spec fn shows(cell: Str, number: Int) -> Bool { parsed_int(cell) == number }

// The number that the cell reads as. Only use it beside a claim that the cell is one.
spec fn number_in(cell: Str) -> Int { parsed_int(cell) else 0 }

// The numbers in the cells of a row's days.
spec fn days_in(row: [Text]) -> [Int] {
  if row.size < 8 { [] } else { row[1..8].map(cell => number_in(cell)) }
}

// Whether the cell reads as an amount that's less than one unit from these seconds.
spec fn shows_amount(cell: Str, seconds: Int, unit: Unit) -> Bool {
  parsed_int(cell) is some(amount) and unit.is_near(amount, seconds)
}

// Whether the cell reads as this Unix second.
spec fn shows_time(cell: Str, second: Int) -> Bool {
  time.parsed_timestamp(cell) is some((seconds, nanos, _)) and seconds == second and nanos == 0
}

// Whether the row begins with the name, and the amounts for each day and for the week.
spec fn begins_with(row: [Text], name: Str, amounts: Amounts) -> Bool {
  row.size >= 9
    and row[0] == name
    and (every day, amount in amounts.days { shows(row[1 + day], amount) })
    and days_in(row) == amounts.days
    and shows(row[8], amounts.total)
}

// Whether the row begins with the name, and the timeline's seconds on each of the week's days and
// in all of it. The days add up to the week.
spec fn shows_days(row: [Text], week: Week, name: Str, seconds: Timeline, unit: Unit) -> Bool {
  row.size >= 9
    and row[0] == name
    and (every day in 0..7 {
      shows_amount(row[1 + day], seconds.count_in(day_span(week.first_day + day)), unit)
    })
    and shows(row[8], unit.nearest(seconds.count_in(week.span())))
    and days_in(row).sum() == number_in(row[8])
}

// Whether the row has the satellite's name, the seconds that count on each of the week's days and
// in all of it, and how many passes and short passes there are.
spec fn is_totals_row(
  row: [Text],
  week: Week,
  satellite: Satellite,
  minimum: Int,
  unit: Unit,
) -> Bool {
  passes = satellite.coverage.passes
  row.size == 11
    and shows_days(row, week, satellite.name, passes, unit)
    and shows(row[9], passes.spans.size)
    and shows(row[10], passes.spans.count(pass => pass.end - pass.start < minimum))
}
