// Lays out a week's coverage as two tables: each satellite's totals, and then its merged passes.
import time { Date, Timestamp }
import unicode { Align }
import ./coverage { Coverage, is_short }
import ./weeks { Week }

const weekday_names: [Str; 7] = ["Mon", "Tue", "Wed", "Thu", "Fri", "Sat", "Sun"]

type Satellite { name: Str, coverage: read Coverage }

// Satellites are listed by name, and passes of under `minimum` seconds are flagged.
pub fn render(week: Week, coverages: Map<Text, Coverage>, minimum: Int) -> Text {
  var satellites = List<Satellite>()
  for name, coverage in coverages { satellites.push(Satellite { name, coverage }) }
  satellites.sort_by(satellite => satellite.name)

  first = Date.from_day_number(week.first_day)
  last = Date.from_day_number(week.last_day())
  """
    Visible seconds, {first} to {last} (UTC)
    {totals_table(first.through(last), satellites, minimum)}
    Merged passes (SHORT is under {minimum.with_noun("second", "seconds")})
    {passes_table(satellites, minimum)}
    """
}

fn totals_table(dates: [Date], satellites: [Satellite], minimum: Int) -> Text {
  var header: List<Text> = ["satellite"]
  for date in dates {
    header.push("{weekday_names[date.weekday() - 1]} {date.day.zero_pad(2)}")
  }

  header.append(["total", "passes", "short"])

  var alignments = List.filled(header.size, Align.right)
  alignments[0] = :left

  var rows: List<List<Text>> = [header]
  for Satellite { name, coverage } in satellites {
    var row: List<Text> = [name]
    for day in coverage.week.first_day..=coverage.week.last_day() {
      row.push("{coverage.daily[day]}")
    }

    row.push("{coverage.total}")
    row.push("{coverage.passes.spans.size}")
    row.push("{coverage.short_passes(minimum).size}")
    rows.push(row)
  }

  unicode.format_table(rows, alignments)
}

fn passes_table(satellites: [Satellite], minimum: Int) -> Text {
  var rows: List<List<Text>> = [["satellite", "from", "to", "seconds"]]
  for Satellite { name, coverage } in satellites {
    for pass in coverage.passes.spans {
      var row: List<Text> = [name, timestamp(pass.start), timestamp(pass.end), "{pass.seconds()}"]
      if is_short(pass, minimum) { row.push("SHORT") }
      rows.push(row)
    }
  }

  unicode.format_table(rows, [:left, :left, :left, :right])
}

fn timestamp(second: Int) -> Text {
  // A time outside the calendar would be printed as the nearest one in it.
  require time.min_millis <= second * 1000 <= time.max_millis

  "{Timestamp.of(Moment.from_seconds(second))}"
}
