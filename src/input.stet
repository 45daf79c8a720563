// Reads passes and outages from CSV. Columns are found by name, and any others are ignored.
import csv
import unicode
import ./coverage { Pass }
import ./spans { Span }

data PassRow { satellite: Text, rise: Int, set: Int }
data OutageRow { start: Int, end: Int }

PassRow is csv.Csv
OutageRow is csv.Csv

pub data BadLine { line: Int, problem: Problem }
pub type Problem = no_column(Text) | no_satellite | sets_before_rise | ends_before_start

pub BadLine is Shown {
  fn text(self) -> Text {
    reason = match @problem {
      :no_column(name) => "the header has no column called {name}"
      :no_satellite => "the satellite has no name"
      :sets_before_rise => "the pass sets before it rises"
      :ends_before_start => "the outage ends before it starts"
    }

    "line {@line}: {reason}"
  }
}

// Reads the columns satellite, rise and set.
pub fn read_passes(text: Str) -> List<Pass> {
  var passes = List<Pass>(), reader = open<PassRow>(text)
  while reader.next() {
    row = reader.decode<PassRow>(csv.RecordOptions { trim_cells: true })
    satellite = unicode.trim(row.satellite)
    if satellite.is_empty() { fail BadLine { line: reader.line, problem: :no_satellite } }
    if row.set < row.rise {
      fail BadLine { line: reader.line, problem: :sets_before_rise }
    }

    passes.push(Pass { satellite, span: Span { start: row.rise, end: row.set } })
  }

  passes
}

// Reads the columns start and end.
pub fn read_outages(text: Str) -> List<Span> {
  var outages = List<Span>(), reader = open<OutageRow>(text)
  while reader.next() {
    row = reader.decode<OutageRow>(csv.RecordOptions { trim_cells: true })
    if row.end < row.start {
      fail BadLine { line: reader.line, problem: :ends_before_start }
    }

    outages.push(Span { start: row.start, end: row.end })
  }

  outages
}

// Checks the header even if no row follows it. Otherwise a file with one outage and no header would
// be read as having no outages.
fn open<Row: csv.Csv>(text: Str) -> csv.Reader {
  var reader = csv.named_reader(text, ',')
  reader.rename_columns(name => name.trim().lower_ascii())
  for name in csv.column_names<Row>() {
    if not reader.names.has(name) {
      fail BadLine { line: reader.line, problem: :no_column(name) }
    }
  }

  reader
}
