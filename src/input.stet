// Reads passes and outages from CSV. Columns are found by name, and any others are ignored.
import csv
import unicode
import ./coverage { Pass }
import ./spans { Span }

const cell_ends = ascii_set(",\n")

pub data BadLine { line: Int, problem: Problem }

pub type Problem =
  | no_column(Text)
  | no_satellite
  | sets_before_rise
  | ends_before_start
  | row_in_quotes

pub BadLine is Shown {
  fn text(self) -> Text {
    reason = match @problem {
      :no_column(name) => "the header has no column called {name}"
      :no_satellite => "the satellite has no name"
      :sets_before_rise => "the pass sets before it rises"
      :ends_before_start => "the outage ends before it starts"
      :row_in_quotes => "a quoted cell seems to hold a row, so look for a stray quote"
    }

    "line {@line}: {reason}"
  }
}

// Reads the columns satellite, rise and set.
pub fn read_passes(text: Str) -> List<Pass> {
  // **No pass is lost, made up, moved or given to another satellite.**
  claim if succeeds { lists_passes(text, result) }

  spec rows = rows_of(text)
  var passes = List<Pass>(), reader = open(text, ["satellite", "rise", "set"])
  while reader.next() {
    invariant is_after(reader, rows, passes.size)
    invariant every at, pass in passes { is_pass(rows[0], rows[at + 1], pass) }

    check_quotes(reader.row, reader.line)
    rise = read_time(reader, "rise")
    set = read_time(reader, "set")
    satellite = unicode.trim(cell(reader, "satellite"))
    if satellite.is_empty() { fail BadLine { line: reader.line, problem: :no_satellite } }
    if set < rise {
      fail BadLine { line: reader.line, problem: :sets_before_rise }
    }

    prove has_satellite(rows[0], rows[passes.size + 1], satellite)
    passes.push(Pass { satellite, span: Span { start: rise, end: set } })
  }

  passes
}

// Reads the columns start and end.
pub fn read_outages(text: Str) -> List<Span> {
  // **No outage is lost, made up or moved.**
  claim if succeeds { lists_outages(text, result) }

  spec rows = rows_of(text)
  var outages = List<Span>(), reader = open(text, ["start", "end"])
  while reader.next() {
    invariant is_after(reader, rows, outages.size)

    // The outages so far are the rows so far.
    invariant every at, outage in outages { is_outage(rows[0], rows[at + 1], outage) }

    check_quotes(reader.row, reader.line)
    start = read_time(reader, "start")
    end = read_time(reader, "end")
    if end < start {
      fail BadLine { line: reader.line, problem: :ends_before_start }
    }

    prove is_outage(rows[0], rows[outages.size + 1], Span { start, end })
    outages.push(Span { start, end })
  }

  outages
}

// Checks the header even if no row follows it. Otherwise a file with one outage and no header would
// be read as having no outages.
fn open(text: Str, columns: [Str]) -> csv.Reader {
  require not columns.is_empty()
  claim if succeeds { is_after(result, rows_of(text), 0) }

  var reader = csv.named_reader(text, ',')
  proof csv.table_splits_at_first_record(reader.names, csv.without_bom(text, true), ',')
  check_quotes(reader.names, reader.line)
  reader.rename_columns(name => name.trim().lower_ascii())
  for name in columns {
    if not reader.names.has(name) {
      fail BadLine { line: reader.line, problem: :no_column(name) }
    }
  }

  prove reader.names.has(columns[0])
  reader
}

// Two stray quotes, such as ditto marks, make one valid cell of the lines between them, and a row
// would be lost in it. Such a cell has a line break and that row's two times.
fn check_quotes(cells: [Text], line: Int) {
  for text in cells {
    if text.has('\n')
        and text.split_in(cell_ends).count(part => parse_time(part) is not none) >= 2 {
      fail BadLine { line, problem: :row_in_quotes }
    }
  }
}

fn cell(reader: csv.Reader, column: Str) -> Str {
  reader.get(column) else panic("`open` found the column, and `next` refuses a short row")
}

// `Reader.decode` would do this too, but a proof can't tell which number it returns.
fn read_time(reader: csv.Reader, column: Str) -> Int {
  claim if succeeds {
    reader.get(column) is some(text) and spells(text.trim(), result)
  }

  text = cell(reader, column)
  parse_time(text) else fail csv.RecordError {
    column,
    line: reader.line,
    message: if text.is_blank() {
      "is empty, but must be a whole number"
    } else {
      "must be a whole number"
    },
  }
}

// A spreadsheet may write 5 as 5.0.
fn parse_time(text: Str) -> Int? {
  claim if result is some(time) { spells(text.trim(), time) }

  (whole, fraction) = text.trim().cut('.')
  if fraction is some(digits) and (digits.is_empty() or digits.bytes.any(digit => digit != '0')) {
    return none
  }

  whole.to_int()
}

// ## What a file says, for the claims

// Whether there's one pass for each row below the header, in order, and it's what that row says.
pub spec fn lists_passes(text: Str, passes: [Pass]) -> Bool {
  rows = rows_of(text)
  rows.size == passes.size + 1 and every at, pass in passes { is_pass(rows[0], rows[at + 1], pass) }
}

// Whether there's one outage for each row below the header, in order, and it's what that row says.
pub spec fn lists_outages(text: Str, outages: [Span]) -> Bool {
  rows = rows_of(text)
  rows.size == outages.size + 1
    and every at, outage in outages { is_outage(rows[0], rows[at + 1], outage) }
}

// A file's rows, by the csv library's definition of the format. The header is the first.
spec fn rows_of(text: Str) -> List<List<List<u8>>> {
  csv.table_of(csv.without_bom(text, true), ',')
}

spec fn is_pass(header: [List<u8>], row: [List<u8>], pass: Pass) -> Bool {
  has_satellite(header, row, pass.satellite)
    and has_time(header, row, "rise", pass.span.start)
    and has_time(header, row, "set", pass.span.end)
}

spec fn is_outage(header: [List<u8>], row: [List<u8>], outage: Span) -> Bool {
  has_time(header, row, "start", outage.start) and has_time(header, row, "end", outage.end)
}

spec fn has_satellite(header: [List<u8>], row: [List<u8>], satellite: Str) -> Bool {
  any at in 0..min(header.size, row.size) {
    is_called(header[at], "satellite")
      and any name: Text { name.bytes == row[at] and unicode.trim(name) == satellite }
  }
}

spec fn has_time(header: [List<u8>], row: [List<u8>], column: Str, time: Int) -> Bool {
  any at in 0..min(header.size, row.size) {
    is_called(header[at], column) and spells(row[at].trim(), time)
  }
}

// Whether the heading is `name`, apart from its case and the space around it.
spec fn is_called(heading: [u8], name: Str) -> Bool {
  heading.trim().map(byte => byte.lower_ascii()) == name.bytes
}

// Whether the text is this number in decimal, with or without a point and zeros after it.
spec fn spells(text: [u8], number: Int) -> Bool {
  parsed_int(text) == number or any point in 0..text.size {
    parsed_int(text[..point]) == number
      and text[point] == '.'
      and every digit in text[point + 1..] { digit == '0' }
  }
}

// Whether the reader has read the header of `rows`, and `count` rows below it.
spec fn is_after(reader: csv.Reader, rows: [List<List<u8>>], count: Int) -> Bool {
  not reader.is_exact()
    and reader.separator_byte() == ','
    and 0 <= count < rows.size
    and csv.table_of(reader.remaining(), ',') == rows[count + 1..]
    and reader.names.size == rows[0].size
    and every at, name in reader.names { is_called(rows[0][at], name) }
}
