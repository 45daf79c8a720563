// The header and the rows of a CSV file, under the rules that all three files share.
part of input

const line_ends = ascii_set("\r\n")

// A file whose header has been accepted, and that's read a row at a time. A check that every file
// needs belongs in `open` or `next_row`, and its claim in `is_unambiguous`.
type Sheet { reader: csv.Reader, width: Size }

type Column { name: Text, at: Size }

// Reads the header, and finds the columns with these names, in this order.
fn Sheet.open(text: Str, names: [Str]) -> (Sheet, List<Column>) {
  proved require names.size > 0
  spec rows = rows_of(text)
  claim if succeeds and result is (sheet, columns) {
    sheet.has_read(rows, 0)
      and has_plain_header(rows[0], names)
      and columns.size == names.size
      and every at, column in columns {
        column.at < sheet.width and is_called(rows[0][column.at], names[at])
      }
  }

  // `csv.named_reader` would refuse any heading that's repeated, even over columns that aren't
  // read. An empty file leaves a header with no cells.
  var reader = csv.reader(text, ',')
  _ = read_one_line(edit reader)
  columns = names.map(name => find_column(reader, name))
  check_no_number_heading(reader)
  (Sheet { width: reader.row.size, reader }, columns)
}

// Moves to the next row, which has to have a cell for each heading, or returns false if none is
// left.
fn Sheet.next_row(edit self) -> Bool {
  proved require @is_plain_csv()
  spec left = (old self).rows_left()
  claim @width == old @width and @is_plain_csv()
  claim if succeeds { result == (left.size > 0) }
  claim if succeeds and result {
    @rows_left() == left[1..]
      and is_one_line(left[0])
      and left[0].size == @width
      and @reader.row.size == @width
      and every at, cell in @reader.row { cell.bytes == left[0][at] }
  }

  has_row = read_one_line(edit @reader)
  if has_row and @reader.row.size != @width {
    fail csv.ParseError { line: @line(), kind: :wrong_cell_count }
  }

  has_row
}

// The number of the line that the row is on.
fn Sheet.line(self) -> Int { @reader.line }

fn Sheet.name_in(self, column: Column) -> Str {
  require column.at < @reader.row.size

  unicode.trim(@reader.row[column.at])
}

// `Reader.decode` would do this too, but a proof can't tell which number it returns.
fn Sheet.time_in(self, column: Column) -> Int {
  require column.at < @reader.row.size
  claim if succeeds {
    spells(@reader.row[column.at].trim(), result) and result <= last_time
  }

  parse_time(@reader.row[column.at]) catch e {
    fail csv.RecordError { column: column.name, line: @line(), message: e.message }
  }
}

fn Sheet.priority_in(self, column: Column) -> Priority {
  require column.at < @reader.row.size
  claim if succeeds { spells(@reader.row[column.at].trim(), result) }

  parse_priority(@reader.row[column.at]) catch e {
    fail csv.RecordError { column: column.name, line: @line(), message: e.message }
  }
}

// Reads a row, which has to be on one line, or returns false if none is left. Two stray quotes,
// such as ditto marks, make one valid cell of the lines between them, and those lines would be
// lost. Nothing tells that cell from an honest note, so both are refused.
fn read_one_line(edit reader: csv.Reader) -> Bool {
  claim if succeeds and result {
    every cell in reader.row { has_no_break(cell.bytes) }
  }

  has_row = reader.next() catch e {
    // Only a line break in a cell can take a row past the line where it begins.
    if e.line > reader.line {
      fail BadLine { line: reader.line, problem: :line_break_in_cell }
    }

    fail e
  }

  if has_row and reader.row.any(cell => cell.find_in(line_ends) is not none) {
    fail BadLine { line: reader.line, problem: :line_break_in_cell }
  }

  has_row
}

// Finds a column in the header, which has to be the reader's row. A second column of that name, or
// one that only looks as if it were, is refused, since either could be meant.
fn find_column(reader: csv.Reader, name: Str) -> Column {
  claim if succeeds {
    result.at < reader.row.size and is_called(reader.row[result.at], name)
  }

  claim if succeeds {
    every at, heading in reader.row { not could_mean(heading, name) or at == result.at }
  }

  headings = reader.row.map(heading => heading.trim().lower_ascii())
  at = headings.find_where(heading => heading == name)
    else fail BadLine { line: reader.line, problem: :no_column(name) }
  for other, heading in reader.row {
    if other != at and (headings[other] == name or appearance(heading).lower_ascii() == name) {
      fail csv.ParseError { line: reader.line, kind: :duplicate_column }
    }
  }

  Column { name, at }
}

// Refuses a header, which has to be the reader's row, if a heading is a whole number. A row that's
// appended to a header with no line break becomes more headings, and would be lost. Nothing tells
// its times from an honest heading such as 2027, so both are refused.
fn check_no_number_heading(reader: csv.Reader) {
  claim succeeds == every heading in reader.row { not spells_a_number(heading.bytes.trim()) }

  if reader.row.any(heading => is_whole_number(heading)) {
    fail BadLine { line: reader.line, problem: :number_in_header }
  }
}
