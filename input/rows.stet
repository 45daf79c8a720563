// The header and the rows of a CSV file, under the rules that all three files share.
part of input

const line_ends = ascii_set("\r\n")

type Column { name: Text, at: Size }

// Returns a reader whose row is the header, which has no cells if the file is empty.
// `csv.named_reader` would refuse any heading that's repeated, even over columns that aren't read.
fn open(text: Str) -> csv.Reader {
  spec rows = rows_of(text)
  claim if succeeds and result.row.size > 0 {
    is_after(result, rows, 0)
      and is_one_line(rows[0])
      and result.row.size == rows[0].size
      and every at, heading in result.row { heading.bytes == rows[0][at] }
  }

  var reader = csv.reader(text, ',')
  _ = next_row(edit reader)
  reader
}

// Reads a row, which has to be on one line, or returns false if none is left. Two stray quotes,
// such as ditto marks, make one valid cell of the lines between them, and those lines would be
// lost. Nothing tells that cell from an honest note, so both are refused.
fn next_row(edit reader: csv.Reader) -> Bool {
  claim if succeeds and result {
    every cell in reader.row { has_no_break(cell.bytes) }
  }

  has_row = reader.next() catch e {
    // Only a line break in a cell can take a row past the line where it begins.
    if e.line > reader.line {
      fail BadLine { line: reader.line, problem: :line_break_in_cell }
    }

    fail e
  }

  if has_row and reader.row.any(cell => cell.find_in(line_ends) is not none) {
    fail BadLine { line: reader.line, problem: :line_break_in_cell }
  }

  has_row
}

// Finds a column in the header, which has to be the reader's row. A second column of that name, or
// one that only looks as if it were, is refused, since either could be meant.
fn find_column(reader: csv.Reader, name: Str) -> Column {
  claim if succeeds {
    result.at < reader.row.size and is_called(reader.row[result.at], name)
  }

  claim if succeeds {
    every at, heading in reader.row { not could_mean(heading, name) or at == result.at }
  }

  headings = reader.row.map(heading => heading.trim().lower_ascii())
  at = headings.find_where(heading => heading == name)
    else fail BadLine { line: reader.line, problem: :no_column(name) }
  for other, heading in reader.row {
    if other != at and (headings[other] == name or appearance(heading).lower_ascii() == name) {
      fail csv.ParseError { line: reader.line, kind: :duplicate_column }
    }
  }

  Column { name, at }
}

// Refuses a header, which has to be the reader's row, if a heading is a whole number. A row that's
// appended to a header with no line break becomes more headings, and would be lost. Nothing tells
// its times from an honest heading such as 2027, so both are refused.
fn check_header(reader: csv.Reader) {
  claim succeeds == every heading in reader.row { not spells_a_number(heading.bytes.trim()) }

  if reader.row.any(heading => is_whole_number(heading)) {
    fail BadLine { line: reader.line, problem: :number_in_header }
  }
}

fn check_row(reader: csv.Reader, width: Int) {
  claim if succeeds { reader.row.size == width }

  if reader.row.size != width {
    fail csv.ParseError { line: reader.line, kind: :wrong_cell_count }
  }
}
