// Reads passes, outages and priorities from CSV. Columns are found by name, and any others are
// ignored.

pub module

must only panic explicitly

import csv
import error
import unicode
import ./booking { Priority }
import ./tally { Pass }
import ./spans { Span }

const line_ends = ascii_set("\r\n")

// A Braille cell with no dots looks like a space, though Unicode calls it a symbol.
const blank_braille: Char = '\u{2800}'

// The last second of the year 9999. Any time since 1978-01-12 is larger if it's in milliseconds.
const last_time = 253_402_300_799

type Column { name: Text, at: Size }

pub data BadLine { line: Int, problem: Problem }

pub type Problem =
  | no_column(Text)
  | no_satellite
  | looks_like_line(Int)
  | sets_before_rise
  | ends_before_start
  | line_break_in_cell
  | listed_on_line(Int)
  | number_in_header
  | control_space_in_name

pub BadLine is Shown {
  fn text(self) -> Text {
    reason = match @problem {
      :no_column(name) => "the header has no column called {name}"
      :no_satellite => "the satellite has no name"
      :looks_like_line(first) =>
        "the name looks like the one on line {first}, but its characters differ"
      :sets_before_rise => "the pass sets before it rises"
      :ends_before_start => "the outage ends before it starts"
      :line_break_in_cell =>
        "a cell holds a line break, so look for a stray quote or put the cell on one line"
      :listed_on_line(first) => "the satellite is already listed on line {first}"
      :number_in_header =>
        "a heading is a whole number, so look for a row that has joined the header"
      :control_space_in_name => "the name holds a tab or a line or page separator, so use a space"
    }

    "line {@line}: {reason}"
  }
}

// Reads the columns satellite, rise and set.
pub fn read_passes(text: Str) -> List<Pass> fails BadLine | csv.ParseError | csv.RecordError {
  // **No pass is lost, made up, moved or given to another satellite.**
  claim if succeeds { lists_passes(text, result) }

  // **No line is hidden in another row's cell.**
  claim if succeeds { has_one_line_rows(text) }

  // **No row's numbers are taken for headings.**
  claim if succeeds { has_no_number_heading(text) }

  // **No column is picked from two that could be meant.**
  claim if succeeds {
    never_repeats(text, "satellite") and never_repeats(text, "rise") and never_repeats(text, "set")
  }

  // **No satellite gets a second row under a name that looks the same.**
  claim if succeeds { are_told_apart(result) }
  claim if succeeds {
    every pass in result { has_no_control_space(pass.satellite) }
  }

  // **No pass has a time after the year 9999,** as one in milliseconds would.
  claim if succeeds {
    every pass in result { ends_by_9999(pass.span) }
  }

  spec rows = rows_of(text)
  var passes = List<Pass>(), names = Names {}, reader = open(text)
  width = reader.row.size
  satellite_column = find_column(reader, "satellite")
  rise_column = find_column(reader, "rise")
  set_column = find_column(reader, "set")
  check_header(reader)
  while next_row(edit reader) {
    invariant is_after(reader, rows, passes.size)
    invariant every at in 0..passes.size + 1 { is_one_line(rows[at]) }
    invariant every at, pass in passes { is_pass(rows[0], rows[at + 1], pass) }
    invariant every pass in passes { names.accepted.has(pass.satellite) }

    check_row(reader, width)
    rise = read_time(reader, rise_column)
    set = read_time(reader, set_column)
    satellite = unicode.trim(reader.row[satellite_column.at])
    names.accept(satellite, reader.line)
    if set < rise {
      fail BadLine { line: reader.line, problem: :sets_before_rise }
    }

    prove has_satellite(rows[0], rows[passes.size + 1], satellite)
    passes.push(Pass { satellite, span: Span { start: rise, end: set } })
  }

  passes
}

// Reads the columns start and end.
pub fn read_outages(text: Str) -> List<Span> fails BadLine | csv.ParseError | csv.RecordError {
  // **No outage is lost, made up or moved.**
  claim if succeeds { lists_outages(text, result) }

  // **No line is hidden in another row's cell.**
  claim if succeeds { has_one_line_rows(text) }

  // **No row's numbers are taken for headings.**
  claim if succeeds { has_no_number_heading(text) }

  // **No column is picked from two that could be meant.**
  claim if succeeds { never_repeats(text, "start") and never_repeats(text, "end") }

  // **No outage has a time after the year 9999,** as one in milliseconds would.
  claim if succeeds {
    every outage in result { ends_by_9999(outage) }
  }

  spec rows = rows_of(text)
  var outages = List<Span>(), reader = open(text)
  width = reader.row.size
  start_column = find_column(reader, "start")
  end_column = find_column(reader, "end")
  check_header(reader)
  while next_row(edit reader) {
    invariant is_after(reader, rows, outages.size)
    invariant every at in 0..outages.size + 1 { is_one_line(rows[at]) }

    // The outages so far are the rows so far.
    invariant every at, outage in outages { is_outage(rows[0], rows[at + 1], outage) }

    check_row(reader, width)
    start = read_time(reader, start_column)
    end = read_time(reader, end_column)
    if end < start {
      fail BadLine { line: reader.line, problem: :ends_before_start }
    }

    prove is_outage(rows[0], rows[outages.size + 1], Span { start, end })
    outages.push(Span { start, end })
  }

  outages
}

// Reads the columns satellite and priority.
pub fn read_priorities(text: Str) -> Map<Text, Priority>
    fails BadLine | csv.ParseError | csv.RecordError {
  // **No priority is lost, made up, changed or given to another satellite.**
  claim if succeeds { lists_priorities(text, result) }

  // **No line is hidden in another row's cell.**
  claim if succeeds { has_one_line_rows(text) }

  // **No row's numbers are taken for headings.**
  claim if succeeds { has_no_number_heading(text) }

  // **No column is picked from two that could be meant.**
  claim if succeeds {
    never_repeats(text, "satellite") and never_repeats(text, "priority")
  }

  // **No satellite gets a second priority under a name that looks the same.**
  claim if succeeds {
    every name, _ in result {
      appearance(name) != ""
        and every other, _ in result { appearance(other) != appearance(name) or other == name }
    }
  }

  claim if succeeds {
    every name, _ in result { has_no_control_space(name) }
  }

  spec rows = rows_of(text)
  var priorities = Map<Text, Priority>(), names = Names {}, reader = open(text)
  width = reader.row.size
  satellite_column = find_column(reader, "satellite")
  priority_column = find_column(reader, "priority")
  check_header(reader)
  while next_row(edit reader) {
    invariant is_after(reader, rows, priorities.size)
    invariant every at in 0..priorities.size + 1 { is_one_line(rows[at]) }
    invariant every at, entry in priorities.entry_list() {
      is_priority(rows[0], rows[at + 1], entry.key, entry.value)
    }

    invariant every name, _ in priorities { names.accepted.has(name) }

    check_row(reader, width)
    priority = read_priority(reader, priority_column)
    satellite = unicode.trim(reader.row[satellite_column.at])
    if priorities.has(satellite) {
      fail BadLine { line: reader.line, problem: :listed_on_line(names.first_line(satellite)) }
    }

    names.accept(satellite, reader.line)
    prove is_priority(rows[0], rows[priorities.size + 1], satellite, priority)
    priorities[satellite] = priority
  }

  priorities
}

// Returns a reader whose row is the header, which has no cells if the file is empty.
// `csv.named_reader` would refuse any heading that's repeated, even over columns that aren't read.
fn open(text: Str) -> csv.Reader {
  spec rows = rows_of(text)
  claim if succeeds and result.row.size > 0 {
    is_after(result, rows, 0)
      and is_one_line(rows[0])
      and result.row.size == rows[0].size
      and every at, heading in result.row { heading.bytes == rows[0][at] }
  }

  var reader = csv.reader(text, ',')
  _ = next_row(edit reader)
  reader
}

// Reads a row, which has to be on one line, or returns false if none is left. Two stray quotes,
// such as ditto marks, make one valid cell of the lines between them, and those lines would be
// lost. Nothing tells that cell from an honest note, so both are refused.
fn next_row(edit reader: csv.Reader) -> Bool {
  claim if succeeds and result {
    every cell in reader.row { has_no_break(cell.bytes) }
  }

  has_row = reader.next() catch e {
    // Only a line break in a cell can take a row past the line where it begins.
    if e.line > reader.line {
      fail BadLine { line: reader.line, problem: :line_break_in_cell }
    }

    fail e
  }

  if has_row and reader.row.any(cell => cell.find_in(line_ends) is not none) {
    fail BadLine { line: reader.line, problem: :line_break_in_cell }
  }

  has_row
}

// Finds a column in the header, which has to be the reader's row. A second column of that name, or
// one that only looks as if it were, is refused, since either could be meant.
fn find_column(reader: csv.Reader, name: Str) -> Column {
  claim if succeeds {
    result.at < reader.row.size and is_called(reader.row[result.at], name)
  }

  claim if succeeds {
    every at, heading in reader.row { not could_mean(heading, name) or at == result.at }
  }

  headings = reader.row.map(heading => heading.trim().lower_ascii())
  at = headings.find_where(heading => heading == name)
    else fail BadLine { line: reader.line, problem: :no_column(name) }
  for other, heading in reader.row {
    if other != at and (headings[other] == name or appearance(heading).lower_ascii() == name) {
      fail csv.ParseError { line: reader.line, kind: :duplicate_column }
    }
  }

  Column { name, at }
}

// Refuses a header, which has to be the reader's row, if a heading is a whole number. A row that's
// appended to a header with no line break becomes more headings, and would be lost. Nothing tells
// its times from an honest heading such as 2027, so both are refused.
fn check_header(reader: csv.Reader) {
  claim succeeds == every heading in reader.row { not spells_a_number(heading.bytes.trim()) }

  if reader.row.any(heading => is_whole_number(heading)) {
    fail BadLine { line: reader.line, problem: :number_in_header }
  }
}

fn check_row(reader: csv.Reader, width: Int) {
  claim if succeeds { reader.row.size == width }

  if reader.row.size != width {
    fail csv.ParseError { line: reader.line, kind: :wrong_cell_count }
  }
}

// The satellites' names so far. `accepted` saves working out a name's appearance on every row.
type Names { accepted: Set<Text> = Set(), by_appearance: Map<Text, Spelling> = Map() }
  claim every name in @accepted {
    appearance(name) != "" and @by_appearance.get(appearance(name))?.name == name
  }

  claim every name in @accepted { has_no_control_space(name) }

type Spelling { name: Text, first_line: Int }

// Refuses a name that can't be seen, or that looks like another. Seconds that both had would be
// counted twice, in two rows that read the same, and to merge them would be a guess. A tab or the
// like is refused in any name, since it looks like a space in a file but not in the tables.
fn Names.accept(edit self, name: Str, line: Int) {
  claim if succeeds { @accepted.has(name) and @accepted.has_all(old @accepted) }

  if @accepted.has(name) { return }
  seen = appearance(name)
  if seen.is_empty() { fail BadLine { line, problem: :no_satellite } }
  if @by_appearance.get(seen) is some(other) {
    fail BadLine { line, problem: :looks_like_line(other.first_line) }
  }

  if name.chars.any(char => char.is_space() and char.is_unsafe_to_print()) {
    fail BadLine { line, problem: :control_space_in_name }
  }

  @by_appearance[seen] = Spelling { name, first_line: line }
  @accepted.add(name)
}

fn Names.first_line(self, name: Str) -> Int {
  proved require @accepted.has(name)

  @by_appearance[appearance(name)].first_line
}

// What a person sees of a name. That leaves out invisible marks, the characters that the tables
// print as U+FFFD, the kind and number of spaces between words, and how accents are encoded.
fn appearance(name: Str) -> Text {
  var visible = ""
  for char in name.chars {
    if is_invisible(char) or char.is_unsafe_to_print() or char == '\u{fffd}' { continue }
    visible.push_char(if char == blank_braille { ' ' } else { char })
  }

  unicode.words(unicode.nfc(visible)).join(" ")
}

// Unicode's list leaves out the three marks for annotations, though they have no width either.
fn is_invisible(char: Char) -> Bool {
  unicode.is_default_ignorable(char) or char is '\u{fff9}'..='\u{fffb}'
}

table BadNumber | message: error.Sentence {
  empty         | "is empty, but must be a whole number"
  not_whole     | "must be a whole number"
  too_late      | "is after the year 9999 (times are seconds, and this one may be milliseconds)"
  too_large     | "is too large for 64 bits"
  below_one     | "must be 1 or more"
}

// `Reader.decode` would do this too, but a proof can't tell which number it returns.
fn read_time(reader: csv.Reader, column: Column) -> Int {
  require column.at < reader.row.size
  claim if succeeds {
    spells(reader.row[column.at].trim(), result) and result <= last_time
  }

  parse_time(reader.row[column.at]) catch e {
    fail csv.RecordError { column: column.name, line: reader.line, message: e.message }
  }
}

fn read_priority(reader: csv.Reader, column: Column) -> Priority {
  require column.at < reader.row.size
  claim if succeeds { spells(reader.row[column.at].trim(), result) }

  parse_priority(reader.row[column.at]) catch e {
    fail csv.RecordError { column: column.name, line: reader.line, message: e.message }
  }
}

fn parse_time(text: Str) -> Int {
  claim if succeeds { spells(text.trim(), result) and result <= last_time }

  time = parse_whole(text) catch :too_large { fail BadNumber.too_late }
  if time > last_time { fail BadNumber.too_late }
  time
}

fn parse_priority(text: Str) -> Priority {
  Priority.of(parse_whole(text)) else fail BadNumber.below_one
}

fn parse_whole(text: Str) -> Int {
  claim if succeeds { spells(text.trim(), result) }

  if text.is_blank() { fail BadNumber.empty }
  whole = whole_part(text) else fail BadNumber.not_whole
  whole.parse_int() catch e {
    is_too_large = e is :too_large and not whole.starts_with("-")
    fail if is_too_large { BadNumber.too_large } else { BadNumber.not_whole }
  }
}

// Whether the text is written as a time is, even if it's too large to be one.
fn is_whole_number(text: Str) -> Bool {
  claim result == spells_a_number(text.trim())

  whole = whole_part(text) else return false
  _ = whole.parse_int() catch e { return e is :too_large }
  true
}

// Returns what comes before the point, if only zeros follow it. A spreadsheet may write 5 as 5.0.
fn whole_part(text: Str) -> Str? {
  (whole, fraction) = text.trim().cut('.')
  if fraction is some(digits) and (digits.is_empty() or digits.bytes.any(digit => digit != '0')) {
    return none
  }

  whole
}

// ## What a file says, for the claims

// Whether there's one pass for each row below the header, in order, and it's what that row says.
pub spec fn lists_passes(text: Str, passes: [Pass]) -> Bool {
  rows = rows_of(text)
  rows.size == passes.size + 1 and every at, pass in passes { is_pass(rows[0], rows[at + 1], pass) }
}

// Whether there's one outage for each row below the header, in order, and it's what that row says.
pub spec fn lists_outages(text: Str, outages: [Span]) -> Bool {
  rows = rows_of(text)
  rows.size == outages.size + 1
    and every at, outage in outages { is_outage(rows[0], rows[at + 1], outage) }
}

// Whether there's one entry for each row below the header, in order, and it's what that row says.
pub spec fn lists_priorities(text: Str, priorities: Map<Text, Priority>) -> Bool {
  rows = rows_of(text)
  rows.size == priorities.size + 1 and every at, entry in priorities.entry_list() {
    is_priority(rows[0], rows[at + 1], entry.key, entry.value)
  }
}

// Whether each name can be seen, and names that look the same are the same.
spec fn are_told_apart(passes: [Pass]) -> Bool {
  every pass in passes {
    appearance(pass.satellite) != "" and every other in passes {
      appearance(other.satellite) != appearance(pass.satellite) or other.satellite == pass.satellite
    }
  }
}

// Whether the name is free of the tab and the five other characters that a cell may hold, and that
// show as a space in one program and as a mark or nothing in another.
spec fn has_no_control_space(name: Str) -> Bool {
  every char in name.chars.remaining() {
    char is not '\t' | '\u{b}' | '\u{c}' | '\u{85}' | '\u{2028}' | '\u{2029}'
  }
}

// Whether no cell holds a line break, in any column, in the header or below it.
spec fn has_one_line_rows(text: Str) -> Bool {
  every row in rows_of(text) { is_one_line(row) }
}

spec fn is_one_line(row: [List<u8>]) -> Bool {
  every cell in row { has_no_break(cell) }
}

spec fn has_no_break(cell: [u8]) -> Bool {
  every byte in cell { byte != '\n' and byte != '\r' }
}

// Whether the file has a header, in which no heading is a whole number.
spec fn has_no_number_heading(text: Str) -> Bool {
  header = rows_of(text).first() else return false
  every heading in header { not spells_a_number(heading.trim()) }
}

// Whether the file has a header, in which no two columns could be taken for the one called `name`.
spec fn never_repeats(text: Str, name: Str) -> Bool {
  header = rows_of(text).first() else return false
  every j in 0..header.size {
    every i in 0..j {
      not (could_mean(header[i], name) and could_mean(header[j], name))
    }
  }
}

// Whether neither of the span's times is later than the last second of the year 9999.
spec fn ends_by_9999(span: Span) -> Bool { max(span.start, span.end) <= 253_402_300_799 }

// A file's rows, by the csv library's definition of the format. The header is the first.
spec fn rows_of(text: Str) -> List<List<List<u8>>> {
  csv.table_of(csv.without_bom(text, true), ',')
}

spec fn is_pass(header: [List<u8>], row: [List<u8>], pass: Pass) -> Bool {
  has_satellite(header, row, pass.satellite)
    and has_number(header, row, "rise", pass.span.start)
    and has_number(header, row, "set", pass.span.end)
}

spec fn is_outage(header: [List<u8>], row: [List<u8>], outage: Span) -> Bool {
  has_number(header, row, "start", outage.start) and has_number(header, row, "end", outage.end)
}

spec fn is_priority(header: [List<u8>], row: [List<u8>], satellite: Str, priority: Int) -> Bool {
  has_satellite(header, row, satellite) and has_number(header, row, "priority", priority)
}

spec fn has_satellite(header: [List<u8>], row: [List<u8>], satellite: Str) -> Bool {
  any at in 0..min(header.size, row.size) {
    is_called(header[at], "satellite")
      and any name: Text { name.bytes == row[at] and unicode.trim(name) == satellite }
  }
}

spec fn has_number(header: [List<u8>], row: [List<u8>], column: Str, number: Int) -> Bool {
  any at in 0..min(header.size, row.size) {
    is_called(header[at], column) and spells(row[at].trim(), number)
  }
}

// Whether the heading is `name`, apart from its case and the space around it.
spec fn is_called(heading: [u8], name: Str) -> Bool {
  heading.trim().map(byte => byte.lower_ascii()) == name.bytes
}

// Whether the heading is called `name`, or looks as if it were.
spec fn could_mean(heading: [u8], name: Str) -> Bool {
  is_called(heading, name) or any text: Text {
    text.bytes == heading and appearance(text).lower_ascii() == name
  }
}

// Whether the text is this number in decimal, with or without a point and zeros after it.
spec fn spells(text: [u8], number: Int) -> Bool {
  parsed_int(text) == number or any point in 0..text.size {
    parsed_int(text[..point]) == number
      and text[point] == '.'
      and every digit in text[point + 1..] { digit == '0' }
  }
}

// Whether the text is a whole number of any size, with or without a point and some zeros after it.
spec fn spells_a_number(text: [u8]) -> Bool {
  parsed_int(text) is not none or any point in 0..text.size - 1 {
    parsed_int(text[..point]) is not none
      and text[point] == '.'
      and every digit in text[point + 1..] { digit == '0' }
  }
}

// Whether the reader has read the header of `rows`, and `count` rows below it.
spec fn is_after(reader: csv.Reader, rows: [List<List<u8>>], count: Int) -> Bool {
  not reader.is_exact()
    and reader.separator_byte() == ','
    and 0 <= count < rows.size
    and csv.table_of(reader.remaining(), ',') == rows[count + 1..]
}
