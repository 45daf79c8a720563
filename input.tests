// Tests of the three readers, in sections by the rule that they check.
import time { Date }

// ## Helpers that several sections use

fn pass_of(satellite: Str, start: Int, end: Int) -> Pass {
  Pass { satellite, span: Span { start, end } }
}

type Kind = passes | outages | priorities

// Returns the message that a file of this kind is refused with, or none if it's accepted.
fn refusal_of(kind: Kind, text: Str) -> Text? {
  {
    match kind {
      :passes => { _ = read_passes(text) }
      :outages => { _ = read_outages(text) }
      :priorities => { _ = read_priorities(text) }
    }
  } catch e {
    return "{e}"
  }

  none
}

const repeated_heading: Str = "two columns have the same name, on line 1"

const end_of_9999 = Date { year: 9999, month: 12, day: 31 }.start_of_day().seconds() + 86_399

// A span that a file may have.
data Readable { span: Span } where span.end <= end_of_9999

// The ways that two files with the same rows can differ.
data Layout {
  first_column: u8,
  is_reversed: Bool,
  is_quoted: Bool,
  has_bom: Bool,
  has_crlf: Bool,
  has_blank_lines: Bool,
  has_last_break: Bool,
}

fn Layout.line(self, cells: [Text]) -> Text {
  first = Int(@first_column) % cells.size
  var ordered = List.filled_by(cells.size, at => cells[(first + at) % cells.size])
  if @is_reversed { ordered.reverse() }
  for edit text in ordered {
    if @is_quoted or text.bytes.any(byte => byte is ',' | '"' | '\n' | '\r') {
      text = "\"{text.replace("\"", "\"\"")}\""
    }
  }

  ordered.join(",")
}

fn Layout.file(self, header: List<Text>, rows: [List<Text>]) -> Text {
  line_break = if @has_crlf { "\r\n" } else { "\n" }
  var file = @line(header)
  for row in rows {
    if @has_blank_lines { file.add(line_break) }
    file.add("{line_break}{@line(row)}")
  }

  if @has_last_break { file.add(line_break) }
  if @has_bom { "\u{feff}{file}" } else { file }
}

// Text for a cell, with what CSV has to quote and what another format would take as a comment.
table Words   | text: Str {
  plain       | "NOAA 19"
  comma       | "Aqua, EOS"
  quote       | `the "big" dish`
  comment     | "# 5"
  heading     | "start"
  other_bytes | "Ñusat"
}

// Pieces of a name, and what a person sees of each in the tables.
table Piece        | text: Str  | seen: Str {
  letter           | "N"        | "N"
  small_letter     | "n"        | "n"
  digit            | "1"        | "1"
  accented         | "\u{d1}"   | "Ñ"
  letter_and_tilde | "N\u{303}" | "Ñ"
  space            | " "        | " "
  no_break_space   | "\u{a0}"   | " "
  thin_space       | "\u{2009}" | " "
  direction_mark   | "\u{200e}" | ""
  zero_width_space | "\u{200b}" | ""
  byte_order_mark  | "\u{feff}" | ""
  soft_hyphen      | "\u{ad}"   | ""
  annotation_mark  | "\u{fffa}" | ""
  blank_braille    | "\u{2800}" | " "
}

// ## Rows

test "passes and outages are read in the order of their lines" {
  expect read_passes("satellite,rise,set\nNOAA 19,10,20\nISS,-5,-5\n")
    == [pass_of("NOAA 19", 10, 20), pass_of("ISS", -5, -5)]
  expect read_outages("start,end\n7,9\n1,1")
    == [Span { start: 7, end: 9 }, Span { start: 1, end: 1 }]
  expect read_passes("satellite,rise,set\n").is_empty()
  expect read_outages("start,end\n").is_empty()
}

test "a spreadsheet's export is read" {
  text = "\u{feff}Set, Rise, Elevation, Satellite\r\n\r\n20, 10 ,45.5,\"Aqua, EOS\u{a0}\"\r\n"
  expect read_passes(text) == [pass_of("Aqua, EOS", 10, 20)]
}

test "every row of a file reads back, however it's laid out" (
  layout: Layout,
  rows: List<(Words, Readable, Words)>,
) {
  cells = rows.map(((name, Readable { span }, note)) => {
    row: List<Text> = [name.text, "{span.start}", "{span.end}", note.text]
    row
  })

  expect read_passes(layout.file(["satellite", "rise", "set", "note"], cells))
    == rows.map(((name, Readable { span }, _)) => Pass { satellite: name.text, span })
  expect read_outages(layout.file(["cause", "Start", "END", "note"], cells))
    == rows.map(((_, Readable { span }, _)) => span)
}

test "a row that makes no sense is refused, by its line" {
  expect read_passes("satellite,rise,set\na,1,2\n\na,5,4\n") fails BadLine {
    line: 4,
    problem: :sets_before_rise,
  }

  expect read_passes("satellite,rise,set\n ,1,2\n") fails BadLine {
    line: 2,
    problem: :no_satellite,
  }

  expect read_outages("start,end\n5,4\n") fails BadLine { line: 2, problem: :ends_before_start }
  expect read_outages("start,end\n5\n") fails csv.ParseError { line: 2, kind: :wrong_cell_count }
}

test "a bad row is refused wherever it is, and not skipped" {
  bad_row = each("5,4", "5,", ",", "5", "4,5,6", "#4,5", "start,end", " ")
  at = each(0..=3)
  var lines = List<Text>.filled(3, "1,2")
  lines.insert(at, bad_row)
  expect refusal_of(:outages, "start,end\n{lines.join("\n")}\n")?.contains("line {at + 2}") == true
}

test "a refusal says what's wrong" {
  expect refusal_of(:outages, "start,end\n5,4") == "line 2: the outage ends before it starts"
  expect refusal_of(:outages, "start,end\n5,noon") == "end: must be a whole number, on line 2"
  expect refusal_of(:outages, "start,end\n-9223372036854775809,4")
    == "start: must be a whole number, on line 2"
  expect refusal_of(:outages, "start,end\n ,4")
    == "start: is empty, but must be a whole number, on line 2"
}

// ## Times

test "a time has to be a whole number that fits an Int" {
  time = each("", "1.5", "noon", "9223372036854775808")
  expect read_outages("start,end\n0,{time}\n") fails csv.RecordError { column: "end", line: 2, .. }
}

test "a time may have a sign, spaces, or a point and zeros" {
  time = each("50", "+50", "050", " 50\t", "\"50\"", "50.0", "50.000")
  expect read_outages("start,end\n-7.0,{time}\n") == [Span { start: -7, end: 50 }]
}

test "a time isn't rounded or guessed at" {
  time = each("50.", "50.01", "50.0.0", ".0", "1.79931E+09", "0x50", "5_0", "5 0", "\"1,050\"")
  expect read_outages("start,end\n0,{time}\n") fails csv.RecordError { column: "end", line: 2, .. }
}

fn too_late(column: Str, line: Int) -> Text {
  hint = "times are seconds, and this one may be milliseconds"
  "{column}: is after the year 9999 ({hint}), on line {line}"
}

test "any span reads back, unless it has a time after the year 9999" (span: Span) {
  outages = "start,end\n{span.start},{span.end}\n"
  passes = "satellite,rise,set\na,{span.start},{span.end}\n"
  if span.end <= end_of_9999 {
    expect read_outages(outages) == [span]
    expect read_passes(passes) == [Pass { satellite: "a", span }]
  } else {
    is_start_late = span.start > end_of_9999
    expect refusal_of(:outages, outages) == too_late(if is_start_late { "start" } else { "end" }, 2)
    expect refusal_of(:passes, passes) == too_late(if is_start_late { "rise" } else { "set" }, 2)
  }
}

test "the earliest and the latest times are read" {
  second = each(Int.min_value(), -1_799_056_800_000, end_of_9999)
  expect read_outages("start,end\n{second},{second}\n") == [Span { start: second, end: second }]
  expect read_passes("satellite,rise,set\na,{second},{second}\n") == [pass_of("a", second, second)]
}

// A late start is also after its end, which mustn't be what's reported.
test "a time after the year 9999 is refused in any column and row, however it's written" {
  late = each(
    "{end_of_9999 + 1}",
    " +01799056800000.00 ",
    "\"1799056800000\"",
    "9223372036854775807",
    "9223372036854775808",
    "+1799056800000000000000000.0",
  )

  (row, outage_column, pass_column) =
    each(("a,{late},2", "start", "rise"), ("a,1,{late}", "end", "set"))
  at = each(0..=2)
  var rows = List<Text>.filled(2, "a,1,2")
  rows.insert(at, row)
  expect refusal_of(:outages, "cause,start,end\n{rows.join("\n")}")
    == too_late(outage_column, at + 2)
  expect refusal_of(:passes, "satellite,rise,set\n{rows.join("\n")}")
    == too_late(pass_column, at + 2)
}

// ## Columns and their headings

test "a file with no header is refused, even if it has one line or none" {
  expect read_outages("100,200\n") fails BadLine { line: 1, problem: :no_column("start") }
  expect read_outages("") fails BadLine { line: 1, problem: :no_column("start") }
  expect read_passes("satellite,rise\n") fails BadLine { line: 1, problem: :no_column("set") }
}

test "columns that aren't read may share a name" {
  expect read_passes("satellite,rise,azimuth,set,azimuth\nISS,10,45,20,200\n")
    == [pass_of("ISS", 10, 20)]
  expect read_outages("start,by,end,By\n1,Ann,9,Bob\n") == [Span { start: 1, end: 9 }]
}

// Headings that neither file is read by. Some are alike, and some are near one that is read.
table Heading | text: Str {
  note        | "note"
  capital     | " Note"
  empty       | ""
  blank       | " "
  longer      | "rise azimuth"
  shorter     | "sat"
}

test "other columns change nothing, whatever they're called and wherever they are" (
  layout: Layout,
  readable: Readable,
  others: List<(u8, Heading, Words)>,
) {
  span = readable.span
  var header: List<Text> = ["satellite", "rise", "set", "start", "end"]
  var row: List<Text> = ["ISS", "{span.start}", "{span.end}", "{span.start}", "{span.end}"]
  for (position, heading, words) in others {
    at = Int(position) % (header.size + 1)
    header.insert(at, heading.text)
    row.insert(at, words.text)
  }

  file = layout.file(header, [row])
  expect read_passes(file) == [Pass { satellite: "ISS", span }]
  expect read_outages(file) == [span]
}

test "a second column of the same name is refused, since either could be meant" {
  expect read_outages("start,end, Start\n1,9,5\n") fails csv.ParseError {
    kind: :duplicate_column,
    ..,
  }
}

test "a column that's read can't be repeated, wherever the two stand" {
  name = each("satellite", "rise", "set", "start", "end")
  var header: List<Text> = ["satellite", "rise", "set", "start", "end", "note"]
  header.retain(heading => heading != name)
  header.insert(each(0..=5), name)
  header.insert(each(0..=6), each("{name}", " {name.upper_ascii()}"))

  file = "{header.join(",")}\n1,1,1,1,1,1,1\n"
  is_of_outages = name is "start" | "end"
  expect refusal_of(:outages, file) == if is_of_outages { repeated_heading } else { none }
  expect refusal_of(:passes, file) == if is_of_outages { none } else { repeated_heading }
}

test "a heading repeats a column just if a person would see the same word, in any case" (
  pieces: List<(u8, Piece)>,
  is_upper: Bool,
  is_first: Bool,
) {
  name = each("satellite", "rise", "set", "start", "end", "priority")
  word: Text = if is_upper { name.upper_ascii() } else { name }
  var text = word.char_list().map(char => "{char}")
  var seen = copy text
  for (position, piece) in pieces.first_items(3) {
    at = Int(position) % (text.size + 1)
    text.insert(at, piece.text)
    seen.insert(at, piece.seen)
  }

  others = "satellite,rise,set,start,end,priority"
  header = if is_first { "{text.join("")},{others}" } else { "{others},{text.join("")}" }
  file = "{header}\n1,1,1,1,1,1,1\n"
  is_alike = seen.join("").trim().lower_ascii() == name
  refusal = if is_alike { repeated_heading } else { none }
  expect refusal_of(:outages, file) == if name is "start" | "end" { refusal } else { none }
  expect refusal_of(:passes, file)
    == if name is "satellite" | "rise" | "set" { refusal } else { none }
  expect refusal_of(:priorities, file)
    == if name is "satellite" | "priority" { refusal } else { none }
}

// ## Headings that are numbers

const number_heading: Str =
  "line 1: a heading is a whole number, so look for a row that has joined the header"

test "a row that has joined the header is never lost, wherever its times stand" (
  layout: Layout,
  span: Span,
  words: Words,
  others: List<(u8, Heading, Words)>,
) {
  var header: List<Text> = ["satellite", "rise", "set"]
  var row: List<Text> = [words.text, "{span.start}", "{span.end}{each("", ".0")}"]
  for (position, heading, note) in others {
    at = Int(position) % (header.size + 1)
    header.insert(at, heading.text)
    row.insert(at, note.text)
  }

  passes = layout.line(header) + layout.line(row)
  outages = passes.replace("rise", "start").replace("set", "end")
  expect refusal_of(:passes, passes)?.contains("line 1") == true
  expect refusal_of(:outages, outages)?.contains("line 1") == true
}

test "a heading that's a whole number is refused in any file, however large or however written" {
  heading = each(
    "0",
    "-7",
    "+050",
    " 50\t",
    "\"50\"",
    "50.000",
    "1799056800000",
    "99999999999999999999",
    "-99999999999999999999.0",
  )

  var header: List<Text> = ["satellite", "rise", "set", "start", "end", "priority"]
  header.insert(each(0, 3, 6), heading)
  file = "{header.join(",")}\nISS,1,1,1,1,1,1\n"
  expect refusal_of(:outages, file) == number_heading
  expect refusal_of(:passes, file) == number_heading
  expect refusal_of(:priorities, file) == number_heading
}

test "a heading is a number just if it would be read as a time" (picks: List<u8>) {
  heading =
    picks.first_items(5).map(pick => ["0", "5", ".", "+", "-", " ", "e"][Int(pick) % 7]).join("")
  is_time = refusal_of(:outages, "start,end\n{heading},99999\n") is none
  expect refusal_of(:outages, "start,end,{heading}\n")
    == if is_time { number_heading } else { none }
}

test "any missing column is reported before a heading that's a number" {
  expect refusal_of(:outages, "2027,start\n") == "line 1: the header has no column called end"
  expect refusal_of(:passes, "2027,satellite,rise\n")
    == "line 1: the header has no column called set"
  expect refusal_of(:priorities, "2027,satellite\n")
    == "line 1: the header has no column called priority"
}

// ## Quotes and line breaks

fn broken_cell(line: Int) -> Text {
  "line {line}: a cell holds a line break, so look for a stray quote or put the cell on one line"
}

test "a line break in any cell is refused, by the line where its row begins" (
  layout: Layout,
  row: u8,
  column: u8,
  position: u8,
) {
  var rows: List<List<Text>> = [
    ["satellite", "rise", "set", "start", "end", "note"],
    ["ISS", "10", "20", "30", "40", "wind"],
    ["ISS", "50", "60", "70", "80", ""],
  ]

  at = Int(row) % rows.size
  edit cell = rows[at][Int(column) % 6]
  cell.insert(Int(position) % (cell.size + 1), each("\n", "\r", "\r\n"))
  file = layout.file(rows[0], rows[1..])
  line = 1 + at * if layout.has_blank_lines { 2 } else { 1 }
  expect refusal_of(:outages, file) == broken_cell(line)
  expect refusal_of(:passes, file) == broken_cell(line)
}

test "a note may have several numbers, but not several lines" {
  expect read_outages("start,end,note\n1,2,\"dishes 1, 2, 3\"\n") == [Span { start: 1, end: 2 }]
  note = each(
    "storm,\nwind",
    "storm, wind,\nand 2 or 3 hours of hail",
    "ticket\n4711",
    "storm\nwind, hail, rain",
  )

  expect refusal_of(:outages, "start,end,note\n1,2,\"{note}\"\n") == broken_cell(2)
}

// Each of these is valid CSV, in which one cell holds all that's between the two quotes.
test "stray quotes can't swallow an outage" {
  (text, line) = each(
    ("start,end,note\n1,2,storm\n3,4,\"\n5,6,\"\n", 3),
    ("note,start,end\r\n\",1,2\r\n\",3,4\r\n", 2),
    ("start,note,end\n1,\"storm,2\n3,dish 12\",4\n", 2),
    ("start,end,note\n1,2,\"storm\n3.0, 4.0,wind\n5,6,over\"\n", 2),
    ("start,end,\"note\n1,2,dish 12\"\n", 1),
    ("start,end,\"note\n1,,dish 12\"\n", 1),
    ("start,end,note,by\n1,2,\"\n3,4,\",Ann\n", 2),
    ("start,end,note\n1,2,\"\r3,4,\"\n", 2),
    ("start,end,note\n1,2,\"\n3,\",Ann\n", 2),
  )

  expect refusal_of(:outages, text) == broken_cell(line)
}

test "stray quotes can't swallow a pass" {
  expect read_passes("satellite,rise,set\nISS,1,2\n\",3,4\n\",5,6\n") fails BadLine {
    line: 3,
    problem: :line_break_in_cell,
  }
}

test "stray quotes can't hide an outage that would be refused" {
  times = each("3,", "3.5,4.5", "2027-01-07 09:00,2027-01-07 09:10")
  expect read_outages("start,end,note\n1,2,\"\n{times},\"\n") fails BadLine {
    line: 2,
    problem: :line_break_in_cell,
  }
}

// These aren't valid CSV, but that only shows some lines below the stray quote.
test "a stray quote is reported where it is, and not at a good line that closes it" {
  (text, line) = each(
    ("start,end,note\n\n1,2,\"\n3,4,wind\n5,6,\"wind, hail\"\n", 3),
    ("start,end,\"note\r\n1,2,\"wind, hail\"\r\n", 1),
    ("start,end,note,by\n1,2,\"new\nbolts\",\"Ann\n", 2),
  )

  expect refusal_of(:outages, text) == broken_cell(line)
}

test "a wrong quote or CR on a row's first line is reported as that" {
  (note, expected) = each(
    ("12\" dish", csv.ErrorKind.bare_quote),
    ("\"big\" dish", csv.ErrorKind.text_after_quote),
    ("\"storm", csv.ErrorKind.unclosed_quote),
    ("storm\rwind", csv.ErrorKind.bare_cr),
  )

  expect refusal_of(:outages, "start,end,note\n1,2,ok\n\n3,4,{note}\n5,6,ok\n")
    == "{csv.ParseError { line: 4, kind: expected }}"
}

// Ways that a person might write a row's times, of which only the first can be read.
table Times  | start: Str         | end: Str {
  whole      | "3"                | "4"
  unfinished | "3"                | ""
  no_start   | "?"                | "4"
  fractions  | "3.5"              | "4.5"
  dates      | "2027-01-07 09:00" | "2027-01-07 09:10"
}

fn with_quotes(file: Str) -> Text { file.replace("<", "\"").replace(">", "\"") }

test "two stray quotes in a column never cost a row, whatever is between them" (
  layout: Layout,
  between: List<Times>,
  are_dittos: Bool,
) {
  // The quotes go in after the layout, which would escape them.
  (opening, closing) = if are_dittos { ("<", ">") } else { ("<storm", "dish 12>") }
  first = each(Times.all)
  last = each(Times.all)
  var rows: List<List<Text>> = [["ISS", first.start, first.end, opening]]
  for times in between { rows.push(["ISS", times.start, times.end, "wind"]) }
  rows.push(["ISS", last.start, last.end, closing])

  unquoted = Layout { ..layout, is_quoted: false }
  outages = unquoted.file(["cause", "start", "end", "note"], rows)
  passes = unquoted.file(["satellite", "rise", "set", "note"], rows)
  expect read_outages(with_quotes(outages)) fails BadLine { problem: :line_break_in_cell, .. }
  expect read_passes(with_quotes(passes)) fails BadLine { problem: :line_break_in_cell, .. }
}

// Lines to go under a header of three columns, whose last two are times.
table Line     | text: Str {
  plain        | "ISS,1,2"
  quoted       | `"the 12"" dish, 3,4","5",6`
  empty        | ""
  ditto        | `",7,8`
  opens        | `"storm,9,10`
  closes       | `dish",11,12`
  opens_a_time | `ISS,13,"14`
  only_a_quote | `"`
  unfinished   | "ISS,15"
  no_digits    | "ISS,unknown,unknown"
}

fn outages_in(lines: [Text], line_end: Str) -> List<Span>? {
  read_outages("cause,start,end{line_end}{lines.join(line_end)}") catch _ { return none }
}

fn passes_in(lines: [Text], line_end: Str) -> List<Pass>? {
  read_passes("satellite,rise,set{line_end}{lines.join(line_end)}") catch _ { return none }
}

// A line that's alone has no other to swallow, or to be swallowed by.
test "each line that isn't empty is read as it would be alone, or else the file is refused" {
  line_end = each("\n", "\r\n")
  lines: List<Text> = [each(Line.all).text, each(Line.all).text, each(Line.all).text]
  rows = lines.filter(line => not line.is_empty())
  outages = rows.filter_map(row => outages_in([row], line_end)?.first())
  passes = rows.filter_map(row => passes_in([row], line_end)?.first())
  expect outages_in(lines, line_end) == if outages.size == rows.size { outages } else { none }
  expect passes_in(lines, line_end) == if passes.size == rows.size { passes } else { none }
}

// ## Names

// A name as it's written, and as it's seen.
data Name { text: Text, seen: Text }

fn name_of(pieces: [Piece]) -> Name {
  Name {
    text: unicode.trim(pieces.map(piece => piece.text).join("")),
    seen: pieces.map(piece => piece.seen).join("").words().list().join(" "),
  }
}

test "names are accepted just if a person can see each, and tell them apart" (
  spellings: List<[Piece; 3]>,
) {
  names = spellings.map(pieces => name_of(pieces))
  var file = "satellite,rise,set\n"
  for at, name in names {
    file.add("{name.text},0,1\n")
    line = at + 2
    if name.seen.is_empty() {
      expect refusal_of(:passes, file) == "line {line}: the satellite has no name"
      return
    }

    if names[..at].find_where(other => other.seen == name.seen) is some(first)
        and names[first].text != name.text {
      expect refusal_of(:passes, file)
        == "line {line}: the name looks like the one on line {first + 2}, but its characters differ"
      return
    }
  }

  expect read_passes(file) == names.map(name => pass_of(name.text, 0, 1))
}

test "no character gives two satellites the same printed name" {
  // This range has each kind of character that the tables leave out or replace.
  for code in 0..0x2100 {
    name = "a{Char.of(u32(code)) else panic("it's no surrogate")}b"
    shown = unicode.format_table([[name]], [])
    for other in ["ab", "a\u{fffd}b"] {
      if other != name and unicode.format_table([[other]], []) == shown {
        expect refusal_of(:passes, "satellite,rise,set\n{other},0,1\n\"{name}\",0,1\n") is not none
      }
    }
  }
}

fn chars_where(is_wanted: fn(Char) -> Bool) -> List<Char> {
  List.filled_by(0x11_0000, code => Char.of(u32(code))).filter_map(char => char).filter(is_wanted)
}

test "no kind of white space in place of a name's space makes a second satellite" {
  for space in chars_where(char => char.is_space() and char is not ' ' | '\n' | '\r') {
    name = "NOAA{space}19"
    expect refusal_of(:passes, "satellite,rise,set\nNOAA 19,0,1\n{name},0,1\n")
        ?.starts_with("line 3")
      == true
    expect refusal_of(:priorities, "satellite,priority\nNOAA 19,1\n{name},2\n")
        ?.starts_with("line 3")
      == true

    // Alone, it's refused just if the tables couldn't print it.
    is_printed = unicode.format_table([[name]], []).contains(name)
    expect (refusal_of(:passes, "satellite,rise,set\n{name},0,1\n") is none) == is_printed
    expect (refusal_of(:priorities, "satellite,priority\n{name},1\n") is none) == is_printed

    expect read_passes("satellite,rise,set\n{space}NOAA 19{space},0,1\n")
      == [pass_of("NOAA 19", 0, 1)]
    expect read_priorities("satellite,priority\n{space}NOAA 19{space},1\n").get("NOAA 19") == 1
  }
}

// A format character has no shape, apart from the signs that span a number in some scripts. Those
// that lay out hieroglyphs change how their neighbors look.
test "no format character makes a second satellite, a name or a hidden heading" {
  signs = unicode.property_ranges("Prepended_Concatenation_Mark") else panic("Unicode has it")
  for mark in chars_where(char => unicode.category(char) is :format) {
    is_sign = signs.chunks(2).any(range => range[0] <= Int(mark) <= range[1])
    if is_sign or unicode.script(mark) is :egyptian_hieroglyphs { continue }

    expect read_passes("satellite,rise,set\nA,0,1\nA{mark},0,1\n") fails BadLine {
      line: 3,
      problem: :looks_like_line(2),
    }

    expect read_priorities("satellite,priority\n{mark},1\n") fails BadLine {
      line: 2,
      problem: :no_satellite,
    }

    expect read_outages("start,end,end{mark}\n") fails csv.ParseError {
      line: 1,
      kind: :duplicate_column,
    }
  }
}

test "a Braille cell with dots can be seen" {
  for cell in chars_where(char => char is '\u{2801}'..='\u{28ff}') {
    expect read_passes("satellite,rise,set\nA,0,1\nA{cell},0,1\n{cell},0,1\n").size == 3
  }
}

// ## Priorities

test "priorities read back, however the file is laid out" (
  layout: Layout,
  priorities: Map<Words, Priority>,
) {
  cells = priorities.map((name, priority) => {
    row: List<Text> = [" {name.text}\u{a0}", "{priority}", "a note"]
    row
  })

  expect read_priorities(layout.file(["Satellite", " PRIORITY", "note"], cells))
      .map((name, priority) => "{name}={priority}")
    == priorities.map((name, priority) => "{name.text}={priority}")
}

test "a priority is written as a time is, but may be any larger" {
  (cell, priority) = each(
    ("1", 1),
    (" +07.00 ", 7),
    ("{end_of_9999 + 1}", end_of_9999 + 1),
    ("9223372036854775807", Int.max_value()),
  )

  expect read_priorities("satellite,priority\nISS,{cell}\n").get("ISS") == priority
}

test "a bad priority is refused by its line" {
  (cell, message) = each(
    ("0", "must be 1 or more"),
    ("-1", "must be 1 or more"),
    ("1.5", "must be a whole number"),
    ("1E+3", "must be a whole number"),
    ("", "is empty, but must be a whole number"),
    ("9223372036854775808", "is too large for 64 bits"),
  )

  expect refusal_of(:priorities, "satellite,priority\nAqua,1\nISS,{cell}\n")
    == "priority: {message}, on line 3"
}

test "a satellite can't be listed twice, even with one priority or under a look-alike name" {
  (row, message) = each(
    ("ISS,2", "the satellite is already listed on line 2"),
    (" ISS ,1", "the satellite is already listed on line 2"),
    ("ISS\u{200e},2", "the name looks like the one on line 2, but its characters differ"),
  )

  expect refusal_of(:priorities, "satellite,priority\nISS,1\niss,1\n{row}\n") == "line 4: {message}"
}

test "a file of priorities keeps the other files' rules on headings, cells and names" {
  (text, message) = each(
    ("", "line 1: the header has no column called satellite"),
    ("satellite,rank\n", "line 1: the header has no column called priority"),
    ("priority,satellite,Priority\n", repeated_heading),
    ("satellite,priority\nISS\n", "{csv.ParseError { line: 2, kind: :wrong_cell_count }}"),
    ("satellite,priority,note\nISS,1,\"\nAqua,2,\"\n", "{broken_cell(2)}"),
    ("satellite,priority\n\u{200e},1\n", "line 2: the satellite has no name"),
  )

  expect refusal_of(:priorities, text) == message
}
