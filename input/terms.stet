// What a file says, for the claims. None of this runs, and it's kept apart from the code that it
// judges, so that one slip can't change both.
part of input

// Whether there's one pass for each row below the header, in order, and it's what that row says.
pub spec fn lists_passes(text: Str, passes: [Pass]) -> Bool {
  rows = rows_of(text)
  rows.size == passes.size + 1 and every at, pass in passes { is_pass(rows[0], rows[at + 1], pass) }
}

// Whether there's one outage for each row below the header, in order, and it's what that row says.
pub spec fn lists_outages(text: Str, outages: [Span]) -> Bool {
  rows = rows_of(text)
  rows.size == outages.size + 1
    and every at, outage in outages { is_outage(rows[0], rows[at + 1], outage) }
}

// Whether there's one entry for each row below the header, in order, and it's what that row says.
pub spec fn lists_priorities(text: Str, priorities: Map<Text, Priority>) -> Bool {
  rows = rows_of(text)
  rows.size == priorities.size + 1 and every at, entry in priorities.entry_list() {
    is_priority(rows[0], rows[at + 1], entry.key, entry.value)
  }
}

// Whether each name can be seen, none holds a tab or the like, and names that look the same are the
// same.
spec fn are_told_apart(names: [Text]) -> Bool {
  every name in names {
    appearance(name) != ""
      and has_no_control_space(name)
      and every other in names { appearance(other) != appearance(name) or other == name }
  }
}

// Whether the name is free of the tab and the five other characters that a cell may hold, and that
// show as a space in one program and as a mark or nothing in another.
spec fn has_no_control_space(name: Str) -> Bool {
  every char in name.chars.remaining() {
    char is not '\t' | '\u{b}' | '\u{c}' | '\u{85}' | '\u{2028}' | '\u{2029}'
  }
}

// Whether the file can be read in only one way. **No line is hidden in another row's cell, no row's
// numbers are taken for headings, and none of these columns is picked from two that could be
// meant.**
spec fn is_unambiguous(text: Str, columns: [Str]) -> Bool {
  rows = rows_of(text)
  rows.size > 0 and has_plain_header(rows[0], columns) and every row in rows { is_one_line(row) }
}

spec fn is_one_line(row: [List<u8>]) -> Bool {
  every cell in row { has_no_break(cell) }
}

spec fn has_no_break(cell: [u8]) -> Bool {
  every byte in cell { byte != '\n' and byte != '\r' }
}

// Whether no heading is a whole number, and none of these columns is repeated.
spec fn has_plain_header(header: [List<u8>], columns: [Str]) -> Bool {
  (every heading in header { not spells_a_number(heading.trim()) })
    and every name in columns { never_repeats(header, name) }
}

// Whether no two columns could be taken for the one called `name`.
spec fn never_repeats(header: [List<u8>], name: Str) -> Bool {
  every j in 0..header.size {
    every i in 0..j {
      not (could_mean(header[i], name) and could_mean(header[j], name))
    }
  }
}

// Whether neither of the span's times is later than the last second of the year 9999.
spec fn ends_by_9999(span: Span) -> Bool { max(span.start, span.end) <= 253_402_300_799 }

// A file's rows, by the csv library's definition of the format. The header is the first.
spec fn rows_of(text: Str) -> List<List<List<u8>>> {
  csv.table_of(csv.without_bom(text, true), ',')
}

spec fn is_pass(header: [List<u8>], row: [List<u8>], pass: Pass) -> Bool {
  has_satellite(header, row, pass.satellite)
    and has_number(header, row, "rise", pass.span.start)
    and has_number(header, row, "set", pass.span.end)
}

spec fn is_outage(header: [List<u8>], row: [List<u8>], outage: Span) -> Bool {
  has_number(header, row, "start", outage.start) and has_number(header, row, "end", outage.end)
}

spec fn is_priority(header: [List<u8>], row: [List<u8>], satellite: Str, priority: Int) -> Bool {
  has_satellite(header, row, satellite) and has_number(header, row, "priority", priority)
}

spec fn has_satellite(header: [List<u8>], row: [List<u8>], satellite: Str) -> Bool {
  any at in 0..min(header.size, row.size) {
    is_called(header[at], "satellite")
      and any name: Text { name.bytes == row[at] and unicode.trim(name) == satellite }
  }
}

spec fn has_number(header: [List<u8>], row: [List<u8>], column: Str, number: Int) -> Bool {
  any at in 0..min(header.size, row.size) {
    is_called(header[at], column) and spells(row[at].trim(), number)
  }
}

// Whether the heading is `name`, apart from its case and the space around it.
spec fn is_called(heading: [u8], name: Str) -> Bool {
  heading.trim().map(byte => byte.lower_ascii()) == name.bytes
}

// Whether the heading is called `name`, or looks as if it were.
spec fn could_mean(heading: [u8], name: Str) -> Bool {
  is_called(heading, name) or any text: Text {
    text.bytes == heading and appearance(text).lower_ascii() == name
  }
}

// Whether the text is this number in decimal, with or without a point and zeros after it.
spec fn spells(text: [u8], number: Int) -> Bool {
  parsed_int(text) == number or any point in 0..text.size {
    parsed_int(text[..point]) == number
      and text[point] == '.'
      and every digit in text[point + 1..] { digit == '0' }
  }
}

// Whether the text is a whole number of any size, with or without a point and some zeros after it.
spec fn spells_a_number(text: [u8]) -> Bool {
  parsed_int(text) is not none or any point in 0..text.size - 1 {
    parsed_int(text[..point]) is not none
      and text[point] == '.'
      and every digit in text[point + 1..] { digit == '0' }
  }
}

// Whether the sheet has read the header of `rows` and `count` rows below it, each on one line.
spec fn Sheet.has_read(self, rows: [List<List<u8>>], count: Int) -> Bool {
  @is_plain_csv()
    and 0 <= count < rows.size
    and @width == rows[0].size
    and @rows_left() == rows[count + 1..]
    and every at in 0..count + 1 { is_one_line(rows[at]) }
}

// Whether the reader parts cells at commas and skips empty lines, as `rows_of` does.
spec fn Sheet.is_plain_csv(self) -> Bool {
  not @reader.is_exact() and @reader.separator_byte() == ','
}

spec fn Sheet.rows_left(self) -> List<List<List<u8>>> { csv.table_of(@reader.remaining(), ',') }
