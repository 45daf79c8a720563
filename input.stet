// Reads passes, outages and priorities from CSV. Columns are found by name, and any others are
// ignored.

pub module

part input/rows, input/names, input/numbers, input/terms

must only panic explicitly

import csv
import error
import unicode
import ./booking { Priority }
import ./tally { Pass }
import ./spans { Span }

pub data BadLine { line: Int, problem: Problem }

pub type Problem =
  | no_column(Text)
  | no_satellite
  | looks_like_line(Int)
  | sets_before_rise
  | ends_before_start
  | line_break_in_cell
  | listed_on_line(Int)
  | number_in_header
  | control_space_in_name

pub BadLine is Shown {
  fn text(self) -> Text {
    reason = match @problem {
      :no_column(name) => "the header has no column called {name}"
      :no_satellite => "the satellite has no name"
      :looks_like_line(first) =>
        "the name looks like the one on line {first}, but its characters differ"
      :sets_before_rise => "the pass sets before it rises"
      :ends_before_start => "the outage ends before it starts"
      :line_break_in_cell =>
        "a cell holds a line break, so look for a stray quote or put the cell on one line"
      :listed_on_line(first) => "the satellite is already listed on line {first}"
      :number_in_header =>
        "a heading is a whole number, so look for a row that has joined the header"
      :control_space_in_name => "the name holds a tab or a line or page separator, so use a space"
    }

    "line {@line}: {reason}"
  }
}

// Reads the columns satellite, rise and set.
pub fn read_passes(text: Str) -> List<Pass> fails BadLine | csv.ParseError | csv.RecordError {
  // **No pass is lost, made up, moved or given to another satellite.**
  claim if succeeds { lists_passes(text, result) }
  claim if succeeds { is_unambiguous(text, ["satellite", "rise", "set"]) }

  // **No satellite gets a second row under a name that looks the same.**
  claim if succeeds { are_told_apart(result.map(pass => pass.satellite)) }

  // **No pass has a time after the year 9999,** as one in milliseconds would.
  claim if succeeds {
    every pass in result { ends_by_9999(pass.span) }
  }

  spec rows = rows_of(text)
  var passes = List<Pass>(), names = Names {}
  var (sheet, columns) = Sheet.open(text, ["satellite", "rise", "set"])
  [satellite_column, rise_column, set_column] = columns else never
  while sheet.next_row() {
    invariant sheet.has_read(rows, passes.size)
    invariant every at, pass in passes { is_pass(rows[0], rows[at + 1], pass) }
    invariant every pass in passes { names.accepted.has(pass.satellite) }

    rise = sheet.time_in(rise_column)
    set = sheet.time_in(set_column)
    satellite = sheet.name_in(satellite_column)
    names.accept(satellite, sheet.line())
    if set < rise {
      fail BadLine { line: sheet.line(), problem: :sets_before_rise }
    }

    prove has_satellite(rows[0], rows[passes.size + 1], satellite)
    passes.push(Pass { satellite, span: Span { start: rise, end: set } })
  }

  passes
}

// Reads the columns start and end.
pub fn read_outages(text: Str) -> List<Span> fails BadLine | csv.ParseError | csv.RecordError {
  // **No outage is lost, made up or moved.**
  claim if succeeds { lists_outages(text, result) }
  claim if succeeds { is_unambiguous(text, ["start", "end"]) }

  // **No outage has a time after the year 9999,** as one in milliseconds would.
  claim if succeeds {
    every outage in result { ends_by_9999(outage) }
  }

  spec rows = rows_of(text)
  var outages = List<Span>()
  var (sheet, columns) = Sheet.open(text, ["start", "end"])
  [start_column, end_column] = columns else never
  while sheet.next_row() {
    invariant sheet.has_read(rows, outages.size)

    // The outages so far are the rows so far.
    invariant every at, outage in outages { is_outage(rows[0], rows[at + 1], outage) }

    start = sheet.time_in(start_column)
    end = sheet.time_in(end_column)
    if end < start {
      fail BadLine { line: sheet.line(), problem: :ends_before_start }
    }

    outages.push(Span { start, end })
  }

  outages
}

// Reads the columns satellite and priority.
pub fn read_priorities(text: Str) -> Map<Text, Priority>
    fails BadLine | csv.ParseError | csv.RecordError {
  // **No priority is lost, made up, changed or given to another satellite.**
  claim if succeeds { lists_priorities(text, result) }
  claim if succeeds { is_unambiguous(text, ["satellite", "priority"]) }

  // **No satellite gets a second priority under a name that looks the same.**
  claim if succeeds { are_told_apart(result.keys()) }

  spec rows = rows_of(text)
  var priorities = Map<Text, Priority>(), names = Names {}
  var (sheet, columns) = Sheet.open(text, ["satellite", "priority"])
  [satellite_column, priority_column] = columns else never
  while sheet.next_row() {
    invariant sheet.has_read(rows, priorities.size)
    invariant every at, entry in priorities.entry_list() {
      is_priority(rows[0], rows[at + 1], entry.key, entry.value)
    }

    invariant every name, _ in priorities { names.accepted.has(name) }

    priority = sheet.priority_in(priority_column)
    satellite = sheet.name_in(satellite_column)
    if priorities.has(satellite) {
      fail BadLine { line: sheet.line(), problem: :listed_on_line(names.first_line(satellite)) }
    }

    names.accept(satellite, sheet.line())
    prove is_priority(rows[0], rows[priorities.size + 1], satellite, priority)
    priorities[satellite] = priority
  }

  priorities
}
