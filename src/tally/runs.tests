// How main.tests runs the command, and reads what it prints. Call these inside `with_tool`.
import server/scenarios { CommandResult, run_command, write_file }

pub const this_week: Str = "--week 2027-01-04 --minimum 120"
pub const usual_limits: Str = "--minimum 120 --turnaround 60"

// Monday, from 10:00 to 10:10.
pub const usual_pass: Str = "A,1799056800,1799057400"

// The whole text of each file that a run is given. The files have the same names as the fields.
pub data Files { passes: Text, outages: Text? = none, priorities: Text? = none }

// Writes the files, and runs the command on them with these other options.
pub fn run_files(files: Files, options: Str = this_week) -> CommandResult {
  write_file("passes", files.passes)
  var command: Text = "passes"
  if files.outages is some(outages) {
    write_file("outages", outages)
    command.add(" --outages outages")
  }

  if files.priorities is some(priorities) {
    write_file("priorities", priorities)
    command.add(" --book priorities")
  }

  run_command("{command} {options}")
}

// Here and below, a file's rows are given on one line, with a semicolon between them.
pub fn passes_file(rows: Str) -> Text { file_of("satellite,rise,set", rows) }

pub fn file_of(header: Str, rows: Str) -> Text { "{header}\n{rows.replace(";", "\n")}" }

// Tallies the rows for `this_week`, with any further options.
pub fn run_tally(passes: Str, options: Str = "", outages: Str = "") -> CommandResult {
  files = Files { passes: passes_file(passes), outages: file_of("start,end", outages) }
  run_files(files, "{this_week} {options}")
}

// Books the rows in the week of 2027-01-04.
pub fn run_booking(
  passes: Str,
  priorities: Str,
  options: Str = usual_limits,
  outages: Str = "",
) -> CommandResult {
  files = Files {
    passes: passes_file(passes),
    outages: file_of("start,end", outages),
    priorities: file_of("satellite,priority", priorities),
  }

  run_files(files, "--week 2027-01-04 {options}")
}

// Tallies `usual_pass` with this whole file of outages.
pub fn run_with_outage_file(outages: Str) -> CommandResult {
  run_files(Files { passes: passes_file(usual_pass), outages })
}

// Returns the lines of a run that succeeded, with one space between cells.
pub fn lines_of(ran: CommandResult) -> List<Text> {
  expect ran.exit_code == 0 and ran.stderr.is_empty()
  ran.stdout.lines().map(line => line.words().list().join(" "))
}

// Returns those lines, less the first title, the headings and the empty line.
pub fn rows_of(ran: CommandResult) -> List<Text> {
  lines_of(ran)[1..].filter(line => not line.is_empty() and not line.starts_with("satellite"))
}

// Returns the first satellite's row of totals, and then the length of each pass or booking.
pub fn amounts_in(ran: CommandResult) -> (Text, List<Text>) {
  rows = rows_of(ran)
  (rows[0], rows.filter(row => row.contains("Z ")).filter_map(row => row.split(' ').get(3)))
}

pub fn refusal(message: Str) -> CommandResult {
  CommandResult { exit_code: 2, stderr: "tally: {message}\n" }
}
