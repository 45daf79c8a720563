// tally PASSES --week DATE --minimum SECONDS [--outages FILE]
//
// Reads a week's passes and outages, and prints what the library makes of them.
must be proved
must only panic explicitly

import cli
import io
import system
import time
import ./coverage
import ./input
import ./report
import ./spans { Span }
import ./weeks { Week }

// Totals each satellite's visible seconds for a week. Times in the files are Unix seconds.
data Options {
  passes: cli.File,    // a CSV file with the columns satellite, rise and set
  week: time.Date,     // the week's first day in UTC, as YYYY-MM-DD
  minimum: Minimum,    // flag passes that are shorter than this
  outages: cli.File?,  // a CSV file with the columns start and end
}

type Minimum = Int where it >= 0, "can't be negative"

Options is cli.Cli {
  passes as "PASSES", week as "--week DATE", minimum as "--minimum SECONDS"
}

type BadInput { message: Text }

fn read_text(file: cli.File) -> Text {
  io.read_text(file.path()) catch e { fail BadInput { message: "{e.unquoted()}" } }
}

fn load_passes(file: cli.File) -> List<coverage.Pass> {
  text = read_text(file)
  input.read_passes(text) catch e { fail BadInput { message: "{file.text()}: {e}" } }
}

fn load_outages(file: cli.File) -> List<Span> {
  text = read_text(file)
  input.read_outages(text) catch e { fail BadInput { message: "{file.text()}: {e}" } }
}

fn run(options: Options) -> Text {
  week = Week.starting(options.week)
    else fail BadInput { message: "--week has to end within the year 9999" }
  passes = load_passes(options.passes)
  outages = if options.outages is some(file) { load_outages(file) } else { List<Span>() }
  report.render(week, coverage.tally(week, passes, outages), options.minimum)
}

fn main() -> u8 {
  // A second --outages is refused, since letting it replace the first would count time that's down.
  options = cli.read<Options>("tally", reject_repeats: true) catch e { return cli.report(e) }
  tables = run(options) catch e {
    return io.report(2, "tally: {system.unquoted_line(e.message)}")
  }

  io.with_stdout(add => add(tables)) catch e {
    return io.report(3, "tally: the output is incomplete: {e}")
  }

  0
}
