// tally PASSES --week DATE --minimum SECONDS [--outages FILE] [--book FILE --turnaround SECONDS]
//   [--minutes]
//
// Reads a week's passes and outages, and prints what the library makes of them.
must be proved
must only panic explicitly

import cli
import io
import system
import tally { Coverage, Pass, tally }
import time
import tally/antenna { Turnaround }
import tally/booking { Priority, Schedule }
import tally/input
import tally/report
import tally/spans { Span }
import tally/units { Unit }
import tally/weeks { Week }

// Totals each satellite's visible seconds for a week. Times in the files are Unix seconds.
data Options {
  passes: cli.File,  // a CSV file with the columns satellite, rise and set
  week: time.Date,  // the week's first day in UTC, as YYYY-MM-DD
  minimum: Minimum,  // flag passes that are shorter than this
  outages: cli.File?,  // a CSV file with the columns start and end
  book: cli.File?,  // book one antenna, by a CSV file with the columns satellite and priority
  turnaround: Turnaround?,  // how long the antenna takes to change satellites
  minutes: Bool,  // show amounts of time in whole minutes
} where (book is none) == (turnaround is none), "--book and --turnaround only come together"

type Minimum = Int where it >= 0, "can't be negative"

Options is cli.Cli {
  passes as "PASSES",
  week as "--week DATE",
  minimum as "--minimum SECONDS",
  turnaround as "--turnaround SECONDS"
}

fn Options.unit(self) -> Unit {
  claim (result is :minutes) == @minutes

  if @minutes { :minutes } else { :seconds }
}

type BadInput { message: Text }

fn read_text(file: cli.File) -> Text {
  claim if succeeds {
    any io.read_text(path, _) returned text { path == file.path() and text == result }
  }

  io.read_text(file.path()) catch e { fail BadInput { message: "{e.unquoted()}" } }
}

fn load_passes(file: cli.File) -> List<Pass> {
  claim if succeeds {
    any read_text(from) returned text { from == file and input.lists_passes(text, result) }
  }

  text = read_text(file)
  input.read_passes(text) catch e { fail BadInput { message: "{file.text()}: {e}" } }
}

fn load_outages(file: cli.File) -> List<Span> {
  claim if succeeds {
    any read_text(from) returned text { from == file and input.lists_outages(text, result) }
  }

  text = read_text(file)
  input.read_outages(text) catch e { fail BadInput { message: "{file.text()}: {e}" } }
}

fn load_priorities(file: cli.File) -> Map<Text, Priority> {
  claim if succeeds {
    any read_text(from) returned text { from == file and input.lists_priorities(text, result) }
  }

  text = read_text(file)
  input.read_priorities(text) catch e { fail BadInput { message: "{file.text()}: {e}" } }
}

fn book_by(
  file: cli.File,
  coverages: Map<Text, Coverage>,
  minimum: Int,
  turnaround: Turnaround,
) -> Schedule {
  claim if succeeds {
    any load_priorities(from) returned priorities {
      from == file and identical(result, booking.book(coverages, priorities, minimum, turnaround))
    }
  }

  claim if succeeds { booking.are_shares_of(result.shares, coverages, minimum) }

  priorities = load_priorities(file)
  booking.book(coverages, priorities, minimum, turnaround) catch e {
    fail BadInput { message: "{file.text()}: {e}" }
  }
}

fn run(options: Options) -> Text {
  // **What's tallied is what was asked for.** So a file of outages that can't be read is never
  // taken for a week with none.
  claim before tally(week, passes, outages) {
    Week.starting(options.week) == week
      and (any load_passes(from) returned loaded { from == options.passes and loaded == passes })
      and if options.outages is some(file) {
        any load_outages(from) returned loaded { from == file and loaded == outages }
      } else {
        outages.is_empty()
      }
  }

  claim if succeeds and options.book is none {
    any tally(week, _, _) returned coverages {
      result == report.render(week, coverages, options.minimum, options.unit())
    }
  }

  // **What's booked is what was tallied, on the terms that were asked for.**
  claim if succeeds and options.book is some(file) {
    any tally(week, _, _) returned coverages {
      any book_by(from, given, minimum, turnaround) returned schedule {
        from == file
          and identical(given, coverages)
          and minimum == options.minimum
          and turnaround == options.turnaround
          and result == report.render_schedule(week, schedule, options.unit())
      }
    }
  }

  week = Week.starting(options.week)
    else fail BadInput { message: "--week has to end within the year 9999" }
  passes = load_passes(options.passes)
  outages = if options.outages is some(file) { load_outages(file) } else { List<Span>() }
  coverages = tally(week, passes, outages)
  if options.book is some(file) and options.turnaround is some(turnaround) {
    schedule = book_by(file, coverages, options.minimum, turnaround)
    report.render_schedule(week, schedule, options.unit())
  } else {
    report.render(week, coverages, options.minimum, options.unit())
  }
}

// Whether the command line has the flag more than once. After `--`, it would be a file's name.
fn is_repeated(flag: Str) -> Bool {
  args = Env.args()
  end = args.find_where(arg => arg == "--") else args.size
  args[..end].count(arg => arg == flag) > 1
}

fn main() -> u8 {
  claim before run(given) {
    any cli.read<Options>(_, _, _, _, _) returned parsed { parsed == given }
  }

  // **Once the options are read, 0 means that the tables were printed whole.**
  claim result != 0
    or cli.read<Options> failed
    or any run(_) returned tables { io.printed() == tables.bytes }

  // A second --outages is refused, since letting it replace the first would count time that's down.
  options = cli.read<Options>("tally", reject_repeats: true) catch e { return cli.report(e) }

  // `reject_repeats` lets a flag through, and a List of them would be "can be repeated" in the
  // help.
  if is_repeated("--minutes") {
    return io.report(2, "tally: --minutes was given twice (see --help)")
  }

  tables = run(options) catch e {
    return io.report(2, "tally: {system.unquoted_line(e.message)}")
  }

  io.with_stdout(add => add(tables)) catch e {
    return io.report(3, "tally: the output is incomplete: {e}")
  }

  0
}
