import ./booking { Priority, book }
import ./tally { Pass, tally }

fn report_of(week: Week, rows: [(Str, Int, Int)], minimum: Int) -> Text {
  passes = rows.map(((satellite, start, end)) => Pass { satellite, span: Span { start, end } })
  render(week, tally(week, passes, []), minimum)
}

test "satellites are listed by name, with their totals and their passes" {
  rows = [("terra", 86_300, 86_700), ("aqua", 500, 559), ("aqua", 0, 60), ("gone", -9, -1)]
  expect report_of(Week { first_day: 0 }, rows, 60) == """
    Visible seconds, 1970-01-01 to 1970-01-07 (UTC)
    satellite  Thu 01  Fri 02  Sat 03  Sun 04  Mon 05  Tue 06  Wed 07  total  passes  short
    aqua          119       0       0       0       0       0       0    119       2      1
    gone            0       0       0       0       0       0       0      0       0      0
    terra         100     300       0       0       0       0       0    400       1      0

    Merged passes (SHORT is under 60 seconds)
    satellite  from                  to                    seconds
    aqua       1970-01-01T00:00:00Z  1970-01-01T00:01:00Z       60
    aqua       1970-01-01T00:08:20Z  1970-01-01T00:09:19Z       59  SHORT
    terra      1970-01-01T23:58:20Z  1970-01-02T00:05:00Z      400

    """
}

test "a name can't add a line to the report or control the terminal" {
  report = report_of(Week { first_day: 0 }, [("a\nb\u{1b}", 0, 5)], 1)
  expect report.count("a\u{fffd}b\u{fffd}") == 2
}

test "the first and last weeks of the calendar are printed" {
  always_up = [("a", Int.min_value(), Int.max_value())]
  expect report_of(Week { first_day: -719_528 }, always_up, 1)
    .ends_with("0000-01-01T00:00:00Z  0000-01-08T00:00:00Z   604800\n")
  expect report_of(Week { first_day: 2_932_889 }, always_up, 1)
    .ends_with("9999-12-24T00:00:00Z  9999-12-31T00:00:00Z   604800\n")
}

test "thousands are marked in the heading, and never in a cell" {
  report = report_of(Week { first_day: 0 }, [("a", 0, 1500)], 1000)
  expect report.contains("(SHORT is under 1,000 seconds)") and report.ends_with("  1500\n")
}

// Books the rows with a minimum of 1, a turnaround of 60 and equal priorities.
fn schedule_report_of(rows: [(Str, Int, Int)]) -> Text {
  week = Week { first_day: 0 }
  passes = rows.map(((satellite, start, end)) => Pass { satellite, span: Span { start, end } })
  priorities = Map<Text, Priority>.of(passes, pass => (pass.satellite, 1))
  render_schedule(week, book(tally(week, passes, []), priorities, 1, 60))
}

test "shares are listed by name, and bookings by time" {
  rows = [("terra", 85_000, 86_700), ("aqua", 86_600, 86_800), ("gone", -9, -1)]
  expect schedule_report_of(rows) == """
    Booked seconds, 1970-01-01 to 1970-01-07 (UTC)
    satellite  Thu 01  Fri 02  Sat 03  Sun 04  Mon 05  Tue 06  Wed 07  booked  unusable  displaced  visible
    aqua            0      40       0       0       0       0       0      40         0        160      200
    gone            0       0       0       0       0       0       0       0         0          0        0
    terra        1400     300       0       0       0       0       0    1700         0          0     1700

    Bookings (1740 seconds in all)
    satellite  from                  to                    seconds
    terra      1970-01-01T23:36:40Z  1970-01-02T00:05:00Z     1700
    aqua       1970-01-02T00:06:00Z  1970-01-02T00:06:40Z       40  CUT

    """
}

test "the title counts one second, or none above the bare headings" {
  expect schedule_report_of([("a", 0, 1)]).contains("\nBookings (1 second in all)\n")
  expect schedule_report_of([])
    .ends_with("visible\n\nBookings (0 seconds in all)\nsatellite  from  to  seconds\n")
}
