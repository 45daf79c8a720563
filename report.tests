import ./booking { Priority, book }
import ./tally { Pass, tally }

fn report_of(week: Week, rows: [(Str, Int, Int)], minimum: Int, unit: Unit = :seconds) -> Text {
  passes = rows.map(((satellite, start, end)) => Pass { satellite, span: Span { start, end } })
  render(week, tally(week, passes, []), minimum, unit)
}

test "satellites are listed by name, with their totals and their passes" {
  rows = [("terra", 86_300, 86_700), ("aqua", 500, 559), ("aqua", 0, 60), ("gone", -9, -1)]
  expect report_of(Week { first_day: 0 }, rows, 60) == """
    Visible seconds, 1970-01-01 to 1970-01-07 (UTC)
    satellite  Thu 01  Fri 02  Sat 03  Sun 04  Mon 05  Tue 06  Wed 07  total  passes  short
    aqua          119       0       0       0       0       0       0    119       2      1
    gone            0       0       0       0       0       0       0      0       0      0
    terra         100     300       0       0       0       0       0    400       1      0

    Merged passes (SHORT is under 60 seconds)
    satellite  from                  to                    seconds
    aqua       1970-01-01T00:00:00Z  1970-01-01T00:01:00Z       60
    aqua       1970-01-01T00:08:20Z  1970-01-01T00:09:19Z       59  SHORT
    terra      1970-01-01T23:58:20Z  1970-01-02T00:05:00Z      400

    """
}

test "a name can't add a line to the report or control the terminal" {
  report = report_of(Week { first_day: 0 }, [("a\nb\u{1b}", 0, 5)], 1)
  expect report.count("a\u{fffd}b\u{fffd}") == 2
}

test "the first and last weeks of the calendar are printed" {
  always_up = [("a", Int.min_value(), Int.max_value())]
  expect report_of(Week { first_day: -719_528 }, always_up, 1)
    .ends_with("0000-01-01T00:00:00Z  0000-01-08T00:00:00Z   604800\n")
  expect report_of(Week { first_day: 2_932_889 }, always_up, 1)
    .ends_with("9999-12-24T00:00:00Z  9999-12-31T00:00:00Z   604800\n")
}

test "thousands are marked in the heading, and never in a cell" {
  report = report_of(Week { first_day: 0 }, [("a", 0, 1500)], 1000)
  expect report.contains("(SHORT is under 1,000 seconds)") and report.ends_with("  1500\n")
}

test "in minutes, a satellite's days and its passes each add up to its total" {
  rows = [("aqua", 0, 90), ("aqua", 200, 290), ("terra", 86_380, 86_425)]
  expect report_of(Week { first_day: 0 }, rows, 60, :minutes) == """
    Visible minutes, 1970-01-01 to 1970-01-07 (UTC)
    satellite  Thu 01  Fri 02  Sat 03  Sun 04  Mon 05  Tue 06  Wed 07  total  passes  short
    aqua            3       0       0       0       0       0       0      3       2      0
    terra           0       1       0       0       0       0       0      1       1      1

    Merged passes (SHORT is under 60 seconds)
    satellite  from                  to                    minutes
    aqua       1970-01-01T00:00:00Z  1970-01-01T00:01:30Z        2
    aqua       1970-01-01T00:03:20Z  1970-01-01T00:04:50Z        1
    terra      1970-01-01T23:59:40Z  1970-01-02T00:00:25Z        1  SHORT

    """
}

// Books the rows with a turnaround of 60 and equal priorities.
fn schedule_report_of(rows: [(Str, Int, Int)], minimum: Int = 1, unit: Unit = :seconds) -> Text {
  week = Week { first_day: 0 }
  passes = rows.map(((satellite, start, end)) => Pass { satellite, span: Span { start, end } })
  priorities = Map<Text, Priority>.of(passes, pass => (pass.satellite, 1))
  render_schedule(week, book(tally(week, passes, []), priorities, minimum, 60), unit)
}

test "shares are listed by name, and bookings by time" {
  rows = [("terra", 85_000, 86_700), ("aqua", 86_600, 86_800), ("gone", -9, -1)]
  expect schedule_report_of(rows) == """
    Booked seconds, 1970-01-01 to 1970-01-07 (UTC)
    satellite  Thu 01  Fri 02  Sat 03  Sun 04  Mon 05  Tue 06  Wed 07  booked  unusable  displaced  visible
    aqua            0      40       0       0       0       0       0      40         0        160      200
    gone            0       0       0       0       0       0       0       0         0          0        0
    terra        1400     300       0       0       0       0       0    1700         0          0     1700

    Bookings (1740 seconds in all)
    satellite  from                  to                    seconds
    terra      1970-01-01T23:36:40Z  1970-01-02T00:05:00Z     1700
    aqua       1970-01-02T00:06:00Z  1970-01-02T00:06:40Z       40  CUT

    """
}

test "the title counts one second, or none above the bare headings" {
  expect schedule_report_of([("a", 0, 1)]).contains("\nBookings (1 second in all)\n")
  expect schedule_report_of([])
    .ends_with("visible\n\nBookings (0 seconds in all)\nsatellite  from  to  seconds\n")
}

test "in minutes, each satellite's bookings add up to its own share, among the others'" {
  rows = [("a", 0, 90), ("b", 200, 280), ("a", 400, 490), ("b", 86_400, 86_485)]
  expect schedule_report_of(rows, unit: :minutes) == """
    Booked minutes, 1970-01-01 to 1970-01-07 (UTC)
    satellite  Thu 01  Fri 02  Sat 03  Sun 04  Mon 05  Tue 06  Wed 07  booked  unusable  displaced  visible
    a               3       0       0       0       0       0       0       3         0          0        3
    b               1       2       0       0       0       0       0       3         0          0        3

    Bookings (6 minutes in all)
    satellite  from                  to                    minutes
    a          1970-01-01T00:00:00Z  1970-01-01T00:01:30Z        2
    b          1970-01-01T00:03:20Z  1970-01-01T00:04:40Z        1
    a          1970-01-01T00:06:40Z  1970-01-01T00:08:10Z        1
    b          1970-01-02T00:00:00Z  1970-01-02T00:01:25Z        2

    """
}

test "in minutes, unusable or displaced gives way so that a share adds up, and never booked" {
  // The seconds that are booked, unusable and displaced, and then the row's last four cells.
  (booked, unusable, displaced, cells) = each(
    (145, 10, 0, "2 1 0 3"),
    (145, 0, 10, "2 0 1 3"),
    (140, 20, 20, "2 1 0 3"),
    (150, 50, 0, "3 0 0 3"),
    (150, 40, 45, "3 0 1 4"),
  )

  rows = [("a", 0, 200), ("b", 260 - displaced, 260 + booked), ("b", 1000, 1000 + unusable)]
  row = schedule_report_of(rows, 120, :minutes).lines()[3]
  expect row.words().list().last_items(4).join(" ") == cells
}

test "in minutes, the title is the nearest to all the booked seconds, and not the rows' sum" {
  report = schedule_report_of([("a", 0, 90), ("b", 200, 290)], unit: :minutes)
  expect report.contains("\nBookings (3 minutes in all)\n") and report.count("Z        2\n") == 2
}
