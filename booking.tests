import ./tally { Pass, tally }
import ./weeks { Week }

const day = 86_400

fn coverages_of(rows: [(Str, Int, Int)]) -> Map<Text, Coverage> {
  passes = rows.map(((satellite, start, end)) => Pass { satellite, span: Span { start, end } })
  tally(Week { first_day: 0 }, passes, [])
}

// A satellite's priority is the digit that its name ends with.
fn schedule_of(rows: [(Str, Int, Int)], minimum: Int, turnaround: Turnaround) -> Schedule {
  var priorities = Map<Text, Priority>()
  for (name, _, _) in rows {
    priorities[name] = name.last_bytes(1).to_int() else panic("it ends with a digit")
  }

  book(coverages_of(rows), priorities, minimum, turnaround) catch _ { panic("all are listed") }
}

fn Schedule.text(self) -> Text {
  @bookings.map(made => "{made.satellite} {made.span.start}-{made.span.end}").join(", ")
}

test "passes are booked by priority, then by start, then by name" {
  expect schedule_of([("a2", 0, 20), ("b1", 10, 30)], 1, 0).text() == "a2 0-10, b1 10-30"
  expect schedule_of([("a1", 10, 30), ("b1", 0, 20)], 1, 0).text() == "b1 0-20, a1 20-30"
  expect schedule_of([("a1", 0, 30), ("Z1", 0, 20)], 1, 0).text() == "Z1 0-20, a1 20-30"
}

test "passes that began before the week start together" {
  expect schedule_of([("b1", -90, 30), ("a1", -5, 20)], 1, 0).text() == "a1 0-20, b1 20-30"
}

test "a pass keeps its place in the queue when its start is taken" {
  expect schedule_of([("a1", 0, 20), ("c2", 5, 40), ("b2", 10, 50)], 1, 0).text()
    == "a1 0-20, c2 20-40, b2 40-50"
}

test "a short pass is unusable whether or not it clashes, and a short remnant is displaced" {
  rows = [("a1", 0, 100), ("b2", 10, 15), ("b2", 50, 112), ("b2", 200, 209), ("b2", 300, 310)]
  share = schedule_of(rows, 10, 3).shares["b2"]
  expect (share.booked.total, share.unusable, share.displaced, share.visible) == (10, 14, 62, 86)
}

test "a booking stays whole across midnight, and its seconds are split" {
  schedule = schedule_of([("a1", day - 5, day + 7)], 10, 60)
  expect schedule.text() == "a1 86395-86407" and schedule.total() == 12
  expect schedule.shares["a1"].booked.daily.values() == [5, 7, 0, 0, 0, 0, 0]
}

test "every satellite needs a priority, and other priorities are ignored" {
  coverages = coverages_of([("c", 0, 9), ("a", 0, 9), ("B", -9, -1)])
  expect book(coverages, Map.of_pairs([("a", 1), ("b", 1)]), 1, 0) fails Unlisted { satellite: "B" }
  priorities = Map<Text, Priority>.of_pairs([("a", 1), ("B", 1), ("c", 1), ("d", 1)])
  expect book(coverages, priorities, 1, 0).shares.keys() == ["c", "a", "B"]
}

type Satellite = a1 | b1 | a2 | b2 | c2 | a3
type Few = Int where 0 <= it <= 6
type Rise = Int where -5 <= it <= 60

fn rows_of(passes: [(Satellite, Rise, Few, Few)]) -> List<(Str, Int, Int)> {
  passes.map(((satellite, rise, width, height)) => (satellite.name, rise, rise + width * height))
}

test "the antenna has its turnaround, and no further booking would fit" (
  passes: List<(Satellite, Rise, Few, Few)>,
  minimum: Few,
  turnaround: Few,
) {
  bookings = schedule_of(rows_of(passes), minimum, turnaround).bookings
  for at, booking in bookings {
    expect fits(bookings[..at], booking.satellite, booking.span, turnaround)
  }

  length = max(minimum, 1)
  for satellite, coverage in coverages_of(rows_of(passes)) {
    for pass in coverage.passes.spans {
      for start in pass.start..=pass.end - length {
        expect not fits(bookings, satellite, Span { start, end: start + length }, turnaround)
      }
    }
  }
}

fn fits(bookings: [Booking], satellite: Str, span: Span, turnaround: Int) -> Bool {
  bookings.all(other => {
    gap = max(other.span.start - span.end, span.start - other.span.end)
    gap >= if other.satellite == satellite { 0 } else { turnaround }
  })
}

test "a satellite's bookings don't depend on passes with a larger priority number" (
  passes: List<(Satellite, Rise, Few, Few)>,
  minimum: Few,
  turnaround: Few,
) {
  last = each("1", "2")
  rows = rows_of(passes)
  expect schedule_of(rows.filter(row => row.0.last_bytes(1) <= last), minimum, turnaround).bookings
    == schedule_of(rows, minimum, turnaround).bookings
      .filter(booking => booking.satellite.last_bytes(1) <= last)
}
