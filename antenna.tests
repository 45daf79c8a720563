// Offers the passes in this order, and describes the bookings.
fn booked(passes: [(Str, Int, Int)], minimum: Int, turnaround: Turnaround) -> Text {
  var antenna = Antenna.new(minimum, turnaround)
  for (satellite, start, end) in passes { antenna.offer(satellite, Span { start, end }) }
  antenna.bookings()
    .map(booking => {
      mark = if booking.is_cut() { " cut" } else { "" }
      "{booking.satellite} {booking.span.start}-{booking.span.end}{mark}"
    })
    .join(", ")
}

test "a pass is booked on both sides of another's booking, less the turnaround" {
  passes = [("a", 40, 50), ("b", 0, 100)]
  expect booked(passes, 1, 5) == "b 0-35 cut, a 40-50, b 55-100 cut"
  expect booked(passes, 1, 0) == "b 0-40 cut, a 40-50, b 50-100 cut"
}

test "a stretch under the minimum isn't booked, and blocks nobody" {
  passes = [("a", 0, 20), ("b", 10, 34), ("c", 20, 50)]
  expect booked(passes, 10, 5) == "a 0-20, c 25-50 cut"
  expect booked(passes, 9, 5) == "a 0-20, b 25-34 cut, c 39-50 cut"
}

test "no booking is empty, even with no minimum" {
  expect booked([("a", 0, 10), ("a", 20, 30), ("b", 0, 30), ("c", 50, 50)], 0, 5)
    == "a 0-10, a 20-30"
}

test "a satellite needs no turnaround after itself, but does before the next one" {
  expect booked([("a", 30, 40), ("b", 0, 10), ("b", 11, 35)], 1, 15)
    == "b 0-10, b 11-15 cut, a 30-40"
}

test "the longest turnaround keeps the antenna for the first satellite" {
  passes = [("a", 0, 10), ("b", -30, -20), ("b", 500, 600), ("a", 700, 800)]
  expect booked(passes, 1, Int.max_value()) == "a 0-10, a 700-800"
}

type Satellite = aqua | terra | suomi | goes
type Few = Int where 0 <= it <= 6

// Looks at each second of the pass, and at every booking for each.
fn model_offer(edit bookings: List<Booking>, satellite: Str, pass: Span, minimum: Int, turn: Int) {
  var start = pass.start
  for second in pass.start..=pass.end {
    is_taken = bookings.any(other => {
      other.satellite != satellite and other.span.start - turn <= second < other.span.end + turn
    })

    if second < pass.end and not is_taken { continue }
    if second > start and second - start >= minimum {
      bookings.push(Booking { satellite, span: Span { start, end: second }, pass })
    }

    start = second + 1
  }
}

test "bookings match the model" (steps: List<(Satellite, Few, Few, Few)>, minimum: Few, turn: Few) {
  var antenna = Antenna.new(minimum, turn), expected = List<Booking>(), sets = [0; 4]
  for (satellite, wait, width, height) in steps {
    start = sets[Int(satellite)] + 1 + wait * wait
    pass = Span { start, end: start + 1 + width * height }
    sets[Int(satellite)] = pass.end
    antenna.offer(satellite.name, pass)
    model_offer(edit expected, satellite.name, pass, minimum, turn)
  }

  expect antenna.bookings() == expected.sorted_by(booking => booking.span.start)
}

test "a gap that's too narrow for others is still free for the satellite before it" {
  passes = [("a", 0, 10), ("b", 18, 30), ("c", 0, 40), ("d", 0, 50), ("a", 11, 20)]
  expect booked(passes, 2, 5) == "a 0-10, a 11-13 cut, b 18-30, c 35-40 cut, d 45-50 cut"
}
