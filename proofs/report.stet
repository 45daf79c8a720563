// Lemmas for the sums in the tables.
part of report

// How many bookings the satellite has before this one.
spec fn place_of(bookings: [Booking], at: Int) -> Int {
  booking = bookings.get(at) else return 0
  spans_of(bookings[..at], booking.satellite).size
}

proof fn is_in_its_place(bookings: [Booking], at: Int) {
  require 0 <= at < bookings.size
  claim spans_of(bookings, bookings[at].satellite).get(place_of(bookings, at)) == bookings[at].span
}

// Dealing out a satellite's lengths among the first `count` bookings skips none and repeats none.
proof fn are_dealt_in_order(
  name: Str,
  bookings: [Booking],
  lengths: [Int],
  own: [Int],
  count: Int,
) {
  require 0 <= count <= bookings.size, lengths.size == bookings.size
  require every at, booking in bookings {
    if booking.satellite == name { own.get(place_of(bookings, at)) == lengths[at] }
  }

  spec dealt = spans_of(bookings[..count], name).size
  claim dealt <= own.size
    and range_list(0, count).filter(at => bookings[at].satellite == name).map(at => lengths[at])
      == own[..dealt]

  if count > 0 {
    are_dealt_in_order(name, bookings, lengths, own, count - 1)
    prove bookings[..count] == bookings[..count - 1] + [bookings[count - 1]]
  }
}

proof fn dealt_lengths_are_right(
  schedule: Schedule,
  by_satellite: Map<Text, List<Int>>,
  lengths: [Int],
  unit: Unit,
) {
  require lengths.size == schedule.bookings.size
  require every name, share in schedule.shares {
    by_satellite.has(name) and are_lengths(by_satellite[name], share.booked, unit)
  }

  require every at, booking in schedule.bookings {
    by_satellite[booking.satellite].get(place_of(schedule.bookings, at)) == lengths[at]
  }

  claim every at, booking in schedule.bookings {
    unit.is_near(lengths[at], booking.span.end - booking.span.start)
  } by {
    is_in_its_place(schedule.bookings, at)
  }

  claim every name, _ in schedule.shares {
    lengths_for(name, schedule.bookings, lengths) == by_satellite[name]
  } by {
    are_dealt_in_order(name, schedule.bookings, lengths, by_satellite[name], lengths.size)
  }
}

proof fn seconds_are_lengths(schedule: Schedule, seconds: [Int]) {
  require seconds == schedule.bookings.map(booking => booking.span.end - booking.span.start)
  claim every name, share in schedule.shares {
    lengths_for(name, schedule.bookings, seconds)
      == share.booked.passes.spans.map(span => span.end - span.start)
  } by {
    own = share.booked.passes.spans.map(span => span.end - span.start)
    prove every at, booking in schedule.bookings {
      if booking.satellite == name { own.get(place_of(schedule.bookings, at)) == seconds[at] }
    } by {
      is_in_its_place(schedule.bookings, at)
    }

    are_dealt_in_order(name, schedule.bookings, seconds, own, seconds.size)
  }
}
