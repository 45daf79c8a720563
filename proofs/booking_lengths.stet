// Lemmas for dealing out each satellite's lengths among the bookings.
part of amounts

proof fn is_in_its_place(bookings: [Booking], at: Int) {
  require 0 <= at < bookings.size
  claim spans_of(bookings, bookings[at].satellite).get(place_of(bookings, at)) == bookings[at].span
}

// Dealing out a satellite's lengths among the first `count` bookings skips none and repeats none.
proof fn are_dealt_in_order(
  name: Str,
  bookings: [Booking],
  lengths: [Int],
  own: [Int],
  count: Int,
) {
  require 0 <= count <= bookings.size, lengths.size == bookings.size
  require every at, booking in bookings {
    if booking.satellite == name { own.get(place_of(bookings, at)) == lengths[at] }
  }

  spec dealt = spans_of(bookings[..count], name).size
  claim dealt <= own.size
    and range_list(0, count).filter(at => bookings[at].satellite == name).map(at => lengths[at])
      == own[..dealt]

  if count > 0 {
    are_dealt_in_order(name, bookings, lengths, own, count - 1)
    prove bookings[..count] == bookings[..count - 1] + [bookings[count - 1]]
  }
}

proof fn dealt_lengths_are_right(
  schedule: Schedule,
  shares: Map<Text, ShareAmounts>,
  lengths: [Int],
  unit: Unit,
) {
  require lengths.size == schedule.bookings.size
  require every name, share in schedule.shares {
    shares.has(name) and are_rounded_lengths(shares[name].booked.lengths, share.booked, unit)
  }

  require every at, booking in schedule.bookings {
    shares[booking.satellite].booked.lengths.get(place_of(schedule.bookings, at)) == lengths[at]
  }

  claim every at, booking in schedule.bookings {
    unit.is_near(lengths[at], booking.span.end - booking.span.start)
  } by {
    is_in_its_place(schedule.bookings, at)
  }

  claim every name, _ in schedule.shares {
    lengths_for(name, schedule.bookings, lengths) == shares[name].booked.lengths
  } by {
    are_dealt_in_order(name, schedule.bookings, lengths, shares[name].booked.lengths, lengths.size)
  }
}
