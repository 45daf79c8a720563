// What the proofs know of the queue, and lemmas about one satellite's bookings.
part of booking

// Whether the request is for one of the merged passes, at its satellite's priority.
spec fn is_request(
  request: Request,
  coverages: Map<Text, Coverage>,
  priorities: Map<Text, Priority>,
) -> Bool {
  coverages.has(request.satellite)
    and coverages[request.satellite].passes.spans.has(request.pass)
    and priorities.get(request.satellite) == request.priority
}

spec fn Request.is_for(self, booking: Booking) -> Bool {
  @satellite == booking.satellite and @pass == booking.pass
}

// Whether no pass is requested twice.
spec fn are_distinct(requests: [Request]) -> Bool {
  every j in 0..requests.size {
    every i in 0..j {
      requests[i].satellite != requests[j].satellite or requests[i].pass != requests[j].pass
    }
  }
}

spec fn is_queue(requests: [Request]) -> Bool {
  every j in 0..requests.size {
    every i in 0..j { requests[i].is_ahead_of(requests[j]) }
  }
}

spec fn Request.is_ahead_of(self, other: Request) -> Bool {
  if @satellite == other.satellite { return @pass.end < other.pass.start }
  if @priority != other.priority { return @priority < other.priority }
  if @pass.start != other.pass.start { return @pass.start < other.pass.start }
  @satellite < other.satellite
}

// Whether the booking gives the span to the request at `at`, or blocks it for an earlier request.
spec fn settles(
  booking: Booking,
  requests: [Request],
  at: Int,
  span: Span,
  turnaround: Int,
) -> Bool {
  request = requests.get(at) else return false
  booking.serves(request.satellite, span)
    or (booking.blocks(request.satellite, span, turnaround)
      and any earlier in 0..at { requests[earlier].is_for(booking) })
}

proof fn own_bookings_are_apart(
  bookings: [Booking],
  coverages: Map<Text, Coverage>,
  satellite: Str,
  minimum: Int,
) {
  require take_turns(bookings, 0),
    are_usable(bookings, coverages, minimum),
    coverages.has(satellite)
  claim are_apart(spans_of(bookings, satellite))
  claim every span in spans_of(bookings, satellite) {
    any pass in coverages[satellite].passes.spans { is_usable(span, pass, minimum) }
  }
}

// No second is both booked and in a short pass, so the two together are at most what's visible.
proof fn bookings_fit_usable_passes(bookings: [Span], coverage: Coverage, minimum: Int) {
  require are_apart(bookings)
  require every span in bookings {
    any pass in coverage.passes.spans { is_usable(span, pass, minimum) }
  }

  claim bookings.sum(span => span.seconds()) + short_seconds(coverage.passes.spans, minimum)
    <= coverage.total

  week = coverage.week.span()
  short = coverage.passes.spans.filter(pass => pass.end - pass.start < minimum)
  spans.lengths_count_seconds(bookings, week.start, week.end)
  spans.lengths_count_seconds(short, week.start, week.end)
  prove every second: Int { not (covers(bookings, second) and covers(short, second)) }
  prove every second: Int {
    if covers(bookings, second) or covers(short, second) { coverage.passes.has(second) }
  }

  seconds = range_list(week.start, week.end)
  prove seconds.count(second => covers(bookings, second))
      + seconds.count(second => covers(short, second))
    <= seconds.count(second => coverage.passes.has(second))
}

// A run of visible seconds is in one merged pass, since the second after each isn't visible.
proof fn is_in_one_pass(passes: Timeline, span: Span) {
  require span.start < span.end, passes.has_all(span)
  claim any pass in passes.spans { is_within(span, pass) }

  prove every pass in passes.spans { not passes.has(pass.end) }
}

proof fn fair_leaves_no_room(
  bookings: [Booking],
  coverages: Map<Text, Coverage>,
  priorities: Map<Text, Priority>,
  minimum: Int,
  turnaround: Int,
) {
  require are_fair(bookings, coverages, priorities, minimum, turnaround)
  claim leave_no_room(bookings, coverages, minimum, turnaround)

  prove every _, coverage in coverages {
    every span: Span {
      if span.start < span.end and coverage.passes.has_all(span) {
        any pass in coverage.passes.spans { is_within(span, pass) }
      }
    }
  } by {
    is_in_one_pass(coverage.passes, span)
  }
}

// ## The claims on `book` leave only one answer

spec data Terms { priorities: Map<Text, Priority>, minimum: Int, turnaround: Int, last: Int }
spec data Outcome { coverages: Map<Text, Coverage>, bookings: List<Booking> }

spec fn Outcome.keeps(self, terms: Terms) -> Bool {
  terms.turnaround >= 0
    and take_turns(@bookings, terms.turnaround)
    and are_usable(@bookings, @coverages, terms.minimum)
    and are_fair(@bookings, @coverages, terms.priorities, terms.minimum, terms.turnaround)
}

spec fn is_ahead(a: Booking, b: Booking, terms: Terms) -> Bool {
  goes_first(a, b.satellite, b.pass, terms.priorities)
}

spec fn Outcome.count_ahead(self, booking: Booking, terms: Terms) -> Int {
  @bookings.count(other => is_ahead(other, booking, terms))
}

// Whether the other outcome has each of this one's bookings that's ahead of `booking`.
spec fn Outcome.shares_earlier(self, other: Outcome, booking: Booking, terms: Terms) -> Bool {
  every earlier in @bookings {
    if is_ahead(earlier, booking, terms) { other.bookings.has(earlier) }
  }
}

proof fn all_are_in_both(one: Outcome, other: Outcome, terms: Terms) {
  require one.keeps(terms), other.keeps(terms)
  require agree_up_to(one.coverages, other.coverages, terms.priorities, terms.last)
  claim every booking in one.bookings {
    if terms.priorities.get(booking.satellite) is some(priority) and priority <= terms.last {
      other.bookings.has(booking)
    }
  } by {
    is_in_both(booking, one, other, terms)
  }
}

// The induction is on how many bookings are ahead of this one.
proof fn is_in_both(booking: Booking, one: Outcome, other: Outcome, terms: Terms) {
  require one.keeps(terms), other.keeps(terms), one.bookings.has(booking)
  require agree_up_to(one.coverages, other.coverages, terms.priorities, terms.last)
  require terms.priorities.get(booking.satellite) is some(priority) and priority <= terms.last
  decreases one.count_ahead(booking, terms) + other.count_ahead(booking, terms)
  claim other.bookings.has(booking)

  prove every earlier in one.bookings {
    if is_ahead(earlier, booking, terms) { other.bookings.has(earlier) }
  } by {
    fewer_are_ahead(one, earlier, booking, terms)
    fewer_are_ahead(other, earlier, booking, terms)
    is_in_both(earlier, one, other, terms)
  }

  prove every earlier in other.bookings {
    if is_ahead(earlier, booking, terms) { one.bookings.has(earlier) }
  } by {
    fewer_are_ahead(one, earlier, booking, terms)
    fewer_are_ahead(other, earlier, booking, terms)
    is_in_both(earlier, other, one, terms)
  }

  is_served_in_both(booking, one, other, terms)
  if other.bookings.first_where(it => it.serves(booking.satellite, booking.span)) is some(twin) {
    prove twin.pass == booking.pass
    is_served_in_both(twin, other, one, terms)
    prove twin == booking
  }
}

proof fn fewer_are_ahead(outcome: Outcome, earlier: Booking, booking: Booking, terms: Terms) {
  require is_ahead(earlier, booking, terms)
  claim outcome.count_ahead(earlier, terms) + (if outcome.bookings.has(earlier) { 1 } else { 0 })
    <= outcome.count_ahead(booking, terms)
}

// What would block the booking in the other outcome would have blocked it in this one.
proof fn is_served_in_both(booking: Booking, one: Outcome, other: Outcome, terms: Terms) {
  require one.keeps(terms), other.keeps(terms), one.bookings.has(booking)
  require other.coverages.has(booking.satellite)
  require other.coverages[booking.satellite].passes.spans.has(booking.pass)
  require other.shares_earlier(one, booking, terms)
  claim any twin in other.bookings { twin.serves(booking.satellite, booking.span) }

  prove every earlier in one.bookings {
    not earlier.blocks(booking.satellite, booking.span, terms.turnaround)
  }
}
