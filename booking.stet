// Books a week's merged passes on one antenna.

pub module

part proofs/booking

must be proved
must only panic explicitly

import ./antenna { Antenna, Booking, Turnaround, are_near, is_usable, is_within, take_turns }
import ./spans { Span, Timeline, are_apart, covers }
import ./tally { Coverage }

// A satellite's place in the queue for the antenna. 1 goes first.
pub type Priority = Int where it >= 1

// Who has the antenna when, and what that comes to for each satellite.
pub type Schedule {
  pub readonly bookings: List<Booking>,  // In order of time.
  pub readonly shares: Map<Text, Share>,
}
  claim every booking in @bookings {
    @shares.has(booking.satellite)
      and is_within(booking.span, @shares[booking.satellite].booked.week.span())
  }

  // **A satellite's totals are those of its own bookings.** Its Coverage says that they add up.
  claim every satellite, share in @shares {
    share.booked.passes.spans == spans_of(@bookings, satellite)
  }

// What became of one satellite's visible seconds.
pub type Share {
  pub readonly booked: Coverage,  // Its bookings, with their daily and weekly totals.
  pub readonly unusable: Int,     // The seconds of its short passes.
  pub readonly displaced: Int,    // Its other seconds that aren't booked.
  pub readonly visible: Int,
}
  // **No second is lost, or is both booked and unusable.**
  claim @booked.total + @unusable + @displaced == @visible
  claim @unusable >= 0 and @displaced >= 0

pub data Unlisted { satellite: Text }

pub Unlisted is Shown {
  fn text(self) -> Text { "the satellite {@satellite} has no priority" }
}

// A merged pass that's waiting for the antenna.
type Request { priority: Priority, satellite: Str, pass: Span }

// Books the merged passes that `tally` returned: by priority, then by start, then by name. Each
// gets all its stretches of at least `minimum` seconds that the earlier ones left. It fails with
// the first satellite by name that has no priority, even if none of its seconds count.
pub fn book(
  coverages: Map<Text, Coverage>,
  priorities: Map<Text, Priority>,
  minimum: Int,
  turnaround: Turnaround,
) -> Schedule fails Unlisted {
  claim succeeds == every satellite, _ in coverages { priorities.has(satellite) }

  // **The antenna serves one satellite at a time, and always has its whole turnaround.**
  claim if succeeds { take_turns(result.bookings, turnaround) }

  // **Only visible seconds are sold, and never too few to use.**
  claim if succeeds { are_usable(result.bookings, coverages, minimum) }

  // **A pass only gives way to one that's ahead of it.**
  claim if succeeds {
    are_fair(result.bookings, coverages, priorities, minimum, turnaround)
  }

  // **No usable time goes unsold.**
  claim if succeeds {
    leave_no_room(result.bookings, coverages, minimum, turnaround)
  }

  claim if succeeds { are_shares_of(result.shares, coverages, minimum) }

  if coverages.keys().filter(name => not priorities.has(name)).min() is some(satellite) {
    fail Unlisted { satellite }
  }

  bookings = serve(queue(coverages, priorities), minimum, turnaround)
  proof fair_leaves_no_room(bookings, coverages, priorities, minimum, turnaround)
  Schedule { shares: share_out(coverages, bookings, minimum), bookings }
}

// **A satellite's bookings never depend on the passes of one with a larger priority number.** Take
// two weeks that differ only in satellites whose number is above `last`. Each booking of the other
// satellites in one week is in the other too.
pub proof fn later_passes_change_nothing(
  week: Map<Text, Coverage>,
  other_week: Map<Text, Coverage>,
  priorities: Map<Text, Priority>,
  minimum: Int,
  turnaround: Turnaround,
  last: Priority,
) {
  require agree_up_to(week, other_week, priorities, last)
  claim if book(week, priorities, minimum, turnaround) returns one
      and book(other_week, priorities, minimum, turnaround) returns other {
    every booking in one.bookings {
      priorities[booking.satellite] > last or other.bookings.has(booking)
    }
  }

  if book(week, priorities, minimum, turnaround) returns one
      and book(other_week, priorities, minimum, turnaround) returns other {
    all_are_in_both(
      Outcome { coverages: week, bookings: one.bookings },
      Outcome { coverages: other_week, bookings: other.bookings },
      Terms { priorities, minimum, turnaround, last },
    )
  }
}

// Returns every merged pass, in the order that they're booked.
fn queue(coverages: Map<Text, Coverage>, priorities: Map<Text, Priority>) -> List<Request> {
  proved require every satellite, _ in coverages { priorities.has(satellite) }
  claim every request in result { is_request(request, coverages, priorities) }
  claim every satellite, coverage in coverages {
    every pass in coverage.passes.spans {
      any request in result { request.satellite == satellite and request.pass == pass }
    }
  }

  claim is_queue(result)

  var requests = List<Request>()
  for satellite, coverage in coverages {
    invariant every request in requests {
      is_request(request, coverages, priorities) and not _rest.has(request.satellite)
    }

    invariant every name, done in coverages {
      _rest.has(name) or every pass in done.passes.spans {
        any request in requests { request.satellite == name and request.pass == pass }
      }
    }

    invariant are_distinct(requests)

    priority = priorities[satellite]
    requests.append(coverage.passes.spans.map(pass => Request { priority, satellite, pass }))
  }

  requests.sort_by(request => (request.priority, request.pass.start, request.satellite))
  requests
}

// Offers the antenna to each request in turn, and returns the bookings in order of time.
fn serve(requests: [Request], minimum: Int, turnaround: Turnaround) -> List<Booking> {
  proved require is_queue(requests)
  claim take_turns(result, turnaround)
  claim every booking in result {
    is_usable(booking.span, booking.pass, minimum)
      and any request in requests { request.is_for(booking) }
  }

  claim every at, request in requests {
    every span: Span {
      if is_usable(span, request.pass, minimum) {
        any booking in result { settles(booking, requests, at, span, turnaround) }
      }
    }
  }

  var antenna = Antenna.new(minimum, turnaround)
  for at, request in requests {
    invariant every booking: Booking {
      if antenna.has(booking) {
        is_usable(booking.span, booking.pass, minimum)
          and any done in 0..at { requests[done].is_for(booking) }
      }
    }

    invariant every done in 0..at {
      every span: Span {
        if is_usable(span, requests[done].pass, minimum) {
          any booking: Booking {
            antenna.has(booking) and settles(booking, requests, done, span, turnaround)
          }
        }
      }
    }

    antenna.offer(request.satellite, request.pass)
  }

  antenna.bookings()
}

fn share_out(
  coverages: Map<Text, Coverage>,
  bookings: [Booking],
  minimum: Int,
) -> Map<Text, Share> {
  proved require take_turns(bookings, 0) and are_usable(bookings, coverages, minimum)
  claim are_shares_of(result, coverages, minimum)
  claim every satellite, share in result {
    share.booked.passes.spans == spans_of(bookings, satellite)
  }

  groups = bookings.group_by(booking => booking.satellite)
  var shares = Map<Text, Share>()
  for satellite, coverage in coverages {
    invariant every name: Text {
      shares.has(name) == (coverages.has(name) and not _rest.has(name))
    }

    invariant every name, share in shares {
      share.is_of(coverages[name], minimum)
        and share.booked.passes.spans == spans_of(bookings, name)
    }

    own = groups.get(satellite) else []
    prove own.map(booking => booking.span) == spans_of(bookings, satellite)
    proof own_bookings_are_apart(bookings, coverages, satellite, minimum)
    shares[satellite] = Share.of(coverage, own.map(booking => booking.span), minimum)
  }

  shares
}

fn Share.of(coverage: Coverage, bookings: [Span], minimum: Int) -> Share {
  proved require are_apart(bookings)
  proved require every span in bookings {
    any pass in coverage.passes.spans { is_usable(span, pass, minimum) }
  }

  claim result.is_of(coverage, minimum) and result.booked.passes.spans == bookings

  proof bookings_fit_usable_passes(bookings, coverage, minimum)
  booked = Coverage.of(coverage.week, Timeline.of_apart(bookings))
  unusable = Int(coverage.short_passes(minimum).sum(pass => pass.seconds()))
  displaced = coverage.total - unusable - booked.total
  Share { booked, unusable, displaced, visible: coverage.total }
}

// Returns the seconds of all the bookings.
pub fn Schedule.total(self) -> i128 { @bookings.sum(booking => booking.span.seconds()) }

// ## The terms of the claims

// Whether each booking is a long enough part of one of its satellite's merged passes.
pub spec fn are_usable(bookings: [Booking], coverages: Map<Text, Coverage>, minimum: Int) -> Bool {
  every booking in bookings {
    coverages.has(booking.satellite)
      and coverages[booking.satellite].passes.spans.has(booking.pass)
      and is_usable(booking.span, booking.pass, minimum)
  }
}

// Whether each long enough part of a merged pass is either in one of its satellite's bookings, or
// is blocked by the booking of a pass that goes first.
pub spec fn are_fair(
  bookings: [Booking],
  coverages: Map<Text, Coverage>,
  priorities: Map<Text, Priority>,
  minimum: Int,
  turnaround: Int,
) -> Bool {
  every satellite, coverage in coverages {
    every pass in coverage.passes.spans {
      every span: Span {
        if is_usable(span, pass, minimum) {
          any booking in bookings {
            booking.serves(satellite, span)
              or (booking.blocks(satellite, span, turnaround)
                and goes_first(booking, satellite, pass, priorities))
          }
        }
      }
    }
  }
}

// Whether the booking's pass is ahead of this one: by priority, then by start, then by name.
pub spec fn goes_first(
  booking: Booking,
  satellite: Str,
  pass: Span,
  priorities: Map<Text, Priority>,
) -> Bool {
  ahead = priorities.get(booking.satellite) else return false
  behind = priorities.get(satellite) else return false
  if ahead != behind { return ahead < behind }
  if booking.pass.start != pass.start { return booking.pass.start < pass.start }
  booking.satellite < satellite
}

// Whether a satellite could have no further booking, in any seconds that count for it.
pub spec fn leave_no_room(
  bookings: [Booking],
  coverages: Map<Text, Coverage>,
  minimum: Int,
  turnaround: Int,
) -> Bool {
  every satellite, coverage in coverages {
    every span: Span {
      if span.end - span.start >= max(minimum, 1) and coverage.passes.has_all(span) {
        any booking in bookings {
          are_near(booking.span, span, if booking.satellite == satellite { 0 } else { turnaround })
        }
      }
    }
  }
}

// Whether the satellites with a priority of `last` or less are the same, with the same passes.
pub spec fn agree_up_to(
  a: Map<Text, Coverage>,
  b: Map<Text, Coverage>,
  priorities: Map<Text, Priority>,
  last: Int,
) -> Bool {
  every satellite, priority in priorities {
    priority > last or a.get(satellite)?.passes.spans == b.get(satellite)?.passes.spans
  }
}

// Whether there's a share for each satellite and no other, which divides up its coverage.
pub spec fn are_shares_of(
  shares: Map<Text, Share>,
  coverages: Map<Text, Coverage>,
  minimum: Int,
) -> Bool {
  (every name: Text { shares.has(name) == coverages.has(name) })
    and every name, share in shares { share.is_of(coverages[name], minimum) }
}

pub spec fn Share.is_of(self, coverage: Coverage, minimum: Int) -> Bool {
  @booked.week == coverage.week
    and @visible == coverage.total
    and @unusable == short_seconds(coverage.passes.spans, minimum)
}

pub spec fn short_seconds(passes: [Span], minimum: Int) -> Int {
  passes.filter(pass => pass.end - pass.start < minimum).sum(pass => pass.seconds())
}

pub spec fn spans_of(bookings: [Booking], satellite: Str) -> [Span] {
  bookings.filter(booking => booking.satellite == satellite).map(booking => booking.span)
}
