// Books a week's merged passes on one antenna.

pub module

must be proved
must only panic explicitly

import ./antenna { Antenna, Booking, Turnaround }
import ./spans { Span, Timeline }
import ./tally { Coverage }

// A satellite's place in the queue for the antenna. 1 goes first.
pub type Priority = Int where it >= 1

// Who has the antenna when, and what that comes to for each satellite.
pub type Schedule {
  pub readonly bookings: List<Booking>,  // In order of time.
  pub readonly shares: Map<Text, Share>,
}

// What became of one satellite's visible seconds.
pub type Share {
  pub readonly booked: Coverage,  // Its bookings, with their daily and weekly totals.
  pub readonly unusable: Int,     // The seconds of its short passes.
  pub readonly displaced: Int,    // Its other seconds that aren't booked.
  pub readonly visible: Int,
}

pub data Unlisted { satellite: Text }

pub Unlisted is Shown {
  fn text(self) -> Text { "the satellite {@satellite} has no priority" }
}

// A merged pass that's waiting for the antenna.
type Request { priority: Priority, satellite: Str, pass: Span }

// Books the merged passes that `tally` returned: by priority, then by start, then by name. Each
// gets all its stretches of at least `minimum` seconds that the earlier ones left. It fails with
// the first satellite by name that has no priority, even if none of its seconds count.
pub fn book(
  coverages: Map<Text, Coverage>,
  priorities: Map<Text, Priority>,
  minimum: Int,
  turnaround: Turnaround,
) -> Schedule fails Unlisted {
  if coverages.keys().filter(name => not priorities.has(name)).min() is some(satellite) {
    fail Unlisted { satellite }
  }

  var antenna = Antenna.new(minimum, turnaround)
  for request in queue(coverages, priorities) { antenna.offer(request.satellite, request.pass) }
  bookings = antenna.bookings()
  Schedule { shares: share_out(coverages, bookings, minimum), bookings }
}

// Returns every merged pass, in the order that they're booked.
fn queue(coverages: Map<Text, Coverage>, priorities: Map<Text, Priority>) -> List<Request> {
  proved require every satellite, _ in coverages { priorities.has(satellite) }

  var requests = List<Request>()
  for satellite, coverage in coverages {
    priority = priorities[satellite]
    for pass in coverage.passes.spans { requests.push(Request { priority, satellite, pass }) }
  }

  requests.sort_by(request => (request.priority, request.pass.start, request.satellite))
  requests
}

fn share_out(
  coverages: Map<Text, Coverage>,
  bookings: [Booking],
  minimum: Int,
) -> Map<Text, Share> {
  groups = bookings.group_by(booking => booking.satellite)
  var shares = Map<Text, Share>()
  for satellite, coverage in coverages {
    own = groups.get(satellite) else []
    shares[satellite] = Share.of(coverage, own.map(booking => booking.span), minimum)
  }

  shares
}

fn Share.of(coverage: Coverage, bookings: [Span], minimum: Int) -> Share {
  booked = Coverage.of(coverage.week, Timeline.of(bookings))
  unusable = Int(coverage.short_passes(minimum).sum(pass => pass.seconds()))
  displaced = coverage.total - unusable - booked.total
  Share { booked, unusable, displaced, visible: coverage.total }
}

// Returns the seconds of all the bookings.
pub fn Schedule.total(self) -> i128 { @bookings.sum(booking => booking.span.seconds()) }
