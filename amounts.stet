// Works out every amount of time that the tables show, in seconds or in minutes.
//
// A satellite's days and its passes are rounded together, so that they agree. Days that a pass
// joins across midnight are a group, and any other day is a group alone. The groups are rounded to
// add up to the week. Then each group's days are rounded to add up to the group, and so are its
// passes. Bookings are rounded in the same way as passes.

part proofs/amounts, proofs/booking_lengths

must only panic explicitly

import ./antenna { Booking }
import ./booking { Schedule, Share, spans_of }
import ./spans { Span, Timeline, are_apart, covers }
import ./tally { Coverage }
import ./units { Unit }
import ./weeks { Week, day_span }

// What the tables show for each day of the week, for each pass or booking, and for the whole week.
pub data Amounts { days: List<Int>, lengths: List<Int>, total: Int } where days.size == 7

pub fn Amounts.of(coverage: Coverage, unit: Unit) -> Amounts {
  claim result.total == unit.nearest(coverage.total)
  claim are_rounded_days(result.days, coverage, unit)
    and are_rounded_lengths(result.lengths, coverage, unit)
  claim days_add_up_to_passes(result.days, result.lengths, coverage)
  claim unit is :seconds or are_rounded_by_group(result.days, result.lengths, coverage, unit)

  daily = List.filled_by(7, day => coverage.daily[coverage.week.first_day + day])
  seconds = coverage.passes.spans.map(pass => Int(pass.seconds()))
  total = Int(unit.round(coverage.total))
  proof days_add_up(coverage, daily)
  proof seconds_agree(coverage, daily, seconds)

  // Seconds need no rounding, so they're spared the search for groups.
  if unit is :seconds { return Amounts { days: daily, lengths: seconds, total } }

  (day_edges, pass_edges) = edges_of(coverage)
  group_seconds = group_sums(daily, day_edges)
  groups = unit.round_parts(group_seconds, total)
  proof same_sums(daily, day_edges, seconds, pass_edges)
  days = round_groups(daily, day_edges, groups, unit)
  lengths = round_groups(seconds, pass_edges, groups, unit)
  Amounts { days, lengths, total }
}

// Returns how many days, and how many passes, come before each midnight that no pass crosses. So
// each group's days, or its passes, are those from one edge to the next.
fn edges_of(coverage: Coverage) -> (List<Int>, List<Int>) {
  claim result.0 == uncrossed_midnights(coverage)
  claim result.1 == result.0.map(day => passes_before(coverage, day))
  claim are_edges(result.0, 7) and are_edges(result.1, coverage.passes.spans.size)

  passes = coverage.passes.spans
  var day_edges = List<Int>(), pass_edges = List<Int>()
  for day in 0..8 {
    invariant day_edges == range_list(0, day).filter(done => not is_crossed(coverage, done))
    invariant pass_edges == day_edges.map(done => passes_before(coverage, done))

    midnight = day_span(coverage.week.first_day + day).start
    if passes.any(pass => pass.start < midnight < pass.end) { continue }
    day_edges.push(day)
    pass_edges.push(passes.count(pass => pass.start < midnight))
  }

  proof midnights_are_edges(coverage, day_edges, pass_edges)
  (day_edges, pass_edges)
}

fn group_sums(daily: [Int], edges: [Int]) -> List<Int> {
  proved require daily.size == 7 and are_edges(edges, 7)
  proved require every seconds in daily { 0 <= seconds <= 86_400 }
  claim result == sums_between(daily, edges)
  claim result.sum() == daily.sum() and every seconds in result { seconds >= 0 }

  proof sums_add_up(daily, edges, edges.size - 1)
  List.filled_by(edges.size - 1, at => daily[edges[at]..edges[at + 1]].sum())
}

// Rounds the parts between each edge and the next, so that they add up to that group's total.
fn round_groups(parts: [Int], edges: [Int], totals: [Int], unit: Unit) -> List<Int> {
  proved require every part in parts { part >= 0 }
  proved require are_edges(edges, parts.size) and edges.size == totals.size + 1
  proved require every at, total in totals { unit.is_near(total, group_of(parts, edges, at).sum()) }
  claim are_within_a_unit(result, parts, unit)
    and are_parts_of_groups(result, parts, edges, totals, unit)
  claim every at, edge in edges { result[..edge].sum() == totals[..at].sum() }

  var amounts = List<Int>()
  for at, total in totals {
    invariant amounts.size == edges[at] and are_within_a_unit(amounts, parts[..edges[at]], unit)

    // Each group so far adds up to its own total.
    invariant every done in 0..at {
      unit.are_parts(group_of(amounts, edges, done), group_of(parts, edges, done), totals[done])
    }

    amounts.append(unit.round_parts(parts[edges[at]..edges[at + 1]], total))
  }

  amounts
}

// ## A schedule

// What the tables show for one satellite's share.
pub data ShareAmounts { booked: Amounts, unusable: Int, displaced: Int, visible: Int }

pub fn ShareAmounts.of(share: Share, unit: Unit) -> ShareAmounts {
  claim result.booked == Amounts.of(share.booked, unit)
  claim result.visible == unit.nearest(share.visible)
  claim unit.are_parts(
    [result.unusable, result.displaced],
    [share.unusable, share.displaced],
    result.visible - result.booked.total,
  )

  // `booked` is what's sold, so it keeps its nearest amount and the other two parts give way.
  booked = Amounts.of(share.booked, unit)
  visible = Int(unit.round(share.visible))
  unsold = unit.round_parts([share.unusable, share.displaced], visible - booked.total)
  ShareAmounts { booked, unusable: unsold[0], displaced: unsold[1], visible }
}

// What the tables show for each satellite's share, for each booking, and for all the bookings.
pub data ScheduleAmounts { shares: Map<Text, ShareAmounts>, lengths: List<Int>, total: i128 }

pub fn ScheduleAmounts.of(schedule: Schedule, unit: Unit) -> ScheduleAmounts {
  claim result.shares.size == schedule.shares.size
  claim every name, share in schedule.shares {
    result.shares.get(name) == ShareAmounts.of(share, unit)
  }

  claim result.lengths.size == schedule.bookings.size
  claim every at, booking in schedule.bookings {
    unit.is_near(result.lengths[at], booking.span.end - booking.span.start)
  }

  // A booking's length is the one that was rounded together with its satellite's days.
  claim every name, share in schedule.shares {
    lengths_for(name, schedule.bookings, result.lengths) == Amounts.of(share.booked, unit).lengths
  }

  shares = amounts_by_satellite(schedule.shares, unit)
  lengths = booking_lengths(schedule.bookings, shares)
  proof dealt_lengths_are_right(schedule, shares, lengths, unit)
  ScheduleAmounts { shares, lengths, total: unit.round(schedule.total()) }
}

fn amounts_by_satellite(shares: Map<Text, Share>, unit: Unit) -> Map<Text, ShareAmounts> {
  claim result.size == shares.size
  claim every name, share in shares { result.get(name) == ShareAmounts.of(share, unit) }

  var amounts = Map<Text, ShareAmounts>()
  amounts.reserve(shares.size)
  for name, share in shares {
    invariant amounts.size + _rest.size() == shares.size
    invariant every done, _ in amounts { not _rest.has(done) }
    invariant every done, own in shares {
      _rest.has(done) or amounts.get(done) == ShareAmounts.of(own, unit)
    }

    amounts[name] = ShareAmounts.of(share, unit)
  }

  amounts
}

// Deals out each satellite's lengths among the bookings, which are in order of time.
fn booking_lengths(bookings: [Booking], shares: Map<Text, ShareAmounts>) -> List<Int> {
  proved require every booking in bookings {
    shares.has(booking.satellite)
      and shares[booking.satellite].booked.lengths.size
        == spans_of(bookings, booking.satellite).size
  }

  claim result.size == bookings.size
  claim every at, booking in bookings {
    shares[booking.satellite].booked.lengths.get(place_of(bookings, at)) == result[at]
  }

  var lengths = List<Int>(), dealt = Map<Str, Int>()
  for at, booking in bookings {
    invariant every name: Text {
      (dealt.get(name) else 0) == spans_of(bookings[..at], name).size
    }

    invariant lengths.size == at
    invariant every done in 0..at {
      shares[bookings[done].satellite].booked.lengths.get(place_of(bookings, done)) == lengths[done]
    }

    proof is_in_its_place(bookings, at)
    edit count = dealt.get_or_insert(booking.satellite, 0)
    prove count == place_of(bookings, at)
    lengths.push(shares[booking.satellite].booked.lengths[count])
    count += 1
  }

  lengths
}

// ## The terms of the claims

// Whether the amounts stand for the seconds on each day, and add up to the week's nearest amount.
pub spec fn are_rounded_days(amounts: [Int], coverage: Coverage, unit: Unit) -> Bool {
  are_within_a_unit(amounts, daily_seconds(coverage), unit)
    and amounts.sum() == unit.nearest(coverage.total)
}

// Whether the amounts stand for the passes, and add up to the week's nearest amount.
pub spec fn are_rounded_lengths(amounts: [Int], coverage: Coverage, unit: Unit) -> Bool {
  are_within_a_unit(amounts, pass_seconds(coverage), unit)
    and amounts.sum() == unit.nearest(coverage.total)
}

// Whether the days and the passes come to the same amount up to each midnight that no pass crosses.
// So the days between two such midnights add up to their own passes.
pub spec fn days_add_up_to_passes(days: [Int], lengths: [Int], coverage: Coverage) -> Bool {
  days.size == 7 and lengths.size == coverage.passes.spans.size and every day in 0..=7 {
    is_crossed(coverage, day) or days[..day].sum() == lengths[..passes_before(coverage, day)].sum()
  }
}

// Whether each step moves no more amounts from their nearest than its sum needs: the groups in the
// week, the days in each group, and the passes in each group.
spec fn are_rounded_by_group(days: [Int], lengths: [Int], coverage: Coverage, unit: Unit) -> Bool {
  day_edges = uncrossed_midnights(coverage)
  pass_edges = day_edges.map(day => passes_before(coverage, day))
  daily = daily_seconds(coverage)
  groups = sums_between(days, day_edges)
  unit.are_parts(groups, sums_between(daily, day_edges), unit.nearest(coverage.total))
    and are_parts_of_groups(days, daily, day_edges, groups, unit)
    and are_parts_of_groups(lengths, pass_seconds(coverage), pass_edges, groups, unit)
}

spec fn are_parts_of_groups(
  amounts: [Int],
  parts: [Int],
  edges: [Int],
  totals: [Int],
  unit: Unit,
) -> Bool {
  every at, total in totals {
    unit.are_parts(group_of(amounts, edges, at), group_of(parts, edges, at), total)
  }
}

spec fn are_within_a_unit(amounts: [Int], parts: [Int], unit: Unit) -> Bool {
  amounts.size == parts.size and every at, part in parts { unit.is_near(amounts[at], part) }
}

spec fn daily_seconds(coverage: Coverage) -> [Int] {
  range_list(0, 7).map(day => coverage.passes.count_in(day_span(coverage.week.first_day + day)))
}

spec fn pass_seconds(coverage: Coverage) -> [Int] {
  coverage.passes.spans.map(pass => pass.end - pass.start)
}

// The midnight that ends this many of the week's days.
spec fn midnight_after(coverage: Coverage, days: Int) -> Int {
  (coverage.week.first_day + days) * 86_400
}

// Whether one pass has seconds on both sides of that midnight.
spec fn is_crossed(coverage: Coverage, days: Int) -> Bool {
  any pass in coverage.passes.spans { pass.start < midnight_after(coverage, days) < pass.end }
}

spec fn passes_before(coverage: Coverage, days: Int) -> Int {
  coverage.passes.spans.count(pass => pass.start < midnight_after(coverage, days))
}

spec fn uncrossed_midnights(coverage: Coverage) -> [Int] {
  range_list(0, 8).filter(days => not is_crossed(coverage, days))
}

// Whether the edges rise from 0 to `size`.
spec fn are_edges(edges: [Int], size: Int) -> Bool {
  edges.first() == 0 and edges.last() == size and every j in 0..edges.size {
    0 <= edges[j] <= size and every i in 0..j { edges[i] <= edges[j] }
  }
}

// The parts from the edge at this position to the next.
spec fn group_of(parts: [Int], edges: [Int], at: Int) -> [Int] {
  if 0 <= at < edges.size - 1 and 0 <= edges[at] <= edges[at + 1] <= parts.size {
    parts[edges[at]..edges[at + 1]]
  } else {
    []
  }
}

spec fn sums_between(parts: [Int], edges: [Int]) -> [Int] {
  range_list(0, edges.size - 1).map(at => group_of(parts, edges, at).sum())
}

// Those of the lengths that are at the positions of the satellite's bookings.
pub spec fn lengths_for(satellite: Str, bookings: [Booking], lengths: [Int]) -> [Int] {
  range_list(0, min(bookings.size, lengths.size))
    .filter(at => bookings[at].satellite == satellite)
    .map(at => lengths[at])
}

// How many bookings the satellite has before this one.
spec fn place_of(bookings: [Booking], at: Int) -> Int {
  booking = bookings.get(at) else return 0
  spans_of(bookings[..at], booking.satellite).size
}
