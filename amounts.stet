// Works out every amount of time that the tables show, in seconds or in minutes.
//
// A satellite's days and its passes are rounded together, so that they agree. Days that a pass
// joins across midnight are a group, and any other day is a group alone. The groups are rounded to
// add up to the week. Then each group's days are rounded to add up to the group, and so are its
// passes. Bookings are rounded in the same way as passes.

part proofs/amounts, proofs/booking_lengths

must only panic explicitly

import ./antenna { Booking }
import ./booking { Schedule, Share, spans_of }
import ./spans { Span, Timeline, are_apart, covers }
import ./tally { Coverage }
import ./units { Unit }
import ./weeks { Week, day_span }

// What the tables show for each day of the week, for each pass or booking, and for the whole week.
pub data Amounts { days: List<Int>, lengths: List<Int>, total: Int } where days.size == 7

// Days that passes join across midnight, or else one day alone, and the passes that fall on them.
// No pass leaves its group, so a group's days have the same seconds as its passes.
type Group { days: Run, passes: Run }

// The positions in a list from `start` up to, but not including, `end`.
type Run { start: Int, end: Int }

pub fn Amounts.of(coverage: Coverage, unit: Unit) -> Amounts {
  claim result.stand_for(coverage, unit)

  // These start as seconds, and are rounded where they stand.
  var days = List.filled_by(7, day => coverage.daily[coverage.week.first_day + day])
  var lengths = coverage.passes.spans.map(pass => Int(pass.seconds()))
  spec daily = days
  spec seconds = lengths
  proof days_add_up(coverage, days)
  proof seconds_agree(coverage, days, lengths)

  total = Int(unit.round(coverage.total))
  groups = groups_of(coverage)
  totals = group_totals(groups, days, total, unit)
  proof same_sums(groups, coverage, days, lengths)
  round_groups(edit days, edit lengths, groups, totals, unit)
  proof rounded_runs_add_up(days, daily, day_runs(groups), totals, unit, groups.size)
  proof rounded_runs_add_up(lengths, seconds, pass_runs(groups), totals, unit, groups.size)
  proof groups_agree(days, lengths, groups, coverage)
  Amounts { days, lengths, total }
}

// Returns the week's groups in order. One ends at each midnight that no pass crosses.
fn groups_of(coverage: Coverage) -> List<Group> {
  claim result == groups_between(uncrossed_midnights(coverage), coverage)
  claim are_end_to_end(day_runs(result), 7)
    and are_end_to_end(pass_runs(result), coverage.passes.spans.size)

  prove not is_crossed(coverage, 0) and passes_before(coverage, 0) == 0
  passes = coverage.passes.spans
  var groups = List<Group>(), first_day = 0, first_pass = 0
  groups.reserve(7)
  for day in 1..8 {
    spec midnights = range_list(0, day).filter(done => not is_crossed(coverage, done))

    invariant groups == groups_between(midnights, coverage)
    invariant midnights.last() == first_day and first_pass == passes_before(coverage, first_day)

    midnight = day_span(coverage.week.first_day + day).start
    pass_count = passes.partition_point(pass => pass.start < midnight)
    proof earlier_passes_come_first(passes, midnight)
    prove pass_count == passes_before(coverage, day)

    // The passes are in order, so only the last that starts before midnight can cross it.
    if pass_count > 0 and passes[pass_count - 1].end > midnight { continue }
    prove not is_crossed(coverage, day)
    groups.push(Group {
      days: Run { start: first_day, end: day },
      passes: Run { start: first_pass, end: pass_count },
    })

    (first_day, first_pass) = (day, pass_count)
  }

  proof groups_divide_the_week(groups, coverage)
  groups
}

// Shares out the week's amount among its groups.
fn group_totals(groups: [Group], daily: [Int], total: Int, unit: Unit) -> List<Int> {
  proved require daily.size == 7 and are_end_to_end(day_runs(groups), 7)
  proved require every seconds in daily { 0 <= seconds <= 86_400 }
  proved require unit.is_near(total, daily.sum())
  claim unit.are_parts(result, sums_of(daily, day_runs(groups)), total)

  proof sums_add_up(daily, day_runs(groups), groups.size)
  var totals = groups.map(group => seconds_on(daily, group.days))
  prove totals == sums_of(daily, day_runs(groups))
  unit.round_parts(edit totals, total)
  totals
}

fn seconds_on(daily: [Int], days: Run) -> Int {
  proved require 0 <= days.start <= days.end <= daily.size and daily.size == 7
  proved require every seconds in daily { 0 <= seconds <= 86_400 }
  claim result == days.items_in(daily).sum()

  daily[days.start..days.end].sum()
}

// Rounds each group's days so that they add up to its total, and its passes likewise.
fn round_groups(edit days: [Int], edit lengths: [Int], groups: [Group], totals: [Int], unit: Unit) {
  proved require can_round(days, day_runs(groups), totals, unit)
  proved require can_round(lengths, pass_runs(groups), totals, unit)
  claim are_parts_of_runs(days, old days, day_runs(groups), totals, unit)
  claim are_parts_of_runs(lengths, old lengths, pass_runs(groups), totals, unit)

  for at, group in groups {
    invariant is_rounded_up_to(at, days, old days, day_runs(groups), totals, unit)
    invariant is_rounded_up_to(at, lengths, old lengths, pass_runs(groups), totals, unit)

    unit.round_parts(edit days[group.days.start..group.days.end], totals[at])
    unit.round_parts(edit lengths[group.passes.start..group.passes.end], totals[at])
  }
}

// ## A schedule

// What the tables show for one satellite's share.
pub data ShareAmounts { booked: Amounts, unusable: Int, displaced: Int, visible: Int }

pub fn ShareAmounts.of(share: Share, unit: Unit) -> ShareAmounts {
  claim result.stand_for(share, unit)

  // `booked` is what's sold, so it keeps its nearest amount and the other two parts give way.
  booked = Amounts.of(share.booked, unit)
  visible = Int(unit.round(share.visible))
  var unsold = [share.unusable, share.displaced]
  unit.round_parts(edit unsold, visible - booked.total)
  ShareAmounts { booked, unusable: unsold[0], displaced: unsold[1], visible }
}

// What the tables show for each satellite's share, for each booking, and for all the bookings.
pub data ScheduleAmounts { shares: Map<Text, ShareAmounts>, lengths: List<Int>, total: i128 }

pub fn ScheduleAmounts.of(schedule: Schedule, unit: Unit) -> ScheduleAmounts {
  claim result.stand_for(schedule, unit)

  shares = amounts_by_satellite(schedule.shares, unit)
  lengths = booking_lengths(schedule.bookings, shares)
  proof dealt_lengths_are_right(schedule, shares, lengths, unit)
  ScheduleAmounts { shares, lengths, total: unit.round(schedule.total()) }
}

fn amounts_by_satellite(shares: Map<Text, Share>, unit: Unit) -> Map<Text, ShareAmounts> {
  claim result.size == shares.size
  claim every name, share in shares { result.has(name) and result[name].stand_for(share, unit) }

  var amounts = Map<Text, ShareAmounts>()
  amounts.reserve(shares.size)
  for name, share in shares {
    invariant every done, _ in amounts { not _rest.has(done) }
    invariant every done, own in shares {
      _rest.has(done) or (amounts.has(done) and amounts[done].stand_for(own, unit))
    }

    amounts[name] = ShareAmounts.of(share, unit)
  }

  amounts
}

// Deals out each satellite's lengths among the bookings, which are in order of time.
fn booking_lengths(bookings: [Booking], shares: Map<Text, ShareAmounts>) -> List<Int> {
  proved require every booking in bookings {
    shares.has(booking.satellite)
      and shares[booking.satellite].booked.lengths.size
        == spans_of(bookings, booking.satellite).size
  }

  claim result.size == bookings.size
  claim every at, booking in bookings {
    shares[booking.satellite].booked.lengths.get(place_of(bookings, at)) == result[at]
  }

  var lengths = List<Int>(), dealt = List.filled(shares.size, 0)
  lengths.reserve(bookings.size)
  for at, booking in bookings {
    invariant dealt.size == shares.size and every position, count in dealt {
      count == spans_of(bookings[..at], shares.key_at(position)).size
    }

    invariant lengths.size == at
    invariant every done in 0..at {
      shares[bookings[done].satellite].booked.lengths.get(place_of(bookings, done)) == lengths[done]
    }

    position = shares.position(booking.satellite) else never
    lengths.push(shares.value_at(position).booked.lengths[dealt[position]])
    dealt[position] += 1
  }

  lengths
}

// ## The terms of the claims

// Whether these are the coverage's seconds, rounded as the top of this file says.
pub spec fn Amounts.stand_for(self, coverage: Coverage, unit: Unit) -> Bool {
  @total == unit.nearest(coverage.total)
    and are_rounded_days(@days, coverage, unit)
    and are_rounded_lengths(@lengths, coverage, unit)
    and days_add_up_to_passes(@days, @lengths, coverage)
    and are_rounded_by_group(@days, @lengths, coverage, unit)
}

// Whether `visible` is the nearest amount, and the other two parts make up what isn't booked.
pub spec fn ShareAmounts.stand_for(self, share: Share, unit: Unit) -> Bool {
  @booked.stand_for(share.booked, unit)
    and @visible == unit.nearest(share.visible)
    and unit.are_parts(
      [@unusable, @displaced],
      [share.unusable, share.displaced],
      @visible - @booked.total,
    )
}

// Whether each satellite has its own share's amounts, and each booking has the length that was
// rounded together with its satellite's days.
pub spec fn ScheduleAmounts.stand_for(self, schedule: Schedule, unit: Unit) -> Bool {
  @shares.size == schedule.shares.size
    and @lengths.size == schedule.bookings.size
    and (every at, booking in schedule.bookings {
      unit.is_near(@lengths[at], booking.span.end - booking.span.start)
    })
    and every name, share in schedule.shares {
      @shares.has(name)
        and @shares[name].stand_for(share, unit)
        and lengths_for(name, schedule.bookings, @lengths) == @shares[name].booked.lengths
    }
}

// Whether the amounts stand for the seconds on each day, and add up to the week's nearest amount.
spec fn are_rounded_days(amounts: [Int], coverage: Coverage, unit: Unit) -> Bool {
  are_within_a_unit(amounts, daily_seconds(coverage), unit)
    and amounts.sum() == unit.nearest(coverage.total)
}

// Whether the amounts stand for the passes, and add up to the week's nearest amount.
spec fn are_rounded_lengths(amounts: [Int], coverage: Coverage, unit: Unit) -> Bool {
  are_within_a_unit(amounts, pass_seconds(coverage), unit)
    and amounts.sum() == unit.nearest(coverage.total)
}

// Whether the days and the passes come to the same amount up to each midnight that no pass crosses.
// So the days between two such midnights add up to their own passes.
pub spec fn days_add_up_to_passes(days: [Int], lengths: [Int], coverage: Coverage) -> Bool {
  days.size == 7 and lengths.size == coverage.passes.spans.size and every day in 0..=7 {
    is_crossed(coverage, day) or days[..day].sum() == lengths[..passes_before(coverage, day)].sum()
  }
}

// Whether each step moves no more amounts from their nearest than its sum needs: the groups in the
// week, the days in each group, and the passes in each group.
spec fn are_rounded_by_group(days: [Int], lengths: [Int], coverage: Coverage, unit: Unit) -> Bool {
  groups = groups_between(uncrossed_midnights(coverage), coverage)
  daily = daily_seconds(coverage)
  totals = sums_of(days, day_runs(groups))
  unit.are_parts(totals, sums_of(daily, day_runs(groups)), unit.nearest(coverage.total))
    and are_parts_of_runs(days, daily, day_runs(groups), totals, unit)
    and are_parts_of_runs(lengths, pass_seconds(coverage), pass_runs(groups), totals, unit)
}

// Whether the amounts in each run are its parts, rounded to add up to that run's total.
spec fn are_parts_of_runs(
  amounts: [Int],
  parts: [Int],
  runs: [Run],
  totals: [Int],
  unit: Unit,
) -> Bool {
  runs.size == totals.size and every at, run in runs {
    unit.are_parts(run.items_in(amounts), run.items_in(parts), totals[at])
  }
}

// Whether the runs divide up the parts, and each one's total is less than a unit from its seconds.
spec fn can_round(parts: [Int], runs: [Run], totals: [Int], unit: Unit) -> Bool {
  are_end_to_end(runs, parts.size)
    and (every part in parts { part >= 0 })
    and are_within_a_unit(totals, sums_of(parts, runs), unit)
}

spec fn are_within_a_unit(amounts: [Int], parts: [Int], unit: Unit) -> Bool {
  amounts.size == parts.size and every at, part in parts { unit.is_near(amounts[at], part) }
}

spec fn daily_seconds(coverage: Coverage) -> [Int] {
  range_list(0, 7).map(day => coverage.passes.count_in(day_span(coverage.week.first_day + day)))
}

spec fn pass_seconds(coverage: Coverage) -> [Int] {
  coverage.passes.spans.map(pass => pass.end - pass.start)
}

// The midnight that ends this many of the week's days.
spec fn midnight_after(coverage: Coverage, days: Int) -> Int {
  (coverage.week.first_day + days) * 86_400
}

// Whether one pass has seconds on both sides of that midnight.
spec fn is_crossed(coverage: Coverage, days: Int) -> Bool {
  any pass in coverage.passes.spans { pass.start < midnight_after(coverage, days) < pass.end }
}

spec fn passes_before(coverage: Coverage, days: Int) -> Int {
  coverage.passes.spans.count(pass => pass.start < midnight_after(coverage, days))
}

spec fn uncrossed_midnights(coverage: Coverage) -> [Int] {
  range_list(0, 8).filter(days => not is_crossed(coverage, days))
}

// The groups from each of these midnights to the next.
spec fn groups_between(midnights: [Int], coverage: Coverage) -> [Group] {
  range_list(0, midnights.size - 1).map(at => Group {
    days: Run { start: midnights[at], end: midnights[at + 1] },
    passes: Run {
      start: passes_before(coverage, midnights[at]),
      end: passes_before(coverage, midnights[at + 1]),
    },
  })
}

spec fn day_runs(groups: [Group]) -> [Run] { groups.map(group => group.days) }

spec fn pass_runs(groups: [Group]) -> [Run] { groups.map(group => group.passes) }

// Whether the runs follow one another from 0 to `size`, with no gap and no overlap.
spec fn are_end_to_end(runs: [Run], size: Int) -> Bool {
  runs.first()?.start == 0 and runs.last()?.end == size and every j, run in runs {
    0 <= run.start <= run.end <= size
      and (j == 0 or runs[j - 1].end == run.start)
      and every i in 0..j { runs[i].end <= run.start }
  }
}

spec fn Run.items_in(self, list: [Int]) -> [Int] {
  if 0 <= @start <= @end <= list.size { list[@start..@end] } else { [] }
}

spec fn sums_of(parts: [Int], runs: [Run]) -> [Int] { runs.map(run => run.items_in(parts).sum()) }

// Those of the lengths that are at the positions of the satellite's bookings.
pub spec fn lengths_for(satellite: Str, bookings: [Booking], lengths: [Int]) -> [Int] {
  range_list(0, min(bookings.size, lengths.size))
    .filter(at => bookings[at].satellite == satellite)
    .map(at => lengths[at])
}

// How many bookings the satellite has before this one.
spec fn place_of(bookings: [Booking], at: Int) -> Int {
  booking = bookings.get(at) else return 0
  spans_of(bookings[..at], booking.satellite).size
}
