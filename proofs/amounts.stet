// Lemmas for the sums of days, passes and groups.
part of amounts

proof fn days_add_up(coverage: Coverage, daily: [Int]) {
  require daily.size == 7
  require every day, seconds in daily { seconds == coverage.daily[coverage.week.first_day + day] }
  claim daily == daily_seconds(coverage)
  claim daily.sum() == coverage.total
  claim every seconds in daily { 0 <= seconds <= 86_400 }

  first_days_add_up(coverage.passes, coverage.week, daily)
}

proof fn first_days_add_up(seconds: Timeline, week: Week, daily: [Int]) {
  require daily.size <= 7
  require every day, count in daily { count == seconds.count_in(day_span(week.first_day + day)) }
  claim daily.sum() == range_list(week.span().start, week.span().start + daily.size * 86_400)
    .count(second => seconds.has(second))

  if daily.size > 0 { first_days_add_up(seconds, week, daily[..daily.size - 1]) }
}

proof fn seconds_agree(coverage: Coverage, daily: [Int], seconds: [Int]) {
  require daily == daily_seconds(coverage), seconds == pass_seconds(coverage)
  claim days_add_up_to_passes(daily, seconds, coverage)

  prove every day in 0..=7 {
    is_crossed(coverage, day) or daily[..day].sum() == seconds[..passes_before(coverage, day)].sum()
  } by {
    if not is_crossed(coverage, day) {
      midnight = midnight_after(coverage, day)
      first_days_add_up(coverage.passes, coverage.week, daily[..day])
      first_passes_add_up(coverage.passes.spans, coverage.week.span().start, midnight)
    }
  }
}

// The passes that start before a second which none crosses have all the seconds before it.
proof fn first_passes_add_up(passes: [Span], start: Int, end: Int) {
  require are_apart(passes), start <= end
  require every pass in passes { start <= pass.start and not (pass.start < end < pass.end) }

  spec count = passes.count(pass => pass.start < end)
  claim passes.map(pass => pass.end - pass.start)[..count].sum()
    == range_list(start, end).count(second => covers(passes, second))

  earlier_passes_come_first(passes, end)
  spans.lengths_count_seconds(passes[..count], start, end)
}

proof fn earlier_passes_come_first(passes: [Span], second: Int) {
  require are_apart(passes)
  claim every at, pass in passes {
    (pass.start < second) == (at < passes.count(other => other.start < second))
  }

  if passes.size > 0 { earlier_passes_come_first(passes[..passes.size - 1], second) }
}

proof fn groups_divide_the_week(groups: [Group], coverage: Coverage) {
  require groups == groups_between(uncrossed_midnights(coverage), coverage)
  claim are_end_to_end(day_runs(groups), 7)
    and are_end_to_end(pass_runs(groups), coverage.passes.spans.size)

  prove not is_crossed(coverage, 0) and not is_crossed(coverage, 7)
  prove passes_before(coverage, 0) == 0 and passes_before(coverage, 7) == coverage.passes.spans.size

  midnights = uncrossed_midnights(coverage)
  prove midnights.first() == 0 and midnights.last() == 7
  prove every j in 0..midnights.size {
    every i in 0..=j { 0 <= midnights[i] <= midnights[j] <= 7 }
  }

  counts = midnights.map(day => passes_before(coverage, day))
  prove every j in 0..counts.size {
    every i in 0..=j { counts[i] <= counts[j] }
  }

  runs_between_are_end_to_end(day_runs(groups), midnights, 7)
  runs_between_are_end_to_end(pass_runs(groups), counts, coverage.passes.spans.size)
}

proof fn runs_between_are_end_to_end(runs: [Run], bounds: [Int], size: Int) {
  require runs.size > 0, bounds.size == runs.size + 1, bounds.first() == 0, bounds.last() == size
  require every j in 0..bounds.size {
    every i in 0..=j { bounds[i] <= bounds[j] }
  }

  require every at, run in runs { run.start == bounds[at] and run.end == bounds[at + 1] }
  claim are_end_to_end(runs, size)
}

proof fn sums_add_up(parts: [Int], runs: [Run], count: Int) {
  require are_end_to_end(runs, parts.size), 0 < count <= runs.size
  claim sums_of(parts, runs)[..count].sum() == parts[..runs[count - 1].end].sum()

  if count > 1 { sums_add_up(parts, runs, count - 1) }
}

proof fn same_sums(groups: [Group], coverage: Coverage, daily: [Int], seconds: [Int]) {
  require groups == groups_between(uncrossed_midnights(coverage), coverage)
  require are_end_to_end(day_runs(groups), daily.size),
    are_end_to_end(pass_runs(groups), seconds.size)
  require days_add_up_to_passes(daily, seconds, coverage)
  claim sums_of(daily, day_runs(groups)) == sums_of(seconds, pass_runs(groups))

  prove every group in groups {
    daily[..group.days.start].sum() == seconds[..group.passes.start].sum()
      and daily[..group.days.end].sum() == seconds[..group.passes.end].sum()
  }
}

// Whether the first `count` runs have been rounded, and the others are still in seconds.
spec fn is_rounded_up_to(
  count: Int,
  amounts: [Int],
  parts: [Int],
  runs: [Run],
  totals: [Int],
  unit: Unit,
) -> Bool {
  runs.size == totals.size and every at, run in runs {
    if at < count {
      unit.are_parts(run.items_in(amounts), run.items_in(parts), totals[at])
    } else {
      run.items_in(amounts) == run.items_in(parts)
    }
  }
}

proof fn rounded_runs_add_up(
  amounts: [Int],
  parts: [Int],
  runs: [Run],
  totals: [Int],
  unit: Unit,
  count: Int,
) {
  require are_end_to_end(runs, parts.size), amounts.size == parts.size, 0 < count <= runs.size
  require are_parts_of_runs(amounts, parts, runs, totals, unit)
  claim sums_of(amounts, runs) == totals
  claim every at in 0..runs[count - 1].end { unit.is_near(amounts[at], parts[at]) }
  claim every at in 0..count { amounts[..runs[at].end].sum() == totals[..at + 1].sum() }

  if count > 1 {
    rounded_runs_add_up(amounts, parts, runs, totals, unit, count - 1)
  }
}

// Each midnight that no pass crosses starts the week or ends a group.
proof fn groups_agree(days: [Int], lengths: [Int], groups: [Group], coverage: Coverage) {
  require groups == groups_between(uncrossed_midnights(coverage), coverage)
  require days.size == 7, lengths.size == coverage.passes.spans.size
  require are_end_to_end(day_runs(groups), 7), are_end_to_end(pass_runs(groups), lengths.size)
  require every group in groups {
    days[..group.days.end].sum() == lengths[..group.passes.end].sum()
  }

  claim days_add_up_to_passes(days, lengths, coverage)

  midnights = uncrossed_midnights(coverage)
  prove every at, day in midnights {
    days[..day].sum() == lengths[..passes_before(coverage, day)].sum()
  } by {
    if at > 0 { prove groups[at - 1].days.end == day } else { prove groups[0].days.start == day }
  }

  prove every day in 0..=7 { is_crossed(coverage, day) or midnights.has(day) }
}
