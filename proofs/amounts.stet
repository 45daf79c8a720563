// Lemmas for the sums of days, passes and groups.
part of amounts

proof fn days_add_up(coverage: Coverage, daily: [Int]) {
  require daily.size == 7
  require every day, seconds in daily { seconds == coverage.daily[coverage.week.first_day + day] }
  claim daily == daily_seconds(coverage)
  claim daily.sum() == coverage.total
  claim every seconds in daily { 0 <= seconds <= 86_400 }

  first_days_add_up(coverage.passes, coverage.week, daily)
}

proof fn first_days_add_up(seconds: Timeline, week: Week, daily: [Int]) {
  require daily.size <= 7
  require every day, count in daily { count == seconds.count_in(day_span(week.first_day + day)) }
  claim daily.sum() == range_list(week.span().start, week.span().start + daily.size * 86_400)
    .count(second => seconds.has(second))

  if daily.size > 0 { first_days_add_up(seconds, week, daily[..daily.size - 1]) }
}

proof fn seconds_agree(coverage: Coverage, daily: [Int], seconds: [Int]) {
  require daily == daily_seconds(coverage), seconds == pass_seconds(coverage)
  claim days_add_up_to_passes(daily, seconds, coverage)

  prove every day in 0..=7 {
    is_crossed(coverage, day) or daily[..day].sum() == seconds[..passes_before(coverage, day)].sum()
  } by {
    if not is_crossed(coverage, day) {
      midnight = midnight_after(coverage, day)
      first_days_add_up(coverage.passes, coverage.week, daily[..day])
      first_passes_add_up(coverage.passes.spans, coverage.week.span().start, midnight)
    }
  }
}

// The passes that start before a second which none crosses have all the seconds before it.
proof fn first_passes_add_up(passes: [Span], start: Int, end: Int) {
  require are_apart(passes), start <= end
  require every pass in passes { start <= pass.start and not (pass.start < end < pass.end) }

  spec count = passes.count(pass => pass.start < end)
  claim passes.map(pass => pass.end - pass.start)[..count].sum()
    == range_list(start, end).count(second => covers(passes, second))

  earlier_passes_come_first(passes, end)
  spans.lengths_count_seconds(passes[..count], start, end)
}

proof fn earlier_passes_come_first(passes: [Span], second: Int) {
  require are_apart(passes)
  claim every at, pass in passes {
    (pass.start < second) == (at < passes.count(other => other.start < second))
  }

  if passes.size > 0 { earlier_passes_come_first(passes[..passes.size - 1], second) }
}

proof fn midnights_are_edges(coverage: Coverage, day_edges: [Int], pass_edges: [Int]) {
  require day_edges == uncrossed_midnights(coverage)
  require pass_edges == day_edges.map(day => passes_before(coverage, day))
  claim are_edges(day_edges, 7) and are_edges(pass_edges, coverage.passes.spans.size)

  prove not is_crossed(coverage, 0) and not is_crossed(coverage, 7)
  prove passes_before(coverage, 0) == 0 and passes_before(coverage, 7) == coverage.passes.spans.size
  prove are_edges(day_edges, 7)
}

proof fn sums_add_up(parts: [Int], edges: [Int], count: Int) {
  require are_edges(edges, parts.size), 0 <= count < edges.size
  claim sums_between(parts, edges)[..count].sum() == parts[..edges[count]].sum()

  if count > 0 { sums_add_up(parts, edges, count - 1) }
}

proof fn same_sums(days: [Int], day_edges: [Int], passes: [Int], pass_edges: [Int]) {
  require are_edges(day_edges, days.size), are_edges(pass_edges, passes.size)
  require day_edges.size == pass_edges.size
  require every at, edge in day_edges { days[..edge].sum() == passes[..pass_edges[at]].sum() }
  claim every at in 0..day_edges.size - 1 {
    group_of(days, day_edges, at).sum() == group_of(passes, pass_edges, at).sum()
  }
}
