// Totals the seconds that satellites were in view of a station.
import maps
import time { DayNumber }
import ./spans { Span, Timeline }
import ./weeks { Week, day_span }

// What one satellite's week comes to.
pub type Coverage {
  pub readonly week: Week,
  pub readonly passes: Timeline,            // The merged passes, in order.
  pub readonly daily: Map<DayNumber, Int>,  // The visible seconds on each of the week's days.
  pub readonly total: Int,                  // The visible seconds in the whole week.
}
  // **The totals agree.**
  claim @total == @passes.spans.sum(pass => pass.seconds())
  claim @total == maps.sum(@daily, seconds => seconds)

  // **No second is counted twice.**
  claim @total == @passes.count_in(@week.span())

  // **Each second counts on the day that it falls in.**
  claim every day: DayNumber { @daily.has(day) == (0 <= day - @week.first_day < 7) }
  claim every day, seconds in @daily { seconds == @passes.count_in(day_span(day)) }

// Totals merged passes that have already been cut to the week.
fn Coverage.of(week: Week, take passes: Timeline) -> Coverage {
  proved require every pass in passes.spans {
    week.span().start <= pass.start and pass.end <= week.span().end
  }

  claim result.week == week and result.passes == passes

  var daily = Map<DayNumber, Int>()
  for day in week.first_day..week.last_day() + 1 {
    invariant every other: DayNumber { daily.has(other) == (week.first_day <= other < day) }
    invariant every done, seconds in daily { seconds == passes.count_in(day_span(done)) }
    invariant maps.sum(daily, seconds => seconds)
      == passes.count_in(Span { start: week.span().start, end: day * 86_400 })

    daily[day] = Int(passes.seconds_in(day_span(day)))
  }

  proof spans.lengths_count_seconds(passes.spans, week.span().start, week.span().end)
  Coverage { week, passes, total: Int(maps.sum(daily, seconds => seconds)), daily }
}
