// Totals the seconds that satellites were in view of a station.

pub module

must be proved
must only panic explicitly

import maps
import time { DayNumber }
import ./spans { Span, Timeline, covers }
import ./weeks { Week, day_span }

// A pass as it was predicted or logged. The satellite rises at the start of `span`, and sets at its
// end.
pub data Pass { satellite: Text, span: Span }

// What one satellite's week comes to.
pub type Coverage {
  pub readonly week: Week,
  pub readonly passes: Timeline,            // The merged passes, in order.
  pub readonly daily: Map<DayNumber, Int>,  // The visible seconds on each of the week's days.
  pub readonly total: Int,                  // The visible seconds in the whole week.
}
  // **The totals agree.**
  claim @total == @passes.spans.sum(pass => pass.seconds())
  claim @total == maps.sum(@daily, seconds => seconds)

  // **No second is outside the week.**
  claim every pass in @passes.spans {
    @week.span().start <= pass.start and pass.end <= @week.span().end
  }

  // **No second is counted twice.**
  claim @total == @passes.count_in(@week.span())

  // **Each second counts on the day that it falls in.**
  claim every day: DayNumber { @daily.has(day) == (0 <= day - @week.first_day < 7) }
  claim every day, seconds in @daily { seconds == @passes.count_in(day_span(day)) }

// Whether any of the satellite's passes has that second.
pub spec fn is_in_view(passes: [Pass], satellite: Str, second: Int) -> Bool {
  any pass in passes { pass.satellite == satellite and pass.span.has(second) }
}

// Returns the coverage of each satellite that `passes` names, even if none of its seconds count.
// The passes and the outages may overlap, and may come in any order.
pub fn tally(week: Week, passes: [Pass], outages: [Span]) -> Map<Text, Coverage> {
  claim every name: Text {
    result.has(name) == any pass in passes { pass.satellite == name }
  }

  claim every _, coverage in result { coverage.week == week }

  // **No second is lost or made up.**
  claim every satellite, coverage in result {
    every second: Int {
      coverage.passes.has(second)
        == (is_in_view(passes, satellite, second)
          and week.span().has(second)
          and not covers(outages, second))
    }
  }

  // **Nobody is sold time when the antenna is down.**
  claim every _, coverage in result {
    every pass in coverage.passes.spans {
      every outage in outages { min(pass.end, outage.end) <= max(pass.start, outage.start) }
    }
  }

  // Keeping only what's in here both cuts a pass to the week and removes the outages from it.
  in_service = Timeline.of(outages).gaps_in(week.span())

  groups = passes.group_by(pass => pass.satellite)
  var coverages = Map<Text, Coverage>()
  for satellite, own in groups {
    invariant every name: Text {
      coverages.has(name) == (groups.has(name) and not _rest.has(name))
    }

    invariant every name, coverage in coverages {
      coverage.week == week and every second: Int {
        coverage.passes.has(second) == (is_in_view(passes, name, second) and in_service.has(second))
      }
    }

    visible = merge(own).intersection(in_service)
    prove every second: Int {
      is_in_view(passes, satellite, second) == any pass in own { pass.span.has(second) }
    }

    prove every pass in visible.spans { visible.has(pass.start) and visible.has(pass.end - 1) }
    coverages[satellite] = Coverage.of(week, visible)
  }

  prove every _, coverage in coverages {
    every pass in coverage.passes.spans {
      every outage in outages { min(pass.end, outage.end) <= max(pass.start, outage.start) }
    }
  } by {
    spans.none_overlap(coverage.passes.spans, outages)
  }

  coverages
}

// Merges one satellite's passes.
fn merge(passes: [Pass]) -> Timeline {
  claim every second: Int {
    result.has(second) == any pass in passes { pass.span.has(second) }
  }

  Timeline.of(passes.map(pass => pass.span))
}

// Totals merged passes that have already been cut to the week.
internal fn Coverage.of(week: Week, take passes: Timeline) -> Coverage {
  proved require every pass in passes.spans {
    week.span().start <= pass.start and pass.end <= week.span().end
  }

  claim result.week == week and result.passes == passes

  var daily = Map<DayNumber, Int>()
  for day in week.first_day..week.last_day() + 1 {
    invariant every other: DayNumber { daily.has(other) == (week.first_day <= other < day) }
    invariant every done, seconds in daily { seconds == passes.count_in(day_span(done)) }
    invariant maps.sum(daily, seconds => seconds)
      == passes.count_in(Span { start: week.span().start, end: day * 86_400 })

    daily[day] = Int(passes.seconds_in(day_span(day)))
  }

  proof spans.lengths_count_seconds(passes.spans, week.span().start, week.span().end)
  Coverage { week, passes, total: Int(maps.sum(daily, seconds => seconds)), daily }
}

// Whether a merged pass is too short to use. One of exactly `minimum` seconds is usable.
pub fn is_short(pass: Span, minimum: Int) -> Bool {
  claim result == (pass.end - pass.start < minimum)

  pass.seconds() < minimum
}

// Returns the merged passes that are shorter than `minimum` seconds. They still count in the
// totals.
pub fn Coverage.short_passes(self, minimum: Int) -> List<Span> {
  claim result == @passes.spans.filter(pass => pass.end - pass.start < minimum)

  // **Nobody is turned away from a usable stretch.** Within `minimum` seconds of a short pass's
  // rise, there's a second that doesn't count.
  claim every pass in result {
    pass.end < pass.start + minimum and not @passes.has(pass.end)
  }

  @passes.spans.filter(pass => is_short(pass, minimum))
}
