const day = 86_400

// This week starts at second 0.
const first_week = Week { first_day: 0 }

fn span(start: Int, end: Int) -> Span { Span { start, end } }

test "a pass that crosses midnight is split between the two days" {
  coverage = Coverage.of(first_week, Timeline.of([span(day - 100, day + 250)]))
  expect coverage.daily.values() == [100, 250, 0, 0, 0, 0, 0]
  expect coverage.total == 350
}

test "a pass that sets at midnight gives the next day nothing" {
  coverage = Coverage.of(first_week, Timeline.of([span(day - 100, day)]))
  expect coverage.daily.values() == [100, 0, 0, 0, 0, 0, 0]
}

test "a satellite that never sets fills every day" {
  coverage = Coverage.of(first_week, Timeline.of([first_week.span()]))
  expect coverage.daily.keys() == [0, 1, 2, 3, 4, 5, 6]
  expect coverage.daily.values() == List.filled(7, day)
  expect coverage.total == 604_800
}

fn pass_of(satellite: Str, rise: Int, set: Int) -> Pass {
  Pass { satellite, span: span(rise, set) }
}

fn coverage_of(satellite: Str, passes: [Pass], outages: [Span] = []) -> Coverage {
  tally(first_week, passes, outages).get(satellite) else panic("it has a pass")
}

test "a satellite's overlapping passes count once, and another's count for that one" {
  passes = [pass_of("a", 50, 200), pass_of("b", 0, 70), pass_of("a", 0, 100), pass_of("a", 0, 100)]
  expect coverage_of("a", passes).passes.spans == [span(0, 200)]
  expect coverage_of("a", passes).total == 200
  expect coverage_of("b", passes).total == 70
}

test "passes are cut to the week" {
  passes = [pass_of("a", -100, 30), pass_of("a", 7 * day - 5, 7 * day + 100)]
  expect coverage_of("a", passes).daily.values() == [30, 0, 0, 0, 0, 0, 5]
  expect coverage_of("a", [pass_of("a", Int.min_value(), Int.max_value())]).total == 7 * day
}

test "an outage splits a pass, unless it's empty" {
  outages = [span(40, 60), span(10, 10), span(30, 50), span(90, Int.max_value())]
  expect coverage_of("a", [pass_of("a", 0, 100)], outages).passes.spans
    == [span(0, 30), span(60, 90)]
}

test "a satellite with nothing left is still listed" {
  passes = [pass_of("early", -9, 0), pass_of("blocked", 5, 9), pass_of("empty", 20, 20)]
  coverages = tally(first_week, passes, [span(5, 9)])
  expect coverages.map((name, coverage) => "{name} {coverage.total}")
    == ["early 0", "blocked 0", "empty 0"]
  expect tally(first_week, [], [span(5, 9)]).is_empty()
}

test "a pass is short only if it's under the minimum" {
  coverage = coverage_of("a", [pass_of("a", 0, 59), pass_of("a", 100, 160)])
  expect coverage.short_passes(60) == [span(0, 59)]
  expect coverage.short_passes(0).is_empty()
}

test "a pass is judged once it's cut and merged, and midnight doesn't shorten it" {
  passes = [
    pass_of("a", -500, 10),
    pass_of("a", 100, 140),
    pass_of("a", 140, 180),
    pass_of("a", 1000, 1200),
    pass_of("a", day - 40, day + 40),
  ]

  expect coverage_of("a", passes, [span(1020, 1100)]).short_passes(60)
    == [span(0, 10), span(1000, 1020)]
}

// A time within two seconds of a midnight, from the day before the week to the day after it.
data Edge { midnight: Midnight, offset: Offset }
type Midnight = Int where -1 <= it <= 8
type Offset = Int where -2 <= it <= 2
type Satellite = aqua | terra

fn span_between(week: Week, a: Edge, b: Edge) -> Span {
  times = [a, b].map(edge => (week.first_day + edge.midnight) * day + edge.offset)
  span(min(times[0], times[1]), max(times[0], times[1]))
}

// The model asks about single seconds. A generated span can't start or end between a day's third
// second and its last but two, so the third stands for all of those.
fn model_day(midnight: Int, satellite: Str, passes: [Pass], outages: [Span]) -> Int {
  var seconds = 0
  for (offset, weight) in [(0, 1), (1, 1), (2, day - 4), (day - 2, 1), (day - 1, 1)] {
    second = midnight + offset
    is_up = passes.any(p => p.satellite == satellite and p.span.start <= second < p.span.end)
    is_down = outages.any(outage => outage.start <= second < outage.end)
    if is_up and not is_down { seconds += weight }
  }

  seconds
}

test "the totals match the model" (
  week: Week,
  rows: List<(Satellite, Edge, Edge)>,
  stops: List<(Edge, Edge)>,
) {
  passes = rows.map(((name, a, b)) => Pass { satellite: name.name, span: span_between(week, a, b) })
  outages = stops.map(((a, b)) => span_between(week, a, b))
  coverages = tally(week, passes, outages)
  expect Set.of(coverages.keys()) == Set.of(passes.map(pass => pass.satellite))

  for satellite, coverage in coverages {
    daily =
      List.filled_by(7, i => model_day((week.first_day + i) * day, satellite, passes, outages))
    expect coverage.daily.values() == daily
    expect coverage.total == daily.sum()
    expect coverage.passes.spans.sum(pass => pass.end - pass.start) == daily.sum()
  }
}
