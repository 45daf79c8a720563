const day = 86_400

// This week starts at second 0.
const first_week = Week { first_day: 0 }

fn span(start: Int, end: Int) -> Span { Span { start, end } }

test "a pass that crosses midnight is split between the two days" {
  coverage = Coverage.of(first_week, Timeline.of([span(day - 100, day + 250)]))
  expect coverage.daily.values() == [100, 250, 0, 0, 0, 0, 0]
  expect coverage.total == 350
}

test "a pass that sets at midnight gives the next day nothing" {
  coverage = Coverage.of(first_week, Timeline.of([span(day - 100, day)]))
  expect coverage.daily.values() == [100, 0, 0, 0, 0, 0, 0]
}

test "a satellite that never sets fills every day" {
  coverage = Coverage.of(first_week, Timeline.of([first_week.span()]))
  expect coverage.daily.keys() == [0, 1, 2, 3, 4, 5, 6]
  expect coverage.daily.values() == List.filled(7, day)
  expect coverage.total == 604_800
}
