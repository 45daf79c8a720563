// The amounts in minutes, for passes in the week that starts at second 0.
fn minutes_of(passes: [(Int, Int)]) -> Amounts {
  timeline = Timeline.of(passes.map(((start, end)) => Span { start, end }))
  Amounts.of(Coverage.of(Week { first_day: 0 }, timeline), :minutes)
}

const day = 86_400

test "a week with no passes is all zeros" {
  expect minutes_of([]) == Amounts { days: [0, 0, 0, 0, 0, 0, 0], lengths: [], total: 0 }
}

test "among equal groups the earlier goes up, and so does its pass" {
  expect minutes_of([(0, 90), (2 * day - 45, 2 * day + 45)])
    == Amounts { days: [2, 1, 0, 0, 0, 0, 0], lengths: [2, 1], total: 3 }
}

test "a pass that starts or ends at midnight joins nothing, and one second past it does" {
  // Together the first two days have more seconds than the third.
  expect minutes_of([(day - 20, day), (day + 100, day + 119), (2 * day, 2 * day + 25)]).days
    == [0, 0, 1, 0, 0, 0, 0]
  expect minutes_of([(100, 120), (day, day + 19), (2 * day, 2 * day + 25)]).days
    == [0, 0, 1, 0, 0, 0, 0]
  expect minutes_of([(day - 20, day + 1), (day + 100, day + 118), (2 * day, 2 * day + 25)]).days
    == [1, 0, 0, 0, 0, 0, 0]
}

test "several passes can join a chain of days" {
  passes = [(day - 10, day + 5), (2 * day - 10, 2 * day + 5), (4 * day, 4 * day + 25)]
  expect minutes_of(passes) == Amounts { days: [0, 1, 0, 0, 0, 0, 0], lengths: [1, 0, 0], total: 1 }
}
