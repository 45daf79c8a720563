// Rounds the parts to the nearest minute of their sum.
fn minutes_of(take parts: List<Int>) -> List<Int> {
  total = Unit.minutes.round(parts.sum())
  Unit.minutes.round_parts(edit parts, total)
  parts
}

test "half a minute goes up" {
  expect [0, 29, 30, 89, 90, 604_800].map(seconds => Unit.minutes.round(seconds))
    == [0, 0, 1, 1, 2, 10_080]
}

test "seconds are left as they are" {
  expect Unit.seconds.round(89) == 89
  var parts = [90, 0, 29]
  Unit.seconds.round_parts(edit parts, 119)
  expect parts == [90, 0, 29]
}

test "parts get their nearest minutes if those add up" {
  expect minutes_of([200, 300]) == [3, 5]
  expect minutes_of([29, 30, 0, 60]) == [0, 1, 0, 1]
  expect minutes_of([]) == []
}

test "otherwise the most seconds left over go up, and among equals the earlier" {
  expect minutes_of([90, 90]) == [2, 1]
  expect minutes_of([40, 35, 45]) == [1, 0, 1]
  expect minutes_of([80, 25, 620]) == [1, 1, 10]
  expect minutes_of([20, 20, 20, 20, 20]) == [1, 1, 0, 0, 0]
}

test "a whole number of minutes never goes up, though a single second may" {
  expect minutes_of([0, 60] + List.filled(30, 1)) == [0, 1, 1] + List.filled(29, 0)
}

test "any parts add up, with as few as possible off their nearest minute" (lengths: List<u16>) {
  parts = lengths.map(length => Int(length))
  minutes = minutes_of(parts)
  nearest = parts.map(part => (part + 30) / 60)
  expect minutes.size == parts.size and minutes.sum() == (parts.sum() + 30) / 60

  var moved = 0
  for at, part in parts {
    expect (minutes[at] * 60 - part).abs() < 60
    if minutes[at] != nearest[at] { moved += 1 }
  }

  expect moved == (minutes.sum() - nearest.sum()).abs()
}
