fn week_of(text: Str) -> Week? { Week.starting(Date.parse(text) else panic("that's a date")) }

test "a week runs from midnight UTC to midnight seven days later" {
  expect week_of("2027-01-04")?.span() == Span { start: 1_799_020_800, end: 1_799_625_600 }
  expect week_of("1969-12-31")?.span() == Span { start: -86_400, end: 518_400 }
}

test "a week ends on a day that has a date" {
  expect week_of("0000-01-01") is not none
  expect week_of("9999-12-24") is not none
  expect week_of("9999-12-25") is none
}
