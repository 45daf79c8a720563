fn week_of(text: Str) -> Week? { Week.starting(Date.parse(text) else panic("that's a date")) }

test "a week runs from midnight UTC to midnight seven days later" {
  expect week_of("2027-01-04")?.span() == Span { start: 1_799_020_800, end: 1_799_625_600 }
  expect week_of("1969-12-31")?.span() == Span { start: -86_400, end: 518_400 }
}

test "a week ends on a day that has a date" {
  expect week_of("0000-01-01") is not none
  expect week_of("9999-12-24") is not none
  expect week_of("9999-12-25") is none
}

// The midnights are from `date -u -d DATE +%s`, so they share nothing with std's calendar.
test "a week starts at its midnight on either side of a leap day or a new year" {
  (date, midnight) = each(
    ("1900-03-01", -2_203_891_200),
    ("2000-02-29", 951_782_400),
    ("2026-12-31", 1_798_675_200),
    ("2027-01-01", 1_798_761_600),
    ("2028-02-29", 1_835_395_200),
    ("2028-03-01", 1_835_481_600),
    ("2100-03-01", 4_107_542_400),
  )
  expect week_of(date)?.span() == Span { start: midnight, end: midnight + 604_800 }
}
