// Days and weeks, as spans of Unix seconds. Each day runs from one midnight UTC to the next.

pub module

import time { Date, DayNumber }
import ./spans { Span }

const seconds_per_day = 24 * 60 * 60

// Dates stop with the year 9999, and the midnight that ends a week needs one.
pub type FirstDay = DayNumber where it <= 2_932_889

// Seven days in a row. Days are numbered from 1970-01-01, which is 0.
pub data Week { first_day: FirstDay }

// Returns the week that starts on this date, or none if it would end after the year 9999.
pub fn Week.starting(date: Date) -> Week? {
  claim (result is none) == (date.year == 9999 and date.month == 12 and date.day > 24)

  // **A week begins at its date's midnight.**
  claim if result is some(week) {
    Moment.from_seconds(week.span().start) == date.start_of_day()
  }

  // **Nobody is billed for another week's dates.**
  claim if result is some(week) {
    every other: Date {
      week.span().has(other.start_of_day().seconds()) == (0 <= time.days_between(date, other) < 7)
    }
  }

  Week { first_day: try FirstDay.of(date.day_number()) }
}

// **Billing week after week loses no second, and counts none twice.**
pub proof fn weeks_meet(date: Date, next_date: Date) {
  require time.days_between(date, next_date) == 7
  claim if Week.starting(date) is some(week) and Week.starting(next_date) is some(next) {
    week.span().end == next.span().start
  }
}

pub fn Week.last_day(self) -> DayNumber { @first_day + 6 }

pub fn Week.span(self) -> Span {
  claim result.start == @first_day * 86_400 and result.end == result.start + 604_800

  Span { start: day_span(@first_day).start, end: day_span(@last_day()).end }
}

pub fn day_span(day: DayNumber) -> Span {
  claim every second: Int { result.has(second) == (second.floor_div(86_400) == day) }

  midnight = day * seconds_per_day
  Span { start: midnight, end: midnight + seconds_per_day }
}
