// Days as numbers, counted from 1970, and runs of them.
import time { Date }

// Later than any date. It's the last day of a document that never expires.
pub const end_of_time = 10_000_000

// This has room for any date, and for adding a period to `end_of_time`.
pub type Day = Int where -1_000_000_000 <= it <= 1_000_000_000

// The days from `first` to `last`, including both.
pub data Span { first: Day, last: Day }

pub fn Span.has(self, day: Int) -> Bool { @first <= day <= @last }

pub fn Span.covers(self, other: Span) -> Bool { @first <= other.first and other.last <= @last }

// The agency's calendar is that of the Philippines, which is 8 hours ahead of UTC all year.
pub fn today(now: Moment) -> Date { time.date(now + 8h) }

pub fn date_of(day: Int) -> Date { Date.from_day_number(day) }

// Returns none for the last day of something that never ends.
pub fn end_date(day: Int) -> Date? {
  if day < end_of_time { date_of(day) } else { none }
}

test "the day begins at midnight in Manila" {
  before_midnight = time.parse("2027-03-01T15:59:59Z") else panic("that's a time")
  expect "{today(before_midnight)}" == "2027-03-01"
  expect "{today(before_midnight + 1s)}" == "2027-03-02"
}
