// The book counts in whole days, so that its rules are plain arithmetic.
import time

// A count of days from 1 January 1970.
pub type Day = Int

// A run of days, with both of its ends included.
pub data Span { first: Day, last: Day }

pub fn Span.has(self, day: Day) -> Bool { @first <= day <= @last }

pub fn Span.length(self) -> Int { @last - @first + 1 }

pub fn Span.is_empty(self) -> Bool { @first > @last }

pub fn Span.within(self, other: Span) -> Span {
  Span { first: max(@first, other.first), last: min(@last, other.last) }
}

pub fn earliest(one: Day?, other: Day?) -> Day? {
  first = one else return other
  min(first, other else first)
}

// A date outside these years is a slip of the keyboard. They run from 1970 to 2199.
pub const believable = Span { first: 0, last: 84_005 }

pub fn date_of(day: Day) -> time.Date { time.Date.from_day_number(day) }

expect "{date_of(believable.last)}" == "2199-12-31"
