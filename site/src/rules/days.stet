// A day is a whole number, counted from 1 January 1970. No clock or time zone comes into a count.
import time

// The days that can be entered, which are those of the years 1900 to 2199. Anything else is a slip
// of the keys, such as the year 202.
pub type Day = Int where earliest <= it <= latest

pub const earliest = -25_567
pub const latest = 84_005

// The days from `first` to `last`, with both included. It's empty if `last` is the earlier.
pub data Span { first: Int, last: Int }

pub fn Span.has(self, day: Int) -> Bool { @first <= day <= @last }

pub fn Span.size(self) -> Int { max(@last - @first + 1, 0) }

pub fn Span.overlap(self, other: Span) -> Span {
  claim every day: Int { result.has(day) == (@has(day) and other.has(day)) }

  Span { first: max(@first, other.first), last: min(@last, other.last) }
}

pub fn to_date(day: Int) -> time.Date { time.Date.from_day_number(day) }

pub fn from_date(date: time.Date) -> Day? { Day.of(date.day_number()) }

pub fn whole_year(year: Int) -> Span {
  Span {
    first: time.Date { year, month: 1, day: 1 }.day_number(),
    last: time.Date { year, month: 12, day: 31 }.day_number(),
  }
}

expect whole_year(2024).size() == 366 and whole_year(2100).size() == 365
expect Day.of(whole_year(1900).first) is not none and Day.of(whole_year(1899).last) is none
expect Day.of(whole_year(2199).last) is not none and Day.of(whole_year(2200).first) is none
