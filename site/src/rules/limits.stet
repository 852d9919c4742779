// The limits that the user enters, and what their counts mean. The page has none of its own.
import time
import ./countries { Country }
import ./days { Day, Span }
import ./itinerary { Itinerary }
import ./stays { Bound }
import ./tally { days_where }

// A length is at most a century, so that every window stays within the calendar.
pub table Unit | singular: Str | in_a_century: Int {
  days         | "day"         | 36_525
  months       | "month"       | 1200
  years        | "year"        | 100
}

pub data Length { amount: Int, unit: Unit } where 1 <= amount <= unit.in_a_century

pub type DayCount = Int where 0 <= it <= 36_525

pub type Period = rolling(Length) | calendar_year | in_total

pub type Rule =
  | present(Period)
  | absent(Period)
  // Residence is broken by more than the limit's `most` days away in a row.
  | residence(goal: Length?)

pub data Limit {
  key id: Int,
  name: Text,
  area: List<Country>,
  rule: Rule,
  most: DayCount,
  since: Day? = none,
} where area.size > 0

// Whether one period of this length can hold both days. Months are counted as an age is: the time
// is up once the first day's date has come round again, or been passed in a month that's too short.
pub spec fn Length.holds(self, first: Int, last: Int) -> Bool {
  (from, to) = (time.date_of_epoch_day(first), time.date_of_epoch_day(last))
  whole_months = (to.year - from.year) * 12 + to.month - from.month - Int(to.day < from.day)
  match @unit {
    :days => last - first < @amount
    :months => whole_months < @amount
    :years => whole_months < 12 * @amount
  }
}

// The day that's this long after `day`, or before it if `direction` is -1. Months and years go by
// the calendar, and land on a month's last day if the month is too short.
fn Length.step(self, day: Int, direction: Int) -> Int {
  if @unit is :days { return day + direction * @amount }
  months = if @unit is :years { @amount * 12 } else { @amount }
  date = days.to_date(day).plus_months(direction * months) else panic("it's within a century")
  date.day_number()
}

pub fn Length.first_day(self, last: Int) -> Int {
  claim every day: Int { (result <= day) == @holds(day, last) }

  @step(last, -1) + 1
}

pub fn Length.last_day(self, first: Int) -> Int {
  claim every day: Int { (day <= result) == @holds(first, day) }

  next = @step(first, 1)

  // A year from 29 February runs to the end of the next February.
  is_cut_short = @unit is not :days and days.to_date(next).day < days.to_date(first).day
  if is_cut_short { next } else { next - 1 }
}

// A window that was too short would hide an excess, and one that was too long would invent one.
pub proof fn windows_are_as_long_as_their_names(length: Length, last: Day) {
  spec size = last + 1 - length.first_day(last)
  claim if length.unit is :days { size == length.amount }
  claim if length.unit is :months { 28 * length.amount <= size <= 31 * length.amount }
  claim if length.unit is :years { 365 * length.amount <= size <= 366 * length.amount }
}

// Whether the count on `day` takes in `earlier`, which is that day or one before it.
pub spec fn Limit.looks_back_to(self, earlier: Int, day: Int) -> Bool {
  is_in_period = match @rule {
    :present(period) | :absent(period) => match period {
      :rolling(length) => length.holds(earlier, day)
      :calendar_year => time.date_of_epoch_day(earlier).year == time.date_of_epoch_day(day).year
      :in_total => earlier >= days.earliest
    }
    :residence(_) => day - earlier <= @most
  }

  is_in_period and (@since is not some(since) or since <= earlier)
}

// The first day of the window that ends on `day`.
pub fn Limit.window_start(self, day: Int) -> Int {
  claim every earlier: time.DayNumber {
    if earlier <= day { (result <= earlier) == @looks_back_to(earlier, day) }
  }

  // No limit overlooks the day that it's counted on, once it has begun.
  claim (result <= day) == (day >= (@since else day)) or day < days.earliest

  start = match @rule {
    :present(period) | :absent(period) => match period {
      :rolling(length) => length.first_day(day)
      :calendar_year => day + 1 - days.to_date(day).day_of_year()
      :in_total => days.earliest
    }
    // More than `most` days in a row is the same as every day of a window that's one day longer.
    :residence(_) => day - @most
  }

  if @since is some(since) { max(start, since) } else { start }
}

// Whether a day counts toward the limit. She's away for the most days when she's there for fewest.
pub spec fn Limit.counts(self, itinerary: Itinerary, day: Int, bound: Bound) -> Bool {
  if @rule is :present(_) {
    itinerary.is_in(@area, day, bound)
  } else {
    not itinerary.is_in(@area, day, bound.opposite())
  }
}

pub spec fn Limit.count_between(
  self,
  itinerary: Itinerary,
  first: Int,
  last: Int,
  bound: Bound,
) -> Int {
  days_where(first, last, day => @counts(itinerary, day, bound))
}

pub spec fn Limit.exact_count(self, itinerary: Itinerary, day: Int, bound: Bound) -> Int {
  @count_between(itinerary, @window_start(day), day, bound)
}

pub proof fn every_day_or_fewer(
  limit: Limit,
  itinerary: Itinerary,
  first: Int,
  last: Int,
  bound: Bound,
) {
  decreases max(last + 1 - first, 0)

  spec count = limit.count_between(itinerary, first, last, bound)
  claim count <= max(last + 1 - first, 0)
  claim (count >= last + 1 - first)
    == every day in first..=last { limit.counts(itinerary, day, bound) }

  if first <= last { every_day_or_fewer(limit, itinerary, first, last - 1, bound) }
}

// The days from Count from that come before a window.
pub fn Limit.days_before(self, window: Span) -> Span {
  Span { first: @since else days.earliest, last: window.first - 1 }
}

// Whether the limit has begun before `day`. Residence takes a day there, on or after Count from.
// With `:lowest` it certainly has, and with `:highest` it may have.
pub spec fn Limit.begins_before(self, itinerary: Itinerary, day: Int, bound: Bound) -> Bool {
  @rule is not :residence(_)
    or any earlier in (@since else days.earliest)..day { itinerary.is_in(@area, earlier, bound) }
}

// Whether the limit is exceeded, or residence is broken, on `day`. An absence only breaks residence
// if she was there before it.
pub spec fn Limit.is_over(self, itinerary: Itinerary, day: Int, bound: Bound) -> Bool {
  @exact_count(itinerary, day, bound) > @most
    and @begins_before(itinerary, @window_start(day), bound)
}
