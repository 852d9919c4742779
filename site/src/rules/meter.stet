// A limit's running count, for every day of the calendar that the page shows.
import ./days { Span }
import ./itinerary { Itinerary, recorded_days }
import ./limits { Limit, every_day_or_fewer }
import ./stays { Bound }
import ./tally { Tally }

// The lowest and highest that a count can be. They're equal unless a stamp is missing.
pub data Range { lowest: Int, highest: Int }

pub fn Range.raised_to(self, other: Range) -> Range {
  Range { lowest: max(@lowest, other.lowest), highest: max(@highest, other.highest) }
}

pub type Meter {
  pub readonly limit: Limit,
  pub readonly itinerary: Itinerary,
  pub readonly calendar: Span,
  pub readonly reach: Span,  // The calendar, and the days before it that bear on the limit.
  window_starts: List<Int>,
  lowest: Tally,
  highest: Tally,
}
  claim @reach.first <= @calendar.first and @reach.last == @calendar.last
  claim @limit.rule is not :residence(_) or @reach.first <= (@limit.since else days.earliest)
  claim @window_starts.size == @calendar.size()
  claim every i, start in @window_starts {
    start == @limit.window_start(@calendar.first + i) and start >= @reach.first
  }
  claim holds_counted_days(@lowest, @limit, @itinerary, @reach, :lowest)
  claim holds_counted_days(@highest, @limit, @itinerary, @reach, :highest)

pub fn Meter.new(limit: Limit, itinerary: Itinerary, calendar: Span) -> Meter {
  claim result.limit == limit and result.itinerary == itinerary and result.calendar == calendar

  window_starts = List.filled_by(calendar.size(), i => limit.window_start(calendar.first + i))
  var reach = Span {
    first: min(window_starts.min() else calendar.first, calendar.first),
    last: calendar.last,
  }

  if limit.rule is :residence(_) {
    reach.first = min(reach.first, limit.since else days.earliest)
  }

  Meter {
    limit,
    itinerary,
    calendar,
    window_starts,
    reach,
    lowest: counted_days(limit, itinerary, reach, :lowest),
    highest: counted_days(limit, itinerary, reach, :highest),
  }
}

pub spec fn holds_counted_days(
  tally: Tally,
  limit: Limit,
  itinerary: Itinerary,
  within: Span,
  bound: Bound,
) -> Bool {
  every day in within.first..=within.last { tally.has(day) == limit.counts(itinerary, day, bound) }
}

pub fn counted_days(limit: Limit, itinerary: Itinerary, within: Span, bound: Bound) -> Tally {
  claim holds_counted_days(result, limit, itinerary, within, bound)

  counts_presence = limit.rule is :present(_)
  presence = if counts_presence { bound } else { bound.opposite() }
  recorded = recorded_days(itinerary.stays, limit.area, within, presence)
  marks = List.filled_by(within.size(), i => {
    day = within.first + i
    is_there = recorded.count(day, day) == 1 or itinerary.plan.is_in(limit.area, day, presence)
    is_there == counts_presence
  })

  Tally(within.first, marks)
}

// The days that are looked at for the count on `day`.
pub fn Meter.window(self, day: Int) -> Span {
  require @calendar.has(day)
  claim result == Span { first: @limit.window_start(day), last: day }

  Span { first: @window_starts[day - @calendar.first], last: day }
}

pub fn Meter.count(self, day: Int, bound: Bound) -> Int {
  require @calendar.has(day)
  claim result == @limit.exact_count(@itinerary, day, bound)

  // However the records overlap, a window never counts more days than it has.
  claim 0 <= result <= @window(day).size()

  @count_between(@window(day).first, day, bound)
}

pub fn Meter.count_between(self, first: Int, last: Int, bound: Bound) -> Int {
  require first >= @reach.first and last <= @reach.last
  claim result == @limit.count_between(@itinerary, first, last, bound)

  if bound is :lowest { @lowest.count(first, last) } else { @highest.count(first, last) }
}

pub fn Meter.is_counted(self, day: Int, bound: Bound) -> Bool {
  require @calendar.has(day)
  claim result == @limit.counts(@itinerary, day, bound)

  @count_between(day, day, bound) == 1
}

pub fn Meter.range(self, day: Int) -> Range {
  require @calendar.has(day)
  claim result.lowest == @limit.exact_count(@itinerary, day, :lowest)
  claim result.highest == @limit.exact_count(@itinerary, day, :highest)

  Range { lowest: @count(day, :lowest), highest: @count(day, :highest) }
}

pub fn Meter.is_over(self, day: Int, bound: Bound) -> Bool {
  require @calendar.has(day)
  claim result == @limit.is_over(@itinerary, day, bound)

  if @count(day, bound) <= @limit.most { return false }
  if @limit.rule is not :residence(_) { return true }

  // She has been there, unless she was away on every day before this absence.
  before = @limit.days_before(@window(day))
  proof every_day_or_fewer(@limit, @itinerary, before.first, before.last, bound.opposite())
  @count_between(before.first, before.last, bound.opposite()) < before.size()
}
