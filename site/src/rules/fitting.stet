// Tries a trip against the limits. Every meter here measures the itinerary without that trip.
import ./days { Span }
import ./itinerary { Itinerary }
import ./limits { every_day_or_fewer }
import ./meter { Meter, counted_days, holds_counted_days }
import ./plan { Trip }
import ./stays { Bound }
import ./tally { Tally }

part fitting_proofs

// A trip exceeds a limit on a day when the count is over and the trip has a share in that: the day
// is one of its own and counts, or it has raised that day's count. So it's blamed for a later trip
// that it pushes over, but not for an excess that it has nothing to do with, or for a day before
// today.
pub spec fn exceeds(meter: Meter, trip: Trip, day: Int, bound: Bound) -> Bool {
  require meter.calendar.first <= day <= meter.calendar.last

  (limit, without, planned) = (meter.limit, meter.itinerary, meter.itinerary.with_trip(trip))
  is_own_day = day <= trip.last and limit.counts(planned, day, bound)
  is_raised = any side: Bound {
    limit.exact_count(planned, day, side) > limit.exact_count(without, day, side)
  }

  day >= max(trip.first, without.plan.today)
    and limit.is_over(planned, day, bound)
    and (is_own_day or is_raised)
}

// A trip only fits if it does however the missing stamps turn out.
pub spec fn fits(meters: [Meter], trip: Trip) -> Bool {
  every meter in meters {
    every day in meter.calendar.first..=meter.calendar.last {
      not exceeds(meter, trip, day, :highest)
    }
  }
}

// Whether `found` is the calendar's first day on which the trip exceeds the limit, or none if it
// never does.
pub spec fn is_first_excess(found: Int?, meter: Meter, trip: Trip, bound: Bound) -> Bool {
  (found is not some(day) or (meter.calendar.has(day) and exceeds(meter, trip, day, bound)))
    and every day in meter.calendar.first..=meter.calendar.last {
      if exceeds(meter, trip, day, bound) { found is some(first) and first <= day }
    }
}

// With `:highest`, this is the first day that the trip may exceed the limit. With `:lowest`, it's
// the first that it certainly does.
pub fn first_excess(meter: Meter, trip: Trip, bound: Bound) -> Int? {
  claim is_first_excess(result, meter, trip, bound)

  // A trip is never blamed for a day before today, or for anything once it has ended.
  claim if result is some(day) { min(day, trip.last) >= meter.itinerary.plan.today }

  // Nor does it break a residence that hasn't begun.
  claim if result is some(day) {
    meter.limit.begins_before(meter.itinerary.with_trip(trip), day, bound)
  }

  trial = Trial(meter, trip)
  first = max(trip.first, meter.itinerary.plan.today)
  for day in max(first, meter.calendar.first)..=meter.calendar.last {
    if trial.exceeds_on(meter, day, bound) { return day }
  }

  none
}

// The first of `starts` on which a trip of this length to this country would fit every limit, and
// overlap none of the others. A day counts once, so the counts alone would favor an overlap.
pub fn earliest_start(
  meters: [Meter],
  trip: Trip,
  others: [Trip],
  today: Int,
  starts: Span,
) -> Int? {
  require days.earliest <= starts.first and starts.last <= days.latest - (trip.last - trip.first)
  claim if result is some(day) { starts.has(day) and fits(meters, trip.starting(day)) }
  claim if result is some(day) { trip.starting(day).is_clear_of(others, today) }
  claim every day in starts.first..=starts.last {
    if fits(meters, trip.starting(day)) and trip.starting(day).is_clear_of(others, today) {
      result is some(first) and first <= day
    }
  }

  for day in starts.first..=starts.last {
    moved = trip.starting(day)
    if moved.is_clear_of(others, today) and fits_all(meters, moved) { return day }
  }

  none
}

fn fits_all(meters: [Meter], trip: Trip) -> Bool {
  claim result == fits(meters, trip)

  for meter in meters {
    if first_excess(meter, trip, :highest) is not none { return false }
  }

  true
}

// A trip changes only its own days, so a trial counts those again and takes the rest from the
// meter.
type Trial { trip: Trip, planned: Itinerary, lowest: Tally, highest: Tally }

spec fn Trial.is_for(self, meter: Meter) -> Bool {
  adds_trip(@planned, meter.itinerary, @trip)
    and holds_counted_days(@lowest, meter.limit, @planned, @trip.span(), :lowest)
    and holds_counted_days(@highest, meter.limit, @planned, @trip.span(), :highest)
}

fn Trial.new(meter: Meter, trip: Trip) -> Trial {
  claim result.trip == trip and result.is_for(meter)

  planned = meter.itinerary.with_trip(trip)
  lowest = counted_days(meter.limit, planned, trip.span(), :lowest)
  highest = counted_days(meter.limit, planned, trip.span(), :highest)
  Trial { trip, planned, lowest, highest }
}

fn Trial.exceeds_on(self, meter: Meter, day: Int, bound: Bound) -> Bool {
  proved require @is_for(meter) and meter.calendar.has(day)
  proved require day >= max(@trip.first, meter.itinerary.plan.today)
  claim result == exceeds(meter, @trip, day, bound)
  claim if result { @trip.last >= meter.itinerary.plan.today }

  proof an_ended_trip_changes_no_count(meter, @trip, @planned, day)
  window = meter.window(day)
  if @count(meter, window, bound) <= meter.limit.most { return false }
  has_share = (day <= @trip.last and @count_own(meter, day, day, bound) == 1)
    or @count(meter, window, :lowest) > meter.count(day, :lowest)
    or @count(meter, window, :highest) > meter.count(day, :highest)
  has_share and @begins_before(meter, window, bound)
}

// The trip itself may begin her residence, or put off the day that she comes.
fn Trial.begins_before(self, meter: Meter, window: Span, bound: Bound) -> Bool {
  proved require @is_for(meter) and meter.reach.first <= window.first <= meter.reach.last
  claim result == meter.limit.begins_before(@planned, window.first, bound)

  if meter.limit.rule is not :residence(_) { return true }
  before = meter.limit.days_before(window)
  proof every_day_or_fewer(meter.limit, @planned, before.first, before.last, bound.opposite())
  @count(meter, before, bound.opposite()) < before.size()
}

fn Trial.count(self, meter: Meter, span: Span, bound: Bound) -> Int {
  proved require @is_for(meter)
    and meter.reach.first <= span.first
    and span.last <= meter.reach.last
  claim result == meter.limit.count_between(@planned, span.first, span.last, bound)

  own = span.overlap(@trip.span())
  if own.last < own.first {
    proof other_days_are_unchanged(meter, @trip, @planned, span.first, span.last, bound)
    return meter.count_between(span.first, span.last, bound)
  }

  proof other_days_are_unchanged(meter, @trip, @planned, span.first, own.first - 1, bound)
  proof other_days_are_unchanged(meter, @trip, @planned, own.last + 1, span.last, bound)
  meter.count_between(span.first, own.first - 1, bound)
    + @count_own(meter, own.first, own.last, bound)
    + meter.count_between(own.last + 1, span.last, bound)
}

fn Trial.count_own(self, meter: Meter, first: Int, last: Int, bound: Bound) -> Int {
  proved require @is_for(meter) and @trip.first <= first and last <= @trip.last
  claim result == meter.limit.count_between(@planned, first, last, bound)

  if bound is :lowest { @lowest.count(first, last) } else { @highest.count(first, last) }
}
