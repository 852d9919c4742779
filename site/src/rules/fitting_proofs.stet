part of fitting

// What would hurt her is to take a trip that was said to fit, and so end up over a limit. On any
// day that she may be over with such a trip, the count would be at least as high without it.
pub proof fn a_trip_that_fits_does_no_harm(meter: Meter, trip: Trip, planned: Itinerary, day: Int) {
  require fits([meter], trip) and planned == meter.itinerary.with_trip(trip)
  require meter.calendar.first <= day <= meter.calendar.last
  claim if meter.limit.is_over(planned, day, :highest) {
    meter.limit.exact_count(planned, day, :highest)
      <= meter.limit.exact_count(meter.itinerary, day, :highest)
  }

  if day < max(trip.first, meter.itinerary.plan.today) {
    other_days_are_unchanged(meter, trip, planned, meter.limit.window_start(day), day, :highest)
  }
}

spec fn adds_trip(planned: Itinerary, without: Itinerary, trip: Trip) -> Bool {
  planned.stays == without.stays
    and planned.plan.today == without.plan.today
    and planned.plan.base == without.plan.base
    and planned.plan.trips == without.plan.trips + [trip]
}

proof fn an_ended_trip_changes_no_count(meter: Meter, trip: Trip, planned: Itinerary, day: Int) {
  require adds_trip(planned, meter.itinerary, trip)
  require meter.calendar.first <= day <= meter.calendar.last
  claim every bound: Bound {
    trip.last >= meter.itinerary.plan.today
      or meter.limit.exact_count(planned, day, bound)
        == meter.limit.exact_count(meter.itinerary, day, bound)
  }

  if trip.last < meter.itinerary.plan.today {
    other_days_are_unchanged(meter, trip, planned, meter.limit.window_start(day), day, :lowest)
    other_days_are_unchanged(meter, trip, planned, meter.limit.window_start(day), day, :highest)
  }
}

proof fn other_days_are_unchanged(
  meter: Meter,
  trip: Trip,
  planned: Itinerary,
  first: Int,
  last: Int,
  bound: Bound,
) {
  require adds_trip(planned, meter.itinerary, trip)
  require min(last, trip.last) < max(max(first, trip.first), meter.itinerary.plan.today)
  decreases max(last + 1 - first, 0)
  claim meter.limit.count_between(planned, first, last, bound)
    == meter.limit.count_between(meter.itinerary, first, last, bound)

  if first <= last {
    other_days_are_unchanged(meter, trip, planned, first, last - 1, bound)
  }
}
