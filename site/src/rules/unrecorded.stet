// A trip's day is *unrecorded* if it's before today, and her crossings can't have her in the trip's
// country on it. A plan never changes the past, so the counts miss such a day. Only the stays of
// `known` and its today matter here, and not its trips.
import ./days { Span }
import ./itinerary { Itinerary, first_elsewhere, is_first_elsewhere, is_recorded_in }
import ./plan { Trip }

pub spec fn has_unrecorded_day(trip: Trip, known: Itinerary) -> Bool {
  any day in trip.first..=trip.last {
    day < known.plan.today and not is_recorded_in(known.stays, [trip.country], day, :highest)
  }
}

pub fn first_unrecorded_day(trip: Trip, known: Itinerary) -> Int? {
  spec before_today = Span { first: days.earliest, last: known.plan.today - 1 }
  claim is_first_elsewhere(result, known.stays, trip.country, trip.span().overlap(before_today))
  claim (result is not none) == has_unrecorded_day(trip, known)

  past = Span { first: trip.first, last: min(trip.last, known.plan.today - 1) }
  first_elsewhere(known.stays, trip.country, past)
}

// Whether the highest counts have her in the trip's country on every one of its days, whatever else
// she plans.
pub spec fn is_counted_in_full(trip: Trip, known: Itinerary) -> Bool {
  every planned: Itinerary {
    if planned.stays == known.stays
        and planned.plan.today == known.plan.today
        and planned.plan.trips.has(trip) {
      every day in trip.first..=trip.last { planned.is_in([trip.country], day, :highest) }
    }
  }
}
