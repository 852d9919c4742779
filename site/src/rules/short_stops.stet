// Her plans send her to her base between any two trips, even for a night that she never meant to
// spend there. A verdict can rest on that, so she's told of each stop that's short enough to miss.
import ./countries { Country }
import ./days { Span }
import ./itinerary { Itinerary, first_elsewhere, is_recorded_in }
import ./plan { Trip }

const longest = 7

// `planned` has the trip among its own.
pub spec fn is_short_stop(stop: Span, trip: Trip, planned: Itinerary) -> Bool {
  base = planned.plan.base else return false
  today = planned.plan.today
  is_there_already =
    stop.first <= today + 1 and is_recorded_in(planned.stays, [base.country], today, :highest)
  trip.country != base.country
    and planned.plan.is_whole_run(base.country, stop)
    and stop.last - stop.first + 1 <= 7
    and (stop.has(trip.first) or stop.has(trip.last))
    and not is_there_already
}

// The short stops that a trip would have, if it were added to her plans.
pub fn of(trip: Trip, without: Itinerary) -> List<Span> {
  claim every stop: Span {
    result.has(stop) == is_short_stop(stop, trip, without.with_trip(trip))
  }

  claim every i in 1..result.size { result[i - 1].last < result[i].first }

  planned = without.with_trip(trip)
  base = without.plan.base else return []
  if trip.country == base.country { return [] }
  today = without.plan.today
  may_be_there =
    first_elsewhere(without.stays, base.country, Span { first: today, last: today }) is none

  // A run that has one of the trip's days, and goes on as far as this, is too long.
  runs = planned.plan.spans_in(base.country, trip.last + longest)
  runs.filter(run => {
    (run.has(trip.first) or run.has(trip.last))
      and run.size() <= longest
      and not (may_be_there and run.first <= today + 1)
  })
}

// What would hurt her is to go straight from one trip to the next, while the counts have her at her
// base in between. If she's away all day on both sides, no such stop of up to a week goes unsaid.
pub proof fn no_stop_between_trips_goes_unsaid(
  trip: Trip,
  without: Itinerary,
  base: Country,
  away: Int,
  away_again: Int,
) {
  require without.plan.base?.country == base and trip.country != base
  require without.plan.today < away and away_again - away <= 8

  spec planned = without.with_trip(trip).plan
  claim every day in [trip.first, trip.last] {
    if away < day < away_again
        and planned.places_her([base], day, :highest)
        and not planned.places_her([base], away, :highest)
        and not planned.places_her([base], away_again, :highest) {
      of(trip, without).any(stop => stop.has(day))
    }
  }
}
