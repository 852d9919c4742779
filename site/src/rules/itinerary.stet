// Where she is on each day: the stamps say so up to today, and the plan says so from then on.
import ./countries { Country }
import ./crossings { Crossing, is_in_date_order }
import ./days { Day, Span }
import ./plan { Base, Plan, Trip }
import ./stays { Bound, Stay }
import ./tally { Tally }

pub data Itinerary { stays: List<Stay>, plan: Plan }

// Unless she has chosen a base, it's wherever her latest crossing leaves her.
pub spec fn Itinerary.is_from(
  self,
  route: [Crossing],
  today: Day,
  base: Country?,
  trips: [Trip],
) -> Bool {
  latest = route.last()
  is_sure = base is not none or latest?.is_still_there == true
  stays.match_stamps(@stays, route, route.size, today)
    and @plan.today == today
    and @plan.trips == trips
    and @plan.base?.country == (if base is none { latest?.entered } else { base })
    and (@plan.base is not some(it) or it.is_sure == is_sure)
}

pub fn Itinerary.new(route: [Crossing], today: Day, base: Country?, trips: [Trip]) -> Itinerary {
  claim result.is_from(route, today, base, trips)
  claim stays.expose_missing_stamps(result.stays, route, route.size)
  claim if is_in_date_order(route) and route.all(it => it.day <= today) {
    stays.are_as_stamped(result.stays) and stays.follow_each_other(result.stays, today)
  }

  Itinerary {
    stays: stays.along(route, today),
    plan: Plan {
      today,
      base: if base is some(country) {
        Base { country, is_sure: true }
      } else {
        latest_place(route)
      },
      trips,
    },
  }
}

fn latest_place(route: [Crossing]) -> Base? {
  latest = try route.last()
  Base { country: try latest.entered, is_sure: latest.is_still_there }
}

// Whether she spends any part of a day in any of these countries.
pub spec fn Itinerary.is_in(self, area: [Country], day: Int, bound: Bound) -> Bool {
  is_recorded_in(@stays, area, day, bound) or @plan.places_her(area, day, bound)
}

pub spec fn is_recorded_in(recorded: [Stay], area: [Country], day: Int, bound: Bound) -> Bool {
  any stay in recorded {
    area.has(stay.country)
      and stay.span_in(area, bound).first <= day <= stay.span_in(area, bound).last
  }
}

// The days that the stays put her in any of these countries, without her plans.
pub fn recorded_days(recorded: [Stay], area: [Country], within: Span, bound: Bound) -> Tally {
  claim every day: Int {
    result.has(day) == (within.has(day) and is_recorded_in(recorded, area, day, bound))
  }

  Tally.covering(
    recorded.filter(stay => area.has(stay.country)).map(stay => stay.span_in(area, bound)),
    within,
  )
}

// Whether `found` is the first of these days on which the stays can't have her in a country, or
// none if they can on all of them.
pub spec fn is_first_elsewhere(
  found: Int?,
  recorded: [Stay],
  country: Country,
  span: Span,
) -> Bool {
  (found is not some(day)
      or (span.has(day) and not is_recorded_in(recorded, [country], day, :highest)))
    and every day in span.first..=span.last {
      is_recorded_in(recorded, [country], day, :highest) or (found is some(first) and first <= day)
    }
}

pub fn first_elsewhere(recorded: [Stay], country: Country, span: Span) -> Int? {
  claim is_first_elsewhere(result, recorded, country, span)

  possible = recorded_days(recorded, [country], span, :highest)
  for day in span.first..=span.last {
    if possible.count(day, day) == 0 { return day }
  }

  none
}

pub fn Itinerary.with_trip(self, trip: Trip) -> Itinerary {
  Itinerary { ..self, plan: Plan { ..@plan, trips: @plan.trips + [trip] } }
}
