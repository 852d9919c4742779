// The days to come: she's at her base, apart from the trips that she has planned.
import ./countries { Country }
import ./days { Day, Span }
import ./stays { Bound }

// She arrives on `first` and leaves on `last`.
pub data Trip { key id: Int, country: Country, first: Day, last: Day } where first <= last

pub fn Trip.span(self) -> Span { Span { first: @first, last: @last } }

pub fn Trip.starting(self, first: Int) -> Trip {
  Trip { ..self, first, last: first + (@last - @first) }
}

// A base isn't sure if it only comes from an entry that has no exit.
pub data Base { country: Country, is_sure: Bool }

pub data Plan { today: Day, base: Base?, trips: List<Trip> }

// She's at her base for part of a day unless trips take up the nights before and after it.
pub spec fn Plan.places_her(self, area: [Country], day: Int, bound: Bound) -> Bool {
  is_visiting = any trip in @trips { area.has(trip.country) and trip.first <= day <= trip.last }
  wakes_away = any trip in @trips { trip.first < day <= trip.last }
  sleeps_away = any trip in @trips { trip.first <= day < trip.last }
  is_based = @base is some(base) and area.has(base.country) and (base.is_sure or bound is :highest)
  (day >= @today and is_visiting)
    or (day > @today and is_based and not (wakes_away and sleeps_away))
}

pub fn Plan.is_in(self, area: [Country], day: Int, bound: Bound) -> Bool {
  claim result == @places_her(area, day, bound)

  // A plan never rewrites the past.
  claim if day < @today { not result }

  is_visiting =
    day >= @today and @trips.any(trip => trip.first <= day <= trip.last and area.has(trip.country))
  is_visiting or (day > @today and @is_based_in(area, bound) and not @is_away_all_day(day))
}

fn Plan.is_based_in(self, area: [Country], bound: Bound) -> Bool {
  @base is some(base) and (base.is_sure or bound is :highest) and area.has(base.country)
}

fn Plan.is_away_all_day(self, day: Int) -> Bool {
  @trips.any(trip => trip.first < day <= trip.last)
    and @trips.any(trip => trip.first <= day < trip.last)
}
