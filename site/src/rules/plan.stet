// The days to come: she's at her base, apart from the trips that she has planned.
import ./countries { Country }
import ./days { Day, Span }
import ./stays { Bound }

// She arrives on `first` and leaves on `last`.
pub data Trip { key id: Int, country: Country, first: Day, last: Day } where first <= last

pub fn Trip.span(self) -> Span { Span { first: @first, last: @last } }

pub fn Trip.starting(self, first: Int) -> Trip {
  claim result.id == @id and result.country == @country
  claim result.first == first and result.last - result.first == @last - @first

  Trip { ..self, first, last: first + (@last - @first) }
}

// One trip may begin on the day that another ends, and a trip that's over is in nobody's way.
pub fn Trip.overlaps(self, other: Trip, today: Int) -> Bool {
  claim result == (min(@last, other.last) >= today and needs_two_places(self, other))

  @first < other.last and other.first < @last and @last >= today and other.last >= today
}

// She can't spend one night on two trips, or make one on a day that the other takes up entirely.
spec fn needs_two_places(a: Trip, b: Trip) -> Bool {
  any day in a.first..=a.last {
    shares_night = day < a.last and day < b.last
    b.first <= day <= b.last and (shares_night or a.first < day < a.last or b.first < day < b.last)
  }
}

pub fn Trip.is_clear_of(self, others: [Trip], today: Int) -> Bool {
  claim result == every other in others { not @overlaps(other, today) }

  not others.any(other => @overlaps(other, today))
}

// A base isn't sure if it only comes from an entry that has no exit.
pub data Base { country: Country, is_sure: Bool }

pub data Plan { today: Day, base: Base?, trips: List<Trip> }

// She's at her base for part of a day unless trips take up the nights before and after it.
pub spec fn Plan.places_her(self, area: [Country], day: Int, bound: Bound) -> Bool {
  is_visiting = any trip in @trips { area.has(trip.country) and trip.first <= day <= trip.last }
  wakes_away = any trip in @trips { trip.first < day <= trip.last }
  sleeps_away = any trip in @trips { trip.first <= day < trip.last }
  is_based = @base is some(base) and area.has(base.country) and (base.is_sure or bound is :highest)
  (day >= @today and is_visiting)
    or (day > @today and is_based and not (wakes_away and sleeps_away))
}

pub fn Plan.is_in(self, area: [Country], day: Int, bound: Bound) -> Bool {
  claim result == @places_her(area, day, bound)

  // A plan never rewrites the past.
  claim if day < @today { not result }

  is_visiting =
    day >= @today and @trips.any(trip => trip.first <= day <= trip.last and area.has(trip.country))
  is_visiting or (day > @today and @is_based_in(area, bound) and not @is_away_all_day(day))
}

fn Plan.is_based_in(self, area: [Country], bound: Bound) -> Bool {
  @base is some(base) and (base.is_sure or bound is :highest) and area.has(base.country)
}

fn Plan.is_away_all_day(self, day: Int) -> Bool {
  @trips.any(trip => trip.first < day <= trip.last)
    and @trips.any(trip => trip.first <= day < trip.last)
}

// Whether the plan may have her in a country on all of these days, and on neither day next to them.
pub spec fn Plan.is_whole_run(self, country: Country, run: Span) -> Bool {
  run.first <= run.last
    and (every day in run.first..=run.last { @places_her([country], day, :highest) })
    and not @places_her([country], run.first - 1, :highest)
    and not @places_her([country], run.last + 1, :highest)
}

// The runs of days from today up to `last` that the plan may have her in a country.
pub fn Plan.spans_in(self, country: Country, last: Int) -> List<Span> {
  claim every day: Int {
    result.any(span => span.has(day)) == (day <= last and @places_her([country], day, :highest))
  }

  claim every later in 0..result.size {
    every earlier in 0..later { result[earlier].last + 1 < result[later].first }
  }

  // Only a run that reaches `last` may be cut short.
  claim every run: Span {
    if run.last < last { result.has(run) == @is_whole_run(country, run) }
  }

  var spans = List<Span>()
  for day in @today..last + 1 {
    invariant spans.all(span => span.first <= span.last < day)

    if not @is_in([country], day, :highest) { continue }
    if spans.last()?.last == day - 1 {
      spans[spans.size - 1].last = day
    } else {
      spans.push(Span { first: day, last: day })
    }
  }

  spans
}

// What a drag has hold of.
pub type Grip = whole | start | end

// Moves the trip, or one end of it, by as many of these days as keeps it inside `room`.
pub fn Trip.shifted(self, grip: Grip, shift: Int, room: Span) -> Trip {
  claim result.id == @id and result.country == @country
  claim if grip is :whole { result.last - result.first == @last - @first }
  claim if room.has(@first) and room.has(@last) { room.has(result.first) and room.has(result.last) }

  // A trip that has already begun may stay where it is.
  (earliest, latest) = (min(room.first, @first), max(room.last, @last))
  match grip {
    :whole => @starting(@first + shift.clamp(earliest - @first, latest - @last))
    :start => Trip { ..self, first: (@first + shift).clamp(earliest, @last) }
    :end => Trip { ..self, last: (@last + shift).clamp(@first, latest) }
  }
}
