// What the page tells her about one trip. The meters measure the itinerary without it.
import ./countries
import ./days { Span }
import ./fitting { first_excess, fits, is_first_excess }
import ./itinerary { Itinerary, first_elsewhere, is_recorded_in }
import ./limit_words { Remark }
import ./limits { Limit }
import ./meter { Meter }
import ./plan { Trip }
import ./short_stops
import ./standing { Excess }
import ./stays { Stay }
import ./words

pub data Objection { limit: Limit, excess: Excess }

pub data Verdict { objections: List<Objection>, remarks: List<Remark> }

// `without` has what her crossings show, and her other trips in the order that she entered them.
pub fn of(meters: [Meter], trip: Trip, without: Itinerary) -> Verdict {
  spec others = without.plan.trips
  spec recorded = without.stays
  spec today = without.plan.today
  spec has_ended = trip.last < today
  spec is_stamped = is_first_unstamped(none, trip, recorded, today)
  claim are_objections(result.objections, meters, trip)

  // Only "This trip fits your limits" has the tone that's fine.
  claim result.remarks.any(it => it.tone is :fine)
    == (not meters.is_empty()
      and not has_ended
      and is_stamped
      and are_stamped(others, recorded, today)
      and fits(meters, trip)
      and trip.is_clear_of(others, today))

  // A trip is never said to fit while a day of any of her trips is left out of the counts.
  claim if result.remarks.any(it => it.tone is :fine) { is_counted_in_full(trip, recorded, today) }
  claim if result.remarks.any(it => it.tone is :fine) {
    every other in others { is_counted_in_full(other, recorded, today) }
  }

  // Otherwise there's a line for each trip that lacks crossings, one for each trip in the way, and
  // one for each limit or for having none. A trip that has ended only says so, and one that fits
  // has an amber line for each short stop.
  spec warnings = Int(not is_stamped)
    + others.count(it => not is_first_unstamped(none, it, recorded, today))
    + others.count(it => trip.overlaps(it, today))
    + result.objections.size
    + Int(meters.is_empty())
  spec stops = short_stops.of(trip, without).size
  claim result.remarks.size
    == if has_ended { 1 } else if warnings == 0 { 1 + stops } else { warnings }
  claim if warnings == 0 { result.remarks[1..].all(it => it.tone is :doubt) }
  claim if has_ended or not is_stamped or not are_stamped(others, recorded, today) {
    result.remarks[0].tone is :doubt
  }

  found = objections(meters, trip)
  Verdict { objections: found, remarks: remarks(trip, without, found, not meters.is_empty()) }
}

// Whether the highest counts have her in the trip's country on every one of its days, whatever else
// she plans.
pub spec fn is_counted_in_full(trip: Trip, recorded: [Stay], today: Int) -> Bool {
  every planned: Itinerary {
    if planned.stays == recorded and planned.plan.today == today and planned.plan.trips.has(trip) {
      every day in trip.first..=trip.last { planned.is_in([trip.country], day, :highest) }
    }
  }
}

// Whether this names the meter's limit, the first day that the trip may exceed it, and the first
// that it certainly does.
pub spec fn Objection.is_from(self, meter: Meter, trip: Trip) -> Bool {
  opaque

  @limit == meter.limit
    and is_first_excess(@excess.possible, meter, trip, :highest)
    and is_first_excess(@excess.certain, meter, trip, :lowest)
}

// Whether these are the limits that the trip may exceed, and no others, with the soonest first.
pub spec fn are_objections(found: [Objection], meters: [Meter], trip: Trip) -> Bool {
  (every it in found {
    any meter in meters { it.is_from(meter, trip) }
  })
    and (every meter in meters {
      is_first_excess(none, meter, trip, :highest) or any it in found { it.is_from(meter, trip) }
    })
    and every i in 1..found.size { found[i - 1].excess.possible <= found[i].excess.possible }
}

fn objections(meters: [Meter], trip: Trip) -> List<Objection> {
  claim are_objections(result, meters, trip)
  claim result.is_empty() == fits(meters, trip)

  var found = List<Objection>()
  for at, meter in meters {
    // Each objection is from a limit so far, and each of those that the trip may exceed has one.
    invariant every it in found {
      any done in meters[..at] { it.is_from(done, trip) }
    }

    invariant every done in meters[..at] {
      is_first_excess(none, done, trip, :highest) or any it in found { it.is_from(done, trip) }
    }

    possible = first_excess(meter, trip, :highest) else continue
    excess = Excess { possible, certain: first_excess(meter, trip, :lowest) }
    objection = Objection { limit: meter.limit, excess }
    found.push(objection)
  }

  found.sorted_by(it => it.excess.possible)
}

// A start is withheld if there's no limit to try it against, or if the counts can't be relied on.
pub type Offer = withheld | none_fits | start(day: Int, stops: List<Remark>)

// The earliest start that fits, with the whole trip inside `future`, which begins today.
pub fn earliest_start(meters: [Meter], trip: Trip, without: Itinerary, future: Span) -> Offer {
  spec others = without.plan.trips
  spec recorded = without.stays
  spec nights = trip.last - trip.first
  claim (result is :withheld)
    == (meters.is_empty() or not are_stamped(others, recorded, future.first))
  claim if result is :start(day, _) {
    future.has(day)
      and future.has(day + nights)
      and can_start(meters, trip, others, future.first, day)
  }

  claim every day in future.first..=future.last - nights {
    if result is not :withheld and can_start(meters, trip, others, future.first, day) {
      result is :start(first, _) and first <= day
    }
  }

  // No start is offered while a day of another trip is left out of the counts.
  claim if result is :start(_, _) {
    every other in others { is_counted_in_full(other, recorded, future.first) }
  }

  claim if result is :start(day, stops) {
    stops.size == short_stops.of(trip.starting(day), without).size
      and stops.all(it => it.tone is :doubt)
  }

  (trips, today) = (without.plan.trips, future.first)
  if meters.is_empty() or trips.any(it => first_unstamped(it, without.stays, today) is not none) {
    return :withheld
  }

  starts = Span { ..future, last: future.last - (trip.last - trip.first) }
  day = fitting.earliest_start(meters, trip, trips, today, starts) else return :none_fits
  :start(day, stop_warnings("That start", trip.starting(day), without))
}

pub spec fn can_start(meters: [Meter], trip: Trip, others: [Trip], today: Int, day: Int) -> Bool {
  fits(meters, trip.starting(day)) and trip.starting(day).is_clear_of(others, today)
}

// Whether `found` is the trip's first day before today on which her crossings can't have her in its
// country, or none if it has no such day.
pub spec fn is_first_unstamped(found: Int?, trip: Trip, recorded: [Stay], today: Int) -> Bool {
  is_unstamped = found is not some(day)
    or (trip.span().has(day)
      and day < today
      and not is_recorded_in(recorded, [trip.country], day, :highest))
  is_unstamped and every day in trip.first..=trip.last {
    if day < today and not is_recorded_in(recorded, [trip.country], day, :highest) {
      found is some(first) and first <= day
    }
  }
}

pub spec fn are_stamped(trips: [Trip], recorded: [Stay], today: Int) -> Bool {
  every trip in trips { is_first_unstamped(none, trip, recorded, today) }
}

fn first_unstamped(trip: Trip, recorded: [Stay], today: Int) -> Int? {
  claim is_first_unstamped(result, trip, recorded, today)

  past = Span { first: trip.first, last: min(trip.last, today - 1) }
  first_elsewhere(recorded, trip.country, past)
}

// The crossings that it lacks come first, then those that other trips lack, and then the trips that
// it overlaps.
fn remarks(trip: Trip, without: Itinerary, found: [Objection], has_limits: Bool) -> List<Remark> {
  claim result.any(it => it.tone is :fine)
    == (has_limits
      and trip.last >= without.plan.today
      and is_first_unstamped(none, trip, without.stays, without.plan.today)
      and are_stamped(without.plan.trips, without.stays, without.plan.today)
      and found.is_empty()
      and trip.is_clear_of(without.plan.trips, without.plan.today))

  others = without.plan.trips
  recorded = without.stays
  today = without.plan.today
  if trip.last < today {
    return [
      Remark {
        tone: :doubt,
        text: "Its days before today don’t count until you enter its crossings.",
      },
    ]
  }

  overlapped = others.filter(other => trip.overlaps(other, today)).sorted_by(other => other.first)
  var warnings = List<Remark>()
  if first_unstamped(trip, recorded, today) is some(day) {
    warnings.push(unstamped_warning(trip, day, "change its dates"))
  }

  warnings += left_out_warnings(others, recorded, today)
  warnings += overlapped.map(overlap_warning)
  if not has_limits {
    return warnings + [Remark { tone: :doubt, text: "There’s no limit to check it against yet." }]
  }

  if warnings.is_empty() and found.is_empty() {
    return [Remark { tone: :fine, text: "This trip fits your limits." }]
      + stop_warnings("This", trip, without)
  }

  warnings + found.map(limit_warning)
}

fn left_out_warnings(others: [Trip], recorded: [Stay], today: Int) -> List<Remark> {
  claim result.size == others.count(it => not is_first_unstamped(none, it, recorded, today))
  claim result.all(it => it.tone is :doubt)

  var lacking = List<(Trip, Int)>()
  for other in others {
    lacking.push((other, first_unstamped(other, recorded, today) else continue))
  }

  lacking
    .sorted_by(((other, _)) => other.first)
    .map(((other, day)) => unstamped_warning(other, day, "change or delete that trip"))
}

fn unstamped_warning(trip: Trip, day: Int, remedy: Str) -> Remark {
  Remark { tone: :doubt, text: "{words.not_there(trip.country, day)} Enter them, or {remedy}." }
}

fn stop_warnings(subject: Str, trip: Trip, without: Itinerary) -> List<Remark> {
  base = without.plan.base else return []
  short_stops.of(trip, without).map(stop => Remark {
    tone: :doubt,
    text: "{subject} has you in {countries.name(base.country)}, {words.dates(stop)}.",
  })
}

fn overlap_warning(other: Trip) -> Remark {
  Remark {
    tone: :over,
    text: "It overlaps your trip to {countries.name(other.country)}, {words.dates(other.span())}.",
  }
}

fn limit_warning(it: Objection) -> Remark {
  verb = if it.limit.rule is :residence(_) { "break" } else { "exceed" }
  deed = "{verb} “{limit_words.title(it.limit)}”"
  limit_words.about(it.excess, "It would {deed}", "It may {deed}")
}
