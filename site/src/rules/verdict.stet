// What the page tells her about one trip. Throughout, `without` has what her crossings show, today,
// and her other trips in the order that she entered them. The meters measure that itinerary.
import ./countries
import ./days { Span }
import ./fitting { first_excess, fits, is_first_excess }
import ./itinerary { Itinerary }
import ./limit_words
import ./limits { Limit }
import ./meter { Meter }
import ./plan { Trip }
import ./record_words
import ./remarks { Remark }
import ./short_stops
import ./standing { Excess }
import ./unrecorded { first_unrecorded_day, has_unrecorded_day, is_counted_in_full }
import ./words

pub data Objection { limit: Limit, excess: Excess }

pub data Verdict { objections: List<Objection>, remarks: List<Remark> }

pub fn of(meters: [Meter], trip: Trip, without: Itinerary) -> Verdict {
  spec others = without.plan.trips
  spec today = without.plan.today
  spec has_ended = trip.last < today
  spec is_any_day_unrecorded =
    has_unrecorded_day(trip, without) or others.any(it => has_unrecorded_day(it, without))
  claim are_objections(result.objections, meters, trip)

  // Only "This trip fits your limits" has the tone that's fine.
  spec is_said_to_fit = result.remarks.any(it => it.tone is :fine)
  claim is_said_to_fit
    == (not meters.is_empty()
      and not has_ended
      and not is_any_day_unrecorded
      and fits(meters, trip)
      and trip.is_clear_of(others, today))

  // A trip is never said to fit while the counts miss a day of any of her trips.
  claim if is_said_to_fit { is_counted_in_full(trip, without) }
  claim if is_said_to_fit {
    every other in others { is_counted_in_full(other, without) }
  }

  // Otherwise there's a line for each trip with an unrecorded day, one for each trip in the way,
  // and one for each limit or for having none. A trip that has ended only says so, and one that
  // fits has an amber line for each short stop.
  spec warnings = Int(has_unrecorded_day(trip, without))
    + others.count(it => has_unrecorded_day(it, without))
    + others.count(it => trip.overlaps(it, today))
    + result.objections.size
    + Int(meters.is_empty())
  spec stops = short_stops.of(trip, without).size
  claim result.remarks.size
    == if has_ended { 1 } else if warnings == 0 { 1 + stops } else { warnings }
  claim if warnings == 0 { result.remarks[1..].all(it => it.tone is :doubt) }
  claim if has_ended or is_any_day_unrecorded { result.remarks[0].tone is :doubt }

  found = objections(meters, trip)
  Verdict { objections: found, remarks: remarks(trip, without, found, not meters.is_empty()) }
}

// Whether this names the meter's limit, the first day that the trip may exceed it, and the first
// that it certainly does.
pub spec fn Objection.is_from(self, meter: Meter, trip: Trip) -> Bool {
  opaque

  @limit == meter.limit
    and is_first_excess(@excess.possible, meter, trip, :highest)
    and is_first_excess(@excess.certain, meter, trip, :lowest)
}

// Whether these are the limits that the trip may exceed, and no others, with the soonest first.
pub spec fn are_objections(found: [Objection], meters: [Meter], trip: Trip) -> Bool {
  (every it in found {
    any meter in meters { it.is_from(meter, trip) }
  })
    and (every meter in meters {
      is_first_excess(none, meter, trip, :highest) or any it in found { it.is_from(meter, trip) }
    })
    and every i in 1..found.size { found[i - 1].excess.possible <= found[i].excess.possible }
}

fn objections(meters: [Meter], trip: Trip) -> List<Objection> {
  claim are_objections(result, meters, trip)
  claim result.is_empty() == fits(meters, trip)

  var found = List<Objection>()
  for at, meter in meters {
    // Each objection is from a limit so far, and each of those that the trip may exceed has one.
    invariant every it in found {
      any done in meters[..at] { it.is_from(done, trip) }
    }

    invariant every done in meters[..at] {
      is_first_excess(none, done, trip, :highest) or any it in found { it.is_from(done, trip) }
    }

    possible = first_excess(meter, trip, :highest) else continue
    excess = Excess { possible, certain: first_excess(meter, trip, :lowest) }
    objection = Objection { limit: meter.limit, excess }
    found.push(objection)
  }

  found.sorted_by(it => it.excess.possible)
}

// A start is withheld if there's no limit to try it against, or if the counts can't be relied on.
pub type Offer = withheld | none_fits | start(day: Int, stops: List<Remark>)

// The earliest start from today that fits, with the trip over by `last_day`.
pub fn earliest_start(meters: [Meter], trip: Trip, without: Itinerary, last_day: Int) -> Offer {
  spec nights = trip.last - trip.first
  claim (result is :withheld)
    == (meters.is_empty() or without.plan.trips.any(it => has_unrecorded_day(it, without)))
  claim if result is :start(day, _) {
    without.plan.today <= day <= last_day - nights and can_start(meters, trip, without, day)
  }

  claim every day in without.plan.today..=last_day - nights {
    if result is not :withheld and can_start(meters, trip, without, day) {
      result is :start(first, _) and first <= day
    }
  }

  // No start is offered while the counts miss a day of another trip.
  claim if result is :start(_, _) {
    every other in without.plan.trips { is_counted_in_full(other, without) }
  }

  claim if result is :start(day, stops) {
    stops.size == short_stops.of(trip.starting(day), without).size
      and stops.all(it => it.tone is :doubt)
  }

  others = without.plan.trips
  today = without.plan.today
  if meters.is_empty() or others.any(it => first_unrecorded_day(it, without) is not none) {
    return :withheld
  }

  starts = Span { first: today, last: last_day - (trip.last - trip.first) }
  day = fitting.earliest_start(meters, trip, others, today, starts) else return :none_fits
  :start(day, stop_warnings("That start", trip.starting(day), without))
}

pub spec fn can_start(meters: [Meter], trip: Trip, without: Itinerary, day: Int) -> Bool {
  moved = trip.starting(day)
  fits(meters, moved) and moved.is_clear_of(without.plan.trips, without.plan.today)
}

const has_ended_line = Remark {
  tone: :doubt,
  text: "Its days before today don’t count until you enter its crossings.",
}

const no_limit_line = Remark { tone: :doubt, text: "There’s no limit to check it against yet." }
const fits_line = Remark { tone: :fine, text: "This trip fits your limits." }

// A trip's lines, in the order that she reads them.
fn remarks(trip: Trip, without: Itinerary, found: [Objection], has_limits: Bool) -> List<Remark> {
  claim result.any(it => it.tone is :fine)
    == (has_limits
      and trip.last >= without.plan.today
      and not has_unrecorded_day(trip, without)
      and not without.plan.trips.any(it => has_unrecorded_day(it, without))
      and found.is_empty()
      and trip.is_clear_of(without.plan.trips, without.plan.today))

  if trip.last < without.plan.today { return [has_ended_line] }
  warnings = unrecorded_warnings([trip], without, "change its dates")
    + unrecorded_warnings(without.plan.trips, without, "change or delete that trip")
    + overlap_warnings(trip, without)
    + limit_warnings(found, has_limits)
  if warnings.is_empty() { [fits_line] + stop_warnings("This", trip, without) } else { warnings }
}

// A line for each of these trips that has an unrecorded day, by the trips' first days.
fn unrecorded_warnings(trips: [Trip], without: Itinerary, remedy: Str) -> List<Remark> {
  claim result.size == trips.count(it => has_unrecorded_day(it, without))
  claim result.all(it => it.tone is :doubt)

  var found = List<(Trip, Int)>()
  for trip in trips {
    found.push((trip, first_unrecorded_day(trip, without) else continue))
  }

  found.sorted_by(((trip, _)) => trip.first).map(((trip, day)) => Remark {
    tone: :doubt,
    text: "{record_words.not_there(trip.country, day)} Enter them, or {remedy}.",
  })
}

fn overlap_warnings(trip: Trip, without: Itinerary) -> List<Remark> {
  overlapped = without.plan.trips.filter(other => trip.overlaps(other, without.plan.today))
  overlapped.sorted_by(other => other.first).map(other => Remark {
    tone: :over,
    text: "It overlaps your trip to {countries.name(other.country)}, {words.dates(other.span())}.",
  })
}

fn limit_warnings(found: [Objection], has_limits: Bool) -> List<Remark> {
  if not has_limits { return [no_limit_line] }
  found.map(it => limit_words.trip_warning(it.limit, it.excess))
}

fn stop_warnings(subject: Str, trip: Trip, without: Itinerary) -> List<Remark> {
  base = without.plan.base else return []
  short_stops.of(trip, without).map(stop => Remark {
    tone: :doubt,
    text: "{subject} has you in {countries.name(base.country)}, {words.dates(stop)}.",
  })
}
