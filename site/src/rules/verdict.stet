// What the page tells her about one trip. The meters measure the itinerary without it.
import ./countries
import ./days { Span }
import ./fitting { first_excess }
import ./limit_words { Remark }
import ./limits { Limit }
import ./meter { Meter }
import ./plan { Trip }
import ./standing { Excess }
import ./words

pub data Objection { limit: Limit, excess: Excess }

// The limits that the trip may exceed, with the soonest first.
pub fn objections(meters: [Meter], trip: Trip) -> List<Objection> {
  var found = List<Objection>()
  for meter in meters {
    possible = first_excess(meter, trip, :highest) else continue
    excess = Excess { possible, certain: first_excess(meter, trip, :lowest) }
    found.push(Objection { limit: meter.limit, excess })
  }

  found.sorted_by(it => it.excess.possible)
}

// The earliest start that fits, with the whole trip inside `future`, which begins today.
pub fn earliest_start(meters: [Meter], trip: Trip, others: [Trip], future: Span) -> Int? {
  fitting.earliest_start(meters, trip, others, future.first, Span {
    ..future,
    last: future.last - (trip.last - trip.first),
  })
}

// The trips that it overlaps come first. `others` are in the order that she entered them.
pub fn remarks(
  trip: Trip,
  others: [Trip],
  today: Int,
  found: [Objection],
  has_limits: Bool,
) -> List<Remark> {
  // Only "This trip fits your limits" has the tone that's fine.
  claim result.any(it => it.tone is :fine)
    == (has_limits and found.is_empty() and trip.is_clear_of(others, today))

  overlapped = others.filter(other => trip.overlaps(other, today)).sorted_by(other => other.first)
  warnings = overlapped.map(overlap_warning)
  if not has_limits {
    return warnings + [Remark { tone: :doubt, text: "There’s no limit to check it against yet." }]
  }

  if warnings.is_empty() and found.is_empty() {
    return [Remark { tone: :fine, text: "This trip fits your limits." }]
  }

  warnings + found.map(limit_warning)
}

fn overlap_warning(other: Trip) -> Remark {
  Remark {
    tone: :over,
    text: "It overlaps your trip to {countries.name(other.country)}, {words.dates(other.span())}.",
  }
}

fn limit_warning(it: Objection) -> Remark {
  verb = if it.limit.rule is :residence(_) { "break" } else { "exceed" }
  deed = "{verb} “{limit_words.title(it.limit)}”"
  limit_words.about(it.excess, "It would {deed}", "It may {deed}")
}
