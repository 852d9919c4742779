// Unbroken residence. It begins on a day that she's there, runs on through the absences that the
// limit allows, and falls to nothing when one of them lasts too long.
import ./itinerary { Itinerary }
import ./limits { Limit }
import ./meter { Meter, Range }
import ./stays { Bound }

// How many days of unbroken residence she has on `day`, if none before `first` count.
pub spec fn unbroken_days(
  limit: Limit,
  itinerary: Itinerary,
  first: Int,
  day: Int,
  bound: Bound,
) -> Int {
  require Int.min_value() <= first and day <= Int.max_value()
  decreases max(day + 1 - first, 0)

  if day < first { return 0 }
  so_far = unbroken_days(limit, itinerary, first, day - 1, bound)
  is_away = limit.counts(itinerary, day, bound.opposite())
  is_away_too_long = limit.exact_count(itinerary, day, bound.opposite()) > limit.most
  if is_away and (so_far == 0 or is_away_too_long) { 0 } else { so_far + 1 }
}

// The days of unbroken residence, for each day of the meter's calendar.
pub fn ranges(meter: Meter) -> List<Range> {
  (shortest, longest) = (runs(meter, :lowest), runs(meter, :highest))
  List.filled_by(shortest.size, i => Range { lowest: shortest[i], highest: longest[i] })
}

fn runs(meter: Meter, bound: Bound) -> List<Int> {
  claim result.size == meter.calendar.size()
  claim every i, run in result {
    run == unbroken_days(
      meter.limit,
      meter.itinerary,
      first_counted(meter),
      meter.calendar.first + i,
      bound,
    )
  }

  first = first_counted(meter)
  absence = bound.opposite()
  var found = List<Int>(), run = 0
  for i in 0..meter.calendar.size() {
    invariant run
      == unbroken_days(meter.limit, meter.itinerary, first, meter.calendar.first + i - 1, bound)

    day = meter.calendar.first + i
    holds = not meter.is_counted(day, absence) or (run != 0 and not meter.is_over(day, absence))
    run = if day >= first and holds { run + 1 } else { 0 }
    found.push(run)
  }

  found
}

fn first_counted(meter: Meter) -> Int {
  max(meter.limit.since else meter.calendar.first, meter.calendar.first)
}
