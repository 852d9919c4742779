// Puts crossings in the order that they happened. A passport's stamps are in no order and have no
// time of day, so a day's crossings are read in the order that leaves the fewest stamps missing.
// If that doesn't settle it, they stay as they were entered.
import ./countries { Country }
import ./crossings { Crossing }
import ./repeats { counted_by_day }

// Six crossings can be put in 720 orders. A day that has more keeps the order they were entered in.
const most_to_reorder = 6

// One way to read a day's crossings, after the reading of the day before whose index is `follows`.
// It counts the stamps that are missing up to the end of its day.
type Reading { crossings: List<Crossing> = [], missing: Int = 0, follows: Int = 0 }

// At the end of the record, an entry lacks its exit too, unless she's still there.
fn Reading.missing_if_last(self) -> Int {
  latest = @crossings.last() else return 0
  @missing + Int(latest.entered is not none and not latest.is_still_there)
}

fn Reading.ends_in(self) -> Country? { @crossings.last()?.entered }

pub fn in_order(crossings: [Crossing]) -> List<Crossing> {
  var days: List<List<Reading>> = [[Reading {}]]
  for same_day in counted_by_day(crossings) {
    days.push(best_readings(same_day, days[days.size - 1]))
  }

  var chosen: read Reading =
    days[days.size - 1].min_by(it => it.missing_if_last()) else panic("every day has a reading")
  var backward = List<Crossing>()
  for earlier in reverse days[..days.size - 1] {
    backward.append(chosen.crossings.reversed())
    chosen = earlier[chosen.follows]
  }

  backward.reversed()
}

// Later days depend only on where this one ends, so this keeps the best reading for each such
// place.
fn best_readings(same_day: [Crossing], day_before: [Reading]) -> List<Reading> {
  var best = Map<Country?, Reading>()
  for crossings in orders_of(same_day) {
    for follows, before in day_before {
      missing = before.missing + count_missing(before.ends_in(), crossings)
      reading = Reading { crossings, missing, follows }
      if best.get(reading.ends_in()) is some(rival) and rival.missing <= missing { continue }
      best[reading.ends_in()] = reading
    }
  }

  best.values()
}

// The order that they're given in comes first.
fn orders_of(crossings: [Crossing]) -> List<List<Crossing>> {
  if crossings.size <= 1 or crossings.size > most_to_reorder { return [crossings] }

  var orders = List<List<Crossing>>()
  for at, first in crossings {
    for rest in orders_of(crossings[..at] + crossings[at + 1..]) { orders.push([first] + rest) }
  }

  orders
}

fn count_missing(starts_in: Country?, crossings: [Crossing]) -> Int {
  var place = starts_in, missing = 0
  for crossing in crossings {
    if crossing.left != place {
      missing += Int(place is not none) + Int(crossing.left is not none)
    }

    place = crossing.entered
  }

  missing
}
