// Puts crossings in the order that they happened. A passport's stamps are in no order and have no
// time of day, so a day's crossings are read in the order that leaves the fewest stamps missing.
// If that doesn't settle it, they stay as they were entered.
import ./countries { Country }
import ./crossings { Crossing, is_in_date_order }
import ./repeats { are_days_in_order, counted_by_day }
import ./stays { Stay, missing_stamps }

part route_proofs

// Six crossings can be put in 720 orders. A day that has more keeps the order they were entered in.
const most_to_reorder = 6

pub spec fn is_order_of(order: [Crossing], same_day: [Crossing]) -> Bool {
  if same_day.size > most_to_reorder { order == same_day } else { is_permutation(order, same_day) }
}

// Whether the route goes through these days in turn, with each day's crossings in some order.
pub spec fn is_reading(route: [Crossing], days: [List<Crossing>]) -> Bool {
  latest = days.last() else return route.is_empty()
  cut = route.size - latest.size
  cut >= 0 and is_order_of(route[cut..], latest) and is_reading(route[..cut], days[..days.size - 1])
}

pub spec fn as_entered(days: [List<Crossing>]) -> [Crossing] { days.flat_map(it => it) }

// Whether no reading has fewer stamps missing, and it takes fewer to depart from the order of
// entry.
pub spec fn is_best_reading(route: [Crossing], days: [List<Crossing>]) -> Bool {
  missing = missing_stamps(route, route.size)
  entered = as_entered(days)
  is_reading(route, days)
    and (route == entered or missing < missing_stamps(entered, entered.size))
    and every other: List<Crossing> {
      if is_reading(other, days) { missing <= missing_stamps(other, other.size) }
    }
}

pub fn in_order(crossings: [Crossing]) -> List<Crossing> {
  claim is_best_reading(result, counted_by_day(crossings))

  // The dates never run backward, no stamp is made up, and none is lost.
  claim is_in_date_order(result)
  claim every it in result { crossings.any(crossing => crossing.is_same_record(it)) }
  claim every crossing in crossings { result.any(it => crossing.repeats(it)) }

  days = counted_by_day(crossings)
  route = best_route(days)
  proof a_reading_keeps_its_days(route, days)
  route
}

// Adds the stamp that a stay lacks. Entered last, it could be read as another stay's, so it goes
// next to this one's other stamp, with the rest of its day in the order that she was shown.
pub fn with_stamp(crossings: [Crossing], found: Crossing, lacking: Stay) -> List<Crossing> {
  claim is_permutation(result, crossings + [found])

  is_entry = lacking.evidence is :no_entry
  country = if is_entry { found.entered } else { found.left }
  if country != lacking.country or not lacking.possible.has(found.day) {
    return crossings + [found]
  }

  // Another tab may have deleted the other stamp.
  route = in_order(crossings)
  other_stamp = route.find_where(it => it.id == lacking.crossing_id) else return crossings + [found]
  (crossings + [found]).sorted_by(crossing => {
    if crossing.day != found.day { return (-1, 0) }
    if crossing.id == found.id { return (other_stamp + Int(not is_entry), -1) }
    if route.find_where(it => it.id == crossing.id) is some(at) { return (at, 0) }
    (
      route.find_where(it => crossing.repeats(it))
        else panic("it's a repeat, since no stamp is lost"),
      1,
    )
  })
}

// One way to read a day's crossings, after the reading of the day before whose index is `follows`.
// It counts the stamps that are missing up to the end of its day.
type Reading {
  crossings: List<Crossing> = [],
  missing: Int = 0,
  follows: Int = 0,
  route: ProofOnly<List<Crossing>> = proof_only([]),
}

// Where a day leaves her, and whether that entry lacks its exit if no other crossing follows.
data Ending { country: Country?, is_open: Bool }

fn Reading.ending(self) -> Ending {
  claim result == ending_of(@crossings)

  latest = @crossings.last() else return Ending { country: none, is_open: false }
  Ending {
    country: latest.entered,
    is_open: latest.entered is not none and not latest.is_still_there,
  }
}

fn best_route(days: [List<Crossing>]) -> List<Crossing> {
  proved require days.all(it => it.size > 0)
  claim is_best_reading(result, days)

  var readings: List<List<Reading>> = [[Reading {}]]
  for at, same_day in days {
    // The latest readings are the best of the days so far, and each can be traced back.
    invariant readings.size == at + 1
      and are_linked(readings)
      and are_best(readings[at], days[..at])

    next = best_readings(same_day, readings[at])
    proof stay_best(readings[at], next, days[..at + 1])
    readings.push(next)
  }

  chosen = readings[days.size].min_by(it => it.missing + Int(it.ending().is_open))
    else panic("every day has a reading")
  proof least_is_best(readings[days.size], chosen, days)
  trace_back(readings, chosen)
}

fn trace_back(readings: [List<Reading>], last: Reading) -> List<Crossing> {
  proved require are_linked(readings) and is_linked(last, readings, readings.size - 1)
  claim result == last.route

  var chosen: read Reading = last
  var backward = List<Crossing>()
  for at, earlier in reverse readings[..readings.size - 1] {
    invariant is_linked(chosen, readings, at) and chosen.route + backward.reversed() == last.route

    backward.append(chosen.crossings.reversed())
    chosen = earlier[chosen.follows]
  }

  backward.reversed()
}

// What comes later depends only on how this day ends, so this keeps the best reading for each
// ending.
fn best_readings(same_day: [Crossing], day_before: [Reading]) -> List<Reading> {
  proved require day_before.size > 0
  claim every it in result { is_next(it, same_day, day_before) }
  claim every order: List<Crossing> {
    if is_order_of(order, same_day) { day_before.all(before => is_matched(result, before, order)) }
  }

  claim prefers_entered(result, same_day, day_before[0])

  var best = List<Reading>()
  orders = orders_of(same_day)
  for at, crossings in orders {
    for follows, before in day_before {
      // Each reading that's kept is a real one, and every order so far is matched by one of them.
      invariant every it in best { is_next(it, same_day, day_before) }
      invariant every order in orders[..at] { day_before.all(it => is_matched(best, it, order)) }
      invariant day_before[..follows].all(it => is_matched(best, it, crossings))
      invariant if at == 0 and follows == 0 {
        best.is_empty()
      } else {
        prefers_entered(best, same_day, day_before[0])
      }

      missing = before.missing + count_missing(before.ending().country, crossings)
      keep_if_best(edit best, Reading {
        crossings,
        missing,
        follows,
        route: proof_only(before.route + crossings),
      })
    }
  }

  best
}

fn keep_if_best(edit best: List<Reading>, take reading: Reading) {
  claim every it in best {
    identical(it, reading) or any was in old best { identical(it, was) }
  }

  claim has_as_good(best, ending_of(reading.crossings), reading.missing)
  claim every ending: Ending {
    every missing: Int {
      if has_as_good(old best, ending, missing) { has_as_good(best, ending, missing) }
    }
  }

  claim best.size > 0 and match (old best).first() {
    some(was) => identical(best[0], was)
      or (ending_of(best[0].crossings) == ending_of(was.crossings)
        and best[0].missing < was.missing)
    none => identical(best[0], reading)
  }

  match best.find_where(rival => rival.ending() == reading.ending()) {
    some(at) => if reading.missing < best[at].missing { best[at] = reading }
    none => best.push(reading)
  }
}

// The order that they're given in comes first.
fn orders_of(crossings: [Crossing]) -> List<List<Crossing>> {
  claim are_all_orders(result, crossings)

  if crossings.size <= 1 or crossings.size > most_to_reorder { return [crossings] }

  var orders = List<List<Crossing>>()
  for at, first in crossings {
    invariant are_orders_up_to(orders, crossings, at)

    rests = orders_of(crossings[..at] + crossings[at + 1..])
    proof add_orders_from(orders, rests, crossings, at)
    orders.append(rests.map(rest => [first] + rest))
  }

  orders
}

fn count_missing(starts_in: Country?, crossings: [Crossing]) -> Int {
  claim result == missing_from(starts_in, crossings)

  var place = starts_in, missing = 0
  for crossing in crossings {
    if crossing.left != place {
      missing += Int(place is not none) + Int(crossing.left is not none)
    }

    place = crossing.entered
  }

  missing
}
