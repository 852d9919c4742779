part of route

spec fn ending_of(route: [Crossing]) -> Ending {
  latest = route.last() else return Ending { country: none, is_open: false }
  Ending {
    country: latest.entered,
    is_open: latest.entered is not none and not latest.is_still_there,
  }
}

// The stamps that are missing before the last of these crossings.
spec fn missing_from(starts_in: Country?, route: [Crossing]) -> Int {
  claim 0 <= result <= 2 * route.size

  latest = route.last() else return 0
  earlier = route[..route.size - 1]
  place = if earlier.is_empty() { starts_in } else { ending_of(earlier).country }
  between = if latest.left == place {
    0
  } else {
    Int(place is not none) + Int(latest.left is not none)
  }

  missing_from(starts_in, earlier) + between
}

proof fn missing_adds_up(earlier: [Crossing], later: [Crossing]) {
  claim missing_from(none, earlier + later)
    == missing_from(none, earlier) + missing_from(ending_of(earlier).country, later)

  if later.size > 0 { missing_adds_up(earlier, later[..later.size - 1]) }
}

// What the search counts is what the page lists as missing.
proof fn missing_is_as_listed(route: [Crossing], count: Int) {
  require 0 <= count <= route.size
  decreases count
  claim missing_stamps(route, count)
    == missing_from(none, route[..count]) + Int(count > 0 and stays.lacks_exit(route, count - 1))

  if count > 0 { missing_is_as_listed(route, count - 1) }
}

// Whether a reading's route is that of the reading that it follows, and then its own day's.
spec fn is_linked(it: Reading, readings: [List<Reading>], day: Int) -> Bool {
  0 <= day < readings.size
    and if day == 0 {
      it.route.is_empty()
    } else {
      0 <= it.follows < readings[day - 1].size
        and it.route == readings[day - 1][it.follows].route + it.crossings
    }
}

spec fn are_linked(readings: [List<Reading>]) -> Bool {
  every day, of_day in readings { of_day.all(it => is_linked(it, readings, day)) }
}

spec fn has_as_good(readings: [Reading], ending: Ending, missing: Int) -> Bool {
  any it in readings { ending_of(it.crossings) == ending and it.missing <= missing }
}

spec fn missing_after(before: Reading, order: [Crossing]) -> Int {
  before.missing + missing_from(ending_of(before.crossings).country, order)
}

spec fn is_next(it: Reading, same_day: [Crossing], day_before: [Reading]) -> Bool {
  0 <= it.follows < day_before.size
    and is_order_of(it.crossings, same_day)
    and it.route == day_before[it.follows].route + it.crossings
    and it.missing == missing_after(day_before[it.follows], it.crossings)
}

spec fn is_matched(best: [Reading], before: Reading, order: [Crossing]) -> Bool {
  has_as_good(best, ending_of(order), missing_after(before, order))
}

spec fn prefers_entered(best: [Reading], same_day: [Crossing], before: Reading) -> Bool {
  best.size > 0
    and ending_of(best[0].crossings) == ending_of(same_day)
    and best[0].missing <= missing_after(before, same_day)
    and (best[0].route == before.route + same_day
      or best[0].missing < missing_after(before, same_day))
}

spec fn Reading.reads(self, days: [List<Crossing>]) -> Bool {
  is_reading(@route, days)
    and @missing == missing_from(none, @route)
    and ending_of(@crossings) == ending_of(@route)
}

// What the search knows after some days: no way to read them beats the one that it has kept for
// that ending, and the first that it has kept is as entered unless it's better.
spec fn are_best(readings: [Reading], days: [List<Crossing>]) -> Bool {
  entered = as_entered(days)
  readings.size > 0
    and readings.all(it => it.reads(days))
    and ending_of(readings[0].crossings) == ending_of(entered)
    and (readings[0].route == entered or readings[0].missing < missing_from(none, entered))
    and every other: List<Crossing> {
      if is_reading(other, days) {
        has_as_good(readings, ending_of(other), missing_from(none, other))
      }
    }
}

proof fn stay_best(day_before: [Reading], next: [Reading], days: [List<Crossing>]) {
  require days.size > 0 and days[days.size - 1].size > 0
  require are_best(day_before, days[..days.size - 1])
  require every it in next { is_next(it, days[days.size - 1], day_before) }
  require every order: List<Crossing> {
    if is_order_of(order, days[days.size - 1]) {
      day_before.all(before => is_matched(next, before, order))
    }
  }

  require prefers_entered(next, days[days.size - 1], day_before[0])
  claim are_best(next, days)

  same_day = days[days.size - 1]
  prove every it in next { it.reads(days) } by {
    missing_adds_up(day_before[it.follows].route, it.crossings)
  }

  prove every other: List<Crossing> {
    if is_reading(other, days) {
      has_as_good(next, ending_of(other), missing_from(none, other))
    }
  } by {
    cut = other.size - same_day.size
    missing_adds_up(other[..cut], other[cut..])
    prove has_as_good(day_before, ending_of(other[..cut]), missing_from(none, other[..cut]))
  }

  missing_adds_up(as_entered(days[..days.size - 1]), same_day)
}

spec fn Reading.missing_if_last(self) -> Int { @missing + Int(ending_of(@crossings).is_open) }

proof fn least_is_best(readings: [Reading], chosen: Reading, days: [List<Crossing>]) {
  require are_best(readings, days) and chosen.reads(days)
  require every it in readings { chosen.missing_if_last() <= it.missing_if_last() }
  require identical(chosen, readings[0]) or chosen.missing_if_last() < readings[0].missing_if_last()
  claim is_best_reading(chosen.route, days)

  missing_is_as_listed(as_entered(days), as_entered(days).size)
  prove every other: List<Crossing> {
    if is_reading(other, days) {
      chosen.missing_if_last() <= missing_stamps(other, other.size)
    }
  }
}

spec fn are_all_orders(orders: [List<Crossing>], crossings: [Crossing]) -> Bool {
  orders.size > 0
    and orders[0] == crossings
    and orders.all(order => is_order_of(order, crossings))
    and every order: List<Crossing> {
      if is_order_of(order, crossings) { orders.has(order) }
    }
}

// Whether these are the orders that begin with one of the first `count` crossings.
spec fn are_orders_up_to(orders: [List<Crossing>], crossings: [Crossing], count: Int) -> Bool {
  require 0 <= count <= crossings.size

  (if count == 0 { orders.is_empty() } else { orders.size > 0 and orders[0] == crossings })
    and orders.all(order => is_permutation(order, crossings))
    and every order: List<Crossing> {
      if is_permutation(order, crossings) and order.size > 0 and crossings[..count].has(order[0]) {
        orders.has(order)
      }
    }
}

proof fn move_to_front(crossings: [Crossing], at: Int, rest: [Crossing]) {
  require 0 <= at < crossings.size
  claim is_permutation([crossings[at]] + rest, crossings)
    == is_permutation(rest, crossings[..at] + crossings[at + 1..])
}

proof fn add_orders_from(
  orders: [List<Crossing>],
  rests: [List<Crossing>],
  crossings: [Crossing],
  at: Int,
) {
  require 0 <= at < crossings.size <= most_to_reorder
  require are_orders_up_to(orders, crossings, at)
  require are_all_orders(rests, crossings[..at] + crossings[at + 1..])
  claim are_orders_up_to(orders + rests.map(rest => [crossings[at]] + rest), crossings, at + 1)

  added = rests.map(rest => [crossings[at]] + rest)

  prove every order: List<Crossing> {
    if is_permutation(order, crossings) and order.size > 0 and order[0] == crossings[at] {
      added.has(order)
    }
  } by {
    move_to_front(crossings, at, order[1..])
  }
}

pub proof fn a_reading_keeps_its_days(route: [Crossing], days: [List<Crossing>]) {
  require is_reading(route, days) and are_days_in_order(days)
  claim is_in_date_order(route)
  claim every it in route {
    any same_day in days { same_day.has(it) }
  }

  claim every same_day in days {
    every it in same_day { route.has(it) }
  }

  if days.last() is some(latest) {
    cut = route.size - latest.size
    a_reading_keeps_its_days(route[..cut], days[..days.size - 1])
  }
}
