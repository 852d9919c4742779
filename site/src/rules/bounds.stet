// The proof that the truth lies between the lowest and the highest count. Nothing here is run.
import ./countries { Country }
import ./days { Day }
import ./itinerary { Itinerary }
import ./limits { Limit }
import ./residence { unbroken_days }
import ./stays { Bound, Stay }
import ./tally { days_where }

// `found` is what the stays would be if the missing stamps turned up, on any days that they could.
// If she's said to have gone straight to or from a country, she was there for the rest of a stay's
// possible days.
pub spec fn fills_in(found: [Stay], recorded: [Stay]) -> Bool {
  found.size == recorded.size and every i, stay in recorded {
    found[i].country == stay.country
      and found[i].sure == found[i].possible
      and stay.possible.first <= found[i].sure.first <= stay.sure.first
      and stay.sure.last <= found[i].sure.last <= stay.possible.last
      and (stay.straight_with is not some(other)
        or every day in stay.possible.first..=stay.possible.last {
          found[i].sure.has(day) or any it in found { it.country == other and it.sure.has(day) }
        })
  }
}

// So `counts_are_within_bounds` holds for any such filling in.
pub proof fn filling_in_keeps_to_the_brackets(known: Itinerary, truth: Itinerary, area: [Country]) {
  require fills_in(truth.stays, known.stays) and truth.plan == known.plan
  claim brackets(known, truth, area)
}

// Whether she's really there on each day that she surely is, and only on days that she may be.
pub spec fn brackets(known: Itinerary, truth: Itinerary, area: [Country]) -> Bool {
  every day: Int {
    every bound: Bound {
      (not known.is_in(area, day, :lowest) or truth.is_in(area, day, bound))
        and (not truth.is_in(area, day, bound) or known.is_in(area, day, :highest))
    }
  }
}

// Whether a limit's true count on a day, and her true residence since `since`, are in their ranges.
// A real excess or break is always found possible, and only a real one is found certain.
pub spec fn is_within_bounds(
  limit: Limit,
  known: Itinerary,
  truth: Itinerary,
  since: Day,
  day: Day,
  bound: Bound,
) -> Bool {
  (count, run) =
    (limit.exact_count(truth, day, bound), unbroken_days(limit, truth, since, day, bound))
  limit.exact_count(known, day, :lowest) <= count
    and count <= limit.exact_count(known, day, :highest)
    and unbroken_days(limit, known, since, day, :lowest) <= run
    and run <= unbroken_days(limit, known, since, day, :highest)
    and (not limit.is_over(truth, day, bound) or limit.is_over(known, day, :highest))
    and (not limit.is_over(known, day, :lowest) or limit.is_over(truth, day, bound))
}

pub proof fn counts_are_within_bounds(
  limit: Limit,
  known: Itinerary,
  truth: Itinerary,
  since: Day,
  day: Day,
  bound: Bound,
) {
  require brackets(known, truth, limit.area)
  claim is_within_bounds(limit, known, truth, since, day, bound)

  // A day more in the area never lowers the days present or the residence, or raises the days away.
  window_is_within_bounds(limit, known, truth, limit.window_start(day), day, bound)
  residence_is_within_bounds(limit, known, truth, since, day, bound)
}

proof fn window_is_within_bounds(
  limit: Limit,
  known: Itinerary,
  truth: Itinerary,
  first: Int,
  last: Int,
  bound: Bound,
) {
  require brackets(known, truth, limit.area)
  require Int.min_value() <= first and last <= Int.max_value()
  decreases max(last + 1 - first, 0)
  claim days_where(first, last, day => limit.counts(known, day, :lowest))
    <= days_where(first, last, day => limit.counts(truth, day, bound))
    <= days_where(first, last, day => limit.counts(known, day, :highest))

  if first <= last {
    window_is_within_bounds(limit, known, truth, first, last - 1, bound)
  }
}

proof fn residence_is_within_bounds(
  limit: Limit,
  known: Itinerary,
  truth: Itinerary,
  since: Day,
  day: Day,
  bound: Bound,
) {
  require brackets(known, truth, limit.area)
  decreases max(day + 1 - since, 0)
  claim 0
    <= unbroken_days(limit, known, since, day, :lowest)
    <= unbroken_days(limit, truth, since, day, bound)
    <= unbroken_days(limit, known, since, day, :highest)

  window_is_within_bounds(limit, known, truth, limit.window_start(day), day, bound.opposite())
  if since < day {
    residence_is_within_bounds(limit, known, truth, since, day - 1, bound)
  }
}
