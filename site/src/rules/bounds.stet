// The proof that the truth lies between the lowest and the highest count. Nothing here is run.
import ./days
import ./itinerary { Itinerary }
import ./limits { Limit }
import ./stays { Bound, Stay }
import ./tally { days_where }

// `found` is what the stays would be if the missing stamps turned up, on any days that they could.
pub spec fn fills_in(found: [Stay], recorded: [Stay]) -> Bool {
  found.size == recorded.size and every i, stay in recorded {
    found[i].country == stay.country
      and found[i].sure == found[i].possible
      and stay.possible.first <= found[i].sure.first <= stay.sure.first
      and stay.sure.last <= found[i].sure.last <= stay.possible.last
  }
}

pub proof fn truth_is_within_bounds(
  limit: Limit,
  known: Itinerary,
  truth: Itinerary,
  day: Int,
  bound: Bound,
) {
  require fills_in(truth.stays, known.stays) and truth.plan == known.plan
  require days.earliest <= day <= days.latest
  claim limit.exact_count(known, day, :lowest) <= limit.exact_count(truth, day, bound)
  claim limit.exact_count(truth, day, bound) <= limit.exact_count(known, day, :highest)

  window_is_within_bounds(limit, known, truth, limit.window_start(day), day, bound)
}

proof fn window_is_within_bounds(
  limit: Limit,
  known: Itinerary,
  truth: Itinerary,
  first: Int,
  last: Int,
  bound: Bound,
) {
  require fills_in(truth.stays, known.stays) and truth.plan == known.plan
  decreases max(last + 1 - first, 0)
  claim days_where(first, last, day => limit.counts(known, day, :lowest))
    <= days_where(first, last, day => limit.counts(truth, day, bound))
    <= days_where(first, last, day => limit.counts(known, day, :highest))

  if first <= last {
    window_is_within_bounds(limit, known, truth, first, last - 1, bound)
  }
}
