// Unbroken residence. It begins on a day that she's there, runs on through the absences that the
// limit allows, and falls to nothing when one of them lasts too long.
import ./days { Day }
import ./itinerary { Itinerary }
import ./limits { Length, Limit, every_day_or_fewer }
import ./meter { Meter, Range }
import ./stays { Bound }

// How many days of unbroken residence she has on `day`, if none before `first` count.
pub spec fn unbroken_days(
  limit: Limit,
  itinerary: Itinerary,
  first: Int,
  day: Int,
  bound: Bound,
) -> Int {
  require Int.min_value() <= first and day <= Int.max_value()
  decreases max(day + 1 - first, 0)

  if day < first { return 0 }
  so_far = unbroken_days(limit, itinerary, first, day - 1, bound)
  is_away = limit.counts(itinerary, day, bound.opposite())
  is_away_too_long = limit.exact_count(itinerary, day, bound.opposite()) > limit.most
  if is_away and (so_far == 0 or is_away_too_long) { 0 } else { so_far + 1 }
}

// A residence limit's count is over just when she has been away for more than `most` days in a row.
pub proof fn too_long_means_in_a_row(limit: Limit, itinerary: Itinerary, day: Day, bound: Bound) {
  require limit.rule is :residence(_)
  claim (limit.exact_count(itinerary, day, bound) > limit.most)
    == every earlier in day - limit.most..=day {
      earlier >= (limit.since else earlier)
        and not itinerary.is_in(limit.area, earlier, bound.opposite())
    }

  every_day_or_fewer(limit, itinerary, limit.window_start(day), day, bound)
}

// No break is missed: her unbroken days only fall to nothing in an absence that's too long and that
// follows a day there. If no stamp is missing, that's just what `Limit.is_over` reports.
pub proof fn every_fall_is_a_break(limit: Limit, itinerary: Itinerary, day: Day, bound: Bound) {
  spec since = limit.since else days.earliest

  require limit.rule is :residence(_)
  require unbroken_days(limit, itinerary, since, day - 1, bound) != 0
  require unbroken_days(limit, itinerary, since, day, bound) == 0

  claim limit.exact_count(itinerary, day, bound.opposite()) > limit.most
  claim limit.begins_before(itinerary, limit.window_start(day), bound)

  too_long_means_in_a_row(limit, itinerary, day, bound.opposite())
  residence_takes_a_day_there(limit, itinerary, since, day - 1, bound)
}

proof fn residence_takes_a_day_there(
  limit: Limit,
  itinerary: Itinerary,
  first: Int,
  day: Int,
  bound: Bound,
) {
  require limit.rule is :residence(_) and Int.min_value() <= first and day <= Int.max_value()
  decreases max(day + 1 - first, 0)
  claim unbroken_days(limit, itinerary, first, day, bound) >= 0
  claim unbroken_days(limit, itinerary, first, day, bound) == 0
    or any earlier in first..=day { itinerary.is_in(limit.area, earlier, bound) }

  if first <= day {
    residence_takes_a_day_there(limit, itinerary, first, day - 1, bound)
  }
}

// The days of unbroken residence, for each day of the meter's calendar.
pub fn ranges(meter: Meter) -> List<Range> {
  spec first = meter.calendar.first
  spec since = max(meter.limit.since else first, first)
  claim result.size == meter.calendar.size()
  claim every i, run in result {
    run.lowest == unbroken_days(meter.limit, meter.itinerary, since, first + i, :lowest)
      and run.highest == unbroken_days(meter.limit, meter.itinerary, since, first + i, :highest)
  }

  (shortest, longest) = (runs(meter, :lowest), runs(meter, :highest))
  List.filled_by(shortest.size, i => Range { lowest: shortest[i], highest: longest[i] })
}

fn runs(meter: Meter, bound: Bound) -> List<Int> {
  claim result.size == meter.calendar.size()
  claim every i, run in result {
    run == unbroken_days(
      meter.limit,
      meter.itinerary,
      first_counted(meter),
      meter.calendar.first + i,
      bound,
    )
  }

  first = first_counted(meter)
  absence = bound.opposite()
  var found = List<Int>(), run = 0
  for i in 0..meter.calendar.size() {
    invariant run
      == unbroken_days(meter.limit, meter.itinerary, first, meter.calendar.first + i - 1, bound)

    day = meter.calendar.first + i
    is_away_too_long = meter.count(day, absence) > meter.limit.most
    holds = not meter.is_counted(day, absence) or (run != 0 and not is_away_too_long)
    run = if day >= first and holds { run + 1 } else { 0 }
    found.push(run)
  }

  found
}

fn first_counted(meter: Meter) -> Int {
  max(meter.limit.since else meter.calendar.first, meter.calendar.first)
}

// The day that completes the residence that she needs. It has no latest if she may have none now.
pub data GoalDay { earliest: Int, latest: Int? }

// Whether `last` is the final day of a whole period of this length that begins on `first`.
pub spec fn completes(goal: Length, first: Int, last: Int) -> Bool {
  goal.holds(first, last) and not goal.holds(first, last + 1)
}

// When the residence that she has on `day` is long enough, if nothing breaks it first.
pub fn goal_day(goal: Length, run: Range, day: Int) -> GoalDay? {
  claim (result is none) == (run.highest == 0)
  claim if result is some(it) {
    completes(goal, day + 1 - run.highest, it.earliest) and match it.latest {
      some(latest) => run.lowest != 0 and completes(goal, day + 1 - run.lowest, latest)
      none => run.lowest == 0
    }
  }

  // However long she has really lived there, her own day is never outside the two.
  claim every length in max(run.lowest, 1)..=run.highest {
    every last: Int {
      if completes(goal, day + 1 - length, last) {
        result is some(it) and it.earliest <= last <= (it.latest else last)
      }
    }
  }

  if run.highest == 0 { return none }
  GoalDay {
    earliest: goal.last_day(day + 1 - run.highest),
    latest: if run.lowest == 0 { none } else { goal.last_day(day + 1 - run.lowest) },
  }
}
