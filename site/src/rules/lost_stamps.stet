// The proof that starts from what really happened, loses some of its stamps, and ends at the counts
// that the page works out from the rest. Nothing here is run.
import ./bounds { brackets, counts_are_within_bounds, is_within_bounds }
import ./countries { Country }
import ./crossings { Crossing, is_in_date_order }
import ./days { Day }
import ./itinerary { Itinerary, is_recorded_in }
import ./limits { Limit }
import ./plan { Trip }
import ./route { as_entered, is_best_reading }
import ./stays { Bound, lacks_entry, lacks_exit, missing_stamps, places_her }

// Whether these could be all the crossings that she made up to today, in order and with every
// stamp.
pub spec fn is_whole(journey: [Crossing], today: Day) -> Bool {
  is_in_date_order(journey) and every at, crossing in journey {
    crossing.day <= today and not lacks_entry(journey, at) and not lacks_exit(journey, at)
  }
}

// On a whole journey, she's in a country from the day that she enters it until she next crosses.
pub spec fn was_in(journey: [Crossing], today: Day, country: Country, day: Int) -> Bool {
  any at, entry in journey {
    entry.entered == country and entry.day <= day <= (journey.get(at + 1)?.day else today)
  }
}

// Whether the passport has what's left of the journey's stamps. `sources` says which of the
// journey's crossings each of the passport's is from. No record can show a stay, or an absence,
// that has lost both of its stamps, so those are ruled out.
pub spec fn is_left_of(passport: [Crossing], journey: [Crossing], sources: [Int]) -> Bool {
  sources.size == passport.size
    and (every at, source in sources {
      0 <= source < journey.size
        and passport[at].repeats(journey[source])
        and every earlier in 0..at { sources[earlier] < source }
    })
    and keeps_each_stay(passport, journey, sources)
    and keeps_each_absence(passport, journey, sources)
}

spec fn keeps_each_stay(passport: [Crossing], journey: [Crossing], sources: [Int]) -> Bool {
  require sources.size == passport.size

  every real, entry in journey {
    entry.entered is none or any at, source in sources {
      (source == real and passport[at].entered is not none)
        or (source == real + 1 and passport[at].left is not none)
    }
  }
}

// An entry that seems to have its exit, or where she says that she still is, had no absence after
// it.
spec fn keeps_each_absence(passport: [Crossing], journey: [Crossing], sources: [Int]) -> Bool {
  require sources.size == passport.size

  every at, source in sources {
    if passport[at].entered is not none and not lacks_exit(passport, at) {
      source + 1 == (sources.get(at + 1) else journey.size)
    }
  }
}

// `entered` is what `counted_by_day` gives, so the days may have come in any order, and with
// repeats. Each day's crossings have to be in the order that they happened, and no other order may
// explain more of the stamps, or the page believes that one.
pub proof fn what_happened_is_within_bounds(
  journey: [Crossing],
  entered: [List<Crossing>],
  sources: [Int],
  read_as: [Crossing],
  known: Itinerary,
  truth: Itinerary,
  base: Country?,
  limit: Limit,
  since: Day,
  day: Day,
  bound: Bound,
) {
  spec passport = as_entered(entered)
  spec today = known.plan.today

  require is_whole(journey, today) and is_left_of(passport, journey, sources)
  require is_best_reading(read_as, entered)
  require missing_stamps(read_as, read_as.size) >= missing_stamps(passport, passport.size)
  require known.is_from(read_as, today, base, known.plan.trips)
  require truth.is_from(journey, today, base, known.plan.trips)

  claim is_within_bounds(limit, known, truth, since, day, bound)

  lost_stamps_bracket_the_truth(
    known, truth, read_as, journey, sources, today, base, known.plan.trips, limit.area,
  )
  counts_are_within_bounds(limit, known, truth, since, day, bound)
}

// So `truth` above is what really happened, whichever bound it's asked for.
pub proof fn a_whole_journey_has_no_doubt(
  truth: Itinerary,
  journey: [Crossing],
  today: Day,
  base: Country?,
  trips: [Trip],
  area: [Country],
  day: Int,
  bound: Bound,
) {
  require is_whole(journey, today) and truth.is_from(journey, today, base, trips)
  require Int.min_value() <= day <= Int.max_value()
  claim is_recorded_in(truth.stays, area, day, bound)
    == any country in area { was_in(journey, today, country, day) }
  claim truth.plan.base is not some(it) or it.is_sure

  prove every country in area {
    is_stamped_in(journey, today, country, day, bound) == was_in(journey, today, country, day)
  }
}

spec fn is_stamped_in(
  route: [Crossing],
  today: Day,
  country: Country,
  day: Int,
  bound: Bound,
) -> Bool {
  any at in 0..route.size { places_her(route, at, today, country, day, bound) }
}

proof fn recorded_as_stamped(
  it: Itinerary,
  route: [Crossing],
  today: Day,
  area: [Country],
  day: Int,
  bound: Bound,
) {
  require stays.match_stamps(it.stays, route, route.size, today)
  require Int.min_value() <= day <= Int.max_value()
  claim is_recorded_in(it.stays, area, day, bound)
    == any country in area { is_stamped_in(route, today, country, day, bound) }
}

proof fn the_rest_say_roughly_where(
  passport: [Crossing],
  journey: [Crossing],
  sources: [Int],
  today: Day,
  country: Country,
  day: Int,
) {
  require is_whole(journey, today) and is_left_of(passport, journey, sources)
  claim if is_stamped_in(passport, today, country, day, :lowest) {
    was_in(journey, today, country, day)
  }

  claim if was_in(journey, today, country, day) {
    is_stamped_in(passport, today, country, day, :highest)
  }
}

proof fn lost_stamps_bracket_the_truth(
  known: Itinerary,
  truth: Itinerary,
  passport: [Crossing],
  journey: [Crossing],
  sources: [Int],
  today: Day,
  base: Country?,
  trips: [Trip],
  area: [Country],
) {
  require is_whole(journey, today) and is_left_of(passport, journey, sources)
  require known.is_from(passport, today, base, trips) and truth.is_from(journey, today, base, trips)
  claim brackets(known, truth, area)

  prove every day: Int {
    every bound: Bound {
      (not known.is_in(area, day, :lowest) or truth.is_in(area, day, bound))
        and (not truth.is_in(area, day, bound) or known.is_in(area, day, :highest))
    }
  } by {
    a_whole_journey_has_no_doubt(truth, journey, today, base, trips, area, day, bound)
    recorded_as_stamped(known, passport, today, area, day, :lowest)
    recorded_as_stamped(known, passport, today, area, day, :highest)
    prove every country in area {
      (not is_stamped_in(passport, today, country, day, :lowest)
          or was_in(journey, today, country, day))
        and (not was_in(journey, today, country, day)
          or is_stamped_in(passport, today, country, day, :highest))
    } by {
      the_rest_say_roughly_where(passport, journey, sources, today, country, day)
    }
  }
}

// The conditions above can be met: here she lost the exit from a stay, and the entry to the next.
pub proof fn stamps_can_be_lost_like_this() {
  spec journey = [
    Crossing { id: 1, day: 1, entered: "IT" },
    Crossing { id: 2, day: 5, left: "IT", entered: "AR" },
    Crossing { id: 3, day: 9, left: "AR" },
  ]
  claim is_whole(journey, 20) and is_left_of([journey[0], journey[2]], journey, [0, 2])
}
