// The proof that if no stamp is missing, it doesn't matter what order a day's crossings are entered
// in. Nothing here is run.
import ./countries { Country }
import ./crossings { Crossing, is_in_date_order }
import ./days { Day }
import ./lost_stamps { is_whole, was_in }
import ./repeats { are_days_in_order, is_second_record }
import ./route { as_entered, is_best_reading, is_reading }
import ./stays { lacks_entry, lacks_exit, missing_stamps }

// `entered` is what `counted_by_day` gives, and `read_as` what `in_order` makes of it.
pub proof fn a_whole_journey_is_put_together_again(
  journey: List<Crossing>,
  entered: [List<Crossing>],
  read_as: [Crossing],
  today: Day,
  country: Country,
  day: Int,
) {
  require is_whole(journey, today) and is_reading(journey, entered)
  require are_days_in_order(entered) and is_best_reading(read_as, entered)
  claim is_whole(read_as, today)
  claim was_in(read_as, today, country, day) == was_in(journey, today, country, day)

  route.a_reading_keeps_its_days(read_as, entered)
  readings_have_the_same_crossings(read_as, journey, entered)
  none_are_missing(journey, journey.size)
  none_are_missing(read_as, read_as.size)

  // The journey is a reading with no stamp missing, so the best reading has none missing either.
  prove missing_stamps(read_as, read_as.size) == 0 and is_whole(read_as, today)

  // Where she was then follows from counting stamps, which their order doesn't come into.
  stamps_say_where(journey, today, country, day)
  stamps_say_where(read_as, today, country, day)
}

// Nor is any of its crossings left out as a repeat, even if she made the same one twice in a day.
pub proof fn a_whole_journey_has_no_repeats(
  journey: [Crossing],
  same_day: [Crossing],
  today: Day,
  at: Int,
) {
  require is_whole(journey, today) and 0 <= at < same_day.size
  require every it in same_day { journey.has(it) }
  require every it in journey { same_day.has(it) == (it.day == same_day[at].day) }
  require every place, it in same_day { place == at or it.id != same_day[at].id }
  claim not is_second_record(same_day, at)
}

proof fn readings_have_the_same_crossings(
  one: [Crossing],
  other: [Crossing],
  days: [List<Crossing>],
) {
  require is_reading(one, days) and is_reading(other, days)
  claim is_permutation(one, other)

  if days.last() is some(latest) {
    (cut, other_cut) = (one.size - latest.size, other.size - latest.size)
    readings_have_the_same_crossings(one[..cut], other[..other_cut], days[..days.size - 1])
  }
}

proof fn none_are_missing(crossings: [Crossing], count: Int) {
  require 0 <= count <= crossings.size
  decreases count
  claim missing_stamps(crossings, count) >= 0
  claim (missing_stamps(crossings, count) == 0) == every at in 0..count {
    not lacks_entry(crossings, at) and not lacks_exit(crossings, at)
  }

  if count > 0 { none_are_missing(crossings, count - 1) }
}

// How many more times she has entered a country than left it, before a day.
spec fn balance(crossings: [Crossing], country: Country, day: Int) -> Int {
  crossings.sum(it => if it.day < day {
    Int(it.entered == country) - Int(it.left == country)
  } else {
    0
  })
}

// She's there on a day that she has its stamp, or that she woke there.
spec fn is_there(crossings: [Crossing], country: Country, day: Int) -> Bool {
  balance(crossings, country, day) > 0
    or crossings.any(it => it.day == day and (it.entered == country or it.left == country))
}

proof fn stamps_say_where(journey: [Crossing], today: Day, country: Country, day: Int) {
  require is_whole(journey, today)
  claim was_in(journey, today, country, day) == (day <= today and is_there(journey, country, day))

  balance_says_where_she_woke(journey, today, country, day, journey.size)
}

proof fn balance_says_where_she_woke(
  journey: [Crossing],
  today: Day,
  country: Country,
  day: Int,
  count: Int,
) {
  require is_whole(journey, today) and 0 <= count <= journey.size
  decreases count
  claim balance(journey[..count], country, day) == Int(any at in 0..count {
    journey[at].entered == country
      and journey[at].day < day
      and (at + 1 == count or day <= journey[at + 1].day)
  })

  if count > 0 {
    balance_says_where_she_woke(journey, today, country, day, count - 1)
  }
}
