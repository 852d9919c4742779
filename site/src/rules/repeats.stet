// Sorts crossings into days, and leaves out any that's only a second record of another.
import ./countries { Country }
import ./crossings { Crossing }

// The crossings that count, for each day that has any. A day's are in the order they were entered.
pub fn counted_by_day(crossings: [Crossing]) -> List<List<Crossing>> {
  claim are_days_in_order(result)
  claim every counted in result {
    counted == as_counted(crossings.filter(it => it.day == counted[0].day))
  }

  // No stamp is made up, and none is lost.
  claim every counted in result {
    every it in counted { crossings.any(crossing => crossing.is_same_record(it)) }
  }

  claim every crossing in crossings {
    any counted in result { counted.any(it => crossing.repeats(it)) }
  }

  claim every counted in result {
    has_same_nights(counted, crossings.filter(it => it.day == counted[0].day))
  }

  claim every counted in result {
    has_same_still_there(counted, crossings.filter(it => it.day == counted[0].day))
  }

  by_day(crossings).map(same_day => without_repeats(same_day))
}

// Whether she still wakes in the country that the day's first record leaves, and sleeps in the one
// that its last enters. The counts of the days before and after rest on those two.
pub spec fn has_same_nights(counted: [Crossing], same_day: [Crossing]) -> Bool {
  (woke, slept) = (same_day.first()?.left, same_day.last()?.entered)
  (woke is none or counted.first()?.left == woke)
    and (slept is none or counted.last()?.entered == slept)
}

// Whether she's said to be still in just the countries that she said she was.
pub spec fn has_same_still_there(counted: [Crossing], same_day: [Crossing]) -> Bool {
  every country: Country {
    counted.any(it => it.is_still_there and it.entered == country)
      == same_day.any(it => it.is_still_there and it.entered == country)
  }
}

// Whether each list has crossings of one day, which is later than that of the list before it.
pub spec fn are_days_in_order(days: [List<Crossing>]) -> Bool {
  (every same_day in days {
    same_day.size > 0 and same_day.all(it => it.day == same_day[0].day)
  })
    and every later in 0..days.size {
      every earlier in 0..later { days[earlier][0].day < days[later][0].day }
    }
}

pub fn by_day(crossings: [Crossing]) -> List<List<Crossing>> {
  claim are_days_in_order(result)
  claim every same_day in result {
    same_day == crossings.filter(it => it.day == same_day[0].day)
  }

  claim every crossing in crossings { result.any(same_day => same_day.has(crossing)) }

  crossings.group_by(it => it.day).values().sorted_by(same_day => same_day[0].day)
}

// The way back may have lost a stamp, so that a real crossing looks like a second record. One is
// believed if the day would begin or end in another country without it.
pub spec fn not_ignored(same_day: [Crossing]) -> [Crossing] {
  kept = first_records(same_day)
  first = same_day.first() else return []
  last = same_day[same_day.size - 1]
  (if first.left is none or first.left == kept.first()?.left { [] } else { [first] })
    + kept
    + (if last.entered is none or last.entered == kept.last()?.entered { [] } else { [last] })
}

pub spec fn as_counted(same_day: [Crossing]) -> [Crossing] {
  kept = not_ignored(same_day)
  kept.map(it => it.with_still_there(any other in same_day {
    other.says_still_there_for(it) and not kept.has(other)
  }))
}

fn without_repeats(same_day: [Crossing]) -> List<Crossing> {
  claim result == as_counted(same_day)
  claim every it in result { same_day.any(crossing => crossing.is_same_record(it)) }
  claim every crossing in same_day { result.any(it => crossing.repeats(it)) }
  claim has_same_nights(result, same_day)
  claim has_same_still_there(result, same_day)

  first = same_day.first() else return []
  last = same_day[same_day.size - 1]
  var kept = without_second_records(same_day)
  if first.left is not none and first.left != kept.first()?.left { kept.insert(0, first) }
  if last.entered is not none and last.entered != kept.last()?.entered { kept.push(last) }
  with_still_there_carried(kept, same_day)
}

// "I haven't left since" may be on a record that's ignored, and then goes to the one that's kept.
fn with_still_there_carried(kept: [Crossing], same_day: [Crossing]) -> List<Crossing> {
  proved require kept.all(it => same_day.has(it))
  proved require same_day.all(crossing => kept.any(it => crossing.repeats(it)))
  claim has_same_still_there(result, same_day)

  kept.map(
    it => it.with_still_there(
      same_day.any(other => other.says_still_there_for(it) and not kept.has(other))
    )
  )
}

// Two records of one crossing, as from a stamp and a boarding pass, count as one. The fuller one is
// kept, or else the first. But if she crossed back that day, she may really have crossed twice.
pub spec fn is_second_record(same_day: [Crossing], at: Int) -> Bool {
  require 0 <= at < same_day.size

  this = same_day[at]
  has_better_record = any place, other in same_day {
    this.repeats(other) and (place < at or not other.repeats(this))
  }

  left_again = this.entered is none or any other in same_day { other.left == this.entered }
  came_back = this.left is none or any other in same_day { other.entered == this.left }
  has_better_record and not (left_again and came_back)
}

pub spec fn first_records(same_day: [Crossing]) -> [Crossing] {
  range_list(0, same_day.size)
    .filter(at => not is_second_record(same_day, at))
    .map(at => same_day[at])
}

fn without_second_records(same_day: [Crossing]) -> List<Crossing> {
  claim result == first_records(same_day)
  claim every it in result { same_day.has(it) }
  claim every crossing in same_day { result.any(it => crossing.repeats(it)) }

  var kept = List<Crossing>()
  for at, crossing in same_day {
    invariant kept
      == range_list(0, at).filter(i => not is_second_record(same_day, i)).map(i => same_day[i])

    is_repeat = same_day[..at].any(other => crossing.repeats(other))
      or same_day[at + 1..].any(other => crossing.repeats(other) and not other.repeats(crossing))
    if not is_repeat or is_crossed_back(crossing, same_day) { kept.push(crossing) }
  }

  prove every at in 0..same_day.size { kept.any(it => same_day[at].repeats(it)) } by {
    some_record_is_kept(same_day, at)
  }

  kept
}

// A record only gives way to one that's fuller or earlier, and that can't go on for ever.
proof fn some_record_is_kept(same_day: [Crossing], at: Int) {
  require 0 <= at < same_day.size
  decreases (Int(same_day[at].left is none) + Int(same_day[at].entered is none), at)
  claim first_records(same_day).any(it => same_day[at].repeats(it))

  if is_second_record(same_day, at) {
    prove every place, other in same_day {
      if same_day[at].repeats(other) and (place < at or not other.repeats(same_day[at])) {
        first_records(same_day).any(it => other.repeats(it))
      }
    } by {
      some_record_is_kept(same_day, place)
    }
  } else {
    prove first_records(same_day).has(same_day[at])
  }
}

fn is_crossed_back(crossing: Crossing, same_day: [Crossing]) -> Bool {
  (crossing.entered is none or same_day.any(other => other.left == crossing.entered))
    and (crossing.left is none or same_day.any(other => other.entered == crossing.left))
}
