// Pairs each entry with its exit, and works out what's known of a stay that lacks one of the two.
import ./countries { Country }
import ./crossings { Crossing, is_in_date_order }
import ./days { Day, Span }

// The two ends of a count that a missing stamp has left open.
pub type Bound = lowest | highest

pub fn Bound.opposite(self) -> Bound {
  if self is :lowest { :highest } else { :lowest }
}

pub type Evidence =
  | both_stamps
  | no_entry
  | no_exit
  | no_exit_yet  // It's the latest entry, so she may be there still.
  | still_there

pub data Stay {
  country: Country,
  evidence: Evidence,
  sure: Span,      // The days that she was certainly there.
  possible: Span,  // Those, and every day that the other stamps leave room for.
  crossing_id: Int,
  // The country of its pair's other stay, if she went straight from the one to the other.
  straight_with: Country? = none,
}

pub fn Stay.span(self, bound: Bound) -> Span {
  if bound is :lowest { @sure } else { @possible }
}

// The days that it has her in an area that has its country. If she went straight to or from another
// of the area's countries, she was in the one or the other on every day that's possible.
pub fn Stay.span_in(self, area: [Country], bound: Bound) -> Span {
  if @straight_with is some(other) and area.has(other) { @possible } else { @span(bound) }
}

pub fn Stay.lacks_stamp(self) -> Bool { @evidence is :no_entry | :no_exit | :no_exit_yet }

// The day of the one stamp that it has, if it lacks the other.
pub fn Stay.stamp_day(self) -> Int {
  if @evidence is :no_entry { @sure.last } else { @sure.first }
}

// This is so when the very first stamp is an exit.
pub fn Stay.has_no_known_start(self) -> Bool {
  @evidence is :no_entry and @possible.first == days.earliest
}

// Whether a stay that lacks a stamp is only certain on the day of its other one, and any other stay
// is certain throughout.
pub spec fn are_as_stamped(stamped: [Stay]) -> Bool {
  every stay in stamped {
    Span { first, last } = stay.possible
    first <= last
      and stay.straight_with is none
      and stay.sure == match stay.evidence {
        :no_entry => Span { first: last, last }
        :no_exit | :no_exit_yet => Span { first, last: first }
        :both_stamps | :still_there => stay.possible
      }
  }
}

// Whether each stay is over by today, and by the day that the next in its country may begin.
pub spec fn follow_each_other(found: [Stay], today: Int) -> Bool {
  every at, stay in found {
    days.earliest <= stay.possible.first <= stay.sure.first
      and stay.sure.first <= stay.sure.last <= stay.possible.last <= today
      and every earlier in 0..at {
        found[earlier].country != stay.country
          or found[earlier].possible.last <= stay.possible.first
      }
  }
}

// Whether the stay at `at` has no exit, and the next has no entry and ends at the next crossing.
pub fn is_pair(stamped: [Stay], at: Int) -> Bool {
  0 <= at < stamped.size - 1
    and stamped[at].evidence is :no_exit
    and stamped[at + 1].evidence is :no_entry
    and stamped[at].possible == stamped[at + 1].possible
}

// Whether the crossing at `at` puts her in a country on a day. For the lowest count, that takes a
// stamp on the day or at both ends of the stay. For the highest, one end is enough, and the stay
// may run to the crossing next to it.
pub spec fn places_her(
  route: [Crossing],
  at: Int,
  today: Int,
  country: Country,
  day: Int,
  bound: Bound,
) -> Bool {
  require 0 <= at < route.size

  here = route[at]
  is_latest = at + 1 == route.size
  previous_day = if at == 0 { days.earliest } else { route[at - 1].day }
  next_day = if is_latest { today } else { route[at + 1].day }
  has_entry = at > 0 and route[at - 1].entered == country
  has_exit = if is_latest { here.is_still_there } else { route[at + 1].left == country }

  after_entering = if has_exit or bound is :highest {
    here.day <= day <= next_day
  } else {
    day == here.day
  }

  before_leaving = if has_entry or bound is :highest {
    previous_day <= day <= here.day
  } else {
    day == here.day
  }

  (here.entered == country and after_entering) or (here.left == country and before_leaving)
}

// Whether the stays cover just the days that the first `count` crossings account for.
pub spec fn match_stamps(stays: [Stay], route: [Crossing], count: Int, today: Int) -> Bool {
  require count <= route.size

  stays.all(it => it.straight_with is none) and every country: Country {
    every day: Int {
      every bound: Bound {
        (any stay in stays { stay.country == country and stay.span(bound).has(day) })
          == any at in 0..count { places_her(route, at, today, country, day, bound) }
      }
    }
  }
}

// Whether the crossing at `at` leaves a country that the one before it didn't enter.
pub spec fn lacks_entry(route: [Crossing], at: Int) -> Bool {
  require 0 <= at < route.size

  route[at].left is not none and (at == 0 or route[at - 1].entered != route[at].left)
}

// Whether it enters a country that the next doesn't leave, and that she isn't said to be in still.
pub spec fn lacks_exit(route: [Crossing], at: Int) -> Bool {
  require 0 <= at < route.size

  is_closed = if at + 1 == route.size {
    route[at].is_still_there
  } else {
    route[at + 1].left == route[at].entered
  }

  route[at].entered is not none and not is_closed
}

// How many stamps the first `count` crossings lack.
pub spec fn missing_stamps(route: [Crossing], count: Int) -> Int {
  require count <= route.size

  range_list(0, count).sum(at => Int(lacks_entry(route, at)) + Int(lacks_exit(route, at)))
}

// Whether the stays show each stamp that the first `count` crossings lack, and no other.
pub spec fn expose_missing_stamps(stays: [Stay], route: [Crossing], count: Int) -> Bool {
  require count <= route.size

  stays.count(it => it.lacks_stamp()) == missing_stamps(route, count) and every at in 0..count {
    (not lacks_entry(route, at) or any it in stays {
      it.crossing_id == route[at].id and it.country == route[at].left and it.evidence is :no_entry
    })
      and (not lacks_exit(route, at) or any it in stays {
        it.crossing_id == route[at].id
          and it.country == route[at].entered
          and it.evidence is :no_exit | :no_exit_yet
      })
  }
}

// `route` has the crossings in the order that they happened.
pub fn along(route: [Crossing], today: Day) -> List<Stay> {
  claim match_stamps(result, route, route.size, today)
  claim expose_missing_stamps(result, route, route.size)

  // No count is in doubt unless a stamp is shown to be missing.
  claim every stay in result { stay.lacks_stamp() or stay.sure == stay.possible }
  claim if is_in_date_order(route) and route.all(it => it.day <= today) { are_as_stamped(result) }
  claim if is_in_date_order(route) and route.all(it => it.day <= today) {
    follow_each_other(result, today)
  }

  var found = List<Stay>()
  for at in 0..route.size {
    // The stays so far cover just what the crossings so far account for.
    invariant match_stamps(found, route, at, today)
    invariant expose_missing_stamps(found, route, at)

    // Only the stay that the last crossing began can run past it.
    invariant if is_in_date_order(route) and route.all(it => it.day <= today) {
      follow_each_other(found, today) and every stay in found {
        at > 0
          and stay.possible.last
            <= if stay.country == route[at - 1].entered {
              route.get(at)?.day else today
            } else {
              route[at - 1].day
            }
      }
    }

    if unentered_stay(route, at) is some(stay) { found.push(stay) }
    if entered_stay(route, at, today) is some(stay) { found.push(stay) }
  }

  found
}

// The stay that this crossing ends, unless the one before it began that stay.
fn unentered_stay(route: [Crossing], at: Int) -> Stay? {
  exit = route[at]
  country = try exit.left
  if at > 0 and route[at - 1].entered == country { return none }

  Stay {
    country,
    evidence: :no_entry,
    sure: Span { first: exit.day, last: exit.day },
    possible: Span {
      first: if at > 0 { route[at - 1].day } else { days.earliest },
      last: exit.day,
    },
    crossing_id: exit.id,
  }
}

// The stay that this crossing begins.
fn entered_stay(route: [Crossing], at: Int, today: Day) -> Stay? {
  entry = route[at]
  country = try entry.entered
  (evidence, last) = match route.get(at + 1) {
    some(next) if next.left == country => (Evidence.both_stamps, next.day)
    some(next) => (Evidence.no_exit, next.day)
    none if entry.is_still_there => (Evidence.still_there, today)
    none => (Evidence.no_exit_yet, today)
  }

  is_closed = evidence is :both_stamps | :still_there
  Stay {
    country,
    evidence,
    sure: Span { first: entry.day, last: if is_closed { last } else { entry.day } },
    possible: Span { first: entry.day, last },
    crossing_id: entry.id,
  }
}
