// The times that she was away from one country, between her stays there.
import ./countries { Country }
import ./days { Day, Span }
import ./limits { Limit }
import ./stays { Bound, Stay, follow_each_other }

// The time after one stay, up to the next in its country. With no next, it runs through today.
pub data Absence { before: Stay, after: Stay?, today: Day }

// The days that she may have left on. That's just one, unless the stamp is missing.
pub fn Absence.left(self) -> Span {
  Span { first: @before.sure.last, last: @before.possible.last }
}

pub fn Absence.came_back(self) -> Span? {
  after = try @after
  Span { first: after.possible.first, last: after.sure.first }
}

// The whole days away. She's away for the most days when she's there for the fewest.
pub fn Absence.span(self, bound: Bound) -> Span {
  Span {
    first: @before.span(bound.opposite()).last + 1,
    last: if @after is some(after) { after.span(bound.opposite()).first - 1 } else { @today },
  }
}

pub fn Absence.days_away(self, bound: Bound) -> Int {
  // They're the whole days between its nearest two dates, or its furthest two.
  spec left = if bound is :lowest { @left().last } else { @left().first }
  spec back = if bound is :lowest { @came_back()?.first } else { @came_back()?.last }
  claim result == max(if back is some(day) { day - left - 1 } else { @today - left }, 0)

  @span(bound).size()
}

// Whether she's away for all of a day, some time after her first stay in a country. With `:lowest`
// she certainly is, and with `:highest` she may be.
pub spec fn is_away(found: [Stay], country: Country, day: Int, bound: Bound) -> Bool {
  (any stay in found { stay.country == country and stay.sure.first < day })
    and not any stay in found {
      stay.country == country and stay.span(bound.opposite()).has(day)
    }
}

// Whether these have each of her days away up to `last`, and no other day.
pub spec fn cover_days_away(listed: [Absence], found: [Stay], country: Country, last: Int) -> Bool {
  every day: Int {
    every bound: Bound {
      listed.any(it => it.span(bound).has(day))
        == (day <= last and is_away(found, country, day, bound))
    }
  }
}

// Whether they're in order with a day between them, so that none is listed twice or split in two.
pub spec fn are_apart(listed: [Absence]) -> Bool {
  every at, later in listed {
    every earlier in 0..at {
      listed[earlier].span(:highest).last + 1 < later.span(:highest).first
    }
  }
}

// Those that may have a whole day away, with the earliest first.
pub fn from_country(found: [Stay], country: Country, today: Day) -> List<Absence> {
  claim every it in result { it.days_away(:highest) > 0 }
  claim if follow_each_other(found, today) {
    cover_days_away(result, found, country, today) and are_apart(result)
  }

  there = found.filter(stay => stay.country == country)
  prove if follow_each_other(found, today) { follow_each_other(there, today) }
  var listed = List<Absence>()
  for at, before in there {
    // Those so far have her days away up to this stay.
    invariant if follow_each_other(found, today) {
      last = if at < there.size { there[at].sure.first - 1 } else { today }
      cover_days_away(listed, there, country, last)
        and are_apart(listed)
        and listed.all(it => it.span(:highest).last <= last)
    }

    absence = Absence { before, after: there.get(at + 1), today }
    if absence.days_away(:highest) > 0 { listed.push(absence) }
  }

  listed
}

pub data Summary { count: Int, total: Int, longest: Int }

// One that may have no whole day away doesn't add to the lowest count.
pub fn sum_up(listed: [Absence], bound: Bound) -> Summary {
  claim result.count == listed.count(it => it.days_away(bound) > 0)
  claim result.total == listed.sum(it => it.days_away(bound))
  claim listed.all(it => it.days_away(bound) <= result.longest)
  claim listed.is_empty() or listed.any(it => it.days_away(bound) == result.longest)

  lengths = listed.map(it => it.days_away(bound))
  Summary {
    count: lengths.count(it => it > 0),
    total: lengths.sum(),
    longest: lengths.max() else 0,
  }
}

// The country whose absences are shown: the first that she has stayed in, of the one that she chose
// and her first limit's first. Failing those, it's that of her latest stay.
pub fn country_to_show(chosen: Country?, entered: [Limit], found: [Stay]) -> Country? {
  claim if found.is_empty() { result is none } else { found.any(stay => stay.country == result) }

  for wanted in [chosen, entered.first()?.area.first()] {
    if found.any(stay => stay.country == wanted) { return wanted }
  }

  found.last()?.country
}
