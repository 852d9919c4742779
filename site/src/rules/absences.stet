// The times that she was away from one country, between her stays there.
import ./countries { Country }
import ./days { Day, Span }
import ./limits { Limit }
import ./stays { Bound, Stay }

// The time after one stay, up to the next in its country. With no next, it runs through today.
pub data Absence { before: Stay, after: Stay?, today: Day }

// The days that she may have left on. That's just one, unless the stamp is missing.
pub fn Absence.left(self) -> Span {
  Span { first: @before.sure.last, last: @before.possible.last }
}

pub fn Absence.came_back(self) -> Span? {
  after = try @after
  Span { first: after.possible.first, last: after.sure.first }
}

// The whole days away. She's away for the most days when she's there for the fewest.
pub fn Absence.span(self, bound: Bound) -> Span {
  Span {
    first: @before.span(bound.opposite()).last + 1,
    last: if @after is some(after) { after.span(bound.opposite()).first - 1 } else { @today },
  }
}

pub fn Absence.days_away(self, bound: Bound) -> Int { @span(bound).size() }

// Those that may have a whole day away, with the earliest first.
pub fn from_country(found: [Stay], country: Country, today: Day) -> List<Absence> {
  there = found.filter(stay => stay.country == country)
  List
    .filled_by(there.size, at => Absence { before: there[at], after: there.get(at + 1), today })
    .filter(it => it.days_away(:highest) > 0)
}

pub data Summary { count: Int, total: Int, longest: Int }

// One that may have no whole day away doesn't add to the lowest count.
pub fn sum_up(listed: [Absence], bound: Bound) -> Summary {
  lengths = listed.map(it => it.days_away(bound))
  Summary {
    count: lengths.count(it => it > 0),
    total: lengths.sum(),
    longest: lengths.max() else 0,
  }
}

// The country whose absences are shown: the first that she has stayed in, of the one that she chose
// and her first limit's first. Failing those, it's that of her latest stay.
pub fn country_to_show(chosen: Country?, entered: [Limit], found: [Stay]) -> Country? {
  for wanted in [chosen, entered.first()?.area.first()] {
    if found.any(stay => stay.country == wanted) { return wanted }
  }

  found.last()?.country
}
