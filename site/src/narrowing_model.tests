// Puts generated stamps, documents and answers on the page, and compares what it shows with a slow
// model. That follows the rules' words a day at a time, and shares no code with them.
import test_tabs { css }
import ./pages { open_with, readings }
import ./rules/countries
import ./rules/days
import ./rules/documents { Document }
import ./rules/helpers { on }
import ./rules/limits { Limit }
import ./rules/words

with test_tabs

// The model's days run from 0, which is before any stamp, to today.
const today = 24
const day_zero = on("2027-03-01") - today

table Place | code: Str {
  spain     | "ES"
  italy     | "IT"
  argentina | "AR"
}

data Stamp { day: Int, left: Place?, entered: Place? }

// The model's own kind of document.
data Bill { place: Place, days: List<Int> }

// `at` is the crossing that begins it, or else the one that ends it.
data Visit { place: Place, at: Int, has_entry: Bool, has_exit: Bool, allowed: List<Int> }

fn from_to(first: Int, last: Int) -> List<Int> {
  List.filled_by(max(last + 1 - first, 0), i => first + i)
}

fn visits_of(stamps: [Stamp]) -> List<Visit> {
  var visits = List<Visit>()
  for at, stamp in stamps {
    (before, after) = (stamps.get(at - 1), stamps.get(at + 1))
    if stamp.left is some(place) and before?.entered != place {
      allowed = from_to(before?.day else 0, stamp.day)
      visits.push(Visit { place, at, has_entry: false, has_exit: true, allowed })
    }

    if stamp.entered is some(place) {
      allowed = from_to(stamp.day, after?.day else today)
      visits.push(Visit { place, at, has_entry: true, has_exit: after?.left == place, allowed })
    }
  }

  visits
}

fn pairs_of(visits: [Visit]) -> List<(Visit, Visit)> {
  visits.flat_map(
    first => visits
      .filter(second => not first.has_exit and not second.has_entry and second.at == first.at + 1)
      .map(second => (first, second))
  )
}

fn Bill.choices(self, visits: [Visit], day: Int) -> List<Visit> {
  visits.filter(it => it.place == @place and it.allowed.has(day))
}

fn Bill.days_in(self, visit: Visit, visits: [Visit]) -> List<Int> {
  @days.filter(day => @choices(visits, day) == [visit])
}

fn Bill.first_ruled_out(self, visits: [Visit]) -> Int? {
  @days.first_where(day => @choices(visits, day).is_empty())
}

fn Bill.is_later_than(self, other: Bill, visits: [Visit]) -> Bool {
  pairs_of(visits).any(
    ((first, second)) => @days_in(first, visits)
      .any(day => other.days_in(second, visits).any(it => it < day))
  )
}

fn Bill.warning(self, bills: [Bill], visits: [Visit]) -> Text? {
  if @first_ruled_out(visits) is some(day) {
    place = "{countries.name(@place.code)} on {words.date(day_zero + day)}"
    return "Your crossings don’t have you in {place}."
  }

  rest = bills.filter(it => it.first_ruled_out(visits) is none)
  clashes = rest.any(it => @is_later_than(it, visits) or it.is_later_than(self, visits))
  if clashes { "It clashes with another document." } else { none }
}

fn Visit.certain(self, counted: [Bill], visits: [Visit]) -> List<Int> {
  shown = counted.flat_map(it => it.days_in(self, visits))
  if @has_entry and @has_exit { return @allowed }
  if @has_entry {
    return @allowed.filter(day => day == @allowed[0] or shown.any(it => day <= it))
  }

  @allowed.filter(day => @allowed.last() == day or shown.any(it => it <= day))
}

fn Visit.possible(self, counted: [Bill], visits: [Visit]) -> List<Int> {
  @allowed.filter(day => pairs_of(visits).all(((first, second)) => {
    (self != first or second.certain(counted, visits).all(it => day <= it))
      and (self != second or first.certain(counted, visits).all(it => it <= day))
  }))
}

fn reading(area: [Place], counted: [Bill], visits: [Visit], straight: [(Visit, Visit)]) -> Text {
  there = visits.filter(it => area.has(it.place))
  crossed = straight.filter(((first, second)) => area.has(first.place) and area.has(second.place))
  certain = there.flat_map(it => it.certain(counted, visits))
    + crossed.flat_map(((first, _)) => first.allowed)
  possible = there.flat_map(it => it.possible(counted, visits))
  words.number_range(Set.of(certain).size, Set.of(possible).size)
}

// The fewest and most days of each run that she may have been away for, with the latest first.
fn absences_from(place: Place, counted: [Bill], visits: [Visit]) -> List<(Int, Int)> {
  there = visits.filter(it => it.place == place)
  certain = there.flat_map(it => it.certain(counted, visits))
  possible = there.flat_map(it => it.possible(counted, visits))
  var runs = List<List<Int>>()
  for day in 0..=today {
    if certain.has(day) or not certain.any(it => it < day) { continue }
    if certain.has(day - 1) { runs.insert(0, []) }
    runs[0].push(day)
  }

  runs.map(run => (run.count(day => not possible.has(day)), run.size))
}

// The numbers that the line above them has: how many, their days in all, and the longest.
fn summed_up(lengths: [(Int, Int)]) -> List<Text> {
  (fewest, most) = (lengths.map(it => it.0), lengths.map(it => it.1))
  [
    words.number_range(fewest.count(it => it > 0), most.size),
    words.number_range(fewest.sum(), most.sum()),
    words.number_range(fewest.max() else return [], most.max() else return []),
  ]
}

type Few = Int where 0 <= it <= 3
type Pick = Int where 0 <= it <= 59

// Each is the days since the one before, the country that's left and the one that's entered.
type Steps = List<(Few, Place?, Place?)> where it.size <= 2

// Each picks a stay and one of its days, and may run on past the end of that stay.
type Drawn = List<(Pick, Pick, Few)> where 3 <= it.size <= 8

test "the page's ranges, warnings and absences are those of a day-by-day model" (
  before: Steps,
  after: Steps,
  drawn: Drawn,
  went_straight: Bool,
) {
  set_time_limit(120s)

  // A day has one crossing at most, so that their order isn't in doubt.
  var stamps = List<Stamp>()
  pair: List<(Few, Place?, Place?)> = [(0, :argentina, :spain), (3, :italy, :argentina)]
  for (gap, left, entered) in before + pair + after {
    if left != entered {
      stamps.push(Stamp { day: (stamps.last()?.day else 0) + 1 + gap, left, entered })
    }
  }

  visits = visits_of(stamps)
  bills = drawn.map(((which, when, more)) => {
    visit = visits[which % visits.size]
    first = visit.allowed[when % visit.allowed.size]
    Bill { place: visit.place, days: from_to(first, first + more) }
  })

  areas: List<List<Place>> = [[:italy], [:spain, :italy], [:spain, :argentina]]
  lines = stamps.map(
    it => "{days.to_date(day_zero + it.day)} {it.left?.code else ""}>{it.entered?.code else ""}"
  )
  tab = open_with(
    lines.map(line => line[..]),
    areas.map(area => Limit {
      id: 0,
      name: "",
      area: area.map(it => Text(it.code)),
      rule: :present(:in_total),
      most: 90,
      since: day_zero,
    }),
    documents: bills.map(it => Document {
      id: 0,
      country: it.place.code,
      first: day_zero + it.days[0],
      last: day_zero + it.days[it.days.size - 1],
    }),
  )

  // She only answers for her first pair, which is the last on the page.
  pairs = pairs_of(visits)
  offers = tab.texts(css(".gap button")).filter(it => it.starts_with("I went"))
  expect offers
    == pairs.reversed().map(((_, to)) => "I went straight to {countries.name(to.place.code)}")
  straight = pairs[..Int(went_straight)]
  for (first, _) in straight {
    earlier =
      visits.count(it => it.at <= first.at and it != first and not (it.has_entry and it.has_exit))
    tab.click(css(".gap:nth-last-child({earlier + 1}) button:last-child"))
  }

  counted = bills.filter(it => it.warning(bills, visits) is none)
  expect readings(tab) == areas.map(area => reading(area, counted, visits, straight))
  expect tab.texts(css("#missing .remark")).sorted()
    == bills.filter_map(it => it.warning(bills, visits)).sorted()

  tab.click("Absences")
  for place in Place.all {
    tab.type("Away from", countries.name(place.code))
    lengths = absences_from(place, counted, visits)
    expect tab.texts(css("tbody td:last-child"))
      == lengths.map(((fewest, most)) => words.number_range(fewest, most))
    expect tab.texts(css(".summed-up"))[0]
        .split(' ')
        .list()
        .filter(word => word[0].is_digit())
        .map(word => Text(word))
      == summed_up(lengths)
  }
}
