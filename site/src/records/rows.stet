// What the tables under the strip list, and Missing stamps.
import fields { Fields }
import time
import ../rules/absences { Absence }
import ../rules/countries { Country }
import ../rules/crossings { Crossing }
import ../rules/days { Span }
import ../rules/documents { Document, SetAside }
import ../rules/going_straight { Answer, answer_for }
import ../rules/itinerary { is_recorded_in, recorded_days }
import ../rules/stays { Bound, Stay }
import ../rules/tally { days_where }

pub data CrossingRow {
  id: Int,
  date: time.Date,
  left: Text,
  entered: Text,
  note: Text,
  warning: Text,
}

pub CrossingRow is Fields

// The latest comes first. `route` leaves out the repeats, but they're listed so they can be
// deleted.
pub fn of_crossings(entered: [Crossing], route: [Crossing], found: [Stay]) -> List<CrossingRow> {
  counted = Set.of(route.map(it => it.id))
  repeats = entered.filter(it => not counted.has(it.id))
  doubtful = found.filter(stay => stay.lacks_stamp())
  (route + repeats).sorted_by(it => it.day).reversed().map(crossing => CrossingRow {
    id: crossing.id,
    date: days.to_date(crossing.day),
    left: countries.name_or_blank(crossing.left),
    entered: countries.name_or_blank(crossing.entered),
    note: crossing.note,
    warning: if counted.has(crossing.id) {
      what_is_missing(crossing.id, doubtful)
    } else {
      "repeat, counted once"
    },
  })
}

fn what_is_missing(id: Int, doubtful: [Stay]) -> Text {
  doubtful
    .filter(stay => stay.crossing_id == id)
    .map(stay => if stay.evidence is :no_entry { "no entry" } else { "no exit" })
    .join(", ")
}

// `stamped` is the same stay, before any document narrowed it. If it's in a pair, `pair` is the
// answer that she can give.
pub data GapRow { stay: Stay, stamped: Stay, pair: Answer? }

// The stays that lack a stamp, with the latest first.
pub fn of_gaps(found: [Stay], stamped: [Stay]) -> List<GapRow> {
  var gaps = List<GapRow>()
  for at, stay in reverse found {
    if not stay.lacks_stamp() { continue }
    pair = answer_for(stamped, at) else answer_for(stamped, at - 1)
    gaps.push(GapRow { stay, stamped: stamped[at], pair })
  }

  gaps
}

pub data DocumentRow {
  id: Int,
  first: time.Date,
  last: time.Date,
  country: Text,
  what: Text,
  warning: Text,
}

pub DocumentRow is Fields

// Of two that begin on one day, the one that she entered later comes first.
pub fn of_documents(entered: [Document], set_aside: [SetAside]) -> List<DocumentRow> {
  uncounted = Set.of(set_aside.map(it => it.document.id))
  entered.reversed().map(document => DocumentRow {
    id: document.id,
    first: days.to_date(document.first),
    last: days.to_date(document.last),
    country: countries.name(document.country),
    what: document.what,
    warning: if uncounted.has(document.id) { "set aside" } else { "" },
  })
}

pub data YearRow { year: Text, country: Text, lowest: Int, highest: Int }

pub YearRow is Fields

// The days in each country, for each year from that of `record.first` up to `record.last`.
pub fn of_years(found: [Stay], visited: [Country], record: Span) -> List<YearRow> {
  var years = List<YearRow>()
  for year in days.to_date(record.first).year..=days.to_date(record.last).year {
    span = days.whole_year(year).overlap(Span { ..record, first: days.earliest })
    for country in visited {
      highest = days_in(found, country, span, :highest)
      if highest == 0 { continue }
      lowest = days_in(found, country, span, :lowest)
      years.push(YearRow { year: "{year}", country: countries.name(country), lowest, highest })
    }
  }

  years
}

fn days_in(found: [Stay], country: Country, span: Span, bound: Bound) -> Int {
  claim result
    == days_where(span.first, span.last, day => is_recorded_in(found, [country], day, bound))

  recorded_days(found, [country], span, bound).count(span.first, span.last)
}

// The table sorts by the first three fields, and draws the absence.
pub data AbsenceRow { left: time.Date, came_back: time.Date, highest: Int, absence: Absence }

pub AbsenceRow is Fields

// "Not yet" sorts after every day that she came back on.
pub fn of_absences(listed: [Absence]) -> List<AbsenceRow> {
  listed.map(absence => AbsenceRow {
    left: days.to_date(absence.left().first),
    came_back: days.to_date(absence.span(:highest).last + 1),
    highest: absence.days_away(:highest),
    absence,
  })
}
