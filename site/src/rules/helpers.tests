import time
import ./crossings { Crossing }
import ./days { Day, Span }
import ./documents { Document }
import ./itinerary { Itinerary }
import ./limits { Length, Limit, Period, Rule, Unit }
import ./meter { Meter }
import ./plan { Trip }

pub fn on(date: Str) -> Day {
  days.from_date(time.Date.parse(date) else panic("that isn't a date")) else panic("out of range")
}

pub fn span(first: Str, last: Str) -> Span { Span { first: on(first), last: on(last) } }

// Reads lines such as "2024-03-01 AR>IT". Either country may be left out.
pub fn stamps(lines: [Str]) -> List<Crossing> {
  List.filled_by(lines.size, id => {
    (left, some(entered)) = lines[id][11..].cut('>') else panic("there's no >")
    Crossing { id, day: on(lines[id][..10]), left: code(left), entered: code(entered) }
  })
}

fn code(text: Str) -> Text? {
  if text.is_empty() { none } else { text }
}

pub fn document(country: Str, first: Str, last: Str? = none) -> Document {
  Document { id: 0, country, first: on(first), last: on(last else first) }
}

pub fn trip_to(country: Str, first: Str, last: Str) -> Trip {
  Trip { id: 0, country, first: on(first), last: on(last) }
}

pub fn rolling(amount: Int, unit: Unit) -> Period { :rolling(Length { amount, unit }) }

pub fn on_italy(rule: Rule, most: Int, since: Str? = none) -> Limit {
  Limit { id: 0, name: "", area: ["IT"], rule, most, since: since.map(date => on(date)) }
}

// Today is the last day of 2024, and the calendar runs from 2023 to 2026.
pub fn measured(limit: Limit, lines: [Str], base: Text? = none, trips: [Trip] = []) -> Meter {
  Meter(
    limit,
    Itinerary(stamps(lines), on("2024-12-31"), base, trips),
    span("2023-01-01", "2026-12-31"),
  )
}
