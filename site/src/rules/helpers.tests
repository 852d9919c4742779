import time
import ./crossings { Crossing }
import ./days { Day, Span }

pub fn on(date: Str) -> Day {
  days.from_date(time.Date.parse(date) else panic("that isn't a date")) else panic("out of range")
}

pub fn span(first: Str, last: Str) -> Span { Span { first: on(first), last: on(last) } }

// Reads lines such as "2024-03-01 AR>IT". Either country may be left out.
pub fn stamps(lines: [Str]) -> List<Crossing> {
  List.filled_by(lines.size, id => {
    (left, some(entered)) = lines[id][11..].cut('>') else panic("there's no >")
    Crossing { id, day: on(lines[id][..10]), left: code(left), entered: code(entered) }
  })
}

fn code(text: Str) -> Text? {
  if text.is_empty() { none } else { text }
}
