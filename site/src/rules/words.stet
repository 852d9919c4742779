// How days and counts are written. A date names its month, since 3/4 is read two ways.
import ./days { Span }

pub const month_names: List<Text> = [
  "Jan", "Feb", "Mar", "Apr", "May", "Jun", "Jul", "Aug", "Sep", "Oct", "Nov", "Dec",
]

pub fn date(day: Int) -> Text {
  it = days.to_date(day)
  "{it.day} {month_names[it.month - 1]} {it.year}"
}

pub fn dates(span: Span) -> Text {
  if span.first == span.last { date(span.first) } else { "{date(span.first)} – {date(span.last)}" }
}

pub fn number_range(lowest: Int, highest: Int) -> Text {
  if lowest == highest {
    lowest.with_commas()
  } else {
    "{lowest.with_commas()}–{highest.with_commas()}"
  }
}

pub fn day_noun(lowest: Int, highest: Int) -> Text {
  if lowest == 1 and highest == 1 { "day" } else { "days" }
}

pub fn day_range(lowest: Int, highest: Int) -> Text {
  "{number_range(lowest, highest)} {day_noun(lowest, highest)}"
}

pub fn day_count(count: Int) -> Text { day_range(count, count) }

expect date(0) == "1 Jan 1970" and day_count(1) == "1 day" and day_range(1, 1200) == "1–1,200 days"
