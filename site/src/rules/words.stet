// How days and counts are written. A date names its month, since 3/4 is read two ways.
import ./absences { Absence }
import ./countries
import ./days { Span }
import ./documents { Document, SetAside }
import ./stays { Stay }

pub const month_names: List<Text> = [
  "Jan", "Feb", "Mar", "Apr", "May", "Jun", "Jul", "Aug", "Sep", "Oct", "Nov", "Dec",
]

pub fn date(day: Int) -> Text {
  it = days.to_date(day)
  "{it.day} {month_names[it.month - 1]} {it.year}"
}

pub fn dates(span: Span) -> Text {
  if span.first == span.last { date(span.first) } else { "{date(span.first)} – {date(span.last)}" }
}

pub fn number_range(lowest: Int, highest: Int) -> Text {
  if lowest == highest {
    lowest.with_commas()
  } else {
    "{lowest.with_commas()}–{highest.with_commas()}"
  }
}

pub fn day_noun(lowest: Int, highest: Int) -> Text {
  if lowest == 1 and highest == 1 { "day" } else { "days" }
}

pub fn day_range(lowest: Int, highest: Int) -> Text {
  "{number_range(lowest, highest)} {day_noun(lowest, highest)}"
}

pub fn day_count(count: Int) -> Text { day_range(count, count) }

pub fn stay_length(stay: Stay) -> Text {
  if stay.has_no_known_start() {
    "{day_count(stay.sure.size())} or more"
  } else {
    day_range(stay.sure.size(), stay.possible.size())
  }
}

pub fn stay_summary(stay: Stay) -> Text {
  when = match stay.evidence {
    :both_stamps => dates(stay.sure)
    :no_entry => "left {date(stay.sure.last)} with no entry"
    :no_exit | :no_exit_yet => "entered {date(stay.sure.first)} with no exit"
    :still_there => "since {date(stay.sure.first)}"
  }

  "{countries.name(stay.country)}, {when}: {stay_length(stay)}"
}

pub fn not_there(country: Str, day: Int) -> Text {
  "Your crossings don’t have you in {countries.name(country)} on {date(day)}."
}

pub fn document_summary(document: Document) -> Text {
  what = if document.what.is_blank() { "" } else { ": {document.what}" }
  "Document for {countries.name(document.country)}, {dates(document.span())}{what}"
}

pub fn document_warning(it: SetAside) -> Text {
  match it.warning {
    :not_there(day) => not_there(it.document.country, day)
    :clash => "It clashes with another document."
  }
}

// The line that sums up a country's absences.
pub fn absences_summary(listed: [Absence], country: Str) -> Text {
  if listed.is_empty() { return "No absences from {countries.name(country)}." }
  (lowest, highest) = (absences.sum_up(listed, :lowest), absences.sum_up(listed, :highest))
  noun = if lowest.count == 1 and highest.count == 1 { "absence" } else { "absences" }
  count = number_range(lowest.count, highest.count)
  total = day_range(lowest.total, highest.total)
  longest = day_range(lowest.longest, highest.longest)
  "{count} {noun}, {total} away in all. The longest was {longest}."
}

expect date(0) == "1 Jan 1970" and day_count(1) == "1 day" and day_range(1, 1200) == "1–1,200 days"
