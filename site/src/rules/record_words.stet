// What the page says about her stays, documents and absences.
import ./absences { Absence }
import ./countries
import ./documents { Document, SetAside }
import ./stays { Stay }
import ./words

pub fn stay_length(stay: Stay) -> Text {
  if stay.has_no_known_start() {
    "{words.day_count(stay.sure.size())} or more"
  } else {
    words.day_range(stay.sure.size(), stay.possible.size())
  }
}

pub fn stay_summary(stay: Stay) -> Text {
  when = match stay.evidence {
    :both_stamps => words.dates(stay.sure)
    :no_entry => "left {words.date(stay.sure.last)} with no entry"
    :no_exit | :no_exit_yet => "entered {words.date(stay.sure.first)} with no exit"
    :still_there => "since {words.date(stay.sure.first)}"
  }

  "{countries.name(stay.country)}, {when}: {stay_length(stay)}"
}

pub fn not_there(country: Str, day: Int) -> Text {
  "Your crossings don’t have you in {countries.name(country)} on {words.date(day)}."
}

pub fn document_summary(document: Document) -> Text {
  what = if document.what.is_blank() { "" } else { ": {document.what}" }
  "Document for {countries.name(document.country)}, {words.dates(document.span())}{what}"
}

pub fn document_warning(it: SetAside) -> Text {
  match it.warning {
    :not_there(day) => not_there(it.document.country, day)
    :clash => "It clashes with another document."
  }
}

// The line that sums up a country's absences.
pub fn absences_summary(listed: [Absence], country: Str) -> Text {
  if listed.is_empty() { return "No absences from {countries.name(country)}." }
  (lowest, highest) = (absences.sum_up(listed, :lowest), absences.sum_up(listed, :highest))
  noun = if lowest.count == 1 and highest.count == 1 { "absence" } else { "absences" }
  count = words.number_range(lowest.count, highest.count)
  total = words.day_range(lowest.total, highest.total)
  longest = words.day_range(lowest.longest, highest.longest)
  "{count} {noun}, {total} away in all. The longest was {longest}."
}
