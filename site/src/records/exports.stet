// The files that the page writes and reads: a backup, and a spreadsheet of stays for an adviser.
import csv
import json { Json }
import ../rules/countries { Country }
import ../rules/days
import ../rules/dossier { Dossier, unsaved }
import ../rules/limits { Unit }
import ../rules/stays { Evidence, Stay }

// The field's name tells a backup from any other JSON, which would read as an empty dossier.
data Backup { days_here_and_away: Dossier }

Backup is Json { is_saved = true }

pub fn write_backup(dossier: Dossier) -> Text {
  json.encode(Backup { days_here_and_away: dossier })
}

pub fn read_backup(text: Str) -> Dossier? {
  backup = try json.try_decode<Backup>(text)
  if is_sound(backup.days_here_and_away) { backup.days_here_and_away } else { none }
}

// A file may have been edited by hand.
fn is_sound(it: Dossier) -> Bool {
  ids = it.crossings.map(item => item.id)
    + it.documents.map(item => item.id)
    + it.limits.map(item => item.id)
    + it.trips.map(item => item.id)
  Set.of(ids).size == ids.size
    and ids.all(id => unsaved < id <= it.last_id)
    and Size.of(it.last_id) is not none  // There's room for more ids after it.
    and is_known_or_blank(it.base)
    and it.crossings.all(
      item => is_known_or_blank(item.left)
        and is_known_or_blank(item.entered)
        and item.left != item.entered
    )
    and it.documents.all(item => countries.is_known(item.country))
    and it.answers.all(
      item => max(item.entry_id, item.exit_id) <= it.last_id  // Or it would answer for a later one.
        and countries.is_known(item.from)
        and countries.is_known(item.to)
    )
    and it.limits.all(limit => limit.area.all(country => countries.is_known(country)))
    and it.trips.all(
      trip => countries.is_known(trip.country) and trip.span().size() <= Unit.days.in_a_century
    )
}

fn is_known_or_blank(country: Country?) -> Bool { countries.is_known(country else return true) }

pub fn stays_as_csv(found: [Stay]) -> Text {
  var sheet = csv.Writer.for_people(',')
  sheet.write_row(["Country", "Entered", "Left", "Fewest days", "Most days", "Remark"])
  for stay in found {
    sheet.write_row([
      countries.name(stay.country),
      if stay.evidence is :no_entry { "" } else { "{days.to_date(stay.sure.first)}" },
      if stay.evidence is :both_stamps | :no_entry { "{days.to_date(stay.sure.last)}" } else { "" },
      "{stay.sure.size()}",
      if stay.has_no_known_start() { "" } else { "{stay.possible.size()}" },
      remark(stay.evidence),
    ])
  }

  // Without this mark, Excel misreads the accents.
  "\u{feff}{sheet.take_text()}"
}

table remark(evidence: Evidence) -> Str {
  :both_stamps             => ""
  :no_entry                => "No entry stamp"
  :no_exit or :no_exit_yet => "No exit stamp"
  :still_there             => "Still there"
}
