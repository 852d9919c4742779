import test_tabs { css, open_tab }
import ../pages {
  bill, exported, open_file, open_madrid_to_rome, open_still_there, open_with, readings, trip_lines,
}
import ../rules/helpers { on_italy, trip_to }

with test_tabs

test "a backup carries the record to another browser" {
  tab = open_with(["2027-01-01 >IT", "2027-01-10 IT>"], [on_italy(:present(:calendar_year), 90)])
  phone = open_tab("/", browser: "phone")
  open_file(phone, exported(tab, "Download a backup"))
  phone.reload()
  expect readings(phone) == ["10"]
}

test "a backup with trips that overlap opens, and their shared days count once" {
  trips = [trip_to("IT", "2027-04-01", "2027-04-10"), trip_to("IT", "2027-04-06", "2027-04-15")]
  tab = open_with([], [on_italy(:present(:calendar_year), 90)], trips)
  phone = open_tab("/", browser: "phone")
  open_file(phone, exported(tab, "Download a backup"))
  expect trip_lines(phone) == ["It overlaps your trip to Italy, 1 Apr 2027 – 10 Apr 2027."]
  phone.type("Counts on", "2027-04-30")
  expect readings(phone) == ["15"]
}

test "a backup only replaces her record if she agrees" {
  tab = open_with(["2027-01-01 >IT", "2027-01-10 IT>"])
  open_file(tab, `{"days_here_and_away":{}}`)
  tab.click("Cancel")
  expect tab.count(css(".bar")) == 1
  open_file(tab, `{"days_here_and_away":{}}`)
  tab.click("Replace")
  expect tab.count(css(".bar")) == 0
  tab.click("Undo")
  expect tab.count(css(".bar")) == 1
}

test "a file that isn't a sound backup changes nothing" {
  tab = open_with(["2027-01-01 >IT", "2027-01-10 IT>"])
  backup = exported(tab, "Download a backup")
  open_file(
    tab,
    each(
      "\{}",
      backup[..40],
      backup.replace("IT", "??"),
      backup.replace(`"id":2`, `"id":1`),
      // The next crossing would be given this id, and so take its place.
      backup.replace(`"id":2`, `"id":3`),
      backup.replace(`"id":2`, `"id":2,"entered":"IT"`),
      // The next id would overflow, or be the one that means unsaved.
      backup.replace(`"last_id":2`, "\"last_id\":{Int.max_value()}"),
      `{"days_here_and_away":{"last_id":-1}}`,
    ),
  )
  expect tab.is_visible("That isn’t a backup from this page, or it’s damaged.")
  expect tab.texts(css(".bar")) == ["10"]
}

test "a backup with a document or an answer that isn't sound changes nothing" {
  tab = open_madrid_to_rome([bill])
  tab.click("I went straight to Italy")
  (sound, damaged) = each(
    (`"country":"ES"`, `"country":"??"`),
    (`"id":4`, `"id":1`),
    (`"id":4`, `"id":7`),
    (`"last":20777`, `"last":20000`),
    (`"exit_id":3`, `"exit_id":7`),
    (`"to":"IT"`, `"to":"??"`),
  )
  open_file(tab, exported(tab, "Download a backup").replace(sound, damaged))
  expect tab.is_visible("That isn’t a backup from this page, or it’s damaged.")
}

test "a record and a backup from before there were documents still open" {
  older = `{"crossings":[{"id":1,"day":20819,"entered":"IT","note":"","is_still_there":true}],`
    + `"limits":[],"trips":[],"last_id":1}`
  tab = open_tab("/")
  if each(true, false) {
    tab.store(:unsent, "dossier", older)
    tab.reload()
  } else {
    open_file(tab, "\{\"days_here_and_away\":{older}}")
  }

  expect tab.texts(css(".bar")) == ["60"]
}

test "her files are named for today, and the spreadsheet has a byte order mark and a header" {
  tab = open_with(["2027-01-01 >IT", "2027-01-10 IT>"])
  _ = exported(tab, "Download a backup")
  expect exported(tab, "Download the stays as CSV").lines()
    == ["Country,Entered,Left,Fewest days,Most days,Remark", "Italy,2027-01-01,2027-01-10,10,10,"]
  expect tab.downloads()[1].body.starts_with("\u{feff}Country")
  expect tab.downloads().map(it => it.name)
    == ["days-here-and-away-2027-03-01.json", "days-here-and-away-2027-03-01.csv"]
}

test "the example's backup is named as the example" {
  tab = open_tab("/")
  _ = exported(tab, "Download a backup")
  expect tab.downloads().map(it => it.name) == ["days-here-and-away-example.json"]
}

test "the spreadsheet leaves a missing stamp's date blank" {
  tab = open_with(["2027-01-01 AR>IT", "2027-01-10 IT>FR"])
  expect exported(tab, "Download the stays as CSV").lines()[1..] == [
    "Argentina,,2027-01-01,1,,No entry stamp",
    "Italy,2027-01-01,2027-01-10,10,10,",
    "France,2027-01-10,,1,51,No exit stamp",
  ]
}

test "the spreadsheet gives no exit for a stay that she's still on" {
  tab = open_still_there(["2027-02-20 >IT"])
  expect exported(tab, "Download the stays as CSV").lines()[1..]
    == ["Italy,2027-02-20,,10,10,Still there"]
}
