import test_tabs { BrowserTab, css, role }
import ../pages { open_madrid_to_rome, open_still_there, open_with, table_rows }
import ../rules/days
import ../rules/helpers { document, on }

with test_tabs

test "crossings are listed latest first, with what each lacks" {
  tab = open_with(["2024-03-01 CH>IT", "2024-01-01 AR>IT", "2024-03-01 IT>CH", "2024-01-01 >IT"])
  expect table_rows(tab) == [
    "1 Mar 2024|Switzerland|Italy|no exit|",
    "1 Mar 2024|Italy|Switzerland||",
    "1 Jan 2024||Italy|repeat, counted once|",
    "1 Jan 2024|Argentina|Italy|no entry|",
  ]
}

test "a crossing can be corrected, and deleted" {
  tab = open_with(["2024-01-01 >IT", "2024-01-05 IT>"])
  tab.click("Edit the crossing of 5 Jan 2024")
  tab.type("Date", "2024-01-07")
  tab.click("Save")
  expect tab.texts(css(".stay-lane .bar")) == ["7"]
  tab.click("Edit the crossing of 7 Jan 2024")
  tab.click("Delete")
  expect tab.texts(css(".stay-lane .bar")) == ["?"] and tab.count(css("tbody tr")) == 1
}

test "each year counts a day once, and gives a range where a stamp is missing" {
  tab = open_with(["2026-12-20 >IT", "2026-12-25 IT>CH", "2026-12-25 CH>IT", "2027-01-10 IT>AR"])
  tab.click("Days by year")
  expect table_rows(tab)
    == ["2027|Argentina|1–51", "2027|Italy|10", "2026|Italy|12", "2026|Switzerland|1"]
}

test "a year is listed from its first day, even if she's only possibly there in it" {
  tab = open_with(["2026-03-01 IT>", "2026-12-20 >AR", "2027-01-10 >FR", "2027-01-12 FR>"])
  tab.click("Days by year")
  expect table_rows(tab)
    == ["2027|Argentina|0–10", "2027|France|3", "2026|Italy|1–60", "2026|Argentina|1–12"]
}

// One every 30 days from 1 January 2020, from Argentina to Italy and back in turn.
fn open_eighty() -> BrowserTab {
  lines = List.filled_by(80, at => {
    "{days.to_date(on("2020-01-01") + 30 * at)} {if at % 2 == 0 { "AR>IT" } else { "IT>AR" }}"
  })

  open_still_there(lines.map(line => line[..]))
}

// The rows that are under a title on paper.
fn printed(tab: BrowserTab, title: Str) -> List<Text> {
  tab.set_printing(true)
  at = tab.texts(css(".printed h2")).find(title) else panic("the printout lacks a title")
  rows = table_rows(tab, ".printed:nth-child({at + 1} of .printed)")
  expect not tab.is_visible(css("dialog"))  // It would cover every sheet.
  tab.set_printing(false)
  rows
}

test "the printout has all 80 crossings and every year, and leaves the screen as it was" {
  tab = open_eighty()
  if each(true, false) { tab.click("Next page") } else { tab.type("Search", "2024") }
  screen = tab.screen()

  crossings = printed(tab, "Crossings")
  expect crossings.size == 80 and crossings[0] == "28 Jun 2026|Italy|Argentina|"
  expect crossings[79] == "1 Jan 2020|Argentina|Italy|no entry"
  expect printed(tab, "Days by year") == [
    "2027|Argentina|60", "2026|Argentina|278", "2026|Italy|93", "2025|Italy|190",
    "2025|Argentina|188", "2024|Italy|192", "2024|Argentina|186", "2023|Italy|191",
    "2023|Argentina|186", "2022|Italy|191", "2022|Argentina|186", "2021|Italy|191",
    "2021|Argentina|186", "2020|Italy|192", "2020|Argentina|187",
  ]
  expect tab.screen() == screen
}

test "a note is kept without the spaces around it, in the table, in its form and on paper" {
  tab = open_with(["2027-01-01 >IT", "2027-01-10 IT>"])
  tab.click("Edit the crossing of 10 Jan 2027")
  tab.type("Note", "  Page 12  ")
  tab.click("Save")
  tab.reload()
  expect table_rows(tab)[0] == "10 Jan 2027|Italy||Page 12|"
  expect printed(tab, "Crossings") == ["10 Jan 2027|Italy||Page 12", "1 Jan 2027||Italy|"]
  tab.click("Edit the crossing of 10 Jan 2027")
  expect tab.value("Note") == "Page 12"
}

// The browser's print dialog stays open here, so the tables are still there to be counted.
test "Print draws the tables before it asks the browser, and they never show on the screen" {
  tab = open_with(["2027-01-01 >IT", "2027-01-10 IT>"])
  screen = tab.texts(css("h2, td"))
  tab.click("Export")
  tab.click("Print")
  expect tab.count(css(".printed tbody tr")) == 4 and tab.texts(css("h2, td")) == screen
}

type Screen = first_page | sorted | no_match | no_column | one_country | phone | open_form

fn set_up(tab: BrowserTab, screen: Screen) {
  match screen {
    :first_page => {}
    :sorted => tab.click("Entered")
    :no_match => tab.type("Search", "Peru")
    :no_column => {
      tab.click("Columns")
      tab.click(role(:checkbox, "Left"))
    }
    :one_country => {
      tab.click("Days by year")
      tab.click("Filter by Country")
      tab.click(role(:checkbox, "Italy"))
    }
    :phone => tab.resize(360, 740)
    :open_form => tab.click("Add a crossing")
  }
}

// With a short stay in each year, both tables have more rows than the screen's longest page.
test "whatever the screen shows, the printout has every row of both tables" {
  set_time_limit(120s)
  var lines = List<Text>(), crossings = List<Text>(), years = List<Text>()
  for year in reverse 1910..2027 {
    (code, name) = if year % 2 == 0 { ("IT", "Italy") } else { ("AR", "Argentina") }
    lines += ["{year}-05-01 >{code}", "{year}-05-02 {code}>"]
    crossings += ["2 May {year}|{name}||", "1 May {year}||{name}|"]
    years.push("{year}|{name}|2")
  }

  tab = open_with(lines.map(line => line[..]))
  set_up(tab, Screen.all[each(0..Screen.all.size)])
  before = tab.screen()
  expect printed(tab, "Crossings") == crossings
  expect printed(tab, "Days by year") == years
  expect tab.screen() == before
}

test "the printout has every document, whatever the screen shows" {
  set_time_limit(120s)
  last_year = List.filled_by(120, at => document("AR", "{days.to_date(on("2026-01-01") + at)}"))
  latest = [
    document("ES", "2026-11-20"), document("IT", "2026-11-20"), document("FR", "2026-12-03"),
  ]
  tab = open_madrid_to_rome(last_year + latest, [])
  if each(true, false) {
    tab.click("Documents")
    tab.type("Search", "Spain")
    expect tab.count(css("tbody tr")) == 1
  }

  listed = printed(tab, "Documents")
  expect listed.size == 123 and listed[122] == "1 Jan 2026|1 Jan 2026|Argentina|"
  expect listed[..3] == [
    "3 Dec 2026|3 Dec 2026|France|set aside",
    "20 Nov 2026|20 Nov 2026|Italy|",
    "20 Nov 2026|20 Nov 2026|Spain|",
  ]
}
