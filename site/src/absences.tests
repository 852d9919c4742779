// The Absences table, on the screen and on paper.
import test_tabs { BrowserTab, css, open_tab, wait }
import ./pages {
  bill, europe, italy, open_madrid_to_rome, open_still_there, open_with, readings, receipt,
  table_rows,
}
import ./rules/days
import ./rules/helpers { document, on, trip_to }
import ./rules/limits { Limit }
import ./rules/plan { Trip }
import ./rules/words

with test_tabs

fn open_absences(lines: [Str], entered_limits: [Limit] = [], trips: [Trip] = []) -> BrowserTab {
  tab = open_still_there(lines, entered_limits, trips)
  tab.reload()  // That leaves nothing to undo.
  tab.click("Absences")
  tab
}

// The line, and then the rows.
fn shown(tab: BrowserTab) -> List<Text> { tab.texts(css(".summed-up")) + table_rows(tab) }

const two_years: List<Str> = [
  "2025-01-01 >AR", "2025-03-10 AR>IT", "2025-06-01 IT>AR", "2025-06-10 AR>IT", "2025-11-01 IT>CH",
  "2025-11-01 CH>IT", "2025-12-20 IT>GB", "2026-01-02 GB>FR", "2026-01-10 FR>IT",
  "2026-10-02 IT>AR", "2026-12-06 AR>IT",
]

const from_italy: List<Text> = [
  "3 absences, 92 days away in all. The longest was 64 days.",
  "2 Oct 2026|6 Dec 2026|64",
  "20 Dec 2025|10 Jan 2026|20",
  "1 Jun 2025|10 Jun 2025|8",
]

const from_argentina: List<Text> = [
  "3 absences, 645 days away in all. The longest was 478 days.",
  "6 Dec 2026|Not yet|85",
  "10 Jun 2025|2 Oct 2026|478",
  "10 Mar 2025|1 Jun 2025|82",
]

test "her absences from Italy are listed latest first, and no trip changes them" {
  trips = [trip_to("AR", "2027-04-01", "2027-04-30"), trip_to("ES", "2027-02-20", "2027-03-05")]
  tab = open_absences(two_years, [], trips[..each(0, 1, 2)])
  expect tab.texts(css("th")) == ["Left", "Came back", "Days away"]
  expect tab.value("Away from") == "IT" and shown(tab) == from_italy
  expect tab.texts(css(".away-from option"))
    == ["Argentina", "Italy", "Switzerland", "United Kingdom", "France"]
}

test "choosing a country changes no count and nothing in her record, and isn't saved" {
  tab = open_absences(two_years, [italy][..each(0, 1)])
  (counts, record) = (readings(tab), tab.stored(:unsent, "dossier"))
  tab.type("Away from", "Argentina")
  expect shown(tab) == from_argentina and tab.is_disabled("Undo")
  expect readings(tab) == counts and tab.stored(:unsent, "dossier") == record

  tab.click("Crossings")
  tab.click("Absences")
  expect tab.value("Away from") == "AR" and shown(tab) == from_argentina
  tab.reload()
  tab.click("Absences")
  expect tab.value("Away from") == "IT" and shown(tab) == from_italy
}

test "it starts on her first limit's first country, if she has stayed there" {
  tab = open_absences(two_years, [Limit { ..italy, area: ["AR"] }])
  expect tab.value("Away from") == "AR" and shown(tab) == from_argentina

  other = open_absences(two_years, [Limit { ..italy, area: ["ES"] }])
  expect other.value("Away from") == "IT" and not other.has_text(css(".away-from"), "Spain")
}

test "the rows and the line follow a correction, and Undo" {
  tab = open_absences(two_years)
  tab.click("Crossings")
  tab.click("Edit the crossing of 6 Dec 2026")
  tab.type("Date", "2026-10-12")
  tab.click("Save")
  tab.click("Absences")
  expect shown(tab) == [
    "3 absences, 37 days away in all. The longest was 20 days.",
    "2 Oct 2026|12 Oct 2026|9",
    "20 Dec 2025|10 Jan 2026|20",
    "1 Jun 2025|10 Jun 2025|8",
  ]
  tab.click("Undo")
  expect shown(tab) == from_italy
}

test "a leap day is a whole day away, and a night isn't" {
  tab = open_absences([
    "2024-01-01 >IT", "2024-02-28 IT>FR", "2024-03-01 FR>IT", "2024-05-01 IT>FR",
    "2024-05-02 FR>IT",
  ])
  expect shown(tab)
    == ["1 absence, 1 day away in all. The longest was 1 day.", "28 Feb 2024|1 Mar 2024|1"]
}

test "an absence that she hasn't come back from runs through today" {
  tab = open_absences(["2026-01-01 >IT", "2027-02-27 IT>", "2027-02-28 >AR"])
  expect tab.value("Away from") == "AR" and shown(tab) == ["No absences from Argentina."]
  tab.type("Away from", "Italy")
  expect shown(tab)
    == ["1 absence, 2 days away in all. The longest was 2 days.", "27 Feb 2027|Not yet|2"]
}

test "the day that she leaves isn't a day away, and the next one is" {
  tab = open_absences(["2026-01-01 >IT", "2027-03-01 IT>AR"])
  tab.type("Away from", "Italy")
  expect shown(tab) == ["No absences from Italy."]
  wait(24h)
  expect shown(tab)
    == ["1 absence, 1 day away in all. The longest was 1 day.", "1 Mar 2027|Not yet|1"]
}

test "with no crossings there's nothing to choose" {
  tab = open_with([], [italy])
  tab.click("Absences")
  expect tab.texts(css("[role=tabpanel]")) == ["No crossings yet."]
}

test "a missing stamp is marked and gives a range, which only a document that counts narrows" {
  tab = open_madrid_to_rome([], [europe])
  tab.click("I went straight to Italy")
  tab.click("Absences")
  expect shown(tab) == [
    "1 absence, 19–120 days away in all. The longest was 19–120 days.",
    "no exit 1 Nov 2026 – 10 Feb 2027|Not yet|19–120",
  ]

  narrowed = open_madrid_to_rome([bill, receipt, document("FR", "2026-12-03")], [europe])
  narrowed.click("Absences")
  expect shown(narrowed)[1..] == ["no exit 20 Nov 2026 – 25 Nov 2026|Not yet|96–101"]
  expect narrowed.texts(css(".away-from option")) == ["Argentina", "Spain", "Italy"]
}

test "the example has an absence that may have no whole day, and its choice isn't hers" {
  tab = open_absences(two_years)
  tab.type("Away from", "Argentina")
  tab.click("See the example")
  tab.click("Absences")
  expect shown(tab)[0] == "6–7 absences, 306–340 days away in all. The longest was 95 days."
  expect shown(tab)[3] == "26 Nov 2025|no entry 26 Nov 2025 – 31 Dec 2025|0–34"
}

test "she may have left since her latest entry, until she says that she's still there" {
  tab = open_with(["2027-02-20 >IT"])
  tab.click("Absences")
  expect shown(tab) == [
    "0–1 absences, 0–9 days away in all. The longest was 0–9 days.",
    "no exit 20 Feb 2027 – 1 Mar 2027, if you left|Not yet|0–9",
  ]
  tab.click("I’m still there")
  expect shown(tab) == ["No absences from Italy."]
}

test "a choice gives way while its country has no stay" {
  tab = open_absences(["2027-01-01 FR>", "2027-02-01 >IT"])
  tab.type("Away from", "France")
  tab.click("Crossings")
  tab.click("Edit the crossing of 1 Jan 2027")
  tab.click("Delete")
  tab.click("Absences")
  expect tab.value("Away from") == "IT" and shown(tab) == ["No absences from Italy."]
  tab.click("Undo")
  expect tab.value("Away from") == "FR" and shown(tab)[1..] == ["1 Jan 2027|Not yet|59"]
}

test "the rows sort by date and by length, and “Not yet” is the latest" {
  tab = open_absences(two_years)
  tab.type("Away from", "Argentina")
  tab.click("Came back")
  expect shown(tab)[1..] == from_argentina[1..].reversed()
  tab.click("Days away")
  expect tab.texts(css("tbody td:last-child")) == ["82", "85", "478"]
}

// From 1 January 2020 she's in Italy and Argentina in turn, for 10 days at a time.
fn open_120_absences() -> BrowserTab {
  lines = List.filled_by(241, at => {
    "{days.to_date(on("2020-01-01") + 10 * at)} {if at % 2 == 0 { "AR>IT" } else { "IT>AR" }}"
  })

  open_absences(lines.map(line => line[..]))
}

test "the line sums up every page, and another country starts on its first" {
  tab = open_120_absences()
  tab.click("Next page")
  expect shown(tab)[0] == "120 absences, 1,080 days away in all. The longest was 9 days."
  expect tab.has_text(css(".absences"), "26–50 of 120")
  tab.type("Away from", "Argentina")
  expect shown(tab)[1] == "28 Jul 2026|Not yet|216"
}

test "all four tabs and the absences fit a phone" {
  tab = open_tab("/")
  tab.resize(360, 740)
  tab.click("Absences")
  expect not tab.overflows_horizontally(css("html"))
  expect not tab.overflows_horizontally(css("[role=tablist]"))
}

// The title of the printout's last table, and then the line and the rows of its absences.
fn on_paper(tab: BrowserTab) -> List<Text> {
  tab.set_printing(true)
  title = tab.texts(css(".printed h2")).last() else panic("no table was printed")
  line = tab.texts(css(".summed-up"))
  rows = table_rows(tab, ".printed:has(.summed-up)")
  tab.set_printing(false)
  [title] + line + rows
}

test "the printout's tables end with the chosen country's absences, whichever table is open" {
  tab = open_absences(two_years)
  tab.type("Away from", "Argentina")
  tab.click("Crossings")
  expect on_paper(tab) == ["Absences from Argentina"] + from_argentina
  tab.reload()
  expect on_paper(tab) == ["Absences from Italy"] + from_italy
}

test "the printout has absences after documents, and marks a missing stamp" {
  expect on_paper(open_madrid_to_rome([bill, receipt], [europe])) == [
    "Absences from Spain",
    "1 absence, 96–101 days away in all. The longest was 96–101 days.",
    "no exit 20 Nov 2026 – 25 Nov 2026|Not yet|96–101",
  ]
}

test "the printout says that there are no absences, unless there are no crossings" {
  expect on_paper(open_absences(["2026-01-01 >IT"]))
    == ["Absences from Italy", "No absences from Italy."]
  expect on_paper(open_with([], [italy])) == ["Days by year"]
}

test "the printout has every absence, latest first, whatever the screen shows" {
  set_time_limit(120s)
  tab = open_120_absences()
  tab.click("Left")
  tab.click("Next page")
  tab.resize(360, 740)
  screen = tab.screen()
  rows = List.filled_by(120, at => {
    left = on("2020-01-11") + 20 * at
    "{words.date(left)}|{words.date(left + 10)}|9"
  })

  line = "120 absences, 1,080 days away in all. The longest was 9 days."
  expect on_paper(tab) == ["Absences from Italy", line] + rows.reversed()
  expect tab.screen() == screen
}
