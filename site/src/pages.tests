// What the page tests share. In every one of them, today is 1 March 2027.
import json
import test_tabs { BrowserTab, css, open_blank_tab }
import ./rules/crossings { Crossing }
import ./rules/documents { Document }
import ./rules/dossier { Dossier, unsaved }
import ./rules/helpers { document, on_italy, rolling, stamps }
import ./rules/limits { Limit }
import ./rules/plan { Trip }

// Opens the page with a dossier of the user's own.
pub fn open_with(
  lines: [Str],
  entered_limits: [Limit] = [],
  trips: [Trip] = [],
  device: BrowserTab? = none,
  documents: [Document] = [],
) -> BrowserTab {
  var own = Dossier {}
  for crossing in stamps(lines) {
    own.apply(:put_crossing(Crossing { ..crossing, id: unsaved }))
  }

  for it in documents { own.apply(:put_document(it)) }
  for limit in entered_limits { own.apply(:put_limit(limit)) }
  for trip in trips { own.apply(:put_trip(trip)) }

  tab = device else open_blank_tab()
  tab.visit("/")
  tab.store(:unsent, "dossier", json.encode(own))
  tab.reload()
  tab
}

// The same, once she has said that she hasn't left since her latest entry.
pub fn open_still_there(
  lines: [Str],
  entered_limits: [Limit] = [],
  trips: [Trip] = [],
  device: BrowserTab? = none,
  documents: [Document] = [],
) -> BrowserTab {
  tab = open_with(lines, entered_limits, trips, device, documents)
  tab.click("I’m still there")
  tab
}

pub const italy = Limit { ..on_italy(:present(rolling(180, :days)), 90), name: "Italy" }
pub const europe = Limit { ..italy, name: "Europe", area: ["ES", "IT"] }
pub const bill = Document { ..document("ES", "2026-11-01", "2026-11-20"), what: "Hotel bill" }
pub const receipt = Document { ..document("IT", "2026-11-25"), what: "Receipt" }

// She flew into Madrid and home from Rome, and nobody stamped her in between.
pub fn open_madrid_to_rome(
  documents: [Document] = [],
  entered_limits: [Limit] = [italy, europe],
  trips: [Trip] = [],
) -> BrowserTab {
  lines = ["2026-01-01 >AR", "2026-11-01 AR>ES", "2027-02-10 IT>AR"]
  open_still_there(lines, entered_limits, trips, documents: documents)
}

// Each limit's count, on the day that's shown.
pub fn readings(tab: BrowserTab) -> List<Text> { tab.texts(css(".reading strong")) }

// The lines under the limits, about her past and her plans.
pub fn limit_lines(tab: BrowserTab) -> List<Text> { tab.texts(css(".remarks .remark")) }

// The lines under the trip that's being checked.
pub fn trip_lines(tab: BrowserTab) -> List<Text> { tab.texts(css(".verdict .remark")) }

// That trip's earliest start, which is blank if none is offered.
pub fn offered_start(tab: BrowserTab) -> Text { tab.texts(css(".earliest strong")).join("; ") }

pub fn trip_dates(tab: BrowserTab) -> Text { tab.texts(css(".trip-dates")).join("; ") }

// The rows of the table that's inside `within`, with a "|" between cells. The Edit column has no
// text, so a row that has one ends in "|".
pub fn table_rows(tab: BrowserTab, within: Str = ".tables") -> List<Text> {
  cells = tab.texts(css("{within} tbody td"))
  if cells.is_empty() { return [] }
  cells.chunks(tab.count(css("{within} thead th"))).map(row => row.join("|"))
}

pub fn fill_crossing(tab: BrowserTab, date: Str, left: Str, entered: Str) {
  tab.type("Left", left)
  tab.type("Entered", entered)
  tab.type("Date", date)
}

pub fn add_crossing(
  tab: BrowserTab,
  date: Str,
  left: Str,
  entered: Str,
  is_still_there: Bool = false,
) {
  tab.click("Add a crossing")
  fill_crossing(tab, date, left, entered)
  if is_still_there { tab.click("I haven’t left since") }
  tab.click("Save")
}

pub fn plan_trip(tab: BrowserTab, country: Str, first: Str, last: Str) {
  tab.click("Plan a trip")
  tab.type("Going to", country)
  tab.type("First day", first)
  tab.type("Last day", last)
  tab.click("Save")
}

pub fn open_file(tab: BrowserTab, text: Str) {
  tab.add_file("backup.json", "application/json", text.bytes)
  tab.type(css("input[type=file]"), "backup.json")
}

pub fn exported(tab: BrowserTab, item: Str) -> Text {
  tab.click("Export")
  tab.click(item)
  (tab.downloads().last() else panic("nothing was downloaded")).text()
}
