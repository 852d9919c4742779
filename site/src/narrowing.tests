// What documents, and going straight, do to the figures, all over the page.
import test_tabs { BrowserTab, css, open_tab, role }
import ./pages {
  add_crossing, bill, europe, exported, italy, limit_lines, offered_start, open_file,
  open_madrid_to_rome, open_still_there, open_with, readings, receipt, table_rows, trip_lines,
}
import ./rules/helpers { document, on, on_italy, trip_to }
import ./rules/limits { Length, Limit }

with test_tabs

fn years(tab: BrowserTab) -> List<Text> {
  tab.click("Days by year")
  table_rows(tab)
}

test "a bill narrows both stays of a pair" {
  expect readings(open_madrid_to_rome()) == ["1–102", "2–102"]
  expect readings(open_madrid_to_rome([bill])) == ["1–83", "21–102"]
}

test "a bill and a receipt narrow the limits, the stays, the years and the spreadsheet" {
  longer = document("IT", "2026-11-25", "2026-12-05")
  tab = open_madrid_to_rome(each([bill, receipt], [receipt, bill], [bill, receipt, longer]))
  expect readings(tab) == ["78–83", "98–102"]
  expect tab.is_visible("It was first exceeded between 30 Jan 2027 and 3 Feb 2027.")
  expect tab.texts(css(".gap h3")) == ["Left Italy on 10 Feb 2027", "Entered Spain on 1 Nov 2026"]
  expect tab.texts(css(".gap p")) == [
    "There’s no entry. It was between 20 Nov 2026 and 25 Nov 2026. The stay counts as 78–83 days.",
    "There’s no exit. It was between 20 Nov 2026 and 25 Nov 2026. The stay counts as 20–25 days.",
  ]
  expect years(tab).filter(it => it.contains("Italy")) == ["2027|Italy|41", "2026|Italy|37–42"]
  expect exported(tab, "Download the stays as CSV").lines()[2..4]
    == ["Spain,2026-11-01,,20,25,No exit stamp", "Italy,,2027-02-10,78,83,No entry stamp"]
}

test "a trip is judged by the narrowed days" {
  (document_count, last, line, earliest) = each(
    (0, "2027-04-07", "It may exceed “Italy” on 1 Apr 2027, as a stamp is missing.", "12 May 2027"),
    (2, "2027-04-07", "This trip fits your limits.", "1 Mar 2027"),
    (2, "2027-04-10", "It may exceed “Italy” on 8 Apr 2027, as a stamp is missing.", "12 May 2027"),
  )
  trip = trip_to("IT", "2027-04-01", last)
  tab = open_madrid_to_rome([bill, receipt][..document_count], [italy], [trip])
  expect trip_lines(tab) == [line]
  expect offered_start(tab) == earliest
}

test "documents that are set aside are listed with their warnings, and change no count" {
  documents = [
    bill,
    receipt,
    document("ES", "2026-12-20"),
    document("FR", "2026-12-03"),
    document("IT", "2027-02-05", "2027-02-12"),
  ]
  tab = open_madrid_to_rome(if each(true, false) { documents } else { documents.reversed() })
  expect tab.texts(css("#missing .set-aside h3, #missing .tone-doubt")) == [
    "Document for Italy, 5 Feb 2027 – 12 Feb 2027",
    "Your crossings don’t have you in Italy on 11 Feb 2027.",
    "Document for Spain, 20 Dec 2026",
    "It clashes with another document.",
    "Document for France, 3 Dec 2026",
    "Your crossings don’t have you in France on 3 Dec 2026.",
    "Document for Italy, 25 Nov 2026: Receipt",
    "It clashes with another document.",
  ]
  expect readings(tab) == ["1–83", "21–102"]

  tab.click(css(".set-aside:nth-of-type(2) button"))
  expect tab.value("First day") == "2026-12-20" and tab.value("Last day") == ""
  tab.click("Delete")
  expect readings(tab) == ["78–83", "98–102"] and tab.count(css("#missing .set-aside")) == 2
}

test "a document for a day that two stays allow changes nothing, and has no warning" {
  (date, count, length) = each(("2026-12-01", "92–152", "1–62"), ("2026-10-15", "106–152", "1–48"))
  lines = ["2026-01-01 >AR", "2026-10-01 AR>IT", "2026-12-01 AR>IT"]
  tab = open_still_there(lines, [italy], documents: [document("IT", date)])
  expect readings(tab) == [count] and tab.count(css("#missing .remark")) == 0
  expect tab.is_visible(role(:img, "Argentina, left 1 Dec 2026 with no entry: {length} days"))
}

test "a document can show that residence wasn't broken" {
  (document_count, count, line) = each(
    (0, "807–1,125", "It may have been broken on 2 May 2024, as a stamp is missing."),
    (1, "1,121–1,125", "Never broken so far."),
  )
  tab = open_still_there(
    ["2023-01-01 >AR", "2024-02-01 AR>ES", "2024-12-15 IT>AR", "2025-01-20 AR>IT"],
    [on_italy(:residence(Length { amount: 2, unit: :years }), 90, since: "2024-02-01")],
    documents: [document("IT", "2024-02-05")][..document_count],
  )
  expect readings(tab) == [count] and limit_lines(tab) == [line]
}

test "a document from before her first stamp takes the record back, unless it's set aside" {
  documents = [document("AR", "2023-03-01"), document("FR", "2019-03-01")]
  tab = open_still_there(["2025-01-10 AR>IT"], documents: documents)
  expect tab.is_visible(
    "There’s no entry. It was on or before 1 Mar 2023. The stay counts as 682 days or more."
  )
  expect tab.attribute("Counts on", "min") == "2023-01-29"
  expect years(tab).filter(it => it.contains("Argentina"))
    == ["2025|Argentina|10", "2024|Argentina|366", "2023|Argentina|306–365"]
}

test "an excess that only an old document shows is found" {
  tab = open_with(["2026-01-10 IT>"], [italy], documents: [document("IT", "2020-01-01")])
  expect tab.is_visible("It was first exceeded on or before 31 Mar 2020.")
}

test "a document for today doesn't say that she's still there" {
  tab = open_with(["2027-02-20 >IT"], [italy], documents: [document("IT", "2027-03-01")])
  expect tab.texts(css(".gap p"))
    == ["There’s no exit. If you left, it was on 1 Mar 2027. The stay counts as 10 days."]
  tab.type("Counts on", "2027-03-05")
  expect readings(tab) == ["10–14"]
}

test "a stamp that's added to a stay completes it, even on a day that a document ruled out" {
  lines = ["2027-01-01 >IT", "2027-02-01 CH>IT", "2027-02-28 >AR"]
  tab = open_with(lines, documents: [document("CH", "2027-01-10")])
  tab.click(css(".gap:last-child button", text: "Add the exit"))
  tab.type(css("#crossing-date"), "2027-02-01")
  tab.click("Save")
  expect tab.is_visible(role(:img, "Italy, 1 Jan 2027 – 1 Feb 2027: 32 days"))
}

const went_straight = "You went straight from Spain to Italy."

test "going straight settles a limit that has both countries, and nothing else" {
  (document_count, in_italy) = each((0, "1–102"), (2, "78–83"))
  tab = open_madrid_to_rome([bill, receipt][..document_count])
  before = (years(tab), exported(tab, "Download the stays as CSV"), tab.texts(css(".gap .muted")))
  expect tab.texts(css(".gap button"))
    == ["Add the entry", "Add the exit", "I went straight to Italy"]

  tab.click("I went straight to Italy")
  expect readings(tab) == [in_italy, "102"]
  expect tab.is_visible("It was first exceeded on 30 Jan 2027.")
  expect tab.texts(css(".gap p:not(.muted)")) == [went_straight, went_straight]
  expect before
    == (years(tab), exported(tab, "Download the stays as CSV"), tab.texts(css(".gap .muted")))
}

test "going straight counts for days absent and for residence too" {
  since = on("2026-11-01")
  away = Limit { ..europe, rule: :absent(:in_total), since }
  tab = open_madrid_to_rome([], [away, Limit { ..europe, rule: :residence(none), since }])
  expect readings(tab) == ["19–119", "20–121"]
  tab.click("I went straight to Italy")
  expect readings(tab) == ["19", "121"]
}

test "the answer can be taken back from either stay, or undone" {
  tab = open_madrid_to_rome()
  tab.click("I went straight to Italy")
  expect tab.is_focused(css(".gap:last-child button", text: "Take it back"))
  tab.click(
    each(
      css(".gap:first-of-type button", text: "Take it back"),
      css(".gap:last-child button", text: "Take it back"),
      "Undo",
    )
  )
  expect readings(tab) == ["1–102", "2–102"] and not tab.is_visible(went_straight)
  expect tab.is_visible("I went straight to Italy")
}

test "the answer outlasts a reload and a backup" {
  tab = open_madrid_to_rome()
  tab.click("I went straight to Italy")
  tab.reload()
  phone = open_tab("/", browser: "phone")
  open_file(phone, exported(tab, "Download a backup"))
  expect readings(tab) == ["1–102", "102"] and readings(phone) == ["1–102", "102"]
}

test "the answer only counts while its two crossings make a pair" {
  tab = open_madrid_to_rome([], [europe])
  tab.click("I went straight to Italy")
  add_crossing(tab, "2026-12-01", "", "France")
  expect readings(tab) == ["2–102"] and not tab.is_visible(went_straight)
  tab.click("Edit the crossing of 1 Dec 2026")
  tab.click("Delete")
  expect readings(tab) == ["102"]

  // This makes a pair of the same countries, but from another crossing.
  add_crossing(tab, "2026-12-01", "", "Spain")
  expect readings(tab) == ["3–102"] and tab.is_visible("I went straight to Italy")
}

test "the answer outlasts a corrected date, but not a corrected country" {
  tab = open_madrid_to_rome([], [Limit { ..europe, area: ["ES", "FR", "IT"] }])
  tab.click("I went straight to Italy")
  (crossing, field, typed, count) = each(
    ("1 Nov 2026", "Date", "2026-11-03", "100"),
    ("1 Nov 2026", "Entered", "France", "2–102"),
    ("10 Feb 2027", "Left", "France", "2–102"),
  )
  tab.click("Edit the crossing of {crossing}")
  tab.type(role(:field, field), typed)
  tab.click("Save")
  expect readings(tab) == [count]
}

test "the answer outlasts fuller records of its crossings, and can still be taken back" {
  tab = open_with(["2026-11-01 >ES", "2027-02-10 IT>"], [europe])
  tab.click("I went straight to Italy")
  add_crossing(tab, "2026-11-01", "Argentina", "Spain")
  add_crossing(tab, "2027-02-10", "Italy", "Argentina")
  expect readings(tab) == ["102"]
  tab.click(css(".gap:nth-of-type(2) button", text: "Take it back"))
  expect readings(tab) == ["2–102"]
}

test "going straight makes a trip's excess certain, and leaves its earliest start" {
  trip = trip_to("IT", "2027-04-01", "2027-04-07")
  tab = open_madrid_to_rome([], [europe], [trip])
  expect trip_lines(tab) == ["It may exceed “Europe” on 1 Apr 2027, as a stamp is missing."]
  expect offered_start(tab) == "12 May 2027"

  tab.click("I went straight to Italy")
  expect trip_lines(tab) == ["It would exceed “Europe” on 1 Apr 2027."]
  expect offered_start(tab) == "12 May 2027"
}
