import test_tabs { BrowserTab, css, open_tab, role }
import ../pages { bill, exported, open_file, open_madrid_to_rome, open_with, readings, table_rows }

with test_tabs

fn add_document(tab: BrowserTab, country: Str, first: Str, last: Str = "") {
  tab.click("Add a document")
  tab.type("Country", country)
  tab.type("First day", first)
  tab.type("Last day", last)
  tab.type("What it is", " Ticket ")
  tab.click("Save")
}

fn listed(tab: BrowserTab) -> List<Text> {
  tab.click("Documents")
  table_rows(tab)
}

test "two documents for one day settle a pair, and outlast a reload and a backup" {
  tab = open_madrid_to_rome()
  add_document(tab, "Spain", "2026-11-20")
  add_document(tab, "Italy", "2026-11-20")
  expect readings(tab) == ["83", "102"] and tab.count(css("#missing .remark")) == 0
  tab.reload()
  expect readings(tab) == ["83", "102"]

  phone = open_tab("/", browser: "phone")
  open_file(phone, exported(tab, "Download a backup"))
  expect readings(phone) == ["83", "102"]
  expect listed(phone)
    == ["20 Nov 2026|20 Nov 2026|Italy|Ticket|", "20 Nov 2026|20 Nov 2026|Spain|Ticket|"]
}

test "the form refuses days after today, and a last day before the first" {
  tab = open_madrid_to_rome()
  for (country, first, last, advice) in [
    ("", "2027-03-01", "", "Enter the country that it has you in."),
    ("Argentina", "", "2027-03-01", "Enter the document’s first day."),
    ("Argentina", "2027-03-02", "", "A document can’t have a day that’s still to come."),
    ("Argentina", "2027-03-01", "2027-03-02", "A document can’t have a day that’s still to come."),
    ("Argentina", "2027-03-01", "2027-02-28", "The last day can’t be before the first."),
    ("Argentina", "2027-03-01", "1024-03-01", "Check the year: it reads 1024."),
  ] {
    add_document(tab, country, first, last)
    expect tab.texts(role(:alert)) == [advice]
    tab.click("Cancel")
  }

  add_document(tab, "Argentina", "2027-03-01", "2027-03-01")
  expect listed(tab) == ["1 Mar 2027|1 Mar 2027|Argentina|Ticket|"]
}

test "a document can be corrected and deleted, and each is undone" {
  tab = open_madrid_to_rome([bill])
  expect listed(tab) == ["1 Nov 2026|20 Nov 2026|Spain|Hotel bill|"]
  tab.click("Edit the document for Spain, 1 Nov 2026 – 20 Nov 2026")
  tab.type("Last day", "2026-11-30")
  tab.click("Save")
  expect listed(tab) == ["1 Nov 2026|30 Nov 2026|Spain|Hotel bill|"]
  expect readings(tab) == ["1–73", "31–102"]
  tab.click("Edit the document for Spain, 1 Nov 2026 – 30 Nov 2026")
  tab.click("Delete")
  expect readings(tab) == ["1–102", "2–102"] and tab.is_visible("No documents yet.")
  tab.click("Undo")
  expect readings(tab) == ["1–73", "31–102"]
  tab.click("Undo")
  expect readings(tab) == ["1–83", "21–102"]
}

test "a form neither saves nor deletes a document that another tab has changed" {
  (first, second) = (open_madrid_to_rome([bill]), open_tab("/"))
  for tab in [first, second] {
    tab.click("Documents")
    tab.click("Edit the document for Spain, 1 Nov 2026 – 20 Nov 2026")
  }

  first.type("What it is", "Rent")
  first.click("Save")
  second.click(each("Save", "Delete"))
  expect listed(first) == ["1 Nov 2026|20 Nov 2026|Spain|Rent|"]
}

test "a record that has only a document isn't replaced without asking" {
  tab = open_with([], documents: [bill])
  open_file(tab, `{"days_here_and_away":{}}`)
  expect tab.is_visible("Replace your record with this backup?")
}
