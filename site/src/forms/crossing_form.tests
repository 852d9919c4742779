import json
import test_tabs { BrowserTab, css, open_tab, role }
import ../pages { add_crossing, exported, fill_crossing, open_with, table_rows }
import ../records/exports
import ../rules/days { Day }
import ../rules/dossier { Dossier }
import ../rules/helpers { on }

with test_tabs

test "her own record has none of the example in it, and outlasts a reload" {
  tab = open_tab("/")
  expect tab.count(css(".limit-lane")) == 3
  tab.click("Go to my own record")
  add_crossing(tab, "2027-02-20", "", "italy", is_still_there: true)
  tab.reload()
  expect tab.is_visible(role(:img, "Italy, since 20 Feb 2027: 10 days"))
  expect tab.count(css(".stay-lane .bar")) == 1 and tab.count(css(".limit-lane")) == 0
}

test "the next crossing starts as the way back, and a second click saves nothing" {
  tab = open_with([])
  tab.click("Add a crossing")
  fill_crossing(tab, "2024-02-20", "", "Italy")
  tab.click("Save and add another")
  tab.click("Save and add another")
  expect tab.texts(role(:alert)) == ["Enter the date on the stamp."]
  expect tab.value("Left") == "Italy" and tab.value("Entered") == ""
  tab.type("Date", "2024-03-01")
  tab.click("Save")
  expect tab.texts(css(".stay-lane .bar")) == ["11"]
}

test "a mistake is explained, and saves nothing" {
  tab = open_with([])
  tab.click("Add a crossing")
  for (date, left, entered, advice) in [
    ("2027-03-02", "", "Italy", "That date is still to come. Plan it as a trip instead."),
    ("1024-03-02", "", "Italy", "Check the year: it reads 1024."),
    ("2027-03-01", "Itly", "", "“Itly” isn’t in the list of countries."),
    ("2027-03-01", "Italy", "Italy", "To leave a country and come back, enter two crossings."),
    ("2027-03-01", "", "", "Enter the country that you left, the one that you entered, or both."),
  ] {
    fill_crossing(tab, date, left, entered)
    tab.click("Save")
    expect tab.texts(role(:alert)) == [advice]
  }

  // The browser itself turns down a year that's half typed.
  fill_crossing(tab, "0202-03-02", "", "Italy")
  tab.click("Save")
  expect tab.count(css("#crossing-date:invalid")) == 1

  tab.click("Cancel")
  expect tab.is_disabled("Undo")
  tab.click("Add a crossing")
  expect tab.value("Date") == ""
}

test "a crossing can be undone and redone" {
  tab = open_with(["2024-01-01 >IT"])
  add_crossing(tab, "2024-01-05", "Italy", "")
  tab.press("ctrl+z")
  expect tab.texts(css(".stay-lane .bar")) == ["?"]
  tab.click("Redo")
  expect tab.texts(css(".stay-lane .bar")) == ["5"]
}

test "two tabs with forms open both keep their crossings, and neither can undo the other's" {
  first = open_with([])
  second = open_tab("/")
  first.click("Add a crossing")
  second.click("Add a crossing")
  fill_crossing(first, "2024-01-01", "", "Italy")
  fill_crossing(second, "2024-01-05", "Italy", "")
  first.click("Save")
  second.click("Save")
  expect first.texts(css(".stay-lane .bar")) == ["5"] and first.is_disabled("Undo")
  second.click("Undo")
  expect first.texts(css(".stay-lane .bar")) == ["?"]
}

test "a country is completed on leaving its field, if only one matches" {
  tab = open_with([])
  tab.click("Add a crossing")
  fill_crossing(tab, "2024-01-01", "argen", "united")
  expect tab.value("Left") == "Argentina" and tab.value("Entered") == "united"
}

test "UK isn't saved as Ukraine" {
  tab = open_with([])
  add_crossing(tab, "2024-01-01", "", "UK")
  expect tab.texts(css(".stay-lane .country")) == ["United Kingdom"]
}

test "a crossing that there's no room for isn't called saved, but stays on the page" {
  is_full = each(true, false)
  tab = open_with(["2027-01-01 >IT"])
  tab.set_storage_full(is_full)
  tab.click("Add a crossing")
  fill_crossing(tab, "2027-02-01", "Italy", "Argentina")
  tab.click("Save and add another")
  expect tab.texts(role(:alert)).any(it => it.contains("saved")) == is_full
  expect tab.is_visible("Saved the crossing of 1 Feb 2027.") == not is_full

  tab.click("Cancel")
  expect table_rows(tab)[0].starts_with("1 Feb 2027|Italy|Argentina|")
  backup = exports.read_backup(exported(tab, "Download a backup")) else panic("it's unreadable")
  expect backup.crossings.map(it => it.day) == [on("2027-01-01"), on("2027-02-01")]
}

fn stored_days(tab: BrowserTab) -> List<Day> {
  text = tab.stored(:unsent, "dossier") else return []
  json.decode<Dossier>(text).crossings.map(it => it.day)
}

test "however the storage fills and empties, a crossing is called saved just when it's stored" {
  set_time_limit(120s)
  is_example = each(false, true)
  tab = open_tab("/")
  if not is_example { tab.click("Go to my own record") }
  tab.click("Add a crossing")
  for day in 1..=3 {
    tab.set_storage_full(each(false, true))
    fill_crossing(tab, "2027-02-0{day}", "Italy", "Argentina")
    tab.click("Save and add another")

    is_stored = stored_days(tab).has(on("2027-02-0{day}"))
    expect tab.texts(css("dialog p")).filter(it => it.contains("Saved"))
      == if is_stored { ["Saved the crossing of {day} Feb 2027."] } else { [] }
    expect tab.is_visible("Added the crossing of {day} Feb 2027 to the example.") == is_example

    // Those that there was no room for are still on the page, and go in with the next.
    expect tab.count("Edit the crossing of 1 Feb 2027") == 1
    expect not is_stored or stored_days(tab).size == day
  }
}
