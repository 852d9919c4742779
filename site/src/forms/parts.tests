import test_tabs { BrowserTab, css, open_tab }
import ../pages { fill_crossing, open_with }

with test_tabs

fn plan_trip(tab: BrowserTab) {
  tab.click("Plan a trip")
  tab.type("Going to", "Italy")
  tab.type("First day", "2027-03-10")
  tab.type("Last day", "2027-03-19")
  tab.click("Save")
}

test "deleting a crossing that another tab has undone leaves that tab's new trip alone" {
  (first, second) = (open_with([]), open_tab("/"))
  first.click("Add a crossing")
  fill_crossing(first, "2027-01-05", "Italy", "")
  first.click("Save")
  second.click("Edit the crossing of 5 Jan 2027")
  first.click("Undo")
  plan_trip(first)
  second.click("Delete")
  expect first.texts(css(".trip-dates")) == ["10 Mar 2027 – 19 Mar 2027 · 10 days"]
}
