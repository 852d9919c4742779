// Follows README.md's worked example step by step, so change the two together.
import test_tabs { css, open_blank_tab, wait }
import ./pages {
  add_crossing, limit_lines, offered_start, plan_trip, readings, trip_dates, trip_lines,
}
import ./rules/days
import ./rules/helpers { on }
import ./rules/words

with test_tabs

test "the worked example runs as shown, up to the last day that its trip can be planned on" {
  today = each(on("2027-03-01"), on("2030-01-01"))
  tab = open_blank_tab()
  wait(24h * (today - on("2027-03-01")))
  tab.visit("/")
  expect tab.value("Counts on") == "{days.to_date(today)}"
  tab.click("Go to my own record")

  add_crossing(tab, "2026-01-01", "", "Italy")
  add_crossing(tab, "2026-03-01", "Italy", "Argentina")
  add_crossing(tab, "2026-09-01", "Argentina", "Italy", is_still_there: true)
  expect tab.texts(css("#missing p")) == ["None. Every count is a single, exact number."]

  tab.click("Add a limit")
  tab.click("Days absent")
  tab.type("Countries", "Italy")
  tab.press("enter")
  tab.type("Most days allowed", "300")
  tab.type("Period’s length", "5")
  tab.type("Unit", "years")
  tab.click("Use my first entry, 1 Jan 2026")
  tab.click("Save")
  expect tab.texts(css(".reading > *")) == ["183", "of 300 days", "117 to spare"]
  expect limit_lines(tab) == ["Never exceeded so far. Its peak was 183 days."]
  expect tab.texts(css(".aside")) == ["Counting 1 Jan 2026 – {words.date(today)}"]

  plan_trip(tab, "Argentina", "2030-01-01", "2030-05-31")
  expect trip_lines(tab) == ["It would exceed “Days away from Italy” on 29 Apr 2030."]
  expect offered_start(tab) == "4 Nov 2030" and readings(tab) == ["183"]

  tab.click("Move it there")
  expect trip_dates(tab) == "4 Nov 2030 – 3 Apr 2031 · 151 days"
  expect trip_lines(tab) == ["This trip fits your limits."]
}
