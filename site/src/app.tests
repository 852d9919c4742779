import test_tabs { css, open_blank_tab, open_tab, role, wait }
import ./pages { open_still_there, open_with, readings }
import ./rules/helpers { on_italy }

with test_tabs

// In every test, today is 1 March 2027.

test "the example's stays are drawn by country" {
  tab = open_tab("/")
  expect tab.texts(css(".stay-lane .country"))
    == ["Argentina", "Italy", "United Kingdom", "Switzerland"]
  expect tab.texts(css(".stay-lane.ink-2 .bar")) == ["20", "?"]
}

test "the strip zooms in to single days, and back out" {
  tab = open_tab("/")
  overview = tab.texts(css(".tick"))
  tab.type("Counts on", "2024-02-29")
  for _ in 0..8 { tab.click("Zoom in") }
  expect tab.texts(css(".tick")).has("29 Feb") and tab.count(css(".tick")) == 14
  tab.click("Whole record")
  expect tab.texts(css(".tick")) == overview
}

test "the arrow keys move the day, and a day off the calendar doesn't" {
  tab = open_tab("/")
  tab.press_in("Day on the strip", "left")
  expect tab.texts(css(".cursor-date")) == ["28 Feb 2027"]
    and tab.value("Counts on") == "2027-02-28"
  tab.type("Counts on", "0002-02-28")
  expect tab.texts(css(".cursor-date")) == ["28 Feb 2027"]
  tab.click("Zoom in")
  expect tab.value("Counts on") == "2027-02-28"
  tab.click(css("button", text: "Today"))
  expect tab.value("Counts on") == "2027-03-01"
}

test "with Shift, an arrow key moves the day by 30" {
  tab = open_with(["2027-01-01 >IT", "2027-01-10 IT>"])
  tab.press_in("Day on the strip", "shift+left")
  expect tab.texts(css(".cursor-date")) == ["30 Jan 2027"]
  expect tab.value("Counts on") == "2027-01-30"
}

test "the plus key zooms in as the button does, and the minus key zooms back out" {
  tab = open_with(["2027-01-01 >IT", "2027-01-10 IT>"])
  overview = tab.texts(css(".tick"))
  if each(true, false) { tab.press_in("Day on the strip", "+") } else { tab.click("Zoom in") }
  expect tab.texts(css(".tick"))
    == ["Sep", "Oct", "Nov", "Dec", "2027", "Feb", "Mar", "Apr", "May", "Jun", "Jul", "Aug"]
  tab.press_in("Day on the strip", "-")
  expect tab.texts(css(".tick")) == overview
}

test "a drag pans the strip, and a click pins the day under it" {
  tab = open_tab("/")
  lugano = css(".stay-lane.ink-3 .bar")
  tab.type("Counts on", "2024-11-03")
  for _ in 0..6 { tab.click("Zoom in") }
  before = tab.bounding_box(lugano).x
  tab.point_at(css(".axis .track"), 300.0, 10.0)
  tab.pointer_down()
  tab.point_at(css(".axis .track"), 400.0, 10.0)
  tab.pointer_up()
  expect (tab.bounding_box(lugano).x - before - 100.0).abs() < 1.0
  expect tab.value("Counts on") == "2024-11-03"
  tab.click(lugano)
  expect tab.value("Counts on") == "2024-11-01"
}

test "each limit's count follows the chosen day" {
  tab = open_tab("/")

  // She was in Argentina from 2 October to 6 December, and moved to Italy 1,289 days ago.
  expect readings(tab) == ["64", "66", "1,290"]
  expect tab.texts(css(".margin")) == ["51 to spare", "24 to spare"]
  expect tab.texts(css(".aside")) == [
    "Counting 2 Mar 2026 – 1 Mar 2027",
    "Counting 3 Sep 2026 – 1 Mar 2027",
    "If unbroken, it reaches 4 years on 19 Aug 2027.",
  ]

  // That's 59 and 29 whole days in Argentina, and up to 34 in the United Kingdom.
  tab.type("Counts on", "2026-01-30")
  expect readings(tab) == ["88–122", "31", "895"]
  expect tab.texts(css(".margin")) == ["may be over", "59 to spare"]
}

test "an empty record says how to begin, and a change to the example never reaches it" {
  tab = open_tab("/")
  tab.click("Move it there")
  tab.click("Go to my own record")
  expect tab.is_visible("Add your first crossing") and tab.is_visible("Add your first limit")
  expect tab.is_disabled("Undo") and tab.stored(:unsent, "dossier") is none
  tab.click("See the example")
  expect tab.count(css(".limit-lane")) == 3
}

test "the page fits a phone" {
  tab = open_tab("/")
  tab.resize(360, 740)
  expect not tab.overflows_horizontally(css("html"))
  tab.click("Edit Residence")
  expect not tab.overflows_horizontally(css("dialog"))
}

test "today is the device's own, and moves on at its midnight" {
  device = open_blank_tab()
  device.set_time_zone("Pacific/Honolulu")
  tab = open_still_there(["2027-02-20 >IT"], device: device)
  expect tab.texts(css(".bar")) == ["9"]
  wait(62m)
  expect tab.texts(css(".bar")) == ["10"] and tab.value("Counts on") == "2027-03-01"
}

test "a saved record that can't be read is reported" {
  tab = open_tab("/")
  tab.store(:unsent, "dossier", "[broken")
  tab.reload()
  expect tab.has_text(role(:alert), "can’t be read")
}

test "a day whose order is in doubt is read as she entered it, and the guide says so" {
  (first, second, days) = each(("CH", "IT", "1–60"), ("IT", "CH", "1"))
  tab = open_with(
    ["2027-01-01 >{first}", "2027-01-01 >{second}", "2027-03-01 >AR"],
    [on_italy(:present(:calendar_year), 90)],
  )
  expect readings(tab) == [days]
  expect tab.has_text(css(".guide"), "is read as you entered it, and doesn’t widen the counts.")
}

test "the guide explains documents and going straight, and what it takes for granted" {
  tab = open_tab("/")
  expect tab.has_text(css(".guide"), "takes you not to have left between a stamp and a document")
  expect tab.has_text(css(".guide"), "is then certain for a limit that has both countries.")
}

test "no run of clicks and typing breaks the page" {
  set_time_limit(120s)
  open_tab("/").run_random_steps(120)
}
