import test_tabs { BrowserTab, css }
import ../pages { open_still_there }
import ../rules/helpers { on, on_italy, trip_to }
import ../rules/limits { Length }
import ../rules/words

with test_tabs

fn open_resident() -> BrowserTab {
  open_still_there(
    ["2024-01-01 >IT"],
    [
      on_italy(:present(:in_total), 1000, since: "2024-01-01"),
      on_italy(:residence(Length { amount: 10, unit: :years }), 90, since: "2024-01-01"),
    ],
    [trip_to("AR", "2027-06-01", "2027-08-31")],
  )
}

// The strip shows the 1,552 days from 1 December 2023, and this is the middle of 15 January 2026.
// The track is tall enough to stay under the pointer when the print styles move it up.
fn rest_pointer(tab: BrowserTab) {
  track = css(".limit-lane:has(.margin) .track")
  tab.point_at(track, tab.bounding_box(track).width * 776.5 / 1552.0, 2.0)
}

fn counts(tab: BrowserTab) -> List<Text> { tab.texts(css(".reading strong, .margin")) }

test "the printout has the counts of the day under Counts on, wherever the pointer rests" {
  (day, count, margin, last) = each(
    ("2027-03-01", "1,156", "156 over", "1 Mar 2027"),
    ("2024-12-31", "366", "634 to spare", "31 Dec 2024"),
  )
  tab = open_resident()
  tab.type("Counts on", day)
  rest_pointer(tab)
  expect counts(tab) == ["746", "254 to spare", "746"]

  tab.set_printing(true)
  expect tab.value("Counts on") == day and counts(tab) == [count, margin, count]
  expect tab.texts(css(".aside"))[0] == "Counting 1 Jan 2024 – {last}"

  tab.set_printing(false)
  rest_pointer(tab)
  expect counts(tab) == ["746", "254 to spare", "746"]
}

// All the ways that the screen's counts can be for another day than the one in the field.
type Doing = pointing | dragging_a_trip | typing_a_far_date | clearing_the_date

test "whatever she's doing, and however she prints, the paper's counts are for the paper's day" {
  tab = open_resident()
  pinned = each("2027-03-01", "2024-12-31")
  tab.type("Counts on", pinned)
  match each(Doing.all) {
    :pointing => rest_pointer(tab)
    :dragging_a_trip => {
      tab.hover("Dates of the trip to Argentina")
      tab.pointer_down()
    }
    :typing_a_far_date => tab.type("Counts on", "2010{pinned[4..]}")
    :clearing_the_date => tab.type("Counts on", "")
  }

  is_from_menu = each(false, true)
  if is_from_menu {
    tab.press_in("Export", "enter")
    tab.press_in("Print", "enter")
  }

  tab.set_printing(true)
  expect tab.value("Counts on") == pinned
  there = on(pinned) + 1 - on("2024-01-01")
  margin = if there > 1000 { "{there - 1000} over" } else { "{1000 - there} to spare" }
  expect counts(tab) == [there.with_commas(), margin, there.with_commas()]
  expect tab.attribute(css(".window[role=img]"), "aria-label")
    == "Window: 1 Jan 2024 – {words.date(on(pinned))}"
}

test "printing leaves her in Counts on, if it has the pinned day" {
  tab = open_resident()
  tab.type("Counts on", "2024-12-31")
  tab.set_printing(true)
  tab.set_printing(false)
  expect tab.is_focused("Counts on")
}
