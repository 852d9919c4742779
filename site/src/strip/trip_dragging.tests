// Moving a trip or one of its ends, with the pointer, a finger or the keys.
import test_tabs { css, open_blank_tab, open_tab }
import ../pages { offered_start, readings, trip_dates, trip_lines }
import ./trip_helpers { bar, pull, visitor }

with test_tabs

test "the verdict follows a drag, which is saved as one step when it's let go" {
  tab = visitor()
  pull(tab, bar, 10.0)
  expect trip_lines(tab) == ["It would exceed “Days in Italy” on 12 May 2027."]
  expect tab.is_visible("Your plans would exceed it on 12 May 2027.") and tab.is_disabled("Undo")
  expect offered_start(tab) == "30 May 2027"
  tab.pointer_up()
  expect trip_dates(tab) == "11 Apr 2027 – 20 May 2027 · 40 days"
  tab.click("Undo")
  expect trip_dates(tab) == "1 Apr 2027 – 10 May 2027 · 40 days" and tab.is_disabled("Undo")
}

test "during a drag, the counts are those of the trip's last day" {
  tab = visitor()
  pull(tab, bar, 10.0)
  expect tab.texts(css(".cursor-date")) == ["20 May 2027"]
  expect readings(tab) == ["99"]
}

test "a drag stops at today, and Escape gives it up" {
  tab = visitor()
  pull(tab, bar, -100.0)
  expect trip_dates(tab) == "1 Mar 2027 – 9 Apr 2027 · 40 days"
  tab.press("escape")
  tab.pointer_up()
  expect trip_dates(tab) == "1 Apr 2027 – 10 May 2027 · 40 days" and tab.is_disabled("Undo")
}

test "dragging an end changes the length, until no start fits" {
  tab = visitor()
  pull(tab, css(".grip-end"), 51.0)
  tab.pointer_up()
  expect trip_dates(tab) == "1 Apr 2027 – 30 Jun 2027 · 91 days"
  expect tab.is_visible("No start fits in the next five years.")
  pull(tab, css(".grip-start"), 200.0)
  tab.pointer_up()
  expect trip_dates(tab) == "30 Jun 2027 · 1 day"
}

test "a finger drags a trip, and one that's interrupted leaves it where it was" {
  device = open_blank_tab()
  device.add_touch_screen()
  tab = visitor(device)
  track = css(".trip-lane .track")
  x = tab.bounding_box(bar).x - tab.bounding_box(track).x + 20.0
  tab.finger_down(track, x, 15.0)
  tab.finger_move(track, x - 200.0, 15.0)
  expect trip_dates(tab) == "1 Mar 2027 – 9 Apr 2027 · 40 days"
  tab.cancel_touch()
  expect trip_dates(tab) == "1 Apr 2027 – 10 May 2027 · 40 days"
}

test "a trip that another tab deletes during a drag stays deleted" {
  tab = visitor()
  other = open_tab("/")
  pull(tab, bar, 10.0)
  other.click("Edit the trip to Italy")
  other.click("Delete")
  tab.pointer_up()
  expect trip_dates(tab) == "" and trip_dates(other) == ""
}

test "with Shift, an arrow key moves a trip or its end by a week" {
  tab = visitor()
  tab.press_in(bar, "shift+right")
  tab.press_in(bar, "shift+down")
  expect trip_dates(tab) == "8 Apr 2027 – 10 May 2027 · 33 days"
}
