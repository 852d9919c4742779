// A trip's verdict on the limits, its mark and its earliest start. The other trip_*.tests have
// dragging, overlaps, unrecorded days and short stops.
import test_tabs { css, role }
import ../pages {
  limit_lines, offered_start, open_still_there, open_with, plan_trip, trip_dates, trip_lines,
}
import ../rules/helpers { on_italy, rolling, trip_to }
import ./trip_helpers { argentina, bar, generous, it_fits, italy_at, visitor }

with test_tabs

test "a trip shows its first day over, and can be moved to the earliest start that fits" {
  tab = visitor()
  expect trip_lines(tab) == ["It would exceed “Days in Italy” on 2 May 2027."]

  // Its last window may hold only 50 of the old days, so it's 10 January to 8 July.
  expect offered_start(tab) == "30 May 2027"
  tab.click("Move it there")
  expect trip_dates(tab) == "30 May 2027 – 8 Jul 2027 · 40 days"
  expect trip_lines(tab) == ["This trip fits your limits."]
  tab.press_in(bar, "left")
  expect trip_lines(tab) == ["It would exceed “Days in Italy” on 29 Jun 2027."]
}

test "a new trip is checked along with those that are already planned" {
  tab = visitor()
  plan_trip(tab, "Italy", "2027-03-10", "2027-03-09")
  expect tab.texts(role(:alert)) == ["The last day can’t be before the first."]
  tab.type("Last day", "2027-03-14")
  tab.click("Save")
  expect tab.texts(css(".selected .trip-dates")) == ["10 Mar 2027 – 14 Mar 2027 · 5 days"]
  expect trip_lines(tab) == ["It would exceed “Days in Italy” on 27 Apr 2027."]
}

test "a trip that's only over at the highest count is said to be in doubt" {
  trip = trip_to("IT", "2027-04-01", "2027-05-10")
  tab = open_with(
    ["2027-01-01 >IT", "2027-02-28 >AR"],
    [on_italy(:present(rolling(180, :days)), 90)],
    [trip],
  )
  expect trip_lines(tab) == ["It may exceed “Days in Italy” on 2 May 2027, as a stamp is missing."]
}

test "the days between trips are spent where she says" {
  tab = visitor()
  tab.type("Between trips", "Italy")
  expect tab.is_visible("Your plans would exceed it on 2 Apr 2027.")
}

test "the trip that took her out of Italy isn't blamed for her days there" {
  tab = open_still_there(
    ["2026-10-01 AR>IT", "2027-02-01 IT>AR"],
    [italy_at(90)],
    [trip_to("AR", "2027-02-01", "2027-03-20")],
  )
  expect trip_lines(tab) == [it_fits] and tab.count(css(".first-excess")) == 0
  expect limit_lines(tab)[0] == "It was first exceeded on 30 Dec 2026."
}

// The form refuses such a stamp, but a backup or a wrong clock can bring one in.
test "a stamp from the last days that can be entered leaves the trips working" {
  tab = open_with(
    ["2199-12-25 AR>IT"],
    [generous],
    [trip_to("AR", "2199-12-26", "2199-12-31"), argentina],
  )
  expect tab.is_visible("No start fits in the next five years.")
  tab.press_in(css(".trip"), "right")
  expect tab.texts(css(".selected .trip-dates")) == ["26 Dec 2199 – 31 Dec 2199 · 6 days"]
  expect trip_lines(tab) == [it_fits] and offered_start(tab) == "25 Dec 2199"
}

test "the mark on a trip is in the middle of its 32nd day, which is the first that's over" {
  tab = visitor()
  (trip, mark) = (tab.bounding_box(bar), tab.bounding_box(css(".first-excess")))
  expect (mark.x + mark.width / 2.0 - trip.x - trip.width * 31.5 / 40.0).abs() < 0.6
}

test "a trip that has ended has no mark for a day over" {
  tab = open_with(
    ["2027-01-01 >IT", "2027-02-20 IT>BR"],
    [on_italy(:present(:calendar_year), 40)],
    [trip_to("BR", "2027-02-20", "2027-02-25")],
  )
  expect trip_lines(tab) == ["Its days before today don’t count until you enter its crossings."]
  expect tab.count(css(".first-excess")) == 0
}

test "wherever a trip lies, it has a mark just when a line names a limit" {
  trip = each(
    trip_to("IT", "2027-02-25", "2027-02-28"),
    trip_to("IT", "2027-02-26", "2027-03-01"),
    trip_to("IT", "2027-02-27", "2027-03-02"),
    trip_to("IT", "2027-03-03", "2027-03-06"),
  )
  tab = open_with(["2027-01-01 >IT"], [on_italy(:present(:calendar_year), each(10, 365))], [trip])
  expect tab.count(css(".first-excess"))
    == trip_lines(tab).count(it => it.contains("“Days in Italy”"))
}

test "a trip's label brings it back into view" {
  tab = visitor()
  for _ in 0..5 { tab.click("Zoom in") }
  expect tab.count(css(".trip")) == 0
  tab.click(css(".trip-lane .plain"))
  expect tab.count(css(".trip")) == 1
}
