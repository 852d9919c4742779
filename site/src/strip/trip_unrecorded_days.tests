// Trips with a past day that her crossings lack: first the one that's checked, and then the others.
import test_tabs { css }
import ../pages {
  add_crossing, offered_start, open_madrid_to_rome, open_still_there, open_with, readings, receipt,
  trip_lines,
}
import ../rules/helpers { on_italy, rolling, trip_to }
import ../rules/limits { Limit }
import ./trip_helpers { generous, it_fits, italy_at, other_unrecorded, settled }

with test_tabs

test "a trip whose dates have passed counts for nothing, and says so" {
  trip = trip_to("IT", "2027-02-01", "2027-02-20")
  tab = open_with([], [on_italy(:present(:calendar_year), 5)], [trip])
  expect readings(tab) == ["0"]
  expect trip_lines(tab) == ["Its days before today don’t count until you enter its crossings."]
}

test "a trip that's under way is checked from today, and its earlier days count once stamped" {
  unrecorded =
    "Your crossings don’t have you in Italy on 20 Feb 2027. Enter them, or change its dates."
  tab = open_with(
    [],
    [on_italy(:present(:calendar_year), 5)],
    [trip_to("IT", "2027-02-20", "2027-03-10")],
  )
  expect trip_lines(tab) == [unrecorded, "It would exceed “Days in Italy” on 6 Mar 2027."]
  add_crossing(tab, "2027-02-20", "", "Italy", is_still_there: true)
  expect trip_lines(tab) == ["It would exceed “Days in Italy” on 1 Mar 2027."]
  expect tab.is_visible("It was first exceeded on 25 Feb 2027.")
}

const under_way = trip_to("IT", "2027-01-20", "2027-03-20")

test "a trip under way that her crossings don't show is never said to fit" {
  (most, over_lines) = each((40, 0), (10, 1))
  tab = open_still_there(["2025-01-01 >AR"], [italy_at(most)], [under_way])
  expect readings(tab) == ["1"]
  lines: List<Text> = [
    "Your crossings don’t have you in Italy on 20 Jan 2027. Enter them, or change its dates.",
    "It would exceed “Italy” on 11 Mar 2027.",
  ]
  expect trip_lines(tab) == lines[..1 + over_lines]
  expect tab.texts(css(".verdict .tone-doubt")) == lines[..1]
}

test "a trip under way that her crossings show, or allow, is judged like any other" {
  (most, is_still_there, count, line) = each(
    (60, true, "41", it_fits),
    (50, true, "41", "It would exceed “Italy” on 11 Mar 2027."),
    (60, false, "2–41", it_fits),
  )
  tab = open_with(["2025-01-01 >AR", "2027-01-20 AR>IT"], [italy_at(most)], [under_way])
  if is_still_there { tab.click("I’m still there") }
  tab.type("Between trips", "Argentina")
  expect readings(tab) == [count] and trip_lines(tab) == [line]
}

test "the first day that her crossings lack is named before any overlap, and with no limits" {
  tab = open_with(
    ["2027-01-20 >IT", "2027-02-10 IT>FR", "2027-02-12 FR>IT"],
    [],
    [trip_to("BR", "2027-03-10", "2027-03-30"), under_way],
  )
  expect trip_lines(tab) == [
    "Your crossings don’t have you in Italy on 11 Feb 2027. Enter them, or change its dates.",
    "It overlaps your trip to Brazil, 10 Mar 2027 – 30 Mar 2027.",
    "There’s no limit to check it against yet.",
  ]
}

const away = Limit {
  ..on_italy(:absent(rolling(365, :days)), 90, since: "2024-01-01"),
  name: "Away",
}

const spain = trip_to("ES", "2027-04-01", "2027-05-15")

test "no trip fits, or is offered a start, until an ended one has its crossings or is deleted" {
  trips = [trip_to("AR", "2026-10-01", "2026-12-20"), spain]
  tab = settled(away, trips)
  expect trip_lines(tab) == [other_unrecorded("Argentina", "1 Oct 2026")]
  expect tab.texts(css(".verdict .tone-doubt")) == trip_lines(tab)
  expect tab.count(css(".earliest")) == 0 and readings(tab) == ["0"]

  tab.click("Edit the trip to Argentina")
  tab.click("Delete")
  expect trip_lines(tab) == [it_fits] and offered_start(tab) == "1 Mar 2027"

  stamped = settled(away, trips, ["2026-10-01 IT>AR", "2026-12-20 AR>IT"])
  expect trip_lines(stamped) == ["It would exceed “Away” on 13 Apr 2027."]
  expect offered_start(stamped) == "20 Sep 2027"
}

test "nor until a trip that's under way has them" {
  tab = settled(away, [trip_to("AR", "2027-02-20", "2027-03-10"), spain])
  expect trip_lines(tab) == [other_unrecorded("Argentina", "20 Feb 2027")]
    and tab.count(css(".earliest")) == 0
  add_crossing(tab, "2027-02-20", "Italy", "Argentina", is_still_there: true)
  expect trip_lines(tab) == [it_fits] and offered_start(tab) == "10 Mar 2027"
}

test "other trips' crossings come after its own and before overlaps, by the trips' first days" {
  tab = settled(
    away,
    [
      trip_to("BR", "2026-10-05", "2026-10-08"),
      trip_to("AR", "2026-10-01", "2026-12-20"),
      spain,
      trip_to("UY", "2027-02-25", "2027-06-30"),
    ],
    ["2026-10-01 IT>AR", "2026-10-10 AR>IT"],
  )
  expect trip_lines(tab) == [
    "Your crossings don’t have you in Uruguay on 25 Feb 2027. Enter them, or change its dates.",
    other_unrecorded("Argentina", "11 Oct 2026"),
    other_unrecorded("Brazil", "5 Oct 2026"),
    "It overlaps your trip to Spain, 1 Apr 2027 – 15 May 2027.",
    "It would exceed “Away” on 23 May 2027.",
  ]
}

test "an ended trip has no line about another, and is offered a start unless that one is left out" {
  (later, start) = each(("2026-10-01 IT>AR", "1 Mar 2027"), ("2026-10-02 IT>AR", ""))
  tab = settled(
    away,
    [trip_to("AR", "2026-10-01", "2026-10-10"), trip_to("BR", "2027-01-05", "2027-01-09")],
    [later, "2026-10-10 AR>IT"],
  )
  expect trip_lines(tab) == ["Its days before today don’t count until you enter its crossings."]
  expect offered_start(tab) == start
}

test "a day that a missing stamp makes possible is enough, until a document rules it out" {
  trips = [trip_to("ES", "2026-11-01", "2026-11-30"), trip_to("BR", "2027-04-01", "2027-04-10")]
  expect trip_lines(open_madrid_to_rome([], [generous], trips)) == [it_fits]
  expect trip_lines(open_madrid_to_rome([receipt], [generous], trips))
    == [other_unrecorded("Spain", "26 Nov 2026")]
}
