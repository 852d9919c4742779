// What the tests of a trip's row share.
import test_tabs { BrowserTab, css }
import ../pages { open_still_there, open_with }
import ../rules/helpers { on_italy, rolling, trip_to }
import ../rules/limits { Limit }
import ../rules/plan { Trip }

pub const it_fits = "This trip fits your limits."
pub const generous = on_italy(:present(rolling(30, :days)), 30)
pub const argentina = trip_to("AR", "2027-04-01", "2027-05-30")
pub const bar = "Dates of the trip to Italy"

pub fn italy_at(most: Int) -> Limit {
  Limit { ..on_italy(:present(rolling(180, :days)), most), name: "Italy" }
}

// She has used 59 of her 90 days, and plans 40 more.
pub fn visitor(device: BrowserTab? = none) -> BrowserTab {
  trip = trip_to("IT", "2027-04-01", "2027-05-10")
  open_with(
    ["2027-01-01 >IT", "2027-02-28 IT>"],
    [on_italy(:present(rolling(180, :days)), 90)],
    [trip],
    device,
  )
}

// She entered Italy on 1 January 2024, and has chosen it under Between trips.
pub fn settled(limit: Limit, trips: [Trip], later: [Str] = []) -> BrowserTab {
  first: List<Str> = ["2024-01-01 >IT"]
  tab = open_still_there(first + later, [limit], trips)
  tab.type("Between trips", "Italy")
  tab
}

// Presses on the middle of something, and moves by this many days without letting go.
pub fn pull(tab: BrowserTab, target: Str, by_days: F64) {
  track = css(".trip-lane.selected .track")
  (lane, held) = (tab.bounding_box(track), tab.bounding_box(target))
  (x, y) = (held.x + held.width / 2.0 - lane.x, lane.height / 2.0)
  tab.point_at(track, x, y)
  tab.pointer_down()

  // The strip shows a year on each side of today.
  tab.point_at(track, x + by_days * lane.width / 731.0, y)
}

pub fn other_unrecorded(place: Str, date: Str) -> Text {
  "Your crossings don’t have you in {place} on {date}. Enter them, or change or delete that trip."
}
