// Trips that are in each other's way.
import test_tabs { BrowserTab, css }
import ../pages { offered_start, open_still_there, open_with, readings, trip_lines }
import ../rules/helpers { on, on_italy, rolling, trip_to }
import ../rules/limits { Limit }
import ../rules/plan { Trip }
import ../rules/words
import ./trip_helpers { argentina, generous, it_fits, other_unrecorded, pull }

with test_tabs

const overlaps_argentina = "It overlaps your trip to Argentina, 1 Apr 2027 – 30 May 2027."

// She lives in Italy, and may be away for this many days in any 365.
fn resident(most: Int, trips: [Trip]) -> BrowserTab {
  limit = on_italy(:absent(rolling(365, :days)), most, since: "2025-01-10")
  open_still_there(["2025-01-10 >IT"], [Limit { ..limit, name: "Abroad" }], trips)
}

test "two trips that overlap each say so, and neither is said to fit" {
  tab = resident(70, [argentina, trip_to("GB", "2027-03-20", "2027-04-18")])
  expect trip_lines(tab) == [overlaps_argentina] and offered_start(tab) == "19 Mar 2028"
  tab.click("Check this trip")
  expect trip_lines(tab) == ["It overlaps your trip to United Kingdom, 20 Mar 2027 – 18 Apr 2027."]
  expect offered_start(tab) == "6 Feb 2028"
}

test "an overlap comes before the limits, and shows without any" {
  tab = resident(70, [argentina, trip_to("GB", "2027-05-20", "2027-06-18")])
  expect trip_lines(tab) == [overlaps_argentina, "It would exceed “Abroad” on 11 Jun 2027."]
  tab.click("Edit Abroad")
  tab.click("Delete")
  expect trip_lines(tab) == [overlaps_argentina, "There’s no limit to check it against yet."]
}

test "a trip may begin on the day that another ends, but no sooner" {
  tab = resident(200, [
    trip_to("AR", "2027-03-10", "2027-04-10"),
    trip_to("BR", "2027-04-10", "2027-04-30"),
  ])
  expect trip_lines(tab) == [it_fits] and offered_start(tab) == "10 Apr 2027"
  tab.press_in("Dates of the trip to Brazil", "left")
  expect trip_lines(tab) == ["It overlaps your trip to Argentina, 10 Mar 2027 – 10 Apr 2027."]
}

test "a day trip overlaps a longer one, unless it's on its first or last day" {
  (day, remark) =
    each(("2027-04-15", overlaps_argentina), ("2027-04-01", it_fits), ("2027-05-30", it_fits))
  expect trip_lines(resident(200, [argentina, trip_to("UY", day, day)])) == [remark]
}

test "warnings go by first day, and in a tie as entered" {
  tab = open_with(
    [],
    [],
    [
      trip_to("UY", "2027-04-10", "2027-04-20"),
      trip_to("BR", "2027-04-10", "2027-04-10"),
      argentina,
      argentina,
    ],
  )
  expect trip_lines(tab)[..3] == [
    overlaps_argentina,
    "It overlaps your trip to Uruguay, 10 Apr 2027 – 20 Apr 2027.",
    "It overlaps your trip to Brazil, 10 Apr 2027.",
  ]
}

test "a side trip fits once the longer trip is split around it" {
  tab = resident(70, [
    trip_to("AR", "2027-04-01", "2027-04-15"),
    trip_to("AR", "2027-04-17", "2027-05-30"),
    trip_to("UY", "2027-04-15", "2027-04-17"),
  ])
  expect trip_lines(tab) == [it_fits]

  // She's away from 2 April to 29 May, just as on the one long trip.
  tab.type("Counts on", "2027-06-30")
  expect readings(tab) == ["58"]
}

test "the earliest start doesn't put a trip on top of another" {
  tab = resident(70, [argentina, trip_to("GB", "2027-09-01", "2027-09-30")])
  expect trip_lines(tab) == ["It would exceed “Abroad” on 14 Sep 2027."]
  expect offered_start(tab) == "19 Mar 2028"
  tab.click("Move it there")
  expect trip_lines(tab) == [it_fits]
}

test "nor on top of another to the same country" {
  tab = open_still_there(
    ["2026-06-01 >AR"],
    [on_italy(:present(rolling(180, :days)), 90)],
    [trip_to("IT", "2027-04-01", "2027-06-19"), trip_to("IT", "2027-08-01", "2027-09-29")],
  )
  expect offered_start(tab) == "18 Sep 2027"
}

test "the warning follows a drag across another trip, and the trip can be saved there" {
  tab = open_with([], [generous], [argentina, trip_to("GB", "2027-06-10", "2027-06-29")])
  expect trip_lines(tab) == [it_fits]
  pull(tab, "Dates of the trip to United Kingdom", -20.0)
  expect trip_lines(tab) == [overlaps_argentina]
  tab.pointer_up()
  tab.reload()
  expect tab.texts(css(".selected .trip-dates")) == ["21 May 2027 – 9 Jun 2027 · 20 days"]
  expect trip_lines(tab) == [overlaps_argentina]
}

test "a trip that's checked in the middle of another's drag goes by where that one is now" {
  tab = open_with([], [generous], [argentina, trip_to("GB", "2027-06-10", "2027-06-29")])
  pull(tab, "Dates of the trip to United Kingdom", -20.0)
  tab.focus("Dates of the trip to Argentina")
  expect trip_lines(tab) == ["It overlaps your trip to United Kingdom, 21 May 2027 – 9 Jun 2027."]
  tab.press("escape")
  expect trip_lines(tab) == [it_fits]
}

// The days are few and close to today, so that trips often touch, tie or have ended.
type Offset = Int where -3 <= it <= 5
type Nights = Int where 0 <= it <= 4
type Crowd = List<(Offset, Nights)> where 2 <= it.size <= 4

const destinations: List<(Text, Text)> = [
  ("UY", "Uruguay"), ("AR", "Argentina"), ("UY", "Uruguay"), ("BR", "Brazil"),
]

// This follows README.md's rule on overlaps, and shares no code with the page.
fn in_the_way(first: Int, last: Int, others: [Trip], today: Int) -> List<Trip> {
  if last < today { return [] }
  others
    .filter(it => it.last >= today and first < it.last and it.first < last)
    .sorted_by(it => (it.first, it.id))
}

test "however trips lie, each is warned of just those in its way, and offered the first free day" (
  crowd: Crowd,
  has_limit: Bool,
  has_stamps: Bool,
) {
  set_time_limit(120s)
  today = on("2027-03-01")
  trips = List.filled_by(crowd.size, at => {
    first = today + crowd[at].0
    Trip { id: 10 + at, country: destinations[at].0, first, last: first + crowd[at].1 }
  })

  // With these stamps she may have been in Uruguay or Argentina on any of those days, but not in
  // Brazil.
  lines: List<Str> = if has_stamps { ["2027-02-20 >UY", "2027-03-01 AR>"] } else { [] }
  unrecorded = trips.filter(it => it.first < today and (it.country == "BR" or not has_stamps))

  tab = open_with(lines, if has_limit { [generous] } else { [] }, trips)
  for at, trip in trips {
    tab.click(css(".trip-lane:nth-child({at + 1} of .trip-lane) .plain"))
    others = trips.filter(it => it.id != trip.id)
    warnings = in_the_way(trip.first, trip.last, others, today)
      .map(it => "It overlaps your trip to {destinations[it.id - 10].1}, {words.dates(it.span())}.")
    about_others = unrecorded
      .filter(it => it.id != trip.id)
      .sorted_by(it => (it.first, it.id))
      .map(it => other_unrecorded(destinations[it.id - 10].1, words.date(it.first)))
    expect trip_lines(tab).filter(it => it.starts_with("It overlaps") or it.ends_with("that trip."))
      == if trip.last < today { [] } else { about_others + warnings }
    expect trip_lines(tab).has(it_fits)
      == (has_limit and trip.last >= today and unrecorded.is_empty() and warnings.is_empty())

    var free = today
    while not in_the_way(free, free + crowd[at].1, others, today).is_empty() { free += 1 }
    expect offered_start(tab)
      == if has_limit and about_others.is_empty() { words.date(free) } else { "" }
  }
}
