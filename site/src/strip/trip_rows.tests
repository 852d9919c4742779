import test_tabs { BrowserTab, css, open_blank_tab, open_tab, role }
import ../pages {
  add_crossing, limit_lines, offered_start, open_madrid_to_rome, open_still_there, open_with,
  plan_trip, readings, receipt, trip_dates, trip_lines,
}
import ../rules/helpers { on, on_italy, rolling, trip_to }
import ../rules/limits { Length, Limit }

with test_tabs

const bar = "Dates of the trip to Italy"

// She has used 59 of her 90 days, and plans 40 more.
fn visitor(device: BrowserTab? = none) -> BrowserTab {
  trip = trip_to("IT", "2027-04-01", "2027-05-10")
  open_with(
    ["2027-01-01 >IT", "2027-02-28 IT>"],
    [on_italy(:present(rolling(180, :days)), 90)],
    [trip],
    device,
  )
}

// Presses on the middle of something, and moves by this many days without letting go.
fn pull(tab: BrowserTab, target: Str, by_days: F64) {
  track = css(".trip-lane.selected .track")
  (lane, held) = (tab.bounding_box(track), tab.bounding_box(target))
  (x, y) = (held.x + held.width / 2.0 - lane.x, lane.height / 2.0)
  tab.point_at(track, x, y)
  tab.pointer_down()

  // The strip shows a year on each side of today.
  tab.point_at(track, x + by_days * lane.width / 731.0, y)
}

test "a trip shows its first day over, and can be moved to the earliest start that fits" {
  tab = visitor()
  expect trip_lines(tab) == ["It would exceed “Days in Italy” on 2 May 2027."]

  // Its last window may hold only 50 of the old days, so it's 10 January to 8 July.
  expect offered_start(tab) == "30 May 2027"
  tab.click("Move it there")
  expect trip_dates(tab) == "30 May 2027 – 8 Jul 2027 · 40 days"
  expect trip_lines(tab) == ["This trip fits your limits."]
  tab.press_in(bar, "left")
  expect trip_lines(tab) == ["It would exceed “Days in Italy” on 29 Jun 2027."]
}

test "the verdict follows a drag, which is saved as one step when it's let go" {
  tab = visitor()
  pull(tab, bar, 10.0)
  expect trip_lines(tab) == ["It would exceed “Days in Italy” on 12 May 2027."]
  expect tab.is_visible("Your plans would exceed it on 12 May 2027.") and tab.is_disabled("Undo")
  expect offered_start(tab) == "30 May 2027"
  tab.pointer_up()
  expect trip_dates(tab) == "11 Apr 2027 – 20 May 2027 · 40 days"
  tab.click("Undo")
  expect trip_dates(tab) == "1 Apr 2027 – 10 May 2027 · 40 days" and tab.is_disabled("Undo")
}

test "a drag stops at today, and Escape gives it up" {
  tab = visitor()
  pull(tab, bar, -100.0)
  expect trip_dates(tab) == "1 Mar 2027 – 9 Apr 2027 · 40 days"
  tab.press("escape")
  tab.pointer_up()
  expect trip_dates(tab) == "1 Apr 2027 – 10 May 2027 · 40 days" and tab.is_disabled("Undo")
}

test "dragging an end changes the length, until no start fits" {
  tab = visitor()
  pull(tab, css(".grip-end"), 51.0)
  tab.pointer_up()
  expect trip_dates(tab) == "1 Apr 2027 – 30 Jun 2027 · 91 days"
  expect tab.is_visible("No start fits in the next five years.")
  pull(tab, css(".grip-start"), 200.0)
  tab.pointer_up()
  expect trip_dates(tab) == "30 Jun 2027 · 1 day"
}

test "a trip that another tab deletes during a drag stays deleted" {
  tab = visitor()
  other = open_tab("/")
  pull(tab, bar, 10.0)
  other.click("Edit the trip to Italy")
  other.click("Delete")
  tab.pointer_up()
  expect trip_dates(tab) == "" and trip_dates(other) == ""
}

test "a new trip is checked along with those that are already planned" {
  tab = visitor()
  plan_trip(tab, "Italy", "2027-03-10", "2027-03-09")
  expect tab.texts(role(:alert)) == ["The last day can’t be before the first."]
  tab.type("Last day", "2027-03-14")
  tab.click("Save")
  expect tab.texts(css(".selected .trip-dates")) == ["10 Mar 2027 – 14 Mar 2027 · 5 days"]
  expect trip_lines(tab) == ["It would exceed “Days in Italy” on 27 Apr 2027."]
}

test "the days between trips are spent where she says" {
  tab = visitor()
  tab.type("Between trips", "Italy")
  expect tab.is_visible("Your plans would exceed it on 2 Apr 2027.")
}

test "a trip whose dates have passed counts for nothing, and says so" {
  trip = trip_to("IT", "2027-02-01", "2027-02-20")
  tab = open_with([], [on_italy(:present(:calendar_year), 5)], [trip])
  expect readings(tab) == ["0"]
  expect trip_lines(tab) == ["Its days before today don’t count until you enter its crossings."]
}

test "a finger drags a trip, and one that's interrupted leaves it where it was" {
  device = open_blank_tab()
  device.add_touch_screen()
  tab = visitor(device)
  track = css(".trip-lane .track")
  x = tab.bounding_box(bar).x - tab.bounding_box(track).x + 20.0
  tab.finger_down(track, x, 15.0)
  tab.finger_move(track, x - 200.0, 15.0)
  expect trip_dates(tab) == "1 Mar 2027 – 9 Apr 2027 · 40 days"
  tab.cancel_touch()
  expect trip_dates(tab) == "1 Apr 2027 – 10 May 2027 · 40 days"
}

test "a trip's label brings it back into view" {
  tab = visitor()
  for _ in 0..5 { tab.click("Zoom in") }
  expect tab.count(css(".trip")) == 0
  tab.click(css(".trip-lane .plain"))
  expect tab.count(css(".trip")) == 1
}

test "the mark on a trip is in the middle of its 32nd day, which is the first that's over" {
  tab = visitor()
  (trip, mark) = (tab.bounding_box(bar), tab.bounding_box(css(".first-excess")))
  expect (mark.x + mark.width / 2.0 - trip.x - trip.width * 31.5 / 40.0).abs() < 0.6
}

test "a trip that's only over at the highest count is said to be in doubt" {
  trip = trip_to("IT", "2027-04-01", "2027-05-10")
  tab = open_with(
    ["2027-01-01 >IT", "2027-02-28 >AR"],
    [on_italy(:present(rolling(180, :days)), 90)],
    [trip],
  )
  expect trip_lines(tab) == ["It may exceed “Days in Italy” on 2 May 2027, as a stamp is missing."]
}

const argentina = trip_to("AR", "2027-04-01", "2027-05-30")
const overlaps_argentina = "It overlaps your trip to Argentina, 1 Apr 2027 – 30 May 2027."
const it_fits = "This trip fits your limits."
const generous = on_italy(:present(rolling(30, :days)), 30)

// She lives in Italy, and may be away for this many days in any 365.
fn resident(most: Int, trips: [Trip]) -> BrowserTab {
  limit = on_italy(:absent(rolling(365, :days)), most, since: "2025-01-10")
  open_still_there(["2025-01-10 >IT"], [Limit { ..limit, name: "Abroad" }], trips)
}

test "the earliest start doesn't put a trip on top of another" {
  tab = resident(70, [argentina, trip_to("GB", "2027-09-01", "2027-09-30")])
  expect trip_lines(tab) == ["It would exceed “Abroad” on 14 Sep 2027."]
  expect offered_start(tab) == "19 Mar 2028"
  tab.click("Move it there")
  expect trip_lines(tab) == [it_fits]
}

test "nor on top of another to the same country" {
  tab = open_still_there(
    ["2026-06-01 >AR"],
    [on_italy(:present(rolling(180, :days)), 90)],
    [trip_to("IT", "2027-04-01", "2027-06-19"), trip_to("IT", "2027-08-01", "2027-09-29")],
  )
  expect offered_start(tab) == "18 Sep 2027"
}

test "two trips that overlap each say so, and neither is said to fit" {
  tab = resident(70, [argentina, trip_to("GB", "2027-03-20", "2027-04-18")])
  expect trip_lines(tab) == [overlaps_argentina] and offered_start(tab) == "19 Mar 2028"
  tab.click("Check this trip")
  expect trip_lines(tab) == ["It overlaps your trip to United Kingdom, 20 Mar 2027 – 18 Apr 2027."]
  expect offered_start(tab) == "6 Feb 2028"
}

test "an overlap comes before the limits, and shows without any" {
  tab = resident(70, [argentina, trip_to("GB", "2027-05-20", "2027-06-18")])
  expect trip_lines(tab) == [overlaps_argentina, "It would exceed “Abroad” on 11 Jun 2027."]
  tab.click("Edit Abroad")
  tab.click("Delete")
  expect trip_lines(tab) == [overlaps_argentina, "There’s no limit to check it against yet."]
}

test "a trip may begin on the day that another ends, but no sooner" {
  tab = resident(200, [
    trip_to("AR", "2027-03-10", "2027-04-10"),
    trip_to("BR", "2027-04-10", "2027-04-30"),
  ])
  expect trip_lines(tab) == [it_fits] and offered_start(tab) == "10 Apr 2027"
  tab.press_in("Dates of the trip to Brazil", "left")
  expect trip_lines(tab) == ["It overlaps your trip to Argentina, 10 Mar 2027 – 10 Apr 2027."]
}

test "a day trip overlaps a longer one, unless it's on its first or last day" {
  (day, remark) =
    each(("2027-04-15", overlaps_argentina), ("2027-04-01", it_fits), ("2027-05-30", it_fits))
  expect trip_lines(resident(200, [argentina, trip_to("UY", day, day)])) == [remark]
}

test "warnings go by first day, and in a tie as entered" {
  tab = open_with(
    [],
    [],
    [
      trip_to("UY", "2027-04-10", "2027-04-20"),
      trip_to("BR", "2027-04-10", "2027-04-10"),
      argentina,
      argentina,
    ],
  )
  expect trip_lines(tab)[..3] == [
    overlaps_argentina,
    "It overlaps your trip to Uruguay, 10 Apr 2027 – 20 Apr 2027.",
    "It overlaps your trip to Brazil, 10 Apr 2027.",
  ]
}

test "a side trip fits once the longer trip is split around it" {
  tab = resident(70, [
    trip_to("AR", "2027-04-01", "2027-04-15"),
    trip_to("AR", "2027-04-17", "2027-05-30"),
    trip_to("UY", "2027-04-15", "2027-04-17"),
  ])
  expect trip_lines(tab) == [it_fits]

  // She's away from 2 April to 29 May, just as on the one long trip.
  tab.type("Counts on", "2027-06-30")
  expect readings(tab) == ["58"]
}

test "the warning follows a drag across another trip, and the trip can be saved there" {
  tab = open_with([], [generous], [argentina, trip_to("GB", "2027-06-10", "2027-06-29")])
  expect trip_lines(tab) == [it_fits]
  pull(tab, "Dates of the trip to United Kingdom", -20.0)
  expect trip_lines(tab) == [overlaps_argentina]
  tab.pointer_up()
  tab.reload()
  expect tab.texts(css(".selected .trip-dates")) == ["21 May 2027 – 9 Jun 2027 · 20 days"]
  expect trip_lines(tab) == [overlaps_argentina]
}

test "a trip that's checked in the middle of another's drag goes by where that one is now" {
  tab = open_with([], [generous], [argentina, trip_to("GB", "2027-06-10", "2027-06-29")])
  pull(tab, "Dates of the trip to United Kingdom", -20.0)
  tab.focus("Dates of the trip to Argentina")
  expect trip_lines(tab) == ["It overlaps your trip to United Kingdom, 21 May 2027 – 9 Jun 2027."]
  tab.press("escape")
  expect trip_lines(tab) == [it_fits]
}

// The days are few and close to today, so that trips often touch, tie or have ended.
type Offset = Int where -3 <= it <= 5
type Nights = Int where 0 <= it <= 4
type Crowd = List<(Offset, Nights)> where 2 <= it.size <= 4

const destinations: List<(Text, Text)> = [
  ("UY", "Uruguay"), ("AR", "Argentina"), ("UY", "Uruguay"), ("BR", "Brazil"),
]

// This is the rule in the ticket's words, and shares no code with the page.
fn in_the_way(first: Int, last: Int, others: [Trip], today: Int) -> List<Trip> {
  if last < today { return [] }
  others
    .filter(it => it.last >= today and first < it.last and it.first < last)
    .sorted_by(it => (it.first, it.id))
}

test "however trips lie, each is warned of just those in its way, and offered the first free day" (
  crowd: Crowd,
  has_limit: Bool,
  has_stamps: Bool,
) {
  set_time_limit(120s)
  today = on("2027-03-01")
  trips = List.filled_by(crowd.size, at => {
    first = today + crowd[at].0
    Trip { id: 10 + at, country: destinations[at].0, first, last: first + crowd[at].1 }
  })

  // With these stamps she may have been in Uruguay or Argentina on any of those days, but not in
  // Brazil.
  lines: List<Str> = if has_stamps { ["2027-02-20 >UY", "2027-03-01 AR>"] } else { [] }
  unstamped = trips.filter(it => it.first < today and (it.country == "BR" or not has_stamps))

  tab = open_with(lines, if has_limit { [generous] } else { [] }, trips)
  for at, trip in trips {
    tab.click(css(".trip-lane:nth-child({at + 1} of .trip-lane) .plain"))
    others = trips.filter(it => it.id != trip.id)
    warnings = in_the_way(trip.first, trip.last, others, today)
      .map(it => "It overlaps your trip to {destinations[it.id - 10].1}, {words.dates(it.span())}.")
    lacking = unstamped
      .filter(it => it.id != trip.id)
      .sorted_by(it => (it.first, it.id))
      .map(it => left_out(destinations[it.id - 10].1, words.date(it.first)))
    expect trip_lines(tab).filter(it => it.starts_with("It overlaps") or it.ends_with("that trip."))
      == if trip.last < today { [] } else { lacking + warnings }
    expect trip_lines(tab).has(it_fits)
      == (has_limit and trip.last >= today and unstamped.is_empty() and warnings.is_empty())

    var free = today
    while not in_the_way(free, free + crowd[at].1, others, today).is_empty() { free += 1 }
    expect offered_start(tab)
      == if has_limit and lacking.is_empty() { words.date(free) } else { "" }
  }
}

// The form refuses such a stamp, but a backup or a wrong clock can bring one in.
test "a stamp from the last days that can be entered leaves the trips working" {
  tab = open_with(
    ["2199-12-25 AR>IT"],
    [generous],
    [trip_to("AR", "2199-12-26", "2199-12-31"), argentina],
  )
  expect tab.is_visible("No start fits in the next five years.")
  tab.press_in(css(".trip"), "right")
  expect tab.texts(css(".selected .trip-dates")) == ["26 Dec 2199 – 31 Dec 2199 · 6 days"]
  expect trip_lines(tab) == [it_fits] and offered_start(tab) == "25 Dec 2199"
}

test "during a drag, the counts are those of the trip's last day" {
  tab = visitor()
  pull(tab, bar, 10.0)
  expect tab.texts(css(".cursor-date")) == ["20 May 2027"]
  expect readings(tab) == ["99"]
}

test "with Shift, an arrow key moves a trip or its end by a week" {
  tab = visitor()
  tab.press_in(bar, "shift+right")
  tab.press_in(bar, "shift+down")
  expect trip_dates(tab) == "8 Apr 2027 – 10 May 2027 · 33 days"
}

test "a trip that's under way is checked from today, and its earlier days count once stamped" {
  unstamped =
    "Your crossings don’t have you in Italy on 20 Feb 2027. Enter them, or change its dates."
  tab = open_with(
    [],
    [on_italy(:present(:calendar_year), 5)],
    [trip_to("IT", "2027-02-20", "2027-03-10")],
  )
  expect trip_lines(tab) == [unstamped, "It would exceed “Days in Italy” on 6 Mar 2027."]
  add_crossing(tab, "2027-02-20", "", "Italy", is_still_there: true)
  expect trip_lines(tab) == ["It would exceed “Days in Italy” on 1 Mar 2027."]
  expect tab.is_visible("It was first exceeded on 25 Feb 2027.")
}

test "a trip that has ended has no mark for a day over" {
  tab = open_with(
    ["2027-01-01 >IT", "2027-02-20 IT>BR"],
    [on_italy(:present(:calendar_year), 40)],
    [trip_to("BR", "2027-02-20", "2027-02-25")],
  )
  expect trip_lines(tab) == ["Its days before today don’t count until you enter its crossings."]
  expect tab.count(css(".first-excess")) == 0
}

test "wherever a trip lies, it has a mark just when a line names a limit" {
  trip = each(
    trip_to("IT", "2027-02-25", "2027-02-28"),
    trip_to("IT", "2027-02-26", "2027-03-01"),
    trip_to("IT", "2027-02-27", "2027-03-02"),
    trip_to("IT", "2027-03-03", "2027-03-06"),
  )
  tab = open_with(["2027-01-01 >IT"], [on_italy(:present(:calendar_year), each(10, 365))], [trip])
  expect tab.count(css(".first-excess"))
    == trip_lines(tab).count(it => it.contains("“Days in Italy”"))
}

const under_way = trip_to("IT", "2027-01-20", "2027-03-20")

fn italy_at(most: Int) -> Limit {
  Limit { ..on_italy(:present(rolling(180, :days)), most), name: "Italy" }
}

test "a trip under way that her crossings don't show is never said to fit" {
  (most, over_lines) = each((40, 0), (10, 1))
  tab = open_still_there(["2025-01-01 >AR"], [italy_at(most)], [under_way])
  expect readings(tab) == ["1"]
  lines: List<Text> = [
    "Your crossings don’t have you in Italy on 20 Jan 2027. Enter them, or change its dates.",
    "It would exceed “Italy” on 11 Mar 2027.",
  ]
  expect trip_lines(tab) == lines[..1 + over_lines]
  expect tab.texts(css(".verdict .tone-doubt")) == lines[..1]
}

test "a trip under way that her crossings show, or allow, is judged like any other" {
  (most, is_still_there, count, line) = each(
    (60, true, "41", it_fits),
    (50, true, "41", "It would exceed “Italy” on 11 Mar 2027."),
    (60, false, "2–41", it_fits),
  )
  tab = open_with(["2025-01-01 >AR", "2027-01-20 AR>IT"], [italy_at(most)], [under_way])
  if is_still_there { tab.click("I’m still there") }
  tab.type("Between trips", "Argentina")
  expect readings(tab) == [count] and trip_lines(tab) == [line]
}

test "the first day that her crossings lack is named before any overlap, and with no limits" {
  tab = open_with(
    ["2027-01-20 >IT", "2027-02-10 IT>FR", "2027-02-12 FR>IT"],
    [],
    [trip_to("BR", "2027-03-10", "2027-03-30"), under_way],
  )
  expect trip_lines(tab) == [
    "Your crossings don’t have you in Italy on 11 Feb 2027. Enter them, or change its dates.",
    "It overlaps your trip to Brazil, 10 Mar 2027 – 30 Mar 2027.",
    "There’s no limit to check it against yet.",
  ]
}

test "the trip that took her out of Italy isn't blamed for her days there" {
  tab = open_still_there(
    ["2026-10-01 AR>IT", "2027-02-01 IT>AR"],
    [italy_at(90)],
    [trip_to("AR", "2027-02-01", "2027-03-20")],
  )
  expect trip_lines(tab) == [it_fits] and tab.count(css(".first-excess")) == 0
  expect limit_lines(tab)[0] == "It was first exceeded on 30 Dec 2026."
}

const away = Limit {
  ..on_italy(:absent(rolling(365, :days)), 90, since: "2024-01-01"),
  name: "Away",
}

const spain = trip_to("ES", "2027-04-01", "2027-05-15")

// She entered Italy on 1 January 2024, and has chosen it under Between trips.
fn settled(limit: Limit, trips: [Trip], later: [Str] = []) -> BrowserTab {
  first: List<Str> = ["2024-01-01 >IT"]
  tab = open_still_there(first + later, [limit], trips)
  tab.type("Between trips", "Italy")
  tab
}

fn left_out(place: Str, date: Str) -> Text {
  "Your crossings don’t have you in {place} on {date}. Enter them, or change or delete that trip."
}

test "no trip fits, or is offered a start, until an ended one has its crossings or is deleted" {
  trips = [trip_to("AR", "2026-10-01", "2026-12-20"), spain]
  tab = settled(away, trips)
  expect trip_lines(tab) == [left_out("Argentina", "1 Oct 2026")]
  expect tab.texts(css(".verdict .tone-doubt")) == trip_lines(tab)
  expect tab.count(css(".earliest")) == 0 and readings(tab) == ["0"]

  tab.click("Edit the trip to Argentina")
  tab.click("Delete")
  expect trip_lines(tab) == [it_fits] and offered_start(tab) == "1 Mar 2027"

  stamped = settled(away, trips, ["2026-10-01 IT>AR", "2026-12-20 AR>IT"])
  expect trip_lines(stamped) == ["It would exceed “Away” on 13 Apr 2027."]
  expect offered_start(stamped) == "20 Sep 2027"
}

test "nor until a trip that's under way has them" {
  tab = settled(away, [trip_to("AR", "2027-02-20", "2027-03-10"), spain])
  expect trip_lines(tab) == [left_out("Argentina", "20 Feb 2027")]
    and tab.count(css(".earliest")) == 0
  add_crossing(tab, "2027-02-20", "Italy", "Argentina", is_still_there: true)
  expect trip_lines(tab) == [it_fits] and offered_start(tab) == "10 Mar 2027"
}

test "other trips' crossings come after its own and before overlaps, by the trips' first days" {
  tab = settled(
    away,
    [
      trip_to("BR", "2026-10-05", "2026-10-08"),
      trip_to("AR", "2026-10-01", "2026-12-20"),
      spain,
      trip_to("UY", "2027-02-25", "2027-06-30"),
    ],
    ["2026-10-01 IT>AR", "2026-10-10 AR>IT"],
  )
  expect trip_lines(tab) == [
    "Your crossings don’t have you in Uruguay on 25 Feb 2027. Enter them, or change its dates.",
    left_out("Argentina", "11 Oct 2026"),
    left_out("Brazil", "5 Oct 2026"),
    "It overlaps your trip to Spain, 1 Apr 2027 – 15 May 2027.",
    "It would exceed “Away” on 23 May 2027.",
  ]
}

test "an ended trip has no line about another, and is offered a start unless that one is left out" {
  (later, start) = each(("2026-10-01 IT>AR", "1 Mar 2027"), ("2026-10-02 IT>AR", ""))
  tab = settled(
    away,
    [trip_to("AR", "2026-10-01", "2026-10-10"), trip_to("BR", "2027-01-05", "2027-01-09")],
    [later, "2026-10-10 AR>IT"],
  )
  expect trip_lines(tab) == ["Its days before today don’t count until you enter its crossings."]
  expect offered_start(tab) == start
}

test "a day that a missing stamp makes possible is enough, until a document rules it out" {
  trips = [trip_to("ES", "2026-11-01", "2026-11-30"), trip_to("BR", "2027-04-01", "2027-04-10")]
  expect trip_lines(open_madrid_to_rome([], [generous], trips)) == [it_fits]
  expect trip_lines(open_madrid_to_rome([receipt], [generous], trips))
    == [left_out("Spain", "26 Nov 2026")]
}

const ten_years = Limit {
  ..on_italy(:residence(Length { amount: 10, unit: :years }), 90, since: "2024-01-01"),
  name: "Residence",
}

test "a start or a fit that rests on a short stop at home says so" {
  tab = settled(ten_years, [
    trip_to("AR", "2027-04-01", "2027-06-15"),
    trip_to("UY", "2027-06-15", "2027-08-31"),
  ])
  that_start = "That start has you in Italy, 15 Jun 2027 – 16 Jun 2027."
  expect trip_lines(tab) == ["It would break “Residence” on 1 Jul 2027.", that_start]
  expect offered_start(tab) == "16 Jun 2027"
    and tab.texts(css(".verdict .tone-doubt")) == [that_start]

  tab.click("Move it there")
  one_night = "This has you in Italy, 15 Jun 2027 – 16 Jun 2027."
  expect trip_lines(tab) == [it_fits, one_night]
    and tab.texts(css(".verdict .tone-doubt")) == [one_night]
  tab.click("Check this trip")
  expect trip_lines(tab) == [it_fits, one_night]

  for _ in 0..5 { tab.press_in("Dates of the trip to Uruguay", "right") }
  expect trip_lines(tab)
    == [it_fits, "This has you in Italy, 15 Jun 2027 – 21 Jun 2027.", that_start]
  tab.press_in("Dates of the trip to Uruguay", "right")
  expect trip_lines(tab) == [it_fits, that_start]
}

test "tomorrow at home is a short stop, unless her crossings can have her there today" {
  abroad = settled(ten_years, [trip_to("AR", "2027-03-01", "2027-05-20")], ["2027-01-01 IT>AR"])
  expect trip_lines(abroad)
    == ["It would break “Residence” on 2 Apr 2027.", "That start has you in Italy, 2 Mar 2027."]
  expect offered_start(abroad) == "2 Mar 2027"
  expect trip_lines(settled(ten_years, [trip_to("AR", "2027-03-02", "2027-05-21")])) == [it_fits]
}

test "an entry with no exit is enough for a short stop, and after an exit there's none" {
  limit = Limit { ..on_italy(:present(rolling(180, :days)), 90), area: ["AR"] }
  trips = [trip_to("AR", "2027-04-01", "2027-04-10"), trip_to("BR", "2027-04-12", "2027-04-20")]
  expect trip_lines(open_with(["2027-01-01 >IT"], [limit], trips))
    == [it_fits, "This has you in Italy, 10 Apr 2027 – 12 Apr 2027."]
  expect trip_lines(open_with(["2027-01-01 >IT", "2027-02-01 IT>"], [limit], trips)) == [it_fits]
}
