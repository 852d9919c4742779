import test_tabs { BrowserTab, css, role }
import time
import ../pages { limit_lines, offered_start, open_still_there, open_with, readings, trip_lines }
import ../rules/days
import ../rules/documents { Document }
import ../rules/helpers { on, on_italy, rolling, trip_to }
import ../rules/limits { Length, Limit, Period }
import ../rules/words

with test_tabs

// She's in Italy on days 20,800 to 20,802, and comes back on 20,810 for one day or up to three.
fn open_short_stays() -> BrowserTab {
  open_with(
    ["2026-12-13 >IT", "2026-12-15 IT>", "2026-12-23 >IT", "2026-12-25 >FR"],
    [on_italy(:present(rolling(3, :days)), 2)],
  )
}

expect on("2026-12-13") == 20_800

test "the curves have each day's lowest and highest count, and what's over the limit" {
  tab = open_short_stays()
  first_stay = "M20513 0H20800V-1H20801V-2H20802V-3H20803V-2H20804V-1H20805V0"
  expect tab.attribute(css("path.lowest"), "d") == "{first_stay}H20810V-1H20813V0H21244V0Z"
  expect tab.attribute(css("path.highest"), "d")
    == "{first_stay}H20810V-1H20811V-2H20812V-3H20813V-2H20814V-1H20815V0H21244V0Z"
  expect tab.attribute(css("path.over"), "d") == "M20513 -2H20802V-3H20803V-2H21244V-2Z"
  expect tab.attribute(css("path.maybe-over"), "d")
    == "M20513 -2H20802V-3H20803V-2H20812V-3H20813V-2H21244V-2Z"
}

fn is_near(a: F64, b: F64) -> Bool { (a - b).abs() < 1.5 }

test "the stay, the window, the curve and the limit's line are drawn to one scale" {
  tab = open_short_stays()
  tab.type("Counts on", "2026-12-15")
  for _ in 0..4 { tab.click("Zoom in") }
  stay = tab.bounding_box(role(:img, "Italy, 13 Dec 2026 – 15 Dec 2026: 3 days"))
  (window, over) = (tab.bounding_box(css(".window")), tab.bounding_box(css("path.over")))
  day_width = tab.bounding_box(css(".axis .track")).width * 16.0 / 731.0

  expect is_near(stay.width, 3.0 * day_width)
  expect is_near(window.x, stay.x) and is_near(window.width, stay.width)
  expect is_near(over.y + over.height, tab.bounding_box(css(".threshold")).y)
  expect is_near(tab.bounding_box(css(".ink-0 .bar.doubtful")).width, 3.0 * day_width)

  // A curve's box runs from the first day in its path to the last.
  path = tab.attribute(css("path.over"), "d") else panic("it has no path")
  first_day = path[1..6].to_int() else panic("it doesn't begin with a day")
  end_day = path[path.size - 9..path.size - 4].to_int() else panic("it doesn't end with a day")
  expect is_near(stay.x - over.x, F64(20_800 - first_day) * day_width)
  expect is_near(over.width, F64(end_day - first_day) * day_width)
}

test "the count follows the pointer, and goes back when it leaves" {
  tab = open_short_stays()
  for _ in 0..2 { tab.click("Zoom in") }
  tab.hover(role(:img, "Italy, 13 Dec 2026 – 15 Dec 2026: 3 days"))
  expect readings(tab) == ["2"]
  tab.hover(css("h1"))
  expect readings(tab) == ["0"]
}

test "residence is drawn and read at both of its bounds" {
  tab = open_with(
    ["2026-12-13 >IT", "2026-12-15 >IT", "2026-12-16 IT>"],
    [on_italy(:residence(none), 0, since: "2026-12-13")],
  )
  tab.type("Counts on", "2026-12-16")
  expect readings(tab) == ["2–4"]
  expect tab.attribute(css("path.lowest"), "d")
    == "M20513 0H20800V-1H20801V0H20802V-1H20803V-2H20804V0H21244V0Z"
  expect tab.attribute(css("path.highest"), "d")
    == "M20513 0H20800V-1H20801V-2H20802V-3H20803V-4H20804V0H21244V0Z"
}

test "a stay before her first stamp may have filled the year before it" {
  tab = open_with(["2020-03-01 IT>AR"], [on_italy(:present(:calendar_year), 182)])
  expect limit_lines(tab) == ["It may have been exceeded on 31 Dec 2019, as a stamp is missing."]
}

test "a margin and a remark are green, amber or red by what they say" {
  (most, tone, margin) =
    each((20, "fine", "0–10 to spare"), (15, "doubt", "may be over"), (9, "over", "1–11 over"))
  tab = open_with(
    ["2027-01-01 >IT", "2027-01-09 IT>", "2027-02-01 >IT", "2027-02-11 >FR"],
    [on_italy(:present(:calendar_year), most)],
  )
  expect tab.texts(css(".margin.tone-{tone}")) == [margin]
  expect tab.count(css(".remarks .remark:first-child.tone-{tone}")) == 1
}

test "a limit counts nothing before its Count from, but her plans are checked against it" {
  tab = open_still_there(
    ["2027-01-01 >IT"],
    [on_italy(:present(:in_total), 30, since: "2027-04-01")],
  )
  expect tab.texts(css(".reading > *")) == ["0", "of 30 days", "30 to spare"]
  expect tab.texts(css(".aside")) == ["Not counting yet"]
  expect limit_lines(tab)
    == ["Never exceeded so far. Its peak was 0 days.", "Your plans would exceed it on 1 May 2027."]

  tab.type("Counts on", "2027-04-10")
  expect readings(tab) == ["10"]
  expect tab.texts(css(".aside")) == ["Counting 1 Apr 2027 – 10 Apr 2027"]
}

const two_years = Limit {
  ..on_italy(:residence(Length { amount: 2, unit: :years }), 90, since: "2024-06-01"),
  name: "Residence",
}

fn count_and_lines(tab: BrowserTab) -> List<Text> { readings(tab) + limit_lines(tab) }

test "residence isn't broken before she came, and a later break is dated" {
  arrival = ["2024-01-01 >AR", "2025-01-10 AR>IT"]
  expect count_and_lines(open_still_there(arrival, [two_years])) == ["781", "Never broken so far."]
  tab = open_still_there(arrival + ["2025-06-01 IT>AR", "2025-10-01 AR>IT"], [two_years])
  expect count_and_lines(tab) == ["517", "It was first broken on 31 Aug 2025."]
}

test "only a day there on or after Count from begins residence, and one in doubt may have" {
  (stamp, count, line) = each(
    ("2024-06-01 IT>AR", "781", "It was first broken on 31 Aug 2024."),
    ("2024-05-31 IT>AR", "781", "Never broken so far."),
    (
      "2024-12-01 >AR",
      "781–1,004",
      "It may have been broken on 31 Aug 2024, as a stamp is missing.",
    ),
  )
  tab = open_still_there(["2024-01-01 >IT", stamp, "2025-01-10 AR>IT"], [two_years])
  expect count_and_lines(tab) == [count, line]
}

test "no trip breaks a residence that hasn't begun, and nor does the trip that begins it" {
  (country, size) = each(("BR", 2), ("IT", 3))
  trip = trip_to(country, "2027-04-01", "2027-04-10")
  tab = open_still_there(["2024-01-01 >AR"], [two_years], [trip])
  lines: List<Text> = ["0", "Never broken so far.", "Your plans would break it on 10 Jul 2027."]
  expect count_and_lines(tab) == lines[..size]
  expect trip_lines(tab) == ["This trip fits your limits."]
  expect offered_start(tab) == "1 Mar 2027"
}

test "a long trip only breaks residence if her plans have her there before it" {
  // From tomorrow she's in Italy between trips, so she's there on the morning of 2 March.
  (first, line) = each(
    ("2027-03-01", "This trip fits your limits."),
    ("2027-03-02", "It would break “Residence” on 1 Jun 2027."),
  )
  trip = trip_to("BR", first, "2027-09-01")
  tab = open_still_there(["2024-01-01 >AR"], [two_years], [trip])
  tab.type("Between trips", "Italy")
  expect trip_lines(tab) == [line]
  expect offered_start(tab) == "1 Mar 2027"
}

test "one day of residence is a day, and any other count is days" {
  tab = open_with(["2027-02-20 >IT"], [on_italy(:residence(none), 0, since: "2027-02-01")])
  for (date, count, unit) in [
    ("2027-02-19", "0", "days unbroken"),
    ("2027-02-20", "1", "day unbroken"),
    ("2027-02-21", "0–2", "days unbroken"),
  ] {
    tab.type("Counts on", date)
    expect tab.texts(css(".reading > *")) == [count, unit]
  }
}

test "a first excess has no earliest date if it may be from before her first stamp" {
  cases: List<(Period, Int, Str?, Str)> = [
    (:calendar_year, 183, none, "on or before 3 Jul 2026"),
    (rolling(180, :days), 90, none, "on or before 1 Apr 2026"),
    (:calendar_year, 183, "2024-01-01", "between 2 Jul 2024 and 3 Jul 2026"),
  ]
  (period, most, since, when) = each(cases)
  limit = Limit { ..on_italy(:present(period), most, since: since), area: ["AR"] }
  tab = open_still_there(["2025-01-10 AR>IT", "2026-01-01 IT>AR"], [limit])
  expect limit_lines(tab)[0] == "It was first exceeded {when}."
}

type LongStay = Int where 0 <= it <= 500
type Few = Int where 0 <= it <= 40

// Reads a date such as "3 Jul 2026".
fn day_of(date: Str) -> Int {
  [day, month, year] = date.words().list() else panic("that isn't a date")
  time.Date {
    year: year.to_int() else panic("that isn't a year"),
    month: 1 + (words.month_names.find(month) else panic("that isn't a month")),
    day: day.to_int() else panic("that isn't a day"),
  }.day_number()
}

test "however long she was there before her first stamp, her true first excess fits the line" (
  nights: LongStay,
  most: Few,
  spare: Few?,
  document_age: Few?,
  has_entry: Bool,
  has_count_from: Bool,
) {
  set_time_limit(120s)

  // Her first entry may be lost. She came back for a stay that's certainly too long.
  (left, back, left_again) = (on("2025-01-10"), on("2026-01-01"), on("2026-03-01"))
  came = left - nights
  period = spare.map(it => rolling(most + 1 + it, :days)) else :calendar_year
  documents: List<Document> = match document_age {
    some(age) if age <= nights => [
      Document { id: 0, country: "IT", first: left - age, last: left - age },
    ]
    else => []
  }

  there =
    List.filled_by(left_again + 1 - came, i => came + i).filter(it => it <= left or it >= back)
  truth = there.first_where(day => {
    first = spare.map(it => day - most - it) else day + 1 - days.to_date(day).day_of_year()
    there.count(it => first <= it <= day) > most
  }) else panic("her second stay is too long")

  entry = "{days.to_date(came)} >IT"
  lines: List<Str> = [entry, "2025-01-10 IT>", "2026-01-01 >IT", "2026-03-01 IT>"]
  limit = on_italy(:present(period), most, since: if has_count_from { "2023-01-01" } else { none })
  tab = open_with(lines[Int(not has_entry)..], [limit], documents: documents)
  line = limit_lines(tab)[0].replace(".", "")
  if line.strip_prefix("It was first exceeded on or before ") is some(latest) {
    expect truth <= day_of(latest) and not has_entry and not has_count_from
  } else if line.strip_prefix("It was first exceeded between ") is some(dates) {
    (earliest, some(latest)) = dates.cut_text(" and ") else panic("it has one date")
    expect day_of(earliest) <= truth <= day_of(latest)
  } else {
    expect line == "It was first exceeded on {words.date(truth)}"
  }
}
