// Reads the drawings back from the screen, as the days that they cover.
import test_tabs { BrowserTab, css, open_blank_tab, open_tab, role }
import ../pages { bill, open_with, readings }
import ../rules/helpers { document, on, on_italy, rolling, trip_to }
import ../rules/limits { Length }

with test_tabs

// With a short record, the strip shows a year on each side of today.
const first_shown = on("2026-03-01")
const days_shown = 731.0

// Where a point of the screen is on the axis, in days from its start.
fn along_axis(tab: BrowserTab, x: F64) -> F64 {
  axis = tab.bounding_box(css(".axis .track"))
  (x - axis.x) / axis.width * days_shown
}

fn date_at(days_along: F64) -> Text {
  "{days.to_date(first_shown + (days_along.floor().to_int() else panic("it's off the strip")))}"
}

// The first and last day that each of these boxes covers.
fn covered(tab: BrowserTab, selector: Str) -> List<Text> {
  tab.bounding_boxes(css(selector)).map(box => {
    "{date_at(along_axis(tab, box.x) + 0.5)} {date_at(along_axis(tab, box.x + box.width) - 0.5)}"
  })
}

// The day that each of these begins on, for boxes that are widened so as to be seen.
fn begun(tab: BrowserTab, selector: Str) -> List<Text> {
  tab.bounding_boxes(css(selector)).map(box => date_at(along_axis(tab, box.x) + 0.5))
}

fn centered_on(tab: BrowserTab, selector: Str) -> List<Text> {
  tab.bounding_boxes(css(selector)).map(box => date_at(along_axis(tab, box.x + box.width / 2.0)))
}

test "each stay covers its days, and one that lacks a stamp is hatched with its lone stamp marked" {
  tab = open_with([
    "2026-04-01 >IT", "2026-04-30 IT>", "2026-06-01 >IT", "2026-07-15 >FR", "2026-08-01 FR>",
    "2026-09-10 IT>", "2027-01-05 >FR",
  ])
  expect tab.texts(css(".stay-lane .country")) == ["Italy", "France"]
  expect covered(tab, ".ink-0 .bar:not(.doubtful)") == ["2026-04-01 2026-04-30"]
  expect covered(tab, ".ink-0 .bar.doubtful") == ["2026-06-01 2026-07-15", "2026-08-01 2026-09-10"]
  expect covered(tab, ".ink-1 .bar:not(.doubtful)") == ["2026-07-15 2026-08-01"]
  expect covered(tab, ".ink-1 .bar.doubtful") == ["2027-01-05 2027-03-01"]
  expect begun(tab, ".lone-stamp") == ["2026-06-01", "2026-09-10", "2027-01-05"]
  expect covered(tab, ".lone-stamp").all(it => it[11..18] == it[..7])
}

test "documents are marked on their lanes, and a narrowed stay shows its certain days" {
  documents = [
    bill,
    document("IT", "2026-12-01", "2026-12-15"),
    document("FR", "2026-06-01", "2026-06-30"),
  ]
  tab = open_with(["2026-05-01 >AR", "2026-11-01 AR>ES", "2027-02-10 IT>"], documents: documents)
  expect tab.texts(css(".stay-lane .country")) == ["Argentina", "Spain", "Italy", "France"]
  expect covered(tab, ".ink-1 .document:not(.set-aside)") == ["2026-11-01 2026-11-20"]
  expect covered(tab, ".ink-2 .document:not(.set-aside)") == ["2026-12-01 2026-12-15"]
  expect covered(tab, ".ink-3 .document.set-aside") == ["2026-06-01 2026-06-30"]
  expect covered(tab, ".bar.doubtful") == ["2026-11-01 2026-12-01", "2026-11-20 2027-02-10"]
  expect covered(tab, ".certain") == ["2026-11-01 2026-11-20", "2026-12-01 2027-02-10"]
  expect begun(tab, ".lone-stamp") == ["2026-11-01", "2027-02-10"]
  expect tab.is_visible(role(:img, "Document for Spain, 1 Nov 2026 – 20 Nov 2026: Hotel bill"))
}

test "she's at her base from tomorrow, apart from the days that trips take up" {
  tab = open_with(
    ["2027-01-05 >IT"],
    [],
    [
      trip_to("AR", "2027-04-01", "2027-04-20"),
      trip_to("UY", "2027-04-20", "2027-05-10"),
      trip_to("GB", "2027-09-01", "2027-09-30"),
    ],
  )
  between: List<Text> = ["2027-03-02 2027-04-01", "2027-05-10 2027-09-01", "2027-09-30 2028-02-29"]
  expect covered(tab, ".trip")
    == ["2027-04-01 2027-04-20", "2027-04-20 2027-05-10", "2027-09-01 2027-09-30"]
  expect covered(tab, ".at-base.ink-0.doubtful") == between
  expect tab.texts(css(".base-lane option"))[0] == "Italy (last stamp)"

  tab.click("I’m still there")
  expect covered(tab, ".at-base.ink-0:not(.doubtful)") == between

  // A trip to her base doesn't take her away from it.
  tab.type("Between trips", "United Kingdom")
  expect covered(tab, ".at-base.ink-1:not(.doubtful)")
    == ["2027-03-02 2027-04-01", "2027-05-10 2028-02-29"]
}

test "after an exit she has no base until she chooses one" {
  tab = open_with(["2027-01-05 >IT", "2027-02-05 IT>"])
  expect tab.count(css(".at-base")) == 0
  expect tab.texts(css(".base-lane option"))[0] == "No country (last stamp)"
  tab.type("Between trips", "Italy")
  expect covered(tab, ".at-base") == ["2027-03-02 2028-02-29"]

  // It runs to the end of the five years.
  tab.type("Counts on", "2032-03-01")
  (bar, axis) = (tab.bounding_box(css(".at-base")), tab.bounding_box(css(".axis .track")))
  expect (bar.x - axis.x).abs() < 0.5 and (bar.width - axis.width).abs() < 0.5
  tab.type("Between trips", "No country (last stamp)")
  expect tab.count(css(".at-base")) == 0
}

test "the axis, the days to come and the chosen day are where their dates are" {
  tab = open_with(["2027-01-05 >IT"])
  quarters: List<Text> = [
    "2026-04-01", "2026-07-01", "2026-10-01", "2027-01-01", "2027-04-01", "2027-07-01",
    "2027-10-01", "2028-01-01",
  ]
  expect tab.texts(css(".tick")) == ["Apr", "Jul", "Oct", "2027", "Apr", "Jul", "Oct", "2028"]
  expect begun(tab, ".tick") == quarters and begun(tab, ".stay-lane .gridline") == quarters
  expect covered(tab, ".stay-lane .future") == ["2027-03-02 2028-02-29"]

  tab.type("Counts on", "2026-11-17")
  expect centered_on(tab, ".stay-lane .cursor") == ["2026-11-17"]
  expect centered_on(tab, ".cursor-date") == ["2026-11-17"]
}

test "the last year's label is whole, and neither today's line nor another label crosses it" {
  tab = open_tab("/")
  tab.resize(each(1280, 800, 390, 320), 800)
  (axis, line) = (tab.bounding_box(css(".axis .track")), tab.bounding_box(css(".axis .cursor")))
  labels = tab.bounding_boxes(css(".tick"))
  last = labels[labels.size - 1]
  expect tab.texts(css(".tick")).last() == "2028" and last.x + last.width <= axis.x + axis.width
  expect labels.count(it => it.overlaps(last)) == 1 and not labels.any(it => it.overlaps(line))
}

// The count at a height of the chart, whose top stands for `top`.
fn count_at(tab: BrowserTab, y: F64, top: F64) -> F64 {
  chart = tab.bounding_box(css(".chart"))
  ((chart.y + chart.height - y) / chart.height * top).round()
}

// The marker reaches five pixels past each end of its range.
fn marked_range(tab: BrowserTab, top: F64) -> (F64, F64) {
  marker = tab.bounding_box(css(".marker"))
  (count_at(tab, marker.y + marker.height - 5.0, top), count_at(tab, marker.y + 5.0, top))
}

test "a count's marker runs from its lowest to its highest, on the chosen day" {
  tab = open_with(
    ["2026-06-01 >IT", "2026-06-04 IT>", "2026-06-10 >IT", "2026-06-25 >FR"],
    [on_italy(:present(rolling(30, :days)), 12)],
  )
  tab.type("Counts on", "2026-06-20")
  expect marked_range(tab, 20.0) == (5.0, 15.0) and centered_on(tab, ".marker") == ["2026-06-20"]
  expect covered(tab, ".window") == ["2026-05-22 2026-06-20"]
  expect tab.texts(css(".threshold.ceiling")) == ["limit 12"]
  expect count_at(tab, tab.bounding_box(css(".threshold")).y, 20.0) == 12.0
}

test "residence is shaded from the day that it may have begun, and its goal is a line to reach" {
  goal = Length { amount: 1, unit: :months }
  tab = open_with(
    ["2027-02-01 >IT", "2027-02-11 >IT", "2027-02-20 IT>"],
    [on_italy(:residence(goal), 3, since: "2027-02-01")],
  )
  tab.type("Counts on", "2027-02-18")
  expect covered(tab, ".window") == ["2027-02-01 2027-02-18"]
  expect marked_range(tab, 28.0) == (8.0, 18.0)
  expect tab.texts(css(".threshold:not(.ceiling)")) == ["goal 28"]
  expect count_at(tab, tab.bounding_box(css(".threshold")).y + 1.0, 28.0) == 28.0
  expect tab.count(css("path.over, path.maybe-over")) == 0
  expect tab.is_visible("If unbroken, it reaches 1 month between 28 Feb 2027 and 10 Mar 2027.")
}

test "the mark on a trip is at the soonest of the limits that it may exceed" {
  tab = open_with(
    ["2027-02-01 >IT", "2027-02-10 >FR"],
    [on_italy(:present(rolling(30, :days)), 20), on_italy(:present(:calendar_year), 15)],
    [trip_to("IT", "2027-04-01", "2027-04-30")],
  )
  expect tab.texts(css(".verdict .tone-over")) == [
    "It would exceed “Days in Italy” between 6 Apr 2027 and 15 Apr 2027.",
    "It would exceed “Days in Italy” on 21 Apr 2027.",
  ]
  expect centered_on(tab, ".first-excess") == ["2027-04-06"]
}

test "two fingers zoom the strip about the point between them" {
  device = open_blank_tab()
  device.add_touch_screen()
  tab = open_with(["2026-06-01 >IT", "2026-06-30 IT>"], device: device)
  track = css(".stay-lane .track")
  before = tab.bounding_box(css(".bar"))
  middle = before.x - tab.bounding_box(track).x
  tab.finger_down(track, middle - 40.0, 10.0)
  tab.finger_down(track, middle + 40.0, 10.0, finger: 2)
  tab.finger_move(track, middle - 80.0, 10.0)
  tab.finger_move(track, middle + 80.0, 10.0, finger: 2)
  after = tab.bounding_box(css(".bar"))
  expect (after.width - 2.0 * before.width).abs() < 1.0 and (after.x - before.x).abs() < 1.0
}

test "a sideways turn of the wheel pans the strip, and a plain one doesn't" {
  tab = open_with(["2026-06-01 >IT", "2026-06-30 IT>"])
  before = tab.bounding_box(css(".bar"))
  tab.scroll_by(css(".stay-lane .track"), 0.0, 50.0)
  expect covered(tab, ".bar") == ["2026-06-01 2026-06-30"]
  tab.scroll_by(css(".stay-lane .track"), 50.0, 0.0)
  after = tab.bounding_box(css(".bar"))
  expect (before.x - after.x - 50.0).abs() < 1.0 and (after.width - before.width).abs() < 0.1
}

test "the printout keeps the drawings and the counts, and drops the buttons" {
  tab = open_with(["2027-01-01 >IT", "2027-01-30 IT>"], [on_italy(:present(:calendar_year), 90)])
  expect tab.is_visible("Add a crossing")
  tab.set_printing(true)
  expect covered(tab, ".bar") == ["2027-01-01 2027-01-30"]
  expect readings(tab) == ["30"] and not tab.is_visible("Add a crossing")
}
