import json
import test_tabs { BrowserTab, css, open_tab, role }
import ../pages { add_crossing, open_file, open_with, plan_trip, trip_dates }
import ../records/exports
import ../rules/crossings { Crossing }
import ../rules/dossier { Change, Dossier }
import ../rules/helpers { on, on_italy, trip_to }

with test_tabs

test "deleting a crossing that another tab has undone leaves that tab's new trip alone" {
  (first, second) = (open_with([]), open_tab("/"))
  add_crossing(first, "2027-01-05", "Italy", "")
  second.click("Edit the crossing of 5 Jan 2027")
  first.click("Undo")
  plan_trip(first, "Italy", "2027-03-10", "2027-03-19")
  second.click("Delete")
  expect trip_dates(first) == "10 Mar 2027 – 19 Mar 2027 · 10 days"
}

test "no open form harms a backup that another tab opens, whatever has its id there" {
  set_time_limit(120s)
  form = each("the crossing of 5 Jan 2027", "Days in Italy", "the trip to Italy")
  (button, turn) = (each("Save", "Delete"), each(0..3))
  first = open_with(["2027-01-05 IT>"], [on_italy(:present(:calendar_year), 90)])
  plan_trip(first, "Italy", "2027-03-10", "2027-03-19")
  second = open_tab("/")
  second.click("Edit {form}")

  changes: List<Change> = [
    :put_crossing(Crossing { id: unsaved, day: on("2026-06-01"), entered: "AR" }),
    :put_limit(on_italy(:present(:calendar_year), 30)),
    :put_trip(trip_to("UY", "2027-06-01", "2027-06-09")),
  ]
  var backup = Dossier {}
  for at in 0..3 { backup.apply(changes[(at + turn) % 3]) }
  open_file(first, exports.write_backup(backup))
  first.click("Replace")

  second.click(button)
  expect first.stored(:unsent, "dossier") == json.encode(backup)
}

test "a form says when another tab changes its own crossing, and works on if it changes another" {
  (first, second) = (open_with(["2027-01-01 >IT", "2027-01-05 IT>"]), open_tab("/"))
  second.click("Edit the crossing of 5 Jan 2027")
  second.type("Date", "2027-01-09")
  (changed, is_stale, length) = each(("5 Jan", true, "3"), ("1 Jan", false, "7"))
  first.click("Edit the crossing of {changed} 2027")
  first.type("Date", "2027-01-03")
  first.click("Save")

  expect second.texts(role(:alert)).any(it => it.starts_with("Another tab")) == is_stale
  expect second.value("Date") == "2027-01-09"
  second.click("Save")
  expect first.texts(css(".bar")) == [length]
}
