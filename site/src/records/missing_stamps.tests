import test_tabs { css, role }
import ../pages { add_crossing, open_still_there, open_with, readings }
import ../rules/helpers { on_italy }

with test_tabs

test "an entry with no exit is exposed, and finding the exit settles the count" {
  tab = open_with(
    ["2027-01-01 >IT", "2027-01-20 >FR", "2027-01-22 FR>"],
    [on_italy(:present(:calendar_year), 15)],
  )
  expect tab.texts(css(".gap h3")) == ["Entered Italy on 1 Jan 2027"]
  expect tab.texts(css(".gap p"))
    == ["There’s no exit. It was between 1 Jan 2027 and 20 Jan 2027. The stay counts as 1–20 days."]
  expect readings(tab) == ["1–20"] and tab.is_visible("1 missing stamp")

  tab.click("Add the exit")
  tab.type(css("#crossing-date"), "2027-01-12")
  tab.click("Save")
  expect readings(tab) == ["12"] and tab.count(css(".gap")) == 0
}

test "the latest entry is settled by saying that she's still there" {
  tab = open_with(["2027-01-01 >IT"], [on_italy(:present(:calendar_year), 90)])
  expect readings(tab) == ["1–60"]
  tab.click("I’m still there")
  expect readings(tab) == ["60"] and tab.count(css(".gap")) == 0
}

test "an exit with no entry is exposed too" {
  tab = open_with(["2027-01-10 IT>"], [on_italy(:present(:calendar_year), 90)])
  expect tab.texts(css(".gap h3")) == ["Left Italy on 10 Jan 2027"]
  expect readings(tab) == ["1–10"]
  tab.click("Add the entry")
  expect tab.value("Entered") == "Italy" and tab.value("Left") == ""
}

test "each kind of missing stamp says when it could be from" {
  tab = open_with(["2026-12-01 AR>", "2027-01-10 IT>", "2027-02-20 >FR"])
  expect tab.texts(css(".gap p")) == [
    "There’s no exit. If you left, it was between 20 Feb 2027 and 1 Mar 2027. The stay counts as 1–10 days.",
    "There’s no entry. It was between 1 Dec 2026 and 10 Jan 2027. The stay counts as 1–41 days.",
    "There’s no entry. It came before your first stamp, of 1 Dec 2026. The stay counts as 1 day or more.",
  ]
  expect tab.is_visible(role(:img, "Italy, left 10 Jan 2027 with no entry: 1–41 days"))
  expect tab.is_visible(role(:img, "France, entered 20 Feb 2027 with no exit: 1–10 days"))
}

test "a return on the same day isn't taken for a repeat when the way out has no stamp" {
  (there, back) = each((">IT", ">CH"), ("CH>IT", ">CH"), ("CH>IT", "IT>"))
  tab = open_with(
    ["2026-12-01 >CH", "2027-01-01 {there}", "2027-01-01 {back}", "2027-01-01 {there}"],
    [on_italy(:present(:calendar_year), 40)],
  )
  expect readings(tab) == ["1–60"]
  expect tab.is_visible("It may have been exceeded on 10 Feb 2027, as a stamp is missing.")
}

test "she's still there after a fuller record of that entry is added" {
  tab = open_still_there(
    ["2026-12-01 >AR", "2027-01-01 >IT"],
    [on_italy(:present(:calendar_year), 90)],
  )
  add_crossing(tab, "2027-01-01", "Argentina", "Italy")
  expect readings(tab) == ["60"] and tab.count(css(".gap")) == 0
}

test "an exit that's added to a stay ends that one, and not the next to begin that day" {
  tab = open_with(
    ["2027-01-01 >IT", "2027-02-01 >CH", "2027-02-01 >IT", "2027-02-28 >AR"],
    [on_italy(:present(:calendar_year), 40)],
  )
  tab.click(css(".gap:last-child button"))
  tab.type(css("#crossing-date"), "2027-02-01")
  tab.click("Save")
  expect readings(tab) == ["32–59"]
  tab.reload()
  expect tab.is_visible(role(:img, "Italy, 1 Jan 2027 – 1 Feb 2027: 32 days"))
}

test "a deleted exit is missing, the toolbar leads to it, and the keys undo and redo that" {
  tab = open_with(["2027-01-01 >IT", "2027-01-10 IT>"])
  tab.click("Edit the crossing of 10 Jan 2027")
  tab.click("Delete")
  expect tab.is_visible("The crossing was deleted. Undo brings it back.")
  tab.click("1 missing stamp")
  expect tab.is_focused(css("#missing"))

  tab.press("ctrl+z")
  expect tab.texts(css("#missing p")) == ["None. Every count is a single, exact number."]
  tab.press("ctrl+shift+z")
  expect tab.texts(css(".gap h3")) == ["Entered Italy on 1 Jan 2027"]
  expect tab.is_visible("Add the exit") and tab.is_visible("1 missing stamp")
}
