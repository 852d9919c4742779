import test_tabs { css }
import ../pages { open_with }
import ../rules/helpers { on_italy }

with test_tabs

test "an entry with no exit is exposed, and finding the exit settles the count" {
  tab = open_with(
    ["2027-01-01 >IT", "2027-01-20 >FR", "2027-01-22 FR>"],
    [on_italy(:present(:calendar_year), 15)],
  )
  expect tab.texts(css(".gap h3")) == ["Entered Italy on 1 Jan 2027"]
  expect tab.texts(css(".gap p"))
    == ["There’s no exit. It was between 1 Jan 2027 and 20 Jan 2027. The stay counts as 1–20 days."]
  expect tab.texts(css(".reading strong")) == ["1–20"] and tab.is_visible("1 missing stamp")

  tab.click("Add the exit")
  tab.type(css("#crossing-date"), "2027-01-12")
  tab.click("Save")
  expect tab.texts(css(".reading strong")) == ["12"] and tab.count(css(".gap")) == 0
}

test "the latest entry is settled by saying that she's still there" {
  tab = open_with(["2027-01-01 >IT"], [on_italy(:present(:calendar_year), 90)])
  expect tab.texts(css(".reading strong")) == ["1–60"]
  tab.click("I’m still there")
  expect tab.texts(css(".reading strong")) == ["60"] and tab.count(css(".gap")) == 0
}

test "an exit with no entry is exposed too" {
  tab = open_with(["2027-01-10 IT>"], [on_italy(:present(:calendar_year), 90)])
  expect tab.texts(css(".gap h3")) == ["Left Italy on 10 Jan 2027"]
  expect tab.texts(css(".reading strong")) == ["1–10"]
  tab.click("Add the entry")
  expect tab.value("Entered") == "Italy" and tab.value("Left") == ""
}
