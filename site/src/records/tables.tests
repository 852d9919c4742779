import test_tabs { css }
import ../pages { open_with }

with test_tabs

test "crossings are listed latest first, with what each lacks" {
  tab = open_with(["2024-03-01 CH>IT", "2024-01-01 AR>IT", "2024-03-01 IT>CH", "2024-01-01 >IT"])
  expect tab.texts(css("tbody td")).chunks(5).map(row => row[..4].join("|")) == [
    "1 Mar 2024|Switzerland|Italy|no exit",
    "1 Mar 2024|Italy|Switzerland|",
    "1 Jan 2024||Italy|repeat, counted once",
    "1 Jan 2024|Argentina|Italy|no entry",
  ]
}

test "a crossing can be corrected, and deleted" {
  tab = open_with(["2024-01-01 >IT", "2024-01-05 IT>"])
  tab.click("Edit the crossing of 5 Jan 2024")
  tab.type("Date", "2024-01-07")
  tab.click("Save")
  expect tab.texts(css(".stay-lane .bar")) == ["7"]
  tab.click("Edit the crossing of 7 Jan 2024")
  tab.click("Delete")
  expect tab.texts(css(".stay-lane .bar")) == ["?"] and tab.count(css("tbody tr")) == 1
}

test "each year counts a day once, and gives a range where a stamp is missing" {
  tab = open_with(["2026-12-20 >IT", "2026-12-25 IT>CH", "2026-12-25 CH>IT", "2027-01-10 IT>AR"])
  tab.click("Days by year")
  expect tab.texts(css("tbody td")).chunks(3).map(row => row.join(" "))
    == ["2027 Argentina 1–51", "2027 Italy 10", "2026 Italy 12", "2026 Switzerland 1"]
}

test "a year is listed from its first day, even if she's only possibly there in it" {
  tab = open_with(["2026-03-01 IT>", "2026-12-20 >AR", "2027-01-10 >FR", "2027-01-12 FR>"])
  tab.click("Days by year")
  expect tab.texts(css("tbody td")).chunks(3).map(row => row.join(" "))
    == ["2027 Argentina 0–10", "2027 France 3", "2026 Italy 1–60", "2026 Argentina 1–12"]
}
