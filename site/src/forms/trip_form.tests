import test_tabs { css, role }
import ../pages { open_with, trip_dates }
import ../rules/helpers { trip_to }

with test_tabs

test "an empty form asks for the country, then the first day, and then the last" {
  tab = open_with([])
  tab.click("Plan a trip")
  tab.click("Save")
  expect tab.texts(role(:alert)) == ["Enter where you’re going."]
  tab.type("Going to", "Italy")
  tab.click("Save")
  expect tab.texts(role(:alert)) == ["Enter the trip’s first day."]
  tab.type("First day", "2027-04-01")
  tab.click("Save")
  expect tab.texts(role(:alert)) == ["Enter the trip’s last day."]
}

test "a trip has to lie between today and five years on" {
  tab = open_with([])
  tab.click("Plan a trip")
  tab.type("Going to", "Italy")
  for (first, last, advice) in [
    ("2027-02-28", "2027-03-05", "A trip starts today or later. Enter past travel as crossings."),
    ("2032-02-20", "2032-03-02", "The page looks ahead as far as 1 Mar 2032."),
  ] {
    tab.type("First day", first)
    tab.type("Last day", last)
    tab.click("Save")
    expect tab.texts(role(:alert)) == [advice]
  }

  tab.type("First day", "2027-03-01")
  tab.type("Last day", "2032-03-01")
  tab.click("Save")
  expect trip_dates(tab) == "1 Mar 2027 – 1 Mar 2032 · 1,828 days"
}

test "a trip under way can begin on a later day that has passed, but not on an earlier one" {
  (last, first, shown) = each(
    ("2027-03-10", "2027-02-25", "25 Feb 2027 – 10 Mar 2027 · 14 days"),
    ("2027-03-01", "2027-02-21", "21 Feb 2027 – 1 Mar 2027 · 9 days"),
    ("2027-03-10", "2027-02-20", "20 Feb 2027 – 10 Mar 2027 · 19 days"),
    ("2027-03-10", "2027-02-19", ""),
    // This one has ended.
    ("2027-02-28", "2027-02-25", ""),
  )
  tab = open_with([], [], [trip_to("IT", "2027-02-20", last)])
  tab.click("Edit the trip to Italy")
  tab.type("First day", first)
  tab.click("Save")
  if shown.is_empty() {
    expect tab.texts(role(:alert))
      == ["A trip starts today or later. Enter past travel as crossings."]
  } else {
    expect trip_dates(tab) == shown and tab.count(css("dialog form")) == 0
  }
}
