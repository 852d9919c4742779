import test_tabs { css, role }
import ../pages { open_with }

with test_tabs

test "a trip has to lie between today and five years on" {
  tab = open_with([])
  tab.click("Plan a trip")
  tab.type("Going to", "Italy")
  for (first, last, advice) in [
    ("2027-02-28", "2027-03-05", "A trip starts today or later. Enter past travel as crossings."),
    ("2032-02-20", "2032-03-02", "The page looks ahead as far as 1 Mar 2032."),
  ] {
    tab.type("First day", first)
    tab.type("Last day", last)
    tab.click("Save")
    expect tab.texts(role(:alert)) == [advice]
  }

  tab.type("First day", "2027-03-01")
  tab.type("Last day", "2032-03-01")
  tab.click("Save")
  expect tab.texts(css(".trip-dates")) == ["1 Mar 2027 – 1 Mar 2032 · 1,828 days"]
}
