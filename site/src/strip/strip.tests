import test_tabs { css }
import ../pages { open_with, readings }
import ../rules/helpers { on, on_italy, rolling, trip_to }

with test_tabs

test "twenty years of weekly crossings can be planned against" {
  set_time_limit(120s)
  lines = List.filled_by(1000, week => {
    "{days.to_date(on("2027-03-01") - 7 * week)} {if week % 2 == 0 { "IT>" } else { ">IT" }}"
  })

  entered = [
    on_italy(:present(rolling(5, :years)), 1500),
    on_italy(:present(:calendar_year), 366),
    on_italy(:present(rolling(140, :days)), 90),
  ]
  trip = trip_to("IT", "2027-04-01", "2027-06-29")
  tab = open_with(lines.map(line => line[..]), entered, [trip])

  // She's there for eight days of every fortnight.
  expect readings(tab)[2] == "80"
  tab.press_in("Dates of the trip to Italy", "right")
  expect tab.count(css(".earliest strong")) == 1
  tab.press_in("Dates of the trip to Italy", "up")
  expect tab.is_visible("No start fits in the next five years.")
}
