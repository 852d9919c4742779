// The short stops between trips that a fit or an earliest start rests on.
import test_tabs { css }
import ../pages { offered_start, open_with, trip_lines }
import ../rules/helpers { on_italy, rolling, trip_to }
import ../rules/limits { Length, Limit }
import ./trip_helpers { it_fits, settled }

with test_tabs

const ten_years = Limit {
  ..on_italy(:residence(Length { amount: 10, unit: :years }), 90, since: "2024-01-01"),
  name: "Residence",
}

test "a start or a fit that rests on a short stop at home says so" {
  tab = settled(ten_years, [
    trip_to("AR", "2027-04-01", "2027-06-15"),
    trip_to("UY", "2027-06-15", "2027-08-31"),
  ])
  that_start = "That start has you in Italy, 15 Jun 2027 – 16 Jun 2027."
  expect trip_lines(tab) == ["It would break “Residence” on 1 Jul 2027.", that_start]
  expect offered_start(tab) == "16 Jun 2027"
    and tab.texts(css(".verdict .tone-doubt")) == [that_start]

  tab.click("Move it there")
  one_night = "This has you in Italy, 15 Jun 2027 – 16 Jun 2027."
  expect trip_lines(tab) == [it_fits, one_night]
    and tab.texts(css(".verdict .tone-doubt")) == [one_night]
  tab.click("Check this trip")
  expect trip_lines(tab) == [it_fits, one_night]

  for _ in 0..5 { tab.press_in("Dates of the trip to Uruguay", "right") }
  expect trip_lines(tab)
    == [it_fits, "This has you in Italy, 15 Jun 2027 – 21 Jun 2027.", that_start]
  tab.press_in("Dates of the trip to Uruguay", "right")
  expect trip_lines(tab) == [it_fits, that_start]
}

test "tomorrow at home is a short stop, unless her crossings can have her there today" {
  abroad = settled(ten_years, [trip_to("AR", "2027-03-01", "2027-05-20")], ["2027-01-01 IT>AR"])
  expect trip_lines(abroad)
    == ["It would break “Residence” on 2 Apr 2027.", "That start has you in Italy, 2 Mar 2027."]
  expect offered_start(abroad) == "2 Mar 2027"
  expect trip_lines(settled(ten_years, [trip_to("AR", "2027-03-02", "2027-05-21")])) == [it_fits]
}

test "an entry with no exit is enough for a short stop, and after an exit there's none" {
  limit = Limit { ..on_italy(:present(rolling(180, :days)), 90), area: ["AR"] }
  trips = [trip_to("AR", "2027-04-01", "2027-04-10"), trip_to("BR", "2027-04-12", "2027-04-20")]
  expect trip_lines(open_with(["2027-01-01 >IT"], [limit], trips))
    == [it_fits, "This has you in Italy, 10 Apr 2027 – 12 Apr 2027."]
  expect trip_lines(open_with(["2027-01-01 >IT", "2027-02-01 IT>"], [limit], trips)) == [it_fits]
}
