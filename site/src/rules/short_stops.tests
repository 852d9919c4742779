import ./helpers { on, span, stamps, trip_to }

// Today is 1 March 2027, and Italy is under Between trips.
fn planning(others: [Trip], lines: [Str] = []) -> Itinerary {
  Itinerary(stamps(lines), on("2027-03-01"), "IT", others)
}

const before = trip_to("AR", "2027-04-01", "2027-05-01")
const after = trip_to("BR", "2027-06-01", "2027-07-01")

test "a trip can have a stop at each end, and a day trip is inside its one stop" {
  expect of(trip_to("UY", "2027-05-02", "2027-05-26"), planning([after, before]))
    == [span("2027-05-01", "2027-05-02"), span("2027-05-26", "2027-06-01")]

  soon_after = Trip { ..after, first: on("2027-05-05") }
  expect of(trip_to("UY", "2027-05-03", "2027-05-03"), planning([before, soon_after]))
    == [span("2027-05-01", "2027-05-05")]
}

test "a trip to her base has no stop of its own, but it's part of its neighbors'" {
  home = trip_to("IT", "2027-05-01", "2027-05-03")
  next = Trip { ..after, first: home.last }
  expect of(home, planning([before, next])).is_empty()
  expect of(next, planning([before, home])) == [home.span()]
}

test "a stop that begins tomorrow isn't one if a missing stamp can have her there today" {
  (latest, has_stop) =
    each(("2027-02-01 >IT", false), ("2027-03-01 IT>AR", false), ("2027-02-28 IT>AR", true))
  expect of(
    trip_to("UY", "2027-03-02", "2027-03-02"),
    planning([trip_to("AR", "2027-03-02", "2027-03-04")], [latest]),
  ) == if has_stop { [span("2027-03-02", "2027-03-02")] } else { [] }
}

test "her stay at home after the last trip is no stop, even where the calendar ends" {
  last = each("2032-03-01", "2199-12-31")
  expect of(trip_to("AR", "2032-02-01", last), planning([])).is_empty()
}
