import ./helpers { measured, on, on_italy, rolling, span, trip_to }

// She has just spent 61 days in Italy, of the 90 in any 180 that she may.
fn visitor(trips: [Trip] = []) -> Meter {
  limit = on_italy(:present(rolling(180, :days)), 90)
  measured(limit, ["2024-11-01 >IT", "2024-12-31 IT>"], trips: trips)
}

const today = on("2024-12-31")
const starts = span("2024-12-31", "2026-06-30")

test "the 91st day is the first that's over" {
  expect first_excess(visitor(), trip_to("IT", "2025-02-01", "2025-03-01"), :highest) is none
  expect first_excess(visitor(), trip_to("IT", "2025-02-01", "2025-03-12"), :highest)
    == on("2025-03-02")
}

test "a trip fits once enough old days have left the window" {
  // Its 40 days leave room for 50 old ones, so its last window is 12 November to 10 May.
  expect earliest_start([visitor()], trip_to("IT", "2025-02-01", "2025-03-12"), [], today, starts)
    == on("2025-04-01")
}

test "a trip that's longer than the limit never fits" {
  expect earliest_start([visitor()], trip_to("IT", "2025-01-01", "2025-04-01"), [], today, starts)
    is none
}

test "with no limits, any trip fits at once" {
  expect earliest_start([], trip_to("IT", "2025-01-01", "2025-06-01"), [], today, starts)
    == starts.first
}

test "a trip answers for a later one that it pushes over" {
  meter = visitor([trip_to("IT", "2025-03-01", "2025-03-25")])
  expect first_excess(meter, trip_to("IT", "2025-02-01", "2025-02-10"), :lowest) == on("2025-03-20")
}

test "a trip elsewhere isn't blamed for another's excess" {
  meter = visitor([trip_to("IT", "2025-03-01", "2025-05-25")])
  expect first_excess(meter, trip_to("BR", "2025-02-01", "2025-02-10"), :highest) is none
}

test "a missing stamp can leave a trip in doubt, and then it doesn't fit" {
  meter =
    measured(on_italy(:present(rolling(180, :days)), 90), ["2024-11-01 >IT", "2024-12-31 >AR"])
  trip = trip_to("IT", "2025-02-01", "2025-03-12")
  expect first_excess(meter, trip, :highest) == on("2025-03-02")
  expect first_excess(meter, trip, :lowest) is none
  expect earliest_start([meter], trip, [], today, starts) == on("2025-04-01")
}

test "a long trip breaks residence on its first day too many" {
  meter =
    measured(on_italy(:residence(none), 5, since: "2024-12-31"), ["2024-12-31 >IT"], base: "IT")
  expect first_excess(meter, trip_to("AR", "2025-02-01", "2025-02-07"), :highest) is none
  expect first_excess(meter, trip_to("AR", "2025-02-01", "2025-02-08"), :highest)
    == on("2025-02-07")
}
