import ./helpers { on, span, stamps }

// The days of January 2025 that the plan puts her in a country. Today is the 2nd.
fn planned(
  route: [Crossing],
  base: Country?,
  trips: [(Text, Int, Int)],
  country: Country,
  bound: Bound,
) -> List<Int> {
  zero = on("2024-12-31")
  plan = Itinerary(route, zero + 2, base, trips.map(((to, first, last)) => Trip {
    id: 0,
    country: to,
    first: zero + first,
    last: zero + last,
  })).plan

  List.filled_by(10, i => i + 1).filter(day => plan.is_in([country], zero + day, bound))
}

test "a trip's first and last days count at both ends" {
  expect planned([], "IT", [("AR", 4, 8)], "IT", :lowest) == [3, 4, 8, 9, 10]
  expect planned([], "IT", [("AR", 4, 8)], "AR", :lowest) == [4, 5, 6, 7, 8]
}

test "she goes straight from one trip to another that begins as it ends" {
  expect planned([], "IT", [("AR", 4, 6), ("UY", 6, 9)], "IT", :lowest) == [3, 4, 9, 10]
}

test "a trip that's under way counts from today" {
  expect planned([], "IT", [("AR", -5, 4)], "AR", :lowest) == [2, 3, 4]
}

test "a base that rests on an entry with no exit only adds to the highest count" {
  var route = stamps(["2024-01-01 >IT"])
  expect planned(route, none, [], "IT", :lowest).is_empty()
  expect planned(route, none, [], "IT", :highest).size == 8
  route[0].is_still_there = true
  expect planned(route, none, [], "IT", :lowest).size == 8
  expect planned(route, "AR", [], "IT", :highest).is_empty()
}

test "a day in two stays, or in two countries of an area, is one day" {
  route = stamps(["2024-01-01 >IT", "2024-01-05 IT>CH", "2024-01-05 CH>IT", "2024-01-10 IT>"])
  year = span("2024-01-01", "2024-12-31")
  found = stays.along(route, year.last)
  expect recorded_days(found, ["IT"], year, :highest).count(year.first, year.last) == 10
  expect recorded_days(found, ["IT", "CH"], year, :highest).count(year.first, year.last) == 10
}
