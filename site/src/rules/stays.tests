import ./helpers { on, stamps }

fn described(route: [Crossing]) -> List<Text> {
  along(route, on("2024-12-31"))
    .map(stay => "{stay.country} {stay.evidence.name} {stay.sure.size()}-{stay.possible.size()}")
}

test "both days of travel count, and so does a leap day" {
  expect described(stamps(["2024-02-28 >IT", "2024-03-01 IT>"])) == ["IT both_stamps 3-3"]
}

test "an entry with no exit lasts from one day up to the next crossing" {
  route = stamps(["2024-01-01 >IT", "2024-01-10 >FR", "2024-01-12 FR>"])
  expect described(route) == ["IT no_exit 1-10", "FR both_stamps 3-3"]
}

test "an entry isn't paired with an exit across a visit elsewhere" {
  route = stamps(["2024-01-01 >IT", "2024-01-10 >GB", "2024-01-12 GB>", "2024-01-31 IT>"])
  expect described(route) == ["IT no_exit 1-10", "GB both_stamps 3-3", "IT no_entry 1-20"]
}

test "a first exit may end a stay of any length" {
  stay = along(stamps(["2024-01-01 AR>"]), on("2024-12-31"))[0]
  expect stay.possible == helpers.span("1900-01-01", "2024-01-01") and stay.sure.size() == 1
}

test "the latest entry is in doubt until she says that she's still there" {
  var route = stamps(["2024-12-01 >IT"])
  expect described(route) == ["IT no_exit_yet 1-31"]
  route[0].is_still_there = true
  expect described(route) == ["IT still_there 31-31"]
  expect described(route + stamps(["2024-12-05 >FR"]))[0] == "IT no_exit 1-5"
}

expect described([]).is_empty()
