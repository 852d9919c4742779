import ./helpers { document, on, stamps }

fn stays_of(lines: [Str]) -> List<Stay> { stays.along(stamps(lines), on("2024-12-31")) }

// Each stay's fewest and most days.
fn lengths(found: [Stay]) -> List<Text> {
  found.map(stay => "{stay.country} {stay.sure.size()}-{stay.possible.size()}")
}

const pair = stays_of(["2024-01-01 >ES", "2024-01-31 IT>"])

test "each stay of a pair is certain up to its document, and stops at the other's" {
  (bill, receipt) = (document("ES", "2024-01-05", "2024-01-10"), document("IT", "2024-01-20"))
  expect lengths(narrowed(pair, [])) == ["ES 1-31", "IT 1-31"]
  expect lengths(narrowed(pair, [bill])) == ["ES 10-31", "IT 1-22"]
  expect lengths(narrowed(pair, [receipt])) == ["ES 1-20", "IT 12-31"]
  expect lengths(narrowed(pair, [bill, receipt])) == ["ES 10-20", "IT 12-22"]
}

test "stays that aren't a pair don't narrow each other" {
  apart = stays_of(["2024-01-01 >ES", "2024-01-31 >IT", "2024-02-10 IT>", "2024-02-20 FR>"])
  found = narrowed(apart, [document("ES", "2024-01-10"), document("FR", "2024-02-16")])
  expect lengths(found) == ["ES 10-31", "IT 11-11", "FR 5-11"]
}

test "a day that two stays allow tells nothing, and the document's other days still do" {
  twice = stays_of(["2024-12-01 >IT", "2024-12-11 >IT"])
  expect narrowed(twice, [document("IT", "2024-12-11")]) == twice
  expect lengths(narrowed(twice, [document("IT", "2024-12-05", "2024-12-11")]))
    == ["IT 10-11", "IT 1-21"]
  expect lengths(narrowed(twice, [document("IT", "2024-12-10", "2024-12-12")]))
    == ["IT 10-11", "IT 2-21"]

  left_twice = stays_of(["2024-12-01 >IT", "2024-12-11 IT>", "2024-12-21 IT>"])
  expect lengths(narrowed(left_twice, [document("IT", "2024-12-11", "2024-12-15")]))
    == ["IT 11-11", "IT 10-11"]
}
