import ./helpers { document, on, stamps }

fn stays_of(lines: [Str]) -> List<Stay> { stays.along(stamps(lines), on("2024-12-31")) }

// Each stay's fewest and most days.
fn lengths(found: [Stay]) -> List<Text> {
  found.map(stay => "{stay.country} {stay.sure.size()}-{stay.possible.size()}")
}

const pair = stays_of(["2024-01-01 >ES", "2024-01-31 IT>"])

test "each stay of a pair is certain up to its document, and stops at the other's" {
  (bill, receipt) = (document("ES", "2024-01-05", "2024-01-10"), document("IT", "2024-01-20"))
  expect lengths(narrowed(pair, [])) == ["ES 1-31", "IT 1-31"]
  expect lengths(narrowed(pair, [bill])) == ["ES 10-31", "IT 1-22"]
  expect lengths(narrowed(pair, [receipt])) == ["ES 1-20", "IT 12-31"]
  expect lengths(narrowed(pair, [bill, receipt])) == ["ES 10-20", "IT 12-22"]
}

test "stays that aren't a pair don't narrow each other" {
  apart = stays_of(["2024-01-01 >ES", "2024-01-31 >IT", "2024-02-10 IT>", "2024-02-20 FR>"])
  found = narrowed(apart, [document("ES", "2024-01-10"), document("FR", "2024-02-16")])
  expect lengths(found) == ["ES 10-31", "IT 11-11", "FR 5-11"]
}

test "a day that two stays allow tells nothing, and the document's other days still do" {
  twice = stays_of(["2024-12-01 >IT", "2024-12-11 >IT"])
  expect narrowed(twice, [document("IT", "2024-12-11")]) == twice
  expect lengths(narrowed(twice, [document("IT", "2024-12-05", "2024-12-11")]))
    == ["IT 10-11", "IT 1-21"]
  expect lengths(narrowed(twice, [document("IT", "2024-12-10", "2024-12-12")]))
    == ["IT 10-11", "IT 2-21"]

  left_twice = stays_of(["2024-12-01 >IT", "2024-12-11 IT>", "2024-12-21 IT>"])
  expect lengths(narrowed(left_twice, [document("IT", "2024-12-11", "2024-12-15")]))
    == ["IT 11-11", "IT 10-11"]
}

fn warnings(found: Findings) -> List<(Text, Warning)> {
  found.set_aside.map(it => (it.document.country, it.warning))
}

test "a document with one day that her stamps rule out is set aside whole, and clashes with none" {
  found = weigh(pair, [document("ES", "2024-01-20"), document("IT", "2024-01-05", "2024-02-05")])
  expect warnings(found) == [("IT", :not_there(on("2024-02-01")))]
  expect lengths(found.stays) == ["ES 20-31", "IT 1-12"]
}

test "two documents clash if they're a day out of order, and not on the same day" {
  receipt = document("IT", "2024-01-20")
  expect lengths(weigh(pair, [document("ES", "2024-01-20"), receipt]).stays)
    == ["ES 20-20", "IT 12-12"]
  found = weigh(pair, [document("ES", "2024-01-05", "2024-01-21"), receipt])
  expect warnings(found) == [("ES", :clash), ("IT", :clash)] and found.stays == pair
}

test "every document that clashes is set aside, even if the other is set aside for a third" {
  (early, late) = (document("ES", "2024-01-03"), document("IT", "2024-01-29"))
  found = weigh(pair, [
    document("ES", "2024-01-20"), document("IT", "2024-01-10"), document("ES", "2024-01-15"),
    document("IT", "2024-01-18"), early, late,
  ])
  expect found.counted == [early, late] and lengths(found.stays) == ["ES 3-29", "IT 3-29"]
}

test "a day that tells nothing is no clash" {
  twice = stays_of(["2024-01-01 >IT", "2024-01-31 AR>IT"])
  found = weigh(twice, [document("IT", "2024-01-31"), document("AR", "2024-01-10")])
  expect found.set_aside.is_empty()
}

test "a document for a day after today, as from a backup, is set aside" {
  found = weigh(stays_of(["2024-12-01 >IT"]), [document("IT", "2024-12-30", "2025-01-02")])
  expect warnings(found) == [("IT", :not_there(on("2025-01-01")))]
}
