import ./helpers { measured, on, on_italy }

// Up to five days away are allowed.
fn run_on(date: Str, lines: [Str], since: Str = "2024-01-01") -> (Int, Int) {
  meter = measured(on_italy(:residence(none), 5, since: since), lines)
  at = on(date) - meter.calendar.first
  (runs(meter, :lowest)[at], runs(meter, :highest)[at])
}

test "five days away keep the residence, and a sixth breaks it" {
  kept = ["2024-01-01 >IT", "2024-01-10 IT>", "2024-01-16 >IT", "2024-01-31 IT>"]
  expect run_on("2024-01-31", kept) == (31, 31)

  broken = ["2024-01-01 >IT", "2024-01-10 IT>", "2024-01-17 >IT", "2024-01-31 IT>"]
  expect run_on("2024-01-15", broken) == (15, 15)
  expect run_on("2024-01-16", broken) == (0, 0)
  expect run_on("2024-01-31", broken) == (15, 15)
}

test "it begins on the later of her arrival and the limit's first day" {
  lines = ["2024-01-03 >IT", "2024-01-31 IT>"]
  expect run_on("2024-01-31", lines) == (29, 29)
  expect run_on("2024-01-31", lines, since: "2024-01-22") == (10, 10)
}

test "a missing exit leaves it in doubt only if there's room for a long absence" {
  expect run_on("2024-01-31", ["2024-01-01 >IT", "2024-01-08 >IT", "2024-01-31 IT>"]) == (24, 31)
  expect run_on("2024-01-31", ["2024-01-01 >IT", "2024-01-07 >IT", "2024-01-31 IT>"]) == (31, 31)
}
