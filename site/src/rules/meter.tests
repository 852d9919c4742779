import ./helpers { measured, on, on_italy, rolling }

fn counts(meter: Meter, date: Str) -> (Int, Int) {
  range = meter.range(on(date))
  (range.lowest, range.highest)
}

test "a day leaves a 180-day window on the 181st day" {
  meter =
    measured(on_italy(:present(rolling(180, :days)), 90), ["2024-01-01 >IT", "2024-01-10 IT>"])
  expect counts(meter, "2023-12-31") == (0, 0)
  expect counts(meter, "2024-01-01") == (1, 1)
  expect counts(meter, "2024-06-28") == (10, 10)
  expect counts(meter, "2024-06-29") == (9, 9)
}

test "a calendar year's count starts again on 1 January" {
  meter = measured(on_italy(:present(:calendar_year), 182), ["2023-12-20 >IT", "2024-01-10 IT>"])
  expect counts(meter, "2023-12-31") == (12, 12)
  expect counts(meter, "2024-01-01") == (1, 1)
}

test "only whole days away count as absent, and only from the limit's first day" {
  lines = ["2024-01-01 >IT", "2024-02-01 IT>AR", "2024-02-11 AR>IT", "2024-12-31 IT>"]
  meter = measured(on_italy(:absent(:in_total), 9, since: "2024-01-01"), lines)
  expect counts(meter, "2024-12-31") == (9, 9)
  expect not meter.is_over(on("2024-12-31"), :highest) and meter.is_over(on("2025-01-01"), :lowest)
}

test "a missing exit widens the days present and the days absent" {
  lines = ["2024-01-01 >IT", "2024-01-21 >AR"]
  expect counts(measured(on_italy(:present(:calendar_year), 0), lines), "2024-01-31") == (1, 21)
  expect counts(measured(on_italy(:absent(:calendar_year), 0), lines), "2024-01-31") == (10, 30)
}

test "a missing first entry can fill a window that begins before the calendar" {
  meter = measured(on_italy(:present(rolling(180, :days)), 90), ["2023-01-02 IT>"])
  expect counts(meter, "2023-01-02") == (1, 180)
}

test "a limit that hasn't begun counts nothing" {
  expect counts(measured(on_italy(:absent(:in_total), 0, since: "2100-01-01"), []), "2026-12-31")
    == (0, 0)
}
