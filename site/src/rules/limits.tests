import ./helpers { on }

test "months and years go by the calendar" {
  year = Length { amount: 1, unit: :years }
  expect year.first_day(on("2024-03-10")) == on("2023-03-11")
  expect year.first_day(on("2024-02-29")) == on("2023-03-01")
  expect year.last_day(on("2023-03-01")) == on("2024-02-29")
  expect year.last_day(on("2024-02-29")) == on("2025-02-28")
  expect Length { amount: 1, unit: :months }.first_day(on("2023-03-31")) == on("2023-03-01")
  expect Length { amount: 1, unit: :days }.last_day(on("2023-03-31")) == on("2023-03-31")
}
