import ./helpers { measured, on, on_italy, rolling, stamps }

fn said(lines: [Str]) -> List<Text> {
  meter = measured(on_italy(:present(rolling(30, :days)), 10), lines)
  remarks(meter.limit, standing.of(meter), stamps(lines)[0].day).map(it => it.text)
}

test "a limit's past is told apart from what's only possible" {
  expect said(["2024-01-01 >IT", "2024-01-10 IT>"])
    == ["Never exceeded so far. Its peak was 10 days."]
  expect said(["2024-12-21 >IT", "2024-12-31 IT>"])[0] == "It was first exceeded on 31 Dec 2024."
  expect said(["2024-01-01 >IT", "2024-01-20 >AR"])
    == ["It may have been exceeded on 11 Jan 2024, as a stamp is missing."]
  expect said(["2024-01-01 >IT", "2024-01-06 >IT", "2024-02-01 IT>"])
    == ["It was first exceeded between 11 Jan 2024 and 15 Jan 2024."]
  expect said(["2024-12-22 >IT"]) == [
    "Never exceeded so far. Its peak was 1–10 days.",
    "Your plans may exceed it on 1 Jan 2025, as a stamp is missing.",
  ]
}

test "a count that's at its limit isn't over" {
  expect margin(Range { lowest: 85, highest: 90 }, 90).text == "0–5 to spare"
  expect margin(Range { lowest: 90, highest: 91 }, 90).text == "may be over"
  expect margin(Range { lowest: 91, highest: 93 }, 90).text == "1–3 over"
}

test "a doubt about residence is a doubt about the day that it's long enough" {
  year = Length { amount: 1, unit: :years }
  expect goal_date(year, Range { lowest: 1, highest: 10 }, on("2024-01-10"))
    == "If unbroken, it reaches 1 year between 31 Dec 2024 and 9 Jan 2025."
  expect goal_date(year, Range { lowest: 0, highest: 10 }, on("2024-01-10"))
    == "If unbroken, it reaches 1 year on 31 Dec 2024 at the earliest."
  expect goal_date(year, Range { lowest: 0, highest: 0 }, on("2024-01-10")) is none
}

test "two starts that are long enough on the same day give that one day" {
  month = Length { amount: 1, unit: :months }
  expect goal_date(month, Range { lowest: 1, highest: 2 }, on("2023-01-31"))
    == "If unbroken, it reaches 1 month on 28 Feb 2023."
}

test "a limit is read back as she entered it" {
  abroad = Limit {
    ..on_italy(:absent(rolling(1, :years)), 180, since: "2024-01-31"),
    area: ["IT", "SM"],
  }

  expect sentence(abroad)
    == "At most 180 days away from Italy and San Marino in any one year, from 31 Jan 2024"
  expect sentence(on_italy(:present(:calendar_year), 1))
    == "At most 1 day in Italy in a calendar year"
  expect sentence(on_italy(:present(:in_total), 9)) == "At most 9 days in Italy in total"
  expect sentence(on_italy(:residence(none), 90)) == "At most 90 days in a row away from Italy"
  expect sentence(on_italy(:residence(Length { amount: 2, unit: :years }), 90))
    == "2 years in Italy with at most 90 days away in a row"
}

fn said_of_residence(lines: [Str], since: Str?) -> Text {
  meter = measured(on_italy(:residence(none), 5, since: since), lines)
  remarks(meter.limit, standing.of(meter), stamps(lines)[0].day)[0].text
}

test "a certain absence is only a possible break until she has certainly been there" {
  unsure = ["2024-01-01 >IT", "2024-02-01 >AR"]
  expect said_of_residence(unsure, "2024-01-10")
    == "It may have been broken on 16 Jan 2024, as a stamp is missing."
  expect said_of_residence(unsure + ["2024-06-01 AR>IT", "2024-06-10 IT>"], "2024-01-10")
    == "It was first broken between 16 Jan 2024 and 16 Jun 2024."
}

test "residence from a backup that has no Count from begins on her first day there" {
  expect said_of_residence(["2024-01-01 >AR"], none) == "Never broken so far."
  expect said_of_residence(["2024-01-01 >IT", "2024-01-10 IT>"], none)
    == "It was first broken on 16 Jan 2024."
}

test "a first excess keeps its earliest date if that's the day of her first stamp" {
  lines: List<Str> = ["2024-01-01 >IT", "2024-01-01 IT>"]
  meter = measured(on_italy(:present(:calendar_year), 0), lines)
  expect remarks(meter.limit, standing.of(meter), on("2024-01-01"))[0].text
    == "It was first exceeded on 1 Jan 2024."
}

test "a break that may be from before her first stamp only has an earliest date with a Count from" {
  lines: List<Str> = ["2024-01-10 IT>AR"]
  expect said_of_residence(lines, none) == "It was first broken on or before 16 Jan 2024."
  expect said_of_residence(lines, "2023-06-01")
    == "It was first broken between 7 Jun 2023 and 16 Jan 2024."
}
