import ./crossings { Crossing }
import ./documents { Document, weigh }
import ./helpers { document, on, on_italy, stamps }
import ./record_words
import ./stays
import ./words

const last_day = on("2024-12-31")

fn stays_of(lines: [Str], documents: [Document] = []) -> List<Stay> {
  weigh(stays.along(stamps(lines), last_day), documents).stays
}

// Each absence from Italy, and then the line that sums them up.
fn listing(lines: [Str], documents: [Document] = []) -> List<Text> {
  listed = from_country(stays_of(lines, documents), "IT", last_day)
  rows = listed.map(it => {
    back = it.came_back().map(span => words.dates(span)) else "-"
    length = words.number_range(it.days_away(:lowest), it.days_away(:highest))
    "{words.dates(it.left())}|{back}|{length}"
  })

  rows + [record_words.absences_summary(listed, "IT")]
}

test "only whole days away count, from her first stay there through today" {
  lines = [
    "2023-01-01 >AR", "2024-01-01 AR>IT", "2024-05-01 IT>FR", "2024-05-02 FR>IT",
    "2024-06-01 IT>AR", "2024-06-10 AR>IT", "2024-12-28 IT>",
  ]
  expect listing(lines) == [
    "1 Jun 2024|10 Jun 2024|8",
    "28 Dec 2024|-|3",
    "2 absences, 11 days away in all. The longest was 8 days.",
  ]
  expect listing(["2024-01-01 >IT", "2024-12-31 IT>"]) == ["No absences from Italy."]
  expect listing(["2024-01-01 >AR"]) == ["No absences from Italy."]
}

test "a missing exit or entry gives a range, which a document narrows" {
  lines = ["2024-01-01 >IT", "2024-01-11 >FR", "2024-01-21 FR>", "2024-12-31 IT>"]
  expect listing(lines) == [
    "1 Jan 2024 – 11 Jan 2024|21 Jan 2024 – 31 Dec 2024|9–364",
    "1 absence, 9–364 days away in all. The longest was 9–364 days.",
  ]
  expect listing(lines, [document("IT", "2024-01-05"), document("IT", "2024-02-01")])[0]
    == "5 Jan 2024 – 11 Jan 2024|21 Jan 2024 – 1 Feb 2024|9–26"
}

test "one that may have no whole day is listed, and only adds to the highest count" {
  expect listing(["2024-01-01 IT>", "2024-01-11 >IT", "2024-12-01 >IT", "2024-12-31 IT>"]) == [
    "1 Jan 2024|11 Jan 2024|9",
    "11 Jan 2024 – 1 Dec 2024|1 Dec 2024|0–324",
    "1–2 absences, 9–333 days away in all. The longest was 9–324 days.",
  ]
  expect listing(["2024-12-30 >IT"]) == [
    "30 Dec 2024 – 31 Dec 2024|-|0–1",
    "0–1 absences, 0–1 days away in all. The longest was 0–1 days.",
  ]
}

test "it shows her choice, or her first limit's first country, or her latest stay's" {
  found = stays_of(["2024-01-01 AR>IT", "2024-02-01 IT>FR", "2024-03-01 FR>"])
  italy = on_italy(:present(:calendar_year), 90)
  europe = Limit { ..italy, area: ["ES", "IT"] }
  expect country_to_show("AR", [italy], found) == "AR"
  expect country_to_show(each(none, some("ES")), [italy, europe], found) == "IT"
  expect country_to_show(none, [europe, italy], found) == "FR"
  expect country_to_show(none, [], found) == "FR"
  expect country_to_show("IT", [italy], []) is none
}

// Every set of days that she could have been in Italy for, with each missing stamp on any day.
fn ways_to_fill_in(found: [Stay]) -> List<List<Int>> {
  var ways: List<List<Int>> = [[]]
  for stay in found.filter(it => it.country == "IT") {
    var choices = List<List<Int>>()
    for first in max(stay.possible.first, last_day - 20)..=stay.sure.first {
      for last in stay.sure.last..=stay.possible.last {
        choices.push(List.filled_by(last + 1 - first, at => first + at))
      }
    }

    ways = ways.flat_map(way => choices.map(choice => way + choice))
  }

  ways
}

fn count_by_hand(there: [Int]) -> List<Int> {
  var runs = List<Int>()
  for day in (there.min() else last_day)..last_day {
    if there.has(day + 1) { continue }
    if there.has(day) { runs.push(0) }
    runs[runs.size - 1] += 1
  }

  [runs.size, runs.sum(), runs.max() else 0]
}

type Gap = Int where 0 <= it <= 3
type Side = italy | france | unstamped
type Steps = List<(Gap, Side, Side)> where it.size <= 5

table code_of(side: Side) -> Country? {
  :italy     => "IT"
  :france    => "FR"
  :unstamped => none
}

test "the line's ranges are the lowest and highest that any real dates could give" (
  steps: Steps,
  is_still_there: Bool,
) {
  var route = List<Crossing>(), day = last_day - 15
  for id, (gap, left, entered) in steps {
    day += gap
    if left == entered { continue }
    route.push(Crossing { id, day, left: code_of(left), entered: code_of(entered), is_still_there })
  }

  found = stays.along(route, last_day)
  truths = ways_to_fill_in(found).map(way => count_by_hand(way))
  listed = from_country(found, "IT", last_day)
  (lowest, highest) = (sum_up(listed, :lowest), sum_up(listed, :highest))
  expect [lowest.count, lowest.total, lowest.longest]
    == List.filled_by(3, at => truths.map(it => it[at]).min() else -1)
  expect [highest.count, highest.total, highest.longest]
    == List.filled_by(3, at => truths.map(it => it[at]).max() else -1)
}
