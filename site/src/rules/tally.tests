type Near = Int where -8 <= it <= 8

test "a day that two spans share is counted once" {
  spans = [Span { first: 1, last: 10 }, Span { first: 10, last: 12 }, Span { first: 3, last: 4 }]
  tally = Tally.covering(spans, Span { first: 0, last: 20 })
  expect tally.count(0, 20) == 12
  expect tally.count(10, 10) == 1
  expect tally.count(-50, 2) == 2
  expect tally.count(5, 4) == 0
}

test "counts match a set of days" (ends: List<(Near, Near)>, first: Near, last: Near) {
  var seen = Set<Int>()
  for (from, to) in ends {
    for day in from..=to {
      if first <= day <= last and -5 <= day <= 5 { seen.add(day) }
    }
  }

  spans = ends.map(((from, to)) => Span { first: from, last: to })
  expect Tally.covering(spans, Span { first: -5, last: 5 }).count(first, last) == seen.size
}
