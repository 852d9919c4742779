import ./days { Span }

// What every count on the page means: go through the calendar days one by one, and count each that
// passes the test once.
pub spec fn days_where(first: Int, last: Int, passes: fn(Int) -> Bool) -> Int {
  range_list(first, last + 1).count(passes)
}

// A set of days that can say at once how many of them are in any window.
pub type Tally { first: Int, marks: List<Bool>, totals: List<Int> }
  claim @totals.size == @marks.size + 1
  claim every i, is_marked in @marks { @totals[i + 1] == @totals[i] + Int(is_marked) }

// `marks` has an item for each day from `first` on.
pub fn Tally.new(first: Int, take marks: List<Bool>) -> Tally {
  claim result.first == first and result.marks == marks

  var totals: List<Int> = [0]
  for at, is_marked in marks { totals.push(totals[at] + Int(is_marked)) }

  Tally { first, marks, totals }
}

// The days of `within` that are in any of the spans, however those overlap.
pub fn Tally.covering(spans: [Span], within: Span) -> Tally {
  claim every day: Int {
    result.has(day) == (within.has(day) and spans.any(span => span.has(day)))
  }

  var marks = List.filled(within.size(), false)
  for span in spans {
    shared = span.overlap(within)
    for day in shared.first..=shared.last { marks[day - within.first] = true }
  }

  Tally(within.first, marks)
}

pub spec fn Tally.has(self, day: Int) -> Bool {
  @first <= day < @first + @marks.size and @marks[day - @first]
}

pub fn Tally.count(self, first: Int, last: Int) -> Int {
  claim result == days_where(first, last, day => @has(day))

  // A window never holds more days than the calendar does.
  claim 0 <= result <= max(last - first + 1, 0)

  if last < first { return 0 }
  proof totals_count_days(self, first, last)
  @total_before(last + 1) - @total_before(first)
}

fn Tally.total_before(self, day: Int) -> Int { @totals[(day - @first).clamp(0, @marks.size)] }

proof fn totals_count_days(tally: Tally, first: Int, last: Int) {
  require first <= last + 1
  decreases last + 1 - first
  claim days_where(first, last, day => tally.has(day))
    == tally.totals[(last + 1 - tally.first).clamp(0, tally.marks.size)]
      - tally.totals[(first - tally.first).clamp(0, tally.marks.size)]

  if first <= last { totals_count_days(tally, first, last - 1) }
}
