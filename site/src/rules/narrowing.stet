// The proofs that documents and answers only narrow a range, whatever their order, and that true
// ones keep the truth within it. Nothing here is run.
import ./bounds { counts_are_within_bounds, fills_in, is_within_bounds }
import ./countries { Country }
import ./days { Day, Span }
import ./documents { Document, Findings }
import ./going_straight { Answer, are_joined, is_answered }
import ./itinerary { Itinerary, is_recorded_in }
import ./limits { Limit }
import ./stays { Bound, Stay, are_as_stamped, follow_each_other, is_pair }

// What goes into `weigh` and `joined`, and what comes out. `stays` is what every figure is from.
pub spec data Narrowing {
  stamped: List<Stay>,
  documents: List<Document>,
  answers: List<Answer>,
  findings: Findings,
  stays: List<Stay>,
}

pub spec fn Narrowing.is_by_the_rules(self) -> Bool {
  are_as_stamped(@stamped)
    and @findings.are_from(@stamped, @documents)
    and are_joined(@stays, @findings.stays, @stamped, @answers)
}

// True or not, they leave both ends of each range within the one that the stamps alone give.
pub proof fn they_only_narrow(
  it: Narrowing,
  before: Itinerary,
  after: Itinerary,
  limit: Limit,
  since: Day,
  day: Day,
  bound: Bound,
) {
  require it.is_by_the_rules()
  require before.stays == it.stamped and after.stays == it.stays and after.plan == before.plan
  claim is_within_bounds(limit, before, after, since, day, bound)

  // Nor do the two ends ever pass each other.
  claim is_within_bounds(limit, after, after, since, day, bound)

  each_stay_narrows(it)
  counts_are_within_bounds(limit, before, after, since, day, bound)
  counts_are_within_bounds(limit, after, after, since, day, bound)
}

proof fn each_stay_narrows(it: Narrowing) {
  require it.is_by_the_rules()
  claim it.stays.size == it.stamped.size and every at, stay in it.stays {
    was = it.stamped[at]
    stay.country == was.country
      and was.possible.first <= stay.possible.first <= stay.sure.first <= was.sure.first
      and was.sure.last <= stay.sure.last <= stay.possible.last <= was.possible.last
  }
}

// So what's proved of absences holds with documents and answers too.
pub proof fn stays_still_follow_each_other(it: Narrowing, today: Day) {
  require it.is_by_the_rules() and follow_each_other(it.stamped, today)
  claim follow_each_other(it.findings.stays, today) and follow_each_other(it.stays, today)

  each_stay_narrows(it)
}

pub proof fn with_neither_nothing_changes(it: Narrowing) {
  require it.is_by_the_rules() and it.findings.counted.is_empty() and it.answers.is_empty()
  claim it.stays == it.stamped
}

pub proof fn their_order_does_not_matter(one: Narrowing, other: Narrowing) {
  require one.is_by_the_rules() and other.is_by_the_rules() and one.stamped == other.stamped
  require is_permutation(one.documents, other.documents)
  require is_permutation(one.answers, other.answers)
  claim one.stays == other.stays
  claim every it in one.findings.counted { other.findings.counted.has(it) }
  claim every it in one.findings.set_aside { other.findings.set_aside.has(it) }

  the_same_ones_count(one, other)
  the_same_ones_count(other, one)
  prove every at, stay in one.findings.stays { stay.sure == other.findings.stays[at].sure }
}

proof fn the_same_ones_count(one: Narrowing, other: Narrowing) {
  require one.is_by_the_rules() and other.is_by_the_rules() and one.stamped == other.stamped
  require is_permutation(one.documents, other.documents)
  claim every it in one.findings.counted { other.findings.counted.has(it) }
}

// Every day from the one stamp through the other is certain in an area that has both countries.
pub proof fn going_straight_leaves_no_doubt(it: Narrowing, at: Int, area: [Country], day: Int) {
  require it.is_by_the_rules() and is_answered(it.stamped, at, it.answers)
  require area.has(it.stamped[at].country) and area.has(it.stamped[at + 1].country)
  require it.stamped[at].stamp_day() <= day <= it.stamped[at + 1].stamp_day()
  claim is_recorded_in(it.stays, area, day, :lowest)
}

// In an area that has both countries of no answer, the answers change nothing.
pub proof fn going_straight_changes_nothing_else(
  it: Narrowing,
  area: [Country],
  day: Int,
  bound: Bound,
) {
  require it.is_by_the_rules()
  require every answer in it.answers { not area.has(answer.from) or not area.has(answer.to) }
  claim is_recorded_in(it.stays, area, day, bound)
    == is_recorded_in(it.findings.stays, area, day, bound)
}

// Whether `real` is what the stays were, with each missing stamp on its real day, and the documents
// and answers are true of them. She may have travelled overnight when she went straight.
pub spec fn Narrowing.is_true_of(self, real: [Stay]) -> Bool {
  fills_in(real, @stamped)
    and (every at in 0..real.size {
      if is_pair(@stamped, at) {
        between = real[at + 1].sure.first - real[at].sure.last
        between >= 0 and (between <= 1 or not is_answered(@stamped, at, @answers))
      }
    })
    and every document in @documents {
      every day in document.first..=document.last {
        any stay in real { stay.country == document.country and stay.sure.has(day) }
      }
    }
}

pub proof fn the_truth_stays_within_bounds(
  it: Narrowing,
  known: Itinerary,
  truth: Itinerary,
  limit: Limit,
  since: Day,
  day: Day,
  bound: Bound,
) {
  require it.is_by_the_rules() and it.is_true_of(truth.stays)
  require known.stays == it.stays and truth.plan == known.plan
  claim is_within_bounds(limit, known, truth, since, day, bound)

  the_real_stays_still_fit(it, truth.stays)

  // Each day that she surely was there is a real one, and each real one is a possible one.
  bounds.filling_in_keeps_to_the_brackets(known, truth, limit.area)
  counts_are_within_bounds(limit, known, truth, since, day, bound)
}

proof fn the_real_stays_still_fit(it: Narrowing, real: [Stay]) {
  require it.is_by_the_rules() and it.is_true_of(real)
  claim fills_in(real, it.stays)

  a_day_shown_is_real(it, real)
  prove fills_in(real, it.findings.stays)
}

// She was in some stay in that country on the day, and the stamps only allow the one.
proof fn a_day_shown_is_real(it: Narrowing, real: [Stay]) {
  require it.is_true_of(real)
  claim every document in it.documents {
    every at, stay in real {
      every day in document.first..=document.last {
        not document.shows(it.stamped, at, day) or stay.sure.has(day)
      }
    }
  }
}

pub proof fn no_true_document_is_set_aside(it: Narrowing, real: [Stay]) {
  require it.is_by_the_rules() and it.is_true_of(real)
  claim it.findings.set_aside.is_empty()

  prove every document in it.documents { document.is_allowed(it.stamped) }
}

// Documents and answers can be true: here she went from Spain to Italy on day 5, with a bill for
// day 3.
pub proof fn they_can_be_true_like_this(it: Narrowing) {
  spec (gap, before, after) =
    (Span { first: 1, last: 9 }, Span { first: 1, last: 5 }, Span { first: 5, last: 9 })
  spec spain = Stay {
    country: "ES",
    evidence: :no_exit,
    sure: Span { ..gap, last: 1 },
    possible: gap,
    crossing_id: 1,
  }

  spec italy = Stay {
    country: "IT",
    evidence: :no_entry,
    sure: Span { ..gap, first: 9 },
    possible: gap,
    crossing_id: 2,
  }

  require it.stamped == [spain, italy]
  require it.documents == [Document { id: 3, country: "ES", first: 3, last: 3 }]
  require it.answers == [Answer { entry_id: 1, exit_id: 2, from: "ES", to: "IT" }]

  claim are_as_stamped(it.stamped) and is_answered(it.stamped, 0, it.answers)
  claim it.is_true_of([
    Stay { ..spain, sure: before, possible: before },
    Stay { ..italy, sure: after, possible: after },
  ])
}
