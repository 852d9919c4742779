// Where no border stamps her, she can say that she went straight from a pair's first stay to its
// second.
import ./countries { Country }
import ./crossings { Crossing }
import ./stays { Stay, is_pair }

// Her word that she went straight. The ids are those of the crossing that entered `from`, and the
// one that left `to`.
pub data Answer { entry_id: Int, exit_id: Int, from: Country, to: Country }

// What she'd be saying of the pair that begins with the stay at `at`, or none if no pair does.
pub fn answer_for(stamped: [Stay], at: Int) -> Answer? {
  if not is_pair(stamped, at) { return none }
  (first, second) = (stamped[at], stamped[at + 1])
  Answer {
    entry_id: first.crossing_id,
    exit_id: second.crossing_id,
    from: first.country,
    to: second.country,
  }
}

// The record that she answered for may since have given way to a fuller one of the same crossing.
// `route` has those of `entered` that count.
pub fn Answer.as_counted(self, entered: [Crossing], route: [Crossing]) -> Answer {
  Answer {
    ..self,
    entry_id: counted_id(@entry_id, entered, route),
    exit_id: counted_id(@exit_id, entered, route),
  }
}

fn counted_id(id: Int, entered: [Crossing], route: [Crossing]) -> Int {
  if route.any(it => it.id == id) { return id }
  record = entered.first_where(it => it.id == id) else return id
  if route.filter(it => record.repeats(it)) is [only] { only.id } else { id }
}

pub spec fn is_answered(stamped: [Stay], at: Int, answers: [Answer]) -> Bool {
  answer_for(stamped, at) is some(answer) and answers.has(answer)
}

// Whether these are the narrowed stays, with nothing changed but that both of an answered pair name
// the other's country.
pub spec fn are_joined(
  found: [Stay],
  narrowed: [Stay],
  stamped: [Stay],
  answers: [Answer],
) -> Bool {
  found.size == narrowed.size and every at, stay in narrowed {
    straight_with: Country? = if is_answered(stamped, at, answers) {
      stamped[at + 1].country
    } else if is_answered(stamped, at - 1, answers) {
      stamped[at - 1].country
    } else {
      none
    }

    found[at] == Stay { ..stay, straight_with }
  }
}

// `stamped` has the stays as they were before any document narrowed them.
pub fn joined(narrowed: [Stay], stamped: [Stay], answers: [Answer]) -> List<Stay> {
  claim are_joined(result, narrowed, stamped, answers)

  given = Set.of(answers)
  List.filled_by(narrowed.size, at => {
    var stay = Stay { ..narrowed[at], straight_with: none }
    if answer_for(stamped, at - 1) is some(it) and given.has(it) { stay.straight_with = it.from }
    if answer_for(stamped, at) is some(it) and given.has(it) { stay.straight_with = it.to }
    stay
  })
}
