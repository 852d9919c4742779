// A bill or a receipt says where she was, and so narrows a stay that lacks a stamp. Here `stamped`
// is always the stays as her stamps alone have them.
import ./countries { Country }
import ./days { Day, Span }
import ./itinerary { first_elsewhere, is_first_elsewhere }
import ./stays { Stay, are_as_stamped, is_pair }

// It says that she was in this country on each of these days.
pub data Document { key id: Int, country: Country, first: Day, last: Day, what: Text = "" }
  where first <= last

pub fn Document.span(self) -> Span { Span { first: @first, last: @last } }

// Why a document is set aside. The day is its first on which her stamps can't have her there.
pub type Warning = not_there(day: Int) | clash

pub data SetAside { document: Document, warning: Warning }

// What comes of her documents: the narrowed stays, and which of them had a say in those.
pub data Findings { stays: List<Stay>, counted: List<Document>, set_aside: List<SetAside> }

pub fn weigh(stamped: [Stay], documents: [Document]) -> Findings {
  claim if are_as_stamped(stamped) { result.are_from(stamped, documents) }

  var set_aside = List<SetAside>(), allowed = List<Document>(), counted = List<Document>()
  for at, document in documents {
    invariant every it in set_aside { documents.has(it.document) and it.is_due(stamped, documents) }
    invariant every it in documents[..at] {
      allowed.has(it)
        or (not it.is_allowed(stamped) and set_aside.any(other => other.document == it))
    }

    match first_elsewhere(stamped, document.country, document.span()) {
      some(day) => set_aside.push(SetAside { document, warning: :not_there(day) })
      none => allowed.push(document)
    }
  }

  // If they were all believed, two that clash would each push the other out of its stay.
  believed = narrowed(stamped, allowed)
  for at, document in allowed {
    invariant counted.size + set_aside.size + allowed.size - at == documents.size

    // Each one so far has been counted, or set aside, for the right reason.
    invariant if are_as_stamped(stamped) {
      (every it in counted { documents.has(it) and it.counts(stamped, documents) })
        and every it in set_aside { documents.has(it.document) and it.is_due(stamped, documents) }
    }

    invariant every it in documents {
      allowed[at..].has(it) or counted.has(it) or set_aside.any(other => other.document == it)
    }

    proof only_a_clash_pushes_out(document, stamped, believed, allowed, documents)
    if document.is_pushed_out(stamped, believed) {
      set_aside.push(SetAside { document, warning: :clash })
    } else {
      counted.push(document)
    }
  }

  Findings { stays: narrowed(stamped, counted), counted, set_aside }
}

// Whether each document is counted or set aside as the rules say, and only those that are counted
// narrow the stays.
pub spec fn Findings.are_from(self, stamped: [Stay], documents: [Document]) -> Bool {
  are_narrowed(@stays, stamped, @counted)
    and @counted.size + @set_aside.size == documents.size
    and (every it in @counted { documents.has(it) and it.counts(stamped, documents) })
    and (every it in @set_aside { documents.has(it.document) and it.is_due(stamped, documents) })
    and every it in documents {
      @counted.has(it) or @set_aside.any(other => other.document == it)
    }
}

pub spec fn Document.counts(self, stamped: [Stay], documents: [Document]) -> Bool {
  @is_allowed(stamped) and not @clashes(stamped, documents)
}

pub spec fn SetAside.is_due(self, stamped: [Stay], documents: [Document]) -> Bool {
  match @warning {
    :not_there(day) => is_first_elsewhere(day, stamped, @document.country, @document.span())
    :clash => @document.is_allowed(stamped) and @document.clashes(stamped, documents)
  }
}

// Whether her stamps can have her there on every one of its days.
pub spec fn Document.is_allowed(self, stamped: [Stay]) -> Bool {
  is_first_elsewhere(none, stamped, @country, @span())
}

pub spec fn Document.clashes(self, stamped: [Stay], documents: [Document]) -> Bool {
  opaque

  any other in documents {
    other.is_allowed(stamped) and (@outlasts(other, stamped) or other.outlasts(self, stamped))
  }
}

// Whether this has her in a pair's first stay later than `other` has her in its second.
pub spec fn Document.outlasts(self, other: Document, stamped: [Stay]) -> Bool {
  any at in 0..stamped.size {
    is_pair(stamped, at) and any day in @first..=@last {
      @shows(stamped, at, day)
        and any earlier in other.first..day { other.shows(stamped, at + 1, earlier) }
    }
  }
}

spec fn Document.has_day_outside(self, stamped: [Stay], believed: [Stay]) -> Bool {
  opaque

  any at, stay in believed {
    any day in @first..=@last { @shows(stamped, at, day) and not stay.possible.has(day) }
  }
}

proof fn only_a_clash_pushes_out(
  document: Document,
  stamped: [Stay],
  believed: [Stay],
  allowed: [Document],
  documents: [Document],
) {
  require are_narrowed(believed, stamped, allowed)
  require every it in allowed { documents.has(it) and it.is_allowed(stamped) }
  require every it in documents { allowed.has(it) or not it.is_allowed(stamped) }
  claim if are_as_stamped(stamped) {
    document.has_day_outside(stamped, believed) == document.clashes(stamped, documents)
  }
}

fn Document.is_pushed_out(self, stamped: [Stay], believed: [Stay]) -> Bool {
  require believed.size == stamped.size
  claim result == @has_day_outside(stamped, believed)

  for at, stay in believed {
    shown = @days_shown(stamped, at)
    if shown.first > shown.last { continue }
    if not stay.possible.has(shown.first) or not stay.possible.has(shown.last) { return true }
  }

  false
}

// Whether the document has her in the stay at `at` on a day. That takes it to be the only stay in
// that country that the stamps allow on the day.
pub spec fn Document.shows(self, stamped: [Stay], at: Int, day: Int) -> Bool {
  0 <= at < stamped.size and @first <= day <= @last and every place, stay in stamped {
    (stay.country == @country and stay.possible.has(day)) == (place == at)
  }
}

// The days from the first that it has her in a stay to the last, which is empty if there are none.
fn Document.days_shown(self, stamped: [Stay], at: Int) -> Span {
  require 0 <= at < stamped.size
  claim every day in @first..=@last { not @shows(stamped, at, day) or result.has(day) }
  claim result.last < result.first
    or (@shows(stamped, at, result.first) and @shows(stamped, at, result.last))

  if stamped[at].country != @country { return Span { first: 0, last: -1 } }
  var shown = stamped[at].possible.overlap(@span())
  while shown.first <= shown.last and is_shared(stamped, at, shown.first) { shown.first += 1 }
  while shown.first < shown.last and is_shared(stamped, at, shown.last) { shown.last -= 1 }
  shown
}

// Whether the stamps allow another stay in the same country on this day.
fn is_shared(stamped: [Stay], at: Int, day: Int) -> Bool {
  for place, stay in stamped {
    if stay.possible.has(day) and place != at and stay.country == stamped[at].country {
      return true
    }
  }

  false
}

// Whether `sure` runs from the first day that a stamp or a document has her in a stay to the last.
pub spec fn are_certain_days(sure: Span, stamped: [Stay], at: Int, documents: [Document]) -> Bool {
  require 0 <= at < stamped.size

  was = stamped[at].sure
  sure.first <= was.first
    and was.last <= sure.last
    and (sure.first == was.first or documents.any(it => it.shows(stamped, at, sure.first)))
    and (sure.last == was.last or documents.any(it => it.shows(stamped, at, sure.last)))
    and every it in documents {
      every day in it.first..=it.last { not it.shows(stamped, at, day) or sure.has(day) }
    }
}

fn certain_days(stamped: [Stay], at: Int, documents: [Document]) -> Span {
  require 0 <= at < stamped.size
  claim are_certain_days(result, stamped, at, documents)

  var sure = stamped[at].sure
  if sure == stamped[at].possible { return sure }
  for document in documents {
    shown = document.days_shown(stamped, at)
    if shown.first <= shown.last {
      sure = Span { first: min(sure.first, shown.first), last: max(sure.last, shown.last) }
    }
  }

  sure
}

// Whether these are the same stays, with the days that the documents make certain. In a pair, each
// stops at the other's nearest certain day.
pub spec fn are_narrowed(found: [Stay], stamped: [Stay], documents: [Document]) -> Bool {
  found.size == stamped.size and every at, stay in found {
    was = stamped[at]
    first = if is_pair(stamped, at - 1) { found[at - 1].sure.last } else { was.possible.first }
    last = if is_pair(stamped, at) { found[at + 1].sure.first } else { was.possible.last }
    stay == Stay { ..was, sure: stay.sure, possible: Span { first, last } }
      and are_certain_days(stay.sure, stamped, at, documents)
  }
}

fn narrowed(stamped: [Stay], documents: [Document]) -> List<Stay> {
  claim are_narrowed(result, stamped, documents)

  certain = List.filled_by(stamped.size, at => certain_days(stamped, at, documents))
  List.filled_by(stamped.size, at => {
    stay = stamped[at]
    first = if is_pair(stamped, at - 1) { certain[at - 1].last } else { stay.possible.first }
    last = if is_pair(stamped, at) { certain[at + 1].first } else { stay.possible.last }
    Stay { ..stay, sure: certain[at], possible: Span { first, last } }
  })
}
