// How a limit has fared so far, and how it will if she keeps to her plans.
import ./days { Span }
import ./meter { Meter, Range }
import ./stays { Bound }

// The first day that a limit may be exceeded, and the first that it certainly is.
pub data Excess { possible: Int, certain: Int? }

pub data Standing { past: Excess?, future: Excess?, peak: Range }

// Whether `found` is the first of these days that's over the limit, or none if no such day is.
pub spec fn is_first_over(found: Int?, meter: Meter, first: Int, last: Int, bound: Bound) -> Bool {
  (limit, itinerary) = (meter.limit, meter.itinerary)
  is_over =
    found is not some(day) or (first <= day <= last and limit.is_over(itinerary, day, bound))
  is_over and every day in first..=last {
    if limit.is_over(itinerary, day, bound) { found is some(it) and it <= day }
  }
}

pub spec fn is_excess(found: Excess?, meter: Meter, first: Int, last: Int) -> Bool {
  match found {
    some(it) => is_first_over(it.possible, meter, first, last, :highest)
      and is_first_over(it.certain, meter, first, last, :lowest)
    none => is_first_over(none, meter, first, last, :highest)
  }
}

// Whether `count` is the most that's counted on any of these days.
pub spec fn is_peak(count: Int, meter: Meter, first: Int, last: Int, bound: Bound) -> Bool {
  (limit, itinerary) = (meter.limit, meter.itinerary)
  (every day in first..=last { limit.exact_count(itinerary, day, bound) <= count })
    and (count == 0
      or any day in first..=last { limit.exact_count(itinerary, day, bound) == count })
}

pub fn of(meter: Meter) -> Standing {
  // Every day of the calendar is searched. Today belongs to the past, and tomorrow to her plans.
  spec now = meter.itinerary.plan.today
  claim is_excess(result.past, meter, meter.calendar.first, now)
  claim is_excess(result.future, meter, now + 1, meter.calendar.last)
  claim is_peak(result.peak.lowest, meter, meter.calendar.first, now, :lowest)
  claim is_peak(result.peak.highest, meter, meter.calendar.first, now, :highest)

  // Residence is never said to be broken before it began.
  claim every found in [result.past, result.future] {
    if found is some(it) {
      meter.limit.begins_before(meter.itinerary, it.possible, :highest)
        and (it.certain is not some(day)
          or meter.limit.begins_before(meter.itinerary, day, :lowest))
    }
  }

  // "Never exceeded" is never said beside a peak that's over the limit.
  claim if meter.limit.rule is not :residence(_) {
    (result.past is none) == (result.peak.highest <= meter.limit.most)
  }

  today = meter.itinerary.plan.today
  past = Span { ..meter.calendar, last: today }
  Standing {
    past: excess(meter, past),
    future: excess(meter, Span { ..meter.calendar, first: today + 1 }),
    peak: peak(meter, past),
  }
}

fn excess(meter: Meter, span: Span) -> Excess? {
  claim is_excess(result, meter, span.first, span.last)

  Excess {
    possible: try first_over(meter, span, :highest),
    certain: first_over(meter, span, :lowest),
  }
}

fn first_over(meter: Meter, span: Span, bound: Bound) -> Int? {
  require meter.calendar.first <= span.first and span.last <= meter.calendar.last
  claim is_first_over(result, meter, span.first, span.last, bound)

  for day in span.first..=span.last {
    if meter.is_over(day, bound) { return day }
  }

  none
}

fn peak(meter: Meter, span: Span) -> Range {
  claim is_peak(result.lowest, meter, span.first, span.last, :lowest)
  claim is_peak(result.highest, meter, span.first, span.last, :highest)

  var highest = Range { lowest: 0, highest: 0 }
  for day in span.first..=span.last { highest = highest.raised_to(meter.range(day)) }
  highest
}
