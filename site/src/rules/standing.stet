// How a limit has fared so far, and how it will if she keeps to her plans.
import ./days { Span }
import ./meter { Meter, Range }
import ./stays { Bound }

// The first day that a limit may be exceeded, and the first that it certainly is.
pub data Excess { possible: Int, certain: Int? }

pub data Standing { past: Excess?, future: Excess?, peak: Range }

pub fn of(meter: Meter) -> Standing {
  today = meter.itinerary.plan.today
  past = Span { ..meter.calendar, last: today }
  Standing {
    past: excess(meter, past),
    future: excess(meter, Span { ..meter.calendar, first: today + 1 }),
    peak: peak(meter, past),
  }
}

fn excess(meter: Meter, span: Span) -> Excess? {
  Excess {
    possible: try first_over(meter, span, :highest),
    certain: first_over(meter, span, :lowest),
  }
}

fn first_over(meter: Meter, span: Span, bound: Bound) -> Int? {
  require meter.calendar.first <= span.first and span.last <= meter.calendar.last
  claim if result is some(day) {
    span.has(day) and meter.limit.exact_count(meter.itinerary, day, bound) > meter.limit.most
  }

  claim every day in span.first..=span.last {
    if meter.limit.exact_count(meter.itinerary, day, bound) > meter.limit.most {
      result is some(first) and first <= day
    }
  }

  for day in span.first..=span.last {
    if meter.is_over(day, bound) { return day }
  }

  none
}

fn peak(meter: Meter, span: Span) -> Range {
  var highest = Range { lowest: 0, highest: 0 }
  for day in span.first..=span.last { highest = highest.raised_to(meter.range(day)) }
  highest
}
