// What the page says about a limit.
import ./countries
import ./limits { Length, Limit, Period }
import ./meter { Range }
import ./remarks { Remark, Tone }
import ./residence
import ./standing { Excess, Standing }
import ./words

pub fn title(limit: Limit) -> Text {
  if not limit.name.is_blank() { return limit.name }
  match limit.rule {
    :present(_) => "Days in {area(limit, "or")}"
    :absent(_) => "Days away from {area(limit, "and")}"
    :residence(_) => "Residence in {area(limit, "or")}"
  }
}

pub fn sentence(limit: Limit) -> Text {
  most = words.day_count(limit.most)
  rule = match limit.rule {
    :present(within) => "At most {most} in {area(limit, "or")} {period(within)}"
    :absent(within) => "At most {most} away from {area(limit, "and")} {period(within)}"
    :residence(none) => "At most {most} in a row away from {area(limit, "and")}"
    :residence(some(goal)) =>
      "{length(goal)} in {area(limit, "or")} with at most {most} away in a row"
  }

  if limit.since is some(day) { "{rule}, from {words.date(day)}" } else { rule }
}

fn area(limit: Limit, conjunction: Str) -> Text {
  names = limit.area.map(it => countries.name(it))
  if names.size <= 1 { return names.join("") }
  "{names[..names.size - 1].join(", ")} {conjunction} {names[names.size - 1]}"
}

fn period(within: Period) -> Text {
  match within {
    :rolling(window) if window.amount == 1 => "in any one {window.unit.singular}"
    :rolling(window) => "in any {length(window)}"
    :calendar_year => "in a calendar year"
    :in_total => "in total"
  }
}

fn length(it: Length) -> Text { it.amount.with_noun(it.unit.singular, it.unit.name) }

// How far a count is from its limit.
pub fn margin(count: Range, most: Int) -> Remark {
  // It's green just when every count in the range is allowed, and red just when none is.
  claim if count.lowest <= count.highest {
    (result.tone is :fine) == (every days in count.lowest..=count.highest { days <= most })
      and (result.tone is :over) == (every days in count.lowest..=count.highest { days > most })
  }

  if count.highest <= most {
    Remark {
      tone: :fine,
      text: "{words.number_range(most - count.highest, most - count.lowest)} to spare",
    }
  } else if count.lowest > most {
    Remark {
      tone: :over,
      text: "{words.number_range(count.lowest - most, count.highest - most)} over",
    }
  } else {
    Remark { tone: :doubt, text: "may be over" }
  }
}

pub fn goal_date(goal: Length, run: Range, day: Int) -> Text? {
  reached = try residence.goal_day(goal, run, day)
  earliest = words.date(reached.earliest)
  when = match reached.latest {
    some(latest) if latest == reached.earliest => "on {earliest}"
    some(latest) => "between {earliest} and {words.date(latest)}"
    none => "on {earliest} at the earliest"
  }

  "If unbroken, it reaches {length(goal)} {when}."
}

// What's done to a limit when a count goes over it.
table Verb | plain: Str | past: Str {
  exceed   | "exceed"   | "exceeded"
  break_it | "break"    | "broken"
}

fn verb_for(limit: Limit) -> Verb {
  if limit.rule is :residence(_) { :break_it } else { :exceed }
}

pub fn remarks(limit: Limit, it: Standing, first_stamp: Int?) -> List<Remark> {
  // The first line is about the past, and a second is about her plans.
  claim result.map(line => line.tone)
    == [tone_of(it.past)] + if it.future is none { [] } else { [tone_of(it.future)] }

  verb = verb_for(limit)
  so_far = match it.past {
    // Nothing bounds the days before her first stamp, so a date there only shows where the search
    // began.
    some(Excess { possible, certain: some(latest) })
      if limit.since is none and first_stamp is some(stamp) and possible < stamp => Remark {
        tone: :over,
        text: "It was first {verb.past} on or before {words.date(latest)}.",
      }
    some(excess) => about(excess, "It was first {verb.past}", "It may have been {verb.past}")
    none if limit.rule is :residence(_) => Remark { tone: :fine, text: "Never {verb.past} so far." }
    none => Remark {
      tone: :fine,
      text: "Never {verb.past} so far. Its peak was {words.day_range(it.peak.lowest, it.peak.highest)}.",
    }
  }

  ahead = it.future else return [so_far]
  [so_far, about(ahead, "Your plans would {verb.plain} it", "Your plans may {verb.plain} it")]
}

// The line that a trip gets for a limit that it may take her over.
pub fn trip_warning(limit: Limit, excess: Excess) -> Remark {
  deed = "{verb_for(limit).plain} “{title(limit)}”"
  about(excess, "It would {deed}", "It may {deed}")
}

pub spec fn tone_of(found: Excess?) -> Tone {
  excess = found else return :fine
  if excess.certain is none { :doubt } else { :over }
}

fn about(excess: Excess, if_certain: Str, if_possible: Str) -> Remark {
  claim result.tone == tone_of(excess)

  earliest = words.date(excess.possible)
  match excess.certain {
    some(day) if day == excess.possible => Remark {
      tone: :over,
      text: "{if_certain} on {earliest}.",
    }
    some(day) => Remark {
      tone: :over,
      text: "{if_certain} between {earliest} and {words.date(day)}.",
    }
    none => Remark { tone: :doubt, text: "{if_possible} on {earliest}, as a stamp is missing." }
  }
}
