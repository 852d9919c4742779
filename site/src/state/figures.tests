// The proofs stop at the rules' functions. This checks what the page feeds them and shows of their
// answers, against a slow model that counts one day at a time and shares no rule with them.
import test_tabs { css }
import ../pages { limit_lines, offered_start, open_with, readings, trip_lines }
import ../rules/days { Span }
import ../rules/helpers { on, rolling }
import ../rules/limits { Limit, Rule }
import ../rules/words

with test_tabs

// The model's days are counted from today. Nothing changes in it after `horizon`.
const today = on("2027-03-01")
const horizon = 60

type Short = Int where 0 <= it <= 5
type Gap = Int where 0 <= it <= 8
type Near = Int where -12 <= it <= 12
type Kind = present | absent | residence

data Visit { is_italy: Bool, first: Int, last: Int }
data Cap { kind: Kind, extra_days: Short, most: Short, since: Near }
data Life { stays: List<Visit>, trips: List<Visit>, lives_in_italy: Bool }

fn Visit.country(self) -> Text {
  if @is_italy { "IT" } else { "AR" }
}

fn Visit.place(self) -> Text {
  if @is_italy { "Italy" } else { "Argentina" }
}

fn Visit.starting(self, first: Int) -> Visit {
  Visit { ..self, first, last: first + @last - @first }
}

fn Visit.is_in_italy(self, day: Int) -> Bool { @is_italy and @first <= day <= @last }

fn Life.is_in_italy(self, day: Int) -> Bool {
  @stays.any(it => it.is_in_italy(day)) or @plans_italy(day)
}

fn Life.plans_italy(self, day: Int) -> Bool {
  is_home_for_a_night =
    [day - 1, day].any(night => not @trips.any(it => it.first <= night < it.last))
  (day >= 0 and @trips.any(it => it.is_in_italy(day)))
    or (day > 0 and @lives_in_italy and is_home_for_a_night)
}

fn Life.with_trip(self, trip: Visit) -> Life { Life { ..self, trips: @trips + [trip] } }

fn Life.first_unrecorded(self, trip: Visit) -> Int? {
  there = @stays.filter(it => it.is_italy == trip.is_italy)
  from_to(trip.first, min(trip.last, -1))
    .first_where(day => not there.any(it => it.first <= day <= it.last))
}

// The lines about the short stops that a trip would have.
fn Life.stops(self, trip: Visit, subject: Str) -> List<Text> {
  if trip.is_italy or not @lives_in_italy { return [] }
  life = @with_trip(trip)
  var lines = List<Text>(), run = List<Int>()
  for day in 0..=horizon {
    if life.plans_italy(day) {
      run.push(day)
      continue
    }

    if run.size <= 7 and (run.has(trip.first) or run.has(trip.last)) {
      is_there_already = run[0] <= 1 and @stays.any(it => it.is_in_italy(0))
      dates = words.dates(Span { first: today + run[0], last: today + day - 1 })
      if not is_there_already { lines.push("{subject} has you in Italy, {dates}.") }
    }

    run.clear()
  }

  lines
}

fn Cap.window(self) -> Int {
  @most + 1 + if @kind is :residence { 0 } else { @extra_days }
}

fn Cap.counts(self, life: Life, day: Int) -> Bool { life.is_in_italy(day) == (@kind is :present) }

fn Cap.count(self, life: Life, day: Int) -> Int {
  from_to(max(day + 1 - @window(), @since), day).count(it => @counts(life, it))
}

fn Cap.unbroken(self, life: Life, last: Int) -> Int {
  var began: Int? = none, away = 0
  for day in @since..=last {
    away = if life.is_in_italy(day) { 0 } else { away + 1 }
    if away == 0 and began is none { began = day }
    if away > @most { began = none }
  }

  began.map(day => last + 1 - day) else 0
}

// An absence only breaks residence if she was there before it, on or after Count from.
fn Cap.is_over(self, life: Life, day: Int) -> Bool {
  @count(life, day) > @most
    and (@kind is not :residence or from_to(@since, day).any(it => life.is_in_italy(it)))
}

fn Cap.first_over(self, life: Life, first: Int, last: Int) -> Int? {
  from_to(first, last).first_where(day => @is_over(life, day))
}

fn Cap.first_exceeded_by(self, trip: Visit, without: Life) -> Int? {
  life = without.with_trip(trip)
  from_to(max(trip.first, 0), horizon).first_where(day => {
    has_share =
      (day <= trip.last and @counts(life, day)) or @count(life, day) > @count(without, day)
    @is_over(life, day) and has_share
  })
}

fn Cap.remarks(self, life: Life) -> List<Text> {
  (done, verb) = if @kind is :residence { ("broken", "break") } else { ("exceeded", "exceed") }
  peak = from_to(-horizon, 0).map(day => @count(life, day)).max() else 0
  so_far: Text = match @first_over(life, -horizon, 0) {
    some(day) => "It was first {done} on {date(day)}."
    none if @kind is :residence => "Never broken so far."
    none => "Never exceeded so far. Its peak was {peak.with_noun("day", "days")}."
  }

  ahead = @first_over(life, 1, horizon) else return [so_far]
  [so_far, "Your plans would {verb} it on {date(ahead)}."]
}

fn Cap.as_limit(self, name: Text) -> Limit {
  rule: Rule = match @kind {
    :present => :present(rolling(@window(), :days))
    :absent => :absent(rolling(@window(), :days))
    :residence => :residence(none)
  }

  Limit { id: 0, name, area: ["IT"], rule, most: @most, since: today + @since }
}

fn verdict_on(trip: Visit, without: Life, named: [(Text, Cap)]) -> List<Text> {
  if trip.last < 0 {
    return ["Its days before today don’t count until you enter its crossings."]
  }

  var unrecorded = List<Text>()
  for at, it in [trip, without.trips[0]] {
    day = without.first_unrecorded(it) else continue
    remedy = if at == 0 { "change its dates" } else { "change or delete that trip" }
    unrecorded.push(
      "Your crossings don’t have you in {it.place()} on {date(day)}. Enter them, or {remedy}."
    )
  }

  var warnings = List<(Int, Text)>()
  for (name, cap) in named {
    day = cap.first_exceeded_by(trip, without) else continue
    verb = if cap.kind is :residence { "break" } else { "exceed" }
    warnings.push((day, "It would {verb} “{name}” on {date(day)}."))
  }

  if unrecorded.is_empty() and warnings.is_empty() {
    fine: List<Text> = ["This trip fits your limits."]
    return fine + without.stops(trip, "This")
  }

  unrecorded + warnings.sorted_by(it => it.0).map(it => it.1)
}

fn from_to(first: Int, last: Int) -> List<Int> {
  List.filled_by(max(last + 1 - first, 0), i => first + i)
}

fn date(day: Int) -> Text { words.date(today + day) }

// Each is whether it's to Italy, the days between it and the one next to it, and its nights.
type Leg = (Bool, Gap, Short)
type Legs = List<Leg> where 1 <= it.size <= 3

test "the page's counts, standings and verdict are those of a day-by-day model" (
  past: Legs,
  planned: (Leg, Leg),
  days_gone: Short,
  is_other_sooner: Bool,
  caps: (Cap, Cap),
  lives_in_italy: Bool,
  chosen_day: Near,
) {
  set_time_limit(120s)

  // She enters her latest stamp first, so each day's are in the wrong order.
  var stayed = List<Visit>(), stamps = List<Text>(), reached = 0
  for (is_italy, gap, nights) in past {
    stay = Visit { is_italy, first: reached - gap - nights, last: reached - gap }
    stamps.push("{days.to_date(today + stay.last)} {stay.country()}>")
    stamps.push("{days.to_date(today + stay.first)} >{stay.country()}")
    stayed.push(stay)
    reached = stay.first
  }

  // The trip that's checked is the newer. Either may be the sooner, and may have begun or ended.
  begins = planned.0.1 - days_gone
  sooner = Visit { is_italy: planned.0.0, first: begins, last: begins + planned.0.2 }
  start = sooner.last + planned.1.1
  later = Visit { is_italy: planned.1.0, first: start, last: start + planned.1.2 }
  (trip, other) = if is_other_sooner { (later, sooner) } else { (sooner, later) }
  without = Life { stays: stayed, trips: [other], lives_in_italy }
  life = without.with_trip(trip)
  named: List<(Text, Cap)> = [("One", caps.0), ("Two", caps.1)]

  tab = open_with(
    stamps.map(line => line[..]),
    named.map(((name, cap)) => cap.as_limit(name)),
    life.trips.map(it => Trip {
      id: 0,
      country: it.country(),
      first: today + it.first,
      last: today + it.last,
    }),
  )
  if lives_in_italy { tab.type("Between trips", "Italy") }
  tab.type("Counts on", "{days.to_date(today + chosen_day)}")

  expect readings(tab) == named.map(((_, cap)) => {
    "{if cap.kind is :residence { cap.unbroken(life, chosen_day) } else { cap.count(life, chosen_day) }}"
  })

  expect limit_lines(tab) == caps.0.remarks(life) + caps.1.remarks(life)

  earliest = from_to(0, 40).first_where(first => {
    moved = trip.starting(first)
    without.first_unrecorded(other) is none
      and (moved.last <= other.first or other.last <= moved.first)
      and named.all(((_, cap)) => cap.first_exceeded_by(moved, without) is none)
  })

  expect offered_start(tab) == (earliest.map(day => date(day)) else "")

  var lines = verdict_on(trip, without, named)
  if earliest is some(day) and day != trip.first {
    lines += without.stops(trip.starting(day), "That start")
  }

  expect trip_lines(tab) == lines
}
