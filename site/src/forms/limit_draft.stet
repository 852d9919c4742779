import time
import ../rules/countries { Country }
import ../rules/days { Day }
import ../rules/dossier { unsaved }
import ../rules/limits { DayCount, Length, Limit, Period, Rule, Unit }
import ./entries { Mistake }

pub table Kind | label: Str {
  present      | "Days present"
  absent       | "Days absent"
  residence    | "Unbroken residence"
}

pub table PeriodKind | label: Str {
  rolling            | "Any rolling period"
  calendar_year      | "Each calendar year"
  in_total           | "In total"
}

// A limit as it stands in its form. A new one has no numbers, since those have to be the user's.
pub data LimitDraft {
  id: Int = unsaved,
  name: Text = "",
  kind: Kind = :present,
  chosen: List<Country> = [],
  typed: Text = "",  // What's left in Countries, beside those that she has chosen.
  most: Text = "",
  period: PeriodKind = :rolling,
  amount: Text = "",
  unit: Unit = :days,
  since: time.Date? = none,
}

pub fn LimitDraft.of(limit: Limit) -> LimitDraft {
  (kind, (period, length)) = match limit.rule {
    :present(within) => (Kind.present, parts_of(within))
    :absent(within) => (Kind.absent, parts_of(within))
    :residence(goal) => (Kind.residence, (PeriodKind.rolling, goal))
  }

  LimitDraft {
    id: limit.id,
    name: limit.name,
    kind,
    chosen: limit.area,
    most: "{limit.most}",
    period,
    amount: length.map(it => "{it.amount}") else "",
    unit: length?.unit else :days,
    since: limit.since.map(day => days.to_date(day)),
  }
}

fn parts_of(period: Period) -> (PeriodKind, Length?) {
  match period {
    :rolling(length) => (:rolling, length)
    :calendar_year => (:calendar_year, none)
    :in_total => (:in_total, none)
  }
}

// With no first day, these would count all the time before she ever came.
pub fn LimitDraft.needs_first_day(self) -> Bool { @kind is not :present or @period is :in_total }

// A country's whole name counts as chosen.
pub fn LimitDraft.area(self) -> List<Country> {
  if countries.named(@typed) is some(country) and not @chosen.has(country) {
    @chosen + [country]
  } else {
    @chosen
  }
}

pub fn LimitDraft.finish(self) -> Limit {
  if not @typed.is_blank() and countries.named(@typed) is none {
    fail Mistake { advice: "Choose a country from the list, or clear what you typed." }
  }

  area = @area()
  if area.is_empty() { fail Mistake { advice: "Choose a country from the list." } }
  typed = entries.whole_number(@most, "Enter the most days that are allowed, as a whole number.")
  most = DayCount.of(typed)
    else fail Mistake { advice: "The days that are allowed can be from none to a century." }
  Limit { id: @id, name: @name.trim(), area, rule: @rule(), most, since: @first_day() }
}

fn LimitDraft.rule(self) -> Rule {
  if @kind is :residence {
    return :residence(if @amount.is_blank() { none } else { @length() })
  }

  period: Period = match @period {
    :rolling => :rolling(@length())
    :calendar_year => :calendar_year
    :in_total => :in_total
  }

  if @kind is :present { :present(period) } else { :absent(period) }
}

fn LimitDraft.length(self) -> Length {
  amount = entries.whole_number(@amount, "Enter the period’s length, as a whole number.")
  if amount < 1 or amount > @unit.in_a_century {
    fail Mistake { advice: "A period can be from one day to a century." }
  }

  Length { amount, unit: @unit }
}

fn LimitDraft.first_day(self) -> Day? {
  if @since is none and not @needs_first_day() { return none }
  entries.day(@since, "Enter the day to count from.")
}
