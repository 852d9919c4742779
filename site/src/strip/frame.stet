// Which days the strip shows, and where each of them is drawn. Day n runs from n to n + 1.
import ../rules/days { Span }
import ../rules/words

const fewest_days_shown = 14.0

pub data Frame { start: F64, length: F64 }

pub fn Frame.showing(span: Span) -> Frame {
  Frame { start: F64(span.first), length: F64(span.size()) }
}

// How far across the strip a day begins, from 0 to 100.
pub fn Frame.percent(self, day: Int) -> F64 { (F64(day) - @start) / @length * 100.0 }

pub fn Frame.middle(self, day: Int) -> F64 { @percent(day) + 50.0 / @length }

pub fn Frame.width(self, span: Span) -> F64 { F64(span.size()) / @length * 100.0 }

// The days that are at least partly in view.
pub fn Frame.span(self) -> Span {
  Span { first: whole(@start.floor()), last: whole((@start + @length).ceil()) - 1 }
}

// The day that's drawn at `share` of the width, from 0 to 1.
pub fn Frame.day_at(self, share: F64) -> Int { whole((@start + share * @length).floor()) }

// Follows a gesture that has moved by `shift` to `anchor`, which are shares of the width, and has
// grown about that point by `scale`. The frame never leaves the calendar.
pub fn Frame.follow(self, anchor: F64, shift: F64, scale: F64, calendar: Span) -> Frame {
  length = (@length / scale).clamp(fewest_days_shown, F64(calendar.size()))
  held = @start + (anchor - shift) * @length
  Frame { start: held - anchor * length, length }.inside(calendar)
}

pub fn Frame.inside(self, calendar: Span) -> Frame {
  length = min(@length, F64(calendar.size()))
  Frame { start: max(min(@start, F64(calendar.last + 1) - length), F64(calendar.first)), length }
}

// The same frame if all of these days are in view, and otherwise one that has them in its middle.
pub fn Frame.revealing(self, span: Span) -> Frame {
  if @span().has(span.first) and @span().has(span.last) { return self }
  length = max(@length, F64(span.size()) * 1.5)
  Frame { start: (F64(span.first + span.last + 1) - length) / 2.0, length }
}

fn whole(number: F64) -> Int {
  number.to_int() else panic("a frame stays within the calendar")
}

pub data Tick { key day: Int, label: Text, is_major: Bool }

// The marks along the axis, which are years, months or days, as the room allows.
pub fn Frame.ticks(self) -> List<Tick> {
  var found = List<Tick>()
  for day in @span().first..=@span().last {
    if tick_on(day, @length) is some(tick) and F64(day) >= @start { found.push(tick) }
  }

  found
}

fn tick_on(day: Int, days_shown: F64) -> Tick? {
  date = days.to_date(day)
  month = words.month_names[date.month - 1]
  if date.day > 1 {
    is_marked = days_shown <= 20.0 or (days_shown <= 90.0 and date.day is 8 | 15 | 22)
    return if is_marked { Tick { day, label: "{date.day} {month}", is_major: false } } else { none }
  }

  if (date.year * 12 + date.month - 1) % months_between_ticks(whole(days_shown.round())) != 0 {
    return none
  }

  if date.month == 1 { return Tick { day, label: "{date.year}", is_major: true } }
  Tick { day, label: month, is_major: days_shown <= 250.0 }
}

table months_between_ticks(days_shown: Int) -> Int {
  0..=500       => 1
  501..=1400    => 3
  1401..=2400   => 6
  2401..=3600   => 12
  3601..=7200   => 24
  7201..=18_000 => 60
  else          => 240
}
