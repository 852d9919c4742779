// Everything that the user has entered. It's all that the page saves.
import json { Json }
import ./countries { Country }
import ./crossings { Crossing }
import ./days { Day, Span }
import ./documents { Document }
import ./going_straight { Answer }
import ./limits { Limit }
import ./plan { Trip }
import ./route
import ./stays { Stay }

// How far the page looks ahead, which is five years.
const days_ahead = 1827

// The id of a crossing, a document, a limit or a trip that hasn't been saved yet.
pub const unsaved = 0

pub data Dossier {
  crossings: List<Crossing> = [],
  documents: List<Document> = [],
  answers: List<Answer> = [],
  limits: List<Limit> = [],
  trips: List<Trip> = [],
  base: Country? = none,
  last_id: Int = 0,
}

pub Dossier is Json

pub type Change =
  | put_crossing(Crossing)
  | add_stamp(found: Crossing, lacking: Stay)
  | put_document(Document)
  | put_answer(Answer)
  | take_back(Answer)
  | put_limit(Limit)
  | put_trip(Trip)
  | remove(id: Int)
  | set_base(Country?)
  | replace(Dossier)

pub fn Dossier.apply(edit self, change: Change) {
  // No limit ever appears that the user didn't enter, or bring in a backup.
  claim if change is not :put_limit(_) | :replace(_) {
    every limit in @limits { (old @limits).has(limit) }
  }

  // Entering a limit brings in that one alone, just as she gave it.
  claim if change is :put_limit(entered) {
    @limits.any(it => it == Limit { ..entered, id: it.id })
      and @limits.all(it => (old @limits).has(it) or it == Limit { ..entered, id: it.id })
  }

  // A limit that went missing would let a trip be said to fit. One only goes if she names it.
  claim every limit in old @limits {
    @limits.has(limit) or match change {
      :put_limit(entered) => limit.id
        == if entered.id == unsaved { old @last_id + 1 } else { entered.id }
      :remove(id) => limit.id == id
      :replace(_) => true
      else => false
    }
  }

  claim if change is :add_stamp(_, _) {
    every crossing in old @crossings { @crossings.has(crossing) }
  }

  match change {
    :put_crossing(crossing) => {
      id = @id_for(crossing.id)
      put(edit @crossings, Crossing { ..crossing, id }, it => it.id == id)
    }
    :add_stamp(found, lacking) => {
      id = @id_for(unsaved)
      @crossings = route.with_stamp(@crossings, Crossing { ..found, id }, lacking)
    }
    :put_document(document) => {
      id = @id_for(document.id)
      put(edit @documents, Document { ..document, id }, it => it.id == id)
    }
    :put_answer(answer) => put(edit @answers, answer, it => it == answer)
    :take_back(answer) => {
      counted = route.in_order(@crossings)
      @answers.retain(it => it.as_counted(@crossings, counted) != answer)
    }
    :put_limit(limit) => {
      id = @id_for(limit.id)
      put(edit @limits, Limit { ..limit, id }, it => it.id == id)
    }
    :put_trip(trip) => {
      id = @id_for(trip.id)
      put(edit @trips, Trip { ..trip, id }, it => it.id == id)
    }
    :remove(id) => {
      @crossings.retain(it => it.id != id)
      @documents.retain(it => it.id != id)
      @answers.retain(it => it.entry_id != id and it.exit_id != id)
      @limits.retain(it => it.id != id)
      @trips.retain(it => it.id != id)
    }
    :set_base(base) => @base = base
    :replace(other) => self = other
  }
}

fn Dossier.id_for(edit self, id: Int) -> Int {
  given = if id == unsaved { @last_id + 1 } else { id }
  @last_id = max(@last_id, given)
  given
}

fn put<T>(edit items: List<T>, take item: T, is_replaced: fn(T) -> Bool) {
  if items.find_where(is_replaced) is some(at) { items[at] = item } else { items.push(item) }
}

// Just the crossing, document, limit or trip that has this id.
pub fn Dossier.only(self, id: Int) -> Dossier {
  Dossier {
    crossings: @crossings.filter(it => it.id == id),
    documents: @documents.filter(it => it.id == id),
    limits: @limits.filter(it => it.id == id),
    trips: @trips.filter(it => it.id == id),
  }
}

pub fn Dossier.is_empty(self) -> Bool {
  @crossings.is_empty() and @documents.is_empty() and @limits.is_empty() and @trips.is_empty()
}

// After a flight to the west, the latest stamp can be a day ahead of the device's clock.
pub fn Dossier.today(self, by_the_clock: Day) -> Day {
  claim result >= by_the_clock and every crossing in @crossings { crossing.day <= result }
  claim result == by_the_clock or any crossing in @crossings { crossing.day == result }

  max(by_the_clock, @crossings.map(it => it.day).max() else by_the_clock)
}

// The days that a trip can be put on.
pub fn future(today: Day) -> Span {
  claim every day: Int {
    result.has(day) == (0 <= day - today <= days_ahead and Day.of(day) is not none)
  }

  Span { first: today, last: min(today + days_ahead, days.latest) }
}

// The day of her first stamp, or of a document that counts, if that's earlier.
pub fn Dossier.first_day(self, counted: [Document]) -> Day? {
  (@crossings.map(it => it.day) + counted.map(it => it.first)).min()
}

// The days that the page counts and can show. `counted` has the documents that aren't set aside.
pub fn Dossier.calendar(self, today: Day, counted: [Document]) -> Span {
  claim result.has(today - 365) and result.has(today + 5 * 365 + 2)
  claim future(today).last <= result.last
  claim every crossing in @crossings { result.first < crossing.day }
  claim every document in counted { result.first < document.first }
  claim every limit in @limits { result.first <= (limit.since else today) }
  claim every trip in @trips { trip.last <= result.last }

  var calendar = Span { first: today - 365, last: today + days_ahead }
  if @first_day(counted) is some(day) { calendar.first = min(calendar.first, day - 31) }
  for limit in @limits {
    calendar.first = min(calendar.first, limit.since else continue)
  }

  if @year_before_first_exit(counted) is some(year) {
    calendar.first = min(calendar.first, year.last)
  }

  for trip in @trips { calendar.last = max(calendar.last, trip.last) }
  calendar
}

// If her first stamp is an exit, she may have been there for all of the year before. A limit that
// starts again each year only shows that on the year's last day. An earlier document can only be
// from the stay that the exit ends, so then it's the year before that.
fn Dossier.year_before_first_exit(self, counted: [Document]) -> Span? {
  first_stamp = try @crossings.map(it => it.day).min()
  first_day = try @first_day(counted)
  left = @crossings.filter(it => it.day == first_stamp).filter_map(it => it.left)
  is_counted = @limits.any(
    limit => limit.rule is :present(:calendar_year)
      and limit.since is none
      and left.any(country => limit.area.has(country))
  )
  if is_counted { days.whole_year(days.to_date(first_day).year - 1) } else { none }
}
