import random
import ./dossier { Dossier, unsaved }
import ./helpers { stamps }
import ./repeats { by_day }
import ./stays

fn order_of(lines: [Str]) -> List<Int> { in_order(stamps(lines)).map(it => it.id) }

expect order_of([]).is_empty()

test "stamps can be entered in any order" {
  expect order_of(["2024-05-01 IT>AR", "2023-01-01 >IT", "2024-06-01 AR>"]) == [1, 0, 2]
}

test "a day trip is read as out and back, whichever was entered first" {
  expect order_of(["2024-01-01 >IT", "2024-02-01 CH>IT", "2024-02-01 IT>CH"]) == [0, 2, 1]
  expect order_of(["2024-02-01 UY>", "2024-02-01 >UY"]) == [1, 0]
}

test "a much later stamp can settle the order of the first day" {
  lines = [
    "2024-01-01 CH>IT", "2024-01-01 IT>CH", "2024-02-01 CH>IT", "2024-02-01 IT>CH",
    "2024-03-01 IT>",
  ]
  expect order_of(lines) == [1, 0, 3, 2, 4]
}

test "a tie keeps the order of entry" {
  expect order_of(["2024-01-01 CH>IT", "2024-01-01 IT>CH"]) == [0, 1]
}

test "a crossing that's recorded twice counts once" {
  expect order_of(["2024-01-01 >IT", "2024-01-01 >IT", "2024-01-09 IT>"]) == [0, 2]
  expect order_of(["2024-01-01 >IT", "2024-01-01 AR>IT", "2024-01-09 IT>"]) == [1, 2]
}

test "a day's stamps that are all entered again count once" {
  (first, second) = each(("AR>", ">IT"), ("AR>BR", "BR>IT"))
  lines = [first, second, first, second].map(it => "2024-01-01 {it}")
  expect order_of(lines.map(line => line[..])) == [0, 1]
}

test "a border that's really crossed twice in a day isn't taken for a repeat" {
  lines = [
    "2024-01-01 >IT", "2024-02-01 IT>CH", "2024-02-01 IT>CH", "2024-02-01 CH>IT", "2024-03-01 CH>",
  ]
  expect order_of(lines) == [0, 1, 3, 2, 4]
  expect order_of(lines[..4]) == [0, 1, 3, 2]
}

test "a day with too many crossings to reorder keeps them as entered" {
  lines = List.filled_by(20, i => if i % 2 == 0 { "2024-02-01 IT>CH" } else { "2024-02-01 CH>IT" })
  expect order_of(lines.map(line => line[..])) == List.filled_by(20, i => i)
}

test "a fully stamped journey is put together again after a shuffle" (
  hops: List<(Bool, Bool)>,
  seed: u64,
) {
  places: List<Text> = ["AR", "IT", "CH"]
  var journey: List<Crossing> = [Crossing { id: 0, day: 0, entered: "AR" }]
  var place = 0, day = 0
  for i, (goes_east, is_next_day) in hops {
    if is_next_day or i % 4 == 0 { day += 1 }
    next = (place + if goes_east { 1 } else { 2 }) % 3
    journey.push(Crossing { id: i + 1, day, left: places[place], entered: places[next] })
    place = next
  }

  var shuffled = copy journey, rng = random.new(seed)
  rng.shuffle(edit shuffled)
  found = in_order(shuffled)
  expect count_missing(none, found) == 0
  expect nights(found) == nights(journey)
}

fn nights(route: [Crossing]) -> List<Country?> { by_day(route).map(it => it.last()?.entered) }

test "a day trip at the end of the record isn't used to close an earlier stay" {
  expect order_of(["2024-01-01 >UY", "2024-02-01 >UY", "2024-02-01 UY>"]) == [0, 1, 2]
}

test "a second exit on one day doesn't hide a missing entry" {
  expect order_of(["2024-02-01 UY>", "2024-02-01 >UY", "2024-02-01 UY>"]) == [0, 1, 2]
}

type Pause = Int where 0 <= it <= 2

test "whichever stamp is lost, the true days are between the fewest and the most" (
  visits: List<(Bool, Pause, Pause)>,
  pick: u8,
) {
  var journey = List<Crossing>(), truth = Set<(Text, Int)>(), day = 0
  for (is_italy, before, length) in visits {
    country: Text = if is_italy { "IT" } else { "AR" }
    day += before
    journey.push(Crossing { id: journey.size, day, entered: country })
    for there in day..=day + length { truth.add((country, there)) }
    day += length
    journey.push(Crossing { id: journey.size, day, left: country })
  }

  if journey.is_empty() { return }
  lost = Int(pick) % journey.size
  found = stays.along(in_order(journey.filter(it => it.id != lost)), day + 3)
  for stay in found {
    for there in stay.sure.first..=stay.sure.last { expect truth.has((stay.country, there)) }
  }

  for (country, there) in truth {
    expect found.any(stay => stay.country == country and stay.possible.has(there))
  }
}

// Crossing n has stamps 2n and 2n + 1, which are its exit and its entry.
fn passport_of(journey: [Crossing], is_lost: fn(Int) -> Bool) -> List<Crossing> {
  journey
    .map(it => Crossing {
      ..it,
      left: if is_lost(2 * it.id) { none } else { it.left },
      entered: if is_lost(2 * it.id + 1) { none } else { it.entered },
    })
    .filter(it => it.left != it.entered)
}

fn has_the_truth(passport: [Crossing], journey: [Crossing]) -> Bool {
  found = stays.along(in_order(passport), 9)
  for country in ["AR", "IT", "CH"] {
    for day in 0..=9 {
      was_there =
        journey.any(it => it.entered == country and it.day <= day <= journey[it.id + 1].day)
      is_sure = found.any(it => it.country == country and it.sure.has(day))
      is_possible = found.any(it => it.country == country and it.possible.has(day))
      if (is_sure and not was_there) or (was_there and not is_possible) { return false }
    }
  }

  true
}

test "any journey with a busy day is in range if it loses one stamp, every exit or every entry" {
  places: List<Country?> = [none, "AR", "IT", "CH"]
  var journey = List<Crossing>(), place = 0, turns = each(0..243)
  for id, day in [1, 3, 3, 3, 5] {
    next = (place + 1 + turns % 3) % 4
    journey.push(Crossing { id, day, left: places[place], entered: places[next] })
    (place, turns) = (next, turns / 3)
  }

  journey.push(Crossing { id: 5, day: 7, left: places[place] })
  for lost in 0..12 {
    expect has_the_truth(passport_of(journey, it => it == lost), journey)
  }

  for kind in 0..2 {
    expect has_the_truth(passport_of(journey, it => it % 2 == kind), journey)
  }
}

test "of two day trips, the one that she's still back from is read as the later" {
  var day = stamps([
    "2024-01-01 >IT", "2024-02-01 IT>FR", "2024-02-01 FR>IT", "2024-02-01 IT>CH",
    "2024-02-01 CH>IT",
  ])
  day[2].is_still_there = true
  expect in_order(day).map(it => it.id) == [0, 3, 4, 1, 2]
}

test "a tie on one day keeps the order of entry, even if another day is put right" {
  lines = ["2024-01-01 CH>IT", "2024-01-01 IT>CH", "2024-02-01 UY>", "2024-02-01 >UY"]
  expect order_of(lines) == [0, 1, 3, 2]
}

test "six crossings on a day are put in order, and seven aren't" {
  lines = [
    "2024-02-01 PY>", "2024-02-01 BR>PY", "2024-02-01 UY>BR", "2024-02-01 AR>UY",
    "2024-02-01 CL>AR", "2024-02-01 >CL",
  ]
  expect order_of(lines) == [5, 4, 3, 2, 1, 0]
  expect order_of(lines + ["2024-02-01 >BO"]) == [0, 1, 2, 3, 4, 5, 6]
}

type Place = Int where 0 <= it <= 2
type Hop = (Place, Place, Bool)
type Hops = List<Hop> where it.size <= 3
type BusyDays = List<Hops> where it.size <= 4

fn record_of(busy: BusyDays) -> List<Crossing> {
  places: List<Country?> = [none, "IT", "CH"]
  var entered = List<Crossing>()
  for day, hops in busy {
    for (from, to, is_still_there) in hops {
      if from == to { continue }
      entered.push(Crossing {
        id: entered.size,
        day,
        left: places[from],
        entered: places[to],
        is_still_there,
      })
    }
  }

  entered
}

// The proof only speaks of the whole record as entered, and this is the same rule for each day.
test "a day only departs from the order of entry if that leaves fewer stamps missing" (
  busy: BusyDays,
) {
  found = in_order(record_of(busy))
  for day in 0..busy.size {
    put_back = found.sorted_by(it => (it.day, if it.day == day { it.id } else { 0 }))
    expect put_back == found or listed_as_missing(put_back) > listed_as_missing(found)
  }
}

// The route, once the stamp that a stay lacks has been found on this day.
fn after_finding(crossings: [Crossing], stay: Stay, day: Int) -> List<Crossing> {
  var stamp = Crossing { id: unsaved, day }
  if stay.evidence is :no_entry { stamp.entered = stay.country } else { stamp.left = stay.country }
  var record = Dossier { crossings, last_id: crossings.size }
  record.apply(:add_stamp(stamp, stay))
  in_order(record.crossings)
}

test "a stamp that's added to a stay completes it, on any day that it could be from" (
  busy: BusyDays,
) {
  crossings = record_of(busy)
  before = in_order(crossings)
  ignored = crossings.map(it => it.id).filter(id => not before.any(it => it.id == id))
  for stay in stays.along(before, 5).filter(it => it.lacks_stamp()) {
    for day in max(stay.possible.first, -1)..=stay.possible.last {
      after = after_finding(crossings, stay, day)
      is_completed = stays.along(after, 5).any(
        it => it.country == stay.country
          and it.evidence is :both_stamps
          and it.sure.first == min(day, stay.sure.first)
          and it.sure.last == max(day, stay.sure.last)
      )

      // The next test has the exception.
      expect is_completed or after.any(it => ignored.has(it.id))
    }
  }
}

test "an added stamp that makes a second record count may be paired with that one" {
  crossings = stamps([
    "1970-01-01 IT>", "1970-01-01 CH>IT", "1970-01-01 CH>IT", "1970-01-02 CH>", "1970-01-02 IT>",
  ])
  stay = stays.along(in_order(crossings), 5).first_where(it => it.crossing_id == 3)
    else panic("that exit has no entry")
  expect after_finding(crossings, stay, 0).map(it => it.id) == [1, 0, 6, 2, 4, 3]
}

fn listed_as_missing(route: [Crossing]) -> Int {
  stays.along(route, 9).count(it => it.lacks_stamp())
}

// These are the cases that lost_stamps.stet has to leave out, since the stamps also fit a simpler
// story.
test "two lost stamps go unseen if another order of a day's crossings explains them" {
  lines = ["2024-01-01 >IT", "2024-02-01 >IT", "2024-02-01 IT>", "2024-03-01 IT>"]
  expect order_of(lines) == [0, 2, 1, 3]
  expect stays.along(in_order(stamps(lines)), helpers.on("2024-12-31"))
    .all(it => not it.lacks_stamp())
}

test "a second record on a day that she crossed back is believed, and shows as a missing stamp" {
  lines = [
    "2024-01-01 >IT", "2024-02-01 IT>CH", "2024-02-01 CH>IT", "2024-02-01 IT>CH", "2024-03-01 IT>",
  ]
  found = stays.along(in_order(stamps(lines)), helpers.on("2024-12-31"))
  expect found.filter(it => it.lacks_stamp()).map(it => "{it.country} {it.evidence.name}")
    == ["CH no_exit", "IT no_entry"]
}
