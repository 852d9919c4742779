// The dossier that's open. Until the user starts her own, that's the example, which isn't saved.
// The two are kept apart, so the example's limits never come to apply to her.
import locale
import storage
import extra/undo { History }
import ../rules/days { Day }
import ../rules/dossier { Change, Dossier }
import ../rules/example

var clock_day = read_clock()
var sample = example.as_of(read_clock())
var wants_example: Bool? = none
var history = History<Dossier>.new()

live saved = storage.slot("dossier", Dossier {}, area: :unsent, on.outside_change: @history.clear())

pub live is_example = @wants_example else (@saved.found is none)
pub live is_unreadable = @saved.is_unreadable
pub live has_failed_to_save = @saved.has_failed
pub live current: Dossier = if @is_example { @sample } else { @saved.value }
pub live has_own_entries = not @saved.value.is_empty()
pub live today = @current.today(@clock_day)
pub live can_undo = @history.can_undo()
pub live can_redo = @history.can_redo()

pub fn show_example(is_wanted: Bool) {
  if is_wanted != @is_example { @history.clear() }
  @wants_example = is_wanted
}

pub fn apply(change: Change) {
  before = copy @current
  if @is_example { @sample.apply(change) } else { @saved.change(it => it.apply(change)) }
  if @current != before { @history.record(before) }
}

pub fn step_back() {
  var restored = copy @current
  if @history.undo(edit restored) { put_back(restored) }
}

pub fn step_forward() {
  var restored = copy @current
  if @history.redo(edit restored) { put_back(restored) }
}

fn put_back(restored: Dossier) {
  if @is_example { @sample = restored } else { @saved.set(restored) }
}

fn read_clock() -> Day {
  date = locale.local_date(Clock.now()) else panic("the device has no time zone")
  days.from_date(date) else panic("the device's clock is centuries out")
}

task follow_clock {
  loop {
    await sleep(1m)
    @clock_day = read_clock()
  }
}
