// The trip that's being dragged. The dossier only changes when it's let go, as one step to undo.
import ../rules/dossier
import ../rules/plan { Grip, Trip }
import ./session

type Hold { trip: Trip, grip: Grip, pointer: Int, from_x: F64 }

var hold: Hold? = none
var shift = 0

pub live is_holding = @hold is not none
pub live future = dossier.future(session.today)

pub live dragged = @hold.map(held => held.trip.shifted(held.grip, @shift, @future))

// The trips as they'd be if she let go now.
pub live trips = session.current.trips.map(
  trip => if @dragged is some(moved) and moved.id == trip.id { moved } else { trip }
)

pub fn grab(trip: Trip, grip: Grip, event: PointerEvent) {
  if @is_holding or event.button != 0 { return }
  @hold = Hold { trip, grip, pointer: event.id, from_x: event.client_x }
  @shift = 0
}

pub fn move(event: PointerEvent, days_shown: F64) {
  held = @hold else return
  if held.pointer != event.id { return }
  @shift = ((event.client_x - held.from_x) / event.width * days_shown).round().to_int() else return
}

pub fn let_go(event: PointerEvent) {
  if @hold?.pointer != event.id { return }
  moved = copy (@dragged else return)
  cancel()
  session.apply(:put_trip(moved))
}

pub fn cancel() { @hold = none }

// Undo, or another tab, may change the trips in the middle of a drag.
task cancel_if_changed {
  restart on session.current.trips

  cancel()
}
