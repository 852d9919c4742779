// What part of the calendar is in view, and which day the counts are shown for.
import extra/gestures
import ../rules/days { Span }
import ../state/dragging
import ../state/figures
import ../state/printing
import ../state/session
import ./frame { Frame }

var chosen_frame: Frame? = none
var chosen_day: Int? = none
var hovered_day: Int? = none
var pointers = gestures.Pointers.new()

// The whole record, and enough of the future to move a trip about in.
live overview = {
  last_planned = session.current.trips.map(it => it.last).max() else session.today
  Span { ..figures.calendar, last: max(session.today + 365, last_planned + 90) }.overlap(
    figures.calendar
  )
}

pub live shown = (@chosen_frame else Frame.showing(@overview)).inside(figures.calendar)
pub live ticks = @shown.ticks()

pub live pinned_day = in_calendar(@chosen_day else session.today)

// While a trip is dragged, the counts are those of its last day. On paper they're always those of
// the day under Counts on.
pub live day = if printing.is_printing {
  @pinned_day
} else {
  in_calendar(dragging.dragged.map(it => Int(it.last)) else @hovered_day else @pinned_day)
}

task start_over_with_dossier {
  restart on session.is_example

  (@chosen_frame, @chosen_day) = (none, none)
}

fn in_calendar(wanted: Int) -> Int { wanted.clamp(figures.calendar.first, figures.calendar.last) }

pub fn follow(motion: gestures.Motion, width: F64) {
  if width <= 0.0 { return }
  @chosen_frame = @shown.follow(motion.x / width, motion.dx / width, motion.scale, figures.calendar)
}

// The buttons zoom about the pinned day, if that's in view.
pub fn zoom(scale: F64) {
  anchor = if @shown.span().has(@pinned_day) { @shown.middle(@pinned_day) / 100.0 } else { 0.5 }
  @chosen_frame = @shown.follow(anchor, 0.0, scale, figures.calendar)
}

pub fn show_overview() { @chosen_frame = none }

pub fn bring_into_view(span: Span) {
  wanted = @shown.revealing(span)
  if wanted != @shown { @chosen_frame = wanted }
}

pub fn pin(wanted: Int) {
  @chosen_day = if wanted == session.today { none } else { in_calendar(wanted) }
  @hovered_day = none
  bring_into_view(Span { first: @pinned_day, last: @pinned_day })
}

pub fn stop_hovering() { @hovered_day = none }

pub fn press(event: PointerEvent) { @pointers.press(on_one_track(event)) }

pub fn move(event: PointerEvent) {
  if @pointers.move(on_one_track(event)) is some(motion) {
    follow(motion, event.width)
  } else if not event.touch {
    @hovered_day = day_under(event)
  }
}

pub fn lift(event: PointerEvent) {
  if @pointers.lift(on_one_track(event)) and day_under(event) is some(tapped) { pin(tapped) }
}

pub fn cancel(event: PointerEvent) { @pointers.cancel(event) }

// The two fingers of a pinch may be on different tracks, each of which measures from its own top.
fn on_one_track(event: PointerEvent) -> PointerEvent { PointerEvent { ..event, y: event.client_y } }

fn day_under(event: PointerEvent) -> Int? {
  if event.width > 0.0 { @shown.day_at(event.x / event.width) } else { none }
}
