// What part of the calendar is in view.
import ../rules/days { Span }
import ../state/figures
import ../state/session
import ./frame { Frame }

// The whole record, and enough of the future to move a trip about in.
live overview = {
  last_planned = session.current.trips.map(it => it.last).max() else session.today
  Span { ..figures.calendar, last: max(session.today + 365, last_planned + 90) }.overlap(
    figures.calendar
  )
}

pub live shown = Frame.showing(@overview)
pub live ticks = @shown.ticks()
