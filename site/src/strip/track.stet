// The part of a row that runs along the calendar. Every row's track shows the same days.
import ../rules/days { Span }
import ../state/figures
import ../state/session
import ./viewport

pub view Track(children: view(), ...div) {
  <div class="track" ...>
    <Block class="future" span={Span { first: session.today + 1, last: figures.calendar.last }}/>
    for tick in viewport.ticks {
      <div
        class="gridline"
        class.major={tick.is_major}
        style.left="{viewport.shown.percent(tick.day)}%"
      ></div>
    }
    children()
  </div>
}

// A box over some days of a track, cut to those that are in view.
pub view Block(span: Span, children: view(), ...div) {
  live seen = span.overlap(viewport.shown.span())

  if @seen.size() > 0 {
    <div
      class="block"
      style.left="{viewport.shown.percent(@seen.first)}%"
      style.width="{viewport.shown.width(@seen)}%"
      ...
    >
      children()
    </div>
  }
}
