// The part of a row that runs along the calendar. Every row's track shows the same days.
import extra/gestures
import ../rules/days { Span }
import ../state/dragging
import ../state/figures
import ../state/session
import ./viewport

pub view Track(children: view(), ...div) {
  <div
    class="track"
    on.pointerdown={if event.button == 0 and not dragging.is_holding { viewport.press(event) }}
    on.pointermove={move_pointer(event)}
    on.pointerup={
      dragging.let_go(event)
      viewport.lift(event)
    }
    on.pointercancel={
      dragging.cancel()
      viewport.cancel(event)
    }
    on.pointerleave={viewport.stop_hovering()}
    on.wheel={turn_wheel(event)}
    ...
  >
    <Block class="future" span={Span { first: session.today + 1, last: figures.calendar.last }}/>
    for tick in viewport.ticks {
      <div
        class="gridline"
        class.major={tick.is_major}
        style.left="{viewport.shown.percent(tick.day)}%"
      ></div>
    }
    children()
    <div class="cursor" style.left="{viewport.shown.middle(viewport.day)}%"></div>
  </div>
}

fn move_pointer(event: PointerEvent) {
  if dragging.is_holding {
    dragging.move(event, viewport.shown.length)
  } else {
    viewport.move(event)
  }
}

// A plain turn of the wheel is left to scroll the page.
fn turn_wheel(event: PointerEvent) {
  motion = gestures.wheel(event)
  if motion.scale == 1.0 and motion.dx.abs() <= motion.dy.abs() { return }
  event.prevent_default()
  viewport.follow(motion, event.width)
}

// A box over some days of a track, cut to those that are in view.
pub view Block(span: Span, children: view(), ...div) {
  live seen = span.overlap(viewport.shown.span())

  if @seen.size() > 0 {
    <div
      class="block"
      style.left="{viewport.shown.percent(@seen.first)}%"
      style.width="{viewport.shown.width(@seen)}%"
      ...
    >
      children()
    </div>
  }
}
