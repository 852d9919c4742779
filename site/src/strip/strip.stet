import icons { Icon }
import ../forms/crossing_draft { CrossingDraft }
import ../forms/editor
import ../forms/limit_draft { LimitDraft }
import ../guide { NoCrossings, NoLimits }
import ../rules/days
import ../rules/words
import ../state/figures
import ../state/printing
import ../state/session
import ./base_row { BaseRow }
import ./limit_rows { LimitRows }
import ./stay_rows { StayRows }
import ./track { Track }
import ./trip_rows { TripRows }
import ./viewport

pub view Strip() {
  <section class="strip" aria-label="Timeline">
    <Toolbar/>
    <Axis/>
    if session.current.crossings.is_empty() { <NoCrossings/> }
    <StayRows/>
    if not session.current.is_empty() { <BaseRow/> }
    <TripRows/>
    if session.current.limits.is_empty() { <NoLimits/> } else { <LimitRows/> }
  </section>
}

view Toolbar() {
  <div class="toolbar">
    <button
      class.primary={not session.is_example}
      on.click={editor.open(:crossing(CrossingDraft {}))}
    >
      <Icon name={icons.stamp}/>"Add a crossing"
    </button>
    <button on.click={editor.open(:document(none))}>
      <Icon name={icons.receipt_text}/>"Add a document"
    </button>
    <button on.click={editor.open(:limit(LimitDraft {}))}>
      <Icon name={icons.ruler}/>"Add a limit"
    </button>
    <button on.click={editor.open(:trip(none))}><Icon name={icons.plane}/>"Plan a trip"</button>
    if not figures.doubtful.is_empty() {
      <button class="ghost tone-doubt" on.click={Window.focus("missing")}>
        <Icon name={icons.circle_question_mark}/>
        {figures.doubtful.size.with_noun("missing stamp", "missing stamps")}
      </button>
    }
    <p class="muted wide-only">"Drag to pan. Pinch, or hold Ctrl and scroll, to zoom."</p>
    <div class="row zoom">
      <button class="ghost icon" aria-label="Zoom out" on.click={viewport.zoom(0.5)}>
        <Icon name={icons.zoom_out}/>
      </button>
      <button class="ghost icon" aria-label="Zoom in" on.click={viewport.zoom(2.0)}>
        <Icon name={icons.zoom_in}/>
      </button>
      <button class="ghost" on.click={viewport.show_overview()}>"Whole record"</button>
    </div>
  </div>
}

view Axis() {
  <div class="lane axis">
    <div class="lane-label">
      <DayField/>
      <button class="ghost small" on.click={viewport.pin(session.today)}>"Today"</button>
    </div>
    <Track
      role="slider"
      tabindex="0"
      aria-label="Day on the strip"
      aria-valuemin={figures.calendar.first}
      aria-valuemax={figures.calendar.last}
      aria-valuenow={viewport.day}
      aria-valuetext={words.date(viewport.day)}
      on.keydown={press_key(event)}
    >
      <TickLabels/>
      <span
        class="cursor-date"
        style.left="clamp(3rem, {viewport.shown.middle(viewport.day)}%, 100% - 3rem)"
      >
        if viewport.day == session.today { "Today" } else { {words.date(viewport.day)} }
      </span>
    </Track>
  </div>
}

// The last year's label moves in from the edge to be read whole, and any that's in its way gives
// way.
view TickLabels() {
  live last_year = viewport.ticks.last_where(it => days.to_date(it.day).day_of_year() == 1)?.day

  for tick in viewport.ticks {
    <span
      class="tick"
      class.major={tick.is_major}
      class.last-year={@last_year == tick.day}
      class.gives-way={@last_year is some(day) and tick.day < day}
      style.--at="{viewport.shown.percent(tick.day)}%"
    >
      {tick.label}
    </span>
  }
}

// A date that's half typed, such as one in the year 0002, stays in the field and moves nothing.
view DayField() {
  var typed = some(days.to_date(viewport.pinned_day))
  var resets = 0

  fn show_pinned_day() { @typed = days.to_date(viewport.pinned_day) }

  task follow_pin {
    restart on viewport.pinned_day

    show_pinned_day()
  }

  // Such a date mustn't be printed over another day's counts. A field that she's typing in only
  // takes a new date if its key changes.
  task reset_for_paper {
    run while printing.is_printing

    if @typed?.day_number() != viewport.pinned_day {
      show_pinned_day()
      @resets += 1
    }
  }

  <label class="day-field">
    "Counts on"
    <input
      key={@resets}
      type="date"
      min="{days.to_date(figures.calendar.first)}"
      max="{days.to_date(figures.calendar.last)}"
      value={edit @typed}
      on.input={
        if @typed is some(date) and figures.calendar.has(date.day_number()) {
          viewport.pin(date.day_number())
        }
      }
      on.blur={show_pinned_day()}
    />
  </label>
}

fn press_key(event: KeyEvent) {
  if event.ctrl or event.meta or event.alt { return }
  step = if event.shift { 30 } else { 1 }
  match event.key {
    "ArrowLeft" => viewport.pin(viewport.pinned_day - step)
    "ArrowRight" => viewport.pin(viewport.pinned_day + step)
    "+" | "=" => viewport.zoom(2.0)
    "-" => viewport.zoom(0.5)
    else => return
  }

  event.prevent_default()
}
