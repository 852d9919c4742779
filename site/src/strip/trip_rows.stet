import ../common_views { CountryName, EditButton, RemarkLine }
import ../forms/editor
import ../rules/countries
import ../rules/days
import ../rules/itinerary { Itinerary }
import ../rules/meter { Meter }
import ../rules/plan { Grip, Trip }
import ../rules/remarks { Remark }
import ../rules/verdict
import ../rules/words
import ../state/dragging
import ../state/figures
import ../state/session
import ./track { Block, Track }
import ./viewport

var chosen_id: Int? = none

// The trip whose verdict is shown, which is the newest unless she has chosen another.
live selected_id = (session.current.trips.first_where(it => it.id == @chosen_id)
  else session.current.trips.last())?.id

pub fn select(id: Int) { @chosen_id = id }

fn show(trip: Trip) {
  select(trip.id)
  viewport.bring_into_view(trip.span())
}

pub view TripRows() {
  for trip in dragging.trips {
    <TripRow trip={trip} is_selected={trip.id == @selected_id}/>
  }
}

view TripRow(trip: Trip, is_selected: Bool) {
  // The other trips and their meters don't depend on this trip's dates, so they last through a
  // drag.
  live id = trip.id
  live others = if is_selected { dragging.trips.filter(it => it.id != @id) } else { [] }
  live without = figures.itinerary_with(@others)
  live meters = if is_selected { figures.meters_on(@without) } else { [] }
  live found = verdict.of(@meters, trip, @without)

  <div class="lane trip-lane ink-{figures.ink(trip.country)}" class.selected={is_selected}>
    <div class="lane-label">
      <button class="plain" aria-pressed={is_selected} on.click={show(trip)}>
        "Trip to " <CountryName country={trip.country}/>
        <small class="muted trip-dates">
          "{words.dates(trip.span())} · {words.day_count(trip.span().size())}"
        </small>
      </button>
      <EditButton
        what="the trip to {countries.name(trip.country)}"
        on.click={editor.open(:trip(trip))}
      />
    </div>
    <Track>
      <TripBar trip={trip}/>
      if @found.objections.first() is some(first) {
        <div
          class="first-excess"
          style.left="{viewport.shown.middle(first.excess.possible)}%"
        ></div>
      }
    </Track>
    <div class="verdict" role="status">
      if is_selected {
        <Verdict trip={trip} without={@without} meters={@meters} remarks={@found.remarks}/>
      } else {
        <button class="link" on.click={show(trip)}>"Check this trip"</button>
      }
    </div>
  </div>
}

view TripBar(trip: Trip) {
  fn grab(grip: Grip, event: PointerEvent) {
    select(trip.id)
    dragging.grab(trip, grip, event)
  }

  <Block
    class="trip"
    span={trip.span()}
    role="slider"
    tabindex="0"
    aria-label="Dates of the trip to {countries.name(trip.country)}"
    aria-valuemin={dragging.future.first}
    aria-valuemax={dragging.future.last}
    aria-valuenow={trip.first}
    aria-valuetext={words.dates(trip.span())}
    on.focus={select(trip.id)}
    on.pointerdown={grab(:whole, event)}
    on.keydown={press_key(trip, event)}
  >
    <div class="grip grip-start" on.pointerdown={grab(:start, event)}></div>
    <div class="grip grip-end" on.pointerdown={grab(:end, event)}></div>
  </Block>
}

fn press_key(trip: Trip, event: KeyEvent) {
  if event.ctrl or event.meta or event.alt { return }
  step = if event.shift { 7 } else { 1 }
  (grip, shift) = match event.key {
    "ArrowLeft" => (Grip.whole, -step)
    "ArrowRight" => (Grip.whole, step)
    "ArrowDown" => (Grip.end, -step)
    "ArrowUp" => (Grip.end, step)
    else => return
  }

  event.prevent_default()
  put(trip.shifted(grip, shift, dragging.future))
}

fn put(trip: Trip) {
  session.apply(:put_trip(trip))
  viewport.bring_into_view(trip.span())
}

view Verdict(trip: Trip, without: Itinerary, meters: [Meter], remarks: [Remark]) {
  // The search depends only on where the trip goes and how long it is, so moving it costs nothing.
  live undated = trip.starting(days.earliest)
  live earliest = verdict.earliest_start(meters, @undated, without, dragging.future.last)

  for at, remark in remarks key at { <RemarkLine remark={remark}/> }
  match @earliest {
    :withheld => {}
    :none_fits => <p class="earliest"><span>"No start fits in the next five years."</span></p>
    :start(day, stops) => {
      <p class="earliest">
        <span>"Earliest start that fits: " <strong>{words.date(day)}</strong></span>
        <button class="small" disabled={day == trip.first} on.click={put(trip.starting(day))}>
          "Move it there"
        </button>
      </p>
      if day != trip.first {
        for at, stop in stops key at { <RemarkLine remark={stop}/> }
      }
    }
  }
}
