import time
import ../rules/countries
import ../rules/days
import ../rules/dossier { unsaved }
import ../rules/plan { Trip }
import ../rules/words
import ../state/dragging
import ../state/session
import ../strip/trip_rows
import ../strip/viewport
import ./editor
import ./entries { Mistake }
import ./parts { CountryField, FormDialog }

pub view TripForm(initial: Trip?) {
  var destination = countries.name_or_blank(initial?.country)
  var arrival: time.Date? = initial.map(it => days.to_date(it.first))
  var departure: time.Date? = initial.map(it => days.to_date(it.last))
  var advice = ""

  live id = initial?.id else unsaved

  fn finish() -> Trip {
    country = entries.country(@destination)
      else fail Mistake { advice: "Enter where you’re going." }
    first = entries.day(@arrival, "Enter the trip’s first day.")
    last = entries.day(@departure, "Enter the trip’s last day.")
    if last < first {
      fail Mistake { advice: "The last day can’t be before the first." }
    }

    is_put_off = initial is some(trip) and trip.first < first and trip.span().has(session.today)
    if first < session.today and initial?.first != first and not is_put_off {
      fail Mistake { advice: "A trip starts today or later. Enter past travel as crossings." }
    }

    if last > dragging.future.last {
      fail Mistake { advice: "The page looks ahead as far as {words.date(dragging.future.last)}." }
    }

    Trip { id: @id, country, first, last }
  }

  fn save() {
    trip = finish() catch mistake {
      @advice = mistake.advice
      return
    }

    session.apply(:put_trip(trip))
    trip_rows.select(initial?.id else session.current.last_id)
    viewport.bring_into_view(trip.span())
    editor.close()
  }

  <FormDialog noun="trip" id={@id} advice={@advice} on.save={save()}>
    <CountryField label="Going to" typed={edit @destination}/>
    <div class="pair">
      <label>"First day" <input type="date" value={edit @arrival}/></label>
      <label>"Last day" <input type="date" value={edit @departure}/></label>
    </div>
    <small class="muted">
      "Rough dates will do. You can drag the trip, or either end of it, along the strip."
    </small>
  </FormDialog>
}
