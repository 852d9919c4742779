import time
import ../rules/countries
import ../rules/days
import ../rules/documents { Document }
import ../rules/dossier { unsaved }
import ../state/figures
import ../state/session
import ../strip/viewport
import ./editor
import ./entries { Mistake }
import ./parts { CountryField, FormDialog }

pub view DocumentForm(initial: Document?) {
  var place = countries.name_or_blank(initial?.country)
  var from: time.Date? = initial.map(it => days.to_date(it.first))
  var until: time.Date? = if initial is some(it) and it.first < it.last {
    days.to_date(it.last)
  } else {
    none
  }

  var what = initial?.what else ""
  var advice = ""

  live id = initial?.id else unsaved

  fn finish() -> Document {
    country = entries.country(@place)
      else fail Mistake { advice: "Enter the country that it has you in." }
    first = entries.day(@from, "Enter the document’s first day.")
    last = if @until is none { first } else { entries.day(@until, "") }
    if max(first, last) > session.today {
      fail Mistake { advice: "A document can’t have a day that’s still to come." }
    }

    if last < first {
      fail Mistake { advice: "The last day can’t be before the first." }
    }

    Document { id: @id, country, first, last, what: @what.trim() }
  }

  fn save() {
    document = finish() catch mistake {
      @advice = mistake.advice
      return
    }

    session.apply(:put_document(document))

    // One that's set aside may be from before the calendar.
    if figures.calendar.has(document.first) { viewport.bring_into_view(document.span()) }
    editor.close()
  }

  <FormDialog noun="document" id={@id} advice={@advice} on.save={save()}>
    <CountryField label="Country" typed={edit @place}/>
    <div class="pair">
      <label>"First day" <input type="date" value={edit @from}/></label>
      <label>"Last day" <input type="date" value={edit @until}/></label>
    </div>
    <small class="muted">
      "It says that you were there on each of those days. For one day, leave the last blank."
    </small>
    <label>
      "What it is" <input placeholder="Hotel bill, receipt, ticket…" value={edit @what}/>
    </label>
  </FormDialog>
}
