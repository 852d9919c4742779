import ../rules/days { Span }
import ../rules/dossier { unsaved }
import ../rules/words
import ../state/session
import ../strip/viewport
import ./crossing_draft { CrossingDraft }
import ./editor
import ./parts { CountryField, FormDialog }

pub view CrossingForm(initial: CrossingDraft) {
  var draft = initial
  var advice = ""
  var receipt: Text? = none

  live is_latest = @draft.date is some(date)
    and session.current.crossings.all(
      other => other.id == @draft.id or other.day <= date.day_number()
    )

  fn save() -> Bool {
    crossing = @draft.finish(session.today) catch mistake {
      @advice = mistake.advice
      return false
    }

    session.apply(
      if @draft.lacking is some(stay) {
        :add_stamp(crossing, stay)
      } else {
        :put_crossing(crossing)
      }
    )
    viewport.bring_into_view(Span { first: crossing.day, last: crossing.day })
    @receipt = receipt_for(words.date(crossing.day))
    true
  }

  // The next crossing is most often the way back.
  fn start_next() {
    @draft = CrossingDraft { left: @draft.entered, entered: @draft.left }
    @advice = ""
    Window.focus("crossing-date")
  }

  <FormDialog
    noun="crossing"
    id={@draft.id}
    advice={@advice}
    on.save={if save() { editor.close() }}
  >
    view more_buttons() {
      if @draft.id == unsaved {
        <button type="button" on.click={if save() { start_next() }}>
          "Save and add another"
        </button>
      }
    }
    <label>
      "Date"
      <input id="crossing-date" type="date" autofocus value={edit @draft.date}/>
      if not @draft.date_hint.is_empty() { <small>{@draft.date_hint}</small> }
    </label>
    <div class="pair">
      <CountryField label="Left" typed={edit @draft.left}/>
      <CountryField label="Entered" typed={edit @draft.entered}/>
    </div>
    <small class="muted">
      "Leave one blank if you have only one stamp. An overnight journey is two crossings: an exit "
      "and an entry. If a day has several, enter them in the order that they happened."
    </small>
    if @is_latest and not @draft.entered.is_blank() {
      <label>
        <input type="checkbox" checked={edit @draft.is_still_there}/>"I haven’t left since"
      </label>
    }
    <label>
      "Note" <input placeholder="Passport page, flight, reason…" value={edit @draft.note}/>
    </label>
    if @receipt is some(text) { <p class="tone-fine" role="status">{text}</p> }
  </FormDialog>
}

// If the browser couldn't store it, the storage's own alert says so.
fn receipt_for(date: Str) -> Text? {
  if session.is_example { return "Added the crossing of {date} to the example." }
  if session.has_failed_to_save { none } else { "Saved the crossing of {date}." }
}
