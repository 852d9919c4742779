// The views that the forms share.
import widgets/combobox
import widgets/dialog
import widgets/toasts
import ../common_views { CountryName }
import ../rules/countries
import ../rules/dossier { unsaved }
import ../state/session
import ./editor

// `noun` says what the form is for, and `id` which one it edits.
pub view FormDialog(
  noun: Str,
  id: Int,
  advice: Str,
  on.save,
  children: view(),
  more_buttons: view(),
) {
  // Another tab may change or delete what's being edited, and even give its id to something else.
  var opened_on = session.current.only(id)

  live is_stale = session.current.only(id) != @opened_on
  live title = if id == unsaved { "New {noun}" } else { "Edit {noun}" }

  fn delete() {
    if @is_stale { return }
    session.apply(:remove(id))
    toasts.show("The {noun} was deleted. Undo brings it back.")
    editor.close()
  }

  // A stray click outside this kind of dialog doesn't throw away what's been typed.
  <dialog.AlertDialog class="editor" aria-label={@title} on.close={editor.close()}>
    <form on.submit={if not @is_stale { on.save() }}>
      <h2>{@title}</h2>
      if session.is_example {
        <p class="tone-doubt">"This is the example, so nothing here is kept."</p>
      }
      children()
      if @is_stale {
        <p class="alert danger" role="alert">
          "Another tab has changed or removed this {noun}, so this form can’t be used. Cancel to see your record as it is now."
        </p>
      } else if not advice.is_empty() {
        <p class="alert danger" role="alert">{advice}</p>
      }
      <footer>
        if id != unsaved {
          <button type="button" class="ghost delete" on.click={delete()}>"Delete"</button>
        }
        <button type="button" on.click={editor.close()}>"Cancel"</button>
        more_buttons()
        <button class="primary">"Save"</button>
      </footer>
    </form>
  </dialog.AlertDialog>
}

pub view CountryField(label: Str, edit typed: Text) {
  live matches = if @typed.is_blank() { [] } else { countries.search(@typed) }

  <label>
    {label}
    <combobox.Combobox
      text={@typed}
      options={@matches}
      mode={:auto_highlight}
      placeholder="Country"
      on.input={@typed = value}
      on.pick={@typed = countries.name(value)}
      on.blur={if @matches is [only] { @typed = countries.name(only) }}
    >
      view row(country) { <CountryName country={country}/> }
    </combobox.Combobox>
  </label>
}
