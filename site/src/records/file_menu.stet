import browser
import icons { Icon }
import uploads
import widgets/dialog
import widgets/menus
import widgets/toasts
import ../rules/days
import ../state/figures
import ../state/printing
import ../state/session
import ./exports

pub view FileMenu() {
  <uploads.FileButton
    class="ghost"
    accept=".json"
    multiple={false}
    on.files={for file in value { open_backup(file) }}
  >
    <Icon name={icons.folder_open}/>"Open a backup"
  </uploads.FileButton>
  <menus.Menu class="ghost">
    view label() { <Icon name={icons.download}/>"Export" }
    <menus.MenuItem on.click={download(exports.write_backup(session.current), "json")}>
      "Download a backup"
    </menus.MenuItem>
    <menus.MenuItem on.click={download(exports.stays_as_csv(figures.stays), "csv")}>
      "Download the stays as CSV"
    </menus.MenuItem>
    <menus.MenuItem on.click={printing.print()}>"Print"</menus.MenuItem>
  </menus.Menu>
}

fn download(text: Str, extension: Str) {
  whose = if session.is_example { "example" } else { "{days.to_date(session.today)}" }
  Files.download(File([text], "days-here-and-away-{whose}.{extension}"))
}

action open_backup(file: File) {
  queue if running

  text = await Files.read_text(file)
  backup = exports.read_backup(text else "") else {
    toasts.show("That isn’t a backup from this page, or it’s damaged.", kind: :error)
    return
  }

  if session.has_own_entries {
    is_sure = await dialog.confirm(
      "Replace your record with this backup?",
      accept: "Replace",
      is_destructive: true,
    )
    if not is_sure { return }
  }

  session.show_example(false)
  session.apply(:replace(backup))
  toasts.show("The backup is open.", kind: :success)
}
