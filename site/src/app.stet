import widgets/dialog
import widgets/shortcuts { Command }
import widgets/toasts
import widgets/tooltips
import ./forms/editor { OpenForm }
import ./guide { Guide }
import ./masthead { Masthead }
import ./records/missing_stamps { MissingStamps }
import ./records/tables { Tables }
import ./state/dragging
import ./state/session
import ./strip/strip { Strip }

type Shortcut = undo | redo

const commands = [
  Command { id: Shortcut.undo, label: "Undo", keys: "mod+z" },
  Command { id: Shortcut.redo, label: "Redo", keys: "mod+shift+z" },
]

view Page() {
  var listener = shortcuts.Listener()

  fn press_key(event: KeyEvent) {
    if event.key == "Escape" { dragging.cancel() }
    match @listener.press(event, commands) else return {
      :undo => session.step_back()
      :redo => session.step_forward()
    }
  }

  <main class="page" on.keydown={press_key(event)}>
    <Masthead/>
    <Strip/>
    <div class="below">
      <MissingStamps/>
      <Tables key={session.is_example}/>
      <Guide/>
    </div>
    <OpenForm/>
    <dialog.ConfirmDialog/>
    <toasts.ToastList/>
    <tooltips.Tooltips/>
  </main>
}
