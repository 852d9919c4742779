import icons { Icon }
import ./records/file_menu { FileMenu }
import ./state/session

pub view Masthead() {
  <header class="masthead">
    <h1>"Days " <em>"Here"</em> " and " <em>"Away"</em></h1>
    if session.is_example {
      <div class="example-note">
        <p><strong>"This is an example. "</strong> "Its stamps and limits are made up."</p>
        <button class="primary" on.click={session.show_example(false)}>
          "Go to my own record"
        </button>
      </div>
    }
    <div class="row tools">
      <button
        class="ghost icon"
        aria-label="Undo"
        data-tip="Undo"
        disabled={not session.can_undo}
        on.click={session.step_back()}
      >
        <Icon name={icons.undo_2}/>
      </button>
      <button
        class="ghost icon"
        aria-label="Redo"
        data-tip="Redo"
        disabled={not session.can_redo}
        on.click={session.step_forward()}
      >
        <Icon name={icons.redo_2}/>
      </button>
      <FileMenu/>
    </div>
  </header>
  if session.is_unreadable {
    <p class="alert danger" role="alert">
      "The record that’s saved in this browser can’t be read. If you have a backup, open that."
    </p>
  }
}
