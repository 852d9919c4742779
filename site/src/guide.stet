// The words that explain the page.
import icons { Icon }
import ./forms/crossing_draft { CrossingDraft }
import ./forms/editor
import ./forms/limit_draft { LimitDraft }
import ./state/session

// These stand in the strip where the lanes will be.
pub view NoCrossings() {
  <div class="invitation">
    <Icon name={icons.stamp}/>
    <div>
      <h2>"Open your passport at any page"</h2>
      <p class="muted">
        "Enter the dates in whatever order you find them, and one day’s stamps in the order that they "
        "happened. Entries and exits are paired for you."
      </p>
    </div>
    <button on.click={editor.open(:crossing(CrossingDraft {}))}>"Add your first crossing"</button>
  </div>
}

pub view NoLimits() {
  <div class="invitation">
    <Icon name={icons.ruler}/>
    <div>
      <h2>"No limits apply until you enter them"</h2>
      <p class="muted">
        "Add the ones that your adviser gave you: days present, days absent or unbroken residence."
      </p>
    </div>
    <button on.click={editor.open(:limit(LimitDraft {}))}>"Add your first limit"</button>
  </div>
}

pub view Guide() {
  <section class="panel guide">
    <h2>"How days are counted"</h2>
    <ul>
      <li class="key-sure">
        <strong>"Any part of a day counts, once. "</strong>
        "The day that you cross counts for both countries. A day absent is a whole day away."
      </li>
      <li class="key-doubtful">
        <strong>"A missing stamp gives a range. "</strong>
        "It could be from any day up to the crossing next to it, so you see the lowest and highest counts."
      </li>
      <li class="key-document">
        <strong>"A document narrows the range. "</strong>
        "The page takes you not to have left between a stamp and a document, so the days from the one to the other are certain. "
        "A day that two stays in its country allow tells nothing. A document that doesn’t fit your stamps, or clashes with another, is set aside."
      </li>
      <li>
        <strong>"If you went straight "</strong>
        "from a stay with no exit to one with no entry, say so under Missing stamps. Every day from the one stamp through the other is then certain for a limit that has both countries."
      </li>
      <li>
        <strong>"A day whose order is in doubt "</strong>
        "is read as you entered it, and doesn’t widen the counts. So enter one day’s crossings in the order that they happened."
      </li>
      <li class="key-window">
        <strong>"The shaded window slides "</strong>
        "with the pointer. Click to pin a day."
      </li>
      <li class="key-over">
        <strong>"A trip only fits "</strong>
        "if it does at the highest count, overlaps no other trip, and pushes no later one over. Drag it, or use the arrow keys: ← → move it, and ↑ ↓ change its length."
      </li>
    </ul>
    <p class="muted">
      "The page knows no law, so ask your adviser whether days are counted this way in your case. Your record is kept only in this browser, so export a backup now and then."
    </p>
    if not session.is_example {
      <p>
        <button
          class="link"
          on.click={
            session.show_example(true)
            Window.scroll("html", 0, 0)
          }
        >
          "See the example"
        </button>
      </p>
    }
  </section>
}
