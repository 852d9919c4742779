import ../common_views { RemarkLine }
import ../forms/crossing_draft { CrossingDraft }
import ../forms/editor
import ../rules/countries
import ../rules/crossings { Crossing }
import ../rules/documents { SetAside }
import ../rules/going_straight { Answer }
import ../rules/record_words
import ../rules/remarks { Remark }
import ../rules/stays { Stay }
import ../rules/words
import ../state/figures
import ../state/session
import ./rows

pub view MissingStamps() {
  live gaps = rows.of_gaps(figures.stays, figures.stamped_stays)
  live set_aside = figures.set_aside.sorted_by(it => (-it.document.first, it.document.country))

  <section id="missing" class="panel" tabindex="-1">
    <h2>"Missing stamps"</h2>
    if figures.doubtful.is_empty() {
      <p class="muted">"None. Every count is a single, exact number."</p>
    }
    for it in @set_aside key it.document.id { <SetAsideDocument it={it}/> }
    for gap in @gaps key (gap.stay.crossing_id, gap.stay.evidence) {
      <Gap stay={gap.stay} stamped={gap.stamped} pair={gap.pair}/>
    }
  </section>
}

view SetAsideDocument(it: SetAside) {
  <div class="gap set-aside">
    <div class="blank-stamp" aria-hidden="true"><b>{it.document.country}</b> "aside"</div>
    <div>
      <h3>{record_words.document_summary(it.document)}</h3>
      <RemarkLine remark={Remark { tone: :doubt, text: record_words.document_warning(it) }}/>
      <p class="muted">"It’s set aside, and changes no count."</p>
      <div class="row">
        <button class="small" on.click={editor.open(:document(it.document))}>
          "Edit the document"
        </button>
      </div>
    </div>
  </div>
}

view Gap(stay: Stay, stamped: Stay, pair: Answer?) {
  live is_straight = stay.straight_with is not none
  live name = countries.name(stay.country)
  live lacking = if stay.evidence is :no_entry { "entry" } else { "exit" }

  <div class="gap">
    <div class="blank-stamp" aria-hidden="true"><b>{stay.country}</b> {@lacking}</div>
    <div>
      <h3>
        if stay.evidence is :no_entry { "Left" } else { "Entered" }
        " {@name} on {words.date(stay.stamp_day())}"
      </h3>
      <p class="muted">
        "There’s no {@lacking}. {when_missing(stay)} The stay counts as "
        <strong>{record_words.stay_length(stay)}</strong>"."
      </p>
      if @is_straight and pair is some(answer) {
        <p>
          "You went straight from {countries.name(answer.from)} to {countries.name(answer.to)}."
        </p>
      }
      <div class="row">
        <button class="small" on.click={add_stamp(stay, stamped)}>"Add the {@lacking}"</button>
        if stay.evidence is :no_exit_yet {
          <button class="small" on.click={confirm_still_there(stay)}>"I’m still there"</button>
        }
        if pair is some(answer) and (@is_straight or stay.evidence is :no_exit) {
          <button
            class="small"
            on.click={session.apply(
              if @is_straight { :take_back(answer) } else { :put_answer(answer) }
            )}
          >
            if @is_straight {
              "Take it back"
            } else {
              "I went straight to {countries.name(answer.to)}"
            }
          </button>
        }
      </div>
    </div>
  </div>
}

fn when_missing(stay: Stay) -> Text {
  (first, last) = if stay.evidence is :no_entry {
    (words.date(stay.possible.first), words.date(stay.sure.first))
  } else {
    (words.date(stay.sure.last), words.date(stay.possible.last))
  }

  if stay.has_no_known_start() {
    if stay.sure.size() > 1 { return "It was on or before {last}." }
    return "It came before your first stamp, of {last}."
  }

  when = if first == last { "on {first}" } else { "between {first} and {last}" }
  if stay.evidence is :no_exit_yet { "If you left, it was {when}." } else { "It was {when}." }
}

// A stamp that a document contradicts still completes its stay.
fn add_stamp(stay: Stay, stamped: Stay) {
  var draft = CrossingDraft { date_hint: when_missing(stay), lacking: stamped }
  if stay.evidence is :no_entry {
    draft.entered = countries.name(stay.country)
  } else {
    draft.left = countries.name(stay.country)
  }

  editor.open(:crossing(draft))
}

fn confirm_still_there(stay: Stay) {
  entry = session.current.crossings.first_where(it => it.id == stay.crossing_id) else return
  session.apply(:put_crossing(Crossing { ..entry, is_still_there: true }))
}
