// Which form is open.
import ../rules/documents { Document }
import ../rules/plan { Trip }
import ../state/session
import ./crossing_draft { CrossingDraft }
import ./crossing_form { CrossingForm }
import ./document_form { DocumentForm }
import ./limit_draft { LimitDraft }
import ./limit_form { LimitForm }
import ./trip_form { TripForm }

pub type Form = crossing(CrossingDraft) | document(Document?) | limit(LimitDraft) | trip(Trip?)

var open_form: Form? = none

pub fn open(form: Form) { @open_form = form }

pub fn close() { @open_form = none }

// A save in another tab can end the example, and a form from it mustn't go into her own dossier.
task close_with_dossier {
  restart on session.is_example

  close()
}

pub view OpenForm() {
  match @open_form {
    some(:crossing(draft)) => <CrossingForm initial={draft}/>
    some(:document(document)) => <DocumentForm key={document?.id} initial={document}/>
    some(:limit(draft)) => <LimitForm initial={draft}/>
    some(:trip(trip)) => <TripForm key={trip?.id} initial={trip}/>
    none => {}
  }
}
