import time
import ../rules/countries
import ../rules/crossings { Crossing }
import ../rules/days { Day }
import ../rules/dossier { unsaved }
import ../rules/stays { Stay }
import ./entries { Mistake }

// A crossing as it stands in its form.
pub data CrossingDraft {
  id: Int = unsaved,
  date: time.Date? = none,
  left: Text = "",
  entered: Text = "",
  note: Text = "",
  is_still_there: Bool = false,
  date_hint: Text = "",
  lacking: Stay? = none,  // The stay whose missing stamp this is.
}

pub fn CrossingDraft.of(crossing: Crossing) -> CrossingDraft {
  CrossingDraft {
    id: crossing.id,
    date: days.to_date(crossing.day),
    left: countries.name_or_blank(crossing.left),
    entered: countries.name_or_blank(crossing.entered),
    note: crossing.note,
    is_still_there: crossing.is_still_there,
  }
}

pub fn CrossingDraft.finish(self, today: Day) -> Crossing {
  day = entries.day(@date, "Enter the date on the stamp.")

  if day > today {
    fail Mistake { advice: "That date is still to come. Plan it as a trip instead." }
  }

  (left, entered) = (entries.country(@left), entries.country(@entered))
  if left is none and entered is none {
    fail Mistake { advice: "Enter the country that you left, the one that you entered, or both." }
  }

  if left == entered {
    fail Mistake { advice: "To leave a country and come back, enter two crossings." }
  }

  Crossing { id: @id, day, left, entered, note: @note.trim(), is_still_there: @is_still_there }
}
