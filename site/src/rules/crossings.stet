import ./countries { Country }
import ./days { Day }

// What the passport shows for one crossing: an exit stamp, an entry stamp, or both.
pub data Crossing {
  key id: Int,
  day: Day,
  left: Country? = none,
  entered: Country? = none,
  note: Text = "",
  // The traveller has said that she hasn't left since. That only matters for her latest crossing.
  is_still_there: Bool = false,
}
