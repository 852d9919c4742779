import ./countries { Country }
import ./days { Day }

// What the passport shows for one crossing: an exit stamp, an entry stamp, or both.
pub data Crossing {
  key id: Int,
  day: Day,
  left: Country? = none,
  entered: Country? = none,
  note: Text = "",
  // The traveller has said that she hasn't left since. That only matters for her latest crossing.
  is_still_there: Bool = false,
}

// Whether this says nothing that `other` doesn't.
pub fn Crossing.repeats(self, other: Crossing) -> Bool {
  @day == other.day
    and (@left is none or @left == other.left)
    and (@entered is none or @entered == other.entered)
}

pub spec fn is_in_date_order(route: [Crossing]) -> Bool {
  every later in 0..route.size {
    every earlier in 0..later { route[earlier].day <= route[later].day }
  }
}
