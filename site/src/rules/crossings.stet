import ./countries { Country }
import ./days { Day }

// What the passport shows for one crossing: an exit stamp, an entry stamp, or both.
pub data Crossing {
  key id: Int,
  day: Day,
  left: Country? = none,
  entered: Country? = none,
  note: Text = "",
  // The traveller has said that she hasn't left since. That only matters for her latest crossing.
  is_still_there: Bool = false,
}

// Whether this has no stamp that `other` doesn't.
pub fn Crossing.repeats(self, other: Crossing) -> Bool {
  @day == other.day
    and (@left is none or @left == other.left)
    and (@entered is none or @entered == other.entered)
}

// Whether this is a record of the same entry as `other`, and says that she hasn't left since.
pub fn Crossing.says_still_there_for(self, other: Crossing) -> Bool {
  @is_still_there and @entered == other.entered and @repeats(other)
}

pub fn Crossing.with_still_there(self, is_still_there: Bool) -> Crossing {
  Crossing { ..self, is_still_there: @is_still_there or is_still_there }
}

// Whether `counted` is this record, which may have taken "I haven't left since" from a repeat.
pub spec fn Crossing.is_same_record(self, counted: Crossing) -> Bool {
  counted == @with_still_there(counted.is_still_there)
}

pub spec fn is_in_date_order(route: [Crossing]) -> Bool {
  every later in 0..route.size {
    every earlier in 0..later { route[earlier].day <= route[later].day }
  }
}
