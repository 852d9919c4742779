// Reads the kinds of field that the forms share.
import time
import ../rules/countries { Country }
import ../rules/days { Day }

pub data Mistake { advice: Text }

pub fn day(typed: time.Date?, if_blank: Str) -> Day {
  date = typed else fail Mistake { advice: if_blank }
  days.from_date(date) else fail Mistake { advice: "Check the year: it reads {date.year}." }
}

// A blank field gives none.
pub fn country(typed: Str) -> Country? {
  if typed.is_blank() { return none }
  found = countries.named(typed)
    else fail Mistake { advice: "“{typed.trim()}” isn’t in the list of countries." }
  found
}

pub fn whole_number(typed: Str, advice: Str) -> Int {
  typed.trim().to_int() else fail Mistake { advice }
}
