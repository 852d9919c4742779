import test_tabs { BrowserTab, css, open_tab, role }
import ../pages { add_crossing, open_still_there, open_with, readings, trip_lines }
import ../rules/helpers { on_italy, rolling, trip_to }
import ../rules/limits { Limit }

with test_tabs

fn start_limit(kind: Str, names: [Str]) -> BrowserTab {
  tab = open_with(["2027-01-01 >IT", "2027-01-10 IT>FR", "2027-01-20 FR>IT", "2027-03-01 IT>"])
  tab.click("Add a limit")
  tab.click(kind)
  for name in names {
    tab.type("Countries", name)
    tab.click(role(:option, name))
  }

  tab
}

test "a rolling limit counts several countries as one, and can be edited and deleted" {
  tab = start_limit("Days present", ["Italy", "France"])
  tab.type("Most days allowed", "90")
  tab.type("Period’s length", "180")
  expect tab.is_visible("At most 90 days in Italy or France in any 180 days.")
  tab.click("Save")
  expect readings(tab) == ["60"]

  tab.click("Edit Days in Italy or France")
  tab.type("Period’s length", "1")
  tab.type("Unit", "months")
  tab.click("Save")
  expect readings(tab) == ["28"]

  tab.click("Edit Days in Italy or France")
  tab.click("Delete")
  expect tab.count(css(".limit-lane")) == 0
}

test "an empty form asks for a country, then the most days, and then a period that can be meant" {
  tab = open_with([])
  tab.click("Add a limit")
  tab.click("Save")
  expect tab.texts(role(:alert)) == ["Choose a country from the list."]
  tab.type("Countries", "Italy")
  tab.press("enter")
  tab.click("Save")
  expect tab.texts(role(:alert)) == ["Enter the most days that are allowed, as a whole number."]
  tab.type("Most days allowed", "90")
  tab.type("Period’s length", "0")
  tab.click("Save")
  expect tab.texts(role(:alert)) == ["A period can be from one day to a century."]
}

test "days absent need a day to count from" {
  tab = start_limit("Days absent", ["Italy"])
  tab.type("Most days allowed", "8")
  tab.type("Within", "In total")
  tab.click("Save")
  expect tab.texts(role(:alert)) == ["Enter the day to count from."]
  tab.click("Use my first entry, 1 Jan 2027")
  tab.click("Save")
  expect readings(tab) == ["9"] and tab.texts(css(".margin")) == ["1 over"]
  expect tab.is_visible("It was first exceeded on 19 Jan 2027.")
}

test "residence starts again after too long an absence" {
  tab = start_limit("Unbroken residence", ["Italy"])
  tab.type("Most days away in a row", "8")
  tab.type("Residence needed", "2")
  tab.type("Unit", "years")
  tab.type("Count from", "2027-01-01")
  tab.click("Save")
  expect readings(tab) == ["41"]
  expect tab.is_visible("It was first broken on 19 Jan 2027.")
  expect tab.is_visible("If unbroken, it reaches 2 years on 19 Jan 2029.")
}

test "a first day that's half typed isn't taken for a blank" {
  tab = start_limit("Days present", ["Italy"])
  tab.type("Most days allowed", "90")
  tab.type("Period’s length", "180")
  tab.type("Count from", "0027-02-01")
  tab.click("Save")
  expect tab.count(css(".limit-lane")) == 0
  tab.type("Count from", "2027-02-01")
  tab.click("Save")
  expect readings(tab) == ["29"]
}

test "an example's limit that's open when another tab begins her record can't be saved into it" {
  (example, own) = (open_tab("/"), open_tab("/"))
  example.click("Edit Time abroad")
  expect example.count(css("dialog form")) == 1
  own.click("Go to my own record")
  add_crossing(own, "2027-02-20", "", "Italy")
  expect example.count(css("dialog form")) == 0 and example.count(css(".limit-lane")) == 0
}

// She lives in Argentina, and plans 150 days in Spain. The form has 90 days in any 180, and Italy
// is chosen.
fn open_form_for_italy(is_new: Bool) -> BrowserTab {
  saved: List<Limit> = if is_new { [] } else { [on_italy(:present(rolling(180, :days)), 90)] }
  tab = open_still_there(["2025-01-01 >AR"], saved, [trip_to("ES", "2027-04-01", "2027-08-28")])
  if not is_new {
    tab.click("Edit Days in Italy")
    return tab
  }

  tab.click("Add a limit")
  tab.type("Countries", "Italy")
  tab.press("enter")
  tab.type("Most days allowed", "90")
  tab.type("Period’s length", "180")
  tab
}

test "a country's whole name that's left in Countries counts as chosen" {
  tab = open_form_for_italy(each(true, false))
  (typed, presses_tab) = each(("Spain", true), ("spain", false))
  tab.type("Countries", typed)
  if presses_tab { tab.press("tab") }
  expect tab.is_visible("At most 90 days in Italy or Spain in any 180 days.")
  tab.click("Save")
  expect trip_lines(tab) == ["It would exceed “Days in Italy or Spain” on 30 Jun 2027."]
}

test "any other text there is refused, until it's cleared" {
  tab = open_form_for_italy(each(true, false))
  before = tab.stored(:unsent, "dossier")
  tab.type("Countries", "Spa")
  tab.press("tab")
  tab.click("Save")
  expect tab.texts(role(:alert)) == ["Choose a country from the list, or clear what you typed."]
  expect tab.value("Countries") == "Spa" and tab.stored(:unsent, "dossier") == before
  tab.type("Countries", "")
  tab.click("Save")
  expect tab.count(css("dialog form")) == 0
    and tab.texts(css(".limit-lane h2")) == ["Days in Italy"]
}

test "a name that's only typed is enough for a limit, and for her first entry" {
  tab = start_limit("Days absent", [])
  tab.type("Countries", "France")
  tab.type("Most days allowed", "8")
  tab.type("Within", "In total")
  tab.click("Use my first entry, 10 Jan 2027")
  tab.click("Save")
  expect tab.texts(css(".rule")) == ["At most 8 days away from France in total, from 10 Jan 2027"]
}

test "a country that's typed a second time is in the limit once" {
  tab = open_form_for_italy(true)
  tab.type("Countries", "Italy")
  tab.click("Save")
  expect tab.texts(css(".limit-lane h2")) == ["Days in Italy"]
}

table Typed | text: Str {
  spain     | "Spain"
  france    | " fRANCE "
  italy     | "Italy"
  part      | "Spa"
  nonsense  | "Atlantis"
  blank     | " "
}

const whole_names: List<Text> = ["Spain", "France", "Italy"]

type Key = enter | tab | escape | backspace
type Move = write(Typed) | press(Key) | pick | remove | save
type Moves = List<Move> where it.size <= 6

fn chips(tab: BrowserTab) -> List<Text> {
  tab.texts(css("dialog .chip")).map(it => it.replace(" ×", ""))
}

fn make(tab: BrowserTab, move: Move) {
  match move {
    :write(typed) => tab.type("Countries", typed.text)
    :press(key) => tab.press_in("Countries", key.name)
    :pick => if tab.count(css("dialog [role=option]")) == 1 {
      tab.click(css("dialog [role=option]"))
    }
    :remove => if chips(tab).first() is some(name) { tab.click("Remove: {name}") }
    :save => tab.click("Save")
  }
}

test "whatever she does in Countries, a limit is only saved with all that it shows" (moves: Moves) {
  set_time_limit(120s)
  tab = open_with([], [Limit { ..on_italy(:present(:calendar_year), 90), name: "Visa" }])
  tab.click("Edit Visa")
  for move in moves + [:save] {
    var shown = chips(tab)
    text = tab.value("Countries")
    name = whole_names.first_where(it => it.equals_no_case_ascii(text.trim()))
    if name is some(typed) and not shown.has(typed) { shown.push(typed) }
    is_sound = not shown.is_empty() and (name is not none or text.is_blank())

    make(tab, move)
    is_open = tab.count(css("dialog form")) == 1
    if move is :save { expect is_open == not is_sound }
    if is_open { continue }

    tab.click("Edit Visa")
    if move is :press(:escape) {
      expect chips(tab) == ["Italy"]
    } else {
      expect is_sound and chips(tab) == shown
    }

    return
  }
}
