// What the page tests share. In every one of them, today is 1 March 2027.
import json
import test_tabs { BrowserTab, css, open_blank_tab }
import ./rules/crossings { Crossing }
import ./rules/dossier { Dossier, unsaved }
import ./rules/helpers { stamps }
import ./rules/limits { Limit }
import ./rules/plan { Trip }

// Opens the page with a dossier of the user's own.
pub fn open_with(
  lines: [Str],
  entered_limits: [Limit] = [],
  trips: [Trip] = [],
  device: BrowserTab? = none,
) -> BrowserTab {
  var own = Dossier {}
  for crossing in stamps(lines) {
    own.apply(:put_crossing(Crossing { ..crossing, id: unsaved }))
  }

  for limit in entered_limits { own.apply(:put_limit(limit)) }
  for trip in trips { own.apply(:put_trip(trip)) }

  tab = device else open_blank_tab()
  tab.visit("/")
  tab.store(:unsent, "dossier", json.encode(own))
  tab.reload()
  tab
}

pub fn fill_crossing(tab: BrowserTab, date: Str, left: Str, entered: Str) {
  tab.type("Left", left)
  tab.type("Entered", entered)
  tab.type("Date", date)
}

pub fn open_file(tab: BrowserTab, text: Str) {
  tab.add_file("backup.json", "application/json", text.bytes)
  tab.type(css("input[type=file]"), "backup.json")
}

pub fn exported(tab: BrowserTab, item: Str) -> Text {
  tab.click("Export")
  tab.click(item)
  (tab.downloads().last() else panic("nothing was downloaded")).text()
}
