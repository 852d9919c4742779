// The dossier that's open. Until the user starts her own, that's the example, which isn't saved.
import locale
import ../rules/days { Day }
import ../rules/dossier { Dossier }
import ../rules/example

var clock_day = read_clock()
var sample = example.as_of(read_clock())

pub live current: Dossier = @sample
pub live today = @current.today(@clock_day)

fn read_clock() -> Day {
  date = locale.local_date(Clock.now()) else panic("the device has no time zone")
  days.from_date(date) else panic("the device's clock is centuries out")
}

task follow_clock {
  loop {
    await sleep(1m)
    @clock_day = read_clock()
  }
}
