import ../rules/countries
import ../state/figures
import ../state/session
import ./track { Block, Track }

// Says where the days to come are taken to be spent, and lets her change that.
pub view BaseRow() {
  live latest = figures.crossings.last()?.entered.map(it => countries.name(it)) else "No country"

  <div class="lane base-lane">
    <label class="lane-label">
      <span>"Between trips"</span>
      <select
        value={session.current.base else ""}
        on.change={session.apply(:set_base(if value.is_empty() { none } else { value }))}
      >
        <option value="">"{@latest} (last stamp)"</option>
        for country in countries.all() {
          <option value={country}>{countries.name(country)}</option>
        }
      </select>
    </label>
    <Track>
      if figures.itinerary.plan.base is some(base) {
        for span in figures.itinerary.plan.spans_in(base.country, figures.calendar.last)
            key span.first {
          <Block
            class="at-base ink-{figures.ink(base.country)}"
            class.doubtful={not base.is_sure}
            span={span}
          />
        }
      }
    </Track>
  </div>
}
