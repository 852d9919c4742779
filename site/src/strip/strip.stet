import ./stay_rows { StayRows }
import ./track { Track }
import ./viewport

pub view Strip() {
  <section class="strip" aria-label="Timeline">
    <Axis/>
    <StayRows/>
  </section>
}

view Axis() {
  <div class="lane axis">
    <div class="lane-label"></div>
    <Track>
      for tick in viewport.ticks {
        <span
          class="tick"
          class.major={tick.is_major}
          style.left="{viewport.shown.percent(tick.day)}%"
        >
          {tick.label}
        </span>
      }
    </Track>
  </div>
}
