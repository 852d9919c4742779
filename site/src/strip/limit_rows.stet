import ../common_views { EditButton, RemarkLine }
import ../forms/editor
import ../forms/limit_draft { LimitDraft }
import ../rules/days { Span }
import ../rules/limit_words
import ../rules/limits { Limit }
import ../rules/meter { Meter, Range }
import ../rules/residence
import ../rules/standing
import ../rules/words
import ../state/figures
import ./curve { Step }
import ./track { Block, Track }
import ./viewport

pub view LimitRows() {
  for meter in figures.meters key meter.limit.id {
    <article class="lane limit-lane ink-{figures.ink(meter.limit.area[0])}">
      if meter.limit.rule is :residence(_) {
        <ResidenceRow meter={meter}/>
      } else {
        <CountRow meter={meter}/>
      }
    </article>
  }
}

view CountRow(meter: Meter) {
  live count = meter.range(viewport.day)
  live window = meter.window(viewport.day)
  live margin = limit_words.margin(@count, meter.limit.most)
  live steps = count_steps(meter, viewport.shown.span())

  <Label limit={meter.limit} count={@count}>
    <span>"of {words.day_count(meter.limit.most)}"</span>
    <span class="margin tone-{@margin.tone.name}">{@margin.text}</span>
  </Label>
  <Track>
    <Block class="window" span={@window} role="img" aria-label="Window: {words.dates(@window)}"/>
    <Chart steps={@steps} line={meter.limit.most} is_ceiling={true} count={@count}/>
  </Track>
  <Remarks meter={meter}>
    if @window.size() > 0 { "Counting {words.dates(@window)}" } else { "Not counting yet" }
  </Remarks>
}

view ResidenceRow(meter: Meter) {
  live runs = residence.ranges(meter)
  live run = @runs[viewport.day - meter.calendar.first]
  live goal = if meter.limit.rule is :residence(length) { length } else { none }
  live began = viewport.day + 1 - @run.highest
  live steps = run_steps(@runs, meter.calendar, viewport.shown.span())

  <Label limit={meter.limit} count={@run}>
    <span>"{words.day_noun(@run.lowest, @run.highest)} unbroken"</span>
  </Label>
  <Track>
    <Block class="window" span={Span { first: @began, last: viewport.day }}/>
    <Chart
      steps={@steps}
      line={@goal.map(it => it.last_day(@began) + 1 - @began)}
      is_ceiling={false}
      count={@run}
    />
  </Track>
  <Remarks meter={meter}>
    if @goal is some(goal) and limit_words.goal_date(goal, @run, viewport.day) is some(text) {
      {text}
    }
  </Remarks>
}

fn count_steps(meter: Meter, shown: Span) -> List<Step> {
  curve.steps(shown.overlap(meter.calendar), day => meter.range(day))
}

// `runs` has an item for each day of the calendar.
fn run_steps(runs: [Range], calendar: Span, shown: Span) -> List<Step> {
  curve.steps(shown.overlap(calendar), day => runs[day - calendar.first])
}

view Label(limit: Limit, count: Range, children: view()) {
  <div class="lane-label">
    <h2>{limit_words.title(limit)}</h2>
    <EditButton
      what={limit_words.title(limit)}
      on.click={editor.open(:limit(LimitDraft.of(limit)))}
    />
    <p class="reading">
      <strong>{words.number_range(count.lowest, count.highest)}</strong> children()
    </p>
    <p class="rule muted">{limit_words.sentence(limit)}</p>
  </div>
}

// `line` is a ceiling to stay under, or else a goal to reach.
view Chart(steps: [Step], line: Int?, is_ceiling: Bool, count: Range) {
  live top = max(max(line else 0, steps.map(it => it.count.highest).max() else 0), 1)

  <div class="chart" aria-hidden="true">
    <svg
      viewBox="{viewport.shown.start} {-@top} {viewport.shown.length} {@top}"
      preserveAspectRatio="none"
    >
      <path class="highest" d={curve.area_above(0, steps, it => it.highest)}/>
      <path class="lowest" d={curve.area_above(0, steps, it => it.lowest)}/>
      if is_ceiling and line is some(most) {
        <path class="maybe-over" d={curve.area_above(most, steps, it => it.highest)}/>
        <path class="over" d={curve.area_above(most, steps, it => it.lowest)}/>
      }
    </svg>
    if line is some(height) {
      <div class="threshold" class.ceiling={is_ceiling} style.bottom="{share(height, @top)}%">
        <span>
          if is_ceiling { "limit " } else { "goal " } {height.with_commas()}
        </span>
      </div>
    }
    <div
      class="marker"
      style.left="{viewport.shown.middle(viewport.day)}%"
      style.bottom="{share(count.lowest, @top)}%"
      style.height="{share(count.highest - count.lowest, @top)}%"
    ></div>
  </div>
}

fn share(part: Int, whole: Int) -> F64 { F64(part) / F64(whole) * 100.0 }

view Remarks(meter: Meter, children: view()) {
  live remarks =
    limit_words.remarks(meter.limit, standing.of(meter), figures.crossings.first()?.day)

  <div class="remarks">
    for at, remark in @remarks key at { <RemarkLine remark={remark}/> }
    <p class="aside muted">children()</p>
  </div>
}
