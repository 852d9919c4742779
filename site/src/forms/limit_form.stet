import widgets/combobox
import ../rules/countries { Country }
import ../rules/days
import ../rules/limit_words
import ../rules/limits { Unit }
import ../rules/words
import ../state/figures
import ../state/session
import ./editor
import ./limit_draft { Kind, LimitDraft, PeriodKind }
import ./parts { FormDialog }

pub view LimitForm(initial: LimitDraft) {
  var draft = initial
  var advice = ""

  fn save() {
    limit = @draft.finish() catch mistake {
      @advice = mistake.advice
      return
    }

    session.apply(:put_limit(limit))
    editor.close()
  }

  <FormDialog noun="limit" id={@draft.id} advice={@advice} on.save={save()}>
    <div class="segmented" role="group" aria-label="What it counts">
      for kind in Kind.all {
        <button type="button" aria-pressed={@draft.kind == kind} on.click={@draft.kind = kind}>
          {kind.label}
        </button>
      }
    </div>
    <AreaField chosen={edit @draft.chosen} typed={edit @draft.typed}/>
    <RuleFields draft={edit @draft}/>
    <FirstDayField draft={edit @draft}/>
    <label>"Name" <input placeholder="Optional" value={edit @draft.name}/></label>
    if read_back(@draft) is some(sentence) { <p class="read-back">"{sentence}."</p> }
  </FormDialog>
}

fn read_back(draft: LimitDraft) -> Text? {
  limit_words.sentence(draft.finish() catch _ { return none })
}

view AreaField(edit chosen: List<Country>, edit typed: Text) {
  <div class="field">
    <label for="area">"Countries"</label>
    <combobox.MultiSelect
      id="area"
      chosen={@chosen.map(as_option)}
      options={if @typed.is_blank() { [] } else { countries.search(@typed).map(as_option) }}
      on.search={@typed = value}
      on.change={@chosen = value.map(it => it.value)}
    />
    <small class="muted">"Choose several if they count as one area."</small>
  </div>
}

fn as_option(country: Country) -> combobox.Option {
  combobox.Option { value: country, label: countries.name(country) }
}

view RuleFields(edit draft: LimitDraft) {
  live is_residence = @draft.kind is :residence

  <div class="pair">
    <label>
      if @is_residence { "Most days away in a row" } else { "Most days allowed" }
      <input inputmode="numeric" value={edit @draft.most}/>
    </label>
    if not @is_residence {
      <label>
        "Within"
        <select value={edit @draft.period}>
          for period in PeriodKind.all { <option value={period.name}>{period.label}</option> }
        </select>
      </label>
    }
  </div>
  if @is_residence or @draft.period is :rolling {
    <div class="pair">
      <label>
        if @is_residence { "Residence needed" } else { "Period’s length" }
        <input
          inputmode="numeric"
          placeholder={if @is_residence { "Optional" } else { "" }}
          value={edit @draft.amount}
        />
      </label>
      <label>
        "Unit"
        <select value={edit @draft.unit}>
          for unit in Unit.all { <option value={unit.name}>{unit.name}</option> }
        </select>
      </label>
    </div>
  }
}

view FirstDayField(edit draft: LimitDraft) {
  live area = @draft.area()
  live arrival =
    figures.crossings.first_where(it => it.entered is some(country) and @area.has(country))?.day

  <div class="field">
    <label>"Count from" <input type="date" value={edit @draft.since}/></label>
    <small class="muted">
      if @draft.needs_first_day() {
        "Earlier days are left out. "
      } else {
        "Leave it blank to count every day. "
      }
      if @arrival is some(day) {
        <button type="button" class="link" on.click={@draft.since = days.to_date(day)}>
          "Use my first entry, {words.date(day)}"
        </button>
      }
    </small>
  </div>
}
