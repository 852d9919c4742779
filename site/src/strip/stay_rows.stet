import ../rules/countries
import ../rules/stays { Stay }
import ../rules/words
import ../state/figures
import ./track { Block, Track }

pub view StayRows() {
  for country in figures.visited {
    <div class="lane stay-lane ink-{figures.ink(country)}">
      <div class="lane-label"><CountryName country={country}/></div>
      <Track>
        for at, stay in figures.journey.stays if stay.country == country key at {
          <StayBar stay={stay}/>
        }
      </Track>
    </div>
  }
}

view StayBar(stay: Stay) {
  live summary = words.stay_summary(stay)

  <Block
    class="bar"
    class.doubtful={stay.lacks_stamp()}
    span={stay.possible}
    role="img"
    aria-label={@summary}
    data-tip={@summary}
  >
    <span>
      if stay.lacks_stamp() { "?" } else { "{stay.sure.size()}" }
    </span>
  </Block>
  if stay.lacks_stamp() { <Block class="lone-stamp" span={stay.sure}/> }
}

pub view CountryName(country: Str) {
  <span class="country" data-flag={countries.flag(country)}>{countries.name(country)}</span>
}
