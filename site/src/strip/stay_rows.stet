import ../common_views { CountryName }
import ../rules/days { Span }
import ../rules/documents { Document }
import ../rules/record_words
import ../rules/stays { Stay }
import ../state/figures
import ./track { Block, Track }

pub view StayRows() {
  // A document that's set aside may be for a country that she has no stay in.
  live lanes =
    Set.of(figures.visited + figures.set_aside.map(it => it.document.country).sorted()).keys()

  for country in @lanes {
    <div class="lane stay-lane ink-{figures.ink(country)}">
      <div class="lane-label"><CountryName country={country}/></div>
      <Track>
        for at, stay in figures.stays if stay.country == country key at {
          <StayBar stay={stay}/>
        }
        for document in figures.counted_documents if document.country == country {
          <DocumentMark document={document}/>
        }
        for it in figures.set_aside if it.document.country == country key it.document.id {
          <DocumentMark document={it.document} warning={record_words.document_warning(it)}/>
        }
      </Track>
    </div>
  }
}

view StayBar(stay: Stay) {
  live summary = record_words.stay_summary(stay)

  if stay.lacks_stamp() and stay.sure.size() > 1 { <Block class="certain" span={stay.sure}/> }
  <Block
    class="bar"
    class.doubtful={stay.lacks_stamp()}
    span={stay.possible}
    role="img"
    aria-label={@summary}
    data-tip={@summary}
  >
    <span>
      if stay.lacks_stamp() { "?" } else { "{stay.sure.size()}" }
    </span>
  </Block>
  if stay.lacks_stamp() {
    <Block class="lone-stamp" span={Span { first: stay.stamp_day(), last: stay.stamp_day() }}/>
  }
}

view DocumentMark(document: Document, warning: Text? = none) {
  live summary = record_words.document_summary(document) + (warning.map(it => ". {it}") else "")

  <Block
    class="document"
    class.set-aside={warning is not none}
    span={document.span()}
    role="img"
    aria-label={@summary}
    data-tip={@summary}
  />
}
