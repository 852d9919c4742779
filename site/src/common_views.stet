// The small views that the strip, the records and the forms share.
import icons { Icon }
import ./rules/countries
import ./rules/remarks { Remark }

pub view RemarkLine(remark: Remark) {
  <p class="remark tone-{remark.tone.name}">
    match remark.tone {
      :fine => <Icon name={icons.circle_check}/>
      :doubt => <Icon name={icons.circle_question_mark}/>
      :over => <Icon name={icons.triangle_alert}/>
    }
    {remark.text}
  </p>
}

pub view CountryName(country: Str) {
  <span class="country" data-flag={countries.flag(country)}>{countries.name(country)}</span>
}

pub view EditButton(what: Str, ...button) {
  <button class="ghost icon small edit" aria-label="Edit {what}" ...>
    <Icon name={icons.pencil}/>
  </button>
}
