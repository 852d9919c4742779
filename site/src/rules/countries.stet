import text_search

// A country's two-letter ISO code, such as "IT".
pub type Country = Text

const listing: [u8] = embed "countries.txt"

// Each line of the listing has a code, a space and a name, in the order of the names.
const names = Map.of(listing.utf8_lossy().lines(), line => (Text(line[..2]), Text(line[3..])))

// These everyday names are part of another country's, as UK is of Ukraine.
table nicknamed(folded: Str) -> Country? {
  "uk"      => "GB"
  "america" => "US"
  else      => none
}

pub fn all() -> List<Country> { names.keys() }

pub fn is_known(country: Str) -> Bool { names.has(country) }

pub fn name(country: Str) -> Text { names.get(country) else country }

pub fn name_or_blank(country: Country?) -> Text { country.map(it => name(it)) else "" }

// A flag's emoji is its code, spelled in the "regional indicator" letters.
pub fn flag(country: Str) -> Text {
  var letters = ""
  for letter in country.bytes { letters.push_char(Char(0x1F1E6 + Int(letter) - 'A')) }
  letters
}

// The countries whose name has this text. A country with that very code comes first, and then those
// whose name begins with it.
pub fn search(typed: Str) -> List<Country> {
  wanted = text_search.fold(typed.trim())
  if nicknamed(wanted) is some(country) { return [country] }
  names.keys()
    .filter(code => code.lower_ascii() == wanted or text_search.contains(name(code), wanted))
    .sorted_by(
      code => (code.lower_ascii() != wanted, not text_search.fold(name(code)).starts_with(wanted))
    )
}

pub fn named(typed: Str) -> Country? {
  wanted = text_search.fold(typed.trim())
  for code, full_name in names {
    if text_search.fold(full_name) == wanted { return code }
  }

  none
}

expect name("AR") == "Argentina" and flag("IT") == "🇮🇹"
expect search("ital") == ["IT"] and search("us")[0] == "US" and search("oman") == ["OM", "RO"]
expect named(" turkiye ") == "TR" and named("Ital") is none

// The forms take the first match when she presses Enter, and the only one when she leaves the
// field.
test "no way of naming a country puts another first" {
  everyday: List<(Text, Text)> = [
    ("UK", "GB"), ("Britain", "GB"), ("England", "GB"), ("USA", "US"), ("America", "US"),
    ("UAE", "AE"), ("Holland", "NL"), ("Turkey", "TR"), ("Macedonia", "MK"), ("Brasil", "BR"),
    ("Italia", "IT"),
  ]
  for (typed, meant) in everyday + all().map(it => (it, it)) + all().map(it => (name(it), it)) {
    expect (search(typed).first() else meant) == meant
  }
}
