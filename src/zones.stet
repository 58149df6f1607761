// Sets of zones, by name.
import unicode
import ./ranges

// `except` also holds every zone that the table never names.
pub type ZoneSet = only(Set<Text>) | except(Set<Text>)

pub fn anywhere() -> ZoneSet { :except(Set()) }

pub fn ZoneSet.has(self, zone: Str) -> Bool {
  match self {
    :only(names) => names.has(zone)
    :except(names) => not names.has(zone)
  }
}

pub data BadZoneName { name: Text }

// A name has no spaces, so that "US CA" is refused and not taken for one zone, and a sample parcel
// can be pasted into a shell.
pub fn parse_name(text: Str) -> Text {
  is_word = text.chars.all(c => unicode.is_letter(c) or c.is_digit() or c is '_' | '-' | '.')
  is_keyword = ranges.means_any(text) or text.equals_no_case_ascii("not")
  if not is_word or is_keyword or text.starts_with("-") { fail BadZoneName { name: text } }
  text
}

const separators = ascii_set("|,;")

// Reads a set such as "*", "US|CA" or "not US|CA".
pub fn parse(text: Str) -> ZoneSet {
  cell = text.trim()
  if ranges.means_any(cell) { return anywhere() }
  if cell.cut(' ') is (word, some(rest)) and word.equals_no_case_ascii("not") {
    return :except(parse_names(rest))
  }

  :only(parse_names(cell))
}

fn parse_names(text: Str) -> Set<Text> {
  var names = Set<Text>()
  for name in text.split_in(separators) { names.add(parse_name(name.trim())) }
  names
}

// Writes a set so that `parse` reads it back.
pub fn format(zones: ZoneSet) -> Text {
  match zones {
    :only(names) => names.keys().join("|")
    :except(names) if names.is_empty() => "*"
    :except(names) => "not " + names.keys().join("|")
  }
}
