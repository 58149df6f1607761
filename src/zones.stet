// Sets of zones, by name.
import unicode
import ./ranges

// `except` also holds every zone that the table never names.
pub type ZoneSet = only(Set<Text>) | except(Set<Text>)

pub fn anywhere() -> ZoneSet { :except(Set()) }

pub fn ZoneSet.has(self, zone: Str) -> Bool {
  match self {
    :only(names) => names.has(zone)
    :except(names) => not names.has(zone)
  }
}

// The zones that are written out, whether they're in the set or barred from it.
pub fn ZoneSet.listed(self) -> read Set<Text> {
  (:only(names) | :except(names)) = self
  names
}

// What samples and `route` call a zone that isn't one of these.
pub fn unnamed(named: Set<Text>) -> Text {
  claim not named.has(result)

  var name = "other", attempt = 1
  while named.has(name) {
    attempt += 1
    name = "other{attempt}"
  }

  name
}

pub data BadZoneName { name: Text, is_range: Bool }

// A name has no spaces, so that "US CA" is refused and not taken for one zone, and a sample parcel
// can be pasted into a shell.
pub fn parse_name(text: Str) -> Text {
  // Nothing that the other columns would read as a range's two ends is taken for one zone.
  claim if succeeds { result == text and result.bytes.cut_bytes("..").1 is none }

  is_word = text.chars.all(c => unicode.is_letter(c) or c.is_digit() or c is '_' | '-' | '.')
  is_keyword = ranges.means_any(text) or text.equals_no_case_ascii("not")
  is_range = text.contains("..")
  if not is_word or is_keyword or is_range or text.starts_with("-") {
    fail BadZoneName { name: text, is_range }
  }

  text
}

const separators = ascii_set("|,;")

// Reads a set such as "*", "US|CA" or "not US|CA".
pub fn parse(text: Str) -> ZoneSet {
  var names = Set<Text>()
  is_except = each_listed(text, name => { names.add(parse_name(name)) })
  if is_except { :except(names) } else { :only(names) }
}

// Passes `visit` each name that a set lists, unchecked. Returns true if it's the set of all others.
pub inline fn each_listed<E>(text: Str, visit: fn(Str) fails E) -> Bool {
  cell = text.trim()
  if ranges.means_any(cell) { return true }
  (listed, is_except) = match cell.cut(' ') {
    (word, some(rest)) if word.equals_no_case_ascii("not") => (rest, true)
    else => (cell, false)
  }

  for name in listed.split_in(separators) { visit(name.trim()) }
  is_except
}

// Writes a set so that `parse` reads it back.
pub fn format(zones: ZoneSet) -> Text {
  match zones {
    :only(names) => names.keys().join("|")
    :except(names) if names.is_empty() => "*"
    :except(names) => "not " + names.keys().join("|")
  }
}
