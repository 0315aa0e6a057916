// The values in a record, and when two spellings count as the same value.
import time
import unicode

// How a field's values are compared. `expected` describes a valid value, for error messages.
pub table Kind | expected: Str {
  text         | "text"
  exact        | "text"
  code         | "a code"
  host         | "a host name"
  number       | "a whole number"
  date         | "a date such as 2026-11-30 or 2026-11-30T09:00:00Z"
}

pub data Value {
  text: Text,             // as it's shown, without the spaces around it
  key: Text,              // Two values of a field are the same if their keys are equal.
  rank: Int = 0,          // the order of a number or a date
  written: Text? = none,  // what the source wrote, if a strip or an alias made other text of it
}

pub data InvalidValue { text: Text, kind: Kind, written: Text? = none }

InvalidValue is Shown {
  fn text(self) -> Text { "\"{@text}\" isn't {@kind.expected}{written_note(@written)}" }
}

// Returns what follows a value that its record wrote differently.
pub fn written_note(written: Text?) -> Text {
  if written is some(text) { " (written \"{text}\")" } else { "" }
}

// A zero-width space and NUL are invisible. A tab or a line break is a space.
fn is_invisible(char: Char) -> Bool {
  if char is ' '..='~' or char.is_space() { return false }
  unicode.is_default_ignorable(char) or unicode.category(char) is :control
}

pub fn has_invisible(text: Str) -> Bool { text.chars.any(is_invisible) }

// Returns the text without its invisible characters.
pub fn visible(text: Str) -> Text {
  if not has_invisible(text) { return text }
  var kept = ""
  for char in text.chars {
    if not is_invisible(char) { kept.push_char(char) }
  }

  kept
}

// Returns whether there's nothing to see. A cell that looks empty may hold a zero-width space.
pub fn is_blank(text: Str) -> Bool {
  text.chars.all(char => char.is_space() or is_invisible(char))
}

// Counts the characters that the value was read from.
pub fn Value.length(self) -> Int { unicode.trim(visible(@text)).char_count() }

// Splits a text as if its invisible characters weren't there, apart from any that the separator
// has. The parts are as they were written.
pub fn split(text: Str, separator: Str) -> List<Str> {
  if not has_invisible(text) { return text.split_text(separator) }
  var searched = "", offsets = List<Int>()  // where each byte of `searched` is in `text`
  for (offset, char) in unicode.char_indices(text) {
    if is_invisible(char) and not separator.chars.any(each => each == char) { continue }
    searched.push_char(char)
    for byte in 0..char.utf8_size() { offsets.push(offset + byte) }
  }

  var parts = List<Str>(), start = 0, at = 0
  while searched[at..].find_bytes(separator) is some(skipped) {
    parts.push(text[start..offsets[at + skipped]])
    at += skipped + separator.size
    start = offsets[at - 1] + 1
  }

  parts.push(text[start..])
  parts
}

// Ignores case, and how much space there is between words.
fn words_key(text: Str) -> Text { unicode.name_key(unicode.words(text).join(" ")) }

// Ignores invisible characters too.
pub fn text_key(text: Str) -> Text { words_key(visible(text)) }

fn code_key(text: Str) -> Text {
  var key = ""
  for char in unicode.name_key(text).chars {
    if unicode.is_letter(char) or unicode.is_digit(char) { key.push_char(char) }
  }

  key
}

fn is_digits(text: Str) -> Bool { text.bytes.all(byte => byte.is_digit()) }

// Drops the domain. An IP address is kept whole, or every 10.x.x.x would be the same host.
fn host_key(text: Str) -> Text {
  (name, domain) = text.cut('.')
  (next, _) = (domain else "").cut('.')
  is_address = name.has(':') or (is_digits(name) and is_digits(next))
  words_key(if is_address or name.is_empty() { text } else { name })
}

fn read_moment(text: Str) -> Moment? {
  if time.Date.parse(text) is some(date) { date.start_of_day() } else { time.parse(text) }
}

// Returns none for a gap: text with nothing in it to compare, such as "" or the code "--".
pub fn read_value(kind: Kind, written: Str) -> Value? {
  text = unicode.trim(written)
  if is_blank(text) { return none }
  cleaned = visible(text)
  seen = unicode.trim(cleaned)
  value = match kind {
    :text => Value { text, key: words_key(seen) }
    :exact => Value { text, key: seen }
    :code => Value { text, key: code_key(seen) }
    :host => Value { text, key: host_key(seen) }
    :number => {
      number = seen.to_int() else fail InvalidValue { text, kind }
      Value { text, key: "{number}", rank: number }
    }
    :date => {
      moment = read_moment(seen) else fail InvalidValue { text, kind }
      Value { text, key: "{moment.micros()}", rank: moment.micros() }
    }
  }

  if value.key.is_empty() { none } else { value }
}

// Returns whether `text` is a way to write a placeholder. That needn't be a valid value, as with
// "unknown" for a date.
pub fn spells(kind: Kind, text: Str, placeholder: Str) -> Bool {
  match (read_value(kind, placeholder) catch _ { none }) {
    some(value) => (read_value(kind, text) catch _ { none })?.key == value.key
    none => text_key(text) == text_key(placeholder)
  }
}
