// The values in a record, and when two spellings count as the same value.
import time
import unicode

// How a field's values are compared. `expected` describes a valid value, for error messages.
pub table Kind | expected: Str {
  text         | "text"
  exact        | "text"
  code         | "a code"
  host         | "a host name"
  number       | "a whole number"
  date         | "a date such as 2026-11-30 or 2026-11-30T09:00:00Z"
}

pub data Value {
  text: Text,     // as the source wrote it, without the spaces around it
  key: Text,      // Two values of a field are the same if their keys are equal.
  rank: Int = 0,  // the order of a number or a date
}

pub data InvalidValue { text: Text, kind: Kind }

InvalidValue is Shown {
  fn text(self) -> Text { "\"{@text}\" isn't {@kind.expected}" }
}

// Returns whether there's nothing to see. A cell that looks empty may hold a zero-width space.
pub fn is_blank(text: Str) -> Bool {
  text.chars.all(
    char => char.is_space()
      or unicode.is_default_ignorable(char)
      or unicode.category(char) is :control
  )
}

// Ignores case, and how much space there is between words.
pub fn text_key(text: Str) -> Text { unicode.name_key(unicode.words(text).join(" ")) }

fn code_key(text: Str) -> Text {
  var key = ""
  for char in unicode.name_key(text).chars {
    if unicode.is_letter(char) or unicode.is_digit(char) { key.push_char(char) }
  }

  key
}

fn is_digits(text: Str) -> Bool { text.bytes.all(byte => byte.is_digit()) }

// Drops the domain. An IP address is kept whole, or every 10.x.x.x would be the same host.
fn host_key(text: Str) -> Text {
  (name, domain) = text.cut('.')
  (next, _) = (domain else "").cut('.')
  is_address = name.has(':') or (is_digits(name) and is_digits(next))
  text_key(if is_address or name.is_empty() { text } else { name })
}

fn read_moment(text: Str) -> Moment? {
  if time.Date.parse(text) is some(date) { date.start_of_day() } else { time.parse(text) }
}

// Returns none for a gap: text with nothing in it to compare, such as "" or the code "--".
pub fn read_value(kind: Kind, written: Str) -> Value? {
  text = unicode.trim(written)
  if is_blank(text) { return none }
  value = match kind {
    :text => Value { text, key: text_key(text) }
    :exact => Value { text, key: text }
    :code => Value { text, key: code_key(text) }
    :host => Value { text, key: host_key(text) }
    :number => {
      number = text.to_int() else fail InvalidValue { text, kind }
      Value { text, key: "{number}", rank: number }
    }
    :date => {
      moment = read_moment(text) else fail InvalidValue { text, kind }
      Value { text, key: "{moment.micros()}", rank: moment.micros() }
    }
  }

  if value.key.is_empty() { none } else { value }
}

// Returns whether `text` is a way to write a placeholder. That needn't be a valid value, as with
// "unknown" for a date.
pub fn spells(kind: Kind, text: Str, placeholder: Str) -> Bool {
  match (read_value(kind, placeholder) catch _ { none }) {
    some(value) => (read_value(kind, text) catch _ { none })?.key == value.key
    none => text_key(text) == text_key(placeholder)
  }
}
